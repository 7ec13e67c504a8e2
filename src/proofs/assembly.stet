// Why joining all neighbors, and nothing else, gives the green spaces.
part of assembly

spec fn with_owner(owners: Owners, cells: [Cell], piece: Size) -> Owners {
  claim every cell: Cell {
    result.get(cell) == if cells.has(cell) { some(piece) } else { owners.get(cell) }
  }

  last = cells.last() else return owners
  with_owner(owners, cells[..cells.size - 1], piece).with_entry(last, piece)
}

// What callers may use of an Assembly's claims.
pub proof fn Assembly.owners_are_pieces(self) {
  claim every cell: Cell {
    if @owners.get(cell) is some(piece) { piece < @joiner.pieces.size and @region.is_green(cell) }
  }

  claim every number, piece in @joiner.pieces { @owners.get(piece.first) == number }
}

proof fn adding_keeps_measure(
  region: Region,
  home: Region,
  before: Owners,
  after: Owners,
  pieces: [Shape],
  piece: Shape,
) {
  require are_measured(region, before, pieces), home.has_space(piece)
  require home.grid == region.grid, region.tile.encloses(home.tile)
  require every cell: Cell {
    if home.connects(piece.first, cell) {
      not before.has(cell) and after.get(cell) == pieces.size
    } else {
      after.get(cell) == before.get(cell)
    }
  }

  claim are_measured(region, after, pieces + [piece])

  home.connects_itself(piece.first)
  prove every cell: Cell {
    if home.connects(piece.first, cell) { region.connects(piece.first, cell) }
  } by {
    region.connects_in_part(home.tile, piece.first, cell)
  }
}

proof fn root_connects(assembly: Assembly, cell: Cell, piece: Int) {
  require assembly.owners.get(cell) == piece

  claim 0 <= piece < assembly.joiner.pieces.size
  claim assembly.region.connects(assembly.joiner.pieces[assembly.joiner.root(piece)].first, cell)

  pieces = assembly.joiner.pieces
  assembly.region.connects_through(
    pieces[assembly.joiner.root(piece)].first,
    pieces[piece].first,
    cell,
  )
}

proof fn neighbors_connect_roots(assembly: Assembly, a: Size, b: Size) {
  region = assembly.region
  pieces = assembly.joiner.pieces

  require assembly.are_side_by_side(a, b)

  claim a < pieces.size and b < pieces.size
  claim region.connects(
    pieces[assembly.joiner.root(a)].first,
    pieces[assembly.joiner.root(b)].first,
  )
  first_a = pieces[assembly.joiner.root(a)].first
  first_b = pieces[assembly.joiner.root(b)].first
  prove every cell_a: Cell {
    every cell_b: Cell {
      if assembly.owners.get(cell_a) == a
          and assembly.owners.get(cell_b) == b
          and are_neighbors(cell_a, cell_b) {
        region.connects(first_a, first_b)
      }
    }
  } by {
    region.connects_neighbors(cell_a, cell_b)
    region.connects_back(first_b, cell_b)
    region.connects_through(first_a, cell_a, cell_b)
  }
}

// The label of the cell's piece, or -1 if it has none.
spec fn label_of(owners: Owners, labels: [Size], cell: Cell) -> Int {
  if owners.get(cell) is some(piece) and piece < labels.size { labels[piece] } else { -1 }
}

proof fn area_counts_cells(
  region: Region,
  owners: Owners,
  pieces: [Shape],
  labels: [Size],
  label: Int,
) {
  cells = region.grid.all_cells()

  require are_measured(region, owners, pieces), labels.size <= pieces.size, label >= 0

  claim area_labeled(pieces, labels, label)
    == cells.count(cell => label_of(owners, labels, cell) == label)

  decreases labels.size

  if labels.last() is some(last) {
    earlier = labels[..labels.size - 1]
    area_counts_cells(region, owners, pieces, earlier, label)
  }
}

proof fn shapes_are_spaces(assembly: Assembly, joined: Joined) {
  region = assembly.region
  owners = assembly.owners
  pieces = assembly.joiner.pieces
  labels = joined.labels
  shapes = joined.shapes

  require assembly.is_complete(), labels.size == pieces.size
  require every label in labels { label < shapes.size }
  require every a in 0..pieces.size {
    every b in 0..pieces.size {
      (labels[a] == labels[b]) == (assembly.joiner.root(a) == assembly.joiner.root(b))
    }
  }

  require every label, shape in shapes { shape.area == area_labeled(pieces, labels, label) }
  require every number, piece in pieces { shapes[labels[number]].first <= piece.first }
  require every label, shape in shapes {
    any number, piece in pieces { labels[number] == label and piece.first == shape.first }
  }

  claim region.has_spaces(shapes)
  claim every cell: Cell {
    if owners.get(cell) is some(piece) {
      piece < labels.size and region.connects(shapes[labels[piece]].first, cell)
    }
  }

  assembly.owners_are_pieces()

  // Two cells have the same label just when they're connected.
  prove every a: Cell {
    every b: Cell {
      if region.connects(a, b) { label_of(owners, labels, a) == label_of(owners, labels, b) }
    }
  } by {
    region.color_spreads(cell => label_of(owners, labels, cell), a, b)
  }

  prove every a: Cell {
    every b: Cell {
      if assembly.has_joined(a, b) { region.connects(a, b) }
    }
  } by {
    // The walk from one cell to the other goes by way of their root.
    root = pieces[assembly.joiner.root(owners[a])].first
    root_connects(assembly, a, owners[a])  // This is the first leg, walked backwards.
    region.connects_back(root, a)
    region.connects_through(a, root, b)
  }

  prove every label, shape in shapes {
    every cell: Cell {
      region.connects(shape.first, cell) == (label_of(owners, labels, cell) == label)
    }
  }

  prove every label, shape in shapes { region.has_space(shape) } by {
    area_counts_cells(region, owners, pieces, labels, label)
  }

  prove every cell: Cell {
    shapes.count(shape => region.connects(shape.first, cell)) == Int(region.is_green(cell))
  }
}
