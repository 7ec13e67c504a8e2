// Puts pieces of green together into a region's green spaces, for a worker and for the collector.
// At run time it's just a Joiner. Its proofs also know which cells each piece stands for.
part proofs/assembly

import ./shapes { Joined, Joiner, Shape, area_labeled }
import ./spaces { Region, are_neighbors }
import ./tiles { Cell, Tile }

// The number of the piece that each cell is in, for the cells that have been added.
pub type Owners = SpecMap<Cell, Size>

pub type Assembly {
  pub readonly joiner: Joiner,
  pub readonly region: ProofOnly<Region>,
  pub readonly owners: ProofOnly<Owners>,
}
  claim are_measured(@region, @owners, @joiner.pieces)
  claim joins_are_real(@region, @joiner)

// Each piece's cells are connected, and it has their area and the first of them.
spec fn are_measured(region: Region, owners: Owners, pieces: [Shape]) -> Bool {
  opaque

  (every cell: Cell {
    if owners.get(cell) is some(number) {
      number < pieces.size
        and pieces[number].first <= cell
        and region.connects(pieces[number].first, cell)
    }
  })
    and every number, piece in pieces {
      owners.get(piece.first) == number
        and piece.area == region.grid.all_cells().count(cell => owners.get(cell) == number)
    }
}

// Pieces that have been joined are connected on the map.
spec fn joins_are_real(region: Region, joiner: Joiner) -> Bool {
  opaque

  every number, piece in joiner.pieces {
    region.connects(joiner.pieces[joiner.root(number)].first, piece.first)
  }
}

pub spec fn Assembly.has_joined(self, a: Cell, b: Cell) -> Bool {
  @owners.get(a) is some(piece_a)
    and @owners.get(b) is some(piece_b)
    and @joiner.root(piece_a) == @joiner.root(piece_b)
}

// What was joined stays joined.
pub spec fn Assembly.keeps_joins_of(self, before: Assembly) -> Bool {
  every a: Cell {
    every b: Cell {
      if before.has_joined(a, b) { @has_joined(a, b) }
    }
  }
}

// Whether a cell of one piece is a neighbor of a cell of the other.
pub spec fn Assembly.are_side_by_side(self, a: Size, b: Size) -> Bool {
  any cell_a: Cell {
    any cell_b: Cell {
      @owners.get(cell_a) == a and @owners.get(cell_b) == b and are_neighbors(cell_a, cell_b)
    }
  }
}

pub fn Assembly.new(region: ProofOnly<Region>) -> Assembly {
  claim result.region == region and result.joiner.pieces.is_empty()
  claim every cell: Cell { not result.owners.has(cell) }

  Assembly { joiner: Joiner.new(), region, owners: proof_only(SpecMap<Cell, Size>()) }
}

// Adds a green space of `home`, which is a part of the region, and returns its number.
pub fn Assembly.add(edit self, piece: Shape, home: ProofOnly<Region>) -> Size {
  proved require home.grid == @region.grid and @region.tile.encloses(home.tile)
  proved require home.has_space(piece)
  proved require every cell: Cell {
    if home.connects(piece.first, cell) { not @owners.has(cell) }
  }

  claim @region == old @region
  claim result == old @joiner.pieces.size and @joiner.pieces.size == result + 1
  claim every cell: Cell {
    @owners.get(cell)
      == if home.connects(piece.first, cell) { some(result) } else { (old @owners).get(cell) }
  }

  claim every other in 0..result { @joiner.root(other) == (old @joiner).root(other) }

  spec before = self
  number = @joiner.add(piece)
  @owners = proof_only(
    with_owner(
      @owners,
      home.grid.all_cells().filter(cell => home.connects(piece.first, cell)),
      number,
    )
  )
  proof adding_keeps_measure(@region, home, before.owners, @owners, before.joiner.pieces, piece)
  number
}

// Nothing else makes a join, so a corner is never enough for one.
pub fn Assembly.join(edit self, a: Size, b: Size) {
  proved require @are_side_by_side(a, b)

  claim @region == old @region and identical(@owners, old @owners)
  claim @joiner.pieces == old @joiner.pieces
  claim @joiner.root(a) == @joiner.root(b)
  claim every x in 0..@joiner.pieces.size {
    every y in 0..@joiner.pieces.size {
      if (old @joiner).root(x) == (old @joiner).root(y) { @joiner.root(x) == @joiner.root(y) }
    }
  }

  proof neighbors_connect_roots(self, a, b)
  @joiner.join(a, b)
}

pub fn Assembly.finish(self) -> Joined {
  // Every green cell is in a piece, and has been joined to its green neighbors.
  proved require @is_complete()

  claim @region.has_spaces(result.shapes)
  claim result.shapes.sum(shape => shape.area) == @joiner.pieces.sum(piece => piece.area)
  claim result.labels.size == @joiner.pieces.size
  claim every label in result.labels { label < result.shapes.size }
  claim every cell: Cell {
    if @owners.get(cell) is some(piece) {
      @region.connects(result.shapes[result.labels[piece]].first, cell)
    }
  }

  joined = @joiner.finish()
  proof shapes_are_spaces(self, joined)
  joined
}

pub spec fn Assembly.is_complete(self) -> Bool {
  (every cell: Cell {
    if @region.is_green(cell) { @owners.has(cell) }
  })
    and every a: Cell {
      every b: Cell {
        if @region.is_green(a) and @region.is_green(b) and are_neighbors(a, b) { @has_joined(a, b) }
      }
    }
}
