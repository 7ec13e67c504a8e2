// Why matching up borders joins every two green neighbors, and nothing else.
part of stitching

// Each green cell that's been added is joined to each green neighbor, or else is waiting for it at
// the border between them. Nothing waits at a border that it doesn't lie along.
spec fn is_stitched(assembly: Assembly, loose: Map<Border, Size>) -> Bool {
  opaque

  owners = assembly.owners
  (every a: Cell {
    every b: Cell {
      if owners.has(a) and assembly.region.is_green(b) and are_neighbors(a, b) {
        if owners.has(b) {
          assembly.has_joined(a, b)
        } else {
          loose.get(border_between(a, b)) == owners.get(a)
        }
      }
    }
  })
    and every border: Border {
      if loose.get(border) is some(piece) {
        any cell: Cell { lies_along(cell, border) and owners.get(cell) == piece }
      }
    }
}

// The tile's shapes have become these pieces, and nothing else has changed.
spec fn adds_tile(before: Assembly, after: Assembly, summary: Summary, pieces: [Size]) -> Bool {
  home = Region { grid: before.region.grid, tile: summary.tile }
  after.region == before.region
    and pieces.size == summary.shapes.size
    and (every cell: Cell {
      if home.is_green(cell) {
        after.owners.has(cell)
      } else {
        after.owners.get(cell) == before.owners.get(cell)
      }
    })
    and (every at, shape in summary.shapes {
      every cell: Cell {
        if home.connects(shape.first, cell) { after.owners.get(cell) == pieces[at] }
      }
    })
    and after.keeps_joins_of(before)
}

// More pieces may have been joined, and nothing else has changed.
spec fn only_joins(before: Assembly, after: Assembly) -> Bool {
  after.region == before.region
    and identical(after.owners, before.owners)
    and after.keeps_joins_of(before)
}

// No border is reported twice, and a piece that's waiting at one is a neighbor of the contact's.
spec fn are_ready(
  assembly: Assembly,
  loose: Map<Border, Size>,
  contacts: [Contact],
  pieces: [Size],
) -> Bool {
  count = assembly.joiner.pieces.size
  (every later in 0..contacts.size {
    every at in 0..later { contacts[at].border != contacts[later].border }
  })
    and every contact in contacts {
      contact.shape < pieces.size
        and pieces[contact.shape] < count
        and if loose.get(contact.border) is some(neighbor) {
          neighbor < count and assembly.are_side_by_side(pieces[contact.shape], neighbor)
        }
    }
}

// Each of these contacts has been joined to the piece that was waiting, or is now waiting itself.
spec fn are_joined(
  assembly: Assembly,
  before: Map<Border, Size>,
  after: Map<Border, Size>,
  contacts: [Contact],
  pieces: [Size],
) -> Bool {
  (every contact in contacts {
    contact.shape < pieces.size and match before.get(contact.border) {
      some(neighbor) => assembly.joiner.root(pieces[contact.shape])
          == assembly.joiner.root(neighbor)
        and not after.has(contact.border)
      none => after.get(contact.border) == pieces[contact.shape]
    }
  })
    and every border: Border {
      after.get(border) == before.get(border)
        or any contact in contacts { contact.border == border }
    }
}

// What a true summary says of its contacts, once its shapes have been added.
proof fn contacts_name_owners(before: Assembly, after: Assembly, summary: Summary, pieces: [Size]) {
  grid = before.region.grid
  contacts = summary.contacts

  require summary.is_true_of(grid), adds_tile(before, after, summary, pieces)

  claim every later in 0..contacts.size {
    every at in 0..later { contacts[at].border != contacts[later].border }
  }

  claim every contact in contacts {
    contact.shape < pieces.size
      and cell_inside(summary.tile, contact.border) is some(cell)
      and summary.tile.holds(cell)
      and lies_along(cell, contact.border)
      and after.owners.get(cell) == pieces[contact.shape]
  }

  claim every border: Border {
    if cell_inside(summary.tile, border) is some(cell) and grid.is_green(cell) {
      any contact in contacts { contact.border == border }
    }
  }
}

proof fn contacts_meet_neighbors(
  before: Assembly,
  after: Assembly,
  loose: Map<Border, Size>,
  summary: Summary,
  pieces: [Size],
) {
  require summary.is_true_of(before.region.grid), adds_tile(before, after, summary, pieces)
  require is_stitched(before, loose)
  require every cell: Cell {
    if summary.tile.holds(cell) { not before.owners.has(cell) }
  }

  claim are_ready(after, loose, summary.contacts, pieces)
}

proof fn stays_stitched(
  before: Assembly,
  unjoined: Assembly,
  after: Assembly,
  was_loose: Map<Border, Size>,
  loose: Map<Border, Size>,
  summary: Summary,
  pieces: [Size],
) {
  home = Region { grid: before.region.grid, tile: summary.tile }
  owners = after.owners

  require summary.is_true_of(home.grid), is_stitched(before, was_loose)
  require every cell: Cell {
    if summary.tile.holds(cell) { not before.owners.has(cell) }
  }

  require adds_tile(before, unjoined, summary, pieces), only_joins(unjoined, after)
  require are_joined(after, was_loose, loose, summary.contacts, pieces)

  claim is_stitched(after, loose)
  contacts_name_owners(before, unjoined, summary, pieces)
  after.owners_are_pieces()

  // Neighbors inside the tile are in one piece.
  prove every a: Cell {
    every b: Cell {
      if home.is_green(a) and home.is_green(b) and are_neighbors(a, b) {
        owners.get(a) == owners.get(b)
      }
    }
  } by {
    home.spaces_are_apart(summary.shapes)
    home.connects_neighbors(a, b)
    prove every shape in summary.shapes {
      if home.connects(shape.first, a) { home.connects(shape.first, b) }
    } by {
      home.connects_through(shape.first, a, b)
    }
  }

  // Neighbors on either side of its outline meet at a contact.
  prove every a: Cell {
    every b: Cell {
      if home.is_green(a)
          and not summary.tile.holds(b)
          and after.region.is_green(b)
          and are_neighbors(a, b) {
        if owners.has(b) {
          after.has_joined(a, b)
        } else {
          loose.get(border_between(a, b)) == owners.get(a)
        }
      }
    }
  } by {
    prove cell_inside(summary.tile, border_between(a, b)) == a
    prove was_loose.get(border_between(a, b)) == before.owners.get(b)
  }

  // The tile has no contact between two cells outside it.
  prove every a: Cell {
    every b: Cell {
      if not summary.tile.holds(a) and not summary.tile.holds(b) and are_neighbors(a, b) {
        loose.get(border_between(a, b)) == was_loose.get(border_between(a, b))
      }
    }
  }
}
