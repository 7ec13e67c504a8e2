// What's known partway through a tile, and why each strip and each row keeps it true.
part of labeling

spec fn Strip.holds(self, cell: Cell) -> Bool { cell.row == @row and @left <= cell.column < @right }

// The green cells before this one in reading order have been added, and no others.
spec fn has_reached(assembly: Assembly, row: Int, column: Int) -> Bool {
  every cell: Cell {
    assembly.owners.has(cell)
      == (assembly.region.is_green(cell)
        and (cell.row < row or (cell.row == row and cell.column < column)))
  }
}

// All neighbors so far are joined, except between this row and the one above it.
spec fn is_joined_above(assembly: Assembly, row: Int) -> Bool {
  opaque

  every a: Cell {
    every b: Cell {
      if assembly.owners.has(a)
          and assembly.owners.has(b)
          and are_neighbors(a, b)
          and (a.row == b.row or max(a.row, b.row) < row) {
        assembly.has_joined(a, b)
      }
    }
  }
}

// The strips hold just the cells that have been added in this row, from left to right.
spec fn is_row(owners: Owners, row: Int, strips: [Strip]) -> Bool {
  opaque

  (every strip in strips {
    strip.row == row and every cell: Cell {
      if strip.holds(cell) { owners.get(cell) == strip.piece }
    }
  })
    and (every later in 0..strips.size {
      every at in 0..later { strips[at].right <= strips[later].left }
    })
    and every cell: Cell {
      if cell.row == row and owners.has(cell) {
        any strip in strips { strip.holds(cell) }
      }
    }
}

// The cells so far have their contacts, which name their pieces.
spec fn are_contacts(owners: Owners, tile: Tile, contacts: [Contact]) -> Bool {
  opaque

  (every border: Border {
    times_reported(contacts, border)
      == Int(cell_inside(tile, border) is some(cell) and owners.has(cell))
  })
    and every contact in contacts {
      cell_inside(tile, contact.border) is some(cell) and owners.get(cell) == contact.shape
    }
}

spec fn adds(before: Owners, after: Owners, strip: Strip) -> Bool {
  every cell: Cell {
    if strip.holds(cell) {
      not before.has(cell) and after.get(cell) == strip.piece
    } else {
      after.get(cell) == before.get(cell)
    }
  }
}

// Each of the strip's borders on the tile's outline gets one more contact, which names its piece.
spec fn adds_contacts(before: [Contact], after: [Contact], tile: Tile, strip: Strip) -> Bool {
  (every border: Border {
    times_reported(after, border)
      == times_reported(before, border)
        + Int(cell_inside(tile, border) is some(cell) and strip.holds(cell))
  })
    and every contact in after {
      before.has(contact)
        or (contact.shape == strip.piece
          and cell_inside(tile, contact.border) is some(cell)
          and strip.holds(cell))
    }
}

// Whether the border is on this side of one of the row's cells from column `from` up to `to`.
spec fn is_along(border: Border, row: Int, from: Int, to: Int, side: Side) -> Bool {
  (border.runs == :across) == (side is :top | :bottom)
    and border.row == row + Int(side == :bottom)
    and from <= border.column - Int(side == :right) < to
}

proof fn strip_keeps_rows(
  before: Assembly,
  after: Assembly,
  above: [Strip],
  strips: [Strip],
  strip: Strip,
) {
  require adds(before.owners, after.owners, strip), has_reached(before, strip.row, strip.left)
  require is_row(before.owners, strip.row - 1, above), is_row(before.owners, strip.row, strips)

  claim is_row(after.owners, strip.row - 1, above)

  claim is_row(after.owners, strip.row, strips + [strip]) by {
    prove every other in strips { other.right <= strip.left } by {
      prove before.owners.has(Cell { row: other.row, column: other.right - 1 })
    }
  }
}

// Strips that share a column have cells that are neighbors.
proof fn rows_touch(assembly: Assembly, above: [Strip], below: [Strip]) {
  owners = assembly.owners

  require any row: Size {
    is_row(owners, row - 1, above) and is_row(owners, row, below)
  }

  claim every later in 0..above.size {
    every at in 0..later { above[at].right <= above[later].left }
  }

  claim every later in 0..below.size {
    every at in 0..later { below[at].right <= below[later].left }
  }

  claim every upper in above {
    every lower in below {
      column = max(upper.left, lower.left)
      if column < min(upper.right, lower.right) {
        upper.row + 1 == lower.row
          and owners.get(Cell { row: upper.row, column }) == upper.piece
          and owners.get(Cell { row: lower.row, column }) == lower.piece
      }
    }
  }
}

proof fn rows_are_joined(
  before: Assembly,
  after: Assembly,
  row: Size,
  above: [Strip],
  below: [Strip],
) {
  require identical(after.owners, before.owners), is_joined_above(before, row)
  require is_row(before.owners, row - 1, above), is_row(before.owners, row, below)
  require after.keeps_joins_of(before)

  require every upper in above {
    every lower in below {
      if share_a_column(upper, lower) {
        after.joiner.root(upper.piece) == after.joiner.root(lower.piece)
      }
    }
  }

  claim is_joined_above(after, row + 1)
}

proof fn run_is_one_strip(grid: Grid, row: Size, edge: Size, left: Size, right: Size) {
  require edge <= left <= right, left == edge or not grid.is_green(Cell { row, column: left - 1 })
  require every cell: Cell {
    if cell.row == row and left <= cell.column < right { grid.is_green(cell) }
  }

  claim strips_between(grid, row, edge, right)
    == strips_between(grid, row, edge, left) + Int(left < right)
  decreases right

  if left < right { run_is_one_strip(grid, row, edge, left, right - 1) }
}

proof fn work_so_far_is_less(grid: Grid, tile: Tile, row: Size, column: Size) {
  require tile.top <= row < tile.bottom, column <= tile.right

  claim tile.width() * (row + 1 - tile.top) <= work_in(grid, tile).cells
  claim strips_above(grid, tile, row) + strips_between(grid, row, tile.left, column)
    <= work_in(grid, tile).strips

  more_columns_have_more_strips(grid, row, tile.left, column, tile.right)
}

proof fn more_columns_have_more_strips(grid: Grid, row: Size, left: Size, near: Size, far: Size) {
  require near <= far

  claim strips_between(grid, row, left, near) <= strips_between(grid, row, left, far)
}
