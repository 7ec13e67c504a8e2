// Shows that a scan of the map in reading order keeps each outline true of the cells so far.
part of listing

spec fn is_outlined(
  so_far: Outline?,
  grid: Grid,
  answer: Answer,
  position: Int,
  end: Cell,
) -> Bool {
  match so_far {
    some(outline) => outline.describes(grid, answer, position, end)
    none => every cell: Cell { not is_in(grid, answer, position, end, cell) }
  }
}

spec fn are_outlined(outlines: [Outline?], grid: Grid, answer: Answer, end: Cell) -> Bool {
  every position, outline in outlines { is_outlined(outline, grid, answer, position, end) }
}

// Moving past cells that aren't in a space leaves its outline true.
proof fn skipping_cells(
  so_far: Outline?,
  grid: Grid,
  answer: Answer,
  position: Int,
  end: Cell,
  next: Cell,
) {
  require is_outlined(so_far, grid, answer, position, end)
  require every cell: Cell {
    is_in(grid, answer, position, end, cell) == is_in(grid, answer, position, next, cell)
  }

  claim is_outlined(so_far, grid, answer, position, next)
}

proof fn adding_a_cell(
  so_far: Outline?,
  grown: Outline,
  grid: Grid,
  answer: Answer,
  position: Int,
  added: Cell,
) {
  require answer.has_position(grid, added, position),
    is_outlined(so_far, grid, answer, position, added)
  require grown == with_cell(so_far, added, may_go_on(grid, added))

  claim grown.describes(grid, answer, position, Cell { ..added, column: added.column + 1 })

  next = Cell { ..added, column: added.column + 1 }
  counts_add(
    grid.all_cells(),
    cell => is_in(grid, answer, position, added, cell),
    cell => cell == added,
    cell => is_in(grid, answer, position, next, cell),
  )
}

proof fn passing_a_cell(
  before: [Outline?],
  after: [Outline?],
  grid: Grid,
  answer: Answer,
  cell: Cell,
) {
  next = Cell { ..cell, column: cell.column + 1 }

  require cell.column < grid.width, after.size == before.size
  require are_outlined(before, grid, answer, cell)
  require every position, outline in after {
    if answer.has_position(grid, cell, position) {
      is_outlined(outline, grid, answer, position, next)
    } else {
      outline == before[position]
    }
  }

  claim are_outlined(after, grid, answer, next)

  prove every position, outline in after { is_outlined(outline, grid, answer, position, next) } by {
    if not answer.has_position(grid, cell, position) {
      skipping_cells(outline, grid, answer, position, cell, next)
    }
  }
}

proof fn ending_a_row(outlines: [Outline?], grid: Grid, answer: Answer, row: Size) {
  end = Cell { row, column: grid.width }
  next = Cell { row: row + 1, column: 0 }

  require row < grid.height, are_outlined(outlines, grid, answer, end)

  claim are_outlined(outlines, grid, answer, next)

  prove every position, outline in outlines {
    is_outlined(outline, grid, answer, position, next)
  } by {
    skipping_cells(outline, grid, answer, position, end, next)
  }
}
