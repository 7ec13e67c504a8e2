// Shows that a scan of the map in reading order keeps each outline true of the cells so far.
part of listing

spec fn is_outlined(so_far: Outline?, grid: Grid, answer: Answer, label: Int, end: Cell) -> Bool {
  match so_far {
    some(outline) => outline.describes(grid, answer, label, end)
    none => every cell: Cell { not is_in(grid, answer, label, end, cell) }
  }
}

spec fn are_outlined(outlines: [Outline?], grid: Grid, answer: Answer, end: Cell) -> Bool {
  every label, outline in outlines { is_outlined(outline, grid, answer, label, end) }
}

proof fn skipping_cells(
  so_far: Outline?,
  grid: Grid,
  answer: Answer,
  label: Int,
  end: Cell,
  next: Cell,
) {
  require is_outlined(so_far, grid, answer, label, end)
  require every cell: Cell {
    is_in(grid, answer, label, end, cell) == is_in(grid, answer, label, next, cell)
  }

  claim is_outlined(so_far, grid, answer, label, next)
}

proof fn adding_a_cell(
  so_far: Outline?,
  grown: Outline,
  grid: Grid,
  answer: Answer,
  label: Int,
  added: Cell,
) {
  require answer.has_label(grid, added, label), is_outlined(so_far, grid, answer, label, added)
  require grown == with_cell(so_far, added, may_go_on(grid, added))

  claim grown.describes(grid, answer, label, Cell { ..added, column: added.column + 1 })

  next = Cell { ..added, column: added.column + 1 }
  counts_add(
    grid.all_cells(),
    cell => is_in(grid, answer, label, added, cell),
    cell => cell == added,
    cell => is_in(grid, answer, label, next, cell),
  )
}

proof fn passing_a_cell(
  before: [Outline?],
  after: [Outline?],
  grid: Grid,
  answer: Answer,
  cell: Cell,
) {
  next = Cell { ..cell, column: cell.column + 1 }

  require cell.column < grid.width, after.size == before.size
  require are_outlined(before, grid, answer, cell)
  require every label, outline in after {
    if answer.has_label(grid, cell, label) {
      is_outlined(outline, grid, answer, label, next)
    } else {
      outline == before[label]
    }
  }

  claim are_outlined(after, grid, answer, next)

  prove every label, outline in after { is_outlined(outline, grid, answer, label, next) } by {
    if not answer.has_label(grid, cell, label) {
      skipping_cells(outline, grid, answer, label, cell, next)
    }
  }
}

proof fn ending_a_row(outlines: [Outline?], grid: Grid, answer: Answer, row: Size) {
  end = Cell { row, column: grid.width }
  next = Cell { row: row + 1, column: 0 }

  require row < grid.height, are_outlined(outlines, grid, answer, end)

  claim are_outlined(outlines, grid, answer, next)

  prove every label, outline in outlines { is_outlined(outline, grid, answer, label, next) } by {
    skipping_cells(outline, grid, answer, label, end, next)
  }
}
