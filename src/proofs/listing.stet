// Shows that a scan of the map in reading order keeps each outline true of the cells so far.
part of listing

spec fn is_outlined(so_far: Outline?, grid: Grid, answer: Answer, label: Int, end: Cell) -> Bool {
  match so_far {
    some(outline) => outline.describes(grid, answer, label, end)
    none => every cell: Cell { not is_in(grid, answer, label, end, cell) }
  }
}

spec fn are_outlined(outlines: [Outline?], grid: Grid, answer: Answer, end: Cell) -> Bool {
  every label, outline in outlines { is_outlined(outline, grid, answer, label, end) }
}

proof fn skipping_cells(
  so_far: Outline?,
  grid: Grid,
  answer: Answer,
  label: Int,
  end: Cell,
  next: Cell,
) {
  require is_outlined(so_far, grid, answer, label, end)
  require every cell: Cell {
    is_in(grid, answer, label, end, cell) == is_in(grid, answer, label, next, cell)
  }

  claim is_outlined(so_far, grid, answer, label, next)

  count_same(
    grid.all_cells(),
    cell => is_in(grid, answer, label, end, cell),
    cell => is_in(grid, answer, label, next, cell),
  )
}

proof fn adding_a_cell(
  so_far: Outline?,
  grown: Outline,
  grid: Grid,
  answer: Answer,
  label: Int,
  added: Cell,
) {
  require answer.has_label(grid, added, label), is_outlined(so_far, grid, answer, label, added)
  require grown == with_cell(so_far, added, may_go_on(grid, added))

  claim grown.describes(grid, answer, label, Cell { ..added, column: added.column + 1 })

  next = Cell { ..added, column: added.column + 1 }
  count_range(grid.all_cells(), cell => is_in(grid, answer, label, added, cell))
  counts_add(
    grid.all_cells(),
    cell => is_in(grid, answer, label, added, cell),
    cell => cell == added,
    cell => is_in(grid, answer, label, next, cell),
  )
}
