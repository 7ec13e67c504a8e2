import ./samples { Patchy, cells_of, drawn_raster, listing_of }

fn described(drawing: Str) -> List<Text> {
  listing_of(drawing).spaces
    .map(space => "{space.cells} in {space.bounds}" + if space.is_cut { ", cut" } else { "" })
}

test described {
  "..?"                               => []
  "p"                                 => ["1 in 1x1 at (0, 0), cut"]
  ".....\n...p.\n.p.p.\n.ppp.\n....." => ["6 in 3x3 at (1, 1)"]
  "?.?\n.p.\n?.?"                     => ["1 in 1x1 at (1, 1)"]
  "..p.\np...\n..pp"                  => ["2 in 2x1 at (2, 2), cut", "1 in 1x1 at (2, 0), cut", "1 in 1x1 at (0, 1), cut"]
}

expect described(each(".?.\n.p.\n...", "...\n?p.\n...", "...\n.p?\n...", "...\n.p.\n.?."))
  == ["1 in 1x1 at (1, 1), cut"]

test "a space of just the least area is listed" {
  listing = listing_of("p.pp?ppp?p", 20_000)
  expect listing.spaces.map(space => space.cells) == [3, 2] and listing.numbers == [0, 2, 1, 0]
  expect (listing.too_small, listing.too_small_cells, listing.no_data_cells) == (2, 2, 2)
  expect listing_of("p.pp?ppp?p", 20_001).numbers == [0, 0, 1, 0]
}

test "each number has its own space's cells, with their count and edges" (map: Patchy) {
  least_cells = each(0, 2, 5)
  grid = drawn_raster(map.drawing()).grid
  answer = single_machine.measure(grid)
  listing = listing_of(map.drawing(), least_cells * 10_000)
  all = cells_of(grid.whole())
  unknown = all.filter(cell => grid.at(cell) == :no_data)
  expected = answer.spaces
    .filter(space => space.area >= least_cells)
    .sorted_by(space => (-space.area, space.first))
  expect listing.spaces.size == expected.size and listing.no_data_cells == unknown.size

  for index, space in expected {
    cells =
      all.filter(cell => answer.position_at(grid, cell) == answer.position_at(grid, space.first))
    expect cells == all.filter(
      cell => answer.position_at(grid, cell).map(it => listing.number_of(it)) == index + 1
    )

    rows = cells.map(cell => cell.row).sorted()
    columns = cells.map(cell => cell.column).sorted()
    last = cells.size - 1
    bounds = Tile {
      top: rows[0],
      left: columns[0],
      bottom: rows[last] + 1,
      right: columns[last] + 1,
    }

    is_cut = rows.has(0)
      or rows.has(grid.height - 1)
      or columns.has(0)
      or columns.has(grid.width - 1)
      or cells.any(a => unknown.any(b => (a.row - b.row).abs() + (a.column - b.column).abs() == 1))
    expect listing.spaces[index] == Outline { cells: space.area, bounds, is_cut }
  }
}
