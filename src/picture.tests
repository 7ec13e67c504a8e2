import ./samples { Patchy, Speckled, cells_of, drawn_raster, grid_of, grid_where }

test "a space has one shade, one at its corner has another, and the tiles are outlined" {
  grid = grid_of("pw~\n##p")
  halves = [
    Tile { top: 0, left: 0, bottom: 2, right: 2 },
    Tile { top: 0, left: 2, bottom: 2, right: 3 },
  ]
  svg = draw(grid, single_machine.measure(grid), halves, none).text()
  expect svg.contains("<path fill='{greens[0]}' d='M0 0h2v1h-2z'/>")
  expect svg.contains("<path fill='{greens[1]}' d='M2 1h1v1h-1z'/>")
  expect svg.contains("<path fill='#9cc7e8' d='M2 0h1v1h-1z'/>")
  expect svg.contains(`d="M0 0h2v2h-2zM2 0h1v2h-1z"`)
  expect svg.contains(`width="1536" height="1024"`) and svg.contains("2 green spaces in 2 tiles")
}

// Reads the color of each cell back from the map's picture.
fn colors_drawn(grid: Grid, listing: Listing? = none) -> Map<Cell, Text> {
  var colors = Map<Cell, Text>()
  svg = draw(grid, single_machine.measure(grid), [grid.whole()], listing)
  for line in svg.text().lines() {
    ["<path fill=", color, _, path, _] = line.split('\'').list() else continue
    for drawn in path[1..].split('M') {
      [left, row, width, ..] =
        drawn.split_in(ascii_set(" hv")).filter_map(part => part.to_int()) else panic("a rectangle")
      for column in left..left + width { colors[Cell { row, column }] = color }
    }
  }

  colors
}

test "the eighth space doesn't get the shade of the first, whose corner it touches" {
  colors = colors_drawn(grid_of("p.p.p.p.p.p.p\n.p..........."))
  expect colors.get(Cell { row: 0, column: 0 }) != colors.get(Cell { row: 1, column: 1 })
}

test "cells that touch, even at a corner, share a shade just when they're in one space" (
  map: Speckled,
) {
  // A checkerboard with some squares filled in has large spaces that touch many others.
  speckled = map.grid()
  cells = cells_of(speckled.whole())
  is_checkered = each(false, true)
  grid = grid_where(map.width, map.height, index => {
    cell = cells[index]
    speckled.at(cell).is_green or (is_checkered and (cell.row + cell.column) % 2 == 0)
  })

  answer = single_machine.measure(grid)
  colors = colors_drawn(grid)
  expect colors.size == cells.size
  for a in cells.filter(cell => grid.at(cell).is_green) {
    for b in cells.filter(
      cell => (cell.row - a.row).abs() <= 1 and (cell.column - a.column).abs() <= 1
    ) {
      expect (colors.get(a) == colors.get(b))
        == (answer.position_at(grid, a) == answer.position_at(grid, b))
    }
  }
}

test "only a raster's listed spaces are green, and only its no-data cells are blank" (map: Patchy) {
  least_cells = each(0, 3)
  raster = drawn_raster(map.drawing())
  grid = raster.grid
  answer = single_machine.measure(grid)
  colors = colors_drawn(grid, Listing.new(grid, answer, raster.header, least_cells * 10_000))
  for cell in cells_of(grid.whole()) {
    is_listed = answer.position_at(grid, cell) is some(position)
      and answer.spaces[position].area >= least_cells
    expect (colors.get(cell) is some(color) and greens.has(color)) == is_listed
    expect colors.has(cell) == (grid.at(cell) != :no_data)
  }
}

test "however much there is to draw, each element is short, and nothing is left out" {
  grid = grid_of(("p.~#".repeat(25) + "\n").repeat(each(1, 10, 11, 123)))
  cells = cells_of(grid.whole())
  tiles = cells.map(cell => {
    Tile { top: cell.row, left: cell.column, bottom: cell.row + 1, right: cell.column + 1 }
  })

  svg = draw(grid, single_machine.measure(grid), tiles, none)
  expect svg.text().split('<').list().count(element => element.size > 10_000) == 0
  expect svg.text().lines().filter(line => line.contains("stroke=")).sum(line => line.count("M"))
    == tiles.size

  colors = colors_drawn(grid)
  expect colors.size == cells.size
  expect cells.all(cell => colors.get(cell) == colors.get(Cell { ..cell, row: 0 }))
}
