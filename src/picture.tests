import ./samples { grid_of }

test "a space has one shade, one at its corner has another, and the tiles are outlined" {
  grid = grid_of("pw~\n##p")
  halves = [
    Tile { top: 0, left: 0, bottom: 2, right: 2 },
    Tile { top: 0, left: 2, bottom: 2, right: 3 },
  ]
  svg = draw(grid, single_machine.measure(grid), halves).text()
  expect svg.contains("<path fill='{greens[0]}' d='M0 0h2v1h-2z'/>")
  expect svg.contains("<path fill='{greens[1]}' d='M2 1h1v1h-1z'/>")
  expect svg.contains("<path fill='#9cc7e8' d='M2 0h1v1h-1z'/>")
  expect svg.contains(`d="M0 0h2v2h-2zM2 0h1v2h-1z"`)
  expect svg.contains(`width="1536" height="1024"`) and svg.contains("2 green spaces in 2 tiles")
}
