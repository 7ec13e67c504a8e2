import ./allowance { Allowance }
import ./samples { Speckled, grid_of, summary_of }
import ./single_machine

test "a whole map as one tile has the single machine's spaces" (map: Speckled) {
  grid = map.grid()
  expect summary_of(grid, grid.whole()).shapes.map(shape => (shape.first, Int(shape.area)))
    == single_machine.measure(grid).spaces.map(space => (space.first, space.area))
}

test "cells that touch at a corner are separate shapes" {
  grid = grid_of(each("pp..\n..pp", "..pp\npp.."))
  expect summary_of(grid, grid.whole()).shapes.map(shape => shape.area) == [2, 2]
}

test "a tile sees nothing outside itself, and reports where green reaches its edge" {
  grid = grid_of("ppppp\npp.pp\np...p\nppppp")
  summary = summary_of(grid, Tile { top: 1, left: 1, bottom: 3, right: 4 })
  west = Cell { row: 1, column: 1 }
  east = Cell { row: 1, column: 3 }
  expect summary.shapes == [Shape { first: west, area: 1 }, Shape { first: east, area: 1 }]
  expect summary.contacts == [
    Contact { border: border_of(west, :top), shape: 0 },
    Contact { border: border_of(west, :left), shape: 0 },
    Contact { border: border_of(east, :top), shape: 1 },
    Contact { border: border_of(east, :right), shape: 1 },
  ]
}

// The map has 6 cells and 3 strips, so it costs 102 bytes and 66us on the fastest worker.
fn label_within(allowance: Allowance) -> Summary {
  grid = grid_of("p.p\nppp")
  var meter = Meter.new(allowance, 2)
  label(grid, grid.whole(), edit meter)
}

expect label_within(Allowance { memory: 102, time: 132us }) succeeds
expect label_within(Allowance { memory: 101, time: 132us }) fails :memory
expect label_within(Allowance { memory: 102, time: 131us }) fails :time
