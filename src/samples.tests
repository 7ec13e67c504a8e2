// Maps and summaries for the other modules' tests.
import random
import ./allowance { Allowance, Meter }
import ./audit
import ./collector { Findings }
import ./labeling { Summary }
import ./land { Grid }
import ./single_machine
import ./tiles { Cell, Tile }

pub const ample = Allowance { memory: 1 << 40, time: 1h }

pub type SmallSide = Int where 1 <= it <= 16
pub type Tenths = Int where 0 <= it <= 10

// A map whose cells are green at random, for a test to take as a generated input.
pub data Speckled { width: SmallSide, height: SmallSide, green: Tenths, seed: u16 }

pub fn Speckled.grid(self) -> Grid {
  var rng = random.new(@seed)
  grid_where(@width, @height, _ => rng.below(10) < @green)
}

// `is_green` is given each cell's position in reading order.
pub fn grid_where(width: Size, height: Size, is_green: fn(Size) -> Bool) -> Grid {
  var text = ""
  for index in 0..width * height {
    text.add(if is_green(index) { "p" } else { "." })
    if (index + 1) % width == 0 { text.add("\n") }
  }

  grid_of(text)
}

pub fn grid_of(text: Str) -> Grid {
  land.parse(text) catch e { panic("a bad sample: {e}") }
}

pub fn summary_of(grid: Grid, tile: Tile) -> Summary {
  var meter = Meter.new(ample, 1)
  labeling.label(grid, tile, edit meter) catch _ { panic("the allowance is ample") }
}

// A tile, named by which quarter to take at each step down from the whole map.
pub type Quarter = Int where 0 <= it <= 3
pub type Descent = List<Quarter> where it.size <= 3

pub fn descend(whole: Tile, descent: [Quarter]) -> Tile {
  var tile = whole
  for choice in descent {
    quarters = tile.quarters()
    tile = quarters[choice % quarters.size]
  }

  tile
}

pub fn cells_of(tile: Tile) -> List<Cell> {
  List.filled_by(tile.area(), index => Cell {
    row: tile.top + index / tile.width(),
    column: tile.left + index % tile.width(),
  })
}

// Checks a finished survey's tiles cell by cell, and its spaces against the single machine.
pub fn expect_right(grid: Grid, findings: Findings) {
  expect findings.tiles.flat_map(cells_of).sorted() == cells_of(grid.whole())
  expect audit.agrees(grid, findings.stitched, single_machine.measure(grid))
}
