// Maps and summaries for the other modules' tests.
import random
import ./allowance { Allowance, Meter }
import ./labeling { Summary }
import ./land { Grid }
import ./tiles { Tile }

pub const ample = Allowance { memory: 1 << 40, time: 1h }

pub type SmallSide = Int where 1 <= it <= 16
pub type Tenths = Int where 0 <= it <= 10

// A map whose cells are green at random, for a test to take as a generated input.
pub data Speckled { width: SmallSide, height: SmallSide, green: Tenths, seed: u16 }

pub fn Speckled.grid(self) -> Grid {
  var rng = random.new(@seed)
  grid_where(@width, @height, _ => rng.below(10) < @green)
}

// `is_green` is given each cell's position in reading order.
pub fn grid_where(width: Size, height: Size, is_green: fn(Size) -> Bool) -> Grid {
  var text = ""
  for index in 0..width * height {
    text.add(if is_green(index) { "p" } else { "." })
    if (index + 1) % width == 0 { text.add("\n") }
  }

  grid_of(text)
}

pub fn grid_of(text: Str) -> Grid {
  land.parse(text) catch e { panic("a bad sample: {e}") }
}

pub fn summary_of(grid: Grid, tile: Tile) -> Summary {
  var meter = Meter.new(ample, 1)
  labeling.label(grid, tile, edit meter) catch _ { panic("the allowance is ample") }
}
