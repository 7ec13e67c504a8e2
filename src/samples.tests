// Maps, settings and checks that the other modules' tests share.
import random
import ./allowance { Allowance, Meter }
import ./audit
import ./classes { GreenList }
import ./collector { Findings }
import ./frame { Hundredths }
import ./labeling { Summary }
import ./land { Grid }
import ./listing { Listing }
import ./network { Faults }
import ./raster { Raster }
import ./single_machine
import ./tiles { Cell, Tile }

pub const ample = Allowance { memory: 1 << 40, time: 1h }
pub const perfect = Faults { loss: 0, repeats: 0, stalls: 0, delay: 0s }

pub type SmallSide = Int where 1 <= it <= 16
pub type Tenths = Int where 0 <= it <= 10

// A map whose cells are green at random, for a test to take as a generated input.
pub data Speckled { width: SmallSide, height: SmallSide, green: Tenths, seed: u16 }

pub fn Speckled.grid(self) -> Grid {
  var rng = random.new(@seed)
  grid_where(@width, @height, _ => rng.below(10) < @green)
}

// `is_green` is given each cell's position in reading order.
pub fn grid_where(width: Size, height: Size, is_green: fn(Size) -> Bool) -> Grid {
  var text = ""
  for index in 0..width * height {
    text.add(if is_green(index) { "p" } else { "." })
    if (index + 1) % width == 0 { text.add("\n") }
  }

  grid_of(text)
}

pub fn grid_of(text: Str) -> Grid {
  land.parse(text) catch e { panic("a bad sample: {e}") }
}

pub fn raster_of(text: Str, green: Str) -> Raster {
  list = GreenList.read(green) else panic("a bad list")
  raster.parse(text, list) catch e { panic("a bad sample: {e}") }
}

// Writes out a drawing of `p` for green, `.` for other land and `?` for no data, as a raster of
// 10-meter cells whose green class is 1.
pub fn raster_text(drawing: Str) -> Text {
  rows = drawing.lines()
  "ncols {rows[0].size}\nnrows {rows.size}\nxllcorner 0\nyllcorner 0\ncellsize 10\nNODATA_value 9\n"
    + drawing.replace("p", "1 ").replace(".", "2 ").replace("?", "9 ")
}

pub fn drawn_raster(drawing: Str) -> Raster { raster_of(raster_text(drawing), "1") }

// Each cell is 100 square meters.
pub fn listing_of(drawing: Str, least_area: Hundredths = 0) -> Listing {
  raster = drawn_raster(drawing)
  Listing.new(raster.grid, single_machine.measure(raster.grid), raster.header, least_area)
}

// A speckled map in which some of the cells that aren't green have no data.
pub data Patchy { speckled: Speckled, no_data: Tenths }

pub fn Patchy.drawing(self) -> Text {
  grid = @speckled.grid()
  var rng = random.stream(@speckled.seed, 1), drawing = ""
  for cell in cells_of(grid.whole()) {
    drawing.add(
      if grid.at(cell).is_green { "p" } else if rng.below(10) < @no_data { "?" } else { "." }
    )
    if cell.column + 1 == grid.width { drawing.add("\n") }
  }

  drawing
}

pub fn summary_of(grid: Grid, tile: Tile) -> Summary {
  var meter = Meter.new(ample, 1)
  labeling.label(grid, tile, edit meter) catch _ { panic("the allowance is ample") }
}

// A tile, named by which quarter to take at each step down from the whole map.
pub type Quarter = Int where 0 <= it <= 3
pub type Descent = List<Quarter> where it.size <= 3

pub fn descend(whole: Tile, descent: [Quarter]) -> Tile {
  var tile = whole
  for choice in descent {
    quarters = tile.quarters()
    tile = quarters[choice % quarters.size]
  }

  tile
}

pub fn cells_of(tile: Tile) -> List<Cell> {
  List.filled_by(tile.area(), index => Cell {
    row: tile.top + index / tile.width(),
    column: tile.left + index % tile.width(),
  })
}

fn strips_in(grid: Grid, tile: Tile) -> Int {
  cells_of(tile).count(cell => {
    grid.at(cell).is_green
      and (cell.column == tile.left
        or not grid.at(Cell { ..cell, column: cell.column - 1 }).is_green)
  })
}

// What README.md says that a tile costs, worked out cell by cell. Workers count from 0.
pub fn bytes_for(grid: Grid, tile: Tile) -> Int { tile.area() + 32 * strips_in(grid, tile) }

pub fn time_for(grid: Grid, tile: Tile, worker: Size) -> Duration {
  1us * (tile.area() + 20 * strips_in(grid, tile)) * [1, 2, 3, 4][worker % 4]
}

pub fn fits(grid: Grid, tile: Tile, allowance: Allowance, worker: Size) -> Bool {
  bytes_for(grid, tile) <= allowance.memory and time_for(grid, tile, worker) <= allowance.time
}

// Checks a finished survey's tiles cell by cell, and its spaces against the single machine.
pub fn expect_right(grid: Grid, findings: Findings) {
  expect findings.tiles.flat_map(cells_of).sorted() == cells_of(grid.whole())
  expect audit.agrees(grid, findings.stitched, single_machine.measure(grid))
}
