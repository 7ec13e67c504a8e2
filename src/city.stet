// Makes up a city to survey: a river with green banks, blocks between streets, and woods outside.
// Its gardens and the woods' ragged edges make some tiles far more demanding than others.
import random
import shading { vec2 }
import ./land { Side, Use }

const block_size = 24

// A city's classes, as a raster.
table class_of(use: Use) -> Int? {
  :park                                    => 1
  :woods                                   => 2
  :building                                => 3
  :street                                  => 4
  :water                                   => 5
  :green_class or :other_class or :no_data => none
}

// `offset` moves this city to its own part of the noise.
pub type City { width: Side, height: Side, seed: Int, offset: F32 }

pub fn City.new(width: Side, height: Side, seed: Int) -> City {
  var rng = random.new(seed)
  City { width, height, seed, offset: F32(rng.below(1000)) }
}

// One line of the map's text, without its ending.
pub fn City.line(self, row: Size) -> Text {
  var line = ""
  for use in @uses(row) {
    line.push_char(Char(use.symbol else panic("a city's uses have symbols")))
  }

  line
}

// The header for the city as a raster, without its last line's ending.
pub fn City.raster_header(self) -> Text {
  "ncols {@width}\nnrows {@height}\nxllcorner 0\nyllcorner 0\ncellsize 10"
}

// The same row as `line`, with a class for each cell.
pub fn City.raster_line(self, row: Size) -> Text {
  var line = ""
  for use in @uses(row) {
    if not line.is_empty() { line.push(' ') }
    line.add_int(class_of(use) else panic("a city's uses have classes"))
  }

  line
}

// This has a loop to itself so that the compiler can vectorize it, which is three times as fast.
fn City.uses(self, row: Size) -> List<Use> {
  var uses = List<Use>(), rng = random.stream(@seed, row)
  for column in 0..@width { uses.push(@use_at(row, column, rng.float32_pair().0)) }
  uses
}

// `luck` is the cell's own random number, from 0 to 1.
fn City.use_at(self, row: Size, column: Size, luck: F32) -> Use {
  x = F32(column)
  y = F32(row)
  from_river = (y - F32(@height) * (0.2 + 0.6 * @noise(x, 0.0, F32(@width) / 2.5))).abs()
  if from_river < 9.0 {
    return if column % (block_size * 6) < 2 { :street } else { :water }
  }

  if from_river < 9.0 + 18.0 * @noise(x, y, 40.0) { return :park }

  wildness = 0.75 * @noise(x, y, 150.0) + 0.2 * @noise(x, y, 35.0) + 0.05 * luck
  if wildness > 0.62 { return :woods }
  if row % block_size < 2 or column % block_size < 2 { return :street }

  block = @noise(F32(column / block_size), F32(row / block_size), 0.7)
  if block > 0.8 { return :park }
  has_gardens = wildness > 0.5 and block > 0.4
  if has_gardens and @noise(x, y, 3.0) > 0.58 { :park } else { :building }
}

// Smooth noise from 0 to 1, whose bumps are about `scale` cells apart.
fn City.noise(self, x: F32, y: F32, scale: F32) -> F32 {
  shading.noise(vec2(x / scale + @offset, y / scale + @offset))
}
