// Places a raster's cells on the ground. Areas and coordinates are worked out exactly, and are only
// rounded at the end.
import big { Integer }
import decimal { Unbounded }

// Hundredths of a meter, or of a square meter.
pub type Hundredths = i128

pub table LengthError | expected: LogLine {
  not_a_number        | "a number"
  too_many_places     | "at most 20 decimal places"
  too_far             | "a coordinate within a billion of zero"
  too_small           | "a cell size of at least 0.01 meters, so reproject a map that's in degrees"
  too_large           | "a cell size of at most 10000 meters"
}

// This many meters: `digits`, which don't end in 0, times ten to the `power`.
type Length { is_negative: Bool, digits: Text, power: Int }

// Which point of the bottom left cell a header's coordinate gives.
pub type Anchor = corner | center

pub type Origin { at: Length, anchor: Anchor }
pub type CellSize { side: Length }

pub fn Origin.read(word: Str, anchor: Anchor) -> Origin {
  if compare(word, "-1e9") < 0 or compare(word, "1e9") > 0 { fail LengthError.too_far }
  Origin { at: Length.read(word), anchor }
}

// The range comes first, since a size in degrees often has too many places as well.
pub fn CellSize.read(word: Str) -> CellSize {
  if compare(word, "0.01") < 0 { fail LengthError.too_small }
  if compare(word, "10000") > 0 { fail LengthError.too_large }
  CellSize { side: Length.read(word) }
}

fn compare(word: Str, limit: Str) -> Int {
  number = Unbounded.read(word) else fail LengthError.not_a_number
  number.compare(Unbounded.read(limit) else panic("a limit is a number"))
}

fn Length.read(word: Str) -> Length {
  written = decimal.split(word) else fail LengthError.not_a_number
  if written.fraction.size > 20 { fail LengthError.too_many_places }
  (digits, power) = written.significant()
  Length { is_negative: written.is_negative, digits, power }
}

// The length as a count of its `places`th decimal place. If it has finer digits, as 1e-999999999
// does, the count ends in 1. That keeps it on the same side of every multiple of ten.
fn Length.units(self, places: Size) -> Integer {
  zeros = @power + places
  digits = if zeros >= 0 {
    @digits + "0".repeat(zeros)
  } else {
    @digits[..max(@digits.size + zeros - 1, 0)] + "1"
  }

  size = Integer.parse_decimal(digits, digits.size) else panic("those are digits")
  if @is_negative { size.neg() } else { size }
}

// An area that's asked for, which may be larger than any map's.
pub type LeastArea { pub readonly hundredths: Hundredths }

pub LeastArea is FromText {
  misfit = "must be a number from 0 up, with at most two decimals"

  fn read(text: Str) -> LeastArea? {
    area = Length.read(text) catch _ { return none }
    if (area.is_negative and not area.digits.is_empty()) or area.power < -2 { return none }

    // No space reaches 10^25 square meters, so all such areas list the same: nothing.
    if area.digits.size + area.power > 25 { return LeastArea { hundredths: i128.max_value() } }
    LeastArea { hundredths: area.units(2).to_i128() else panic("27 digits fit") }
  }
}

pub LeastArea is Shown {
  fn text(self) -> Text { decimal.text(@hundredths, 2) }
}

// Every field is a length in one small unit.
pub type Frame { west: Integer, south: Integer, cell: Integer, meter: Integer }

pub fn Frame.new(x: Origin, y: Origin, size: CellSize) -> Frame {
  // Half a cell and half a hundredth are both multiples of ten units. So an origin's finer digits
  // can only break a tie, and `units` keeps enough of them for that.
  places = max(-size.side.power, 2) + 2
  cell = size.side.units(places)
  Frame {
    west: x.edge(cell, places),
    south: y.edge(cell, places),
    cell,
    meter: Integer.from_int(10).pow(places),
  }
}

fn Origin.edge(self, cell: Integer, places: Size) -> Integer {
  match @anchor {
    :corner => @at.units(places)
    :center => @at.units(places).sub(cell.shr(1))
  }
}

// The coordinate that's this many cells from the map's west edge.
pub fn Frame.easting(self, cells: Size) -> Hundredths {
  rounded(@west.add(@cell.mul_int(cells)), @meter)
}

// The coordinate that's this many cells from the map's south edge.
pub fn Frame.northing(self, cells: Size) -> Hundredths {
  rounded(@south.add(@cell.mul_int(cells)), @meter)
}

pub fn Frame.area(self, cells: Size) -> Hundredths {
  rounded(@cell.mul(@cell).mul_int(cells), @meter.mul(@meter))
}

// Halves go away from zero.
fn rounded(amount: Integer, one: Integer) -> Hundredths {
  hundredths = amount.mul_int(100).div_rounded(one, :half_up) else panic("a unit isn't 0")
  hundredths.to_i128() else panic("2^56 cells of the largest size fit")
}
