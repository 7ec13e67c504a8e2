fn frame_at(origin: Str, anchor: Anchor, size: Str) -> Frame {
  Frame.new(Origin.read(origin, anchor), Origin.read("7", :corner), CellSize.read(size))
}

fn east(origin: Str, anchor: Anchor, size: Str, cells: Size) -> Text {
  decimal.text(frame_at(origin, anchor, size).easting(cells), 2)
}

fn area(size: Str, cells: Size) -> Text {
  decimal.text(frame_at("0", :corner, size).area(cells), 2)
}

expect east("440720.000000000000", :corner, "10.000000000000", 3) == "440750.00"
expect east("-1e+01", :center, "0.25", 0) == "-10.13"
expect east("0", :center, "2.5E-1", 1) == "0.13"
expect east("1e9", :corner, "1e4", 1 << 56) == "720575940380279360000.00"
expect frame_at("100", :center, "2").northing(3) == 1300

test "halves go away from zero, and nothing less does" {
  expect east("1.005", :corner, "1", 0) == "1.01" and east("-1.005", :corner, "1", 0) == "-1.01"
  expect east("999999999.00499999999999999999", :corner, "1", 0) == "999999999.00"
  expect east("-0.004", :corner, "1", 0) == "0.00"
  expect east("0.01", :center, "0.01000000000000000001", 0) == "0.00"
}

test "digits beyond the cell size's still break a tie" {
  tiny = each("1e-5", "5.6843418860808015e-14", "1e-999999999999999999999")
  expect east(tiny, :center, "0.01", 0) == "0.00" and east(tiny, :center, "0.01", 1) == "0.01"
  expect east("-{tiny}", :center, "0.01", 0) == "-0.01"
  expect east("-{tiny}", :center, "0.01", 1) == "0.00"
}

test area {
  "10", 4                         => "400.00"
  "0.25", 2                       => "0.13"
  "0.24999999999999999999", 2     => "0.12"
  "9.999999999998", 1             => "100.00"
  "0.01", 49                      => "0.00"
  "0.01", 50                      => "0.01"
  "1.00000000000000000001e-2", 50 => "0.01"
  "10000", 1 << 56                => "7205759403792793600000000.00"
}

type Millionths = Int where -2_000_000 <= it <= 2_000_000
type Thousandths = Int where 10 <= it <= 3000

test "agrees with arithmetic in millionths" (origin: Millionths, size: Thousandths, cells: u8) {
  anchor = each(Anchor.all)
  frame = frame_at(decimal.text(origin, 6), anchor, "{size}e-3")
  exact = origin + size * 1000 * cells - if anchor == :center { size * 500 } else { 0 }
  expect frame.easting(cells) == exact.sign() * ((exact.abs() + 5000) / 10_000)
  expect frame.area(cells) == (size * size * cells + 5000) / 10_000
}

expect Origin.read(each("1e9", "-1000000000.0", "+.5", "0e999999999999"), :corner) succeeds

expect Origin.read(
  each("1000000000.00000000000000000001", "-1.1e9", "1e99999999999999999999"),
  :corner,
) fails :too_far

expect Origin.read(each("", "-", "1,5", "1e", "nan", "inf", "0x10"), :corner) fails :not_a_number
expect Origin.read("0.123456789012345678901", :corner) fails :too_many_places

expect CellSize.read(
  each("0.00999999999999999999", "0.000083333333333333333333", "0", "-10")
) fails :too_small

expect CellSize.read(each("10000.00000000000000000001", "1e99999999999")) fails :too_large
expect CellSize.read("1.000000000000000000001") fails :too_many_places

fn least(text: Str) -> Hundredths? { LeastArea.read(text)?.hundredths }

expect least(each("0", "0.00", "-0")) == 0
expect least(each("300.5", "300.50")) == 30_050
expect least(each("", "-0.01", "1.005", "1e-3", "ten")) is none

expect least(each("9".repeat(25), "9".repeat(50), "1e999999999")) is some(hundredths)
  and hundredths > frame_at("0", :corner, "10000").area(1 << 56)
