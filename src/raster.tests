import ./samples { cells_of, raster_of }

const header = "ncols 2\nnrows 2\nxllcorner 0\nyllcorner 0\ncellsize 10\n"

fn uses(text: Str, green: Str) -> List<Use> {
  grid = raster_of(text, green).grid
  cells_of(grid.whole()).map(cell => grid.at(cell))
}

fn only_one() -> GreenList { GreenList.read("1") else panic("that's a list") }

fn refusal(text: Str) -> Text {
  _ = parse(text, only_one()) catch e { return "{e}" }
  "accepted"
}

expect is_raster(each("ncols 2", "NCols\t2", "\r\n  ncols", "ncols\u{b}2"))
expect not is_raster(each("", "pp\n", "ncols2", "nrows 2\nncols 2"))

test "classes may be separated by any white space, wherever the rows end" {
  classes = each("1 2\n-1 1\n", "1 2 -1 1", "\n 1\t2\r\n\r\n-1\u{b}\u{c}1 \n\n", "1\n2\n-1\n01")
  expect uses(header + classes, "1") == [:green_class, :other_class, :other_class, :green_class]
}

test "a no-data cell isn't green, even if its class is listed" {
  expect uses("{header}nodata_VALUE 2\n1 2 3 -2", "1-2")
    == [:green_class, :no_data, :other_class, :other_class]
  expect uses("{header}-9999 0 0 0", "1") == List.filled(4, Use.other_class)
}

test "the header's lines are kept as written, and each axis has its own anchor" {
  raster = raster_of(
    "\nNCOLS   3\r\n nrows 1 \r\n\r\nXLLCENTER\t1e2\r\nyllcorner -5\r\nCellSize 2.0\r\nNODATA_value 0\r\n1 1 1",
    "1",
  )
  expect raster.header.lines == "NCOLS   3\n nrows 1 \nXLLCENTER\t1e2\nyllcorner -5\nCellSize 2.0\n"
  expect raster.grid.width == 3 and raster.grid.height == 1
  expect raster.header.frame.easting(0) == 9900 and raster.header.frame.northing(0) == -500
}

test "a header's line is blank whatever white space it holds" {
  spaced = header.replace("\n", "\n \t\u{b}\u{c}\r\r\n")
  expect raster_of(spaced + "1 1 1 1", "1").header.lines == header
}

// Changes one part of a good raster.
fn refusal_with(good: Str, bad: Str) -> Text {
  refusal("{header}NODATA_value -9\n3 4\n5 6\n".replace(good, bad))
}

test refusal_with {
  "ncols 2", "ncols 0"                    => "line 1: expected a whole number from 1 to 2^56"
  "ncols 2", "ncols\n2"                   => "line 1: expected ncols, and then one number"
  "2\nnrows", "2 nrows"                   => "line 1: expected ncols, and then one number"
  "nrows 2", "nrows 2.0"                  => "line 2: expected a whole number from 1 to 2^56"
  "nrows 2", "nrows 99999999999999999999" => "line 2: expected a whole number from 1 to 2^56"
  "xllcorner", "yllcorner"                => "line 3: expected xllcorner or xllcenter, and then one number"
  "yllcorner 0", "\nyllcorner é"          => "line 5: expected a number"
  "yllcorner 0", "yllcenter -2e9"         => "line 4: expected a coordinate within a billion of zero"
  "cellsize 10", "dx 10"                  => "line 5: expected cellsize, and then one number"
  "size 10", "size 10001"                 => "line 5: expected a cell size of at most 10000 meters"
  " -9", ""                               => "line 6: expected NODATA_value, and then one number"
  "-9", "-3.4e38"                         => "line 6: expected a whole number of up to ten digits"
  "5 6", "12345678901 6"                  => "line 8: expected a whole number of up to ten digits"
  "5 6", "5 6\nend"                       => "line 9: expected a whole number of up to ten digits"
  "5 6", "5"                              => "ncols times nrows is 4, but the number of classes is 3"
  "5 6", "5 6 7 8"                        => "ncols times nrows is 4, but the number of classes is 6"
}

expect refusal("ncols 2\nnrows 2\n")
  == "line 3: expected xllcorner or xllcenter, and then one number"

expect refusal(header) == "ncols times nrows is 4, but the number of classes is 0"

expect refusal(header.replace("2", "72057594037927936") + "1")
  == "ncols times nrows is 5192296858534827628530496329220096, but the number of classes is 1"

test "a damaged raster is read or refused, and never panics" (at: u8, cut: u8, noise: List<u8>) {
  good = "{header}NODATA_value -9\n1 2\n-9 1\n".bytes
  start = at % good.size
  damaged = concat([good[..start], noise, good[min(start + cut % 4, good.size)..]])
  raster = parse(damaged, only_one()) catch _ { return }
  expect raster.header.lines.lines().size == 5
}
