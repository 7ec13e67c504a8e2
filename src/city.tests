import server/scenarios { CommandResult, run_command }
import ./main { with_tool }

fn text_of(width: Side, height: Side, seed: Int) -> Text {
  city = City.new(width, height, seed)
  List.filled_by(height, row => city.line(row)).join("\n")
}

type CitySide = Int where 1 <= it <= 30

test "any city reads back as a map of its size" (width: CitySide, height: CitySide, seed: Int) {
  grid = land.parse(text_of(width, height, seed))
  expect grid.width == width and grid.height == height
}

test "a city has every land use, and depends only on its seed" {
  text = text_of(300, 200, 1)
  expect Use.all.filter_map(it => it.symbol).all(symbol => text.bytes.has(symbol))
  expect text == text_of(300, 200, 1) and text != text_of(300, 200, 2)
}

test "a made-up city can be measured" with scenarios {
  with_tool(() => {
    map = run_command("city --width 50 --height 30 --seed 3").stdout
    expect run_command("measure", input: map).stdout.contains("of the map's 1500 cells")
    expect run_command("city --width 0").exit_code == 2
  })
}

test "a city's raster is the same city, in classes" with scenarios {
  with_tool(() => {
    symbols = run_command("city --width 300 --height 200").stdout
    var classes = symbols
    for index, symbol in ["p", "w", "#", ".", "~"] {
      expect classes.contains(symbol)
      classes = classes.replace(symbol, "{index + 1} ")
    }

    header = "ncols 300\nnrows 200\nxllcorner 0\nyllcorner 0\ncellsize 10\n"
    expect run_command("city --width 300 --height 200 --raster")
      == CommandResult { stdout: header + classes.replace(" \n", "\n") }
  })
}
