fn text_of(width: Side, height: Side, seed: Int) -> Text {
  city = City.new(width, height, seed)
  List.filled_by(height, row => city.line(row)).join("\n")
}

type CitySide = Int where 1 <= it <= 30

test "any city reads back as a map of its size" (width: CitySide, height: CitySide, seed: Int) {
  grid = land.parse(text_of(width, height, seed))
  expect grid.width == width and grid.height == height
}

test "a city has every land use, and depends only on its seed" {
  text = text_of(300, 200, 1)
  expect Use.all.filter_map(it => it.symbol).all(symbol => text.bytes.has(symbol))
  expect text == text_of(300, 200, 1) and text != text_of(300, 200, 2)
}
