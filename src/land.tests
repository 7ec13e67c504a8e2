test "reads each land use, in rows" {
  grid = parse("pw#\n.~p\n")
  expect grid
    == Grid { width: 3, height: 2, cells: [:park, :woods, :building, :street, :water, :park] }
  expect grid.at(Cell { row: 1, column: 0 }) == :street
  expect grid.whole() == Tile { top: 0, left: 0, bottom: 2, right: 3 }
}

expect Use.all.filter(it => it.is_green) == [:park, :woods, :green_class]
expect parse(each("p.\r\n.p\r\n", "p.\n.p")) == parse("p.\n.p\n")

expect parse(each("", "\n", "\npp")) fails :empty
expect parse("pp\np\n") fails :uneven(2, 1, 2)
expect parse("pp\npp\n\n") fails :uneven(3, 0, 2)
expect parse(each("pp\npx", "pp\npé")) fails :unknown_symbol(2, 2)
