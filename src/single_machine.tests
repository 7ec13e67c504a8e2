import ./land

fn spaces_in(map: Text) -> List<Text> {
  measure(land.parse(map)).spaces.map(space => "{space.area} at {space.first}")
}

test spaces_in {
  "#.~"                               => []
  "pw\nwp"                            => ["4 at (0, 0)"]
  "p.p\n.p.\np.p"                     => ["1 at (0, 0)", "1 at (2, 0)", "1 at (1, 1)", "1 at (0, 2)", "1 at (2, 2)"]
  "..p\np.."                          => ["1 at (2, 0)", "1 at (0, 1)"]
  "..p\np.p\nppp"                     => ["6 at (2, 0)"]
  "ppppp\np...p\np.w.p\np...p\nppppp" => ["16 at (0, 0)", "1 at (2, 2)"]
}

test "each green cell has its space's position" {
  grid = land.parse("p.pp")
  answer = measure(grid)
  expect List.filled_by(4, column => answer.position_at(grid, Cell { row: 0, column }))
    == [0, none, 1, 1]
}
