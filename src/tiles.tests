fn quarters_of(width: Size, height: Size) -> List<Text> {
  Tile { top: 20, left: 10, bottom: 20 + height, right: 10 + width }.quarters().map(it => "{it}")
}

test quarters_of {
  4, 4 => ["2x2 at (10, 20)", "2x2 at (12, 20)", "2x2 at (10, 22)", "2x2 at (12, 22)"]
  5, 3 => ["3x2 at (10, 20)", "2x2 at (13, 20)", "3x1 at (10, 22)", "2x1 at (13, 22)"]
  3, 1 => ["2x1 at (10, 20)", "1x1 at (12, 20)"]
  1, 2 => ["1x1 at (10, 20)", "1x1 at (10, 21)"]
  1, 1 => ["1x1 at (10, 20)"]
}

fn is_small(width: Size, height: Size, min_tile: MinTile) -> Bool {
  Tile { top: 20, left: 10, bottom: 20 + height, right: 10 + width }.is_small(min_tile)
}

test is_small {
  7, 7, 7 => true
  8, 7, 7 => false
  7, 8, 7 => false
  8, 1, 7 => false
  1, 1, 1 => true
  1, 2, 1 => false
}

test "a tile encloses its quarters, which don't enclose it or each other" {
  tile = Tile { top: 0, left: 0, bottom: 3, right: 5 }
  for quarter in tile.quarters() {
    expect tile.encloses(quarter) and not quarter.encloses(tile)
    expect tile.quarters().filter(other => other.encloses(quarter)) == [quarter]
  }
}

expect Cell { row: 0, column: 9 } < Cell { row: 1, column: 0 }
