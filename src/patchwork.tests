import ./samples { Descent, SmallSide, cells_of, descend }

const map = Tile { top: 0, left: 0, bottom: 8, right: 8 }

test "a tile that arrives after one of its quarters is refused" {
  var patchwork = Patchwork.new(map)
  expect patchwork.accept(descend(map, [2]))
  expect not patchwork.accept(map)
  expect patchwork.covering(map) is none

  for quarter in [3, 0, 1] {
    expect not patchwork.is_complete()
    expect patchwork.accept(map.quarters()[quarter])
  }

  expect patchwork.is_complete()
}

test "a quarter that arrives after its parent is refused, and so is a repeat" {
  var patchwork = Patchwork.new(map)
  parent = descend(map, [1])
  expect patchwork.accept(parent)
  late = each(parent, descend(parent, [0]), descend(parent, [3, 3]))
  expect not patchwork.accept(late)
  expect patchwork.covering(late) == parent
}

test "a tile that doesn't come from quartering the map is refused" {
  var patchwork = Patchwork.new(map)
  expect not patchwork.accept(each(Tile { ..map, right: 3 }, Tile { ..map, right: 9 }))
  expect patchwork.accept(map)
}

test "a tile is accepted just when none of its cells is covered" (
  width: SmallSide,
  height: SmallSide,
  offers: List<Descent>,
) {
  whole = Tile { top: 0, left: 0, bottom: height, right: width }
  var patchwork = Patchwork.new(whole), covered = Set<Cell>()
  for offer in offers {
    tile = descend(whole, offer)
    is_free = not cells_of(tile).any(cell => covered.has(cell))
    expect patchwork.accept(tile) == is_free
    if is_free { covered.extend(cells_of(tile)) }
    expect patchwork.is_complete() == (covered.size == width * height)
  }
}
