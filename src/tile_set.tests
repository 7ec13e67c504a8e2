import ./samples { Descent, descend }

const map = Tile { top: 0, left: 0, bottom: 5, right: 7 }

test "a set finds the same tiles as a search of them all" (
  added: List<Descent>,
  removed: List<Descent>,
  sought: Descent,
) {
  var set = TileSet.new(), plain = Set<Tile>()
  for descent in added {
    set.add(descend(map, descent))
    plain.add(descend(map, descent))
  }

  for descent in removed {
    set.remove(descend(map, descent))
    plain.swap_remove(descend(map, descent))
  }

  outer = descend(map, sought)
  expect set.inside(outer) == plain.keys().filter(tile => outer.encloses(tile)).sorted()
  expect set.has(outer) == plain.has(outer) and set.is_empty() == plain.is_empty()
}
