// A set of tiles that finds those inside a tile without looking through all of the others.
import sorted
import ./tiles { Tile }

pub type TileSet { members: sorted.SortedMap<Tile, ()> }
  claim @members.is_valid()

pub fn TileSet.new() -> TileSet {
  claim every tile: Tile { not result.has(tile) }

  TileSet { members: sorted.SortedMap.new() }
}

pub fn TileSet.has(self, tile: Tile) -> Bool { @members.has(tile) }
pub fn TileSet.is_empty(self) -> Bool { @members.is_empty() }

pub fn TileSet.add(edit self, added: Tile) {
  claim every tile: Tile { @has(tile) == ((old self).has(tile) or tile == added) }

  _ = @members.put(added, ())
}

pub fn TileSet.remove(edit self, removed: Tile) {
  claim every tile: Tile { @has(tile) == ((old self).has(tile) and tile != removed) }

  _ = @members.remove(removed)
}

// Returns the members that `outer` encloses, in reading order. It makes one search for each row.
pub fn TileSet.inside(self, outer: Tile) -> List<Tile> {
  claim every tile: Tile { result.has(tile) == (@has(tile) and outer.encloses(tile)) }

  var found = List<Tile>()
  for top in outer.top..outer.bottom {
    invariant every tile: Tile {
      found.has(tile) == (@has(tile) and outer.encloses(tile) and tile.top < top)
    }

    first = Tile { top, left: outer.left, bottom: top + 1, right: outer.left + 1 }
    last = Tile { ..outer, top, left: outer.right - 1 }
    found.append(@between(first, last).filter(tile => outer.encloses(tile)))
  }

  found
}

fn TileSet.between(self, first: Tile, last: Tile) -> List<Tile> {
  claim every tile: Tile { result.has(tile) == (@has(tile) and first <= tile <= last) }

  @members.iter().at_least(first).at_most(last).map((tile, _) => tile)
}
