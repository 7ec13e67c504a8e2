// Decides which tiles count. It's the only judge of that, and goes by nothing but the order in
// which they're offered, so no lost or late message can make a cell count twice.
import ./tiles { Cell, Tile, times_covered }

// `gaps` is the part of the map that no accepted tile covers yet.
pub type Patchwork {
  pub readonly whole: Tile,
  pub readonly accepted: Set<Tile>,
  pub readonly gaps: Set<Tile>,
}
  claim every cell: Cell {
    times_covered(@accepted.keys(), cell) + times_covered(@gaps.keys(), cell)
      == if @whole.holds(cell) { 1 } else { 0 }
  }

pub fn Patchwork.new(whole: Tile) -> Patchwork {
  claim result.whole == whole and result.accepted.is_empty()

  Patchwork { whole, accepted: Set(), gaps: Set.of([whole]) }
}

pub fn Patchwork.is_complete(self) -> Bool {
  // The accepted tiles cover every cell of the map exactly once, and nothing else.
  claim if result {
    every cell: Cell {
      times_covered(@accepted.keys(), cell) == if @whole.holds(cell) { 1 } else { 0 }
    }
  }

  claim result or any cell: Cell {
    @whole.holds(cell) and times_covered(@accepted.keys(), cell) == 0
  }

  proof if @gaps.keys().first() is some(gap) {
    prove times_covered(@gaps.keys(), gap.first_cell()) >= 1
  }

  @gaps.is_empty()
}

// Accepts a tile unless some of it is already covered, or it doesn't come from quartering the map.
pub fn Patchwork.accept(edit self, tile: Tile) -> Bool {
  claim @whole == old @whole
  claim @accepted.keys()
    == if result { old @accepted.keys() + [tile] } else { old @accepted.keys() }
  claim if result { @whole.encloses(tile) }

  lineage = @lineage(tile)
  if lineage.last() != tile { return false }
  for ancestor in lineage {
    if ancestor != tile and @gaps.has(ancestor) { @quarter_gap(ancestor) }
  }

  if not @gaps.has(tile) { return false }
  prove times_covered(@gaps.keys(), tile.first_cell()) >= 1
  prove times_covered(@gaps.keys(), Cell { row: tile.bottom - 1, column: tile.right - 1 }) >= 1
  prove not @accepted.has(tile)
  @gaps.swap_remove(tile)
  @accepted.add(tile)
  true
}

// The accepted tile that covers all of this one, which may be the tile itself.
pub fn Patchwork.covering(self, tile: Tile) -> Tile? {
  claim if result is some(found) { @accepted.has(found) and found.encloses(tile) }

  @lineage(tile).first_where(ancestor => @accepted.has(ancestor))
}

// The whole map, its quarter, that one's quarter and so on, for as long as they enclose the tile.
fn Patchwork.lineage(self, tile: Tile) -> List<Tile> {
  claim every ancestor in result { ancestor.encloses(tile) }

  var lineage = List<Tile>(), candidates: List<Tile> = [@whole]
  while candidates.first_where(candidate => candidate.encloses(tile)) is some(ancestor) {
    lineage.push(ancestor)
    if ancestor == tile { break }
    candidates = ancestor.quarters()
  }

  lineage
}

fn Patchwork.quarter_gap(edit self, gap: Tile) {
  require @gaps.has(gap)

  claim @whole == old @whole and identical(@accepted, old @accepted)

  @gaps.swap_remove(gap)
  spec others = @gaps.keys()
  quarters = gap.quarters()
  for index, quarter in quarters {
    invariant every cell: Cell {
      times_covered(@gaps.keys(), cell)
        == times_covered(others, cell) + times_covered(quarters[..index], cell)
    }

    prove times_covered(quarters, quarter.first_cell())
      >= times_covered(quarters[..index], quarter.first_cell()) + 1
    prove times_covered(@gaps.keys(), quarter.first_cell()) == 0
    prove not @gaps.has(quarter)
    @gaps.add(quarter)
  }
}
