// Compares what the collector stitched with the single machine's answer.
import ./land { Grid }
import ./single_machine { Answer }
import ./stitching { Stitched }
import ./tiles { Cell }

pub fn agrees(grid: Grid, stitched: Stitched, answer: Answer) -> Bool {
  has_same_areas(stitched, answer) and has_same_connections(grid, stitched, answer)
}

fn has_same_areas(stitched: Stitched, answer: Answer) -> Bool {
  stitched.spaces.map(space => (space.first, Int(space.area)))
    == answer.spaces.map(space => (space.first, space.area))
}

// Areas alone would miss two shapes of one size that were each joined to the other's space. The
// pieces have to add up to every space, or a list that left out the wrong ones would pass.
fn has_same_connections(grid: Grid, stitched: Stitched, answer: Answer) -> Bool {
  var unexplained = answer.spaces.map(space => space.area), seen = Set<Cell>()
  for member in stitched.memberships {
    first = member.piece.first
    position = answer.position_at(grid, first) else return false
    if answer.spaces[position].first != member.space or seen.has(first) { return false }
    seen.add(first)
    unexplained[position] -= member.piece.area
  }

  unexplained.all(area => area == 0)
}
