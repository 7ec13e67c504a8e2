// Compares what the collector stitched with the single machine's answer.
import ./land { Grid }
import ./single_machine { Answer }
import ./stitching { Stitched }

pub fn agrees(grid: Grid, stitched: Stitched, answer: Answer) -> Bool {
  has_same_areas(stitched, answer) and has_same_connections(grid, stitched, answer)
}

fn has_same_areas(stitched: Stitched, answer: Answer) -> Bool {
  stitched.spaces.map(space => (space.first, Int(space.area)))
    == answer.spaces.map(space => (space.first, space.area))
}

// Areas alone would miss two shapes of one size that were each joined to the other's space.
fn has_same_connections(grid: Grid, stitched: Stitched, answer: Answer) -> Bool {
  stitched.memberships.all(member => {
    answer.label_at(grid, member.piece) is some(label)
      and answer.spaces[label].first == member.space
  })
}
