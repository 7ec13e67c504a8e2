// Chooses a shade for each green space. Two that touch at a corner would look like one if they had
// the same shade, so they never do.
import ./land { Grid }
import ./single_machine { Answer }
import ./tiles { Cell }

// Of any spaces on a flat map, there's one that touches at most this many of the others.
const few_neighbors = 5

// Returns a number below `count` for each of the answer's spaces. Where they can, spaces take the
// shades in turn, so that those which start near each other differ too.
pub fn choose(grid: Grid, answer: Answer, count: Size) -> List<Size> {
  require count > few_neighbors

  neighbors = corner_neighbors(grid, answer)
  var shades = List<Size?>.filled(neighbors.size, none)
  for space in hardest_first(neighbors) {
    var shade = space % count
    while neighbors[space].any(other => shades[other] == shade) { shade = (shade + 1) % count }
    shades[space] = shade
  }

  shades.map(shade => shade else panic("the map is flat, so every space had a turn"))
}

// Orders the spaces so that each comes after only a few of its neighbors, which leaves it a shade.
fn hardest_first(neighbors: [List<Size>]) -> List<Size> {
  var remaining = neighbors.map(others => Int(others.size)), order = List<Size>(), next = 0
  for space, others in neighbors {
    if others.size <= few_neighbors { order.push(space) }
  }

  while order.get(next) is some(space) {
    next += 1
    for other in neighbors[space] {
      remaining[other] -= 1
      if remaining[other] == few_neighbors { order.push(other) }
    }
  }

  order.reversed()
}

// For each space, the others that it touches at a corner, once each.
fn corner_neighbors(grid: Grid, answer: Answer) -> List<List<Size>> {
  var neighbors = List.filled(answer.spaces.size, List<Size>())
  for row in 1..grid.height {
    for column in 1..grid.width {
      for (above, below) in [(column - 1, column), (column, column - 1)] {
        upper = answer.position_at(grid, Cell { row: row - 1, column: above }) else continue
        lower = answer.position_at(grid, Cell { row, column: below }) else continue
        if upper != lower {
          neighbors[upper].push(lower)
          neighbors[lower].push(upper)
        }
      }
    }
  }

  for edit others in neighbors {
    others.sort()
    others.dedup()
  }

  neighbors
}
