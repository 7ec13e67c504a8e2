// Finds the green spaces by flood fill, with the whole map in memory. The nodes' answer is checked
// against this one, so it must share none of their labeling or stitching.
import ./land { Grid }
import ./tiles { Cell }

// A green space is known by its first cell in reading order.
pub data Space { first: Cell, area: Int }

const no_space = -1

// `spaces` is in the order of their first cells. `positions` has a position in it for each cell.
pub type Answer { pub readonly spaces: List<Space>, positions: List<Int> }

pub fn measure(grid: Grid) -> Answer {
  var answer = Answer { spaces: [], positions: List.filled(grid.whole().area(), no_space) }
  for row in 0..grid.height {
    for column in 0..grid.width {
      first = Cell { row, column }
      if grid.at(first).is_green and answer.position_at(grid, first) is none {
        answer.flood(grid, first)
      }
    }
  }

  answer
}

// The position in `spaces` of the one that holds this cell, or none if the cell isn't green.
pub fn Answer.position_at(self, grid: Grid, cell: Cell) -> Size? {
  claim every position: Int { (result == position) == @has_position(grid, cell, position) }

  Size.of(@positions[grid.index(cell)])
}

// Whether the cell is on the map, and is in the space at this position in `spaces`.
pub spec fn Answer.has_position(self, grid: Grid, cell: Cell, position: Int) -> Bool {
  opaque

  claim if result { cell.row < grid.height and cell.column < grid.width }

  cell.row < grid.height
    and cell.column < grid.width
    and @positions.get(cell.row * grid.width + cell.column) is some(found)
    and found == position
    and 0 <= position <= 1 << 56
}

fn Answer.flood(edit self, grid: Grid, first: Cell) {
  var area = 0, reached = Deque<Cell>()
  reached.push_back(first)
  while reached.pop_front() is some(cell) {
    if not grid.at(cell).is_green or @position_at(grid, cell) is not none { continue }
    @positions[grid.index(cell)] = @spaces.size
    area += 1
    if cell.row > 0 { reached.push_back(Cell { ..cell, row: cell.row - 1 }) }
    if cell.column > 0 { reached.push_back(Cell { ..cell, column: cell.column - 1 }) }
    if cell.row + 1 < grid.height { reached.push_back(Cell { ..cell, row: cell.row + 1 }) }
    if cell.column + 1 < grid.width { reached.push_back(Cell { ..cell, column: cell.column + 1 }) }
  }

  @spaces.push(Space { first, area })
}
