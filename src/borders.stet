// Names each line between two cells. Both cells give it the same name, whatever the sizes of their
// tiles, so that's all the collector needs to match up shapes.
import ./tiles { Cell, Tile }

pub type Side = top | bottom | left | right

// The line, one cell long, that runs right or down from the top left corner of a cell.
pub data Border { row: Int, column: Int, runs: Direction }
pub type Direction = across | down

pub fn border_of(cell: Cell, side: Side) -> Border {
  match side {
    :top => Border { row: cell.row, column: cell.column, runs: :across }
    :bottom => Border { row: cell.row + 1, column: cell.column, runs: :across }
    :left => Border { row: cell.row, column: cell.column, runs: :down }
    :right => Border { row: cell.row, column: cell.column + 1, runs: :down }
  }
}

// The border that two neighbors share.
pub spec fn border_between(a: Cell, b: Cell) -> Border {
  Border {
    row: max(a.row, b.row),
    column: max(a.column, b.column),
    runs: if a.row == b.row { :down } else { :across },
  }
}

// Whether the border is one of the cell's four sides.
pub spec fn lies_along(cell: Cell, border: Border) -> Bool {
  match border.runs {
    :across => border.column == cell.column and cell.row <= border.row <= cell.row + 1
    :down => border.row == cell.row and cell.column <= border.column <= cell.column + 1
  }
}

// The tile's cell that lies along this border, or none if the border isn't on the tile's outline.
pub spec fn cell_inside(tile: Tile, border: Border) -> Cell? {
  Border { row, column, runs } = border
  if runs == :across and tile.left <= column < tile.right {
    if row == tile.top { return Cell { row: tile.top, column } }
    if row == tile.bottom { return Cell { row: tile.bottom - 1, column } }
  }

  if runs == :down and tile.top <= row < tile.bottom {
    if column == tile.left { return Cell { row, column: tile.left } }
    if column == tile.right { return Cell { row, column: tile.right - 1 } }
  }

  none
}

// No proof calls the next two, which are checks in their own right. The claims on `Assembly.join`
// and `Stitcher` take `spaces.are_neighbors` on trust. These judge `border_of` by plain rows and
// columns, so they would catch a slip that it shared with the spec functions.

// Two cells only share a border if they're one step apart, so a corner is never enough.
pub proof fn only_neighbors_share_a_border(a: Cell, side_a: Side, b: Cell, side_b: Side) {
  require a != b, border_of(a, side_a) == border_of(b, side_b)

  claim (a.row - b.row).abs() + (a.column - b.column).abs() == 1
}

// Two cells that are one step apart give the same name to the border between them.
pub proof fn neighbors_share_a_border(a: Cell, b: Cell) {
  claim if b.row == a.row + 1 and b.column == a.column {
    border_of(a, :bottom) == border_of(b, :top)
  }

  claim if b.row == a.row and b.column == a.column + 1 {
    border_of(a, :right) == border_of(b, :left)
  }
}
