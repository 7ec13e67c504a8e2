// Says what a green space is, for claims to use. None of this runs, and it shares nothing with the
// code that it judges.
part proofs/spaces

import ./land { Grid }
import ./shapes { Shape }
import ./tiles { Cell, Tile }

// The part of a map that's inside one tile, which may be all of it.
pub spec data Region { grid: Grid, tile: Tile }

spec data Walk { cells: List<Cell> }

// Cells that touch only at a corner aren't neighbors.
pub spec fn are_neighbors(a: Cell, b: Cell) -> Bool {
  (a.row == b.row and (a.column + 1 == b.column or b.column + 1 == a.column))
    or (a.column == b.column and (a.row + 1 == b.row or b.row + 1 == a.row))
}

pub spec fn Region.is_green(self, cell: Cell) -> Bool { @tile.holds(cell) and @grid.is_green(cell) }

spec fn Region.leads(self, walk: Walk, from: Cell, to: Cell) -> Bool {
  cells = walk.cells
  cells.size > 0
    and cells[0] == from
    and cells[cells.size - 1] == to
    and (every cell in cells { @is_green(cell) })
    and (every step in 1..cells.size { are_neighbors(cells[step - 1], cells[step]) })
}

// Whether you can walk from one cell to the other without leaving the region's green.
pub spec fn Region.connects(self, from: Cell, to: Cell) -> Bool {
  opaque

  claim if result { @is_green(from) and @is_green(to) }

  any walk: Walk { @leads(walk, from, to) }
}

// Whether the shape has the first cell and the area of one of the region's green spaces.
pub spec fn Region.has_space(self, shape: Shape) -> Bool {
  @is_green(shape.first)
    and (every cell: Cell {
      if @connects(shape.first, cell) { shape.first <= cell }
    })
    and shape.area == @grid.all_cells().count(cell => @connects(shape.first, cell))
}

// Whether these are all of the region's green spaces, once each.
pub spec fn Region.has_spaces(self, shapes: [Shape]) -> Bool {
  (every shape in shapes { @has_space(shape) }) and every cell: Cell {
    shapes.count(shape => @connects(shape.first, cell)) == Int(@is_green(cell))
  }
}

// A check on the definitions above: a green cell with no green beside it, above it or below it is a
// space by itself, whatever touches its corners.
pub proof fn Region.corners_connect_nothing(self, lone: Cell, other: Cell) {
  require other != lone
  require every cell: Cell {
    if (cell.row - lone.row).abs() + (cell.column - lone.column).abs() == 1 { not @is_green(cell) }
  }

  claim not @connects(lone, other)
}
