// Numbers a raster's green spaces, and finds where each one lies. The collector doesn't know single
// cells, so this works from the single machine's answer, which nothing in a survey can affect.
//
// A space's position is its index in that answer, which is in reading order. Its number is its rank
// in the table, which is what --labels saves.
part proofs/listing

import ./frame { Hundredths }
import ./land { Grid }
import ./raster { Header }
import ./single_machine { Answer }
import ./spaces { are_neighbors, counts_add }
import ./tiles { Cell, Tile }

// `bounds` is the smallest rectangle that holds the space. If it's cut, the real one may be larger.
pub data Outline { cells: Size, bounds: Tile, is_cut: Bool }

// Whether this outlines the answer's space at this position, as far as the cells before `end` go.
pub spec fn Outline.describes(self, grid: Grid, answer: Answer, position: Int, end: Cell) -> Bool {
  opaque

  @cells == grid.all_cells().count(cell => is_in(grid, answer, position, end, cell))
    and (every cell: Cell {
      if is_in(grid, answer, position, end, cell) { @bounds.holds(cell) }
    })
    and (any cell: Cell {
      is_in(grid, answer, position, end, cell) and cell.row == @bounds.top
    })
    and (any cell: Cell {
      is_in(grid, answer, position, end, cell) and cell.column == @bounds.left
    })
    and (any cell: Cell {
      is_in(grid, answer, position, end, cell) and cell.row + 1 == @bounds.bottom
    })
    and (any cell: Cell {
      is_in(grid, answer, position, end, cell) and cell.column + 1 == @bounds.right
    })
    and @is_cut == any cell: Cell {
      is_in(grid, answer, position, end, cell) and may_go_on(grid, cell)
    }
}

spec fn is_in(grid: Grid, answer: Answer, position: Int, end: Cell, cell: Cell) -> Bool {
  answer.has_position(grid, cell, position) and cell < end
}

spec fn past_last(grid: Grid) -> Cell { Cell { row: grid.height, column: 0 } }

spec fn may_go_on(grid: Grid, cell: Cell) -> Bool {
  opaque

  not (0 < cell.row < grid.height - 1 and 0 < cell.column < grid.width - 1)
    or any other: Cell { are_neighbors(cell, other) and grid.has_no_data(other) }
}

// All that's known of a raster and not of a symbol map. `header` and `height` are the raster's.
// `spaces` is the listed ones, largest first, and they're numbered from 1.
// `numbers` has a number for each of the answer's spaces, or 0 if that one is too small to list.
pub type Listing {
  pub readonly header: Header,
  pub readonly height: Size,
  pub readonly spaces: List<Outline>,
  pub readonly too_small: Size,
  pub readonly too_small_cells: Int,
  pub readonly no_data_cells: Size,
  numbers: List<Size>,
}

// Each listed number belongs to just one space, and has that space's outline.
pub spec fn Listing.is_true_of(self, grid: Grid, answer: Answer) -> Bool {
  @numbers.size == answer.spaces.size
    and (every index in 0..@spaces.size { @numbers.has(index + 1) })
    and every position, number in @numbers {
      if number > 0 {
        number <= @spaces.size
          and @spaces[number - 1].describes(grid, answer, position, past_last(grid))
          and every other in 0..@numbers.size { other == position or @numbers[other] != number }
      }
    }
}

pub fn Listing.new(grid: Grid, answer: Answer, header: Header, least_area: Hundredths) -> Listing {
  claim result.is_true_of(grid, answer)

  outlines = outlines_of(grid, answer)
  order = List
    .filled_by(outlines.size, position => position)
    .sorted_by(position => -outlines[position].cells)

  var spaces = List<Outline>(), numbers = List<Size>.filled(outlines.size, 0), too_small_cells = 0
  for at, position in order {
    invariant every later in at..order.size { numbers[order[later]] == 0 }

    outline = outlines[position]
    if header.frame.area(outline.cells) < least_area {
      too_small_cells += outline.cells
    } else {
      spaces.push(outline)
      numbers[position] = spaces.size
    }
  }

  Listing {
    header,
    height: grid.height,
    too_small: outlines.size - spaces.size,
    too_small_cells,
    no_data_cells: grid.count(:no_data),
    spaces,
    numbers,
  }
}

// The number of the answer's space at this position, or 0 if it isn't listed.
pub fn Listing.number_of(self, position: Size) -> Size { @numbers[position] }

// Returns an outline for each of the answer's spaces.
fn outlines_of(grid: Grid, answer: Answer) -> List<Outline> {
  claim result.size == answer.spaces.size
  claim every position, outline in result {
    outline.describes(grid, answer, position, past_last(grid))
  }

  var outlines = List<Outline?>.filled(answer.spaces.size, none)
  for row in 0..grid.height {
    for column in 0..grid.width {
      invariant are_outlined(outlines, grid, answer, Cell { row, column })

      cell = Cell { row, column }
      spec before = outlines
      if answer.position_at(grid, cell) is some(position) {
        outlines[position] = with_cell(outlines[position], cell, borders_unknown(grid, cell))
        proof adding_a_cell(
          before[position],
          outlines[position] else never,
          grid,
          answer,
          position,
          cell,
        )
      }

      proof passing_a_cell(before, outlines, grid, answer, cell)
    }

    proof ending_a_row(outlines, grid, answer, row)
  }

  outlines.map(outline => outline else panic("every space has a cell"))
}

fn with_cell(so_far: Outline?, cell: Cell, is_cut: Bool) -> Outline {
  alone = Tile { top: cell.row, left: cell.column, bottom: cell.row + 1, right: cell.column + 1 }
  outline = so_far else return Outline { cells: 1, bounds: alone, is_cut }
  bounds = outline.bounds
  Outline {
    cells: outline.cells + 1,
    bounds: Tile {
      top: min(bounds.top, alone.top),
      left: min(bounds.left, alone.left),
      bottom: max(bounds.bottom, alone.bottom),
      right: max(bounds.right, alone.right),
    },
    is_cut: outline.is_cut or is_cut,
  }
}

// Whether the cell is on the map's edge, or shares a side with a no-data cell.
fn borders_unknown(grid: Grid, cell: Cell) -> Bool {
  require cell.row < grid.height, cell.column < grid.width

  claim result == may_go_on(grid, cell)

  Cell { row, column } = cell
  row == 0
    or column == 0
    or row + 1 == grid.height
    or column + 1 == grid.width
    or grid.at(Cell { row: row - 1, column }) == :no_data
    or grid.at(Cell { row: row + 1, column }) == :no_data
    or grid.at(Cell { row, column: column - 1 }) == :no_data
    or grid.at(Cell { row, column: column + 1 }) == :no_data
}
