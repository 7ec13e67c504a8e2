// Numbers a raster's green spaces, and finds where each one lies. The collector doesn't know single
// cells, so this works from the single machine's answer, which nothing in a survey can affect.
import ./frame { Frame, Hundredths }
import ./land { Grid }
import ./single_machine { Answer }
import ./tiles { Cell, Tile }

// `bounds` is the smallest rectangle that holds the space. If it's cut, the real one may be larger.
pub data Outline { cells: Size, bounds: Tile, is_cut: Bool }

// `height` is the map's. `spaces` is the listed ones, largest first, and they're numbered from 1.
// `numbers` has a number for each of the answer's spaces, or 0 if that one is too small to list.
pub type Listing {
  pub readonly frame: Frame,
  pub readonly height: Size,
  pub readonly spaces: List<Outline>,
  pub readonly too_small: Size,
  pub readonly too_small_cells: Int,
  pub readonly no_data_cells: Size,
  numbers: List<Size>,
}

pub fn Listing.new(grid: Grid, answer: Answer, frame: Frame, least_area: Hundredths) -> Listing {
  outlines = outlines_of(grid, answer)
  var spaces = List<Outline>(), numbers = List<Size>.filled(outlines.size, 0), too_small_cells = 0
  for label in List
      .filled_by(outlines.size, label => label)
      .sorted_by(label => -outlines[label].cells) {
    outline = outlines[label]
    if frame.area(outline.cells) < least_area {
      too_small_cells += outline.cells
    } else {
      spaces.push(outline)
      numbers[label] = spaces.size
    }
  }

  Listing {
    frame,
    height: grid.height,
    too_small: outlines.size - spaces.size,
    too_small_cells,
    no_data_cells: grid.count(:no_data),
    spaces,
    numbers,
  }
}

// The number of the listed space that has this label in the answer, or else 0.
pub fn Listing.number_of(self, label: Size) -> Size { @numbers[label] }

// Returns an outline for each of the answer's spaces.
fn outlines_of(grid: Grid, answer: Answer) -> List<Outline> {
  var outlines = List<Outline?>.filled(answer.spaces.size, none)
  for row in 0..grid.height {
    for column in 0..grid.width {
      cell = Cell { row, column }
      if answer.label_at(grid, cell) is some(label) {
        outlines[label] = with_cell(outlines[label], cell, borders_unknown(grid, cell))
      }
    }
  }

  outlines.map(outline => outline else panic("every space has a cell"))
}

fn with_cell(so_far: Outline?, cell: Cell, is_cut: Bool) -> Outline {
  alone = Tile { top: cell.row, left: cell.column, bottom: cell.row + 1, right: cell.column + 1 }
  outline = so_far else return Outline { cells: 1, bounds: alone, is_cut }
  bounds = outline.bounds
  Outline {
    cells: outline.cells + 1,
    bounds: Tile {
      top: min(bounds.top, alone.top),
      left: min(bounds.left, alone.left),
      bottom: max(bounds.bottom, alone.bottom),
      right: max(bounds.right, alone.right),
    },
    is_cut: outline.is_cut or is_cut,
  }
}

// Whether the cell is on the map's edge, or shares a side with a no-data cell.
fn borders_unknown(grid: Grid, cell: Cell) -> Bool {
  Cell { row, column } = cell
  row == 0
    or column == 0
    or row + 1 == grid.height
    or column + 1 == grid.width
    or grid.at(Cell { row: row - 1, column }) == :no_data
    or grid.at(Cell { row: row + 1, column }) == :no_data
    or grid.at(Cell { row, column: column - 1 }) == :no_data
    or grid.at(Cell { row, column: column + 1 }) == :no_data
}
