// The land-use grid, and the text that it's read from.
import ./tiles { Cell, Tile }

// The last three are a raster's. All that's kept of its classes is whether they're green.
pub table Use | symbol: u8? | is_green: Bool {
  park        | 'p'         | true
  woods       | 'w'         | true
  building    | '#'         | false
  street      | '.'         | false
  water       | '~'         | false
  green_class | none        | true
  other_class | none        | false
  no_data     | none        | false
}

pub type Side = Int where 1 <= it <= 1 << 56, "must be from 1 to 2^56"

// `cells` is in reading order.
pub type Grid { pub readonly width: Side, pub readonly height: Side, cells: List<Use> }

pub fn Grid.new(width: Side, height: Side, take cells: List<Use>) -> Grid {
  require cells.size == width * height

  Grid { width, height, cells }
}

pub fn Grid.whole(self) -> Tile { Tile { top: 0, left: 0, bottom: @height, right: @width } }

// The cell's position in reading order.
pub fn Grid.index(self, cell: Cell) -> Size {
  require cell.row < @height, cell.column < @width

  cell.row * @width + cell.column
}

pub fn Grid.at(self, cell: Cell) -> Use {
  claim result.is_green == @is_green(cell)
  claim (result == :no_data) == @has_no_data(cell)

  @cells[@index(cell)]
}

pub fn Grid.count(self, use: Use) -> Size { @cells.count(it => it == use) }

// Whether the cell is on the map, and is a park, woods or of a green class.
pub spec fn Grid.is_green(self, cell: Cell) -> Bool {
  opaque

  claim if result { cell.row < @height and cell.column < @width }

  cell.row < @height
    and cell.column < @width
    and @cells.get(cell.row * @width + cell.column) is some(:park | :woods | :green_class)
}

pub spec fn Grid.has_no_data(self, cell: Cell) -> Bool {
  opaque

  claim if result { cell.row < @height and cell.column < @width }

  cell.row < @height
    and cell.column < @width
    and @cells.get(cell.row * @width + cell.column) is some(:no_data)
}

// Lists every cell of the map, for claims to count over.
pub spec fn Grid.all_cells(self) -> [Cell] {
  opaque

  claim every cell: Cell {
    result.count_of(cell) == Int(cell.row < @height and cell.column < @width)
  }

  cells_before(@width, @height - 1, @width)
}

spec fn cells_before(width: Side, row: Size, column: Size) -> [Cell] {
  require column <= width
  claim every cell: Cell {
    result.count_of(cell)
      == Int(cell.column < width and (cell.row < row or (cell.row == row and cell.column < column)))
  }

  decreases (row, column)

  if column > 0 {
    return cells_before(width, row, column - 1) + [Cell { row, column: column - 1 }]
  }

  if row > 0 { cells_before(width, row - 1, width) } else { [] }
}

// Lines and columns count from 1, as in an editor.
pub type ParseError =
  | empty
  | uneven(line: Int, width: Int, expected: Int)
  | unknown_symbol(line: Int, column: Int)

pub ParseError is Shown {
  fn text(self) -> LogLine {
    match self {
      :empty => "the map has no cells on its first line"
      :uneven(line, width, expected) => "line {line} is {width} wide, but line 1 is {expected} wide"
      :unknown_symbol(line, column) => "line {line}, column {column}: expected one of p w # . ~"
    }
  }
}

// Reads a line for each row, with a symbol for each cell. Lines end with LF or CR LF.
pub fn parse(text: [u8]) -> Grid {
  var cells = List<Use>(), width = 0, height = 0
  for raw_line in (text.strip_suffix("\n") else text).split('\n') {
    line = raw_line.strip_suffix("\r") else raw_line
    height += 1
    for index, symbol in line {
      cells.push(use_of(symbol) else fail ParseError.unknown_symbol(height, index + 1))
    }

    if height == 1 { width = line.size }
    if width == 0 { fail ParseError.empty }
    if line.size != width { fail ParseError.uneven(height, line.size, width) }
  }

  Grid { width, height, cells }
}

fn use_of(symbol: u8) -> Use? { Use.all.first_where(it => it.symbol == symbol) }
