// Cells, the rectangular tiles that hold them, and how a tile is quartered.

// Cells compare in reading order. The map's top left cell is at row 0, column 0.
pub data Cell { row: Size, column: Size }

pub Cell is Ordered

// The rows from `top` up to `bottom` and the columns from `left` up to `right`, without the ends.
pub data Tile { top: Size, left: Size, bottom: Size, right: Size }
  where top < bottom and left < right

pub Tile is Ordered

// The longest side, in cells, that a small tile may have.
pub type MinTile = Int where 1 <= it <= 1_000_000, "must be from 1 to 1000000"

pub fn Tile.width(self) -> Size { @right - @left }
pub fn Tile.height(self) -> Size { @bottom - @top }
pub fn Tile.area(self) -> Int { @width() * @height() }
pub fn Tile.first_cell(self) -> Cell { Cell { row: @top, column: @left } }

pub spec fn Tile.holds(self, cell: Cell) -> Bool {
  @top <= cell.row < @bottom and @left <= cell.column < @right
}

// How many of the tiles hold this cell.
pub spec fn times_covered(tiles: [Tile], cell: Cell) -> Int {
  tiles.count(tile => tile.holds(cell))
}

pub fn Tile.encloses(self, inner: Tile) -> Bool {
  @top <= inner.top and inner.bottom <= @bottom and @left <= inner.left and inner.right <= @right
}

pub fn Tile.is_small(self, min_tile: MinTile) -> Bool {
  @width() <= min_tile and @height() <= min_tile
}

// Returns the quarters in reading order. A tile that's one cell wide or high only has two halves,
// and a single cell is returned as it is.
pub fn Tile.quarters(self) -> List<Tile> {
  // No cell is lost, repeated or added.
  claim every cell: Cell {
    times_covered(result, cell) == if @holds(cell) { 1 } else { 0 }
  }

  // Each side is halved, so that quartering again and again ends at single cells.
  claim every quarter in result {
    2 * quarter.width() <= @width() + 1 and 2 * quarter.height() <= @height() + 1
  }

  row = @top + (@height() + 1) / 2
  column = @left + (@width() + 1) / 2
  var quarters: List<Tile> = [Tile { ..self, bottom: row, right: column }]
  if column < @right { quarters.push(Tile { ..self, bottom: row, left: column }) }
  if row < @bottom { quarters.push(Tile { ..self, top: row, right: column }) }
  if row < @bottom and column < @right { quarters.push(Tile { ..self, top: row, left: column }) }
  quarters
}

pub Cell is Shown {
  fn text(self) -> Text { "({@column}, {@row})" }
}

pub Tile is Shown {
  fn text(self) -> Text { "{@width()}x{@height()} at {@first_cell()}" }
}
