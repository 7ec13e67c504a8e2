// A worker's computation: finds the shapes in one tile, a row at a time.
import ./allowance { Meter, cell_cost, strip_cost }
import ./borders { Border, Side, border_of }
import ./land { Grid }
import ./shapes { Joiner, Shape }
import ./tiles { Cell, Tile }

// All that the collector learns about a tile. It has a contact wherever green reaches the edge.
pub data Summary { tile: Tile, shapes: List<Shape>, contacts: List<Contact> }

// `shape` is a position in the summary's shapes.
pub data Contact { border: Border, shape: Size }

// The green cells of one row from `left` up to `right`, and their number in the Joiner.
data Strip { left: Size, right: Size, piece: Size } where left < right

// Fails with an Excess as soon as the meter's allowance runs out.
pub fn label(grid: Grid, tile: Tile, edit meter: Meter) -> Summary {
  claim if succeeds { result.tile == tile }

  var joiner = Joiner.new(), contacts = List<Contact>(), above = List<Strip>()
  for row in tile.top..tile.bottom {
    meter.charge(cell_cost, tile.width())
    var strips = List<Strip>(), column = tile.left
    while column < tile.right {
      left = column
      while column < tile.right and grid.at(Cell { row, column }).is_green { column += 1 }
      if column > left {
        meter.charge(strip_cost, 1)
        piece = joiner.add(Shape { first: Cell { row, column: left }, area: column - left })
        strip = Strip { left, right: column, piece }
        add_contacts(edit contacts, tile, row, strip)
        strips.push(strip)
      }

      column += 1
    }

    join_rows(edit joiner, above, strips)
    above = strips
  }

  // Until now, a contact has named its strip's piece.
  joined = joiner.finish()
  for edit contact in contacts { contact.shape = joined.labels[contact.shape] }
  Summary { tile, shapes: joined.shapes, contacts }
}

// Whether strips in neighboring rows are connected.
fn share_a_column(a: Strip, b: Strip) -> Bool {
  claim result == any column in a.left..a.right { b.left <= column < b.right }

  max(a.left, b.left) < min(a.right, b.right)
}

// Both rows' strips are in order from left to right.
fn join_rows(edit joiner: Joiner, above: [Strip], below: [Strip]) {
  var above_at = 0, below_at = 0
  while above.get(above_at) is some(upper) and below.get(below_at) is some(lower) {
    if share_a_column(upper, lower) { joiner.join(upper.piece, lower.piece) }
    if upper.right < lower.right { above_at += 1 } else { below_at += 1 }
  }
}

fn add_contacts(edit contacts: List<Contact>, tile: Tile, row: Size, strip: Strip) {
  if row == tile.top {
    for column in strip.left..strip.right { contacts.push(strip.contact(row, column, :top)) }
  }

  if row == tile.bottom - 1 {
    for column in strip.left..strip.right { contacts.push(strip.contact(row, column, :bottom)) }
  }

  if strip.left == tile.left { contacts.push(strip.contact(row, strip.left, :left)) }
  if strip.right == tile.right { contacts.push(strip.contact(row, strip.right - 1, :right)) }
}

fn Strip.contact(self, row: Size, column: Size, side: Side) -> Contact {
  Contact { border: border_of(Cell { row, column }, side), shape: @piece }
}
