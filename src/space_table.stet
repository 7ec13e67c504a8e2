// Words the table of a raster's green spaces.
import decimal
import ./frame { Frame }
import ./listing { Listing }

// Each case's name is its heading.
type Column = space | cells | m2 | west | south | east | north | cut

// What the column says of the space in this row. Areas and edges are still in cells.
fn Column.amount(self, listing: Listing, row: Size) -> Size {
  outline = listing.spaces[row]
  match self {
    :space => row + 1
    :cells | :m2 => outline.cells
    :west => outline.bounds.left
    :south => listing.height - outline.bounds.bottom
    :east => outline.bounds.right
    :north => listing.height - outline.bounds.top
    :cut => Int(outline.is_cut)
  }
}

fn Column.worded(self, amount: Size, frame: Frame) -> Text {
  match self {
    :space | :cells => "{amount}"
    :m2 => decimal.text(frame.area(amount), 2)
    :west | :east => decimal.text(frame.easting(amount), 2)
    :south | :north => decimal.text(frame.northing(amount), 2)
    :cut => if amount == 1 { "yes" } else { "no" }
  }
}

fn Column.entry(self, listing: Listing, row: Size) -> Text {
  @worded(@amount(listing, row), listing.header.frame)
}

// An entry's number grows with its amount, and may be negative, so the longest is at one end or the
// other. That saves wording them all twice.
fn Column.width(self, listing: Listing) -> Size {
  if listing.spaces.is_empty() { return @name.size }
  var least = @amount(listing, 0), most = least
  for row in 1..listing.spaces.size {
    amount = @amount(listing, row)
    least = min(least, amount)
    most = max(most, amount)
  }

  frame = listing.header.frame
  max(@name.size, max(@worded(least, frame).size, @worded(most, frame).size))
}

pub fn csv(listing: Listing) -> Text { laid_out(listing, ",", Column.all.map(_ => 0)) }

// The same rows, in right-aligned columns. A raster may have millions of spaces, and
// `unicode.format_table` would need a Text for each of their entries at once.
pub fn aligned(listing: Listing) -> Text {
  laid_out(listing, "  ", Column.all.map(column => column.width(listing)))
}

// Pads each heading and entry to its column's width, and puts `separator` between the columns.
fn laid_out(listing: Listing, separator: Str, widths: [Size]) -> Text {
  var text = ""
  add_line(edit text, separator, widths, column => column.name)
  for row in 0..listing.spaces.size {
    add_line(edit text, separator, widths, column => column.entry(listing, row))
  }

  text
}

fn add_line(edit text: Text, separator: Str, widths: [Size], entry_in: fn(Column) -> Text) {
  for at, column in Column.all {
    if at > 0 { text.add(separator) }
    entry = entry_in(column)
    for _ in entry.size..widths[at] { text.push(' ') }
    text.add(entry)
  }

  text.push('\n')
}
