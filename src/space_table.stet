// Words the table of a raster's green spaces.
import decimal
import ./listing { Listing }

const heading = "space,cells,m2,west,south,east,north,cut"

pub fn csv(listing: Listing) -> Text {
  frame = listing.header.frame
  var text = "{heading}\n"
  for index, space in listing.spaces {
    bounds = space.bounds
    measures = [
      frame.area(space.cells),
      frame.easting(bounds.left),
      frame.northing(listing.height - bounds.bottom),
      frame.easting(bounds.right),
      frame.northing(listing.height - bounds.top),
    ]

    text.add("{index + 1},{space.cells},")
    for hundredths in measures { text.add("{decimal.text(hundredths, 2)},") }
    text.add(if space.is_cut { "yes\n" } else { "no\n" })
  }

  text
}

// The same rows, in right-aligned columns. A raster may have millions of spaces, and
// `unicode.format_table` would need a Text for each of their cells at once.
pub fn aligned(listing: Listing) -> Text {
  rows = csv(listing)
  var widths = heading.split(',').map(title => title.size), text = ""
  for row in rows.words() {
    for column, cell in row.split(',').list() { widths[column] = max(widths[column], cell.size) }
  }

  for row in rows.words() {
    for column, cell in row.split(',').list() {
      text.add(cell.pad_start(widths[column] + if column == 0 { 0 } else { 2 }))
    }

    text.push('\n')
  }

  text
}
