// Writes a raster that says which listed space each cell is in, for a GIS to lay over the map.
import ./land { Grid }
import ./listing { Listing }
import ./single_machine { Answer }
import ./tiles { Cell }

const no_data = -1

pub fn text(grid: Grid, answer: Answer, listing: Listing) -> Text {
  proved require listing.is_true_of(grid, answer)

  var written = "{listing.header.lines}NODATA_value {no_data}\n"
  for row in 0..grid.height {
    for column in 0..grid.width {
      written.add_int(value_at(grid, answer, listing, Cell { row, column }))
      written.push(if column + 1 < grid.width { ' ' } else { '\n' })
    }
  }

  written
}

fn value_at(grid: Grid, answer: Answer, listing: Listing, cell: Cell) -> Int {
  proved require listing.is_true_of(grid, answer)

  // A listed number goes in all of its own space's cells, and in no others.
  claim every label in 0..answer.spaces.size {
    if listing.number_of(label) > 0 {
      (result == listing.number_of(label)) == answer.has_label(grid, cell, label)
    }
  }

  if answer.label_at(grid, cell) is some(label) { return listing.number_of(label) }
  if grid.at(cell) == :no_data { no_data } else { 0 }
}
