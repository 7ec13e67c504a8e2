// Writes a raster that has the number of each cell's listed space, for a GIS to lay over the map.
import ./land { Grid }
import ./listing { Listing }
import ./single_machine { Answer }
import ./tiles { Cell }

const no_data = -1

pub fn text(grid: Grid, answer: Answer, listing: Listing) -> Text {
  proved require listing.is_true_of(grid, answer)

  var written = "{listing.header.lines}NODATA_value {no_data}\n"
  for row in 0..grid.height {
    for column in 0..grid.width {
      written.add_int(value_at(grid, answer, listing, Cell { row, column }))
      written.push(if column + 1 < grid.width { ' ' } else { '\n' })
    }
  }

  written
}

fn value_at(grid: Grid, answer: Answer, listing: Listing, cell: Cell) -> Int {
  proved require listing.is_true_of(grid, answer)

  // A listed number goes in all of its own space's cells, and in no others.
  claim every position in 0..answer.spaces.size {
    if listing.number_of(position) > 0 {
      (result == listing.number_of(position)) == answer.has_position(grid, cell, position)
    }
  }

  if answer.position_at(grid, cell) is some(position) { return listing.number_of(position) }
  if grid.at(cell) == :no_data { no_data } else { 0 }
}
