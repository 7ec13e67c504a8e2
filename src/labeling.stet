// A worker's computation: finds the shapes in one tile, a row at a time.
part proofs/labeling

import ./allowance { Meter, Work, cell_cost, strip_cost }
import ./assembly { Assembly, Owners }
import ./borders { Border, Side, border_of, cell_inside }
import ./land { Grid }
import ./shapes { Shape }
import ./spaces { Region, are_neighbors }
import ./tiles { Cell, Tile }

// All that the collector learns about a tile. It has a contact wherever green reaches the edge.
pub data Summary { tile: Tile, shapes: List<Shape>, contacts: List<Contact> }

// `shape` is a position in the summary's shapes.
pub data Contact { border: Border, shape: Size }

// The green cells of one row from `left` up to `right`, and their number in the Assembly.
data Strip { row: Size, left: Size, right: Size, piece: Size } where left < right

// The shapes are the tile's green spaces. Each border of the tile's outline has one contact if the
// cell inside it is green, which names that cell's shape, and there are no other contacts.
pub spec fn Summary.is_true_of(self, grid: Grid) -> Bool {
  opaque

  region = Region { grid, tile: @tile }
  region.has_spaces(@shapes)
    and (every border: Border {
      times_reported(@contacts, border)
        == Int(cell_inside(@tile, border) is some(cell) and grid.is_green(cell))
    })
    and every contact in @contacts {
      contact.shape < @shapes.size
        and cell_inside(@tile, contact.border) is some(cell)
        and region.connects(@shapes[contact.shape].first, cell)
    }
}

pub spec fn times_reported(contacts: [Contact], border: Border) -> Int {
  contacts.count(contact => contact.border == border)
}

// The cells and the strips that labeling all of this tile takes.
pub spec fn work_in(grid: Grid, tile: Tile) -> Work {
  opaque

  claim result.cells == tile.width() * tile.height() and 0 <= result.strips <= result.cells

  Work { cells: tile.width() * tile.height(), strips: strips_above(grid, tile, tile.bottom) }
}

spec fn strips_above(grid: Grid, tile: Tile, row: Size) -> Int {
  claim 0 <= result <= tile.width() * max(row - tile.top, 0)

  if row <= tile.top { return 0 }
  strips_above(grid, tile, row - 1) + strips_between(grid, row - 1, tile.left, tile.right)
}

// Counts the green cells that are at `left`, or that follow one which isn't green.
spec fn strips_between(grid: Grid, row: Size, left: Size, right: Size) -> Int {
  claim 0 <= result <= max(right - left, 0)

  if right <= left { return 0 }
  column = right - 1
  starts_strip = grid.is_green(Cell { row, column })
    and (column == left or not grid.is_green(Cell { row, column: column - 1 }))
  strips_between(grid, row, left, column) + Int(starts_strip)
}

// Fails with an Excess as soon as the meter's allowance runs out.
pub fn label(grid: Grid, tile: Tile, edit meter: Meter) -> Summary {
  proved require meter.has_paid_for(Work { cells: 0, strips: 0 })

  claim if succeeds { result.tile == tile and result.is_true_of(grid) }

  // It gives up just when the tile is over the allowance, and names a part that it's over.
  claim if succeeds {
    work_in(grid, tile).fits(old meter.allowance, old meter.slowness)
  }

  claim if fails excess {
    work_in(grid, tile).exceeds(excess, old meter.allowance, old meter.slowness)
  }

  var assembly = Assembly.new(proof_only(Region { grid, tile }))
  var contacts = List<Contact>(), above = List<Strip>()
  for row in tile.top..tile.bottom {
    // The tile's green above this row has been added, and all of its neighbors are joined.
    invariant assembly.region == Region { grid, tile }
    invariant has_reached(assembly, row, tile.left) and is_joined_above(assembly, row)
    invariant is_row(assembly.owners, row - 1, above)
    invariant are_contacts(assembly.owners, tile, contacts)
    invariant meter.allowance == old meter.allowance and meter.slowness == old meter.slowness
    invariant meter.has_paid_for(Work {
      cells: tile.width() * (row - tile.top),
      strips: strips_above(grid, tile, row),
    })

    spec row_paid = Work {
      cells: tile.width() * (row + 1 - tile.top),
      strips: strips_above(grid, tile, row),
    }

    proof work_so_far_is_less(grid, tile, row, tile.left)
    meter.charge(cell_cost, tile.width())
    var strips = List<Strip>(), column = tile.left
    while column < tile.right {
      invariant has_reached(assembly, row, column) and is_joined_above(assembly, row)

      // No strip is cut in two, so neighbors in one row are always in one piece.
      invariant column == tile.left
        or column > tile.right
        or not grid.is_green(Cell { row, column: column - 1 })
      invariant meter.has_paid_for(Work {
        ..row_paid,
        strips: row_paid.strips + strips_between(grid, row, tile.left, min(column, tile.right)),
      })

      left = column
      column = end_of_green(grid, row, left, tile.right)
      proof run_is_one_strip(grid, row, tile.left, left, column)
      proof work_so_far_is_less(grid, tile, row, column)
      if column > left {
        meter.charge(strip_cost, 1)
        spec before = assembly
        strip = add_strip(edit assembly, row, left, column)
        add_contacts(edit contacts, tile, strip)
        proof strip_keeps_rows(before, assembly, above, strips, strip)
        strips.push(strip)
      }

      column += 1
    }

    spec unjoined = assembly
    join_rows(edit assembly, above, strips)
    proof rows_are_joined(unjoined, assembly, row, above, strips)
    above = strips
  }

  // Until now, a contact has named its strip's piece.
  proof unfold is_joined_above(assembly, tile.bottom)
  joined = assembly.finish()
  for edit contact in contacts { contact.shape = joined.labels[contact.shape] }

  Summary { tile, shapes: joined.shapes, contacts }
}

// The first column from `left` on that isn't green, or else `limit`.
fn end_of_green(grid: Grid, row: Size, left: Size, limit: Size) -> Size {
  proved require left <= limit

  claim left <= result <= limit
  claim every cell: Cell {
    if cell.row == row and left <= cell.column < result { grid.is_green(cell) }
  }

  claim result == limit or not grid.is_green(Cell { row, column: result })

  var column = left
  while column < limit and grid.at(Cell { row, column }).is_green { column += 1 }

  column
}

fn add_strip(edit assembly: Assembly, row: Size, left: Size, right: Size) -> Strip {
  proved require left < right and assembly.region.tile.top <= row < assembly.region.tile.bottom
  proved require assembly.region.tile.left <= left and right <= assembly.region.tile.right
  proved require every cell: Cell {
    if cell.row == row and left <= cell.column < right {
      assembly.region.is_green(cell) and not assembly.owners.has(cell)
    }
  }

  claim assembly.region == old assembly.region
  claim result.row == row and result.left == left and result.right == right
  claim adds((old assembly).owners, assembly.owners, result)
  claim assembly.keeps_joins_of(old assembly)

  spec home = Region {
    grid: assembly.region.grid,
    tile: Tile { top: row, left, bottom: row + 1, right },
  }

  proof home.strip_is_one_space()
  shape = Shape { first: Cell { row, column: left }, area: right - left }
  Strip { row, left, right, piece: assembly.add(shape, proof_only(home)) }
}

// Whether strips in neighboring rows are connected.
fn share_a_column(a: Strip, b: Strip) -> Bool {
  claim result == any column in a.left..a.right { b.left <= column < b.right }

  max(a.left, b.left) < min(a.right, b.right)
}

fn join_rows(edit assembly: Assembly, above: [Strip], below: [Strip]) {
  proved require any row: Size {
    is_row(assembly.owners, row - 1, above) and is_row(assembly.owners, row, below)
  }

  claim assembly.region == old assembly.region and identical(assembly.owners, old assembly.owners)
  claim assembly.keeps_joins_of(old assembly)

  claim every upper in above {
    every lower in below {
      if share_a_column(upper, lower) {
        assembly.joiner.root(upper.piece) == assembly.joiner.root(lower.piece)
      }
    }
  }

  var above_at = 0, below_at = 0
  proof rows_touch(assembly, above, below)
  while above.get(above_at) is some(upper) and below.get(below_at) is some(lower) {
    // A strip is only passed once it's been joined to all that it touches in the other row.
    invariant every i, a in above {
      every j, b in below {
        if (i < above_at or j < below_at) and max(a.left, b.left) < min(a.right, b.right) {
          assembly.joiner.root(a.piece) == assembly.joiner.root(b.piece)
        }
      }
    }

    if share_a_column(upper, lower) { assembly.join(upper.piece, lower.piece) }
    if upper.right < lower.right { above_at += 1 } else { below_at += 1 }
  }
}

fn add_contacts(edit contacts: List<Contact>, tile: Tile, strip: Strip) {
  proved require tile.top <= strip.row < tile.bottom
    and tile.left <= strip.left
    and strip.right <= tile.right

  claim adds_contacts(old contacts, contacts, tile, strip)

  if strip.row == tile.top {
    add_along(edit contacts, strip, strip.left, strip.right, :top)
  }

  if strip.row == tile.bottom - 1 {
    add_along(edit contacts, strip, strip.left, strip.right, :bottom)
  }

  if strip.left == tile.left {
    add_along(edit contacts, strip, strip.left, strip.left + 1, :left)
  }

  if strip.right == tile.right {
    add_along(edit contacts, strip, strip.right - 1, strip.right, :right)
  }
}

// Adds a contact on one side of the strip's cells from column `from` up to `to`.
fn add_along(edit contacts: List<Contact>, strip: Strip, from: Size, to: Size, side: Side) {
  claim every border: Border {
    times_reported(contacts, border)
      == times_reported(old contacts, border) + Int(is_along(border, strip.row, from, to, side))
  }

  claim every contact in contacts {
    (old contacts).has(contact)
      or (contact.shape == strip.piece and is_along(contact.border, strip.row, from, to, side))
  }

  for column in from..to {
    contacts.push(Contact {
      border: border_of(Cell { row: strip.row, column }, side),
      shape: strip.piece,
    })
  }
}
