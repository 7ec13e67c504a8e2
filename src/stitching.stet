// Joins the shapes of neighboring tiles, which may be of any sizes and come in any order.
part proofs/stitching

import ./assembly { Assembly }
import ./borders { Border, border_between, cell_inside, lies_along }
import ./labeling { Contact, Summary }
import ./land { Grid }
import ./shapes { Shape }
import ./spaces { Region, are_neighbors }
import ./tiles { Cell }

// `loose` has each border with green on one side so far, and the piece that's there.
pub type Stitcher { assembly: Assembly, loose: Map<Border, Size> }
  claim @assembly.region.tile == @assembly.region.grid.whole()
  claim is_stitched(@assembly, @loose)

// `spaces` is in the order of their first cells. There's a membership for each tile's each shape.
pub data Stitched { spaces: List<Shape>, memberships: List<Membership> }

// Says which green space a tile's shape is part of. The space is named by its first cell.
pub data Membership { piece: Shape, space: Cell }

// The spaces are the map's green spaces, and each piece is connected to the one that it names. The
// pieces have all of their area, so a short list of memberships won't do.
pub spec fn Stitched.is_true_of(self, grid: Grid) -> Bool {
  opaque

  map = Region { grid, tile: grid.whole() }
  map.has_spaces(@spaces)
    and @memberships.sum(member => member.piece.area) == @spaces.sum(space => space.area)
    and every member in @memberships {
      map.connects(member.space, member.piece.first)
        and any space in @spaces { space.first == member.space }
    }
}

pub spec fn Stitcher.grid(self) -> Grid { @assembly.region.grid }

// Whether this is a green cell of a tile that has been added.
pub spec fn Stitcher.has(self, cell: Cell) -> Bool { @assembly.owners.has(cell) }

// Only proofs can see the grid.
pub fn Stitcher.new(grid: ProofOnly<Grid>) -> Stitcher {
  claim result.grid() == grid and every cell: Cell { not result.has(cell) }

  Stitcher { assembly: Assembly.new(proof_only(Region { grid, tile: grid.whole() })), loose: Map() }
}

pub fn Stitcher.add(edit self, summary: Summary) {
  // The tile is on the map, and doesn't overlap the green of one that was added before.
  proved require summary.is_true_of(@grid()) and @grid().whole().encloses(summary.tile)
  proved require every cell: Cell {
    if summary.tile.holds(cell) { not @has(cell) }
  }

  claim @grid() == (old self).grid()
  claim every cell: Cell {
    @has(cell) == ((old self).has(cell) or (summary.tile.holds(cell) and @grid().is_green(cell)))
  }

  spec before = @assembly
  spec was_loose = @loose
  pieces = add_shapes(edit @assembly, summary)
  spec unjoined = @assembly
  proof contacts_meet_neighbors(before, unjoined, was_loose, summary, pieces)
  join_contacts(edit @assembly, edit @loose, summary.contacts, pieces)
  proof stays_stitched(before, unjoined, @assembly, was_loose, @loose, summary, pieces)
}

// Returns the number of each shape's piece.
fn add_shapes(edit assembly: Assembly, summary: Summary) -> List<Size> {
  spec home = Region { grid: old assembly.region.grid, tile: summary.tile }
  proved require summary.is_true_of(assembly.region.grid)
    and assembly.region.tile.encloses(summary.tile)
  proved require every cell: Cell {
    if summary.tile.holds(cell) { not assembly.owners.has(cell) }
  }

  claim adds_tile(old assembly, assembly, summary, result)

  var pieces = List<Size>()
  for at, shape in summary.shapes {
    invariant every cell: Cell {
      assembly.owners.get(cell) == (old assembly).owners.get(cell)
        or any done in 0..at { home.connects(summary.shapes[done].first, cell) }
    }

    pieces.push(assembly.add(shape, proof_only(home)))
  }

  pieces
}

// Joins each contact to the one that's waiting on the other side of its border, or leaves it to
// wait.
fn join_contacts(
  edit assembly: Assembly,
  edit loose: Map<Border, Size>,
  contacts: [Contact],
  pieces: [Size],
) {
  proved require are_ready(assembly, loose, contacts, pieces)

  claim only_joins(old assembly, assembly)
  claim are_joined(assembly, old loose, loose, contacts, pieces)

  for at, contact in contacts {
    invariant are_joined(assembly, old loose, loose, contacts[..at], pieces)

    piece = pieces[contact.shape]
    prove loose.get(contact.border) == (old loose).get(contact.border)
    match loose.swap_remove(contact.border) {
      some(neighbor) => assembly.join(piece, neighbor)
      none => loose[contact.border] = piece
    }
  }
}

pub fn Stitcher.finish(self) -> Stitched {
  proved require every cell: Cell {
    if @grid().is_green(cell) { @has(cell) }
  }

  claim result.is_true_of(@grid())

  joined = @assembly.finish()
  pieces = @assembly.joiner.pieces
  memberships = List.filled_by(pieces.size, number => Membership {
    piece: pieces[number],
    space: joined.shapes[joined.labels[number]].first,
  })

  Stitched { spaces: joined.shapes.sorted_by(space => space.first), memberships }
}
