// Joins the shapes of neighboring tiles, which may be of any sizes and come in any order.
import ./borders { Border }
import ./labeling { Summary }
import ./shapes { Joiner, Shape }
import ./tiles { Cell }

// `loose` has each border with green on one side so far, and the piece that's there.
pub type Stitcher { joiner: Joiner, loose: Map<Border, Size> }

// `spaces` is in the order of their first cells. There's a membership for each tile's each shape.
pub data Stitched { spaces: List<Shape>, memberships: List<Membership> }

// Says which green space a tile's shape is part of. The space is named by its first cell.
pub data Membership { piece: Shape, space: Cell }

pub fn Stitcher.new() -> Stitcher { Stitcher { joiner: Joiner.new(), loose: Map() } }

// The tile mustn't overlap one that was added before.
pub fn Stitcher.add(edit self, summary: Summary) {
  pieces = summary.shapes.map(shape => @joiner.add(shape))
  for contact in summary.contacts {
    piece = pieces[contact.shape]
    match @loose.swap_remove(contact.border) {
      some(neighbor) => @joiner.join(piece, neighbor)
      none => @loose[contact.border] = piece
    }
  }
}

pub fn Stitcher.finish(self) -> Stitched {
  joined = @joiner.finish()
  memberships = List.filled_by(@joiner.pieces.size, piece => Membership {
    piece: @joiner.pieces[piece],
    space: joined.shapes[joined.labels[piece]].first,
  })

  Stitched { spaces: joined.shapes.sorted_by(space => space.first), memberships }
}
