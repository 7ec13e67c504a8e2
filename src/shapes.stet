// Joins pieces of green into whole shapes, by union-find. A worker's pieces are the strips in its
// tile's rows, and the collector's are the shapes that the workers found.
import ./tiles { Cell }

// Connected green cells. `first` is the first of them in reading order.
pub data Shape { first: Cell, area: Size }

// Pieces are numbered as they're added. Each points to an earlier piece of its shape, or to itself.
pub type Joiner { pub readonly pieces: List<Shape> = [], parents: List<Size> = [] }
  claim @parents.size == @pieces.size
  claim points_back(@parents)

// `labels` has a position in `shapes` for each piece.
pub data Joined { shapes: List<Shape>, labels: List<Size> }

spec fn points_back(parents: [Size]) -> Bool {
  every piece, parent in parents { parent <= piece }
}

spec fn root_in(parents: [Size], piece: Int) -> Int {
  claim result <= piece
  claim if piece >= 0 { result >= 0 }
  claim if 0 <= piece < parents.size { parents[result] >= result }
  decreases max(piece, 0)

  if 0 <= piece < parents.size and parents[piece] < piece {
    root_in(parents, parents[piece])
  } else {
    piece
  }
}

// The total area of the pieces that have this label. `labels` may stop short of the last piece.
pub spec fn area_labeled(pieces: [Shape], labels: [Size], label: Int) -> Int {
  require labels.size <= pieces.size

  last = labels.last() else return 0
  area_labeled(pieces, labels[..labels.size - 1], label)
    + if last == label { pieces[labels.size - 1].area } else { 0 }
}

// The earliest piece of the shape that this piece is in.
pub spec fn Joiner.root(self, piece: Int) -> Int { root_in(@parents, piece) }

pub fn Joiner.new() -> Joiner { Joiner {} }

// Returns the piece's number.
pub fn Joiner.add(edit self, piece: Shape) -> Size {
  claim @pieces == old @pieces + [piece] and result == old @pieces.size

  // The new piece is a shape by itself, and the other shapes stay as they were.
  claim @root(result) == result
  claim every other in 0..result { @root(other) == (old self).root(other) }

  number = @pieces.size
  @pieces.push(piece)
  @parents.push(number)
  number
}

pub fn Joiner.join(edit self, a: Size, b: Size) {
  require a < @pieces.size, b < @pieces.size

  claim @pieces == old @pieces

  // The two shapes become one, and no other shape changes.
  claim every piece in 0..@pieces.size {
    was = (old self).root(piece)
    is_joined = was == (old self).root(a) or was == (old self).root(b)
    @root(piece) == if is_joined { min((old self).root(a), (old self).root(b)) } else { was }
  }

  root_a = find_root(edit @parents, a)
  root_b = find_root(edit @parents, b)
  spec before = @parents
  @parents[max(root_a, root_b)] = min(root_a, root_b)
  prove every piece in 0..@pieces.size {
    root_in(@parents, piece)
      == if root_in(before, piece) == max(root_a, root_b) {
        min(root_a, root_b)
      } else {
        root_in(before, piece)
      }
  }
}

// Shortens the path as it goes, so that the next search is quicker.
fn find_root(edit parents: [Size], start: Size) -> Size {
  require start < parents.size
  proved require points_back(parents)

  claim points_back(parents)
  claim result == root_in(old parents, start) and parents[result] == result
  claim every piece in 0..parents.size { root_in(parents, piece) == root_in(old parents, piece) }

  var at = start
  while parents[at] != at {
    invariant at < parents.size and points_back(parents)
    invariant root_in(parents, at) == root_in(old parents, start)

    grandparent = parents[parents[at]]
    spec before = parents
    parents[at] = grandparent
    prove every piece in 0..parents.size { root_in(parents, piece) == root_in(before, piece) } by {
      skipping_a_parent(before, parents, at, piece)
    }

    at = grandparent
  }

  at
}

pub fn Joiner.finish(self) -> Joined {
  // Two pieces get the same label just when they've been joined.
  claim result.labels.size == @pieces.size
  claim every a in 0..@pieces.size {
    every b in 0..@pieces.size {
      (result.labels[a] == result.labels[b]) == (@root(a) == @root(b))
    }
  }

  claim every label in result.labels { label < result.shapes.size }

  // Each shape has the area of its own pieces, and the earliest of their first cells.
  claim every label, shape in result.shapes {
    shape.area == area_labeled(@pieces, result.labels, label)
  }

  claim every number, piece in @pieces { result.shapes[result.labels[number]].first <= piece.first }
  claim every label, shape in result.shapes {
    any number, piece in @pieces {
      result.labels[number] == label and piece.first == shape.first
    }
  }

  // No area is lost or counted twice.
  claim result.shapes.sum(shape => shape.area) == @pieces.sum(piece => piece.area)

  var shapes = List<Shape>(), labels = List<Size>()
  for number, piece in @pieces {
    invariant labels.size == number and every label in labels { label < shapes.size }

    // A piece's parent comes before it, so the parent's label is already right.
    invariant every a in 0..number {
      every b in 0..number { (labels[a] == labels[b]) == (@root(a) == @root(b)) }
    }

    // Each shape has the area of its pieces so far.
    invariant every label, shape in shapes { shape.area == area_labeled(@pieces, labels, label) }

    parent = @parents[number]
    if parent == number {
      labels.push(shapes.size)
      shapes.push(piece)
    } else {
      label = labels[parent]
      labels.push(label)
      shape = shapes[label]
      shapes[label] = Shape { first: min(shape.first, piece.first), area: shape.area + piece.area }
    }
  }

  Joined { shapes, labels }
}

// Pointing a piece at its grandparent changes no piece's root.
proof fn skipping_a_parent(before: [Size], after: [Size], at: Int, piece: Int) {
  require points_back(before), 0 <= at < before.size, 0 <= piece < before.size
  require after.size == before.size, after[at] == before[before[at]]
  require every other in 0..before.size { other == at or after[other] == before[other] }

  claim root_in(after, piece) == root_in(before, piece)
  decreases piece

  if after[piece] < piece { skipping_a_parent(before, after, at, after[piece]) }
}
