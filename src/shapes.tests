type PieceNumber = Int where 0 <= it < 8

// Each piece's area is a different power of two, so a shape's area says which pieces it has. Later
// pieces come first in reading order.
fn piece(number: Size) -> Shape {
  Shape { first: Cell { row: 8 - number, column: 0 }, area: 1 << number }
}

test "agrees with repainting one of the two shapes at each join" (
  joins: List<(PieceNumber, PieceNumber)>,
) {
  var joiner = Joiner.new(), paint = List.filled_by(8, number => number)
  for number in 0..8 { expect joiner.add(piece(number)) == number }
  for (a, b) in joins {
    joiner.join(a, b)
    paint = paint.map(color => if color == paint[a] { paint[b] } else { color })
  }

  joined = joiner.finish()
  expect joined.shapes.size == Set.of(paint).size
  for number in 0..8 {
    members = List.filled_by(8, it => it).filter(other => paint[other] == paint[number])
    expected = Shape {
      first: piece(members[members.size - 1]).first,
      area: members.sum(it => 1 << it),
    }

    expect joined.shapes[joined.labels[number]] == expected
  }
}

expect Joiner.new().finish() == Joined { shapes: [], labels: [] }
