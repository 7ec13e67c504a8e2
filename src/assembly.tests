import ./samples { grid_of }

fn strip(row: Size, column: Size, area: Size) -> Shape {
  Shape { first: Cell { row, column }, area }
}

test "pieces that are joined make one space, and the rest stay apart" {
  grid = grid_of("pp.p\n.pp.")
  var assembly = Assembly.new(proof_only(Region { grid, tile: grid.whole() }))
  for piece in [strip(0, 0, 2), strip(0, 3, 1), strip(1, 1, 2)] {
    row = Tile { ..grid.whole(), top: piece.first.row, bottom: piece.first.row + 1 }
    _ = assembly.add(piece, proof_only(Region { grid, tile: row }))
  }

  assembly.join(2, 0)
  expect assembly.finish() == Joined { shapes: [strip(0, 0, 4), strip(0, 3, 1)], labels: [0, 1, 0] }
}
