import ./samples { grid_of }
import ./shapes { Shape }
import ./stitching { Membership }
import ./tiles { Cell }

fn cell(column: Size) -> Cell { Cell { row: 0, column } }

// Each space is a first column and an area, and each membership a piece's column and its space's.
fn accepts(spaces: [(Size, Size)], memberships: [(Size, Size)]) -> Bool {
  grid = grid_of("pp.pp")
  stitched = Stitched {
    spaces: spaces.map(((column, area)) => Shape { first: cell(column), area }),
    memberships: memberships.map(((piece, space)) => Membership {
      piece: cell(piece),
      space: cell(space),
    }),
  }

  agrees(grid, stitched, single_machine.measure(grid))
}

expect accepts([(0, 2), (3, 2)], [(0, 0), (1, 0), (3, 3), (4, 3)])

test "a wrong area, a missing space, crossed connections and a piece off the green are caught" {
  expect not accepts([(0, 2), (3, 4)], [(0, 0), (3, 3)])
  expect not accepts([(0, 2)], [(0, 0)])
  expect not accepts([(0, 2), (3, 2)], [(0, 0), (1, 3), (3, 3), (4, 0)])
  expect not accepts([(0, 2), (3, 2)], [(0, 0), (2, 0), (3, 3)])
}
