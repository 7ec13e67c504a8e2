import ./samples { grid_of }
import ./shapes { Shape }
import ./stitching { Membership }

fn cell(column: Size) -> Cell { Cell { row: 0, column } }

// Each space is a first column and an area. Each membership is a piece's first column and area,
// and its space's first column.
fn accepts(spaces: [(Size, Size)], memberships: [(Size, Size, Size)]) -> Bool {
  grid = grid_of("pp.pp")
  stitched = Stitched {
    spaces: spaces.map(((column, area)) => Shape { first: cell(column), area }),
    memberships: memberships.map(((column, area, space)) => Membership {
      piece: Shape { first: cell(column), area },
      space: cell(space),
    }),
  }

  agrees(grid, stitched, single_machine.measure(grid))
}

expect accepts([(0, 2), (3, 2)], [(0, 1, 0), (1, 1, 0), (3, 1, 3), (4, 1, 3)])
expect accepts([(0, 2), (3, 2)], [(3, 2, 3), (0, 2, 0)])

test "a wrong area, a missing space, crossed connections and a piece off the green are caught" {
  expect not accepts([(0, 2), (3, 4)], [(0, 2, 0), (3, 2, 3)])
  expect not accepts([(0, 2)], [(0, 2, 0), (3, 2, 3)])
  expect not accepts([(0, 2)], [(0, 2, 0)])
  expect not accepts([(0, 2), (3, 2)], [(0, 1, 0), (1, 1, 3), (3, 1, 3), (4, 1, 0)])
  expect not accepts([(0, 2), (3, 2)], [(0, 2, 0), (2, 1, 0), (3, 2, 3)])
}

test "the right areas don't pass unless each piece is accounted for, once" {
  right: List<(Size, Size)> = [(0, 2), (3, 2)]
  expect not accepts(right, [])
  expect not accepts(right, [(0, 2, 0)])
  expect not accepts(right, [(0, 2, 0), (3, 1, 3)])
  expect not accepts(right, [(0, 2, 0), (3, 1, 3), (3, 1, 3)])
  expect not accepts(right, [(0, 3, 0), (3, 1, 3)])
}
