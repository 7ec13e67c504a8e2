import random
import ./audit
import ./land { Grid }
import ./samples { Speckled, grid_of, grid_where, summary_of }
import ./single_machine
import ./tiles { Tile }

fn stitch(grid: Grid, tiles: [Tile]) -> Stitched {
  var stitcher = Stitcher.new(proof_only(grid))
  for tile in tiles { stitcher.add(summary_of(grid, tile)) }
  stitcher.finish()
}

// Stitches the map's quarters, after quartering one of them again.
fn areas_in(map: Str, split_again: Size) -> List<Size> {
  grid = grid_of(map)
  var tiles = grid.whole().quarters()
  tiles.append(tiles.remove(split_again).quarters())
  stitch(grid, tiles).spaces.map(space => space.area)
}

test "shapes that touch at a corner stay separate, where four tiles meet and along an edge" {
  split_again = each(0..4)
  expect areas_in("pp..\npp..\n..pp\n..pp", split_again) == [4, 4]
  expect areas_in("..pp\n..pp\npp..\npp..", split_again) == [4, 4]
  expect areas_in("pp..\n..pp\n....\n....", split_again) == [2, 2]
  expect areas_in("p...\np...\n.p..\n.p..", split_again) == [2, 2]
}

test "a ring through every tile is counted once" {
  expect areas_in("pppp\np..p\np..p\npppp", each(0..4)) == [12]
}

test "two shapes of one tile are joined through its neighbor" {
  expect areas_in("ppppp.\n....p.\nppppp.\n......\n......\n......", each(0..4)) == [11]
}

fn random_patchwork(tile: Tile, edit rng: random.Rng) -> List<Tile> {
  if tile.area() == 1 or rng.below(3) == 0 { return [tile] }
  tile.quarters().flat_map(quarter => random_patchwork(quarter, edit rng))
}

fn matches_in_a_random_patchwork(grid: Grid, edit rng: random.Rng) -> Bool {
  var tiles = grid.whole().quarters().flat_map(quarter => random_patchwork(quarter, edit rng))
  rng.shuffle(edit tiles)
  audit.agrees(grid, stitch(grid, tiles), single_machine.measure(grid))
}

test "any patchwork in any order matches the single machine" (map: Speckled, seed: u16) {
  var rng = random.new(seed)
  expect matches_in_a_random_patchwork(map.grid(), edit rng)
}

test "every map of 4 by 3 cells matches the single machine" {
  var rng = random.new(1)
  for bits in 0..(1 << 12) {
    expect matches_in_a_random_patchwork(
      grid_where(4, 3, index => ((bits >> index) & 1) == 1),
      edit rng,
    )
  }
}
