import random
import tasks
import ./network { Delay, Percent }
import ./samples {
  SmallSide, Speckled, ample, bytes_for, expect_right, fits, grid_of, perfect, time_for,
}
import ./tiles { Tile }

const stormy = Faults { loss: 30, repeats: 30, stalls: 30, delay: 40ms }
const tight = Allowance { memory: 600, time: 600us }

fn village() -> Grid { Speckled { width: 16, height: 13, green: 6, seed: 1 }.grid() }

fn traced(grid: Grid, setup: Setup) -> (Outcome, List<(Instant, Decision)>) {
  var trace = List<(Instant, Decision)>()
  outcome = run(grid, setup, (at, decision) => trace.push((at, decision)))
  (outcome, trace)
}

fn is_small(tile: Tile, setup: Setup) -> Bool { max(tile.width(), tile.height()) <= setup.min_tile }

// The workers that a tile was given to, in order. Only a small tile is given out twice.
fn workers_of(tile: Tile, setup: Setup, trace: [(Instant, Decision)]) -> List<Size> {
  workers = trace.filter_map(((_, decision)) => {
    if decision is :assigned(job) and job.tile == tile { job.worker } else { none }
  })

  expect workers.size == 1 or is_small(tile, setup)
  workers
}

// The result that counts may be a late one, from any worker that had the tile.
fn was_affordable(grid: Grid, tile: Tile, setup: Setup, trace: [(Instant, Decision)]) -> Bool {
  workers_of(tile, setup, trace).any(worker => fits(grid, tile, setup.allowance, worker))
}

// Judges each tile by the speed of the worker that had it.
fn expect_setup_kept(grid: Grid, setup: Setup, trace: [(Instant, Decision)]) {
  for (_, decision) in trace {
    match decision {
      :accepted(tile) => expect was_affordable(grid, tile, setup, trace)
      :quartered(tile, :gave_up(:memory)) => expect bytes_for(grid, tile) > setup.allowance.memory
      :quartered(tile, :gave_up(:time)) => {
        worker = workers_of(tile, setup, trace).last() else panic("the tile was assigned")
        expect time_for(grid, tile, worker) > setup.allowance.time
      }
      :quartered(tile, :silence) => expect not is_small(tile, setup)
      :assigned(_) | :dropped(_, _) => {}
    }
  }
}

fn largest_tiles_that_fit(grid: Grid, tile: Tile, allowance: Allowance) -> List<Tile> {
  if fits(grid, tile, allowance, 0) { return [tile] }
  tile.quarters().flat_map(quarter => largest_tiles_that_fit(grid, quarter, allowance))
}

// These ranges make small maps split. The test of extremes below goes to the ends of the real ones.
type Amount = Int where 84 <= it <= 2000
type UpToNineWorkers = Int where 1 <= it <= 9
type ModerateLoss = Int where 0 <= it <= 60
data Weather { loss: ModerateLoss, repeats: Percent, stalls: Percent, delay: Delay }

test "on a perfect network, just the tiles over the allowance are quartered" (
  map: Speckled,
  memory: Amount,
  micros: Amount,
  min_tile: SmallSide,
) {
  grid = map.grid()
  allowance = Allowance { memory, time: 1us * micros }
  setup = Setup { workers: 1, allowance, faults: perfect, seed: 0, min_tile: each(1, min_tile) }
  outcome = run(grid, setup, (_, _) => {})
  expect outcome.findings.tiles
    == largest_tiles_that_fit(grid, grid.whole(), allowance).sorted_by(tile => tile.first_cell())
}

test "on any network, the survey ends right, and no tile over the allowance counts" (
  map: Speckled,
  workers: UpToNineWorkers,
  memory: Amount,
  micros: Amount,
  weather: Weather,
  seed: Int,
  min_tile: SmallSide,
) {
  grid = map.grid()
  allowance = Allowance { memory, time: 1us * micros }
  Weather { loss, repeats, stalls, delay } = weather
  faults = Faults { loss, repeats, stalls, delay }
  setup = Setup { workers, allowance, faults, seed, min_tile: each(1, min_tile) }
  (outcome, trace) = traced(grid, setup)
  expect_right(grid, outcome.findings)
  expect_setup_kept(grid, setup, trace)
  expect outcome.findings.tiles.all(tile => was_affordable(grid, tile, setup, trace))
}

test "a slow worker gives up on tiles that the fastest could do" {
  allowance = Allowance { memory: 1 << 20, time: 600us }
  faults = each(perfect, stormy)
  setup = Setup { workers: each(2, 4, 9), allowance, faults, seed: 1, min_tile: each(1, 16) }
  (_, trace) = traced(village(), setup)
  expect_setup_kept(village(), setup, trace)
  expect trace.any(((_, decision)) => {
    decision is :quartered(tile, :gave_up(:time)) and fits(village(), tile, allowance, 0)
  })
}

test "the survey ends right at the extremes of the allowance and the faults" {
  grid = grid_of("pp.p\n.ppp\np..p")
  allowance = each(
    Allowance { memory: 33, time: 84us },
    Allowance { memory: 100, time: Duration.from_ms(Int.max_value()) },
  )
  faults = each(
    Faults { ..stormy, loss: 90 },
    Faults { ..stormy, repeats: 100, stalls: 100 },
    Faults { ..stormy, delay: Duration.from_ms(Int.max_value()) },
  )
  setup = Setup { workers: 5, allowance, faults, seed: 1, min_tile: each(1, 2, 1_000_000) }
  expect_right(grid, run(grid, setup, (_, _) => {}).findings)
}

test "the survey outlasts the longest Duration" {
  grid = Speckled { width: 10, height: 9, green: 3, seed: 18 }.grid()
  allowance = Allowance { memory: 651, time: 652us }
  faults = Faults { loss: 0, repeats: 16, stalls: 16, delay: 596213276469361071us }
  setup = Setup { workers: 9, allowance, faults, seed: 1, min_tile: 1 }
  expect_right(grid, run(grid, setup, (_, _) => {}).findings)
}

test "a storm brings late results, and some arrive after the map is covered" {
  var late = 0, after_the_end = 0
  for seed in 0..30 {
    setup = Setup { workers: 4, allowance: tight, faults: stormy, seed, min_tile: 1 }
    (outcome, trace) = traced(village(), setup)
    expect_right(village(), outcome.findings)
    for (at, decision) in trace {
      if decision is :dropped(_, :quarter_counts) {
        late += 1
        if at > outcome.covered_at { after_the_end += 1 }
      }
    }
  }

  expect late > after_the_end > 0
}

test "the map is covered once the one worker has done its work" {
  outcome = run(
    grid_of("p.p"),
    Setup { workers: 1, allowance: ample, faults: perfect, seed: 0, min_tile: 1 },
    (_, _) => {},
  )
  expect outcome.covered_at == instant.start.after(43us) and outcome.traffic == Traffic { sent: 3 }
}

test "a seed repeats its run, and another seed gives another" {
  setup = Setup { workers: 4, allowance: tight, faults: stormy, seed: 7, min_tile: 1 }
  expect traced(village(), setup) == traced(village(), setup)
  expect traced(village(), setup).1 != traced(village(), Setup { ..setup, seed: 8 }).1
}

// Whether the village can be surveyed in 16 MB, which is far more than its 208 cells need.
fn fits_in_memory(workers: WorkerCount, seed: Int) -> Bool {
  setup = Setup { workers, allowance: tight, faults: stormy, seed, min_tile: 1 }
  tasks.isolated(limits: tasks.Limits { memory: 16 << 20 }, () => {
    expect_right(village(), run(village(), setup, (_, _) => {}).findings)
  }) succeeds
}

test "a small map with a billion workers doesn't run out of memory" {
  expect fits_in_memory(1_000_000_000, 1)
}

test "a survey's memory doesn't depend on how many workers are idle" (
  workers: WorkerCount,
  seed: Int,
) {
  expect fits_in_memory(workers, seed)
}

// Surveys a lawn that the allowance alone would cut into 256 tiles of 16 by 16.
fn lawn_tiles(workers: WorkerCount, faults: Faults, seed: Int) -> List<Tile> {
  lawn = grid_of(("p".repeat(256) + "\n").repeat(256))
  allowance = Allowance { memory: 768, time: 25ms }
  setup = Setup { workers, allowance, faults, seed, min_tile: 1 }
  run(lawn, setup, (_, _) => {}).findings.tiles
}

// Bad enough luck could shred any map, so these cases are drawn from fixed seeds.
test "more workers don't shred the map, however the network stalls" {
  seed = each(0..40)
  var rng = random.new(seed)
  workers = rng.between(1, 16 << (seed % 8))
  faults = Faults {
    loss: rng.below(30),
    repeats: rng.below(30),
    stalls: each(100, rng.between(30, 99)),
    delay: 1ms * rng.below(40),
  }

  tiles = lawn_tiles(workers, faults, seed)
  expect tiles.count(tile => tile.area() == 1) == 0
  if faults.stalls == 100 { expect tiles.size <= 2 * lawn_tiles(8, faults, seed).size }
}
