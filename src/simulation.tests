import tasks
import ./network { Delay, Percent }
import ./samples { Speckled, ample, bytes_for, expect_right, fits, grid_of, time_for }
import ./tiles { Tile }

const perfect = Faults { loss: 0, repeats: 0, stalls: 0, delay: 0s }
const stormy = Faults { loss: 30, repeats: 30, stalls: 30, delay: 40ms }
const tight = Allowance { memory: 600, time: 600us }

fn town() -> Grid { Speckled { width: 16, height: 13, green: 6, seed: 1 }.grid() }

fn traced(grid: Grid, setup: Setup) -> (Outcome, List<(Instant, Decision)>) {
  var trace = List<(Instant, Decision)>()
  outcome = run(grid, setup, (at, decision) => trace.push((at, decision)))
  (outcome, trace)
}

// The worker that a tile was last given to.
fn worker_of(tile: Tile, trace: [(Instant, Decision)]) -> Size {
  workers = trace.filter_map(((_, decision)) => {
    if decision is :assigned(job) and job.tile == tile { job.worker } else { none }
  })

  // Only a single cell is given out twice, and any worker can afford that.
  expect workers.size == 1 or tile.area() == 1
  workers.last() else panic("the tile was assigned")
}

// Judges each tile by the speed of the worker that had it.
fn expect_allowance_kept(grid: Grid, allowance: Allowance, trace: [(Instant, Decision)]) {
  for (_, decision) in trace {
    match decision {
      :accepted(tile) => expect fits(grid, tile, allowance, worker_of(tile, trace))
      :quartered(tile, :memory) => expect bytes_for(grid, tile) > allowance.memory
      :quartered(tile, :time) =>
        expect time_for(grid, tile, worker_of(tile, trace)) > allowance.time
      :quartered(_, :silence) | :assigned(_) | :dropped(_, _) => {}
    }
  }
}

fn largest_tiles_that_fit(grid: Grid, tile: Tile, allowance: Allowance) -> List<Tile> {
  if fits(grid, tile, allowance, 0) { return [tile] }
  tile.quarters().flat_map(quarter => largest_tiles_that_fit(grid, quarter, allowance))
}

// These ranges make small maps split. The test of extremes below goes to the ends of the real ones.
type Amount = Int where 84 <= it <= 2000
type FewWorkers = Int where 1 <= it <= 9
type ModerateLoss = Int where 0 <= it <= 60
data Weather { loss: ModerateLoss, repeats: Percent, stalls: Percent, delay: Delay }

test "on a perfect network, just the tiles over the allowance are quartered" (
  map: Speckled,
  memory: Amount,
  micros: Amount,
) {
  grid = map.grid()
  allowance = Allowance { memory, time: 1us * micros }
  outcome = run(grid, Setup { workers: 1, allowance, faults: perfect, seed: 0 }, (_, _) => {})
  expect outcome.findings.tiles
    == largest_tiles_that_fit(grid, grid.whole(), allowance).sorted_by(tile => tile.first_cell())
}

test "on any network, the survey ends right, and no tile over the allowance counts" (
  map: Speckled,
  workers: FewWorkers,
  memory: Amount,
  micros: Amount,
  weather: Weather,
  seed: Int,
) {
  grid = map.grid()
  allowance = Allowance { memory, time: 1us * micros }
  Weather { loss, repeats, stalls, delay } = weather
  faults = Faults { loss, repeats, stalls, delay }
  (outcome, trace) = traced(grid, Setup { workers, allowance, faults, seed })
  expect_right(grid, outcome.findings)
  expect_allowance_kept(grid, allowance, trace)
  expect outcome.findings.tiles.all(tile => fits(grid, tile, allowance, worker_of(tile, trace)))
}

test "a slow worker gives up on tiles that the fastest could do" {
  allowance = Allowance { memory: 1 << 20, time: 600us }
  faults = each(perfect, stormy)
  (_, trace) = traced(town(), Setup { workers: each(2, 4, 9), allowance, faults, seed: 1 })
  expect_allowance_kept(town(), allowance, trace)
  expect trace.any(((_, decision)) => {
    decision is :quartered(tile, :time) and fits(town(), tile, allowance, 0)
  })
}

test "the survey ends right at the extremes of the allowance and the faults" {
  grid = grid_of("pp.p\n.ppp\np..p")
  allowance = each(
    Allowance { memory: 33, time: 84us },
    Allowance { memory: 100, time: Duration.from_ms(Int.max_value()) },
  )
  faults = each(
    Faults { ..stormy, loss: 90 },
    Faults { ..stormy, repeats: 100, stalls: 100 },
    Faults { ..stormy, delay: Duration.from_ms(Int.max_value()) },
  )
  expect_right(
    grid,
    run(grid, Setup { workers: 5, allowance, faults, seed: 1 }, (_, _) => {}).findings,
  )
}

test "the survey outlasts the longest Duration" {
  grid = Speckled { width: 10, height: 9, green: 3, seed: 18 }.grid()
  allowance = Allowance { memory: 651, time: 652us }
  faults = Faults { loss: 0, repeats: 16, stalls: 16, delay: 596213276469361071us }
  expect_right(
    grid,
    run(grid, Setup { workers: 9, allowance, faults, seed: 1 }, (_, _) => {}).findings,
  )
}

test "a storm brings late results, and some arrive after the map is covered" {
  var late = 0, after_the_end = 0
  for seed in 0..30 {
    (outcome, trace) = traced(town(), Setup { workers: 4, allowance: tight, faults: stormy, seed })
    expect_right(town(), outcome.findings)
    for (at, decision) in trace {
      if decision is :dropped(_, :quarter_counts) {
        late += 1
        if at > outcome.covered_at { after_the_end += 1 }
      }
    }
  }

  expect late > after_the_end > 0
}

test "the map is covered once the one worker has done its work" {
  outcome = run(
    grid_of("p.p"),
    Setup { workers: 1, allowance: ample, faults: perfect, seed: 0 },
    (_, _) => {},
  )
  expect outcome.covered_at == instant.start.after(43us) and outcome.traffic == Traffic { sent: 3 }
}

test "a seed repeats its run, and another seed gives another" {
  setup = Setup { workers: 4, allowance: tight, faults: stormy, seed: 7 }
  expect traced(town(), setup) == traced(town(), setup)
  expect traced(town(), setup).1 != traced(town(), Setup { ..setup, seed: 8 }).1
}

// Whether the town can be surveyed in 16 MB, which is far more than its 208 cells need.
fn fits_in_memory(workers: WorkerCount, seed: Int) -> Bool {
  setup = Setup { workers, allowance: tight, faults: stormy, seed }
  tasks.isolated(limits: tasks.Limits { memory: 16 << 20 }, () => {
    expect_right(town(), run(town(), setup, (_, _) => {}).findings)
  }) succeeds
}

test "a small map with a billion workers doesn't run out of memory" {
  expect fits_in_memory(1_000_000_000, 1)
}

test "a survey's memory doesn't depend on how many workers are idle" (
  workers: WorkerCount,
  seed: Int,
) {
  expect fits_in_memory(workers, seed)
}
