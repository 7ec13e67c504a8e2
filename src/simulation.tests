import ./network { Delay, Percent }
import ./samples { Speckled, ample, cells_of, expect_right, grid_of }
import ./tiles { Tile }

const perfect = Faults { loss: 0, repeats: 0, stalls: 0, delay: 0s }
const stormy = Faults { loss: 30, repeats: 30, stalls: 30, delay: 40ms }
const tight = Allowance { memory: 600, time: 600us }

fn town() -> Grid { Speckled { width: 16, height: 13, green: 6, seed: 1 }.grid() }

fn traced(grid: Grid, setup: Setup) -> (Outcome, List<(Instant, Decision)>) {
  var trace = List<(Instant, Decision)>()
  outcome = run(grid, setup, (at, decision) => trace.push((at, decision)))
  (outcome, trace)
}

// What README.md says that a tile costs, worked out cell by cell.
fn fits(grid: Grid, tile: Tile, allowance: Allowance) -> Bool {
  strips = cells_of(tile).count(cell => {
    grid.at(cell).is_green
      and (cell.column == tile.left
        or not grid.at(Cell { ..cell, column: cell.column - 1 }).is_green)
  })

  tile.area() + 32 * strips <= allowance.memory
    and 1us * (tile.area() + 20 * strips) <= allowance.time
}

fn largest_tiles_that_fit(grid: Grid, tile: Tile, allowance: Allowance) -> List<Tile> {
  if fits(grid, tile, allowance) { return [tile] }
  tile.quarters().flat_map(quarter => largest_tiles_that_fit(grid, quarter, allowance))
}

// These ranges make small maps split. The test of extremes below goes to the ends of the real ones.
type Amount = Int where 84 <= it <= 2000
type FewWorkers = Int where 1 <= it <= 9
type ModerateLoss = Int where 0 <= it <= 60
data Weather { loss: ModerateLoss, repeats: Percent, stalls: Percent, delay: Delay }

test "on a perfect network, just the tiles over the allowance are quartered" (
  map: Speckled,
  memory: Amount,
  micros: Amount,
) {
  grid = map.grid()
  allowance = Allowance { memory, time: 1us * micros }
  outcome = run(grid, Setup { workers: 1, allowance, faults: perfect, seed: 0 }, (_, _) => {})
  expect outcome.findings.tiles
    == largest_tiles_that_fit(grid, grid.whole(), allowance).sorted_by(tile => tile.first_cell())
}

test "on any network, the survey ends right, and no tile over the allowance counts" (
  map: Speckled,
  workers: FewWorkers,
  memory: Amount,
  micros: Amount,
  weather: Weather,
  seed: Int,
) {
  grid = map.grid()
  allowance = Allowance { memory, time: 1us * micros }
  Weather { loss, repeats, stalls, delay } = weather
  outcome = run(
    grid,
    Setup { workers, allowance, faults: Faults { loss, repeats, stalls, delay }, seed },
    (_, _) => {},
  )
  expect_right(grid, outcome.findings)
  expect outcome.findings.tiles.all(tile => fits(grid, tile, allowance))
}

test "the survey ends right at the extremes of the allowance and the faults" {
  grid = grid_of("pp.p\n.ppp\np..p")
  allowance = each(
    Allowance { memory: 33, time: 84us },
    Allowance { memory: 100, time: Duration.from_ms(Int.max_value()) },
  )
  faults = each(
    Faults { ..stormy, loss: 90 },
    Faults { ..stormy, repeats: 100, stalls: 100 },
    Faults { ..stormy, delay: Duration.from_ms(Int.max_value()) },
  )
  expect_right(
    grid,
    run(grid, Setup { workers: 5, allowance, faults, seed: 1 }, (_, _) => {}).findings,
  )
}

test "the survey outlasts the longest Duration" {
  grid = Speckled { width: 10, height: 9, green: 3, seed: 18 }.grid()
  allowance = Allowance { memory: 651, time: 652us }
  faults = Faults { loss: 0, repeats: 16, stalls: 16, delay: 596213276469361071us }
  expect_right(
    grid,
    run(grid, Setup { workers: 9, allowance, faults, seed: 1 }, (_, _) => {}).findings,
  )
}

test "a storm brings late results, and some arrive after the map is covered" {
  var late = 0, after_the_end = 0
  for seed in 0..30 {
    (outcome, trace) = traced(town(), Setup { workers: 4, allowance: tight, faults: stormy, seed })
    expect_right(town(), outcome.findings)
    for (at, decision) in trace {
      if decision is :dropped(_, :quarter_counts) {
        late += 1
        if at > outcome.covered_at { after_the_end += 1 }
      }
    }
  }

  expect late > after_the_end > 0
}

test "the map is covered once the one worker has done its work" {
  outcome = run(
    grid_of("p.p"),
    Setup { workers: 1, allowance: ample, faults: perfect, seed: 0 },
    (_, _) => {},
  )
  expect outcome.covered_at == instant.start.after(43us) and outcome.traffic == Traffic { sent: 3 }
}

test "a seed repeats its run, and another seed gives another" {
  setup = Setup { workers: 4, allowance: tight, faults: stormy, seed: 7 }
  expect traced(town(), setup) == traced(town(), setup)
  expect traced(town(), setup).1 != traced(town(), Setup { ..setup, seed: 8 }).1
}
