import sim
import tasks
import server/scenarios { read_file, run_command }
import ./main { no_faults, with_tool }
import ./samples { Patchy, SmallSide, ample, grid_of, perfect, raster_text }
import ./simulation { Setup }

// Surveys a map, and asks for its report as if another map had been read.
fn is_reported(surveyed: Str, audited: Str) -> Bool {
  setup = Setup { workers: 1, allowance: ample, faults: perfect, seed: 1, min_tile: 1 }
  outcome = simulation.run(grid_of(surveyed), setup, (_, _) => {})
  grid = grid_of(audited)
  answer = single_machine.measure(grid)
  tasks.isolated(() => audited_report(grid, answer, outcome, Tally {}, none)) succeeds
}

test "findings that differ from the single machine's get no report" {
  sim.allow_panics(1)
  expect is_reported("pp.p", "pp.p")
  expect not is_reported("pp.p", each("pppp", "p.pp", "pp.."))
}

// Leaves out the table of spaces and their totals.
fn survey_in(printed: Str) -> (Text, Text, Text) {
  (trace, some(rest)) = printed.cut_text("Green spaces") else panic("no report")
  [_, patchwork, summary] = rest.split_text("\n\n").list() else panic("a report has three parts")
  (trace, patchwork, summary.cut_text("tiles accepted").1 else panic("no tiles"))
}

test "a raster is surveyed just like a symbol map with the same green" (map: Patchy, seed: u8)
    with scenarios {
  drawing = map.drawing()
  command = "measure --trace --memory 300 --loss 20 --stalls 20 --seed {seed}"
  with_tool(() => {
    symbols = run_command(command, input: drawing.replace("?", "~"))
    classes = run_command(
      "{command} --green 1,9 --min-area {Int(seed) % 4 * 150}",
      input: raster_text(drawing),
    )
    expect survey_in(classes.stdout) == survey_in(symbols.stdout)
  })
}

// Returns the printed table, the CSV and the labels.
fn results_of(map: Str, options: Str) -> (Text, Text?, Text?) {
  ran = run_command(
    "measure --green 1 --min-area 200 --csv csv --labels labels {options}",
    input: map,
  )
  expect ran.exit_code == 0
  (ran.stdout.cut_text("Patchwork").0, read_file("csv"), read_file("labels"))
}

test "the table, CSV and labels don't depend on how the survey went" (
  map: Patchy,
  workers: u8,
  memory: u8,
  seed: Int,
  min_tile: SmallSide,
) with scenarios {
  text = raster_text(map.drawing())
  options = "--workers {Int(workers) + 1} --memory {Int(memory) + 33} --time 300us --seed={seed}"
  with_tool(() => {
    expected = results_of(text, no_faults)
    stormy = "{options} --loss 30 --repeats 30 --stalls 30"
    expect results_of(text, stormy) == expected
    expect results_of(text, "{stormy} --min-tile {min_tile}") == expected
  })
}
