// These tests run the real main on a simulated machine.
import sim
import tasks
import server/scenarios { CommandResult, read_file, run_command }
import ./protocol
import ./samples { ample, grid_of }

const park = "pp..\npw.#\n..pp\n~.pp\n.ppp\n"
const perfect = "--loss 0 --repeats 0 --stalls 0 --delay 0s"

fn with_tool(scene: fn()) {
  scenarios.run(main, autostart: false, files: [("park", park)], scene)
}

fn refusal(message: Str) -> CommandResult {
  CommandResult { exit_code: 2, stderr: "map-tiles: {message}\n" }
}

test "prints each green space's area, and the patchwork" with scenarios {
  expected = """
    Green spaces, largest first
    area  x  y
       7  2  2
       4  0  0

    Patchwork
    width  height  x  y
        2       3  0  0
        2       3  2  0
        2       2  0  3
        2       2  2  3

    Summary
    green spaces: 2, with 11 of the map's 20 cells
    tiles accepted: 4, the last at 0.000168s
    tiles quartered: 1 for memory, 0 for time, 0 for silence
    results dropped: 0 late, 0 inside a larger tile, 0 repeated
    messages: 14 sent, 0 lost, 0 repeated, 0 stalled
    areas and connections match a single machine's

    """
  with_tool(() => {
    options = "--workers 1 --memory 70 {perfect}"
    expect run_command("measure park {options}") == CommandResult { stdout: expected }
    expect run_command("measure {options}", input: park) == CommandResult { stdout: expected }
  })
}

test "traces each decision before the report" with scenarios {
  expected = """
    0.000000s dispatcher assigns 2x1 at (0, 0) to worker 1
    0.000002s dispatcher quarters 2x1 at (0, 0): it needs too much memory
    0.000002s dispatcher assigns 1x1 at (0, 0) to worker 2
    0.000002s dispatcher assigns 1x1 at (1, 0) to worker 1
    0.000003s collector accepts 1x1 at (1, 0)
    0.000044s collector accepts 1x1 at (0, 0)
    Green spaces
    """
  with_tool(() => {
    expect run_command("measure --trace --workers 2 --memory 33 {perfect}", input: "p.").stdout
      .starts_with(expected)
  })
}

test "the summary's totals are those of the trace" with scenarios {
  with_tool(() => {
    map = "pp.pp.p.p.ppp..p\n".repeat(16)
    printed = run_command(
      "measure --trace --memory 900 --time 1ms --loss 30 --stalls 30 --repeats 30",
      input: map,
    ).stdout
    [memory, time, silence] =
      protocol.Cause.all.map(cause => printed.count(cause.text)) else panic("three causes")
    [repeated, inside, late] = protocol.Overlap.all.map(
      overlap => printed.count(": {overlap.text}")
    ) else panic("three overlaps")
    expect [memory, time, silence, repeated, inside, late].all(count => count > 0)
    expect printed.contains("{memory} for memory, {time} for time, {silence} for silence")
    expect printed.contains("{late} late, {inside} inside a larger tile, {repeated} repeated")
  })
}

test "the default faults and seed give README.md's sample run, and another seed doesn't"
    with scenarios {
  ending = """
    tiles accepted: 4, the last at 0.189746s
    tiles quartered: 1 for memory, 0 for time, 0 for silence
    results dropped: 0 late, 0 inside a larger tile, 0 repeated
    messages: 18 sent, 2 lost, 0 repeated, 0 stalled
    """
  with_tool(() => {
    expect run_command("measure park --memory 70").stdout.contains(ending)
    expect not run_command("measure park --memory 70 --seed 2").stdout.contains(ending)
  })
}

test "each fault's option causes that fault alone" with scenarios {
  with_tool(() => {
    for (options, traffic) in [
      ("--repeats 100 --stalls 0", "messages: 4 sent, 0 lost, 4 repeated, 0 stalled"),
      ("--repeats 0 --stalls 100", " 0 lost, 0 repeated, "),
    ] {
      expect run_command("measure park --loss 0 --delay 0s {options}").stdout.contains(traffic)
    }
  })
}

test "the allowance is just what the options say, above the defaults too" with scenarios {
  // This map has 40,000 cells and 200 strips.
  map = ("p".repeat(200) + "\n").repeat(200)
  with_tool(() => {
    for (allowance, quartered) in [
      ("--memory 46400 --time 44000us", "0 for memory, 0 for time"),
      ("--memory 46399 --time 44000us", "1 for memory, 0 for time"),
      ("--memory 46400 --time 43999us", "0 for memory, 1 for time"),
    ] {
      expect run_command("measure --workers 1 {allowance} {perfect}", input: map).stdout
        .contains("quartered: {quartered}")
    }
  })
}

test "a map with no green has no spaces" with scenarios {
  with_tool(() => {
    expect run_command("measure", input: "#.\n").stdout
      .contains("green spaces: 0, with 0 of the map's 2 cells")
  })
}

test "a map that can't be read is refused" with scenarios {
  with_tool(() => {
    expect run_command("measure nowhere") == refusal("\"nowhere\": no such file or folder")
    expect run_command("measure", input: "") == refusal("the map has no cells on its first line")
    expect run_command("measure", input: "pp\np")
      == refusal("line 2 is 1 wide, but line 1 is 2 wide")
    expect run_command("measure", input: "px")
      == refusal("line 1, column 2: expected one of p w # . ~")
  })
}

test "an option that's out of range is refused by name" with scenarios {
  with_tool(() => {
    for option in [
      "--workers=0", "--memory=32", "--time=83us", "--loss=100", "--repeats=101", "--stalls=-1",
      "--delay=-1s",
    ] {
      ran = run_command("measure park {option}")
      expect ran.exit_code == 2 and ran.stdout == "" and ran.stderr.contains(option.cut('=').0)
    }
  })
}

test "a made-up city can be measured" with scenarios {
  with_tool(() => {
    map = run_command("city --width 50 --height 30 --seed 3").stdout
    expect run_command("measure", input: map).stdout.contains("of the map's 1500 cells")
    expect run_command("city --width 0").exit_code == 2
  })
}

test "saves a picture, but never over the map" with scenarios {
  with_tool(() => {
    expect run_command("measure park --picture park.svg").exit_code == 0
    expect read_file("park.svg") is some(svg) and svg.starts_with("<svg")
    unsaved = run_command("measure park --picture nowhere/park.svg")
    expect unsaved.exit_code == 3 and unsaved.stdout == run_command("measure park").stdout
    expect run_command("measure park --picture ./park")
      == refusal("--picture names the map (see --help)")
    expect read_file("park") == park
  })
}

test "a map that's read from standard input isn't replaced by its picture" with scenarios {
  with_tool(() => {
    ran = run_command("measure --picture park", input: park)
    expect read_file("park") == park
    expect ran == refusal("--picture names the map (see --help)")
  })
}

// Surveys a map, and asks for its report as if another map had been read.
fn is_reported(surveyed: Str, audited: Str) -> Bool {
  faults = Faults { loss: 0, repeats: 0, stalls: 0, delay: 0s }
  setup = Setup { workers: 1, allowance: ample, faults, seed: 1 }
  outcome = simulation.run(grid_of(surveyed), setup, (_, _) => {})
  grid = grid_of(audited)
  answer = single_machine.measure(grid)
  tasks.isolated(() => audited_report(grid, answer, outcome, Tally {})) succeeds
}

test "findings that differ from the single machine's get no report" {
  sim.allow_panics(1)
  expect is_reported("pp.p", "pp.p")
  expect not is_reported("pp.p", each("pppp", "p.pp", "pp.."))
}
