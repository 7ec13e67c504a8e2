// Surveys with --min-tile, which run the real main.
import server/scenarios { CommandResult, run_command }
import ./main { meadow, no_faults, with_tool }

const lossy = "--loss 50 --stalls 0 --repeats 0 --workers 2 --seed 1"

test "a silent map that's small is assigned again whole" with scenarios {
  expected = """
    0.000000s dispatcher assigns 7x3 at (0, 0) to worker 1
    0.405000s dispatcher assigns 7x3 at (0, 0) to worker 2
    0.426076s collector accepts 7x3 at (0, 0)
    1.215000s dispatcher assigns 7x3 at (0, 0) to worker 1
    1.491391s collector drops 7x3 at (0, 0): it counts already
    1.636428s collector drops 7x3 at (0, 0): it counts already
    1.912869s collector drops 7x3 at (0, 0): it counts already
    2.048602s collector drops 7x3 at (0, 0): it counts already
    Green spaces, largest first
    area  x  y
       3  0  0
       3  4  0
       2  2  2
       1  6  0
       1  6  2

    Patchwork
    width  height  x  y
        7       3  0  0

    Summary
    green spaces: 5, with 10 of the map's 21 cells
    tiles accepted: 1, the last at 0.426076s
    tiles quartered: 0 for memory, 0 for time, 0 for silence
    results dropped: 0 late, 0 inside a larger tile, 4 repeated
    messages: 29 sent, 15 lost, 0 repeated, 0 stalled
    areas and connections match a single machine's

    """
  with_tool(() => {
    expect run_command("measure --min-tile 7 --trace {lossy}", input: meadow)
      == CommandResult { stdout: expected }
  })
}

test "a tile with one long side is quartered, and its small quarters aren't" with scenarios {
  expected = """
    0.000000s dispatcher assigns 7x3 at (0, 0) to worker 1
    0.405000s dispatcher quarters 7x3 at (0, 0): no answer came
    0.405000s dispatcher assigns 4x2 at (0, 0) to worker 2
    0.405000s dispatcher assigns 3x2 at (4, 0) to worker 1
    0.973006s collector accepts 4x2 at (0, 0)
    1.215000s dispatcher assigns 4x2 at (0, 0) to worker 2
    1.215000s dispatcher assigns 3x2 at (4, 0) to worker 1
    1.237861s collector accepts 3x2 at (4, 0)
    1.251569s dispatcher assigns 4x1 at (0, 2) to worker 1
    1.275195s collector accepts 4x1 at (0, 2)
    1.293460s dispatcher assigns 3x1 at (4, 2) to worker 1
    1.444754s collector accepts 3x1 at (4, 2)
    1.921120s collector drops 4x2 at (0, 0): it counts already
    2.720216s collector drops 4x2 at (0, 0): it counts already
    Green spaces, largest first
    area  x  y
       3  0  0
       3  4  0
       2  2  2
       1  6  0
       1  6  2

    Patchwork
    width  height  x  y
        4       2  0  0
        3       2  4  0
        4       1  0  2
        3       1  4  2

    Summary
    green spaces: 5, with 10 of the map's 21 cells
    tiles accepted: 4, the last at 1.444754s
    tiles quartered: 0 for memory, 0 for time, 1 for silence
    results dropped: 0 late, 0 inside a larger tile, 2 repeated
    messages: 52 sent, 27 lost, 0 repeated, 0 stalled
    areas and connections match a single machine's

    """
  with_tool(() => {
    expect run_command("measure --min-tile 6 --trace {lossy}", input: meadow)
      == CommandResult { stdout: expected }
  })
}

test "--min-tile is 1 by default, and then silence splits down to single cells" with scenarios {
  expected = """
    Green spaces, largest first
    area  x  y
       3  0  0
       3  4  0
       2  2  2
       1  6  0
       1  6  2

    Patchwork
    width  height  x  y
        4       2  0  0
        2       1  4  0
        1       1  6  0
        2       1  4  1
        1       1  6  1
        4       1  0  2
        3       1  4  2

    Summary
    green spaces: 5, with 10 of the map's 21 cells
    tiles accepted: 7, the last at 2.601947s
    tiles quartered: 0 for memory, 0 for time, 4 for silence
    results dropped: 0 late, 5 inside a larger tile, 0 repeated
    messages: 96 sent, 49 lost, 0 repeated, 0 stalled
    areas and connections match a single machine's

    """
  option = each("--min-tile 1", "")
  with_tool(() => {
    expect run_command("measure {lossy} {option}", input: meadow)
      == CommandResult { stdout: expected }
  })
}

test "a raster's small tiles stay whole too" with scenarios {
  expected = """
    Green spaces, largest first
    space  cells      m2    west  south    east  north  cut
        1      3  300.00  500.00  50.00  520.00  70.00  yes
        2      3  300.00  500.00  10.00  520.00  30.00  yes
        3      2  200.00  520.00  30.00  530.00  50.00  yes

    Patchwork
    width  height  x  y
        2       4  0  0
        1       4  2  0
        2       3  0  4
        1       3  2  4

    Summary
    green spaces: 3, with 8 of the map's 21 cells
    too small to list: 2, with 2 of the map's 21 cells
    cells with no data: 0
    tiles accepted: 4, the last at 1.444774s
    tiles quartered: 0 for memory, 0 for time, 1 for silence
    results dropped: 0 late, 0 inside a larger tile, 2 repeated
    messages: 52 sent, 27 lost, 0 repeated, 0 stalled
    areas and connections match a single machine's

    """
  map = "ncols 3\nnrows 7\nxllcorner 500\nyllcorner -5.6843418860808015e-14\ncellsize 10\n1 1 4\n1 4 4\n4 3 1\n4 4 1\n2 2 4\n4 2 5\n1 4 1\n"
  with_tool(() => {
    expect run_command("measure --min-tile 4 --green 1-2 --min-area 200 {lossy}", input: map)
      == CommandResult { stdout: expected }
  })
}

test "a small tile that's over the allowance is quartered, so that the survey ends" with scenarios {
  (allowance, quartered) =
    each(("--memory 70", "1 for memory, 0 for time"), ("--time 84us", "0 for memory, 1 for time"))
  command = "measure park --trace --workers 1 {allowance} {no_faults}"
  with_tool(() => {
    ran = run_command("{command} --min-tile 5")
    expect ran == run_command(command) and ran.stdout.contains("quartered: {quartered}")
  })
}
