// A symbol map's report comes first, then the trace, and then a raster's report.
import server/scenarios { CommandResult, run_command }
import ./main { district, no_faults, park, with_tool }

test "prints each green space's area, and the patchwork" with scenarios {
  expected = """
    Green spaces, largest first
    area  x  y
       7  2  2
       4  0  0

    Patchwork
    width  height  x  y
        2       3  0  0
        2       3  2  0
        2       2  0  3
        2       2  2  3

    Summary
    green spaces: 2, with 11 of the map's 20 cells
    tiles accepted: 4, the last at 0.000168s
    tiles quartered: 1 for memory, 0 for time, 0 for silence
    results dropped: 0 late, 0 inside a larger tile, 0 repeated
    messages: 14 sent, 0 lost, 0 repeated, 0 stalled
    areas and connections match a single machine's

    """
  with_tool(() => {
    options = "--workers 1 --memory 70 {no_faults}"
    expect run_command("measure park {options}") == CommandResult { stdout: expected }
    expect run_command("measure {options}", input: park) == CommandResult { stdout: expected }
    expect run_command("measure --min-tile 2 {options}", input: park)
      == CommandResult { stdout: expected }
  })
}

test "a single row that needs too much memory is halved" with scenarios {
  expected = """
    Green spaces, largest first
    area  x  y
       2  0  0
       2  5  0
       1  3  0

    Patchwork
    width  height  x  y
        2       1  0  0
        2       1  2  0
        3       1  4  0

    Summary
    green spaces: 3, with 5 of the map's 7 cells
    tiles accepted: 3, the last at 0.000118s
    tiles quartered: 2 for memory, 0 for time, 0 for silence
    results dropped: 0 late, 0 inside a larger tile, 0 repeated
    messages: 13 sent, 0 lost, 0 repeated, 0 stalled
    areas and connections match a single machine's

    """
  with_tool(() => {
    expect run_command("measure --memory 40 --workers 1 {no_faults}", input: "pw.p.pp\n")
      == CommandResult { stdout: expected }
  })
}

test "a map with no green has no spaces" with scenarios {
  expected = """
    Green spaces, largest first
    area  x  y

    Patchwork
    width  height  x  y
        3       2  0  0

    Summary
    green spaces: 0, with 0 of the map's 6 cells
    tiles accepted: 1, the last at 0.000006s
    tiles quartered: 0 for memory, 0 for time, 0 for silence
    results dropped: 0 late, 0 inside a larger tile, 0 repeated
    messages: 3 sent, 0 lost, 0 repeated, 0 stalled
    areas and connections match a single machine's

    """
  with_tool(() => {
    expect run_command("measure --workers 1 {no_faults}", input: "#.~\n..#\n")
      == CommandResult { stdout: expected }
    expect run_command("measure", input: "#.\n").stdout
      .contains("green spaces: 0, with 0 of the map's 2 cells")
  })
}

test "traces each decision before the report" with scenarios {
  expected = """
    0.000000s dispatcher assigns 2x1 at (0, 0) to worker 1
    0.000002s dispatcher quarters 2x1 at (0, 0): it needs too much memory
    0.000002s dispatcher assigns 1x1 at (0, 0) to worker 2
    0.000002s dispatcher assigns 1x1 at (1, 0) to worker 1
    0.000003s collector accepts 1x1 at (1, 0)
    0.000044s collector accepts 1x1 at (0, 0)
    Green spaces
    """
  with_tool(() => {
    expect run_command("measure --trace --workers 2 --memory 33 {no_faults}", input: "p.").stdout
      .starts_with(expected)
  })
}

test "a tile that takes too long is quartered for time" with scenarios {
  expected = """
    0.000000s dispatcher assigns 4x4 at (0, 0) to worker 1
    0.000084s dispatcher quarters 4x4 at (0, 0): it takes too long
    0.000084s dispatcher assigns 2x2 at (0, 0) to worker 1
    0.000128s collector accepts 2x2 at (0, 0)
    0.000128s dispatcher assigns 2x2 at (2, 0) to worker 1
    0.000132s collector accepts 2x2 at (2, 0)
    0.000132s dispatcher assigns 2x2 at (0, 2) to worker 1
    0.000136s collector accepts 2x2 at (0, 2)
    0.000136s dispatcher assigns 2x2 at (2, 2) to worker 1
    0.000180s collector accepts 2x2 at (2, 2)
    Green spaces, largest first
    area  x  y
       4  0  0
       4  2  2

    Patchwork
    width  height  x  y
        2       2  0  0
        2       2  2  0
        2       2  0  2
        2       2  2  2

    Summary
    green spaces: 2, with 8 of the map's 16 cells
    tiles accepted: 4, the last at 0.000180s
    tiles quartered: 0 for memory, 1 for time, 0 for silence
    results dropped: 0 late, 0 inside a larger tile, 0 repeated
    messages: 14 sent, 0 lost, 0 repeated, 0 stalled
    areas and connections match a single machine's

    """
  with_tool(() => {
    expect run_command(
      "measure --time 84us --trace --workers 1 {no_faults}",
      input: "pp..\npp..\n..ww\n..ww\n",
    ) == CommandResult { stdout: expected }
  })
}

test "the summary's totals are those of the trace" with scenarios {
  with_tool(() => {
    map = "pp.pp.p.p.ppp..p\n".repeat(16)
    printed = run_command(
      "measure --trace --memory 900 --time 1ms --loss 30 --stalls 30 --repeats 30",
      input: map,
    ).stdout
    memory = printed.count("it needs too much memory")
    time = printed.count("it takes too long")
    silence = printed.count("no answer came")
    [repeated, inside, late] = protocol.Overlap.all.map(
      overlap => printed.count(": {overlap.text}")
    ) else panic("three overlaps")
    expect [memory, time, silence, repeated, inside, late].all(count => count > 0)
    expect printed.contains("{memory} for memory, {time} for time, {silence} for silence")
    expect printed.contains("{late} late, {inside} inside a larger tile, {repeated} repeated")
  })
}

test "a raster's spaces are listed in meters, with their edges" with scenarios {
  expected = """
    Green spaces, largest first
    space  cells      m2       west       south       east       north  cut
        1      4  400.00  440750.00  3750150.00  440770.00  3750170.00   no
        2      3  300.00  440720.00  3750160.00  440740.00  3750180.00  yes
        3      1  100.00  440730.00  3750140.00  440740.00  3750150.00   no
        4      1  100.00  440770.00  3750140.00  440780.00  3750150.00  yes
        5      1  100.00  440750.00  3750130.00  440760.00  3750140.00   no

    Patchwork
    width  height  x  y
        7       6  0  0

    Summary
    green spaces: 5, with 10 of the map's 42 cells
    too small to list: 0, with 0 of the map's 42 cells
    cells with no data: 2
    tiles accepted: 1, the last at 0.000182s
    tiles quartered: 0 for memory, 0 for time, 0 for silence
    results dropped: 0 late, 0 inside a larger tile, 0 repeated
    messages: 3 sent, 0 lost, 0 repeated, 0 stalled
    areas and connections match a single machine's

    """
  with_tool(() => {
    expect run_command("measure district.asc --green 10,41-43 --workers 1 {no_faults}")
      == CommandResult { stdout: expected }
  })
}

test "a raster may give a cell's center, and halves are rounded away from zero" with scenarios {
  expected = """
    Green spaces, largest first
    space  cells    m2    west  south   east  north  cut
        1      2  0.13   -9.63   0.13  -9.38   0.63  yes
        2      1  0.06  -10.13   0.38  -9.88   0.63  yes

    Patchwork
    width  height  x  y
        4       3  0  0

    Summary
    green spaces: 2, with 3 of the map's 12 cells
    too small to list: 0, with 0 of the map's 12 cells
    cells with no data: 2
    tiles accepted: 1, the last at 0.000072s
    tiles quartered: 0 for memory, 0 for time, 0 for silence
    results dropped: 0 late, 0 inside a larger tile, 0 repeated
    messages: 3 sent, 0 lost, 0 repeated, 0 stalled
    areas and connections match a single machine's

    """
  map = "NCOLS 4\r\nNROWS 3\r\nXLLCENTER -1e+01\r\nYLLCENTER 0\r\nCELLSIZE 0.25\r\nnodata_value 0\r\n1 0 2\t-1 7\r\n7 2 7 0 7 7 7"
  with_tool(() => {
    expect run_command("measure --green 0-2 --workers 1 {no_faults}", input: map)
      == CommandResult { stdout: expected }
  })
}

test "the least area leaves out whole spaces, and not their pieces in small tiles" with scenarios {
  expected = """
    Green spaces, largest first
    space  cells      m2       west       south       east       north  cut
        1      4  400.00  440750.00  3750150.00  440770.00  3750170.00   no
        2      3  300.00  440720.00  3750160.00  440740.00  3750180.00  yes

    Patchwork
    width  height  x  y
        2       2  0  0
        2       2  2  0
        2       2  4  0
        1       2  6  0
        2       1  0  2
        2       1  2  2
        2       1  4  2
        1       1  6  2
        2       2  0  3
        2       2  2  3
        3       3  4  3
        2       1  0  5
        2       1  2  5

    Summary
    green spaces: 2, with 7 of the map's 42 cells
    too small to list: 3, with 3 of the map's 42 cells
    cells with no data: 2
    tiles accepted: 13, the last at 0.000341s
    tiles quartered: 4 for memory, 0 for time, 0 for silence
    results dropped: 0 late, 0 inside a larger tile, 0 repeated
    messages: 47 sent, 0 lost, 0 repeated, 0 stalled
    areas and connections match a single machine's

    """
  with_tool(() => {
    expect run_command(
      "measure --green 10,41-43 --min-area 300 --memory 70 --workers 1 {no_faults}",
      input: district,
    ) == CommandResult { stdout: expected }
  })
}

test "the least area is compared with the rounded area" with scenarios {
  expected = """
    Green spaces, largest first
    space  cells      m2   west  south   east  north  cut
        1      1  100.00   0.00  20.00  10.00  30.00  yes
        2      1  100.00  10.00  10.00  20.00  20.00   no

    Patchwork
    width  height  x  y
        3       3  0  0

    Summary
    green spaces: 2, with 2 of the map's 9 cells
    too small to list: 0, with 0 of the map's 9 cells
    cells with no data: 0
    tiles accepted: 1, the last at 0.000049s
    tiles quartered: 0 for memory, 0 for time, 0 for silence
    results dropped: 0 late, 0 inside a larger tile, 0 repeated
    messages: 3 sent, 0 lost, 0 repeated, 0 stalled
    areas and connections match a single machine's

    """
  map = "ncols 3\nnrows 3\nxllcorner 0\nyllcorner 0\ncellsize 9.999999999998\n1 2 2\n2 1 2\n2 2 2\n"
  with_tool(() => {
    expect run_command("measure --green 1 --min-area 100 --workers 1 {no_faults}", input: map)
      == CommandResult { stdout: expected }
  })
}
