// The maps and helpers for running the real main on a simulated machine. Most of the tests that use
// them are beside the module that they're about.
import server/scenarios { CommandResult, read_file, run_command, write_file }

// README.md's symbol map.
pub const park = "pp..\npw.#\n..pp\n~.pp\n.ppp\n"

// Its sides are odd and unequal, so its quarters all differ in size.
pub const meadow = "pp..w.p\np.#.ww.\n..pp.~p\n"

// README.md's raster.
pub const town = """
  ncols 3
  nrows 2
  xllcorner 500
  yllcorner 200
  cellsize 10
  NODATA_value -9
  10 10 50
  -9 50 41

  """

// A raster as a GIS writes one, with spaces that are cut and spaces that aren't.
pub const district = """
  ncols        7
  nrows        6
  xllcorner    440720.000000000000
  yllcorner    3750120.000000000000
  cellsize     10.000000000000
  NODATA_value -9999
   10 10 50 50 50 50 -9999
   10 50 50 41 42 50 50
   50 50 50 43 10 50 50
   50 41 44 50 50 10 50
   50 50 50 10 50 -9999 50
   50 40 50 50 50 50 50

  """

pub const tiny = "ncols 2\nnrows 2\nxllcorner 0\nyllcorner 0\ncellsize 10\n1 2\n2 1\n"

pub const output_options: List<Text> = ["--picture", "--csv", "--labels"]
pub const mark = "\u{feff}"
pub const no_faults = "--loss 0 --repeats 0 --stalls 0 --delay 0s"
pub const survey_district = "measure district.asc --green 10,41-43"
pub const survey_town = "measure town.asc --green 10,41 --workers 1 {no_faults}"

pub const town_report = """
  Green spaces, largest first
  space  cells      m2    west   south    east   north  cut
      1      2  200.00  500.00  210.00  520.00  220.00  yes
      2      1  100.00  520.00  200.00  530.00  210.00  yes

  Patchwork
  width  height  x  y
      3       2  0  0

  Summary
  green spaces: 2, with 3 of the map's 6 cells
  too small to list: 0, with 0 of the map's 6 cells
  cells with no data: 1
  tiles accepted: 1, the last at 0.000046s
  tiles quartered: 0 for memory, 0 for time, 0 for silence
  results dropped: 0 late, 0 inside a larger tile, 0 repeated
  messages: 3 sent, 0 lost, 0 repeated, 0 stalled
  areas and connections match a single machine's

  """

// A scene that needs another file writes it with `write_file`.
pub fn with_tool(scene: fn()) {
  scenarios.run(
    main,
    autostart: false,
    files: [("park", park), ("town.asc", town), ("district.asc", district)],
    scene,
  )
}

pub fn refusal(message: Str) -> CommandResult {
  CommandResult { exit_code: 2, stderr: "map-tiles: {message}\n" }
}

test "README.md's first example runs as shown" with scenarios {
  expected = """
    Green spaces, largest first
    space  cells      m2    west   south    east   north  cut
        1      2  200.00  500.00  210.00  520.00  220.00  yes
        2      1  100.00  520.00  200.00  530.00  210.00  yes

    Patchwork
    width  height  x  y
        3       2  0  0

    Summary
    green spaces: 2, with 3 of the map's 6 cells
    too small to list: 0, with 0 of the map's 6 cells
    cells with no data: 1
    tiles accepted: 1, the last at 0.025215s
    tiles quartered: 0 for memory, 0 for time, 0 for silence
    results dropped: 0 late, 0 inside a larger tile, 0 repeated
    messages: 3 sent, 0 lost, 0 repeated, 0 stalled
    areas and connections match a single machine's

    """
  csv = """
    space,cells,m2,west,south,east,north,cut
    1,2,200.00,500.00,210.00,520.00,220.00,yes
    2,1,100.00,520.00,200.00,530.00,210.00,yes

    """
  with_tool(() => {
    expect run_command("measure town.asc --green 10,41-43 --csv spaces.csv")
      == CommandResult { stdout: expected }
    expect read_file("spaces.csv") == csv
  })
}

test "the default faults and seed give README.md's symbol map's run, and another seed doesn't"
    with scenarios {
  ending = """
    tiles accepted: 4, the last at 0.189746s
    tiles quartered: 1 for memory, 0 for time, 0 for silence
    results dropped: 0 late, 0 inside a larger tile, 0 repeated
    messages: 18 sent, 2 lost, 0 repeated, 0 stalled
    """
  with_tool(() => {
    expect run_command("measure park --memory 70").stdout.contains(ending)
    expect not run_command("measure park --memory 70 --seed 2").stdout.contains(ending)
  })
}

test "of several mistakes, the same one is always refused first" with scenarios {
  with_tool(() => {
    write_file("bad.txt", "px")
    write_file("bad.asc", "ncols 0")
    for (arguments, first) in [
      ("bad.txt --picture bad.txt --labels a --csv b --min-area 0 --green 1", "--green is only"),
      ("bad.txt --picture bad.txt --labels a --csv b --min-area 0", "--min-area is only"),
      ("bad.txt --picture bad.txt --labels a --csv b", "--csv is only"),
      ("bad.txt --picture bad.txt --labels a", "--labels is only"),
      ("bad.txt --picture bad.txt", "--picture names the map"),
      ("bad.asc --csv bad.asc --picture bad.asc", "--picture names the map"),
      ("bad.asc --labels bad.asc --csv a --picture a", "--picture and --csv name the same"),
      ("bad.asc --labels bad.asc", "--labels names the map"),
      ("bad.asc", "a raster needs --green"),
    ] {
      expect run_command("measure {arguments}").stderr.starts_with("map-tiles: {first}")
    }
  })
}
