import server/scenarios { CommandResult, read_file, run_command }
import ./main { no_faults, output_options, survey_district, survey_town, town_report, with_tool }

const district_csv = """
  space,cells,m2,west,south,east,north,cut
  1,4,400.00,440750.00,3750150.00,440770.00,3750170.00,no
  2,3,300.00,440720.00,3750160.00,440740.00,3750180.00,yes
  3,1,100.00,440730.00,3750140.00,440740.00,3750150.00,no
  4,1,100.00,440770.00,3750140.00,440780.00,3750150.00,yes
  5,1,100.00,440750.00,3750130.00,440760.00,3750140.00,no

  """

const district_labels = """
  ncols        7
  nrows        6
  xllcorner    440720.000000000000
  yllcorner    3750120.000000000000
  cellsize     10.000000000000
  NODATA_value -1
  2 2 0 0 0 0 -1
  2 0 0 1 1 0 0
  0 0 0 1 1 0 0
  0 3 0 0 0 4 0
  0 0 0 5 0 -1 0
  0 0 0 0 0 0 0

  """

test "saves a symbol map's picture, and prints the report even if it can't" with scenarios {
  with_tool(() => {
    expect run_command("measure park --picture park.svg").exit_code == 0
    expect read_file("park.svg") is some(svg) and svg.starts_with("<svg")
    unsaved = run_command("measure park --picture nowhere/park.svg")
    expect unsaved.exit_code == 3 and unsaved.stdout == run_command("measure park").stdout
  })
}

test "a raster's picture counts only the listed spaces" with scenarios {
  with_tool(() => {
    expect run_command(
      "measure district.asc --green 10,41-43 --min-area 300 --picture svg"
    ).exit_code == 0
    expect read_file("svg") is some(svg) and svg.contains("<title>2 green spaces in ")
  })
}

test "saves the table as CSV, and prints the same report" with scenarios {
  with_tool(() => {
    expect run_command("{survey_district} --csv spaces.csv") == run_command(survey_district)
    expect read_file("spaces.csv") == district_csv
  })
}

test "saves each cell's listed space as a raster" with scenarios {
  with_tool(() => {
    expect run_command("{survey_district} --csv spaces.csv --labels spaces.asc")
      == run_command(survey_district)
    expect read_file("spaces.asc") == district_labels and read_file("spaces.csv") == district_csv
    expect run_command("{survey_district} --min-area 100.01 --labels spaces.asc").exit_code == 0
    expect read_file("spaces.asc")
      == district_labels.replace("0 3 0 0 0 4 0\n0 0 0 5", "0 0 0 0 0 0 0\n0 0 0 0")
  })
}

test "if one file can't be saved, the others are, and the report is printed" with scenarios {
  option = each(output_options)
  others = output_options.filter(other => other != option)
  files = others.map(other => "{other} {other[2..]}").join(" ")
  with_tool(() => {
    ran = run_command("{survey_district} {files} {option} nowhere/file")
    expect ran.exit_code == 3 and ran.stdout == run_command(survey_district).stdout
    expect ran.stderr == "map-tiles: \"nowhere/file\": no such file or folder\n"
    expect others.all(other => read_file("./{other[2..]}") is not none)
  })
}

test "labels that are saved after a failed CSV can be surveyed in turn" with scenarios {
  expected = """
    Green spaces, largest first
    space  cells      m2    west   south    east   north  cut
        1      1  100.00  520.00  200.00  530.00  210.00  yes

    Patchwork
    width  height  x  y
        3       2  0  0

    Summary
    green spaces: 1, with 1 of the map's 6 cells
    too small to list: 0, with 0 of the map's 6 cells
    cells with no data: 1
    tiles accepted: 1, the last at 0.000026s
    tiles quartered: 0 for memory, 0 for time, 0 for silence
    results dropped: 0 late, 0 inside a larger tile, 0 repeated
    messages: 3 sent, 0 lost, 0 repeated, 0 stalled
    areas and connections match a single machine's

    """
  with_tool(() => {
    ran = run_command("{survey_town} --csv nowhere/spaces.csv --labels spaces.asc")
    expect ran.exit_code == 3 and ran.stdout == town_report and ran.stderr.contains("nowhere")
    expect run_command("measure spaces.asc --green 2 --workers 1 {no_faults}")
      == CommandResult { stdout: expected }
  })
}
