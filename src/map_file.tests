import server/scenarios { CommandResult, read_file, run_command, write_file }
import ./main {
  mark, no_faults, output_options, refusal, survey_town, tiny, town, town_report, with_tool,
}
import ./samples { Patchy, raster_text }

test "a map that can't be read is refused" with scenarios {
  with_tool(() => {
    expect run_command("measure nowhere") == refusal("\"nowhere\": no such file or folder")
    expect run_command("measure", input: "") == refusal("the map has no cells on its first line")
    expect run_command("measure", input: "pp\np")
      == refusal("line 2 is 1 wide, but line 1 is 2 wide")
    expect run_command("measure", input: "px")
      == refusal("line 1, column 2: expected one of p w # . ~")
  })
}

test "a bad raster is refused, and so is one with no green list" with scenarios {
  with_tool(() => {
    expect run_command("measure --trace", input: tiny)
      == refusal("a raster needs --green, to say which of its classes are green (see --help)")
    expect run_command("measure --green 1", input: tiny.replace("10", "0.000083333333")) == refusal(
      "line 5: expected a cell size of at least 0.01 meters, so reproject a map that's in degrees"
    )
    expect run_command("measure --green 1", input: tiny.replace("2 1\n", "2 1.5\n"))
      == refusal("line 7: expected a whole number of up to ten digits")
    expect run_command("measure --green 1", input: tiny + "1")
      == refusal("ncols times nrows is 4, but the number of classes is 5")
  })
}

test "a raster's byte order mark is skipped, and isn't copied to the labels" with scenarios {
  marked = mark + town.replace("\n", "\r\n")
  with_tool(() => {
    write_file("town.asc", marked)
    expect run_command("{survey_town} --labels spaces.asc") == CommandResult { stdout: town_report }
    expect read_file("spaces.asc") is some(labels) and labels.starts_with("ncols 3\n")
  })
}

test "a symbol map's byte order mark is skipped, but not one on a later line" with scenarios {
  expected = """
    Green spaces, largest first
    area  x  y
       2  0  0
       1  2  1

    Patchwork
    width  height  x  y
        3       2  0  0

    Summary
    green spaces: 2, with 3 of the map's 6 cells
    tiles accepted: 1, the last at 0.000046s
    tiles quartered: 0 for memory, 0 for time, 0 for silence
    results dropped: 0 late, 0 inside a larger tile, 0 repeated
    messages: 3 sent, 0 lost, 0 repeated, 0 stalled
    areas and connections match a single machine's

    """
  with_tool(() => {
    expect run_command("measure --workers 1 {no_faults}", input: "{mark}pw.\n#.p\n")
      == CommandResult { stdout: expected }
    expect run_command("measure", input: "{mark}pp\n{mark}p.\n")
      == refusal("line 2, column 1: expected one of p w # . ~")
  })
}

// Returns all that a survey prints and saves. `source` is "map", or empty to pipe the map in.
fn effects_of(map: Str, source: Str, options: Str) -> (CommandResult, List<Text?>) {
  write_file("map", map)
  for output in output_options { write_file("./{output[2..]}", "unsaved") }
  ran = run_command("measure {source} {options}", input: if source == "" { map } else { "" })
  expect read_file("map") == map
  (ran, output_options.map(output => read_file("./{output[2..]}")))
}

// A drawing as each kind of map, with the options that save its files other than the picture.
fn each_kind_of(map: Patchy) -> (Text, Text) {
  if each(false, true) {
    (raster_text(map.drawing()), "--green 1 --csv csv --labels labels")
  } else {
    (map.drawing().replace("?", "~"), "")
  }
}

test "a mark at the start changes no report, file or refusal" (map: Patchy, cut: u16)
    with scenarios {
  (whole, options) = each_kind_of(map)
  source = each("map", "")
  with_tool(() => {
    for (text, picture) in [
      (whole[..], "picture"),
      (whole[..], "map"),
      (whole[..Int(cut) % whole.size], "picture"),
    ] {
      expect effects_of(mark + text, source, "{options} --picture {picture}")
        == effects_of(text, source, "{options} --picture {picture}")
    }
  })
}

test "a mark anywhere else is refused" (map: Patchy, place: u16) with scenarios {
  (text, options) = each_kind_of(map)
  at = 1 + Int(place) % text.size
  misplaced = "{text[..at]}{mark}{text[at..]}"
  with_tool(() => {
    for input in [misplaced, mark + misplaced, mark + mark + text] {
      ran = run_command("measure {options}", input: input)
      expect ran.exit_code == 2 and ran.stdout == ""
    }
  })
}
