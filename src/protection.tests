// Links and redirections need a real shell, so they're in test/keeps_the_map.sh,
// test/keeps_the_report.sh and test/output_paths.sh.
import server/scenarios { read_file, run_command, write_file }
import ./main { district, mark, output_options, park, refusal, survey_district, town, with_tool }

test "a symbol map isn't replaced by its picture, whether it's named or piped in" with scenarios {
  (arguments, input) = each(("park --picture ./park", ""), ("--picture park", park))
  with_tool(() => {
    expect run_command("measure {arguments}", input: input)
      == refusal("--picture names the map (see --help)")
    expect read_file("park") == park
  })
}

test "no output replaces the raster, and a refusal saves nothing" with scenarios {
  option = each(output_options)
  others = output_options.filter(other => other != option)
  files = others.map(other => "{other} {other[2..]}").join(" ")
  with_tool(() => {
    refused = refusal("{option} names the map (see --help)")
    expect run_command("{survey_district} {option} district.asc") == refused
    expect run_command("{survey_district} {files} {option} ./district.asc") == refused
    expect run_command("measure --green 10 {files} {option} district.asc", input: district)
      == refused
    expect run_command("measure --green 10 {files}", input: district + "1").exit_code == 2
    expect read_file("district.asc") == district
      and others.all(other => read_file("./{other[2..]}") is none)
  })
}

test "no output replaces a marked map that's piped in" with scenarios {
  option = each(output_options)
  marked = mark + town
  with_tool(() => {
    write_file("town.asc", marked)
    expect run_command("measure --green 10 {option} town.asc", input: marked)
      == refusal("{option} names the map (see --help)")
    expect read_file("town.asc") == marked
  })
}

test "two outputs that name one file are refused, whether or not it exists" with scenarios {
  with_tool(() => {
    for index, second in output_options {
      for first in output_options[..index] {
        for file in ["park", "new"] {
          expect run_command("{survey_district} {first} {file} {second} ./{file}")
            == refusal("{first} and {second} name the same file (see --help)")
        }
      }
    }

    expect read_file("park") == park and read_file("new") is none
    expect run_command("measure town.asc --green 10 --csv spaces --labels ./spaces")
      == refusal("--csv and --labels name the same file (see --help)")
  })
}
