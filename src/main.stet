// The command that drives the simulation. Only this module prints.
import cli
import io
import ./audit
import ./city { City }
import ./land { Grid }
import ./map_file { MapFile }
import ./options { CityOptions, Command, Measure, Misuse }
import ./protection
import ./raster { Header }
import ./report { Tally }
import ./single_machine
import ./survey { Survey }

// The report says that it matches a single machine's answer. So it's only written once the audit
// has passed those same findings, against a flood fill of the map that was read.
claim before report.text(outcome, _, _) {
  any audit.agrees(grid, stitched, answer) returned true {
    stitched == outcome.findings.stitched
      and single_machine.measure(grid) returned answer
      and (land.parse(_) returned grid
        or any raster.parse(_, _) returned parsed { parsed.grid == grid })
  }
}

// Nothing is saved unless the map and the options have been accepted, the outputs' paths have been
// checked, and the audit has passed.
claim before io.save(_, _, _) {
  accept_map returned _
    and protection.check_outputs returned _
    and protection.check_report returned _
    and audit.agrees returned true
}

// The order here decides which refusal comes first. The map's text is freed before the survey.
fn accept_map(options: Measure) -> (Grid, Header?) {
  map = MapFile.read(options.file?.path())
  if not map.is_raster { options.refuse_raster_options() }
  protection.check_outputs(options.outputs(), map)
  protection.check_report(map)
  map.parse(options.green)
}

fn measure(options: Measure) -> u8 {
  // A print ends the program if its reader has gone, so only a trace may come before the files.
  claim before Console.print(_) {
    options.trace
      or io.save.calls.size
        == Int(options.picture is not none)
          + Int(options.csv is not none)
          + Int(options.labels is not none)
  }

  // Silence never quarters a small tile. Every decision is tallied, whether or not it's traced.
  claim before Tally.add(_, made) { not made.shreds(options.min_tile) }

  (grid, header) = accept_map(options) catch e {
    return match e {
      Misuse(misuse) => cli.report(cli.invalid("map-tiles", misuse.message()))
      raster.ParseError(reason) => io.report(2, "map-tiles: {reason}")
      land.ParseError(reason) => io.report(2, "map-tiles: {reason}")
      io.Error(reason) => io.report(2, "map-tiles: {reason}")
    }
  }

  survey = Survey.run(grid, header, options, (at, decision) => {
    if options.trace { Console.print(report.trace_line(at, decision)) }
  })

  // A file that can't be saved doesn't cost the others, or the report.
  var exit_code: u8 = 0
  for output in options.outputs() {
    output.save(survey) catch e { exit_code = io.report(3, "map-tiles: {e}") }
  }

  Console.print(survey.report)
  exit_code
}

fn print_city(options: CityOptions) -> u8 {
  city = City.new(options.width, options.height, options.seed)
  if options.raster { Console.print(city.raster_header()) }
  for row in 0..options.height {
    Console.print(if options.raster { city.raster_line(row) } else { city.line(row) })
  }

  0
}

fn main() -> u8 {
  command = cli.read<Command>("map-tiles", reject_repeats: true) catch e { return cli.report(e) }
  match command {
    :measure(options) => measure(options)
    :city(options) => print_city(options)
  }
}
