// The command that drives the simulation. Only this module prints or saves.
import cli
import io
import ./audit
import ./city { City }
import ./label_raster
import ./land { Grid }
import ./listing { Listing }
import ./map_file { MapFile }
import ./options { CityOptions, Command, Measure, Misuse }
import ./picture
import ./protection
import ./raster { Header }
import ./report { Tally }
import ./simulation { Outcome }
import ./single_machine { Answer }
import ./space_table

// The report says that it matches a single machine's answer. So it's only written once the audit
// has passed those same findings, against a flood fill of the map that was read.
claim before report.text(outcome, _, _) {
  any audit.agrees(grid, stitched, answer) returned true {
    stitched == outcome.findings.stitched
      and single_machine.measure(grid) returned answer
      and (land.parse(_) returned grid
        or any raster.parse(_, _) returned parsed { parsed.grid == grid })
  }
}

// Nothing is saved unless the map and the options have been accepted, the outputs' paths have been
// checked, and the audit has passed.
claim before io.save(_, _, _) {
  accept_map returned _
    and protection.check_outputs returned _
    and protection.check_report returned _
    and audit.agrees returned true
}

// The order here decides which refusal comes first. The map's text is freed before the survey.
fn accept_map(options: Measure) -> (Grid, Header?) {
  map = MapFile.read(options.file?.path())
  if not map.is_raster { options.refuse_raster_options() }
  protection.check_outputs(options.outputs(), map)
  protection.check_report(map)
  map.parse(options.green)
}

fn measure(options: Measure) -> u8 {
  // A print ends the program if its reader has gone, so only a trace may come before the files.
  claim before Console.print(_) {
    options.trace
      or io.save.calls.size
        == Int(options.picture is not none)
          + Int(options.csv is not none)
          + Int(options.labels is not none)
  }

  // Silence never quarters a small tile. Every decision is tallied, whether or not it's traced.
  claim before Tally.add(_, made) { not made.shreds(options.min_tile) }

  (grid, header) = accept_map(options) catch e {
    return match e {
      Misuse(misuse) => cli.report(cli.invalid("map-tiles", misuse.message()))
      raster.ParseError(reason) => io.report(2, "map-tiles: {reason}")
      land.ParseError(reason) => io.report(2, "map-tiles: {reason}")
      io.Error(reason) => io.report(2, "map-tiles: {reason}")
    }
  }

  var tally = Tally {}
  outcome = simulation.run(grid, options.setup(), (at, decision) => {
    tally.add(decision)
    if options.trace { Console.print(report.trace_line(at, decision)) }
  })

  answer = single_machine.measure(grid)
  listing = header.map(it => Listing.new(grid, answer, it, options.min_area?.hundredths else 0))
  text = audited_report(grid, answer, outcome, tally, listing)

  var exit_code: u8 = 0
  if options.picture is some(out) {
    svg = picture.draw(grid, answer, outcome.findings.tiles, listing)
    save(out.path(), svg.text(), edit exit_code)
  }

  if listing is some(listed) {
    if options.csv is some(out) { save(out.path(), space_table.csv(listed), edit exit_code) }
    if options.labels is some(out) {
      save(out.path(), label_raster.text(grid, answer, listed), edit exit_code)
    }
  }

  Console.print(text)
  exit_code
}

fn save(path: Path, contents: Str, edit exit_code: u8) {
  io.save(path, contents) catch e { exit_code = io.report(3, "map-tiles: {e}") }
}

fn audited_report(
  grid: Grid,
  answer: Answer,
  outcome: Outcome,
  tally: Tally,
  listing: Listing?,
) -> Text {
  if not audit.agrees(grid, outcome.findings.stitched, answer) {
    panic("the collector's green spaces differ from a single machine's")
  }

  report.text(outcome, tally, listing)
}

fn print_city(options: CityOptions) -> u8 {
  city = City.new(options.width, options.height, options.seed)
  if options.raster { Console.print(city.raster_header()) }
  for row in 0..options.height {
    Console.print(if options.raster { city.raster_line(row) } else { city.line(row) })
  }

  0
}

fn main() -> u8 {
  command = cli.read<Command>("map-tiles", reject_repeats: true) catch e { return cli.report(e) }
  match command {
    :measure(options) => measure(options)
    :city(options) => print_city(options)
  }
}
