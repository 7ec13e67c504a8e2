// The command that drives the simulation. No other module uses a port.
import cli
import file_details
import io
import ./audit
import ./city { City }
import ./label_raster
import ./land { Grid }
import ./listing { Listing }
import ./map_file { MapFile }
import ./options { CityOptions, Command, Measure, Misuse }
import ./outputs { Output }
import ./picture
import ./raster { Header }
import ./report { Tally }
import ./simulation { Outcome }
import ./single_machine { Answer }
import ./space_table

// The report says that it matches a single machine's answer. So it's only written once the audit
// has passed those same findings, against a flood fill of the map that was read.
claim before report.text(outcome, _, _) {
  any audit.agrees(grid, stitched, answer) returned true {
    stitched == outcome.findings.stitched
      and single_machine.measure(grid) returned answer
      and (land.parse(_) returned grid
        or any raster.parse(_, _) returned parsed { parsed.grid == grid })
  }
}

// Nothing is saved unless the map and the options have been accepted, the outputs' paths have been
// checked, and the audit has passed.
claim before io.save(_, _, _) {
  accept_map returned _ and check_outputs returned _ and audit.agrees returned true
}

const report_path: Path = "/dev/stdout"

// The order here decides which refusal comes first. The map's text is freed before the survey.
fn accept_map(options: Measure) -> (Grid, Header?) {
  map = MapFile.read(options.file?.path())
  if not map.is_raster { options.refuse_raster_options() }
  check_outputs(options.outputs(), map)
  map.parse(options.green)
}

fn check_outputs(wanted: [Output], map: MapFile) {
  // A raster's dead end is left for its save to report, so that the other files are still saved.
  // A symbol map has no other files, so there it fails a check below, with an io.Error.
  outputs = wanted.filter(output => not (map.is_raster and is_dead_end(output.path)))
  for index, output in outputs {
    if map.is_at(output.path) { fail Misuse.names_the_map(output.kind.option) }
    for earlier in outputs[..index] {
      if are_one_file(earlier.path, output.path) {
        fail Misuse.name_one_file(earlier.kind.option, output.kind.option)
      }
    }

    if replaces_report(output.path) { fail Misuse.names_the_report(output.kind.option) }
  }

  // An empty file has no map to lose.
  if io.stat(report_path) is some(stat) and stat.kind == :file and stat.size > 0 {
    if map.is_at(report_path) { fail Misuse.report_in_the_map }
  }
}

// `is_same_file` knows hard links, and `is_within` knows files that don't exist yet. A path that
// can't be followed names no file, and its save will say why.
fn are_one_file(a: Path, b: Path) -> Bool {
  {
    first = file_details.resolve_link(a)
    second = file_details.resolve_link(b)
    io.is_same_file(a, b) or (io.is_within(first, second) and io.is_within(second, first))
  } catch io.Error { reason: :missing | :not_folder | :invalid | :denied, .. } {
    false
  }
}

// Only a regular file can be replaced, and not a pipe, a terminal or /dev/null.
fn replaces_report(path: Path) -> Bool {
  io.stat(path)?.kind == :file and io.is_same_file(path, report_path) and not is_stream(path)
}

// A save replaces the file that a link leads to, but writes straight to a link such as /dev/stdout
// or /dev/fd/1. Those are the only links that `resolve_link` leaves as they are.
fn is_stream(path: Path) -> Bool {
  target = file_details.resolve_link(path) catch io.Error { reason: :denied, .. } { return false }
  io.stat_no_follow(target)?.kind == :link
}

// Whether the path can't be followed, as with a loop of links or a folder that's closed to us.
fn is_dead_end(path: Path) -> Bool {
  _ = io.stat(path) catch io.Error { reason: :invalid | :denied, .. } { return true }
  false
}

fn measure(options: Measure) -> u8 {
  // A print ends the program if its reader has gone, so only a trace may come before the files.
  claim before Console.print(_) {
    options.trace
      or io.save.calls.size
        == Int(options.picture is not none)
          + Int(options.csv is not none)
          + Int(options.labels is not none)
  }

  // Silence never quarters a small tile. Every decision is tallied, whether or not it's traced.
  claim before Tally.add(_, made) { not made.shreds(options.min_tile) }

  (grid, header) = accept_map(options) catch e {
    return match e {
      Misuse(misuse) => cli.report(cli.invalid("map-tiles", misuse.message()))
      raster.ParseError(reason) => io.report(2, "map-tiles: {reason}")
      land.ParseError(reason) => io.report(2, "map-tiles: {reason}")
      io.Error(reason) => io.report(2, "map-tiles: {reason}")
    }
  }

  var tally = Tally {}
  outcome = simulation.run(grid, options.setup(), (at, decision) => {
    tally.add(decision)
    if options.trace { Console.print(report.trace_line(at, decision)) }
  })

  answer = single_machine.measure(grid)
  listing =
    header.map(it => Listing.new(grid, answer, it.frame, options.min_area?.hundredths else 0))
  text = audited_report(grid, answer, outcome, tally, listing)

  var exit_code: u8 = 0
  if options.picture is some(out) {
    svg = picture.draw(grid, answer, outcome.findings.tiles, listing)
    save(out.path(), svg.text(), edit exit_code)
  }

  if header is some(heading) and listing is some(listed) {
    if options.csv is some(out) { save(out.path(), space_table.csv(listed), edit exit_code) }
    if options.labels is some(out) {
      save(out.path(), label_raster.text(heading, grid, answer, listed), edit exit_code)
    }
  }

  Console.print(text)
  exit_code
}

fn save(path: Path, contents: Str, edit exit_code: u8) {
  io.save(path, contents) catch e { exit_code = io.report(3, "map-tiles: {e}") }
}

fn audited_report(
  grid: Grid,
  answer: Answer,
  outcome: Outcome,
  tally: Tally,
  listing: Listing?,
) -> Text {
  if not audit.agrees(grid, outcome.findings.stitched, answer) {
    panic("the collector's green spaces differ from a single machine's")
  }

  report.text(outcome, tally, listing)
}

fn print_city(options: CityOptions) -> u8 {
  city = City.new(options.width, options.height, options.seed)
  if options.raster { Console.print(city.raster_header()) }
  for row in 0..options.height {
    Console.print(if options.raster { city.raster_line(row) } else { city.line(row) })
  }

  0
}

fn main() -> u8 {
  command = cli.read<Command>("map-tiles", reject_repeats: true) catch e { return cli.report(e) }
  match command {
    :measure(options) => measure(options)
    :city(options) => print_city(options)
  }
}
