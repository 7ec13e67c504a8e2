// The command that drives the simulation. No other module uses a port.
import cli
import file_details
import io
import ./allowance { Allowance, Memory, Time }
import ./audit
import ./city { City }
import ./classes { GreenList }
import ./cluster { WorkerCount }
import ./frame { LeastArea }
import ./label_raster
import ./land { Grid, Side }
import ./listing { Listing }
import ./network { Delay, Faults, Loss, Percent }
import ./picture
import ./raster { Header }
import ./report { Tally }
import ./simulation { Outcome, Setup }
import ./single_machine { Answer }
import ./space_table
import ./tiles { MinTile }

// The report says that it matches a single machine's answer. So it's only written once the audit
// has passed those same findings, against a flood fill of the map that was read.
claim before report.text(outcome, _, _) {
  any audit.agrees(grid, stitched, answer) returned true {
    stitched == outcome.findings.stitched
      and single_machine.measure(grid) returned answer
      and (land.parse(_) returned grid
        or any raster.parse(_, _) returned parsed { parsed.grid == grid })
  }
}

// Nothing is saved unless the map and the options have been accepted, the outputs' paths have been
// checked, and the audit has passed.
claim before io.save(_, _, _) {
  Measure.read_map returned _ and Measure.check_outputs returned _ and audit.agrees returned true
}

// Measures a map's connected green spaces with simulated workers on a faulty network.
type Command =
  | measure(Measure)   // survey a map, from FILE or standard input
  | city(CityOptions)  // print a made-up map to survey

data Measure {
  file: cli.File?,
  green: GreenList?,         // a raster's green classes, such as 10,41-43
  min_area: LeastArea?,      // the least area that a raster lists, which is 0 by default
  workers: WorkerCount = 8,  // how many workers there are
  memory: Memory = 9000,     // each worker's memory for one tile
  time: Time = 25ms,         // each worker's time for one tile
  min_tile: MinTile = 1,     // don't quarter a tile of up to N by N cells for silence
  loss: Loss = 10,           // the share of messages that are lost
  repeats: Percent = 5,      // the share of messages that arrive twice
  stalls: Percent = 5,       // the share of the time that each route is stalled
  delay: Delay = 20ms,       // the longest that a message travels
  seed: Int = 1,             // chooses the network's faults
  trace: Bool,               // print each decision as it's made
  picture: cli.File?,        // draw the spaces and the patchwork as an SVG
  csv: cli.File?,            // save a raster's table of spaces
  labels: cli.File?,         // save a raster that has each cell's space
}

data CityOptions {
  width: Side = 768,   // in cells
  height: Side = 512,  // in cells
  seed: Int = 1,       // chooses the city
  raster: Bool,        // print an Esri ASCII raster, with classes 1 to 5 for p w # . ~
}

Command is cli.Cli
CityOptions is cli.Cli

Measure is cli.Cli {
  file as "FILE",
  green as "--green LIST",
  min_area as "--min-area M2",
  memory as "--memory BYTES",
  loss as "--loss PERCENT",
  repeats as "--repeats PERCENT",
  stalls as "--stalls PERCENT"
}

fn Measure.setup(self) -> Setup {
  Setup {
    workers: @workers,
    allowance: Allowance { memory: @memory, time: @time },
    faults: Faults { loss: @loss, repeats: @repeats, stalls: @stalls, delay: @delay },
    seed: @seed,
    min_tile: @min_tile,
  }
}

const report_path: Path = "/dev/stdout"

// A file to save, and the option that names it.
type Output { option: LogLine, path: Path }

fn Measure.outputs(self) -> List<Output> {
  var outputs = List<Output>()
  if @picture is some(out) {
    outputs.push(Output { option: "--picture", path: out.path() })
  }

  if @csv is some(out) { outputs.push(Output { option: "--csv", path: out.path() }) }
  if @labels is some(out) {
    outputs.push(Output { option: "--labels", path: out.path() })
  }

  outputs
}

// The options don't go with each other, or with the map.
type Misuse =
  | names_the_map(option: LogLine)
  | names_the_report(option: LogLine)
  | name_one_file(first: LogLine, second: LogLine)
  | report_in_the_map
  | no_green_list
  | raster_only(option: LogLine)

fn Misuse.message(self) -> LogLine {
  match self {
    :names_the_map(option) => "{option} names the map"
    :names_the_report(option) => "{option} names the file that the report goes to"
    :name_one_file(first, second) => "{first} and {second} name the same file"
    :report_in_the_map => "the report would be written into the map"
    :no_green_list => "a raster needs --green, to say which of its classes are green"
    :raster_only(option) => "{option} is only for a raster, whose first word is ncols"
  }
}

const byte_order_mark = "\u{feff}"

// Only a raster has a header.
fn Measure.read_map(self) -> (Grid, Header?) {
  contents = io.reader_or_stdin(@file?.path()).read_all()
  text = contents.strip_prefix(byte_order_mark) else contents[..]
  if raster.is_raster(text) {
    // A dead end is left for its save to report, so that the other files are still saved.
    @check_outputs(@outputs().filter(output => not is_dead_end(output.path)), contents)
    parsed = raster.parse(text, @green else fail Misuse.no_green_list)
    return (parsed.grid, parsed.header)
  }

  if @green is not none { fail Misuse.raster_only("--green") }
  if @min_area is not none { fail Misuse.raster_only("--min-area") }
  if @csv is not none { fail Misuse.raster_only("--csv") }
  if @labels is not none { fail Misuse.raster_only("--labels") }
  @check_outputs(@outputs(), contents)
  (land.parse(text), none)
}

fn Measure.check_outputs(self, outputs: [Output], contents: [u8]) {
  for index, output in outputs {
    if @holds_map(output.path, contents) { fail Misuse.names_the_map(output.option) }
    for earlier in outputs[..index] {
      if are_one_file(earlier.path, output.path) {
        fail Misuse.name_one_file(earlier.option, output.option)
      }
    }

    if replaces_report(output.path) { fail Misuse.names_the_report(output.option) }
  }

  // An empty file has no map to lose.
  if io.stat(report_path) is some(stat) and stat.kind == :file and stat.size > 0 {
    if @holds_map(report_path, contents) { fail Misuse.report_in_the_map }
  }
}

// A map that's piped in has no name to compare, so its file is also known by what it holds. That
// includes any byte order mark.
fn Measure.holds_map(self, path: Path, contents: [u8]) -> Bool {
  if @file is some(map) and io.is_same_file(map.path(), path) { return true }
  stat = io.stat(path) else return false
  stat.kind == :file and stat.size == contents.size and io.read(path) == contents
}

// `is_same_file` knows hard links, and `is_within` knows files that don't exist yet. A path that
// can't be followed names no file, and its save will say why.
fn are_one_file(a: Path, b: Path) -> Bool {
  {
    first = file_details.resolve_link(a)
    second = file_details.resolve_link(b)
    io.is_same_file(a, b) or (io.is_within(first, second) and io.is_within(second, first))
  } catch io.Error { reason: :missing | :not_folder | :invalid | :denied, .. } {
    false
  }
}

// Only a regular file can be replaced, and not a pipe, a terminal or /dev/null.
fn replaces_report(path: Path) -> Bool {
  io.stat(path)?.kind == :file and io.is_same_file(path, report_path) and not is_stream(path)
}

// A save replaces the file that a link leads to, but writes straight to a link such as /dev/stdout
// or /dev/fd/1. Those are the only links that `resolve_link` leaves as they are.
fn is_stream(path: Path) -> Bool {
  target = file_details.resolve_link(path) catch io.Error { reason: :denied, .. } { return false }
  io.stat_no_follow(target)?.kind == :link
}

// Whether the path can't be followed, as with a loop of links or a folder that's closed to us.
fn is_dead_end(path: Path) -> Bool {
  _ = io.stat(path) catch io.Error { reason: :invalid | :denied, .. } { return true }
  false
}

fn measure(options: Measure) -> u8 {
  // A print ends the program if its reader has gone, so only a trace may come before the files.
  claim before Console.print(_) {
    options.trace
      or io.save.calls.size
        == Int(options.picture is not none)
          + Int(options.csv is not none)
          + Int(options.labels is not none)
  }

  // Silence never quarters a small tile. Every decision is tallied, whether or not it's traced.
  claim before Tally.add(_, made) { not made.shreds(options.min_tile) }

  (grid, header) = options.read_map() catch e {
    return match e {
      Misuse(misuse) => cli.report(cli.invalid("map-tiles", misuse.message()))
      raster.ParseError(reason) => io.report(2, "map-tiles: {reason}")
      land.ParseError(reason) => io.report(2, "map-tiles: {reason}")
      io.Error(reason) => io.report(2, "map-tiles: {reason}")
    }
  }

  var tally = Tally {}
  outcome = simulation.run(grid, options.setup(), (at, decision) => {
    tally.add(decision)
    if options.trace { Console.print(report.trace_line(at, decision)) }
  })

  answer = single_machine.measure(grid)
  listing =
    header.map(it => Listing.new(grid, answer, it.frame, options.min_area?.hundredths else 0))
  text = audited_report(grid, answer, outcome, tally, listing)

  var exit_code: u8 = 0
  if options.picture is some(out) {
    svg = picture.draw(grid, answer, outcome.findings.tiles, listing)
    save(out.path(), svg.text(), edit exit_code)
  }

  if header is some(heading) and listing is some(listed) {
    if options.csv is some(out) { save(out.path(), space_table.csv(listed), edit exit_code) }
    if options.labels is some(out) {
      save(out.path(), label_raster.text(heading, grid, answer, listed), edit exit_code)
    }
  }

  Console.print(text)
  exit_code
}

fn save(path: Path, contents: Str, edit exit_code: u8) {
  io.save(path, contents) catch e { exit_code = io.report(3, "map-tiles: {e}") }
}

fn audited_report(
  grid: Grid,
  answer: Answer,
  outcome: Outcome,
  tally: Tally,
  listing: Listing?,
) -> Text {
  if not audit.agrees(grid, outcome.findings.stitched, answer) {
    panic("the collector's green spaces differ from a single machine's")
  }

  report.text(outcome, tally, listing)
}

fn print_city(options: CityOptions) -> u8 {
  city = City.new(options.width, options.height, options.seed)
  if options.raster { Console.print(city.raster_header()) }
  for row in 0..options.height {
    Console.print(if options.raster { city.raster_line(row) } else { city.line(row) })
  }

  0
}

fn main() -> u8 {
  command = cli.read<Command>("map-tiles", reject_repeats: true) catch e { return cli.report(e) }
  match command {
    :measure(options) => measure(options)
    :city(options) => print_city(options)
  }
}
