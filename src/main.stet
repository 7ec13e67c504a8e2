// The command that drives the simulation. No other module uses a port.
import cli
import io
import markup
import ./allowance { Allowance, Memory, Time }
import ./audit
import ./city { City }
import ./classes { GreenList }
import ./cluster { WorkerCount }
import ./land { Grid, Side }
import ./listing { Listing }
import ./network { Delay, Faults, Loss, Percent }
import ./picture
import ./raster { Header }
import ./report { Tally }
import ./simulation { Outcome, Setup }
import ./single_machine { Answer }

// The report says that it matches a single machine's answer. So it's only written once the audit
// has passed those same findings, against a flood fill of the map that was read.
claim before report.text(outcome, _, _) {
  any audit.agrees(grid, stitched, answer) returned true {
    stitched == outcome.findings.stitched
      and single_machine.measure(grid) returned answer
      and (land.parse(_) returned grid
        or any raster.parse(_, _) returned parsed { parsed.grid == grid })
  }
}

// Measures a map's connected green spaces with simulated workers on a faulty network.
type Command =
  | measure(Measure)   // survey a map, from FILE or standard input
  | city(CityOptions)  // print a made-up map to survey

data Measure {
  file: cli.File?,
  green: GreenList?,         // a raster's green classes, such as 10,41-43
  min_area: Area?,           // the least area that a raster lists, which is 0 by default
  workers: WorkerCount = 8,  // how many workers there are
  memory: Memory = 9000,     // each worker's memory for one tile
  time: Time = 25ms,         // each worker's time for one tile
  loss: Loss = 10,           // the share of messages that are lost
  repeats: Percent = 5,      // the share of messages that arrive twice
  stalls: Percent = 5,       // the share of the time that each route is stalled
  delay: Delay = 20ms,       // the longest that a message travels
  seed: Int = 1,             // chooses the network's faults
  trace: Bool,               // print each decision as it's made
  picture: cli.File?,        // draw the spaces and the patchwork as an SVG
}

type Area = Decimal(2) where it >= 0, "must be 0 or more"

data CityOptions {
  width: Side = 768,   // in cells
  height: Side = 512,  // in cells
  seed: Int = 1,       // chooses the city
}

Command is cli.Cli
CityOptions is cli.Cli

Measure is cli.Cli {
  file as "FILE",
  green as "--green LIST",
  min_area as "--min-area M2",
  memory as "--memory BYTES",
  loss as "--loss PERCENT",
  repeats as "--repeats PERCENT",
  stalls as "--stalls PERCENT"
}

fn Measure.setup(self) -> Setup {
  Setup {
    workers: @workers,
    allowance: Allowance { memory: @memory, time: @time },
    faults: Faults { loss: @loss, repeats: @repeats, stalls: @stalls, delay: @delay },
    seed: @seed,
  }
}

// The options don't go with each other, or with the map.
type Misuse = picture_is_map | no_green_list | raster_only(option: LogLine)

fn Misuse.message(self) -> LogLine {
  match self {
    :picture_is_map => "--picture names the map"
    :no_green_list => "a raster needs --green, to say which of its classes are green"
    :raster_only(option) => "{option} is only for a raster, whose first word is ncols"
  }
}

// Only a raster has a header.
fn Measure.read_map(self) -> (Grid, Header?) {
  text = io.reader_or_stdin(@file?.path()).read_all()
  if @would_replace_map(text) { fail Misuse.picture_is_map }
  if raster.is_raster(text) {
    parsed = raster.parse(text, @green else fail Misuse.no_green_list)
    return (parsed.grid, parsed.header)
  }

  if @green is not none { fail Misuse.raster_only("--green") }
  if @min_area is not none { fail Misuse.raster_only("--min-area") }
  (land.parse(text), none)
}

// A map that's piped in has no name to compare, so its file is also known by what it holds.
fn Measure.would_replace_map(self, text: [u8]) -> Bool {
  out = @picture else return false
  if @file is some(map) and io.is_same_file(map.path(), out.path()) { return true }
  stat = io.stat(out.path()) else return false
  stat.kind == :file and stat.size == text.size and io.read(out.path()) == text
}

fn measure(options: Measure) -> u8 {
  // A print ends the program if its reader has gone, so only a trace may come before the picture.
  claim before Console.print(_) { options.trace or options.picture is none or io.save called }

  (grid, header) = options.read_map() catch e {
    return match e {
      Misuse(misuse) => cli.report(cli.invalid("map-tiles", misuse.message()))
      raster.ParseError(reason) => io.report(2, "map-tiles: {reason}")
      land.ParseError(reason) => io.report(2, "map-tiles: {reason}")
      io.Error(reason) => io.report(2, "map-tiles: {reason}")
    }
  }

  var tally = Tally {}
  outcome = simulation.run(grid, options.setup(), (at, decision) => {
    tally.add(decision)
    if options.trace { Console.print(report.trace_line(at, decision)) }
  })

  answer = single_machine.measure(grid)
  listing = header.map(it => Listing.new(grid, answer, it.frame, options.min_area?.units else 0))
  text = audited_report(grid, answer, outcome, tally, listing)
  exit_code = match options.picture {
    some(out) =>
      save_picture(out.path(), picture.draw(grid, answer, outcome.findings.tiles, listing))
    none => 0
  }

  Console.print(text)
  exit_code
}

fn save_picture(path: Path, svg: Html) -> u8 {
  io.save(path, svg.text()) catch e { return io.report(3, "map-tiles: {e}") }
  0
}

fn audited_report(
  grid: Grid,
  answer: Answer,
  outcome: Outcome,
  tally: Tally,
  listing: Listing?,
) -> Text {
  if not audit.agrees(grid, outcome.findings.stitched, answer) {
    panic("the collector's green spaces differ from a single machine's")
  }

  report.text(outcome, tally, listing)
}

fn print_city(options: CityOptions) -> u8 {
  city = City.new(options.width, options.height, options.seed)
  for row in 0..options.height { Console.print(city.line(row)) }
  0
}

fn main() -> u8 {
  command = cli.read<Command>("map-tiles") catch e { return cli.report(e) }
  match command {
    :measure(options) => measure(options)
    :city(options) => print_city(options)
  }
}
