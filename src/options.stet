// The command line. The comments on its types and fields are the text of --help.
import cli
import ./allowance { Allowance, Memory, Time }
import ./classes { GreenList }
import ./cluster { WorkerCount }
import ./frame { LeastArea }
import ./land { Side }
import ./network { Delay, Faults, Loss, Percent }
import ./outputs { Output }
import ./simulation { Setup }
import ./tiles { MinTile }

// Measures a map's connected green spaces with simulated workers on a faulty network.
pub type Command =
  | measure(Measure)   // survey a map, from FILE or standard input
  | city(CityOptions)  // print a made-up map to survey

pub data Measure {
  file: cli.File?,
  green: GreenList?,         // a raster's green classes, such as 10,41-43
  min_area: LeastArea?,      // the least area that a raster lists, which is 0 by default
  workers: WorkerCount = 8,  // how many workers there are
  memory: Memory = 9000,     // each worker's memory for one tile
  time: Time = 25ms,         // each worker's time for one tile
  min_tile: MinTile = 1,     // don't quarter a tile of up to N by N cells for silence
  loss: Loss = 10,           // the share of messages that are lost
  repeats: Percent = 5,      // the share of messages that arrive twice
  stalls: Percent = 5,       // the share of the time that each route is stalled
  delay: Delay = 20ms,       // the longest that a message travels
  seed: Int = 1,             // chooses the network's faults
  trace: Bool,               // print each decision as it's made
  picture: cli.File?,        // draw the spaces and the patchwork as an SVG
  csv: cli.File?,            // save a raster's table of spaces
  labels: cli.File?,         // save a raster that has each cell's space
}

pub data CityOptions {
  width: Side = 768,   // in cells
  height: Side = 512,  // in cells
  seed: Int = 1,       // chooses the city
  raster: Bool,        // print an Esri ASCII raster, with classes 1 to 5 for p w # . ~
}

pub Command is cli.Cli
pub CityOptions is cli.Cli

pub Measure is cli.Cli {
  file as "FILE",
  green as "--green LIST",
  min_area as "--min-area M2",
  memory as "--memory BYTES",
  loss as "--loss PERCENT",
  repeats as "--repeats PERCENT",
  stalls as "--stalls PERCENT"
}

pub fn Measure.setup(self) -> Setup {
  Setup {
    workers: @workers,
    allowance: Allowance { memory: @memory, time: @time },
    faults: Faults { loss: @loss, repeats: @repeats, stalls: @stalls, delay: @delay },
    seed: @seed,
    min_tile: @min_tile,
  }
}

// The files to save, in the order in which they're checked and saved.
pub fn Measure.outputs(self) -> List<Output> {
  var wanted = List<Output>()
  if @picture is some(file) { wanted.push(Output { kind: :picture, path: file.path() }) }
  if @csv is some(file) { wanted.push(Output { kind: :csv, path: file.path() }) }
  if @labels is some(file) { wanted.push(Output { kind: :labels, path: file.path() }) }
  wanted
}

// Fails with a Misuse if there's an option that a symbol map has no use for.
pub fn Measure.refuse_raster_options(self) {
  if @green is not none { fail Misuse.raster_only("--green") }
  if @min_area is not none { fail Misuse.raster_only("--min-area") }
  for output in @outputs() {
    if output.kind.needs_raster { fail Misuse.raster_only(output.kind.option) }
  }
}

// The options don't go with each other, or with the map.
pub type Misuse =
  | names_the_map(option: LogLine)
  | names_the_report(option: LogLine)
  | name_one_file(first: LogLine, second: LogLine)
  | report_in_the_map
  | no_green_list
  | raster_only(option: LogLine)

pub fn Misuse.message(self) -> LogLine {
  match self {
    :names_the_map(option) => "{option} names the map"
    :names_the_report(option) => "{option} names the file that the report goes to"
    :name_one_file(first, second) => "{first} and {second} name the same file"
    :report_in_the_map => "the report would be written into the map"
    :no_green_list => "a raster needs --green, to say which of its classes are green"
    :raster_only(option) => "{option} is only for a raster, whose first word is ncols"
  }
}
