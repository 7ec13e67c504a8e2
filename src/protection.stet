// Refuses an output that would replace the map, the report or another output, however its path is
// spelled and whatever links it goes through.
import file_details
import io
import ./map_file { MapFile }
import ./options { Misuse }
import ./outputs { Output }

const report_path: Path = "/dev/stdout"

pub fn check_outputs(wanted: [Output], map: MapFile) {
  // A raster's dead end is left for its save to report, so that the other files are still saved.
  // A symbol map has no other files, so there it fails a check below, with an io.Error.
  outputs = wanted.filter(output => not (map.is_raster and is_dead_end(output.path)))
  for index, output in outputs {
    if map.is_at(output.path) { fail Misuse.names_the_map(output.kind.option) }
    for earlier in outputs[..index] {
      if are_one_file(earlier.path, output.path) {
        fail Misuse.name_one_file(earlier.kind.option, output.kind.option)
      }
    }

    if replaces_report(output.path) { fail Misuse.names_the_report(output.kind.option) }
  }
}

// The report is an output too, which the shell may have pointed at the map.
pub fn check_report(map: MapFile) {
  // An empty file has no map to lose.
  if io.stat(report_path) is some(stat) and stat.kind == :file and stat.size > 0 {
    if map.is_at(report_path) { fail Misuse.report_in_the_map }
  }
}

// `is_same_file` knows hard links, and `is_within` knows files that don't exist yet. A path that
// can't be followed names no file, and its save will say why.
fn are_one_file(a: Path, b: Path) -> Bool {
  {
    first = file_details.resolve_link(a)
    second = file_details.resolve_link(b)
    io.is_same_file(a, b) or (io.is_within(first, second) and io.is_within(second, first))
  } catch io.Error { reason: :missing | :not_folder | :invalid | :denied, .. } {
    false
  }
}

// Only a regular file can be replaced, and not a pipe, a terminal or /dev/null.
fn replaces_report(path: Path) -> Bool {
  io.stat(path)?.kind == :file and io.is_same_file(path, report_path) and not is_stream(path)
}

// A save replaces the file that a link leads to, but writes straight to a link such as /dev/stdout
// or /dev/fd/1. Those are the only links that `resolve_link` leaves as they are.
fn is_stream(path: Path) -> Bool {
  target = file_details.resolve_link(path) catch io.Error { reason: :denied, .. } { return false }
  io.stat_no_follow(target)?.kind == :link
}

// Whether the path can't be followed, as with a loop of links or a folder that's closed to us.
fn is_dead_end(path: Path) -> Bool {
  _ = io.stat(path) catch io.Error { reason: :invalid | :denied, .. } { return true }
  false
}
