// Reads a map of either kind, from a file or from standard input.
import io
import ./classes { GreenList }
import ./land { Grid }
import ./options { Misuse }
import ./raster { Header }

const byte_order_mark = "\u{feff}"

// A map as it arrived, with any byte order mark. One from standard input has no path.
pub type MapFile { path: Path?, contents: List<u8>, pub readonly is_raster: Bool }

pub fn MapFile.read(path: Path?) -> MapFile {
  contents = io.reader_or_stdin(path).read_all()
  is_raster = raster.is_raster(without_mark(contents))
  MapFile { path, contents, is_raster }
}

// Only a raster has a header.
pub fn MapFile.parse(self, green: GreenList?) -> (Grid, Header?) {
  text = without_mark(@contents)
  if not @is_raster { return (land.parse(text), none) }
  parsed = raster.parse(text, green else fail Misuse.no_green_list)
  (parsed.grid, parsed.header)
}

// A map that's piped in has no name to compare, so its file is also known by what it holds.
pub fn MapFile.is_at(self, path: Path) -> Bool {
  if @path is some(own) and io.is_same_file(own, path) { return true }
  stat = io.stat(path) else return false
  stat.kind == :file and stat.size == @contents.size and io.read(path) == @contents
}

fn without_mark(contents: [u8]) -> [u8] { contents.strip_prefix(byte_order_mark) else contents }
