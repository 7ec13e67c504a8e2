// Reads an Esri ASCII raster: a header, and then a class for each cell.
import ./classes { GreenList, read_class }
import ./frame { CellSize, Frame, LengthError, Origin }
import ./land { Grid, Side, Use }

// `lines` is the header's first five, as they were written but each ending with LF.
pub data Header { lines: Text, frame: Frame }
pub data Raster { header: Header, grid: Grid }

// Lines count from 1, as in an editor.
pub type ParseError =
  | bad_line(line: Int, problem: Problem)
  | wrong_count(found: Int, expected: i128)

pub type Problem = missing(Field) | bad_side | bad_length(LengthError) | bad_class

pub table Field | title: Str     | center_title: Str? | expected: LogLine {
  columns       | "ncols"        | none               | "ncols"
  rows          | "nrows"        | none               | "nrows"
  x             | "xllcorner"    | "xllcenter"        | "xllcorner or xllcenter"
  y             | "yllcorner"    | "yllcenter"        | "yllcorner or yllcenter"
  cell_size     | "cellsize"     | none               | "cellsize"
  no_data       | "NODATA_value" | none               | "NODATA_value"
}

pub ParseError is Shown {
  fn text(self) -> LogLine {
    match self {
      :bad_line(line, problem) => "line {line}: expected {problem.expected()}"
      :wrong_count(found, expected) =>
        "ncols times nrows is {expected}, but the number of classes is {found}"
    }
  }
}

fn Problem.expected(self) -> LogLine {
  match self {
    :missing(field) => "{field.expected}, and then one number"
    :bad_side => "a whole number from 1 to 2^56"
    :bad_length(error) => error.expected
    :bad_class => "a whole number of up to ten digits"
  }
}

// std's `words` doesn't count a vertical tab as white space.
const white_space = ascii_set_where(byte => byte == ' ' or byte is 9..=13)

// `at` is where the last word that was read ends.
type Words { text: [u8], at: Size = 0 }

// Returns an empty word at the end of the text.
fn Words.next(edit self) -> [u8] {
  start = @text.skip(@at, white_space)
  @at = start
  while @at < @text.size and not white_space.has(@text[@at]) { @at += 1 }
  @text[start..@at]
}

fn Words.next_is(self, field: Field) -> Bool {
  var ahead = Words { text: @text, at: @at }
  ahead.next().equals_no_case_ascii(field.title)
}

fn Words.error(self, problem: Problem) -> ParseError {
  :bad_line(1 + @text[..@at].count(byte => byte == '\n'), problem)
}

// What one line of the header says.
type Line { number: Str, is_center: Bool }

// Reads the next line that isn't blank, which has to be this field's.
fn Words.line(edit self, field: Field) -> Line {
  name = @next()
  end = @at + @text[@at..].find_or_end('\n')
  var rest = Words { text: @text[@at..end] }
  number = rest.next()
  is_center = field.center_title is some(title) and name.equals_no_case_ascii(title)
  is_named = is_center or name.equals_no_case_ascii(field.title)
  if not is_named or number.is_empty() or not rest.next().is_empty() {
    fail @error(:missing(field))
  }

  @at = end
  Line { number: number.utf8() else fail @error(:missing(field)), is_center }
}

// The header's lines that have been read, each ending with LF, and without the blank ones.
fn Words.lines_so_far(self) -> Text {
  var lines = ""
  for line in (@text[..@at].utf8() else panic("they hold just names and numbers")).split('\n') {
    if line.skip(0, white_space) < line.size { lines.add("{line.trim_suffix("\r")}\n") }
  }

  lines
}

fn Words.side(edit self, field: Field) -> Side {
  line = @line(field)
  count = line.number.parse_digits(10) else fail @error(:bad_side)
  Side.of(count) else fail @error(:bad_side)
}

fn Words.origin(edit self, field: Field) -> Origin {
  line = @line(field)
  Origin.read(line.number, if line.is_center { :center } else { :corner }) catch e {
    fail @error(:bad_length(e))
  }
}

fn Words.cell_size(edit self) -> CellSize {
  line = @line(:cell_size)
  CellSize.read(line.number) catch e { fail @error(:bad_length(e)) }
}

fn Words.no_data(edit self) -> Int? {
  if not @next_is(:no_data) { return none }
  line = @line(:no_data)
  read_class(line.number) else fail @error(:bad_class)
}

pub fn is_raster(text: [u8]) -> Bool { Words { text }.next_is(:columns) }

pub fn parse(text: [u8], green: GreenList) -> Raster {
  var words = Words { text }
  width = words.side(:columns)
  height = words.side(:rows)
  x = words.origin(:x)
  y = words.origin(:y)
  size = words.cell_size()
  lines = words.lines_so_far()
  no_data = words.no_data()

  var cells = List<Use>()
  loop {
    word = words.next()
    if word.is_empty() { break }
    class = read_class(word) else fail words.error(:bad_class)
    cells.push(use_of(class, no_data, green))
  }

  expected = i128(width) * height
  if cells.size != expected { fail ParseError.wrong_count(cells.size, expected) }
  Raster {
    header: Header { lines, frame: Frame.new(x, y, size) },
    grid: Grid.new(width, height, cells),
  }
}

fn use_of(class: Int, no_data: Int?, green: GreenList) -> Use {
  claim result.is_green == (green.has(class) and no_data != class)
  claim (result == :no_data) == (no_data == class)

  if class == no_data { :no_data } else if green.has(class) { :green_class } else { :other_class }
}
