// A raster's land-use classes, and the list that says which of them are green.

// A whole number of up to ten digits, which may be negative.
pub fn read_class(word: [u8]) -> Int? {
  digits = word.strip_prefix("-") else word
  if digits.size > 10 { return none }
  size = try digits.parse_digits(10)
  if digits.size < word.size { -size } else { size }
}

// The classes from `first` to `last`, with both ends.
data Range { first: Int, last: Int }

// The ranges are in order and don't overlap, so that a long list is quick to search.
pub type GreenList { ranges: List<Range> }

pub GreenList is FromText {
  misfit = "must be classes from 0 up, and ranges that don't run backwards, such as 10,41-43"

  fn read(text: Str) -> GreenList? {
    var ranges = List<Range>()
    for item in text.split(',') { ranges.push(try Range.read(item)) }
    GreenList { ranges: merged(ranges) }
  }
}

pub GreenList is Shown {
  fn text(self) -> Text { @ranges.map(range => "{range.first}-{range.last}").join(",") }
}

fn Range.read(item: Str) -> Range? {
  (first, last) = item.cut('-')
  if last is some(end) and end.has('-') { return none }
  range = Range { first: try read_class(first), last: try read_class(last else first) }
  if range.first <= range.last { range } else { none }
}

fn merged(ranges: [Range]) -> List<Range> {
  var apart = List<Range>()
  for range in ranges.sorted_by(range => range.first) {
    if edit apart.last() is some(previous) and range.first <= previous.last {
      previous.last = max(previous.last, range.last)
    } else {
      apart.push(range)
    }
  }

  apart
}

pub fn GreenList.has(self, class: Int) -> Bool {
  at = @ranges.partition_point(range => range.last < class)
  at < @ranges.size and @ranges[at].first <= class
}
