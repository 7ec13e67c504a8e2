test read_class {
  "0"           => 0
  "-0"          => 0
  "007"         => 7
  "-9999"       => -9999
  "9999999999"  => 9_999_999_999
  "-9999999999" => -9_999_999_999
}

expect read_class(each("", "-", "--1", "+1", "1.0", "1e3", "1-", "10000000000", "00000000001"))
  is none

fn green_among(list: Str, classes: [Int]) -> List<Int> {
  green = GreenList.read(list) else panic("a bad list")
  classes.filter(class => green.has(class))
}

expect green_among("10,41-43", [-10, 9, 10, 11, 40, 41, 42, 43, 44]) == [10, 41, 42, 43]
expect green_among("0-9999999999", [-1, 0, 9_999_999_999]) == [0, 9_999_999_999]

expect GreenList.read(
  each("", ",", "1,", "1,,2", "-1", "1-", "3-2", "0--0", "1-2-3", "1, 2", "1.5", "p", "10000000000")
) is none

type Small = Int where 0 <= it <= 20
type Spans = List<(Small, Small)> where it.size > 0

test "a class is green just when some range holds it, however they overlap" (spans: Spans) {
  list = spans.map(((first, more)) => "{first}-{first + more / 3}").join(",")
  classes = List.filled_by(30, index => index - 1)
  expect green_among(list, classes)
    == classes.filter(class => spans.any(((first, more)) => first <= class <= first + more / 3))
}
