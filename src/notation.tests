import ./samples { number }

test "reads coefficients" {
  expect parse_coefficients("-1, 0.5,1/3") == [number("-1"), number("0.5"), number("1/3")]
  expect parse_coefficients(each("", "1,", "1,,2", "1 2", "x")) fails BadNumber {
    broken_limit: none,
  }
}

test "reads points with commas, spaces, comments and a spreadsheet's line ends" {
  expect parse_points("\u{feff}0, 1.5\r\n\n# warm\n 7\t-2 # measured twice") == [
    Point { input: number("0"), output: number("1.5") },
    Point { input: number("7"), output: number("-2") },
  ]
}

test "names the line that isn't a point" {
  line = each("1", "1 2 3", "1,2,3", "1 2,5", "1,", "adc,degrees")
  expect parse_points("0 0\n\n{line}\n") fails BadLine { number: 3, broken_limit: none }
}

// The library's reader of floats says what the whole word means.
test "a reading counts as a whole or is refused, whatever is in it" {
  mark = Char(u8(each(33..127)))
  word = each("{mark}", "4{mark}", "4{mark}2", "4.{mark}5", "-4e1{mark}", "4.{mark}INF00")
  line = each("7,{word}", "7 {word}", "7\t{word} # warm")
  points = parse_points(line) catch _ { return }

  [point] = points else panic("the line has one point")
  (dividend, divisor) = word.cut('/')
  meant = (try dividend.to_float()) / (try (divisor else "1").to_float())
  expect point.output.top.divide_to_float(point.output.bottom) == meant
}

test "reads a range within its bounds" {
  bounds = Span { first: -9, last: 9 }
  expect parse_span("-9..9", bounds) == bounds
  expect parse_span("-3..-3", bounds) == Span { first: -3, last: -3 }
  expect parse_span(
    each("-10..0", "0..10", "2..1", "0..99999999999999999999"),
    bounds,
  ) fails BadNumber { broken_limit: none }
}

test "a range is two whole numbers" {
  text = each("", "1", "..", "1..", "..1", "1...2", "1..2..3", "1.5..2", "1-2", "1..=2", "a..b")
  expect parse_span(text, Span { first: -9, last: 9 }) fails BadNumber { broken_limit: none }
}

test "zeros in front of a whole number count toward its digits only if it's refused" {
  (zeros, bounds) = ("0".repeat(5001), Span { first: 0, last: 9 })
  expect parse_whole("{zeros}9", bounds) == 9
  expect parse_span("0..{zeros}9", bounds) == bounds
  expect parse_whole("{zeros}10", bounds) fails BadNumber { broken_limit: some(:digits) }
}

test "no text makes a parser panic" (text: Text) {
  _ = parse_coefficients(text) catch _ { [] }
  _ = parse_whole(text, Span { first: 0, last: 9 }) catch _ { 0 }
  _ = parse_span(text, Span { first: 0, last: 9 }) catch _ {}
  _ = parse_points(text) catch _ { [] }
}

test "a comment ends at a lone CR" {
  expect parse_points("0 0\n# the peak\r8 100\n15 0\n") == parse_points("0 0\n8 100\n15 0\n")
}

table Ending | text: Str {
  lf         | "\n"
  cr_lf      | "\r\n"
  cr         | "\r"
}

table Separator | text: Str {
  comma         | ","
  spaced_comma  | " , "
  space         | " "
  tab           | "\t"
}

table Remark | text: Str {
  absent     | ""
  words      | " # at 20 \u{b0}C"
  old_point  | "\t#1,2#3"
}

data Line { point: (i16, i16)?, separator: Separator, remark: Remark, ending: Ending }

test "every point that's written is read, and a bad line gets its own number" (lines: List<Line>) {
  var text = "", points = List<Point>()
  for line in lines {
    // Without this space, an empty line could join a CR and an LF into one ending.
    text.add(" ")
    if line.point is some((input, output)) {
      text.add("{input}{line.separator.text}{output}")
      points.push(Point { input: fraction.whole(input), output: fraction.whole(output) })
    }

    text.add("{line.remark.text}{line.ending.text}")
  }

  expect parse_points(text) == points
  expect parse_points("{text}oops") fails BadLine(bad) and bad.number == lines.size + 1
}
