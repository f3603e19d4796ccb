import ./samples { number }

test "reads coefficients" {
  expect parse_coefficients("-1, 0.5,1/3") == [number("-1"), number("0.5"), number("1/3")]
  expect parse_coefficients(each("", "1,", "1,,2", "1 2", "x")) is none
}

test "reads points with commas, spaces, comments and a spreadsheet's line ends" {
  expect parse_points("\u{feff}0, 1.5\r\n\n# warm\n 7\t-2 # measured twice") == [
    Point { input: number("0"), output: number("1.5") },
    Point { input: number("7"), output: number("-2") },
  ]
}

test "names the line that isn't a point" {
  line = each("1", "1 2 3", "1,2,3", "1 2,5", "1,", "adc,degrees")
  expect parse_points("0 0\n\n{line}\n") fails BadLine { number: 3 }
}

test "no text makes a parser panic" (text: Text) {
  _ = parse_coefficients(text)
  _ = parse_points(text) catch _ { [] }
}

test "a comment ends at a lone CR" {
  expect parse_points("0 0\n# the peak\r8 100\n15 0\n") == parse_points("0 0\n8 100\n15 0\n")
}
