// Reads numbers as the user writes them: alone, as coefficients, as a file of points or as a range.
import ./curve { Point }
import ./fraction { Fraction, Limit }
import ./span { Span }

// Every reader here says which limit a number broke, if that's why it was refused.
pub data BadNumber { broken_limit: Limit? = none }
pub data BadLine { number: Int, broken_limit: Limit? }

pub fn parse_number(text: Str) -> Fraction {
  parsed = fraction.parse(text) catch broken_limit { fail BadNumber { broken_limit } }
  parsed else fail BadNumber {}
}

// The coefficients have commas between them.
pub fn parse_coefficients(text: Str) -> List<Fraction> {
  text.split(',').map(part => parse_number(part))
}

// Each line has an input and an output, with a comma or spaces between them.
pub fn parse_points(text: Str) -> List<Point> {
  var points = List<Point>()

  // A lone CR ends a line too, or a comment could swallow the points after it.
  for index, line in text.replace("\r\n", "\n").replace("\r", "\n").lines() {
    content = without_comment(line)
    if content.is_blank() { continue }
    point = parse_point(content) catch e {
      fail BadLine { number: index + 1, broken_limit: e.broken_limit }
    }

    points.push(point)
  }

  points
}

// A # that touches something else may be part of a bad reading, such as 1.#INF00. It's left in, so
// that its line is refused.
fn without_comment(line: Str) -> Str {
  (before, _) = line.cut('#')
  if before.is_empty() or before.ends_with(" ") or before.ends_with("\t") { before } else { line }
}

fn parse_point(line: Str) -> Point {
  fields = if line.has(',') { line.split(',').list() } else { line.words().list() }
  [input, output] = fields else fail BadNumber {}
  Point { input: parse_number(input), output: parse_number(output) }
}

pub fn parse_whole(text: Str, bounds: Span) -> Int {
  if text.to_int() is some(number) and bounds.has(number) { return number }
  fail not_whole(text)
}

// Reads A..B. Both have to be within the bounds, and A can't be above B.
pub fn parse_span(text: Str, bounds: Span) -> Span {
  claim if succeeds { bounds.first <= result.first and result.last <= bounds.last }

  (before, after) = text.cut_text("..")
  (some(first), some(last)) = (before.to_int(), after?.to_int()) else fail not_whole(text)
  if not (bounds.first <= first <= last <= bounds.last) { fail not_whole(text) }
  Span { first, last }
}

// The refusal of a whole number or a range. Their digits are read with no regard to the limits, so
// that zeros in front don't count, and only text that's refused is held to those.
pub fn not_whole(text: Str) -> BadNumber {
  for part in text.split_text("..") {
    _ = fraction.parse(part) catch broken_limit { return BadNumber { broken_limit } }
  }

  BadNumber {}
}
