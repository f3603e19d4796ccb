// Reads the two ways of writing a curve, a list of coefficients and a file of points, and a range.
import ./curve { Point }
import ./fraction { Fraction, Limit }
import ./span { Span }

pub data BadLine { number: Int, broken_limit: Limit? = none }

// The coefficients have commas between them.
pub fn parse_coefficients(text: Str) -> List<Fraction>? {
  var coefficients = List<Fraction>()
  for part in text.split(',') { coefficients.push(try fraction.parse(part)) }
  coefficients
}

// Each line has an input and an output, with a comma or spaces between them.
pub fn parse_points(text: Str) -> List<Point> {
  var points = List<Point>()

  // A lone CR ends a line too, or a comment could swallow the points after it.
  for index, line in text.replace("\r\n", "\n").replace("\r", "\n").lines() {
    content = without_comment(line)
    if content.is_blank() { continue }
    number = index + 1
    point = parse_point(content) catch broken_limit { fail BadLine { number, broken_limit } }
    points.push(point else fail BadLine { number })
  }

  points
}

// A # that touches something else may be part of a bad reading, such as 1.#INF00. It's left in, so
// that its line is refused.
fn without_comment(line: Str) -> Str {
  (before, _) = line.cut('#')
  if before.is_empty() or before.ends_with(" ") or before.ends_with("\t") { before } else { line }
}

fn parse_point(line: Str) -> Point? {
  fields = if line.has(',') { line.split(',').list() } else { line.words().list() }
  [input, output] = fields else return none
  Point { input: try fraction.parse(input), output: try fraction.parse(output) }
}

// Reads A..B. Returns none unless both are within the bounds, and A isn't above B.
pub fn parse_span(text: Str, bounds: Span) -> Span? {
  claim if result is some(span) { bounds.first <= span.first and span.last <= bounds.last }

  (before, after) = text.cut_text("..")
  (first, last) = (try before.to_int(), try (try after).to_int())
  if bounds.first <= first <= last <= bounds.last { Span { first, last } } else { none }
}
