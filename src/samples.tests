// Short ways for tests to write numbers and curves.
import ./curve { Curve, Point }
import ./fraction { Fraction }
import ./lookup { InputBits }

pub fn number(text: Str) -> Fraction { fraction.parse(text) else panic("not a number") }

// The coefficients have spaces between them.
pub fn polynomial(bits: InputBits, coefficients: Str) -> Curve {
  curve.from_polynomial(bits, coefficients.words().map(word => number(word)))
}

pub fn through(bits: InputBits, points: [(Str, Str)]) -> Curve {
  curve.from_points(bits, points.map(((x, y)) => Point { input: number(x), output: number(y) }))
}
