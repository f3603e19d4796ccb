// A curve, as its exact value at every input.
import big { Integer }
import ./fraction { Fraction }
import ./lookup { InputBits }

pub data Curve { bits: InputBits, values: List<Fraction> } where values.size == 1 << bits

pub data Point { input: Fraction, output: Fraction }

pub type PointsError = repeated_input(Fraction) | uncovered_input(Int)

// The constant term comes first, as in c0 + c1*x + c2*x^2.
pub fn from_polynomial(bits: InputBits, coefficients: [Fraction]) -> Curve {
  claim result.bits == bits

  // With one bottom for all the terms, Horner's rule needs only whole numbers.
  var bottom = Integer.from_int(1)
  for coefficient in coefficients { bottom = least_common_multiple(bottom, coefficient.bottom) }
  tops = coefficients.map(term => exact_quotient(term.top.mul(bottom), term.bottom))

  values = List.filled_by(1 << bits, input => {
    var top = Integer.from_int(0)
    for term in reverse tops { top = top.mul_int(input).add(term) }
    Fraction { top, bottom }
  })

  Curve { bits, values }
}

fn least_common_multiple(a: Integer, b: Integer) -> Integer {
  exact_quotient(a.mul(b), a.magnitude.gcd(b.magnitude).to_integer())
}

fn exact_quotient(multiple: Integer, bottom: Integer) -> Integer {
  multiple.div_rounded(bottom, :down) else panic("a fraction's bottom is never zero")
}

// Joins the points, which may come in any order, with straight lines.
pub fn from_points(bits: InputBits, take points: List<Point>) -> Curve {
  claim if succeeds { result.bits == bits }

  points.sort_with((a, b) => a.input.is_below(b.input))
  for i in 1..points.size {
    if not points[i - 1].input.is_below(points[i].input) {
      fail PointsError.repeated_input(points[i].input)
    }
  }

  var values = List<Fraction>()
  for input in 0..1 << bits {
    values.push(
      value_at(points, fraction.whole(input)) else fail PointsError.uncovered_input(input)
    )
  }

  Curve { bits, values }
}

// Returns none if the input is outside the sorted points, since nothing was measured there.
fn value_at(points: [Point], input: Fraction) -> Fraction? {
  next = points.partition_point(point => point.input.is_below(input))
  right = try points.get(next)
  if not input.is_below(right.input) { return right.output }

  left = try points.get(next - 1)
  share = input.minus(left.input).divided_by(right.input.minus(left.input))
    else panic("no two points have the same input")
  left.output.plus(right.output.minus(left.output).times(share))
}

// Level stretches are allowed, so a constant curve both only rises and only falls.
pub fn Curve.only_rises(self) -> Bool {
  claim result == @never_falls()

  for input in 1..@values.size {
    if @values[input].is_below(@values[input - 1]) { return false }
  }

  true
}

pub fn Curve.only_falls(self) -> Bool {
  claim result == @never_rises()

  for input in 1..@values.size {
    if @values[input - 1].is_below(@values[input]) { return false }
  }

  true
}

pub spec fn Curve.never_falls(self) -> Bool {
  every input in 1..@values.size { is_at_most(@values[input - 1], @values[input]) }
}

pub spec fn Curve.never_rises(self) -> Bool {
  every input in 1..@values.size { is_at_most(@values[input], @values[input - 1]) }
}

spec fn is_at_most(a: Fraction, b: Fraction) -> Bool {
  a.top.value() * b.bottom.value() <= b.top.value() * a.bottom.value()
}
