// A curve, as its exact value at every input.
part proofs/curve

import big { Integer }
import ./fraction { Fraction }
import ./lookup { InputBits }
import ./ratio { Ratio }

pub data Curve { bits: InputBits, values: List<Fraction> } where values.size == 1 << bits

pub data Point { input: Fraction, output: Fraction }

pub type PointsError = repeated_input(Fraction) | uncovered_input(Int)

// The sum c0 + c1*x + c2*x^2 and so on.
pub spec fn polynomial_at(coefficients: [Fraction], x: Int) -> Ratio {
  last = coefficients.last() else return ratio.of(0)
  degree = coefficients.size - 1
  polynomial_at(coefficients[..degree], x).plus(last.value().times(ratio.of(x.power(degree))))
}

// The constant term comes first.
pub fn from_polynomial(bits: InputBits, coefficients: [Fraction]) -> Curve {
  claim result.bits == bits
  claim every input, exact in result.values {
    exact.value().is_same_as(polynomial_at(coefficients, input))
  }

  // With one bottom for all the terms, Horner's rule needs only whole numbers.
  var bottom = Integer.from_int(1)
  for coefficient in coefficients { bottom = least_common_multiple(bottom, coefficient.bottom) }
  tops = coefficients.map(term => exact_quotient(term.top.mul(bottom), term.bottom))

  values = List.filled_by(1 << bits, input => Fraction { top: horner(tops, input), bottom })
  prove every input, exact in values {
    exact.value().is_same_as(polynomial_at(coefficients, input))
  } by {
    common_bottom_keeps_sum(coefficients, tops, bottom.value(), input)
  }

  Curve { bits, values }
}

fn horner(terms: [Integer], x: Int) -> Integer {
  claim result.value() == whole_polynomial_at(terms, x)

  var total = Integer.from_int(0)
  for power, term in reverse terms {
    invariant whole_polynomial_at(terms[..power], x) + total.value() * x.power(power)
      == whole_polynomial_at(terms, x)

    total = total.mul_int(x).add(term)
  }

  total
}

fn least_common_multiple(a: Integer, b: Integer) -> Integer {
  exact_quotient(a.mul(b), a.magnitude.gcd(b.magnitude).to_integer())
}

// The library's gcd isn't proved, so this checks that the division leaves nothing over.
fn exact_quotient(multiple: Integer, bottom: Integer) -> Integer {
  claim result.value() * bottom.value() == multiple.value()

  division = multiple.div_rem_floor(bottom) else panic("a fraction's bottom is never zero")
  if not division.remainder.is_zero() { panic("a common multiple leaves no remainder") }
  division.quotient
}

// Joins the points, which may come in any order, with straight lines.
pub fn from_points(bits: InputBits, take points: List<Point>) -> Curve {
  claim if succeeds { result.bits == bits }

  points.sort_with((a, b) => a.input.is_below(b.input))
  for i in 1..points.size {
    if not points[i - 1].input.is_below(points[i].input) {
      fail PointsError.repeated_input(points[i].input)
    }
  }

  var values = List<Fraction>()
  for input in 0..1 << bits {
    values.push(
      value_at(points, fraction.whole(input)) else fail PointsError.uncovered_input(input)
    )
  }

  Curve { bits, values }
}

// Returns none if the input is outside the sorted points, since nothing was measured there.
fn value_at(points: [Point], input: Fraction) -> Fraction? {
  next = points.partition_point(point => point.input.is_below(input))
  right = try points.get(next)
  if not input.is_below(right.input) { return right.output }

  left = try points.get(next - 1)
  share = input.minus(left.input).divided_by(right.input.minus(left.input))
    else panic("no two points have the same input")
  left.output.plus(right.output.minus(left.output).times(share))
}

// Level stretches are allowed, so a constant curve both only rises and only falls.
pub fn Curve.only_rises(self) -> Bool {
  claim result == @never_falls()

  for input in 1..@values.size {
    if @values[input].is_below(@values[input - 1]) { return false }
  }

  true
}

pub fn Curve.only_falls(self) -> Bool {
  claim result == @never_rises()

  for input in 1..@values.size {
    if @values[input - 1].is_below(@values[input]) { return false }
  }

  true
}

pub spec fn Curve.never_falls(self) -> Bool {
  every input in 1..@values.size { is_at_most(@values[input - 1], @values[input]) }
}

pub spec fn Curve.never_rises(self) -> Bool {
  every input in 1..@values.size { is_at_most(@values[input], @values[input - 1]) }
}

spec fn is_at_most(a: Fraction, b: Fraction) -> Bool {
  a.top.value() * b.bottom.value() <= b.top.value() * a.bottom.value()
}
