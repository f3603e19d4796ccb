// A curve, as its exact value at every input in the working range.
part proofs/curve

import big { Integer }
import ./direction { Direction }
import ./domain { Domain }
import ./fraction { Fraction }
import ./ratio { Ratio }

// A value's index is its input's place in the working range.
pub data Curve { domain: Domain, values: List<Fraction> } where values.size == domain.size()

pub data Point { input: Fraction, output: Fraction }

pub type PointsError = repeated_input(Fraction) | uncovered_input(Int)

pub fn Curve.at(self, input: Int) -> read Fraction {
  require @domain.first <= input <= @domain.last

  @values[input - @domain.first]
}

// There's no value outside the working range.
pub spec fn Curve.get(self, input: Int) -> Fraction? { @values.get(input - @domain.first) }

// The sum c0 + c1*x + c2*x^2 and so on.
pub spec fn polynomial_at(coefficients: [Fraction], x: Int) -> Ratio {
  last = coefficients.last() else return ratio.of(0)
  degree = coefficients.size - 1
  polynomial_at(coefficients[..degree], x).plus(last.value().times(ratio.of(x.power(degree))))
}

// The constant term comes first.
pub fn from_polynomial(domain: Domain, coefficients: [Fraction]) -> Curve {
  claim result.domain == domain
  claim every place, exact in result.values {
    exact.value().is_same_as(polynomial_at(coefficients, domain.first + place))
  }

  // With one bottom for all the terms, Horner's rule needs only whole numbers.
  var bottom = Integer.from_int(1)
  for coefficient in coefficients { bottom = least_common_multiple(bottom, coefficient.bottom) }
  tops = coefficients.map(term => exact_quotient(term.top.mul(bottom), term.bottom))

  values = List.filled_by(domain.size(), place => Fraction {
    top: horner(tops, domain.first + place),
    bottom,
  })

  prove every place, exact in values {
    exact.value().is_same_as(polynomial_at(coefficients, domain.first + place))
  } by {
    common_bottom_keeps_sum(coefficients, tops, bottom.value(), domain.first + place)
  }

  Curve { domain, values }
}

fn horner(terms: [Integer], x: Int) -> Integer {
  claim result.value() == whole_polynomial_at(terms, x)

  var total = Integer.from_int(0)
  for power, term in reverse terms {
    invariant whole_polynomial_at(terms[..power], x) + total.value() * x.power(power)
      == whole_polynomial_at(terms, x)

    total = total.mul_int(x).add(term)
  }

  total
}

fn least_common_multiple(a: Integer, b: Integer) -> Integer {
  exact_quotient(a.mul(b), a.magnitude.gcd(b.magnitude).to_integer())
}

// The library's gcd isn't proved, so this checks that the division leaves nothing over.
fn exact_quotient(multiple: Integer, bottom: Integer) -> Integer {
  claim result.value() * bottom.value() == multiple.value()

  division = multiple.div_rem_floor(bottom) else panic("a fraction's bottom is never zero")
  if not division.remainder.is_zero() { panic("a common multiple leaves no remainder") }
  division.quotient
}

// Whether y is the curve's value at x: a point's own output at its input, and anywhere else, a
// value on the straight line between the two points around x. The points may be in any order.
pub spec fn joins_points(points: [Point], x: Ratio, y: Ratio) -> Bool {
  (every point in points {
    if point.input.value().is_same_as(x) { y.is_same_as(point.output.value()) }
  })
    and every left in points {
      every right in points {
        if are_around(points, left, right, x) { is_on_line(left, right, x, y) }
      }
    }
}

// Whether x lies between two points, and no other point does.
spec fn are_around(points: [Point], left: Point, right: Point, x: Ratio) -> Bool {
  is_between(left, right, x)
    and every other in points { not is_between(left, right, other.input.value()) }
}

spec fn is_between(left: Point, right: Point, x: Ratio) -> Bool {
  left.input.value().is_below(x) and x.is_below(right.input.value())
}

// Says that the slope from the left point to (x, y) is the slope from there to the right point.
spec fn is_on_line(left: Point, right: Point, x: Ratio, y: Ratio) -> Bool {
  (x0, y0) = (left.input.value(), left.output.value())
  (x1, y1) = (right.input.value(), right.output.value())
  y.minus(y0).times(x1.minus(x0)).is_same_as(x.minus(x0).times(y1.minus(y0)))
}

spec fn has_distinct_inputs(points: [Point]) -> Bool {
  every i in 0..points.size {
    every j in 0..i {
      not points[i].input.value().is_same_as(points[j].input.value())
    }
  }
}

// Whether there's a point at or before x, and one at or after it.
spec fn covers(points: [Point], x: Ratio) -> Bool {
  (any point in points { not x.is_below(point.input.value()) })
    and any point in points { not point.input.value().is_below(x) }
}

// Joins the points, which may come in any order, with straight lines.
pub fn from_points(domain: Domain, take points: List<Point>) -> Curve {
  spec are_usable = has_distinct_inputs(old points)
    and every input in domain.first..=domain.last { covers(old points, ratio.of(input)) }

  // This is only false of numbers that are too large for any memory to multiply.
  spec can_compare = every a in old points {
    every b in old points { a.input.is_below(b.input) returns _ }
  }

  claim if are_usable and can_compare { succeeds }
  claim if succeeds { are_usable }
  claim if succeeds { result.domain == domain }
  claim if succeeds {
    every place, exact in result.values {
      joins_points(old points, ratio.of(domain.first + place), exact.value())
    }
  }

  prove if can_compare {
    is_strict_weak_order(points, (a, b) => a.input.is_below(b.input))
  }

  points.sort_with((a, b) => a.input.is_below(b.input))
  proof sorting_keeps_points(points, old points)
  for i in 1..points.size {
    if not points[i - 1].input.is_below(points[i].input) {
      fail PointsError.repeated_input(points[i].input)
    }
  }

  proof neighbors_make_ascending(points)

  var values = List<Fraction>()
  for input in domain.first..domain.last + 1 {
    invariant values.size == input - domain.first

    // The values so far are right for the sorted points, and so for the points as they were given.
    invariant every done, exact in values {
      joins_points(points, ratio.of(domain.first + done), exact.value())
    }

    values.push(
      value_at(points, fraction.whole(input)) else fail PointsError.uncovered_input(input)
    )
  }

  Curve { domain, values }
}

// Returns none if the input is outside the sorted points, since nothing was measured there.
fn value_at(points: [Point], input: Fraction) -> Fraction? {
  proved require is_ascending(points)
  claim (result is not none) == covers(points, input.value())
  claim if result is some(output) { joins_points(points, input.value(), output.value()) }

  next = points.partition_point(point => point.input.is_below(input))
  proof splits_at(points, next, input.value())

  right = try points.get(next)
  if not input.is_below(right.input) { return right.output }

  left = try points.get(next - 1)
  output = on_line(left, right, input)
  proof only_neighbors_are_around(points, next, input.value(), output.value())
  output
}

fn on_line(left: Point, right: Point, input: Fraction) -> Fraction {
  claim is_on_line(left, right, input.value(), result.value())

  share = input.minus(left.input).divided_by(right.input.minus(left.input))
    else panic("no two points have the same input")
  proof share_is_on_line(left, right, input.value(), share.value())
  left.output.plus(right.output.minus(left.output).times(share))
}

// This compares every value with the next, so ask for it once and keep the answer.
pub fn Curve.direction(self) -> Direction {
  claim result == @true_direction()

  var ever_rises = false, ever_falls = false
  for place in 1..@values.size {
    invariant ever_rises != every done in 1..place { is_at_most(@values[done], @values[done - 1]) }
    invariant ever_falls != every done in 1..place { is_at_most(@values[done - 1], @values[done]) }

    ever_rises = ever_rises or @values[place - 1].is_below(@values[place])
    ever_falls = ever_falls or @values[place].is_below(@values[place - 1])
  }

  direction.of(ever_rises, ever_falls)
}

pub spec fn Curve.true_direction(self) -> Direction {
  never_falls = every place in 1..@values.size { is_at_most(@values[place - 1], @values[place]) }
  never_rises = every place in 1..@values.size { is_at_most(@values[place], @values[place - 1]) }
  if never_falls and never_rises { return :level }
  if never_falls { :rising } else if never_rises { :falling } else { :turning }
}

spec fn is_at_most(a: Fraction, b: Fraction) -> Bool {
  a.top.value() * b.bottom.value() <= b.top.value() * a.bottom.value()
}
