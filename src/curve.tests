import ./samples { number, polynomial, polynomial_in, through, through_in, working }

fn shown(curve: Curve) -> Text {
  curve.values.map(value => value.decimal(:half_even)).join(" ")
}

test "a polynomial's constant term comes first" {
  expect shown(polynomial(2, "1 -0.5 1/3")) == "1 0.8333 1.3333 2.5"
  expect shown(polynomial(1, "7")) == "7 7"
}

test "a polynomial is exact where floats would cancel" {
  expect shown(polynomial(1, "1e30 0.25 -1e30")) == "1{"0".repeat(30)} 0.25"
}

test "a polynomial is the sum of its terms" (terms: [(i8, u8); 4]) {
  coefficients = terms.map(((top, bottom)) => number("{top}/{Int(bottom) + 1}"))
  for input, value in from_polynomial(domain.whole(3), coefficients).values {
    var rest = value
    for power, term in coefficients {
      rest = rest.minus(term.times(fraction.whole(input.pow(power))))
    }

    expect rest.top.is_zero()
  }
}

test "points are joined by straight lines, in any order" {
  expect shown(through(3, "7,0 0,10 3,20")) == "10 13.3333 16.6667 20 15 10 5 0"
}

test "points may lie between the inputs, and beyond them" {
  expect shown(through(2, "-1,0 1.5,5 4,0")) == "2 4 4 2"
}

test "points have to cover every input, and give it one value" {
  expect through(2, "") fails :uncovered_input(0)
  expect through(2, "0,1") fails :uncovered_input(1)
  expect through(2, "0.1,1 3,1") fails :uncovered_input(0)
  expect through(2, "0,1 2.9,1") fails :uncovered_input(3)
  expect through(2, "0,1 3,1 6/2,2") fails :repeated_input(_)
}

test "a curve's direction counts level stretches, and the smallest dip" {
  directions = [
    through(2, "0,0 2,0 3,1"),
    polynomial(2, "0 -1"),
    polynomial(2, "5"),
    through(2, "0,0 1,-1e-40 3,9"),
  ].map(curve => curve.direction())
  expect directions == [:rising, :falling, :level, :turning]
}

test "a curve has values, and a direction, only in its working range" {
  side = polynomial_in(working(4, 5, 8), "25 -10 1")
  expect shown(side) == "0 1 4 9" and side.at(7).decimal(:half_even) == "4"
  expect side.direction() == :rising and polynomial(4, "25 -10 1").direction() == :turning
}

test "points have to cover only the working range" {
  points = "5,10 8,40"
  expect shown(through_in(working(4, 5, 8), points)) == "10 20 30 40"
  expect through_in(working(4, 4, 8), points) fails :uncovered_input(4)
  expect through_in(working(4, 5, 10), points) fails :uncovered_input(9)
}
