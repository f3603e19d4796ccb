part of curve

spec fn whole_polynomial_at(terms: [Integer], x: Int) -> Int {
  last = terms.last() else return 0
  degree = terms.size - 1
  whole_polynomial_at(terms[..degree], x) + last.value() * x.power(degree)
}

// Putting every coefficient over one bottom doesn't change the polynomial.
proof fn common_bottom_keeps_sum(coefficients: [Fraction], tops: [Integer], bottom: Int, x: Int) {
  require bottom > 0, tops.size == coefficients.size
  require every i, term in coefficients {
    tops[i].value() * term.bottom.value() == term.top.value() * bottom
  }

  claim Ratio { top: whole_polynomial_at(tops, x), bottom }.is_same_as(
    polynomial_at(coefficients, x)
  )
  decreases tops.size

  if tops.size > 0 {
    degree = tops.size - 1
    common_bottom_keeps_sum(coefficients[..degree], tops[..degree], bottom, x)
  }
}

spec fn is_ascending(points: [Point]) -> Bool {
  every i in 0..points.size {
    every j in 0..i { points[j].input.value().is_below(points[i].input.value()) }
  }
}

proof fn neighbors_make_ascending(points: [Point]) {
  require every i in 1..points.size {
    points[i - 1].input.value().is_below(points[i].input.value())
  }

  claim is_ascending(points)
  claim has_distinct_inputs(points)
}

proof fn sorting_keeps_points(sorted: [Point], given: [Point]) {
  require is_permutation(sorted, given)
  claim has_distinct_inputs(sorted) == has_distinct_inputs(given)
  claim every x: Ratio { covers(sorted, x) == covers(given, x) }
  claim every x: Ratio {
    every y: Ratio {
      if joins_points(sorted, x, y) { joins_points(given, x, y) }
    }
  }

  permutation_has_same_items(sorted, given)
  permutation_all_pairs(sorted, given, (a, b) => not a.input.value().is_same_as(b.input.value()))
}

spec fn is_split_at(points: [Point], next: Int, x: Ratio) -> Bool {
  every i, point in points { point.input.value().is_below(x) == (i < next) }
}

proof fn splits_at(points: [Point], next: Int, x: Ratio) {
  require is_ascending(points), 0 <= next <= points.size
  require next == 0 or points[next - 1].input.value().is_below(x)
  require next == points.size or not points[next].input.value().is_below(x)
  claim is_split_at(points, next, x)
  claim every later in next + 1..points.size { x.is_below(points[later].input.value()) }
}

proof fn only_neighbors_are_around(points: [Point], next: Int, x: Ratio, y: Ratio) {
  require is_ascending(points), 0 < next < points.size
  require is_between(points[next - 1], points[next], x)
  require is_on_line(points[next - 1], points[next], x, y)
  claim joins_points(points, x, y)

  splits_at(points, next, x)
}

proof fn share_is_on_line(left: Point, right: Point, x: Ratio, share: Ratio) {
  (x0, y0) = (left.input.value(), left.output.value())
  (x1, y1) = (right.input.value(), right.output.value())

  require share.times(x1.minus(x0)).is_same_as(x.minus(x0))

  claim is_on_line(left, right, x, y0.plus(y1.minus(y0).times(share)))

  (run, rise) = (x1.minus(x0), y1.minus(y0))
  climb = y0.plus(rise.times(share)).minus(y0)
  ratio.times_keeps_sameness(climb, rise.times(share), run)
  ratio.times_keeps_sameness(share.times(run), x.minus(x0), rise)
  ratio.sameness_is_transitive(
    climb.times(run),
    share.times(run).times(rise),
    x.minus(x0).times(rise),
  )
}
