part of curve

spec fn whole_polynomial_at(terms: [Integer], x: Int) -> Int {
  last = terms.last() else return 0
  degree = terms.size - 1
  whole_polynomial_at(terms[..degree], x) + last.value() * x.power(degree)
}

// Putting every coefficient over one bottom doesn't change the polynomial.
proof fn common_bottom_keeps_sum(coefficients: [Fraction], tops: [Integer], bottom: Int, x: Int) {
  require bottom > 0, tops.size == coefficients.size
  require every i, term in coefficients {
    tops[i].value() * term.bottom.value() == term.top.value() * bottom
  }

  claim Ratio { top: whole_polynomial_at(tops, x), bottom }.is_same_as(
    polynomial_at(coefficients, x)
  )
  decreases tops.size

  if tops.size > 0 {
    degree = tops.size - 1
    common_bottom_keeps_sum(coefficients[..degree], tops[..degree], bottom, x)
  }
}
