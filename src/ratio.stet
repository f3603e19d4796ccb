// Rational numbers as claims speak of them, by the rules from school. The program never runs any of
// this, and it shares no arithmetic with the Fractions that it's used to judge.

pub spec data Ratio { top: Int, bottom: Int } where bottom > 0

pub spec fn of(number: Int) -> Ratio { Ratio { top: number, bottom: 1 } }

pub spec fn Ratio.is_same_as(self, other: Ratio) -> Bool {
  @top * other.bottom == other.top * @bottom
}

pub spec fn Ratio.is_below(self, other: Ratio) -> Bool { @top * other.bottom < other.top * @bottom }

pub spec fn Ratio.plus(self, other: Ratio) -> Ratio {
  Ratio { top: @top * other.bottom + other.top * @bottom, bottom: @bottom * other.bottom }
}

pub spec fn Ratio.minus(self, other: Ratio) -> Ratio {
  Ratio { top: @top * other.bottom - other.top * @bottom, bottom: @bottom * other.bottom }
}

pub spec fn Ratio.times(self, other: Ratio) -> Ratio {
  Ratio { top: @top * other.top, bottom: @bottom * other.bottom }
}

pub proof fn sameness_is_transitive(a: Ratio, b: Ratio, c: Ratio) {
  require a.is_same_as(b), b.is_same_as(c)
  claim a.is_same_as(c)
}

pub proof fn times_keeps_sameness(a: Ratio, b: Ratio, factor: Ratio) {
  require a.is_same_as(b)
  claim a.times(factor).is_same_as(b.times(factor))
}
