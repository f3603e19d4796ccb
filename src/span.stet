// A run of whole numbers that includes both its ends.

pub data Span { first: Int, last: Int } where first <= last

pub Span is Shown {
  fn text(self) -> Text { "{@first}..{@last}" }
}

pub fn Span.has(self, number: Int) -> Bool { @first <= number <= @last }

pub fn Span.contains(self, other: Span) -> Bool { @first <= other.first and other.last <= @last }

pub fn Span.closest_to(self, number: Int) -> Int { number.clamp(@first, @last) }

// Returns none if the two have no number in common.
pub fn Span.overlap(self, other: Span) -> Span? {
  (first, last) = (max(@first, other.first), min(@last, other.last))
  if first <= last { Span { first, last } } else { none }
}
