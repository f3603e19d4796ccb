// A run of whole numbers that includes both its ends.

pub data Span { first: Int, last: Int } where first <= last

pub Span is Shown {
  fn text(self) -> Text { "{@first}..{@last}" }
}

pub fn Span.has(self, number: Int) -> Bool { @first <= number <= @last }

pub fn Span.contains(self, other: Span) -> Bool { @first <= other.first and other.last <= @last }
