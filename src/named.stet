// The outputs that the user named for the inputs on each side of the working range.
import ./domain { Domain, Side }

pub data NamedValues { below: Int? = none, above: Int? = none }

// A value can be named only for a side that has inputs.
pub fn NamedValues.suit(self, domain: Domain) -> Bool {
  (@below is none or domain.has_inputs(:below)) and (@above is none or domain.has_inputs(:above))
}

pub fn NamedValues.for_side(self, side: Side) -> Int? {
  match side {
    :below => @below
    :above => @above
  }
}

// It's none in the working range.
pub fn NamedValues.for_input(self, domain: Domain, input: Int) -> Int? {
  if input < domain.first { @below } else if input > domain.last { @above } else { none }
}
