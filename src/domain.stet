// The inputs that the device can get, and the working range among them that a table is made for.
import ./span { Span }

pub type InputBits = Int where 1 <= it <= 16, "must be from 1 to 16"

pub type Input = Int where 0 <= it < 1 << 16

// How far an input is from the start of the working range.
pub type Place = Int where 0 <= it < 1 << 16

pub type Side = below | above

// The working range runs from first to last. It has every input, unless the user chose it.
pub data Domain { bits: InputBits, first: Input, last: Input, is_chosen: Bool }
  where first <= last < 1 << bits, is_chosen or (first == 0 and last == (1 << bits) - 1)

pub fn whole(bits: InputBits) -> Domain {
  Domain { bits, first: 0, last: (1 << bits) - 1, is_chosen: false }
}

pub fn Domain.working_range(self) -> Span { Span { first: @first, last: @last } }

// The number of inputs in the working range.
pub fn Domain.size(self) -> Size { @last - @first + 1 }

// The fewest bits that can tell the inputs in the working range apart.
pub fn Domain.working_bits(self) -> InputBits { max((@last - @first).bit_width(), 1) }

// Whether the device can get any input on this side of the working range.
pub fn Domain.has_inputs(self, side: Side) -> Bool {
  match side {
    :below => @first > 0
    :above => @last < (1 << @bits) - 1
  }
}

// The input in the working range whose output this one gets, unless a value is named for it.
pub fn Domain.nearest(self, input: Input) -> Input { min(max(input, @first), @last) }
