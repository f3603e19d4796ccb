// Imitates the integer arithmetic that the device uses to interpolate between two entries.
import ./span { Span }

// The number of bits in the device's signed integers.
pub type Width = Int where it is 8 | 16 | 32 | 64, "must be 8, 16, 32 or 64"

// A plain shift rounds down. To round to the nearest, the device first adds half a step.
pub type Rounding = nearest | down

pub data Device { width: Width, rounding: Rounding }

// A value that a table can store, in up to 32 bits, with or without a sign.
pub type Entry = Int where -(1 << 31) <= it < 1 << 32

// Two neighboring entries are 2^shift inputs apart, so that the device never has to divide.
pub type Shift = Int where 0 <= it <= 16

// How far an input is past the entry before it.
pub type Offset = Int where 0 <= it < 1 << 16

pub spec fn Device.holds(self, value: Int) -> Bool {
  -(1 << (@width - 1)) <= value < 1 << (@width - 1)
}

spec fn Device.half_step(self, shift: Shift) -> Int {
  if @rounding is :nearest { (1 << shift) / 2 } else { 0 }
}

// The stated arithmetic, in numbers that can't overflow.
pub spec fn Device.line(self, left: Int, right: Int, offset: Int, shift: Shift) -> Int {
  left + (((right - left) * offset + @half_step(shift)) >> shift)
}

// Whether every operand and every result in `line` fits the width, as does the offset's mask.
pub spec fn Device.holds_line(self, left: Int, right: Int, offset: Int, shift: Shift) -> Bool {
  product = (right - left) * offset
  @holds(left)
    and @holds(right)
    and @holds(offset)
    and @holds((1 << shift) - 1)
    and @holds(@half_step(shift))
    and @holds(right - left)
    and @holds(product)
    and @holds(product + @half_step(shift))
    and @holds((product + @half_step(shift)) >> shift)
    and @holds(@line(left, right, offset, shift))
}

// An output never overshoots the entries on either side of it.
pub proof fn line_stays_between(device: Device, left: Int, right: Int, offset: Int, shift: Shift) {
  require 0 <= offset < 1 << shift
  claim min(left, right) <= device.line(left, right, offset, shift) <= max(left, right)

  // The product is at most a whole step's worth of the rise, and the bias is less than a step.
  prove min(right - left, 0) << shift <= (right - left) * offset <= max(right - left, 0) << shift
}

pub fn Device.highest(self) -> Int {
  claim result == (1 << (@width - 1)) - 1

  Int.max_value() >> (64 - @width)
}

pub fn Device.lowest(self) -> Int { -@highest() - 1 }

pub fn Device.range(self) -> Span { Span { first: @lowest(), last: @highest() } }

pub fn Device.fit(self, value: Int) -> Int? {
  claim result == if @holds(value) { some(value) } else { none }

  if @lowest() <= value <= @highest() { value } else { none }
}

// What the device adds before it shifts.
pub fn Device.bias(self, shift: Shift) -> Int {
  match @rounding {
    :nearest => (1 << shift) >> 1
    :down => 0
  }
}

// Returns the output between two entries, or none if any value on the way would overflow.
pub fn Device.interpolate(self, left: Entry, right: Entry, offset: Offset, shift: Shift) -> Int? {
  claim (result is not none) == @holds_line(left, right, offset, shift)
  claim if result is some(output) { output == @line(left, right, offset, shift) }
  claim if result is some(output) and offset < 1 << shift {
    min(left, right) <= output <= max(left, right)
  }

  proof if offset < 1 << shift { line_stays_between(self, left, right, offset, shift) }

  _ = try @fit((1 << shift) - 1)
  rise = try @fit((try @fit(right)) - (try @fit(left)))
  product = try @fit(rise * (try @fit(offset)))
  biased = try @fit(product + @bias(shift))
  @fit(left + (biased >> shift))
}
