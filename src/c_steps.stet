// The steps of the C that c_source writes, line for line, and a proof that they give the output
// that was checked. The program never runs any of this. If you change the C, change this with it.
part proofs/c_steps

import ./c_integers { Compiler, CType, OutOfRange, Value, of_storage }
import ./device { Device, Shift }
import ./domain { Input }
import ./lookup { Segment, Table }
import ./verify { Passed, is_in_limits }

// The C holds offsets and indexes in the device's width, so it needs both of these.
pub spec fn can_be_written(passed: Passed) -> Bool {
  table = passed.table
  table.domain.bits <= passed.job.device.width and table.entries.size <= 1 << table.domain.bits
}

// Whether int has 16 bits or 32, and for any x that the function can be given, no step overflows,
// wraps, shifts too far or reads outside an array, and the result is the checked output.
pub proof fn gives_checked_output(c: Compiler, passed: Passed, x: Input) {
  (table, device) = (passed.table, passed.job.device)

  require can_be_written(passed), x <= lookup.input_storage(table.domain.bits).highest

  claim function(c, table, device, x) returns output and output == table.output(device, x)

  // No argument gives an output outside the limits, even one that has more bits than an input.
  claim function(c, table, device, x) returns output and is_in_limits(passed.job, output)

  // Any argument beyond the working range gives exactly the value that the user named for its side.
  claim if x < passed.job.curve.domain.first and passed.job.named.below is some(value) {
    function(c, table, device, x) returns output and output == value
  }

  claim if x > passed.job.curve.domain.last and passed.job.named.above is some(value) {
    function(c, table, device, x) returns output and output == value
  }

  if table.named_output(x) is some(value) {
    // An argument may have more bits than an input, so go by the nearest input that was checked.
    prove table.stays_in_width(device, x.clamp(table.domain.first - 1, table.domain.last + 1))
    named_value_is_right(c, table, device, x, value)
  } else {
    input = table.domain.nearest(x)
    in_range_is_right(c, table, device, input)
  }
}

spec data Location { i: Value, shift: Value, offset: Value }

spec fn signed(device: Device) -> CType { CType { bits: device.width, is_signed: true } }

spec fn unsigned(device: Device) -> CType { CType { bits: device.width, is_signed: false } }

spec fn input_type(table: Table) -> CType { of_storage(lookup.input_storage(table.domain.bits)) }

spec fn function(c: Compiler, table: Table, device: Device, argument: Int) -> Int fails OutOfRange {
  (first, last) = (c.literal(table.domain.first), c.literal(table.domain.last))
  var x = input_type(table).make(argument)
  if table.named.below is some(value) {
    if c.is_less(x, first) { return constant(c, value).cast(signed(device)).number }
  } else if first.number > 0 {
    if c.is_less(x, first) { x = first.cast(x.type) }
  }

  if table.named.above is some(value) {
    if c.is_less(last, x) { return constant(c, value).cast(signed(device)).number }
  } else if last.number < lookup.input_storage(table.domain.bits).highest {
    if c.is_less(last, x) { x = last.cast(x.type) }
  }

  in_range(c, table, device, x)
}

// The rest of the function, once x is in the working range.
spec fn in_range(c: Compiler, table: Table, device: Device, input: Value) -> Int fails OutOfRange {
  first = c.literal(table.domain.first)
  var x = input
  if first.number > 0 and table.spacing is not :crowded(_) { x = c.subtract(x, first).cast(x.type) }

  output = match table.spacing {
    :every_input => entry(table, x).cast(signed(device))
    :even(shift) => interpolation(c, table, device, even_location(c, device, shift, x))
    :crowded(segments) => interpolation(c, table, device, crowded_location(c, device, segments, x))
  }

  output.number
}

spec fn constant(c: Compiler, value: Int) -> Value fails OutOfRange {
  if value == Int.min_value() {
    return c.subtract(c.negate(c.literal(-(value + 1))), c.literal(1))
  }

  if value < 0 { c.negate(c.literal(-value)) } else { c.literal(value) }
}

spec fn even_location(c: Compiler, device: Device, places: Shift, x: Value) -> Location
    fails OutOfRange {
  shift = c.literal(places).cast(of_storage(:unsigned8))
  i = c.shift_right(x.cast(unsigned(device)), shift).cast(unsigned(device))
  offset = c.bit_and(x, c.unsigned_literal((1 << places) - 1)).cast(signed(device))
  Location { i, shift, offset }
}

spec fn crowded_location(c: Compiler, device: Device, segments: [Segment], x: Value) -> Location
    fails OutOfRange {
  first = c.literal(0).cast(unsigned(device))
  last = c.literal(segments.size - 1).cast(unsigned(device))
  i = search_loop(c, segments, x, first, last)
  shift = of_storage(:unsigned8).make(segment_at(segments, i).shift)
  offset = c.subtract(x, x.type.make(segment_at(segments, i).start)).cast(signed(device))
  Location { i, shift, offset }
}

// Returns i once the loop has ended. The starts have the same type as x.
spec fn search_loop(c: Compiler, segments: [Segment], x: Value, i: Value, last: Value) -> Value
    fails OutOfRange {
  decreases last.number - i.number

  if not c.is_less(i, last) { return i }
  middle = c.subtract(last, c.shift_right(c.subtract(last, i), c.literal(1))).cast(i.type)
  if not c.is_less(x, x.type.make(segment_at(segments, middle).start)) {
    search_loop(c, segments, x, middle, last)
  } else {
    search_loop(c, segments, x, i, c.subtract(middle, c.literal(1)).cast(last.type))
  }
}

spec fn interpolation(c: Compiler, table: Table, device: Device, at: Location) -> Value
    fails OutOfRange {
  left = entry(table, at.i).cast(signed(device))
  right = entry(table, c.add(at.i, c.literal(1))).cast(signed(device))
  line(c, device, left, right, at.offset, at.shift)
}

spec fn line(
  c: Compiler,
  device: Device,
  left: Value,
  right: Value,
  offset: Value,
  shift: Value,
) -> Value fails OutOfRange {
  rise = c.subtract(right, left).cast(signed(device))
  var product = c.multiply(rise, offset)
  if device.rounding is :nearest {
    step = c.shift_left(c.literal(1).cast(unsigned(device)), shift)
    product = c.add(product, c.shift_right(step, c.literal(1)).cast(signed(device)))
  }

  c.add(left, c.shift_right(product.cast(signed(device)), shift)).cast(signed(device))
}

spec fn entry(table: Table, index: Value) -> Value fails OutOfRange {
  of_storage(table.storage).make(table.entries.get(index.number) else fail OutOfRange {})
}

spec fn segment_at(segments: [Segment], index: Value) -> Segment fails OutOfRange {
  segments.get(index.number) else fail OutOfRange {}
}
