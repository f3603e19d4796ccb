part of c_steps

// What the C's i, shift and offset have to be for an input.
spec fn location_of(table: Table, device: Device, input: Input) -> Location {
  require table.domain.first <= input <= table.domain.last

  (index, segment) = table.locate(input)
  Location {
    i: Value { number: index, type: unsigned(device) },
    shift: Value { number: segment.shift, type: of_storage(:unsigned8) },
    offset: Value { number: input - segment.start, type: signed(device) },
  }
}

proof fn named_value_is_right(c: Compiler, table: Table, device: Device, x: Input, value: Int) {
  require table.named_output(x) == value, device.holds(value), input_type(table).holds(x)
  claim function(c, table, device, x) returns output and output == value

  prove constant(c, value) returns written and written.number == value
}

proof fn in_range_is_right(c: Compiler, table: Table, device: Device, input: Input) {
  require table.domain.bits <= device.width, table.entries.size <= 1 << table.domain.bits
  require table.domain.first <= input <= table.domain.last, table.stays_in_width(device, input)
  claim in_range(c, table, device, Value { number: input, type: input_type(table) }) returns output
    and output == table.output(device, input)

  if table.spacing is :even(shift) {
    even_location_is_right(c, table, device, shift, input)
    interpolation_is_right(c, table, device, input)
  }

  if table.spacing is :crowded(segments) {
    crowded_location_is_right(c, table, device, segments, input)
    interpolation_is_right(c, table, device, input)
  }
}

proof fn even_location_is_right(
  c: Compiler,
  table: Table,
  device: Device,
  shift: Shift,
  input: Input,
) {
  require table.spacing == :even(shift), table.domain.bits <= device.width
  require table.domain.first <= input <= table.domain.last, table.stays_in_width(device, input)

  spec place = input - table.domain.first
  claim even_location(c, device, shift, Value { number: place, type: input_type(table) }) returns at
    and at == location_of(table, device, input)

  prove (place & ((1 << shift) - 1)) == place - ((place >> shift) << shift)
}

proof fn crowded_location_is_right(
  c: Compiler,
  table: Table,
  device: Device,
  segments: [Segment],
  input: Input,
) {
  require table.spacing is :crowded(own) and own == segments
  require table.domain.bits <= device.width, table.entries.size <= 1 << table.domain.bits
  require table.domain.first <= input <= table.domain.last, table.stays_in_width(device, input)
  claim crowded_location(c, device, segments, Value {
    number: input,
    type: input_type(table),
  }) returns at and at == location_of(table, device, input)

  index = table.locate(input).0
  x = Value { number: input, type: input_type(table) }
  prove every i, segment in segments { (segment.start <= input) == (i <= index) }
  prove every segment in segments { x.type.holds(segment.start) }
  search_finds(c, segments, x, unsigned(device), index, 0, segments.size - 1)
}

proof fn search_finds(
  c: Compiler,
  segments: [Segment],
  x: Value,
  type: CType,
  index: Int,
  low: Int,
  high: Int,
) {
  require not x.type.is_signed, x.type.holds(x.number), not type.is_signed, type.holds(high)
  require every i, segment in segments { (segment.start <= x.number) == (i <= index) }
  require every segment in segments { x.type.holds(segment.start) }
  require 0 <= low <= index <= high < segments.size
  claim search_loop(
    c,
    segments,
    x,
    Value { number: low, type },
    Value { number: high, type },
  ) returns i and i == Value { number: index, type }
  decreases high - low

  if low < high {
    middle = high - ((high - low) >> 1)
    if middle <= index {
      search_finds(c, segments, x, type, index, middle, high)
    } else {
      search_finds(c, segments, x, type, index, low, middle - 1)
    }
  }
}

proof fn interpolation_is_right(c: Compiler, table: Table, device: Device, input: Input) {
  require table.spacing is not :every_input
  require table.domain.bits <= device.width, table.entries.size <= 1 << table.domain.bits
  require table.domain.first <= input <= table.domain.last, table.stays_in_width(device, input)
  claim interpolation(c, table, device, location_of(table, device, input)) returns output
    and output.number == table.output(device, input)

  (index, segment) = table.locate(input)
  (left, right) = (table.entries[index], table.entries[index + 1])
  at = location_of(table, device, input)
  prove entry(table, at.i) returns value and value.number == left
  prove entry(table, c.add(at.i, c.literal(1))) returns value and value.number == right
  line_is_right(c, device, left, right, input - segment.start, segment.shift)
}

proof fn line_is_right(
  c: Compiler,
  device: Device,
  left: Int,
  right: Int,
  offset: Int,
  shift: Shift,
) {
  type = signed(device)

  require device.holds_line(left, right, offset, shift)

  claim line(
    c,
    device,
    Value { number: left, type },
    Value { number: right, type },
    Value { number: offset, type },
    Value { number: shift, type: of_storage(:unsigned8) },
  ) returns output and output.number == device.line(left, right, offset, shift)

  prove shift < device.width
  cases device.width, c.int_bits, device.rounding
}
