// A lookup table, and the output that the device gets from it.
import ./device { Device, Entry, Shift, line_stays_between }
import ./domain { Domain, Input, InputBits }
import ./named { NamedValues }
import ./span { Span }

// The integer types that entries can be stored in.
pub table Storage | c_name: Str | bytes: Int | lowest: Entry  | highest: Entry {
  unsigned8       | "uint8_t"   | 1          | 0              | 255
  signed8         | "int8_t"    | 1          | -128           | 127
  unsigned16      | "uint16_t"  | 2          | 0              | 65_535
  signed16        | "int16_t"   | 2          | -32_768        | 32_767
  unsigned32      | "uint32_t"  | 4          | 0              | 4_294_967_295
  signed32        | "int32_t"   | 4          | -2_147_483_648 | 2_147_483_647
}

// Each type is the C type that it's named as: it has that type's size, and just its range.
claim every storage: Storage {
  bits = 8 * storage.bytes
  if storage.lowest < 0 {
    storage.c_name == "int{bits}_t"
      and storage.lowest == -(1 << (bits - 1))
      and storage.highest == (1 << (bits - 1)) - 1
  } else {
    storage.c_name == "uint{bits}_t" and storage.lowest == 0 and storage.highest == (1 << bits) - 1
  }
}

pub fn Storage.range(self) -> Span { Span { first: @lowest, last: @highest } }

// The inputs from one entry up to the next. The last segment may reach past the working range.
pub data Segment { start: Input, shift: Shift }

pub fn Segment.end(self) -> Int { @start + (1 << @shift) }

pub type Spacing =
  | every_input             // Each input in the working range has an entry of its own.
  | even(shift: Shift)      // Every segment has the same length.
  | crowded(List<Segment>)  // The device searches the segments, so they're stored too.

pub data Table {
  domain: Domain,
  named: NamedValues = NamedValues {},
  spacing: Spacing,
  storage: Storage,
  entries: List<Entry>,
}
  where named.suit(domain),
    covers_inputs(domain, spacing, entries.size),
    entries.all(entry => storage.lowest <= entry <= storage.highest)

// Whether each input in the working range is in exactly one segment, each segment starts in that
// range, and each has an entry at both ends.
fn covers_inputs(domain: Domain, spacing: Spacing, entry_count: Size) -> Bool {
  match spacing {
    :every_input => entry_count == domain.size()
    :even(shift) => shift <= domain.bits and entry_count == ((domain.size() - 1) >> shift) + 2
    :crowded(segments) => segments.size > 0
      and entry_count == segments.size + 1
      and segments[0].start == domain.first
      and every i in 1..segments.size { segments[i].start == segments[i - 1].end() }
      and segments[segments.size - 1].start <= domain.last < segments[segments.size - 1].end()
  }
}

// The type that holds an input, and so a segment's start.
pub fn input_storage(bits: InputBits) -> Storage {
  if bits <= 8 { :unsigned8 } else { :unsigned16 }
}

// Every segment starts at a real input, and so its start can be stored as one.
pub proof fn starts_are_inputs(table: Table) {
  claim if table.spacing is :crowded(segments) {
    every segment in segments { segment.start <= input_storage(table.domain.bits).highest }
  }
}

// The bytes in the narrowest integer type that can tell this many values apart.
spec fn bytes_for(value_count: Int) -> Int {
  if value_count <= 256 { 1 } else if value_count <= 65_536 { 2 } else { 4 }
}

// The size of all the table's arrays. A crowded segment needs its start and a byte for its shift.
pub fn Table.bytes(self) -> Int {
  spec entry_bytes = @entries.size * bytes_for(@storage.highest - @storage.lowest + 1)
  claim result == match @spacing {
    :every_input | :even(_) => entry_bytes
    :crowded(segments) => entry_bytes + segments.size * bytes_for(1 << @domain.bits) + segments.size
  }

  segment_count = if @spacing is :crowded(segments) { segments.size } else { 0 }
  @entries.size * @storage.bytes + segment_count * (input_storage(@domain.bits).bytes + 1)
}

// The input that an entry stands for. A final entry's is beyond the working range.
pub fn Table.input_at(self, index: Size) -> Int {
  require index < @entries.size
  claim never panics

  match @spacing {
    :every_input => @domain.first + index
    :even(shift) => @domain.first + (index << shift)
    :crowded(segments) => if index == 0 { @domain.first } else { segments[index - 1].end() }
  }
}

// Returns the segment that holds an input, and the index of the entry at its start.
pub fn Table.locate(self, input: Input) -> (Size, Segment) {
  require @domain.first <= input <= @domain.last
  claim result.1.start <= input < result.1.end()
  claim match @spacing {
    :every_input => result.0 == input - @domain.first
    :even(shift) =>
      result.1.shift == shift and result.1.start == @domain.first + (result.0 << shift)
    :crowded(segments) => segments.get(result.0) == result.1
  }

  claim result.0 < if @spacing is :every_input { @entries.size } else { @entries.size - 1 }

  place = input - @domain.first
  match @spacing {
    :every_input => (place, Segment { start: input, shift: 0 })
    :even(shift) => {
      index = place >> shift
      (index, Segment { start: @domain.first + (index << shift), shift })
    }
    :crowded(segments) => {
      index = segments.partition_point(segment => segment.start <= input) - 1
      (index, segments[index])
    }
  }
}

// The printed rows lead to the segment that was checked: it's the last row whose input is at most
// x, and the next row is one whole step further on.
pub proof fn rows_agree_with_locate(table: Table, input: Input) {
  require table.domain.first <= input <= table.domain.last

  spec index = table.locate(input).0
  spec segment = table.locate(input).1
  claim table.input_at(index) == segment.start
  claim every later in index + 1..table.entries.size { table.input_at(later) > input }
  claim if table.spacing is not :every_input { table.input_at(index + 1) == segment.end() }
}

pub fn Table.named_output(self, x: Int) -> Int? { @named.for_input(@domain, x) }

// Returns the device's output for an input, or none if any value on the way would overflow.
pub fn Table.run(self, device: Device, x: Input) -> Int? {
  claim (result is not none) == @stays_in_width(device, x)
  claim if result is some(output) { output == @output(device, x) }

  if @named_output(x) is some(value) { return device.fit(value) }
  input = @domain.nearest(x)
  (index, segment) = @locate(input)
  if @spacing is :every_input { return device.fit(@entries[index]) }
  device.interpolate(@entries[index], @entries[index + 1], input - segment.start, segment.shift)
}

pub spec fn Table.output(self, device: Device, x: Int) -> Int {
  if @named_output(x) is some(value) { return value }
  input = min(max(x, @domain.first), @domain.last)
  if @spacing is :every_input { return @entries[input - @domain.first] }
  (index, segment) = @locate(input)
  device.line(@entries[index], @entries[index + 1], input - segment.start, segment.shift)
}

pub spec fn Table.stays_in_width(self, device: Device, x: Int) -> Bool {
  if @named_output(x) is some(value) { return device.holds(value) }
  input = min(max(x, @domain.first), @domain.last)
  if @spacing is :every_input { return device.holds(@entries[input - @domain.first]) }
  (index, segment) = @locate(input)
  device.holds_line(@entries[index], @entries[index + 1], input - segment.start, segment.shift)
}

// On a side that has no named value, an input gives exactly the output of the nearer end.
pub proof fn outside_gives_nearer_end(table: Table, device: Device, x: Input) {
  claim if x < table.domain.first and table.named.below is none {
    table.run(device, x) == table.run(device, table.domain.first)
  }

  claim if x > table.domain.last and table.named.above is none {
    table.run(device, x) == table.run(device, table.domain.last)
  }
}

// In the working range, an output lies between two entries, so it fits their type.
pub proof fn output_fits_storage(table: Table, device: Device, input: Input) {
  require table.domain.first <= input <= table.domain.last
  claim table.storage.lowest <= table.output(device, input) <= table.storage.highest

  if table.spacing is not :every_input {
    (index, segment) = table.locate(input)
    (left, right) = (table.entries[index], table.entries[index + 1])
    line_stays_between(device, left, right, input - segment.start, segment.shift)
  }
}
