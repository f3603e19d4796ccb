const plain = Device { width: 16, rounding: :down }

fn outputs(table: Table) -> List<Int?> {
  List.filled_by(1 << table.bits, input => table.run(plain, input))
}

fn crowded(segments: [(Input, Shift)]) -> Spacing {
  :crowded(segments.map(((start, shift)) => Segment { start, shift }))
}

test "a table with an entry for every input needs no arithmetic" {
  table = Table { bits: 1, spacing: :every_input, storage: :signed16, entries: [-30_000, 30_000] }
  expect outputs(table) == [-30_000, 30_000]
  expect table.bytes() == 4
}

test "an even table's last entry is one past the last input" {
  table = Table { bits: 3, spacing: :even(2), storage: :unsigned8, entries: [0, 4, 44] }
  expect outputs(table) == [0, 1, 2, 3, 4, 14, 24, 34]
  expect table.bytes() == 3
}

test "a crowded table finds each input's segment, and pays for storing them" {
  spacing = crowded([(0, 0), (1, 1), (3, 3)])
  table = Table { bits: 3, spacing, storage: :unsigned16, entries: [100, 50, 30, 22] }
  expect outputs(table) == [100, 50, 40, 30, 29, 28, 27, 26]
  expect table.bytes() == 4 * 2 + 3 * 2
}

test "an overflow shows only at the inputs that cause it" {
  table = Table { bits: 2, spacing: :even(2), storage: :unsigned16, entries: [0, 12_000] }
  expect outputs(table) == [0, 3000, 6000, none]
}

test "segments have to cover every input once" {
  expect covers_inputs(2, crowded([(0, 1), (2, 1)]), 3)
  expect not covers_inputs(2, crowded([(0, 1), (2, 1)]), 2)
  expect not covers_inputs(2, crowded([(0, 0), (2, 1)]), 3)
  expect not covers_inputs(2, crowded([(0, 2), (2, 1)]), 3)
  expect not covers_inputs(2, crowded([(0, 1), (2, 0)]), 3)
  expect not covers_inputs(2, crowded([(1, 2)]), 2)
  expect not covers_inputs(2, crowded([]), 1)
}
