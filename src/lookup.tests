import ./domain { whole }
import ./samples { working }

const plain = Device { width: 16, rounding: :down }

fn outputs(table: Table) -> List<Int?> {
  List.filled_by(1 << table.domain.bits, input => table.run(plain, input))
}

fn crowded(segments: [(Input, Shift)]) -> Spacing {
  :crowded(segments.map(((start, shift)) => Segment { start, shift }))
}

test "a table with an entry for every input needs no arithmetic" {
  table = Table {
    domain: whole(1),
    spacing: :every_input,
    storage: :signed16,
    entries: [-30_000, 30_000],
  }

  expect outputs(table) == [-30_000, 30_000]
  expect table.bytes() == 4
}

test "an even table's last entry is one past the last input" {
  table = Table { domain: whole(3), spacing: :even(2), storage: :unsigned8, entries: [0, 4, 44] }
  expect outputs(table) == [0, 1, 2, 3, 4, 14, 24, 34]
  expect table.bytes() == 3
}

test "a crowded table finds each input's segment, and pays for storing them" {
  spacing = crowded([(0, 0), (1, 1), (3, 3)])
  table = Table { domain: whole(3), spacing, storage: :unsigned16, entries: [100, 50, 30, 22] }
  expect outputs(table) == [100, 50, 40, 30, 29, 28, 27, 26]
  expect table.bytes() == 4 * 2 + 3 * 2
}

test "an overflow shows only at the inputs that cause it" {
  table = Table { domain: whole(2), spacing: :even(2), storage: :unsigned16, entries: [0, 12_000] }
  expect outputs(table) == [0, 3000, 6000, none]
}

test "segments have to cover every input once" {
  expect covers_inputs(whole(2), crowded([(0, 1), (2, 1)]), 3)
  expect not covers_inputs(whole(2), crowded([(0, 1), (2, 1)]), 2)
  expect not covers_inputs(whole(2), crowded([(0, 0), (2, 1)]), 3)
  expect not covers_inputs(whole(2), crowded([(0, 2), (2, 1)]), 3)
  expect not covers_inputs(whole(2), crowded([(0, 1), (2, 0)]), 3)
  expect not covers_inputs(whole(2), crowded([(1, 2)]), 2)
  expect not covers_inputs(whole(2), crowded([]), 1)
}

test "every layout starts at the working range, and holds each end's output beyond it" {
  (spacing, entries): (Spacing, List<Entry>) = each(
    (:every_input, [10, 20, 30, 34]),
    (:even(1), [10, 30, 38]),
    (crowded([(2, 1), (4, 3)]), [10, 30, 62]),
  )
  table = Table { domain: working(3, 2, 5), spacing, storage: :unsigned8, entries }
  expect outputs(table) == [10, 10, 10, 20, 30, 34, 34, 34]
  expect table.input_at(0) == 2
}

test "no segment starts outside the working range" {
  domain = working(4, 3, 7)
  expect covers_inputs(domain, crowded([(3, 2), (7, 4)]), 3)
  expect not covers_inputs(domain, crowded([(3, 2), (7, 0), (8, 0)]), 4)
  expect not covers_inputs(domain, crowded([(0, 3)]), 2)
  expect [2, 3, 4].filter(count => covers_inputs(domain, :even(2), count)) == [3]
}

test "a named value takes the place of the nearer end's output, on just its side" {
  (below, above, expected): (Int?, Int?, List<Int?>) = each(
    (-900, none, [-900, -900, 10, 20, 30, 34, 34, 34]),
    (none, 900, [10, 10, 10, 20, 30, 34, 900, 900]),
    (0, 32_767, [0, 0, 10, 20, 30, 34, 32_767, 32_767]),
    (0, 32_768, [0, 0, 10, 20, 30, 34, none, none]),
  )
  table = Table {
    domain: working(3, 2, 5),
    named: NamedValues { below, above },
    spacing: :even(1),
    storage: :unsigned8,
    entries: [10, 30, 38],
  }

  expect outputs(table) == expected and table.bytes() == 3
}
