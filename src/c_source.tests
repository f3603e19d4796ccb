// The proof in c_steps.stet is about exactly these lines. If one changes, change that file with it.
import ./device { Entry, Rounding }
import ./domain { Domain, whole }
import ./lookup { Spacing }
import ./samples { job_for, polynomial_in, stepped, table_for, working }
import ./verify

fn function_for(
  domain: Domain,
  take spacing: Spacing,
  entry_count: Size,
  rounding: Rounding,
  below: Int? = none,
  above: Int? = none,
) -> Text {
  job = stepped(job_for(polynomial_in(domain, "0"), "0", width: 16, rounding), below, above)
  table = table_for(job, spacing, :unsigned8, List.filled(entry_count, Entry(0)))

  function(verify.verify(job, table), "f")
}

test "the C for a table of every input is what was proved" {
  expect function_for(whole(8), :every_input, 256, :nearest) == """
    int16_t f_lookup(uint8_t x) \{
        return (int16_t)f_entries[x];
    }

    """
}

test "the C for an even table is what was proved" {
  expect function_for(whole(9), :even(7), 5, :nearest) == """
    int16_t f_lookup(uint16_t x) \{
        if (x > 511) x = 511;  // Don't read past the table.
        const uint8_t shift = 7;
        uint16_t i = (uint16_t)x >> shift;
        int16_t offset = (int16_t)(x & 127u);
        int16_t left = (int16_t)f_entries[i];
        int16_t rise = (int16_t)f_entries[i + 1] - left;
        int16_t product = rise * offset + (int16_t)(((uint16_t)1 << shift) >> 1);
        return left + (product >> shift);  // >> must round a negative number down.
    }

    """
}

test "the C for a crowded table is what was proved" {
  segments = [Segment { start: 0, shift: 2 }, Segment { start: 4, shift: 8 }]
  expect function_for(whole(8), :crowded(segments), 3, :down) == """
    int16_t f_lookup(uint8_t x) \{
        uint16_t i = 0, last = 1;
        while (i < last) \{
            uint16_t middle = last - ((last - i) >> 1);
            if (f_starts[middle] <= x) i = middle; else last = middle - 1;
        }
        uint8_t shift = f_shifts[i];
        int16_t offset = (int16_t)(x - f_starts[i]);
        int16_t left = (int16_t)f_entries[i];
        int16_t rise = (int16_t)f_entries[i + 1] - left;
        int16_t product = rise * offset;
        return left + (product >> shift);  // >> must round a negative number down.
    }

    """
}

test "the C for a working range is what was proved" {
  expect function_for(working(8, 5, 8), :every_input, 4, :nearest) == """
    int16_t f_lookup(uint8_t x) \{
        if (x < 5) x = 5;
        if (x > 8) x = 8;  // Don't read past the table.
        x = (uint8_t)(x - 5);  // Count from the first entry's input.
        return (int16_t)f_entries[x];
    }

    """
  expect function_for(working(16, 40_000, 65_535), :even(15), 2, :down).starts_with("""
    int16_t f_lookup(uint16_t x) \{
        if (x < 40000) x = 40000;
        x = (uint16_t)(x - 40000);  // Count from the first entry's input.
        const uint8_t shift = 15;

    """)

  segments = [Segment { start: 3, shift: 2 }, Segment { start: 7, shift: 8 }]
  expect function_for(working(8, 3, 99), :crowded(segments), 3, :down).starts_with("""
    int16_t f_lookup(uint8_t x) \{
        if (x < 3) x = 3;
        if (x > 99) x = 99;  // Don't read past the table.
        uint16_t i = 0, last = 1;

    """)
}

test "the C for named values is what was proved" {
  expect function_for(working(8, 5, 8), :every_input, 4, :nearest, below: 0, above: 0) == """
    int16_t f_lookup(uint8_t x) \{
        if (x < 5) return 0;
        if (x > 8) return 0;
        x = (uint8_t)(x - 5);  // Count from the first entry's input.
        return (int16_t)f_entries[x];
    }

    """
  expect function_for(working(8, 5, 8), :every_input, 4, :nearest, below: 0)
    .contains("    if (x < 5) return 0;\n    if (x > 8) x = 8;")
  expect function_for(working(8, 5, 8), :every_input, 4, :nearest, above: 0)
    .contains("    if (x < 5) x = 5;\n    if (x > 8) return 0;\n")
}

test "the lowest 64-bit value is written as a difference" {
  expect constant(Int.min_value()) == "-9223372036854775807 - 1"
  expect constant(Int.min_value() + 1) == "-9223372036854775807"
}
