// The proof in c_steps.stet is about exactly these lines. If one changes, change that file with it.
import ./device { Entry, Rounding }
import ./domain { InputBits }
import ./lookup { Spacing, Table }
import ./samples { job_for, polynomial }
import ./verify

fn function_for(
  bits: InputBits,
  take spacing: Spacing,
  entry_count: Size,
  rounding: Rounding,
) -> Text {
  job = job_for(polynomial(bits, "0"), "0", width: 16, rounding)
  table = Table {
    domain: job.curve.domain,
    spacing,
    storage: :unsigned8,
    entries: List.filled(entry_count, Entry(0)),
  }

  function(verify.verify(job, table), "f")
}

test "the C for a table of every input is what was proved" {
  expect function_for(8, :every_input, 256, :nearest) == """
    int16_t f_lookup(uint8_t x) \{
        return (int16_t)f_entries[x];
    }

    """
}

test "the C for an even table is what was proved" {
  expect function_for(9, :even(7), 5, :nearest) == """
    int16_t f_lookup(uint16_t x) \{
        if (x > 511) x = 511;  // Don't read past the table.
        const uint8_t shift = 7;
        uint16_t i = (uint16_t)x >> shift;
        int16_t offset = (int16_t)(x & 127u);
        int16_t left = (int16_t)f_entries[i];
        int16_t rise = (int16_t)f_entries[i + 1] - left;
        int16_t product = rise * offset + (int16_t)(((uint16_t)1 << shift) >> 1);
        return left + (product >> shift);  // >> must round a negative number down.
    }

    """
}

test "the C for a crowded table is what was proved" {
  segments = [Segment { start: 0, shift: 2 }, Segment { start: 4, shift: 8 }]
  expect function_for(8, :crowded(segments), 3, :down) == """
    int16_t f_lookup(uint8_t x) \{
        uint16_t i = 0, last = 1;
        while (i < last) \{
            uint16_t middle = last - ((last - i) >> 1);
            if (f_starts[middle] <= x) i = middle; else last = middle - 1;
        }
        uint8_t shift = f_shifts[i];
        int16_t offset = (int16_t)(x - f_starts[i]);
        int16_t left = (int16_t)f_entries[i];
        int16_t rise = (int16_t)f_entries[i + 1] - left;
        int16_t product = rise * offset;
        return left + (product >> shift);  // >> must round a negative number down.
    }

    """
}
