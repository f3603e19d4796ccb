// What --c prints. The function's lines for each layout are in c_source.tests.
import server/scenarios { CommandResult, run_command, write_file }
import /src/main { with_tool }

test "prints the smallest table as C" with scenarios {
  with_tool(() => {
    source = run_command("--points corner --bits 7 --error 0 --width 16 --c level").stdout
    expect source.starts_with(
      "// Smallest table found: crowded, 3 entries of uint16_t, 10 bytes.\n"
    )
    expect source.contains("static const uint8_t level_starts[2] = \{\n    0, 8,\n};\n")
    expect source.contains("int16_t level_lookup(uint8_t x) \{\n    if (x > 127) x = 127;")
  })
}

test "a crowded table's C has the summary, three arrays and the function" with scenarios {
  options = "--points tank.csv --bits 7 --error 0 --width 16 --c tank"
  expected = """
    // Smallest table found: crowded, 3 entries of int16_t, 10 bytes.
    // Worst input: 0 gives -300, where the curve is -300. The error is 0.
    // All 128 inputs were checked, and nothing overflows signed 16-bit arithmetic.
    // The output never falls.
    #include <stdint.h>

    static const int16_t tank_entries[3] = \{
        -300, 500, 628,
    };

    static const uint8_t tank_starts[2] = \{
        0, 8,
    };

    static const uint8_t tank_shifts[2] = \{
        3, 7,
    };

    int16_t tank_lookup(uint8_t x) \{
        if (x > 127) x = 127;  // Don't read past the table.
        uint16_t i = 0, last = 1;
        while (i < last) \{
            uint16_t middle = last - ((last - i) >> 1);
            if (tank_starts[middle] <= x) i = middle; else last = middle - 1;
        }
        uint8_t shift = tank_shifts[i];
        int16_t offset = (int16_t)(x - tank_starts[i]);
        int16_t left = (int16_t)tank_entries[i];
        int16_t rise = (int16_t)tank_entries[i + 1] - left;
        int16_t product = rise * offset + (int16_t)(((uint16_t)1 << shift) >> 1);
        return left + (product >> shift);  // >> must round a negative number down.
    }

    """
  with_tool(() => {
    write_file("tank.csv", "# reading, level\n0,-300\n8,500\n127,619\n")
    expect run_command(options) == CommandResult { stdout: expected }
  })
}

test "an even table's C returns the named values, and counts from the working range"
    with scenarios {
  options =
    "--poly -520,1 --bits 11 --error 0 --inputs 20..2000 --below -1000 --above 4095 --c probe"
  expected = """
    // Smallest table found: even, 2 entries of int16_t, 4 bytes.
    // Worst input: 20 gives -500, where the curve is -500. The error is 0.
    // All 2048 inputs were checked, and nothing overflows signed 32-bit arithmetic.
    // The output never falls.
    // Inputs below 20 give -1000.
    // Inputs above 2000 give 4095.
    #include <stdint.h>

    static const int16_t probe_entries[2] = \{
        -500, 1548,
    };

    int32_t probe_lookup(uint16_t x) \{
        if (x < 20) return -1000;
        if (x > 2000) return 4095;
        x = (uint16_t)(x - 20);  // Count from the first entry's input.
        const uint8_t shift = 11;
        uint32_t i = (uint32_t)x >> shift;
        int32_t offset = (int32_t)(x & 2047u);
        int32_t left = (int32_t)probe_entries[i];
        int32_t rise = (int32_t)probe_entries[i + 1] - left;
        int32_t product = rise * offset + (int32_t)(((uint32_t)1 << shift) >> 1);
        return left + (product >> shift);  // >> must round a negative number down.
    }

    """
  with_tool(() => {
    expect run_command(options) == CommandResult { stdout: expected }
  })
}

test "the zones' lines head the C, with no line for elsewhere if they cover the working range"
    with scenarios {
  expected = """
    // Inputs outside 1..3 give the output of the nearer end.
    // In 2..3 the allowed error is 0.3334, and the worst is 0.3334, at input 2.
    // In 1..1 the allowed error is 0.5, and the worst is 0.3334, at input 1.
    // The outputs run from 0 to 1, within 0..9.
    #include <stdint.h>
    """
  options = "--poly 0,1/3 --bits 3 --error 0 --inputs 1..3 --zone 2..3=1/3 --zone 1..1=0.5"
  with_tool(() => {
    expect run_command("{options} --outputs 0..9 --c f").stdout.contains(expected)
  })
}

test "the named values head the C, which returns them" with scenarios {
  with_tool(() => {
    source = run_command(
      "--poly 0,9 --bits 4 --error 0 --inputs 4..11 --below -7 --above 300 --c f"
    ).stdout
    expect source.contains("// Inputs below 4 give -7.\n// Inputs above 11 give 300.\n#include")
    expect source.contains("    if (x < 4) return -7;\n    if (x > 11) return 300;\n")
  })
}
