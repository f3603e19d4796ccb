// The report of each layout: which one is chosen, its counts, its arithmetic and its rows.
import server/scenarios { CommandResult, run_command }
import /src/main { with_tool }

test "prints an even table, its worst input and its arithmetic" with scenarios {
  expected = """
    layout   entries  bytes  worst error  at input
    even           3      3            3         2
    crowded        3      7            3         2

    Smallest table found: even, 3 entries of uint8_t, 3 bytes.
    Worst input: 2 gives 4, where the curve is 1. The error is 3.
    All 16 inputs were checked, and nothing overflows signed 32-bit arithmetic.
    The output never falls.

    For an input x, where >> rounds down, and only x and i are unsigned:
      i = x >> 3
      offset = x & 7
      half = 4
      rise = entry[i + 1] - entry[i]
      output = entry[i] + ((rise * offset + half) >> 3)

    i  input  entry
    0      0      0
    1      8     14
    2     16     62

    """
  with_tool(() => {
    expect run_command("--poly 0,0,1/4 --bits 4 --error 3") == CommandResult { stdout: expected }
  })
}

test "prints a crowded table if that is smaller" with scenarios {
  expected = """
    layout   entries  bytes  worst error  at input
    even          33     66            0         0
    crowded        3     10            0         0

    Smallest table found: crowded, 3 entries of uint16_t, 10 bytes.
    Worst input: 0 gives 0, where the curve is 0. The error is 0.
    All 256 inputs were checked, and nothing overflows signed 32-bit arithmetic.
    The output never falls.

    For an input x, where >> rounds down, and only x, i and input[i] are unsigned:
      i = the last row with input[i] <= x
      offset = x - input[i]
      half = 1 << (shift[i] - 1), or 0 if shift[i] is 0
      rise = entry[i + 1] - entry[i]
      output = entry[i] + ((rise * offset + half) >> shift[i])

    i  input  entry  shift
    0      0      0      3
    1      8    800      8
    2          1056

    """
  with_tool(() => {
    expect run_command("--points corner --bits 8 --error 0") == CommandResult { stdout: expected }
  })
}

test "a tie in bytes goes to the even table, though it has more entries" with scenarios {
  options = "--points - --bits 4 --error 0"
  expected = """
    layout   entries  bytes  worst error  at input
    even          16     16            0         0
    crowded        6     16            0         0

    Smallest table found: even, 16 entries of uint8_t, 16 bytes.
    Worst input: 0 gives 0, where the curve is 0. The error is 0.
    All 16 inputs were checked, and nothing overflows signed 32-bit arithmetic.

    For an input x, where only x is unsigned:
      output = entry[x]

     i  input  entry
     0      0      0
     1      1    200
     2      2      0
     3      3    200
     4      4      0
     5      5      0
     6      6      0
     7      7      0
     8      8      0
     9      9      0
    10     10      0
    11     11      0
    12     12      0
    13     13      0
    14     14      0
    15     15      0

    """
  with_tool(() => {
    expect run_command(options, input: "0 0\n1 200\n2 0\n3 200\n4 0\n15 0\n")
      == CommandResult { stdout: expected }
  })
}

test "the comparison has no crowded row if a jump overflows the width" with scenarios {
  options = "--points - --bits 2 --error 0 --width 8"
  expected = """
    layout  entries  bytes  worst error  at input
    even          4      4            0         0

    Smallest table found: even, 4 entries of int8_t, 4 bytes.
    Worst input: 0 gives -100, where the curve is -100. The error is 0.
    All 4 inputs were checked, and nothing overflows signed 8-bit arithmetic.
    The output never falls.

    For an input x, where only x is unsigned:
      output = entry[x]

    i  input  entry
    0      0   -100
    1      1   -100
    2      2    100
    3      3    100

    """
  with_tool(() => {
    expect run_command(options, input: "0,-100\n1,-100\n2,100\n3,100\n")
      == CommandResult { stdout: expected }
  })
}

test "a long segment starts right at a corner" with scenarios {
  points = "0,0\n64,0\n32832,32768\n65535,65\n"
  expected = """
    layout   entries  bytes  worst error  at input
    even        1025   2050            0         0
    crowded        4     17            0         0

    Smallest table found: crowded, 4 entries of uint16_t, 17 bytes.
    Worst input: 0 gives 0, where the curve is 0. The error is 0.
    All 65536 inputs were checked, and nothing overflows signed 32-bit arithmetic.

    For an input x, where >> rounds down, and only x, i and input[i] are unsigned:
      i = the last row with input[i] <= x
      offset = x - input[i]
      half = 1 << (shift[i] - 1), or 0 if shift[i] is 0
      rise = entry[i + 1] - entry[i]
      output = entry[i] + ((rise * offset + half) >> shift[i])

    i  input  entry  shift
    0      0      0      6
    1     64      0     15
    2  32832  32768     15
    3             0

    """
  with_tool(() => {
    expect run_command("--points - --bits 16 --error 0 --width 32", input: points)
      == CommandResult { stdout: expected }
  })
}

test "a narrow width splits the stretch after a corner just once" with scenarios {
  points = "0,0\n1,5\n2,9\n65535,9\n"
  expected = """
    layout   entries  bytes  worst error  at input
    even       32769  32769            0         0
    crowded        4     13            0         0

    Smallest table found: crowded, 4 entries of uint8_t, 13 bytes.
    Worst input: 0 gives 0, where the curve is 0. The error is 0.
    All 65536 inputs were checked, and nothing overflows signed 16-bit arithmetic.
    The output never falls.

    For an input x, where >> rounds down, and only x, i and input[i] are unsigned:
      i = the last row with input[i] <= x
      offset = x - input[i]
      half = 1 << (shift[i] - 1), or 0 if shift[i] is 0
      rise = entry[i + 1] - entry[i]
      output = entry[i] + ((rise * offset + half) >> shift[i])

    i  input  entry  shift
    0      0      0      1
    1      2      9     15
    2  32770      9     15
    3             9

    """
  with_tool(() => {
    expect run_command("--points - --bits 16 --error 0 --width 16", input: points)
      == CommandResult { stdout: expected }
  })
}

test "one segment covers all that follows an early corner" with scenarios {
  points = "0,-100\n4,-120\n65535,-120\n"
  expected = """
    layout   entries  bytes  worst error  at input
    even       16385  16385            0         0
    crowded        3      9            0         0

    Smallest table found: crowded, 3 entries of int8_t, 9 bytes.
    Worst input: 0 gives -100, where the curve is -100. The error is 0.
    All 65536 inputs were checked, and nothing overflows signed 32-bit arithmetic.
    The output never rises.

    For an input x, where >> rounds down, and only x, i and input[i] are unsigned:
      i = the last row with input[i] <= x
      offset = x - input[i]
      half = 1 << (shift[i] - 1), or 0 if shift[i] is 0
      rise = entry[i + 1] - entry[i]
      output = entry[i] + ((rise * offset + half) >> shift[i])

    i  input  entry  shift
    0      0   -100      2
    1      4   -120     16
    2          -120

    """
  with_tool(() => {
    expect run_command("--points - --bits 16 --error 0 --width 32", input: points)
      == CommandResult { stdout: expected }
  })
}

test "one entry and one byte are singular, above the C too" with scenarios {
  options = "--poly 200 --bits 4 --error 0 --inputs 3..3 {each("", "--c f")}"
  with_tool(() => {
    expect run_command(options).stdout.contains("found: even, 1 entry of uint8_t, 1 byte.\n")
  })
}

// With no error allowed, these squares need an entry for every input.
test "each count in the summary is plain digits, with a singular just if it's 1" with scenarios {
  (constant, entry_bytes) = each((0, 1), (1000, 2), (100_000, 4))
  count = each(1, 3, 11, 1001)
  if count > 11 and entry_bytes < 4 { return }
  (bytes, last) = (count * entry_bytes, count - 1)
  with_tool(() => {
    report = run_command("--poly {constant},0,2 --bits 10 --error 0 --inputs 0..{last}").stdout
    expect report.contains(", {count} {if count == 1 { "entry" } else { "entries" }} of ")
    expect report.contains(", {bytes} {if bytes == 1 { "byte" } else { "bytes" }}.\n")
  })
}

test "states the arithmetic that was asked for" with scenarios {
  with_tool(() => {
    plain = run_command("--poly -1,-1 --bits 8 --error 0 --width 16 --rounding down").stdout
    expect plain.contains("signed 16-bit arithmetic.\nThe output never rises.\n")
    expect plain.contains("output = entry[i] + ((rise * offset) >> 7)\n")
    expect run_command("--poly 0,0,0,1 --bits 2 --error 0").stdout.contains("output = entry[x]\n")
  })
}

// In 8 bits, a whole step of 128 overflows, and so do an x above 127 if it's signed, and the 258
// that the last entry stands for.
test "the stated arithmetic fits a width that has no more bits than the input" with scenarios {
  expected = """
    For an input x, where >> rounds down, and only x, i and input[i] are unsigned:
      i = the last row with input[i] <= x
      offset = x - input[i]
      half = 1 << (shift[i] - 1), or 0 if shift[i] is 0
      rise = entry[i + 1] - entry[i]
      output = entry[i] + ((rise * offset + half) >> shift[i])

    i  input  entry  shift
    0      0      0      1
    1      2      9      7
    2    130      9      7
    3             9

    """
  with_tool(() => {
    result = run_command("--points - --bits 8 --width 8 --error 0", input: "0 0\n1 5\n2 9\n255 9")
    expect result.stdout.ends_with(expected)
  })
}
