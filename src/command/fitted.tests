// The report of a job with --inputs, --zone or --outputs.
import server/scenarios { CommandResult, run_command }
import /src/main { with_tool }

test "an even table starts at the working range, which is all that the points cover"
    with scenarios {
  options = "--points - --bits 12 --error 0 --inputs 300..3900"
  expected = """
    layout   entries  bytes  worst error  at input
    even           2      4            0       300
    crowded        2      7            0       300

    Smallest table found: even, 2 entries of int16_t, 4 bytes.
    Worst input: 300 gives -2000, where the curve is -2000. The error is 0.
    All 4096 inputs were checked, and nothing overflows signed 32-bit arithmetic.
    The output never falls.
    Inputs outside 300..3900 give the output of the nearer end.

    For an input x, where >> rounds down, and only x and i are unsigned:
      x = min(max(x, 300), 3900)
      i = (x - 300) >> 12
      offset = (x - 300) & 4095
      half = 2048
      rise = entry[i + 1] - entry[i]
      output = entry[i] + ((rise * offset + half) >> 12)

    i  input  entry
    0    300  -2000
    1   4396   6192

    """
  with_tool(() => {
    expect run_command(options, input: "300,-2000\n3900,5200\n")
      == CommandResult { stdout: expected }
  })
}

test "a crowded table's rows show real inputs, and the direction is the working range's"
    with scenarios {
  options = "--points - --bits 16 --error 0 --inputs 1001..61000"
  expected = """
    layout   entries  bytes  worst error  at input
    even         939   1878            0      1001
    crowded        3     12            0      1001

    Smallest table found: crowded, 3 entries of int16_t, 12 bytes.
    Worst input: 1001 gives -640, where the curve is -640. The error is 0.
    All 65536 inputs were checked, and nothing overflows signed 32-bit arithmetic.
    The output never falls.
    Inputs outside 1001..61000 give the output of the nearer end.

    For an input x, where >> rounds down, and only x, i and input[i] are unsigned:
      x = min(max(x, 1001), 61000)
      i = the last row with input[i] <= x
      offset = x - input[i]
      half = 1 << (shift[i] - 1), or 0 if shift[i] is 0
      rise = entry[i + 1] - entry[i]
      output = entry[i] + ((rise * offset + half) >> shift[i])

    i  input  entry  shift
    0   1001   -640      6
    1   1065      0     16
    2             0

    """
  with_tool(() => {
    expect run_command(options, input: "0,500\n1001,-640\n1065,0\n61000,0\n62000,-9000\n")
      == CommandResult { stdout: expected }
  })
}

test "a working range is stated even if it starts at 0, or has every input" with scenarios {
  with_tool(() => {
    report = run_command("--poly 0,0,0,1 --bits 2 --error 0 --inputs 0..3").stdout
    expect report.contains("Inputs outside 0..3 give the output of the nearer end.\n")
    expect report.contains("  x = min(max(x, 0), 3)\n  output = entry[x - 0]\n")
  })
}

test "every output is within the limits, though the last entry isn't" with scenarios {
  options = "--poly -150,20 --bits 4 --error 1 --rounding down --outputs -149..149"
  expected = """
    layout   entries  bytes  worst error  at input
    even           2      4            1         0
    crowded        2      6            1         0

    Smallest table found: even, 2 entries of int16_t, 4 bytes.
    Worst input: 0 gives -149, where the curve is -150. The error is 1.
    All 16 inputs were checked, and nothing overflows signed 32-bit arithmetic.
    The output never falls.
    The outputs run from -149 to 149, within -149..149.

    For an input x, where >> rounds down, and only x and i are unsigned:
      i = x >> 4
      offset = x & 15
      rise = entry[i + 1] - entry[i]
      output = entry[i] + ((rise * offset) >> 4)

    i  input  entry
    0      0   -149
    1     16    169

    """
  with_tool(() => {
    expect run_command(options) == CommandResult { stdout: expected }
  })
}

test "each zone has a line that covers all its inputs, and the rest have one too" with scenarios {
  options = "--poly 130,5,-1/8 --bits 3 --error 0.5 --zone 0..5=3 --zone 0..0=0"
  expected = """
    layout   entries  bytes  worst error  at input
    even           2      2        1.875         3
    crowded        2      4        1.875         3

    Smallest table found: even, 2 entries of uint8_t, 2 bytes.
    Worst input: 3 gives 142, where the curve is 143.875. The error is 1.875.
    All 8 inputs were checked, and nothing overflows signed 32-bit arithmetic.
    The output never falls.
    In 0..5 the allowed error is 3, and the worst is 1.875, at input 3.
    In 0..0 the allowed error is 0, and the worst is 0, at input 0.
    Elsewhere the allowed error is 0.5, and the worst is 0.5, at input 6.

    For an input x, where >> rounds down, and only x and i are unsigned:
      i = x >> 3
      offset = x & 7
      half = 4
      rise = entry[i + 1] - entry[i]
      output = entry[i] + ((rise * offset + half) >> 3)

    i  input  entry
    0      0    130
    1      8    163

    """
  with_tool(() => {
    expect run_command(options) == CommandResult { stdout: expected }
  })
}

test "a working range, a zone and limits work together" with scenarios {
  options =
    "--poly 0,0,4 --bits 8 --width 16 --error 1 --inputs 5..8 --zone 5..7=0 --outputs 0..255"
  expected = """
    layout   entries  bytes  worst error  at input
    even           4      4            1         8
    crowded        5     13            1         8

    Smallest table found: even, 4 entries of uint8_t, 4 bytes.
    Worst input: 8 gives 255, where the curve is 256. The error is 1.
    All 256 inputs were checked, and nothing overflows signed 16-bit arithmetic.
    The output never falls.
    Inputs outside 5..8 give the output of the nearer end.
    In 5..7 the allowed error is 0, and the worst is 0, at input 5.
    Elsewhere the allowed error is 1, and the worst is 1, at input 8.
    The outputs run from 100 to 255, within 0..255.

    For an input x, where only x is unsigned:
      x = min(max(x, 5), 8)
      output = entry[x - 5]

    i  input  entry
    0      5    100
    1      6    144
    2      7    196
    3      8    255

    """
  with_tool(() => {
    expect run_command(options) == CommandResult { stdout: expected }
  })
}
