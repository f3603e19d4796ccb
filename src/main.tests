// These tests run the real main on a simulated machine.
import server/scenarios { CommandResult, run_command, start_command, write_file }

const corner = "0 0\n8 800\n255 1047\n"

fn with_tool(scene: fn()) {
  scenarios.run(main, autostart: false, files: [("corner", corner)], scene)
}

fn refusal(exit_code: u8, message: Str) -> CommandResult {
  CommandResult { exit_code, stderr: "fixtab: {message}\n" }
}

test "prints an even table, its worst input and its arithmetic" with scenarios {
  expected = """
    layout   entries  bytes  worst error  at input
    even           3      3            3         2
    crowded        3      7            3         2

    Smallest table found: even, 3 entries of uint8_t, 3 bytes.
    Worst input: 2 gives 4, where the curve is 1. The error is 3.
    All 16 inputs were checked, and nothing overflows signed 32-bit arithmetic.
    The output never falls.

    For an input x, where >> rounds down, and only x and i are unsigned:
      i = x >> 3
      offset = x & 7
      half = 4
      rise = entry[i + 1] - entry[i]
      output = entry[i] + ((rise * offset + half) >> 3)

    i  input  entry
    0      0      0
    1      8     14
    2     16     62

    """
  with_tool(() => {
    expect run_command("--poly 0,0,1/4 --bits 4 --error 3") == CommandResult { stdout: expected }
  })
}

test "prints a crowded table if that is smaller" with scenarios {
  expected = """
    layout   entries  bytes  worst error  at input
    even          33     66            0         0
    crowded        3     10            0         0

    Smallest table found: crowded, 3 entries of uint16_t, 10 bytes.
    Worst input: 0 gives 0, where the curve is 0. The error is 0.
    All 256 inputs were checked, and nothing overflows signed 32-bit arithmetic.
    The output never falls.

    For an input x, where >> rounds down, and only x, i and input[i] are unsigned:
      i = the last row with input[i] <= x
      offset = x - input[i]
      half = 1 << (shift[i] - 1), or 0 if shift[i] is 0
      rise = entry[i + 1] - entry[i]
      output = entry[i] + ((rise * offset + half) >> shift[i])

    i  input  entry  shift
    0      0      0      3
    1      8    800      8
    2          1056

    """
  with_tool(() => {
    expect run_command("--points corner --bits 8 --error 0") == CommandResult { stdout: expected }
  })
}

test "a long segment starts right at a corner" with scenarios {
  points = "0,0\n64,0\n32832,32768\n65535,65\n"
  expected = """
    layout   entries  bytes  worst error  at input
    even        1025   2050            0         0
    crowded        4     17            0         0

    Smallest table found: crowded, 4 entries of uint16_t, 17 bytes.
    Worst input: 0 gives 0, where the curve is 0. The error is 0.
    All 65536 inputs were checked, and nothing overflows signed 32-bit arithmetic.

    For an input x, where >> rounds down, and only x, i and input[i] are unsigned:
      i = the last row with input[i] <= x
      offset = x - input[i]
      half = 1 << (shift[i] - 1), or 0 if shift[i] is 0
      rise = entry[i + 1] - entry[i]
      output = entry[i] + ((rise * offset + half) >> shift[i])

    i  input  entry  shift
    0      0      0      6
    1     64      0     15
    2  32832  32768     15
    3             0

    """
  with_tool(() => {
    expect run_command("--points - --bits 16 --error 0 --width 32", input: points)
      == CommandResult { stdout: expected }
  })
}

test "a narrow width splits the stretch after a corner just once" with scenarios {
  points = "0,0\n1,5\n2,9\n65535,9\n"
  expected = """
    layout   entries  bytes  worst error  at input
    even       32769  32769            0         0
    crowded        4     13            0         0

    Smallest table found: crowded, 4 entries of uint8_t, 13 bytes.
    Worst input: 0 gives 0, where the curve is 0. The error is 0.
    All 65536 inputs were checked, and nothing overflows signed 16-bit arithmetic.
    The output never falls.

    For an input x, where >> rounds down, and only x, i and input[i] are unsigned:
      i = the last row with input[i] <= x
      offset = x - input[i]
      half = 1 << (shift[i] - 1), or 0 if shift[i] is 0
      rise = entry[i + 1] - entry[i]
      output = entry[i] + ((rise * offset + half) >> shift[i])

    i  input  entry  shift
    0      0      0      1
    1      2      9     15
    2  32770      9     15
    3             9

    """
  with_tool(() => {
    expect run_command("--points - --bits 16 --error 0 --width 16", input: points)
      == CommandResult { stdout: expected }
  })
}

test "one segment covers all that follows an early corner" with scenarios {
  points = "0,-100\n4,-120\n65535,-120\n"
  expected = """
    layout   entries  bytes  worst error  at input
    even       16385  16385            0         0
    crowded        3      9            0         0

    Smallest table found: crowded, 3 entries of int8_t, 9 bytes.
    Worst input: 0 gives -100, where the curve is -100. The error is 0.
    All 65536 inputs were checked, and nothing overflows signed 32-bit arithmetic.
    The output never rises.

    For an input x, where >> rounds down, and only x, i and input[i] are unsigned:
      i = the last row with input[i] <= x
      offset = x - input[i]
      half = 1 << (shift[i] - 1), or 0 if shift[i] is 0
      rise = entry[i + 1] - entry[i]
      output = entry[i] + ((rise * offset + half) >> shift[i])

    i  input  entry  shift
    0      0   -100      2
    1      4   -120     16
    2          -120

    """
  with_tool(() => {
    expect run_command("--points - --bits 16 --error 0 --width 32", input: points)
      == CommandResult { stdout: expected }
  })
}

test "an even table starts at the working range, which is all that the points cover"
    with scenarios {
  options = "--points - --bits 12 --error 0 --inputs 300..3900"
  expected = """
    layout   entries  bytes  worst error  at input
    even           2      4            0       300
    crowded        2      7            0       300

    Smallest table found: even, 2 entries of int16_t, 4 bytes.
    Worst input: 300 gives -2000, where the curve is -2000. The error is 0.
    All 4096 inputs were checked, and nothing overflows signed 32-bit arithmetic.
    The output never falls.
    Inputs outside 300..3900 give the output of the nearer end.

    For an input x, where >> rounds down, and only x and i are unsigned:
      x = min(max(x, 300), 3900)
      i = (x - 300) >> 12
      offset = (x - 300) & 4095
      half = 2048
      rise = entry[i + 1] - entry[i]
      output = entry[i] + ((rise * offset + half) >> 12)

    i  input  entry
    0    300  -2000
    1   4396   6192

    """
  with_tool(() => {
    expect run_command(options, input: "300,-2000\n3900,5200\n")
      == CommandResult { stdout: expected }
  })
}

test "a crowded table's rows show real inputs, and the direction is the working range's"
    with scenarios {
  options = "--points - --bits 16 --error 0 --inputs 1001..61000"
  expected = """
    layout   entries  bytes  worst error  at input
    even         939   1878            0      1001
    crowded        3     12            0      1001

    Smallest table found: crowded, 3 entries of int16_t, 12 bytes.
    Worst input: 1001 gives -640, where the curve is -640. The error is 0.
    All 65536 inputs were checked, and nothing overflows signed 32-bit arithmetic.
    The output never falls.
    Inputs outside 1001..61000 give the output of the nearer end.

    For an input x, where >> rounds down, and only x, i and input[i] are unsigned:
      x = min(max(x, 1001), 61000)
      i = the last row with input[i] <= x
      offset = x - input[i]
      half = 1 << (shift[i] - 1), or 0 if shift[i] is 0
      rise = entry[i + 1] - entry[i]
      output = entry[i] + ((rise * offset + half) >> shift[i])

    i  input  entry  shift
    0   1001   -640      6
    1   1065      0     16
    2             0

    """
  with_tool(() => {
    expect run_command(options, input: "0,500\n1001,-640\n1065,0\n61000,0\n62000,-9000\n")
      == CommandResult { stdout: expected }
  })
}

test "a working range is stated even if it starts at 0, or has every input" with scenarios {
  with_tool(() => {
    report = run_command("--poly 0,0,0,1 --bits 2 --error 0 --inputs 0..3").stdout
    expect report.contains("Inputs outside 0..3 give the output of the nearer end.\n")
    expect report.contains("  x = min(max(x, 0), 3)\n  output = entry[x - 0]\n")
  })
}

test "every output is within the limits, though the last entry isn't" with scenarios {
  options = "--poly -150,20 --bits 4 --error 1 --rounding down --outputs -149..149"
  expected = """
    layout   entries  bytes  worst error  at input
    even           2      4            1         0
    crowded        2      6            1         0

    Smallest table found: even, 2 entries of int16_t, 4 bytes.
    Worst input: 0 gives -149, where the curve is -150. The error is 1.
    All 16 inputs were checked, and nothing overflows signed 32-bit arithmetic.
    The output never falls.
    The outputs run from -149 to 149, within -149..149.

    For an input x, where >> rounds down, and only x and i are unsigned:
      i = x >> 4
      offset = x & 15
      rise = entry[i + 1] - entry[i]
      output = entry[i] + ((rise * offset) >> 4)

    i  input  entry
    0      0   -149
    1     16    169

    """
  with_tool(() => {
    expect run_command(options) == CommandResult { stdout: expected }
  })
}

test "each zone has a line that covers all its inputs, and the rest have one too" with scenarios {
  options = "--poly 130,5,-1/8 --bits 3 --error 0.5 --zone 0..5=3 --zone 0..0=0"
  expected = """
    layout   entries  bytes  worst error  at input
    even           2      2        1.875         3
    crowded        2      4        1.875         3

    Smallest table found: even, 2 entries of uint8_t, 2 bytes.
    Worst input: 3 gives 142, where the curve is 143.875. The error is 1.875.
    All 8 inputs were checked, and nothing overflows signed 32-bit arithmetic.
    The output never falls.
    In 0..5 the allowed error is 3, and the worst is 1.875, at input 3.
    In 0..0 the allowed error is 0, and the worst is 0, at input 0.
    Elsewhere the allowed error is 0.5, and the worst is 0.5, at input 6.

    For an input x, where >> rounds down, and only x and i are unsigned:
      i = x >> 3
      offset = x & 7
      half = 4
      rise = entry[i + 1] - entry[i]
      output = entry[i] + ((rise * offset + half) >> 3)

    i  input  entry
    0      0    130
    1      8    163

    """
  with_tool(() => {
    expect run_command(options) == CommandResult { stdout: expected }
  })
}

test "a working range, a zone and limits work together" with scenarios {
  options =
    "--poly 0,0,4 --bits 8 --width 16 --error 1 --inputs 5..8 --zone 5..7=0 --outputs 0..255"
  expected = """
    layout   entries  bytes  worst error  at input
    even           4      4            1         8
    crowded        5     13            1         8

    Smallest table found: even, 4 entries of uint8_t, 4 bytes.
    Worst input: 8 gives 255, where the curve is 256. The error is 1.
    All 256 inputs were checked, and nothing overflows signed 16-bit arithmetic.
    The output never falls.
    Inputs outside 5..8 give the output of the nearer end.
    In 5..7 the allowed error is 0, and the worst is 0, at input 5.
    Elsewhere the allowed error is 1, and the worst is 1, at input 8.
    The outputs run from 100 to 255, within 0..255.

    For an input x, where only x is unsigned:
      x = min(max(x, 5), 8)
      output = entry[x - 5]

    i  input  entry
    0      5    100
    1      6    144
    2      7    196
    3      8    255

    """
  with_tool(() => {
    expect run_command(options) == CommandResult { stdout: expected }
  })
}

test "the zones' lines head the C, with no line for elsewhere if they cover the working range"
    with scenarios {
  expected = """
    // Inputs outside 1..3 give the output of the nearer end.
    // In 2..3 the allowed error is 0.3334, and the worst is 0.3334, at input 2.
    // In 1..1 the allowed error is 0.5, and the worst is 0.3334, at input 1.
    // The outputs run from 0 to 1, within 0..9.
    #include <stdint.h>
    """
  options = "--poly 0,1/3 --bits 3 --error 0 --inputs 1..3 --zone 2..3=1/3 --zone 1..1=0.5"
  with_tool(() => {
    expect run_command("{options} --outputs 0..9 --c f").stdout.contains(expected)
  })
}

test "named values take the place of both ends' outputs" with scenarios {
  options = "--points - --bits 4 --error 0 --inputs 4..11 --below 0 --above 255"
  expected = """
    layout   entries  bytes  worst error  at input
    even           2      2            0         4
    crowded        2      4            0         4

    Smallest table found: even, 2 entries of uint8_t, 2 bytes.
    Worst input: 4 gives 80, where the curve is 80. The error is 0.
    All 16 inputs were checked, and nothing overflows signed 32-bit arithmetic.
    The output never falls.
    Inputs below 4 give 0.
    Inputs above 11 give 255.

    For an input x, where >> rounds down, and only x and i are unsigned:
      if x < 4: output = 0, and stop
      if x > 11: output = 255, and stop
      x = min(max(x, 4), 11)
      i = (x - 4) >> 3
      offset = (x - 4) & 7
      half = 4
      rise = entry[i + 1] - entry[i]
      output = entry[i] + ((rise * offset + half) >> 3)

    i  input  entry
    0      4     80
    1     12    208

    """
  with_tool(() => {
    expect run_command(options, input: "4,80\n11,192\n") == CommandResult { stdout: expected }
  })
}

test "a named value needn't fit the entries' type, and the other side is as before" with scenarios {
  options = "--points - --bits 5 --error 0 --inputs 3..19 --below -1000"
  expected = """
    layout   entries  bytes  worst error  at input
    even          17     17            0         3
    crowded        3      7            0         3

    Smallest table found: crowded, 3 entries of uint8_t, 7 bytes.
    Worst input: 3 gives 10, where the curve is 10. The error is 0.
    All 32 inputs were checked, and nothing overflows signed 32-bit arithmetic.
    The output never falls.
    Inputs below 3 give -1000.
    Inputs above 19 give the output of the nearer end.

    For an input x, where >> rounds down, and only x, i and input[i] are unsigned:
      if x < 3: output = -1000, and stop
      x = min(max(x, 3), 19)
      i = the last row with input[i] <= x
      offset = x - input[i]
      half = 1 << (shift[i] - 1), or 0 if shift[i] is 0
      rise = entry[i + 1] - entry[i]
      output = entry[i] + ((rise * offset + half) >> shift[i])

    i  input  entry  shift
    0      3     10      0
    1      4     50      4
    2           178

    """
  with_tool(() => {
    expect run_command(options, input: "3,10\n4,50\n19,170\n") == CommandResult { stdout: expected }
  })
}

test "a falling curve can be off above its working range" with scenarios {
  options = "--poly 200,0,-3 --bits 3 --error 0 --width 16 --inputs 2..5 --above 0"
  expected = """
    layout   entries  bytes  worst error  at input
    even           4      4            0         2
    crowded        4     10            0         2

    Smallest table found: even, 4 entries of uint8_t, 4 bytes.
    Worst input: 2 gives 188, where the curve is 188. The error is 0.
    All 8 inputs were checked, and nothing overflows signed 16-bit arithmetic.
    The output never rises.
    Inputs below 2 give the output of the nearer end.
    Inputs above 5 give 0.

    For an input x, where only x is unsigned:
      if x > 5: output = 0, and stop
      x = min(max(x, 2), 5)
      output = entry[x - 2]

    i  input  entry
    0      2    188
    1      3    173
    2      4    152
    3      5    125

    """
  with_tool(() => {
    expect run_command(options) == CommandResult { stdout: expected }
  })
}

test "named values count in the outputs' range, and not in the errors" with scenarios {
  options = "--points - --bits 4 --error 0 --inputs 2..9 --zone 2..3=0 "
    + "--outputs -5..300 --above 300 --below -5"
  expected = """
    layout   entries  bytes  worst error  at input
    even           2      2            0         2
    crowded        2      4            0         2

    Smallest table found: even, 2 entries of uint8_t, 2 bytes.
    Worst input: 2 gives 40, where the curve is 40. The error is 0.
    All 16 inputs were checked, and nothing overflows signed 32-bit arithmetic.
    The output never falls.
    Inputs below 2 give -5.
    Inputs above 9 give 300.
    In 2..3 the allowed error is 0, and the worst is 0, at input 2.
    Elsewhere the allowed error is 0, and the worst is 0, at input 4.
    The outputs run from -5 to 300, within -5..300.

    For an input x, where >> rounds down, and only x and i are unsigned:
      if x < 2: output = -5, and stop
      if x > 9: output = 300, and stop
      x = min(max(x, 2), 9)
      i = (x - 2) >> 3
      offset = (x - 2) & 7
      half = 4
      rise = entry[i + 1] - entry[i]
      output = entry[i] + ((rise * offset + half) >> 3)

    i  input  entry
    0      2     40
    1     10    200

    """
  with_tool(() => {
    expect run_command(options, input: "2,40\n9,180\n") == CommandResult { stdout: expected }
  })
}

test "the named values head the C, which returns them" with scenarios {
  with_tool(() => {
    source = run_command(
      "--poly 0,9 --bits 4 --error 0 --inputs 4..11 --below -7 --above 300 --c f"
    ).stdout
    expect source.contains("// Inputs below 4 give -7.\n// Inputs above 11 give 300.\n#include")
    expect source.contains("    if (x < 4) return -7;\n    if (x > 11) return 300;\n")
  })
}

test "a fan at one speed can be off below its range and full on above it" with scenarios {
  options = "--poly 2048 --bits 12 --error 0 --inputs 1000..3000 --below 0 --above 4095"
  expected = """
    layout   entries  bytes  worst error  at input
    even           2      4            0      1000
    crowded        2      7            0      1000

    Smallest table found: even, 2 entries of uint16_t, 4 bytes.
    Worst input: 1000 gives 2048, where the curve is 2048. The error is 0.
    All 4096 inputs were checked, and nothing overflows signed 32-bit arithmetic.
    The output never falls.
    Inputs below 1000 give 0.
    Inputs above 3000 give 4095.

    For an input x, where >> rounds down, and only x and i are unsigned:
      if x < 1000: output = 0, and stop
      if x > 3000: output = 4095, and stop
      x = min(max(x, 1000), 3000)
      i = (x - 1000) >> 11
      offset = (x - 1000) & 2047
      half = 1024
      rise = entry[i + 1] - entry[i]
      output = entry[i] + ((rise * offset + half) >> 11)

    i  input  entry
    0   1000   2048
    1   3048   2048

    """
  with_tool(() => {
    expect run_command(options) == CommandResult { stdout: expected }
  })
}

test "a level curve whose steps go both ways is told no direction" with scenarios {
  options = "--poly 2000 --bits 12 --error 1 --inputs 1000..3000 --below 1999 --above 0"
  expected = """
    layout   entries  bytes  worst error  at input
    even           2      4            0      1000
    crowded        2      7            0      1000

    Smallest table found: even, 2 entries of uint16_t, 4 bytes.
    Worst input: 1000 gives 2000, where the curve is 2000. The error is 0.
    All 4096 inputs were checked, and nothing overflows signed 32-bit arithmetic.
    Inputs below 1000 give 1999.
    Inputs above 3000 give 0.

    For an input x, where >> rounds down, and only x and i are unsigned:
      if x < 1000: output = 1999, and stop
      if x > 3000: output = 0, and stop
      x = min(max(x, 1000), 3000)
      i = (x - 1000) >> 11
      offset = (x - 1000) & 2047
      half = 1024
      rise = entry[i + 1] - entry[i]
      output = entry[i] + ((rise * offset + half) >> 11)

    i  input  entry
    0   1000   2000
    1   3048   2000

    """
  with_tool(() => {
    expect run_command(options) == CommandResult { stdout: expected }
  })
}

test "a working range of one input can have steps" with scenarios {
  options = "--poly 200 --bits 4 --error 0 --inputs 3..3 --below 255 --above 0"
  expected = """
    layout   entries  bytes  worst error  at input
    even           1      1            0         3
    crowded        2      4            0         3

    Smallest table found: even, 1 entry of uint8_t, 1 byte.
    Worst input: 3 gives 200, where the curve is 200. The error is 0.
    All 16 inputs were checked, and nothing overflows signed 32-bit arithmetic.
    The output never rises.
    Inputs below 3 give 255.
    Inputs above 3 give 0.

    For an input x, where only x is unsigned:
      if x < 3: output = 255, and stop
      if x > 3: output = 0, and stop
      x = min(max(x, 3), 3)
      output = entry[x - 3]

    i  input  entry
    0      3    200

    """
  with_tool(() => {
    expect run_command(options) == CommandResult { stdout: expected }
  })
}

type Near = Int where -3 <= it <= 3
type Inner = Int where 1 <= it <= 6

// The summary's first two lines and the comparison above them, and then the rows.
fn table_in_report(report: Str) -> (Text, Text?) {
  (report.cut_text("All ").0, report.split_text("\n\n").last())
}

test "a level curve gets the same table with any steps, and is told just the directions that hold" (
  halves: Near,
  error: Inner,
  ends: [Inner; 2],
  below: Near?,
  above: Near?,
) with scenarios {
  inputs = ends.sorted()
  job = "--poly {halves}/2 --bits 3 --error {error}/2 --inputs {inputs[0]}..{inputs[1]}"
  steps = (below.map(value => " --below {value}") else "")
    + (above.map(value => " --above {value}") else "")
  with_tool(() => {
    report = run_command(job + steps).stdout
    expect table_in_report(report) == table_in_report(run_command(job).stdout)

    level = report.words().last()?.to_int() else panic("a report ends with an entry")
    outputs: List<Int> = [below else level, level, above else level]
    expect report.contains("The output never falls.") == outputs.is_sorted()
    expect report.contains("The output never rises.") == outputs.reversed().is_sorted()
  })
}

test "a named value that breaks the direction or the limits gets no table" with scenarios {
  falls = "would make the output fall, and the curve never falls in the working range"
  rises = "would make the output rise, and the curve never rises in the working range"
  with_tool(() => {
    for (options, reason) in [
      ("0,10 --below 42", "--below 42 {falls} (it has to be at most 41)"),
      ("0,10 --above 0", "--above 0 {falls} (it has to be at least 109)"),
      ("200,-10 --below 0", "--below 0 {rises} (it has to be at least 159)"),
      ("200,-10 --above 255", "--above 255 {rises} (it has to be at most 91)"),
      ("50,-1/99 --below 0", "--below 0 {rises} (it has to be at least 49)"),
      ("50 --below 0 --outputs 8..99", "--below is 0, and --outputs allows only 8 to 99"),
      ("0,10 --below -1 --outputs 0..255", "--below is -1, and --outputs allows only 0 to 255"),
      ("0,10 --above 256 --outputs 0..255", "--above is 256, and --outputs allows only 0 to 255"),
    ] {
      expect run_command("--bits 4 --error 1 --inputs 4..11 --poly {options}")
        == refusal(1, "no table can pass: {reason}")
    }
  })
}

test "exits with 2 for a malformed or misplaced named value" with scenarios {
  needs_int8 = "needs a whole number from -128 to 127, and can't take"
  with_tool(() => {
    for (options, message) in [
      ("--below 0", "--below needs --inputs"),
      ("--above 0", "--above needs --inputs"),
      (
        "--inputs 0..11 --below 0",
        "--below needs an input below 0..11, and --bits allows only 0 to 15",
      ),
      (
        "--inputs 4..15 --above 100",
        "--above needs an input above 4..15, and --bits allows only 0 to 15",
      ),
      (
        "--inputs 4..11 --below 0.5",
        "--below needs a whole number from -2147483648 to 2147483647, and can't take \"0.5\"",
      ),
      ("--width 8 --inputs 4..11 --above 128", "--above {needs_int8} \"128\""),
      ("--width 8 --inputs 4..11 --below -129", "--below {needs_int8} \"-129\""),
      ("--width 8 --inputs 4..11 --above 1e2", "--above {needs_int8} \"1e2\""),
    ] {
      expect run_command("--poly 10,1 --bits 4 --error 1 {options}") == refusal(2, message)
    }
  })
}

test "prints the smallest table as C" with scenarios {
  with_tool(() => {
    source = run_command("--points corner --bits 7 --error 0 --width 16 --c level").stdout
    expect source.starts_with(
      "// Smallest table found: crowded, 3 entries of uint16_t, 10 bytes.\n"
    )
    expect source.contains("static const uint8_t level_starts[2] = \{\n    0, 8,\n};\n")
    expect source.contains("int16_t level_lookup(uint8_t x) \{\n    if (x > 127) x = 127;")
  })
}

test "one entry and one byte are singular, above the C too" with scenarios {
  options = "--poly 200 --bits 4 --error 0 --inputs 3..3 {each("", "--c f")}"
  with_tool(() => {
    expect run_command(options).stdout.contains("found: even, 1 entry of uint8_t, 1 byte.\n")
  })
}

// With no error allowed, these squares need an entry for every input.
test "each count in the summary is plain digits, with a singular just if it's 1" with scenarios {
  (constant, entry_bytes) = each((0, 1), (1000, 2), (100_000, 4))
  count = each(1, 3, 11, 1001)
  if count > 11 and entry_bytes < 4 { return }
  (bytes, last) = (count * entry_bytes, count - 1)
  with_tool(() => {
    report = run_command("--poly {constant},0,2 --bits 10 --error 0 --inputs 0..{last}").stdout
    expect report.contains(", {count} {if count == 1 { "entry" } else { "entries" }} of ")
    expect report.contains(", {bytes} {if bytes == 1 { "byte" } else { "bytes" }}.\n")
  })
}

test "states the arithmetic that was asked for" with scenarios {
  with_tool(() => {
    plain = run_command("--poly -1,-1 --bits 8 --error 0 --width 16 --rounding down").stdout
    expect plain.contains("signed 16-bit arithmetic.\nThe output never rises.\n")
    expect plain.contains("output = entry[i] + ((rise * offset) >> 7)\n")
    expect run_command("--poly 0,0,0,1 --bits 2 --error 0").stdout.contains("output = entry[x]\n")
  })
}

// In 8 bits, a whole step of 128 overflows, and so do an x above 127 if it's signed, and the 258
// that the last entry stands for.
test "the stated arithmetic fits a width that has no more bits than the input" with scenarios {
  expected = """
    For an input x, where >> rounds down, and only x, i and input[i] are unsigned:
      i = the last row with input[i] <= x
      offset = x - input[i]
      half = 1 << (shift[i] - 1), or 0 if shift[i] is 0
      rise = entry[i + 1] - entry[i]
      output = entry[i] + ((rise * offset + half) >> shift[i])

    i  input  entry  shift
    0      0      0      1
    1      2      9      7
    2    130      9      7
    3             9

    """
  with_tool(() => {
    result = run_command("--points - --bits 8 --width 8 --error 0", input: "0 0\n1 5\n2 9\n255 9")
    expect result.stdout.ends_with(expected)
  })
}

test "reads points from a file or from standard input" with scenarios {
  with_tool(() => {
    from_file = run_command("--points corner --bits 8 --error 1")
    expect from_file.exit_code == 0
    expect run_command("--points - --bits 8 --error 1", input: corner) == from_file
  })
}

test "exits with 1 if no table can pass" with scenarios {
  with_tool(() => {
    expect run_command("--poly 0,0.5 --bits 4 --error 0.4") == refusal(
      1,
      "no table can pass: at input 1 the curve is 0.5, and no whole number is close "
        + "enough (an --error of 0.5 always allows one)",
    )
    expect run_command("--poly 0,1 --bits 16 --error 1 --width 16") == refusal(
      1,
      "no table can pass: at input 32769 the curve is 32769, and a --width of 16 "
        + "holds only -32768 to 32767",
    )
    expect run_command("--poly 0,1 --bits 13 --error 1 --outputs 0..4095") == refusal(
      1,
      "no table can pass: at input 4097 the curve is 4097, and --outputs allows only 0 to 4095",
    )
  })
}

test "a refusal names the lowest input at fault, and the option that's to blame" with scenarios {
  with_tool(() => {
    expect run_command(
      "--poly 0,0,4 --bits 8 --error 1 --inputs 5..8 --zone 8..8=0.5 --outputs 0..255"
    )
      == refusal(
        1,
        "no table can pass: at input 8 the curve is 256, and --outputs allows only 0 to 255",
      )
    expect run_command("--poly 0,1/3 --bits 4 --error 1 --zone 3..9=2 --zone 6..8=0") == refusal(
      1,
      "no table can pass: at input 7 the curve is just over 2.3333, and no whole number is close "
        + "enough (a --zone error of 0.5 always allows one)",
    )
    expect run_command("--poly 0,1/3 --bits 4 --error 0 --zone 0..4=1 --zone 7..7=0") == refusal(
      1,
      "no table can pass: at input 5 the curve is just under 1.6667, and no whole number is close "
        + "enough (an --error of 0.5 always allows one)",
    )
  })
}

test "a refusal names the limit on entries if that is the reason" with scenarios {
  expected = refusal(
    1,
    "no table with entries of up to 32 bits can pass: the outputs fit neither int32_t nor uint32_t",
  )
  with_tool(() => {
    expect run_command("--poly 0,0,0,1 --bits 16 --width 64 --error 1e9") == expected
    expect run_command("--poly 1e10 --bits 4 --error 1 --width 64") == expected
  })
}

test "a refusal says which side of the shown number the curve is on" with scenarios {
  with_tool(() => {
    for (options, words) in [
      ("1.00001 --error 0", "at input 0 the curve is just over 1, and no whole number"),
      ("0,-0.00001 --error 0", "at input 1 the curve is just under 0, and no whole number"),
      ("2/3 --error 0", "at input 0 the curve is just under 0.6667, and no whole number"),
      ("-2/3 --error 0", "at input 0 the curve is just over -0.6667, and no whole number"),
      ("0,0.25 --error 0", "at input 1 the curve is 0.25, and no whole number"),
      (
        "602/3 --width 8 --error 1",
        "at input 0 the curve is just under 200.6667, and a --width of 8",
      ),
    ] {
      result = run_command("--bits 2 --poly {options}")
      expect result.exit_code == 1 and result.stdout == "" and result.stderr.contains(words)
    }
  })
}

test "a refusal doesn't name a repeated input that no point has" with scenarios {
  with_tool(() => {
    expect run_command("--points - --bits 1 --error 1", input: "0 0\n1 1\n1.00001 2\n1.00001 3")
      == refusal(2, "two points have the input just over 1")
  })
}

test "exits with 2 for a bad curve" with scenarios {
  with_tool(() => {
    one_curve = refusal(2, "give the curve by either --poly or --points")
    expect run_command("--bits 4 --error 1") == one_curve
    expect run_command("--poly 1 --points corner --bits 4 --error 1") == one_curve
    expect run_command("--poly x^2 --bits 4 --error 1")
      == refusal(2, "--poly needs numbers with commas between them, as in 5,2e-3,1/3")
    expect run_command("--points gone --bits 4 --error 1")
      == refusal(2, "\"gone\": no such file or folder")
    expect run_command("--points corner --bits 9 --error 1")
      == refusal(2, "the points don't reach input 256, and have to cover 0 to 511")
    expect run_command("--points corner --bits 9 --error 1 --inputs 7..300")
      == refusal(2, "the points don't reach input 256, and have to cover 7 to 300")
    expect run_command("--points - --bits 1 --error 1", input: "0 0\n1 1\n1 2")
      == refusal(2, "two points have the input 1")
    expect run_command("--points - --bits 1 --error 1", input: "0 0\n1")
      == refusal(2, "line 2 of the points isn't two numbers")
  })
}

test "a # that touches a number is refused, and doesn't start a comment" with scenarios {
  with_tool(() => {
    for line in ["0,1.#INF00", "0,-1.#IND00", "0,5#note", "0,5#note # cold", "0,5,#note"] {
      expect run_command("--points - --bits 12 --error 1", input: "1,9000\n{line}\n4095,100\n")
        == refusal(2, "line 2 of the points isn't two numbers")
    }
  })
}

test "a comment starts a line, or follows a space or a tab" with scenarios {
  options = "--points - --bits 3 --error 0"
  with_tool(() => {
    plain = run_command(options, input: "0,10\n7,150\n")
    expect plain.stdout.ends_with("0      0     10\n1      8    170\n")
    for points in [
      "#input,output\n0,10 #cold#1\n  # warm\n7,150\t# hot\n",
      "\u{feff}#input,output\n0,10\n#N/A,99\n7,150\n",
    ] {
      expect run_command(options, input: points) == plain
    }
  })
}

test "exits with 2 for a bad option" with scenarios {
  with_tool(() => {
    for (options, message) in [
      ("--bits 0 --error 1", "must be from 1 to 16"),
      ("--bits 17 --error 1", "must be from 1 to 16"),
      ("--error 1", "--bits is needed"),
      ("--error 1 --bits", "--bits needs a value"),
      ("--error 1 --bits=", "--bits has to be an integer"),
      ("--bits 4 --error 1 --width 12", "must be 8, 16, 32 or 64"),
      ("--bits 9 --error 1 --width 8", "the input has more --bits than the --width holds"),
      ("--bits 4 --error 1 --c 2x", "must be a letter and then letters, digits or _"),
      ("--bits 4 --error 1 --c a-b", "must be a letter and then letters, digits or _"),
      ("--bits 4 --error -1", "--error can't be negative"),
      ("--bits 4 --error 1%", "--error needs a number, such as 0.5"),
      ("--bits 4 --error 1 --inputs 0..16", "--inputs needs A..B, two whole numbers from 0 to 15"),
      (
        "--bits 4 --error 1 --width 8 --outputs 0..128",
        "--outputs needs A..B, two whole numbers from -128 to 127",
      ),
      ("--bits 4 --error 1 --outputs 0.5..9", "--outputs needs A..B"),
      (
        "--bits 12 --error 1 --inputs 300..3900 --zone 0..300=0",
        "--zone needs A..B, two whole numbers from 300 to 3900",
      ),
      ("--bits 4 --error 1 --zone 0..16=1", "--zone needs A..B, two whole numbers from 0 to 15"),
      ("--bits 4 --error 1 --zone 0..5", "--zone needs A..B=E"),
      ("--bits 4 --error 1 --zone 0..5=", "the error in --zone 0..5 needs a number"),
      ("--bits 4 --error 1 --zone 0..5=1=2", "the error in --zone 0..5 needs a number"),
      ("--bits 4 --error 1 --zone 0..5=-1", "the error in --zone 0..5 can't be negative"),
      ("--bits 4 --error 1 --inputs -1..5", "--inputs needs A..B"),
      ("--bits 4 --error 1 --inputs 9..5", "with A not above B, and can't take \"9..5\""),
    ] {
      result = run_command("--poly 1 {options}")
      expect result.exit_code == 2 and result.stdout == "" and result.stderr.contains(message)
    }
  })
}

test "a number that's beyond a limit is told that limit" with scenarios {
  with_tool(() => {
    expect run_command("--poly 0,1 --bits 8 --error 1e1000")
      == refusal(2, "--error: a number has to have an exponent from -999 to 999")
    expect run_command("--points - --bits 1 --error 1", input: "0 0\n1 {"9".repeat(5001)}")
      == refusal(2, "line 2 of the points: a number can have at most 5,000 digits")
  })
}

test "wherever a number is given, its refusal names the place and just the limit that it broke"
    with scenarios {
  (digits, exponent) = ("at most 5,000 digits", "an exponent from -999 to 999")
  (number, broken): (Text, Str?) = each(
    ("9".repeat(5001), digits),
    ("-1." + "0".repeat(5000), digits),
    ("1e1000", exponent),
    ("-2.5E-1000", exponent),
    ("1/1e1000", exponent),
    ("1e99999999999999999999", exponent),
    ("xe1000", none),
    ("1e1000x", none),
    ("9".repeat(5001) + "x", none),
  )
  with_tool(() => {
    for (place, options) in [
      ("--error", "--poly 1 --bits 4 --error N"),
      ("--poly", "--poly 1,N --bits 4 --error 1"),
      ("--bits", "--poly 1 --bits N --error 1"),
      ("--width", "--poly 1 --bits 4 --error 1 --width=N"),
      ("--zone", "--poly 1 --bits 4 --error 1 --zone 1..2=N"),
      ("--zone", "--poly 1 --bits 4 --error 1 --zone 1..N=2"),
      ("--inputs", "--poly 1 --bits 4 --error 1 --inputs N..2"),
      ("--outputs", "--poly 1 --bits 4 --error 1 --outputs 1..N"),
      ("--below", "--poly 1 --bits 4 --error 1 --inputs 1..2 --below N"),
      ("--above", "--poly 1 --bits 4 --error 1 --inputs 1..2 --above N"),
      ("line 2", "--points - --bits 4 --error 1"),
    ] {
      result = run_command(options.replace("N", number), input: "0 0\n{number},1\n")
      expect result.exit_code == 2 and result.stdout == "" and result.stderr.contains(place)
      for limit in [digits, exponent] { expect result.stderr.contains(limit) == (broken == limit) }
    }
  })
}

test "an option that's given twice is refused, however it's spelled, unless it's --zone"
    with scenarios {
  job = "--bits 8 --error 1 --inputs 10..50 --below 0 --above 99 --zone 10..20=0 --zone 10..20=0 "
    + "--outputs 0..99 --width 16 --rounding down --c f {each("--poly 0,1", "--points -")}"
  with_tool(() => {
    expect run_command("--poly 0,1 --bits 8 --error 0 --inputs 10..50 --inputs 100..200")
      == refusal(2, "--inputs was given twice (see --help)")

    expect run_command(job, input: "0 0\n99 99").exit_code == 0
    for option in job.words().list().chunks(2) {
      if option[0] == "--zone" { continue }
      for again in [option.join(" "), option.join("=")] {
        expect run_command("{again} {job}")
          == refusal(2, "{option[0]} was given twice (see --help)")
      }
    }
  })
}

test "a crowded table's C has the summary, three arrays and the function" with scenarios {
  options = "--points tank.csv --bits 7 --error 0 --width 16 --c tank"
  expected = """
    // Smallest table found: crowded, 3 entries of int16_t, 10 bytes.
    // Worst input: 0 gives -300, where the curve is -300. The error is 0.
    // All 128 inputs were checked, and nothing overflows signed 16-bit arithmetic.
    // The output never falls.
    #include <stdint.h>

    static const int16_t tank_entries[3] = \{
        -300, 500, 628,
    };

    static const uint8_t tank_starts[2] = \{
        0, 8,
    };

    static const uint8_t tank_shifts[2] = \{
        3, 7,
    };

    int16_t tank_lookup(uint8_t x) \{
        if (x > 127) x = 127;  // Don't read past the table.
        uint16_t i = 0, last = 1;
        while (i < last) \{
            uint16_t middle = last - ((last - i) >> 1);
            if (tank_starts[middle] <= x) i = middle; else last = middle - 1;
        }
        uint8_t shift = tank_shifts[i];
        int16_t offset = (int16_t)(x - tank_starts[i]);
        int16_t left = (int16_t)tank_entries[i];
        int16_t rise = (int16_t)tank_entries[i + 1] - left;
        int16_t product = rise * offset + (int16_t)(((uint16_t)1 << shift) >> 1);
        return left + (product >> shift);  // >> must round a negative number down.
    }

    """
  with_tool(() => {
    write_file("tank.csv", "# reading, level\n0,-300\n8,500\n127,619\n")
    expect run_command(options) == CommandResult { stdout: expected }
  })
}

test "an even table's C returns the named values, and counts from the working range"
    with scenarios {
  options =
    "--poly -520,1 --bits 11 --error 0 --inputs 20..2000 --below -1000 --above 4095 --c probe"
  expected = """
    // Smallest table found: even, 2 entries of int16_t, 4 bytes.
    // Worst input: 20 gives -500, where the curve is -500. The error is 0.
    // All 2048 inputs were checked, and nothing overflows signed 32-bit arithmetic.
    // The output never falls.
    // Inputs below 20 give -1000.
    // Inputs above 2000 give 4095.
    #include <stdint.h>

    static const int16_t probe_entries[2] = \{
        -500, 1548,
    };

    int32_t probe_lookup(uint16_t x) \{
        if (x < 20) return -1000;
        if (x > 2000) return 4095;
        x = (uint16_t)(x - 20);  // Count from the first entry's input.
        const uint8_t shift = 11;
        uint32_t i = (uint32_t)x >> shift;
        int32_t offset = (int32_t)(x & 2047u);
        int32_t left = (int32_t)probe_entries[i];
        int32_t rise = (int32_t)probe_entries[i + 1] - left;
        int32_t product = rise * offset + (int32_t)(((uint32_t)1 << shift) >> 1);
        return left + (product >> shift);  // >> must round a negative number down.
    }

    """
  with_tool(() => {
    expect run_command(options) == CommandResult { stdout: expected }
  })
}

test "the entries move so that the steps to the named values keep the direction" with scenarios {
  options = "--poly 130,10 --bits 4 --error 1 --inputs 4..11 --below 171 --above 239"
  expected = """
    layout   entries  bytes  worst error  at input
    even           2      2            1         4
    crowded        2      4            1         4

    Smallest table found: even, 2 entries of uint8_t, 2 bytes.
    Worst input: 4 gives 171, where the curve is 170. The error is 1.
    All 16 inputs were checked, and nothing overflows signed 32-bit arithmetic.
    The output never falls.
    Inputs below 4 give 171.
    Inputs above 11 give 239.

    For an input x, where >> rounds down, and only x and i are unsigned:
      if x < 4: output = 171, and stop
      if x > 11: output = 239, and stop
      x = min(max(x, 4), 11)
      i = (x - 4) >> 3
      offset = (x - 4) & 7
      half = 4
      rise = entry[i + 1] - entry[i]
      output = entry[i] + ((rise * offset + half) >> 3)

    i  input  entry
    0      4    171
    1     12    249

    """
  with_tool(() => {
    expect run_command(options) == CommandResult { stdout: expected }
    expect run_command("--poly 130,10 --bits 4 --error 1 --inputs 4..11 --below 172") == refusal(
      1,
      "no table can pass: --below 172 would make the output fall, and the curve never falls in the "
        + "working range (it has to be at most 171)",
    )
  })
}

test "a tie in bytes goes to the even table, though it has more entries" with scenarios {
  options = "--points - --bits 4 --error 0"
  expected = """
    layout   entries  bytes  worst error  at input
    even          16     16            0         0
    crowded        6     16            0         0

    Smallest table found: even, 16 entries of uint8_t, 16 bytes.
    Worst input: 0 gives 0, where the curve is 0. The error is 0.
    All 16 inputs were checked, and nothing overflows signed 32-bit arithmetic.

    For an input x, where only x is unsigned:
      output = entry[x]

     i  input  entry
     0      0      0
     1      1    200
     2      2      0
     3      3    200
     4      4      0
     5      5      0
     6      6      0
     7      7      0
     8      8      0
     9      9      0
    10     10      0
    11     11      0
    12     12      0
    13     13      0
    14     14      0
    15     15      0

    """
  with_tool(() => {
    expect run_command(options, input: "0 0\n1 200\n2 0\n3 200\n4 0\n15 0\n")
      == CommandResult { stdout: expected }
  })
}

test "the comparison has no crowded row if a jump overflows the width" with scenarios {
  options = "--points - --bits 2 --error 0 --width 8"
  expected = """
    layout  entries  bytes  worst error  at input
    even          4      4            0         0

    Smallest table found: even, 4 entries of int8_t, 4 bytes.
    Worst input: 0 gives -100, where the curve is -100. The error is 0.
    All 4 inputs were checked, and nothing overflows signed 8-bit arithmetic.
    The output never falls.

    For an input x, where only x is unsigned:
      output = entry[x]

    i  input  entry
    0      0   -100
    1      1   -100
    2      2    100
    3      3    100

    """
  with_tool(() => {
    expect run_command(options, input: "0,-100\n1,-100\n2,100\n3,100\n")
      == CommandResult { stdout: expected }
  })
}

test "points may be out of order, between and beyond the inputs, and end with a lone CR"
    with scenarios {
  options = "--points - --bits 4 --error 0 --width 64"
  expected = """
    layout   entries  bytes  worst error  at input
    even           2      8            0         0
    crowded        2     10            0         0

    Smallest table found: even, 2 entries of uint32_t, 8 bytes.
    Worst input: 0 gives 3000000000, where the curve is 3000000000. The error is 0.
    All 16 inputs were checked, and nothing overflows signed 64-bit arithmetic.
    The output never rises.

    For an input x, where >> rounds down, and only x and i are unsigned:
      i = x >> 4
      offset = x & 15
      half = 8
      rise = entry[i + 1] - entry[i]
      output = entry[i] + ((rise * offset + half) >> 4)

    i  input       entry
    0      0  3000000000
    1     16  1400000000

    """
  with_tool(() => {
    expect run_command(options, input: "20, 1e9\r-1/2\t3.05e9\r\n")
      == CommandResult { stdout: expected }
  })
}

test "points that stop short are told the working range" with scenarios {
  with_tool(() => {
    expect run_command("--points - --bits 9 --error 1 --inputs 7..300", input: "0,0\n255,1047\n")
      == refusal(2, "the points don't reach input 256, and have to cover 7 to 300")
  })
}

test "a reader that goes away ends the tool with 141" with scenarios {
  with_tool(() => {
    process = start_command("--poly 1 --bits 4 --error 1")
    process.close_output()
    expect process.wait_for_exit(1m) == 141
  })
}
