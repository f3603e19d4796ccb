// The report of a job with --below or --above.
import server/scenarios { CommandResult, run_command }
import /src/main { with_tool }

test "named values take the place of both ends' outputs" with scenarios {
  options = "--points - --bits 4 --error 0 --inputs 4..11 --below 0 --above 255"
  expected = """
    layout   entries  bytes  worst error  at input
    even           2      2            0         4
    crowded        2      4            0         4

    Smallest table found: even, 2 entries of uint8_t, 2 bytes.
    Worst input: 4 gives 80, where the curve is 80. The error is 0.
    All 16 inputs were checked, and nothing overflows signed 32-bit arithmetic.
    The output never falls.
    Inputs below 4 give 0.
    Inputs above 11 give 255.

    For an input x, where >> rounds down, and only x and i are unsigned:
      if x < 4: output = 0, and stop
      if x > 11: output = 255, and stop
      x = min(max(x, 4), 11)
      i = (x - 4) >> 3
      offset = (x - 4) & 7
      half = 4
      rise = entry[i + 1] - entry[i]
      output = entry[i] + ((rise * offset + half) >> 3)

    i  input  entry
    0      4     80
    1     12    208

    """
  with_tool(() => {
    expect run_command(options, input: "4,80\n11,192\n") == CommandResult { stdout: expected }
  })
}

test "a named value needn't fit the entries' type, and the other side is as before" with scenarios {
  options = "--points - --bits 5 --error 0 --inputs 3..19 --below -1000"
  expected = """
    layout   entries  bytes  worst error  at input
    even          17     17            0         3
    crowded        3      7            0         3

    Smallest table found: crowded, 3 entries of uint8_t, 7 bytes.
    Worst input: 3 gives 10, where the curve is 10. The error is 0.
    All 32 inputs were checked, and nothing overflows signed 32-bit arithmetic.
    The output never falls.
    Inputs below 3 give -1000.
    Inputs above 19 give the output of the nearer end.

    For an input x, where >> rounds down, and only x, i and input[i] are unsigned:
      if x < 3: output = -1000, and stop
      x = min(max(x, 3), 19)
      i = the last row with input[i] <= x
      offset = x - input[i]
      half = 1 << (shift[i] - 1), or 0 if shift[i] is 0
      rise = entry[i + 1] - entry[i]
      output = entry[i] + ((rise * offset + half) >> shift[i])

    i  input  entry  shift
    0      3     10      0
    1      4     50      4
    2           178

    """
  with_tool(() => {
    expect run_command(options, input: "3,10\n4,50\n19,170\n") == CommandResult { stdout: expected }
  })
}

test "a falling curve can be off above its working range" with scenarios {
  options = "--poly 200,0,-3 --bits 3 --error 0 --width 16 --inputs 2..5 --above 0"
  expected = """
    layout   entries  bytes  worst error  at input
    even           4      4            0         2
    crowded        4     10            0         2

    Smallest table found: even, 4 entries of uint8_t, 4 bytes.
    Worst input: 2 gives 188, where the curve is 188. The error is 0.
    All 8 inputs were checked, and nothing overflows signed 16-bit arithmetic.
    The output never rises.
    Inputs below 2 give the output of the nearer end.
    Inputs above 5 give 0.

    For an input x, where only x is unsigned:
      if x > 5: output = 0, and stop
      x = min(max(x, 2), 5)
      output = entry[x - 2]

    i  input  entry
    0      2    188
    1      3    173
    2      4    152
    3      5    125

    """
  with_tool(() => {
    expect run_command(options) == CommandResult { stdout: expected }
  })
}

test "named values count in the outputs' range, and not in the errors" with scenarios {
  options = "--points - --bits 4 --error 0 --inputs 2..9 --zone 2..3=0 "
    + "--outputs -5..300 --above 300 --below -5"
  expected = """
    layout   entries  bytes  worst error  at input
    even           2      2            0         2
    crowded        2      4            0         2

    Smallest table found: even, 2 entries of uint8_t, 2 bytes.
    Worst input: 2 gives 40, where the curve is 40. The error is 0.
    All 16 inputs were checked, and nothing overflows signed 32-bit arithmetic.
    The output never falls.
    Inputs below 2 give -5.
    Inputs above 9 give 300.
    In 2..3 the allowed error is 0, and the worst is 0, at input 2.
    Elsewhere the allowed error is 0, and the worst is 0, at input 4.
    The outputs run from -5 to 300, within -5..300.

    For an input x, where >> rounds down, and only x and i are unsigned:
      if x < 2: output = -5, and stop
      if x > 9: output = 300, and stop
      x = min(max(x, 2), 9)
      i = (x - 2) >> 3
      offset = (x - 2) & 7
      half = 4
      rise = entry[i + 1] - entry[i]
      output = entry[i] + ((rise * offset + half) >> 3)

    i  input  entry
    0      2     40
    1     10    200

    """
  with_tool(() => {
    expect run_command(options, input: "2,40\n9,180\n") == CommandResult { stdout: expected }
  })
}

test "the entries move so that the steps to the named values keep the direction" with scenarios {
  options = "--poly 130,10 --bits 4 --error 1 --inputs 4..11 --below 171 --above 239"
  expected = """
    layout   entries  bytes  worst error  at input
    even           2      2            1         4
    crowded        2      4            1         4

    Smallest table found: even, 2 entries of uint8_t, 2 bytes.
    Worst input: 4 gives 171, where the curve is 170. The error is 1.
    All 16 inputs were checked, and nothing overflows signed 32-bit arithmetic.
    The output never falls.
    Inputs below 4 give 171.
    Inputs above 11 give 239.

    For an input x, where >> rounds down, and only x and i are unsigned:
      if x < 4: output = 171, and stop
      if x > 11: output = 239, and stop
      x = min(max(x, 4), 11)
      i = (x - 4) >> 3
      offset = (x - 4) & 7
      half = 4
      rise = entry[i + 1] - entry[i]
      output = entry[i] + ((rise * offset + half) >> 3)

    i  input  entry
    0      4    171
    1     12    249

    """
  with_tool(() => {
    expect run_command(options) == CommandResult { stdout: expected }
  })
}

test "a fan at one speed can be off below its range and full on above it" with scenarios {
  options = "--poly 2048 --bits 12 --error 0 --inputs 1000..3000 --below 0 --above 4095"
  expected = """
    layout   entries  bytes  worst error  at input
    even           2      4            0      1000
    crowded        2      7            0      1000

    Smallest table found: even, 2 entries of uint16_t, 4 bytes.
    Worst input: 1000 gives 2048, where the curve is 2048. The error is 0.
    All 4096 inputs were checked, and nothing overflows signed 32-bit arithmetic.
    The output never falls.
    Inputs below 1000 give 0.
    Inputs above 3000 give 4095.

    For an input x, where >> rounds down, and only x and i are unsigned:
      if x < 1000: output = 0, and stop
      if x > 3000: output = 4095, and stop
      x = min(max(x, 1000), 3000)
      i = (x - 1000) >> 11
      offset = (x - 1000) & 2047
      half = 1024
      rise = entry[i + 1] - entry[i]
      output = entry[i] + ((rise * offset + half) >> 11)

    i  input  entry
    0   1000   2048
    1   3048   2048

    """
  with_tool(() => {
    expect run_command(options) == CommandResult { stdout: expected }
  })
}

test "a level curve whose steps go both ways is told no direction" with scenarios {
  options = "--poly 2000 --bits 12 --error 1 --inputs 1000..3000 --below 1999 --above 0"
  expected = """
    layout   entries  bytes  worst error  at input
    even           2      4            0      1000
    crowded        2      7            0      1000

    Smallest table found: even, 2 entries of uint16_t, 4 bytes.
    Worst input: 1000 gives 2000, where the curve is 2000. The error is 0.
    All 4096 inputs were checked, and nothing overflows signed 32-bit arithmetic.
    Inputs below 1000 give 1999.
    Inputs above 3000 give 0.

    For an input x, where >> rounds down, and only x and i are unsigned:
      if x < 1000: output = 1999, and stop
      if x > 3000: output = 0, and stop
      x = min(max(x, 1000), 3000)
      i = (x - 1000) >> 11
      offset = (x - 1000) & 2047
      half = 1024
      rise = entry[i + 1] - entry[i]
      output = entry[i] + ((rise * offset + half) >> 11)

    i  input  entry
    0   1000   2000
    1   3048   2000

    """
  with_tool(() => {
    expect run_command(options) == CommandResult { stdout: expected }
  })
}

test "a working range of one input can have steps" with scenarios {
  options = "--poly 200 --bits 4 --error 0 --inputs 3..3 --below 255 --above 0"
  expected = """
    layout   entries  bytes  worst error  at input
    even           1      1            0         3
    crowded        2      4            0         3

    Smallest table found: even, 1 entry of uint8_t, 1 byte.
    Worst input: 3 gives 200, where the curve is 200. The error is 0.
    All 16 inputs were checked, and nothing overflows signed 32-bit arithmetic.
    The output never rises.
    Inputs below 3 give 255.
    Inputs above 3 give 0.

    For an input x, where only x is unsigned:
      if x < 3: output = 255, and stop
      if x > 3: output = 0, and stop
      x = min(max(x, 3), 3)
      output = entry[x - 3]

    i  input  entry
    0      3    200

    """
  with_tool(() => {
    expect run_command(options) == CommandResult { stdout: expected }
  })
}

type Near = Int where -3 <= it <= 3
type Inner = Int where 1 <= it <= 6

// The summary's first two lines and the comparison above them, and then the rows.
fn table_in_report(report: Str) -> (Text, Text?) {
  (report.cut_text("All ").0, report.split_text("\n\n").last())
}

test "a level curve gets the same table with any steps, and is told just the directions that hold" (
  halves: Near,
  error: Inner,
  ends: [Inner; 2],
  below: Near?,
  above: Near?,
) with scenarios {
  inputs = ends.sorted()
  job = "--poly {halves}/2 --bits 3 --error {error}/2 --inputs {inputs[0]}..{inputs[1]}"
  steps = (below.map(value => " --below {value}") else "")
    + (above.map(value => " --above {value}") else "")
  with_tool(() => {
    report = run_command(job + steps).stdout
    expect table_in_report(report) == table_in_report(run_command(job).stdout)

    level = report.words().last()?.to_int() else panic("a report ends with an entry")
    outputs: List<Int> = [below else level, level, above else level]
    expect report.contains("The output never falls.") == outputs.is_sorted()
    expect report.contains("The output never rises.") == outputs.reversed().is_sorted()
  })
}
