// How a file of points is read, and refused.
import server/scenarios { CommandResult, run_command }
import /src/main { corner, refusal, with_tool }

test "reads points from a file or from standard input" with scenarios {
  with_tool(() => {
    from_file = run_command("--points corner --bits 8 --error 1")
    expect from_file.exit_code == 0
    expect run_command("--points - --bits 8 --error 1", input: corner) == from_file
  })
}

test "points may be out of order, between and beyond the inputs, and end with a lone CR"
    with scenarios {
  options = "--points - --bits 4 --error 0 --width 64"
  expected = """
    layout   entries  bytes  worst error  at input
    even           2      8            0         0
    crowded        2     10            0         0

    Smallest table found: even, 2 entries of uint32_t, 8 bytes.
    Worst input: 0 gives 3000000000, where the curve is 3000000000. The error is 0.
    All 16 inputs were checked, and nothing overflows signed 64-bit arithmetic.
    The output never rises.

    For an input x, where >> rounds down, and only x and i are unsigned:
      i = x >> 4
      offset = x & 15
      half = 8
      rise = entry[i + 1] - entry[i]
      output = entry[i] + ((rise * offset + half) >> 4)

    i  input       entry
    0      0  3000000000
    1     16  1400000000

    """
  with_tool(() => {
    expect run_command(options, input: "20, 1e9\r-1/2\t3.05e9\r\n")
      == CommandResult { stdout: expected }
  })
}

test "a comment starts a line, or follows a space or a tab" with scenarios {
  options = "--points - --bits 3 --error 0"
  with_tool(() => {
    plain = run_command(options, input: "0,10\n7,150\n")
    expect plain.stdout.ends_with("0      0     10\n1      8    170\n")
    for points in [
      "#input,output\n0,10 #cold#1\n  # warm\n7,150\t# hot\n",
      "\u{feff}#input,output\n0,10\n#N/A,99\n7,150\n",
    ] {
      expect run_command(options, input: points) == plain
    }
  })
}

test "a # that touches a number is refused, and doesn't start a comment" with scenarios {
  with_tool(() => {
    for line in ["0,1.#INF00", "0,-1.#IND00", "0,5#note", "0,5#note # cold", "0,5,#note"] {
      expect run_command("--points - --bits 12 --error 1", input: "1,9000\n{line}\n4095,100\n")
        == refusal(2, "line 2 of the points isn't two numbers")
    }
  })
}

test "exits with 2 for points that can't be read or joined" with scenarios {
  with_tool(() => {
    expect run_command("--points gone --bits 4 --error 1")
      == refusal(2, "\"gone\": no such file or folder")
    expect run_command("--points corner --bits 9 --error 1")
      == refusal(2, "the points don't reach input 256, and have to cover 0 to 511")
    expect run_command("--points corner --bits 9 --error 1 --inputs 7..300")
      == refusal(2, "the points don't reach input 256, and have to cover 7 to 300")
    expect run_command("--points - --bits 1 --error 1", input: "0 0\n1 1\n1 2")
      == refusal(2, "two points have the input 1")
    expect run_command("--points - --bits 1 --error 1", input: "0 0\n1")
      == refusal(2, "line 2 of the points isn't two numbers")
  })
}

test "points that stop short are told the working range" with scenarios {
  with_tool(() => {
    expect run_command("--points - --bits 9 --error 1 --inputs 7..300", input: "0,0\n255,1047\n")
      == refusal(2, "the points don't reach input 256, and have to cover 7 to 300")
  })
}

test "a refusal doesn't name a repeated input that no point has" with scenarios {
  with_tool(() => {
    expect run_command("--points - --bits 1 --error 1", input: "0 0\n1 1\n1.00001 2\n1.00001 3")
      == refusal(2, "two points have the input just over 1")
  })
}
