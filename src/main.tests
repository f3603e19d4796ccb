// These tests run the real main on a simulated machine.
import server/scenarios { CommandResult, run_command, start_command, write_file }

pub const corner = "0 0\n8 800\n255 1047\n"

pub fn with_tool(scene: fn()) {
  scenarios.run(main, autostart: false, files: [("corner", corner)], scene)
}

pub fn refusal(exit_code: u8, message: Str) -> CommandResult {
  CommandResult { exit_code, stderr: "fixtab: {message}\n" }
}

test "a named value that breaks the direction or the limits gets no table" with scenarios {
  falls = "would make the output fall, and the curve never falls in the working range"
  rises = "would make the output rise, and the curve never rises in the working range"
  with_tool(() => {
    for (options, reason) in [
      ("0,10 --below 42", "--below 42 {falls} (it has to be at most 41)"),
      ("0,10 --above 0", "--above 0 {falls} (it has to be at least 109)"),
      ("200,-10 --below 0", "--below 0 {rises} (it has to be at least 159)"),
      ("200,-10 --above 255", "--above 255 {rises} (it has to be at most 91)"),
      ("50,-1/99 --below 0", "--below 0 {rises} (it has to be at least 49)"),
      ("50 --below 0 --outputs 8..99", "--below is 0, and --outputs allows only 8 to 99"),
      ("0,10 --below -1 --outputs 0..255", "--below is -1, and --outputs allows only 0 to 255"),
      ("0,10 --above 256 --outputs 0..255", "--above is 256, and --outputs allows only 0 to 255"),
    ] {
      expect run_command("--bits 4 --error 1 --inputs 4..11 --poly {options}")
        == refusal(1, "no table can pass: {reason}")
    }
  })
}

test "exits with 2 for a malformed or misplaced named value" with scenarios {
  needs_int8 = "needs a whole number from -128 to 127, and can't take"
  with_tool(() => {
    for (options, message) in [
      ("--below 0", "--below needs --inputs"),
      ("--above 0", "--above needs --inputs"),
      (
        "--inputs 0..11 --below 0",
        "--below needs an input below 0..11, and --bits allows only 0 to 15",
      ),
      (
        "--inputs 4..15 --above 100",
        "--above needs an input above 4..15, and --bits allows only 0 to 15",
      ),
      (
        "--inputs 4..11 --below 0.5",
        "--below needs a whole number from -2147483648 to 2147483647, and can't take \"0.5\"",
      ),
      ("--width 8 --inputs 4..11 --above 128", "--above {needs_int8} \"128\""),
      ("--width 8 --inputs 4..11 --below -129", "--below {needs_int8} \"-129\""),
      ("--width 8 --inputs 4..11 --above 1e2", "--above {needs_int8} \"1e2\""),
    ] {
      expect run_command("--poly 10,1 --bits 4 --error 1 {options}") == refusal(2, message)
    }
  })
}

test "reads points from a file or from standard input" with scenarios {
  with_tool(() => {
    from_file = run_command("--points corner --bits 8 --error 1")
    expect from_file.exit_code == 0
    expect run_command("--points - --bits 8 --error 1", input: corner) == from_file
  })
}

test "exits with 1 if no table can pass" with scenarios {
  with_tool(() => {
    expect run_command("--poly 0,0.5 --bits 4 --error 0.4") == refusal(
      1,
      "no table can pass: at input 1 the curve is 0.5, and no whole number is close "
        + "enough (an --error of 0.5 always allows one)",
    )
    expect run_command("--poly 0,1 --bits 16 --error 1 --width 16") == refusal(
      1,
      "no table can pass: at input 32769 the curve is 32769, and a --width of 16 "
        + "holds only -32768 to 32767",
    )
    expect run_command("--poly 0,1 --bits 13 --error 1 --outputs 0..4095") == refusal(
      1,
      "no table can pass: at input 4097 the curve is 4097, and --outputs allows only 0 to 4095",
    )
  })
}

test "a refusal names the lowest input at fault, and the option that's to blame" with scenarios {
  with_tool(() => {
    expect run_command(
      "--poly 0,0,4 --bits 8 --error 1 --inputs 5..8 --zone 8..8=0.5 --outputs 0..255"
    )
      == refusal(
        1,
        "no table can pass: at input 8 the curve is 256, and --outputs allows only 0 to 255",
      )
    expect run_command("--poly 0,1/3 --bits 4 --error 1 --zone 3..9=2 --zone 6..8=0") == refusal(
      1,
      "no table can pass: at input 7 the curve is just over 2.3333, and no whole number is close "
        + "enough (a --zone error of 0.5 always allows one)",
    )
    expect run_command("--poly 0,1/3 --bits 4 --error 0 --zone 0..4=1 --zone 7..7=0") == refusal(
      1,
      "no table can pass: at input 5 the curve is just under 1.6667, and no whole number is close "
        + "enough (an --error of 0.5 always allows one)",
    )
  })
}

test "a refusal names the limit on entries if that is the reason" with scenarios {
  expected = refusal(
    1,
    "no table with entries of up to 32 bits can pass: the outputs fit neither int32_t nor uint32_t",
  )
  with_tool(() => {
    expect run_command("--poly 0,0,0,1 --bits 16 --width 64 --error 1e9") == expected
    expect run_command("--poly 1e10 --bits 4 --error 1 --width 64") == expected
  })
}

test "a refusal says which side of the shown number the curve is on" with scenarios {
  with_tool(() => {
    for (options, words) in [
      ("1.00001 --error 0", "at input 0 the curve is just over 1, and no whole number"),
      ("0,-0.00001 --error 0", "at input 1 the curve is just under 0, and no whole number"),
      ("2/3 --error 0", "at input 0 the curve is just under 0.6667, and no whole number"),
      ("-2/3 --error 0", "at input 0 the curve is just over -0.6667, and no whole number"),
      ("0,0.25 --error 0", "at input 1 the curve is 0.25, and no whole number"),
      (
        "602/3 --width 8 --error 1",
        "at input 0 the curve is just under 200.6667, and a --width of 8",
      ),
    ] {
      result = run_command("--bits 2 --poly {options}")
      expect result.exit_code == 1 and result.stdout == "" and result.stderr.contains(words)
    }
  })
}

test "a refusal doesn't name a repeated input that no point has" with scenarios {
  with_tool(() => {
    expect run_command("--points - --bits 1 --error 1", input: "0 0\n1 1\n1.00001 2\n1.00001 3")
      == refusal(2, "two points have the input just over 1")
  })
}

test "exits with 2 for a bad curve" with scenarios {
  with_tool(() => {
    one_curve = refusal(2, "give the curve by either --poly or --points")
    expect run_command("--bits 4 --error 1") == one_curve
    expect run_command("--poly 1 --points corner --bits 4 --error 1") == one_curve
    expect run_command("--poly x^2 --bits 4 --error 1")
      == refusal(2, "--poly needs numbers with commas between them, as in 5,2e-3,1/3")
    expect run_command("--points gone --bits 4 --error 1")
      == refusal(2, "\"gone\": no such file or folder")
    expect run_command("--points corner --bits 9 --error 1")
      == refusal(2, "the points don't reach input 256, and have to cover 0 to 511")
    expect run_command("--points corner --bits 9 --error 1 --inputs 7..300")
      == refusal(2, "the points don't reach input 256, and have to cover 7 to 300")
    expect run_command("--points - --bits 1 --error 1", input: "0 0\n1 1\n1 2")
      == refusal(2, "two points have the input 1")
    expect run_command("--points - --bits 1 --error 1", input: "0 0\n1")
      == refusal(2, "line 2 of the points isn't two numbers")
  })
}

test "a # that touches a number is refused, and doesn't start a comment" with scenarios {
  with_tool(() => {
    for line in ["0,1.#INF00", "0,-1.#IND00", "0,5#note", "0,5#note # cold", "0,5,#note"] {
      expect run_command("--points - --bits 12 --error 1", input: "1,9000\n{line}\n4095,100\n")
        == refusal(2, "line 2 of the points isn't two numbers")
    }
  })
}

test "a comment starts a line, or follows a space or a tab" with scenarios {
  options = "--points - --bits 3 --error 0"
  with_tool(() => {
    plain = run_command(options, input: "0,10\n7,150\n")
    expect plain.stdout.ends_with("0      0     10\n1      8    170\n")
    for points in [
      "#input,output\n0,10 #cold#1\n  # warm\n7,150\t# hot\n",
      "\u{feff}#input,output\n0,10\n#N/A,99\n7,150\n",
    ] {
      expect run_command(options, input: points) == plain
    }
  })
}

test "exits with 2 for a bad option" with scenarios {
  with_tool(() => {
    for (options, message) in [
      ("--bits 0 --error 1", "must be from 1 to 16"),
      ("--bits 17 --error 1", "must be from 1 to 16"),
      ("--error 1", "--bits is needed"),
      ("--error 1 --bits", "--bits needs a value"),
      ("--error 1 --bits=", "--bits has to be an integer"),
      ("--bits 4 --error 1 --width 12", "must be 8, 16, 32 or 64"),
      ("--bits 9 --error 1 --width 8", "the input has more --bits than the --width holds"),
      ("--bits 4 --error 1 --c 2x", "must be a letter and then letters, digits or _"),
      ("--bits 4 --error 1 --c a-b", "must be a letter and then letters, digits or _"),
      ("--bits 4 --error -1", "--error can't be negative"),
      ("--bits 4 --error 1%", "--error needs a number, such as 0.5"),
      ("--bits 4 --error 1 --inputs 0..16", "--inputs needs A..B, two whole numbers from 0 to 15"),
      (
        "--bits 4 --error 1 --width 8 --outputs 0..128",
        "--outputs needs A..B, two whole numbers from -128 to 127",
      ),
      ("--bits 4 --error 1 --outputs 0.5..9", "--outputs needs A..B"),
      (
        "--bits 12 --error 1 --inputs 300..3900 --zone 0..300=0",
        "--zone needs A..B, two whole numbers from 300 to 3900",
      ),
      ("--bits 4 --error 1 --zone 0..16=1", "--zone needs A..B, two whole numbers from 0 to 15"),
      ("--bits 4 --error 1 --zone 0..5", "--zone needs A..B=E"),
      ("--bits 4 --error 1 --zone 0..5=", "the error in --zone 0..5 needs a number"),
      ("--bits 4 --error 1 --zone 0..5=1=2", "the error in --zone 0..5 needs a number"),
      ("--bits 4 --error 1 --zone 0..5=-1", "the error in --zone 0..5 can't be negative"),
      ("--bits 4 --error 1 --inputs -1..5", "--inputs needs A..B"),
      ("--bits 4 --error 1 --inputs 9..5", "with A not above B, and can't take \"9..5\""),
    ] {
      result = run_command("--poly 1 {options}")
      expect result.exit_code == 2 and result.stdout == "" and result.stderr.contains(message)
    }
  })
}

test "a number that's beyond a limit is told that limit" with scenarios {
  with_tool(() => {
    expect run_command("--poly 0,1 --bits 8 --error 1e1000")
      == refusal(2, "--error: a number has to have an exponent from -999 to 999")
    expect run_command("--points - --bits 1 --error 1", input: "0 0\n1 {"9".repeat(5001)}")
      == refusal(2, "line 2 of the points: a number can have at most 5,000 digits")
  })
}

test "wherever a number is given, its refusal names the place and just the limit that it broke"
    with scenarios {
  (digits, exponent) = ("at most 5,000 digits", "an exponent from -999 to 999")
  (number, broken): (Text, Str?) = each(
    ("9".repeat(5001), digits),
    ("-1." + "0".repeat(5000), digits),
    ("1e1000", exponent),
    ("-2.5E-1000", exponent),
    ("1/1e1000", exponent),
    ("1e99999999999999999999", exponent),
    ("xe1000", none),
    ("1e1000x", none),
    ("9".repeat(5001) + "x", none),
  )
  with_tool(() => {
    for (place, options) in [
      ("--error", "--poly 1 --bits 4 --error N"),
      ("--poly", "--poly 1,N --bits 4 --error 1"),
      ("--bits", "--poly 1 --bits N --error 1"),
      ("--width", "--poly 1 --bits 4 --error 1 --width=N"),
      ("--zone", "--poly 1 --bits 4 --error 1 --zone 1..2=N"),
      ("--zone", "--poly 1 --bits 4 --error 1 --zone 1..N=2"),
      ("--inputs", "--poly 1 --bits 4 --error 1 --inputs N..2"),
      ("--outputs", "--poly 1 --bits 4 --error 1 --outputs 1..N"),
      ("--below", "--poly 1 --bits 4 --error 1 --inputs 1..2 --below N"),
      ("--above", "--poly 1 --bits 4 --error 1 --inputs 1..2 --above N"),
      ("line 2", "--points - --bits 4 --error 1"),
    ] {
      result = run_command(options.replace("N", number), input: "0 0\n{number},1\n")
      expect result.exit_code == 2 and result.stdout == "" and result.stderr.contains(place)
      for limit in [digits, exponent] { expect result.stderr.contains(limit) == (broken == limit) }
    }
  })
}

test "an option that's given twice is refused, however it's spelled, unless it's --zone"
    with scenarios {
  job = "--bits 8 --error 1 --inputs 10..50 --below 0 --above 99 --zone 10..20=0 --zone 10..20=0 "
    + "--outputs 0..99 --width 16 --rounding down --c f {each("--poly 0,1", "--points -")}"
  with_tool(() => {
    expect run_command("--poly 0,1 --bits 8 --error 0 --inputs 10..50 --inputs 100..200")
      == refusal(2, "--inputs was given twice (see --help)")

    expect run_command(job, input: "0 0\n99 99").exit_code == 0
    for option in job.words().list().chunks(2) {
      if option[0] == "--zone" { continue }
      for again in [option.join(" "), option.join("=")] {
        expect run_command("{again} {job}")
          == refusal(2, "{option[0]} was given twice (see --help)")
      }
    }
  })
}

test "points may be out of order, between and beyond the inputs, and end with a lone CR"
    with scenarios {
  options = "--points - --bits 4 --error 0 --width 64"
  expected = """
    layout   entries  bytes  worst error  at input
    even           2      8            0         0
    crowded        2     10            0         0

    Smallest table found: even, 2 entries of uint32_t, 8 bytes.
    Worst input: 0 gives 3000000000, where the curve is 3000000000. The error is 0.
    All 16 inputs were checked, and nothing overflows signed 64-bit arithmetic.
    The output never rises.

    For an input x, where >> rounds down, and only x and i are unsigned:
      i = x >> 4
      offset = x & 15
      half = 8
      rise = entry[i + 1] - entry[i]
      output = entry[i] + ((rise * offset + half) >> 4)

    i  input       entry
    0      0  3000000000
    1     16  1400000000

    """
  with_tool(() => {
    expect run_command(options, input: "20, 1e9\r-1/2\t3.05e9\r\n")
      == CommandResult { stdout: expected }
  })
}

test "points that stop short are told the working range" with scenarios {
  with_tool(() => {
    expect run_command("--points - --bits 9 --error 1 --inputs 7..300", input: "0,0\n255,1047\n")
      == refusal(2, "the points don't reach input 256, and have to cover 7 to 300")
  })
}

test "a reader that goes away ends the tool with 141" with scenarios {
  with_tool(() => {
    process = start_command("--poly 1 --bits 4 --error 1")
    process.close_output()
    expect process.wait_for_exit(1m) == 141
  })
}
