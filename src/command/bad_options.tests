// The refusals with exit code 2 of an option or its number.
import server/scenarios { run_command }
import /src/main { refusal, with_tool }

test "exits with 2 for a bad option" with scenarios {
  with_tool(() => {
    for (options, message) in [
      ("--bits 0 --error 1", "must be from 1 to 16"),
      ("--bits 17 --error 1", "must be from 1 to 16"),
      ("--error 1", "--bits is needed"),
      ("--error 1 --bits", "--bits needs a value"),
      ("--error 1 --bits=", "--bits has to be an integer"),
      ("--bits 4 --error 1 --width 12", "must be 8, 16, 32 or 64"),
      ("--bits 9 --error 1 --width 8", "the input has more --bits than the --width holds"),
      ("--bits 4 --error 1 --c 2x", "must be a letter and then letters, digits or _"),
      ("--bits 4 --error 1 --c a-b", "must be a letter and then letters, digits or _"),
      ("--bits 4 --error -1", "--error can't be negative"),
      ("--bits 4 --error 1%", "--error needs a number, such as 0.5"),
      ("--bits 4 --error 1 --inputs 0..16", "--inputs needs A..B, two whole numbers from 0 to 15"),
      (
        "--bits 4 --error 1 --width 8 --outputs 0..128",
        "--outputs needs A..B, two whole numbers from -128 to 127",
      ),
      ("--bits 4 --error 1 --outputs 0.5..9", "--outputs needs A..B"),
      (
        "--bits 12 --error 1 --inputs 300..3900 --zone 0..300=0",
        "--zone needs A..B, two whole numbers from 300 to 3900",
      ),
      ("--bits 4 --error 1 --zone 0..16=1", "--zone needs A..B, two whole numbers from 0 to 15"),
      ("--bits 4 --error 1 --zone 0..5", "--zone needs A..B=E"),
      ("--bits 4 --error 1 --zone 0..5=", "the error in --zone 0..5 needs a number"),
      ("--bits 4 --error 1 --zone 0..5=1=2", "the error in --zone 0..5 needs a number"),
      ("--bits 4 --error 1 --zone 0..5=-1", "the error in --zone 0..5 can't be negative"),
      ("--bits 4 --error 1 --inputs -1..5", "--inputs needs A..B"),
      ("--bits 4 --error 1 --inputs 9..5", "with A not above B, and can't take \"9..5\""),
    ] {
      result = run_command("--poly 1 {options}")
      expect result.exit_code == 2 and result.stdout == "" and result.stderr.contains(message)
    }
  })
}

test "exits with 2 unless there's just one curve, or for a bad polynomial" with scenarios {
  with_tool(() => {
    one_curve = refusal(2, "give the curve by either --poly or --points")
    expect run_command("--bits 4 --error 1") == one_curve
    expect run_command("--poly 1 --points corner --bits 4 --error 1") == one_curve
    expect run_command("--poly x^2 --bits 4 --error 1")
      == refusal(2, "--poly needs numbers with commas between them, as in 5,2e-3,1/3")
  })
}

test "exits with 2 for a malformed or misplaced named value" with scenarios {
  needs_int8 = "needs a whole number from -128 to 127, and can't take"
  with_tool(() => {
    for (options, message) in [
      ("--below 0", "--below needs --inputs"),
      ("--above 0", "--above needs --inputs"),
      (
        "--inputs 0..11 --below 0",
        "--below needs an input below 0..11, and --bits allows only 0 to 15",
      ),
      (
        "--inputs 4..15 --above 100",
        "--above needs an input above 4..15, and --bits allows only 0 to 15",
      ),
      (
        "--inputs 4..11 --below 0.5",
        "--below needs a whole number from -2147483648 to 2147483647, and can't take \"0.5\"",
      ),
      ("--width 8 --inputs 4..11 --above 128", "--above {needs_int8} \"128\""),
      ("--width 8 --inputs 4..11 --below -129", "--below {needs_int8} \"-129\""),
      ("--width 8 --inputs 4..11 --above 1e2", "--above {needs_int8} \"1e2\""),
    ] {
      expect run_command("--poly 10,1 --bits 4 --error 1 {options}") == refusal(2, message)
    }
  })
}

test "a number that's beyond a limit is told that limit" with scenarios {
  with_tool(() => {
    expect run_command("--poly 0,1 --bits 8 --error 1e1000")
      == refusal(2, "--error: a number has to have an exponent from -999 to 999")
    expect run_command("--points - --bits 1 --error 1", input: "0 0\n1 {"9".repeat(5001)}")
      == refusal(2, "line 2 of the points: a number can have at most 5,000 digits")
  })
}

test "wherever a number is given, its refusal names the place and just the limit that it broke"
    with scenarios {
  (digits, exponent) = ("at most 5,000 digits", "an exponent from -999 to 999")
  (number, broken): (Text, Str?) = each(
    ("9".repeat(5001), digits),
    ("-1." + "0".repeat(5000), digits),
    ("1e1000", exponent),
    ("-2.5E-1000", exponent),
    ("1/1e1000", exponent),
    ("1e99999999999999999999", exponent),
    ("xe1000", none),
    ("1e1000x", none),
    ("9".repeat(5001) + "x", none),
  )
  with_tool(() => {
    for (place, options) in [
      ("--error", "--poly 1 --bits 4 --error N"),
      ("--poly", "--poly 1,N --bits 4 --error 1"),
      ("--bits", "--poly 1 --bits N --error 1"),
      ("--width", "--poly 1 --bits 4 --error 1 --width=N"),
      ("--zone", "--poly 1 --bits 4 --error 1 --zone 1..2=N"),
      ("--zone", "--poly 1 --bits 4 --error 1 --zone 1..N=2"),
      ("--inputs", "--poly 1 --bits 4 --error 1 --inputs N..2"),
      ("--outputs", "--poly 1 --bits 4 --error 1 --outputs 1..N"),
      ("--below", "--poly 1 --bits 4 --error 1 --inputs 1..2 --below N"),
      ("--above", "--poly 1 --bits 4 --error 1 --inputs 1..2 --above N"),
      ("line 2", "--points - --bits 4 --error 1"),
    ] {
      result = run_command(options.replace("N", number), input: "0 0\n{number},1\n")
      expect result.exit_code == 2 and result.stdout == "" and result.stderr.contains(place)
      for limit in [digits, exponent] { expect result.stderr.contains(limit) == (broken == limit) }
    }
  })
}

test "an option that's given twice is refused, however it's spelled, unless it's --zone"
    with scenarios {
  job = "--bits 8 --error 1 --inputs 10..50 --below 0 --above 99 --zone 10..20=0 --zone 10..20=0 "
    + "--outputs 0..99 --width 16 --rounding down --c f {each("--poly 0,1", "--points -")}"
  with_tool(() => {
    expect run_command("--poly 0,1 --bits 8 --error 0 --inputs 10..50 --inputs 100..200")
      == refusal(2, "--inputs was given twice (see --help)")

    expect run_command(job, input: "0 0\n99 99").exit_code == 0
    for option in job.words().list().chunks(2) {
      if option[0] == "--zone" { continue }
      for again in [option.join(" "), option.join("=")] {
        expect run_command("{again} {job}")
          == refusal(2, "{option[0]} was given twice (see --help)")
      }
    }
  })
}
