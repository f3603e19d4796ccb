// The refusals with exit code 1, when no table can pass.
import server/scenarios { run_command }
import /src/main { refusal, with_tool }

test "exits with 1 if no table can pass" with scenarios {
  with_tool(() => {
    expect run_command("--poly 0,0.5 --bits 4 --error 0.4") == refusal(
      1,
      "no table can pass: at input 1 the curve is 0.5, and no whole number is close "
        + "enough (an --error of 0.5 always allows one)",
    )
    expect run_command("--poly 0,1 --bits 16 --error 1 --width 16") == refusal(
      1,
      "no table can pass: at input 32769 the curve is 32769, and a --width of 16 "
        + "holds only -32768 to 32767",
    )
    expect run_command("--poly 0,1 --bits 13 --error 1 --outputs 0..4095") == refusal(
      1,
      "no table can pass: at input 4097 the curve is 4097, and --outputs allows only 0 to 4095",
    )
  })
}

test "a refusal names the lowest input at fault, and the option that's to blame" with scenarios {
  with_tool(() => {
    expect run_command(
      "--poly 0,0,4 --bits 8 --error 1 --inputs 5..8 --zone 8..8=0.5 --outputs 0..255"
    )
      == refusal(
        1,
        "no table can pass: at input 8 the curve is 256, and --outputs allows only 0 to 255",
      )
    expect run_command("--poly 0,1/3 --bits 4 --error 1 --zone 3..9=2 --zone 6..8=0") == refusal(
      1,
      "no table can pass: at input 7 the curve is just over 2.3333, and no whole number is close "
        + "enough (a --zone error of 0.5 always allows one)",
    )
    expect run_command("--poly 0,1/3 --bits 4 --error 0 --zone 0..4=1 --zone 7..7=0") == refusal(
      1,
      "no table can pass: at input 5 the curve is just under 1.6667, and no whole number is close "
        + "enough (an --error of 0.5 always allows one)",
    )
  })
}

test "a refusal names the limit on entries if that is the reason" with scenarios {
  expected = refusal(
    1,
    "no table with entries of up to 32 bits can pass: the outputs fit neither int32_t nor uint32_t",
  )
  with_tool(() => {
    expect run_command("--poly 0,0,0,1 --bits 16 --width 64 --error 1e9") == expected
    expect run_command("--poly 1e10 --bits 4 --error 1 --width 64") == expected
  })
}

test "a refusal says which side of the shown number the curve is on" with scenarios {
  with_tool(() => {
    for (options, words) in [
      ("1.00001 --error 0", "at input 0 the curve is just over 1, and no whole number"),
      ("0,-0.00001 --error 0", "at input 1 the curve is just under 0, and no whole number"),
      ("2/3 --error 0", "at input 0 the curve is just under 0.6667, and no whole number"),
      ("-2/3 --error 0", "at input 0 the curve is just over -0.6667, and no whole number"),
      ("0,0.25 --error 0", "at input 1 the curve is 0.25, and no whole number"),
      (
        "602/3 --width 8 --error 1",
        "at input 0 the curve is just under 200.6667, and a --width of 8",
      ),
    ] {
      result = run_command("--bits 2 --poly {options}")
      expect result.exit_code == 1 and result.stdout == "" and result.stderr.contains(words)
    }
  })
}

test "a named value that breaks the direction or the limits gets no table" with scenarios {
  falls = "would make the output fall, and the curve never falls in the working range"
  rises = "would make the output rise, and the curve never rises in the working range"
  with_tool(() => {
    for (options, reason) in [
      ("0,10 --below 42", "--below 42 {falls} (it has to be at most 41)"),
      ("0,10 --above 0", "--above 0 {falls} (it has to be at least 109)"),
      ("200,-10 --below 0", "--below 0 {rises} (it has to be at least 159)"),
      ("200,-10 --above 255", "--above 255 {rises} (it has to be at most 91)"),
      ("50,-1/99 --below 0", "--below 0 {rises} (it has to be at least 49)"),
      ("50 --below 0 --outputs 8..99", "--below is 0, and --outputs allows only 8 to 99"),
      ("0,10 --below -1 --outputs 0..255", "--below is -1, and --outputs allows only 0 to 255"),
      ("0,10 --above 256 --outputs 0..255", "--above is 256, and --outputs allows only 0 to 255"),
    ] {
      expect run_command("--bits 4 --error 1 --inputs 4..11 --poly {options}")
        == refusal(1, "no table can pass: {reason}")
    }
  })
}

test "a named value is refused just past the furthest that the entries can move" with scenarios {
  with_tool(() => {
    expect run_command("--poly 130,10 --bits 4 --error 1 --inputs 4..11 --below 172") == refusal(
      1,
      "no table can pass: --below 172 would make the output fall, and the curve never falls in the "
        + "working range (it has to be at most 171)",
    )
  })
}
