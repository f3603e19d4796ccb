fn reads_as(text: Str, top: Int, bottom: Int) -> Bool {
  number = parse(text) else return false
  number.top.mul_int(bottom) == number.bottom.mul_int(top)
}

fn ratio(top: Int, bottom: Int) -> Fraction {
  whole(top).divided_by(whole(bottom)) else panic("the bottom is zero")
}

test "reads decimals, exponents and quotients exactly" {
  expect reads_as("12", 12, 1)
  expect reads_as(" -0.1 ", -1, 10)
  expect reads_as("+.5", 1, 2)
  expect reads_as("3.", 3, 1)
  expect reads_as("2.5e-7", 1, 4_000_000)
  expect reads_as("1.25E+3", 1250, 1)
  expect reads_as("1/-3", -1, 3)
  expect reads_as("1e999 / 4e998", 5, 2)
}

type Exponent = Int where -9 <= it <= 9
type Places = Int where 0 <= it <= 5

test "a number reads the same wherever its point is" (
  digits: i16,
  places: Places,
  exponent: Exponent,
) {
  padded = Int(digits).abs().zero_pad(5)
  sign = if digits < 0 { "-" } else { "" }
  text = "{sign}{padded[..5 - places]}.{padded[5 - places..]}e{exponent + places}"
  expect reads_as(text, digits * 10.pow(max(exponent, 0)), 10.pow(max(-exponent, 0)))
}

test "a number has at most 5,000 digits, and an exponent from -999 to 999" {
  expect parse(each("1e-999", "1e999", "9".repeat(5000), "." + "9".repeat(5000))) is not none
  expect parse(each("9".repeat(5001), "9." + "9".repeat(5000))) fails :digits
  expect parse(each("1e1000", "1e-1000", "1e-9223372036854775808")) fails :exponent
}

test "refuses what isn't a number" {
  expect parse(each("", ".", "-", "x", "1e", "e5", ".-5", "1.2.3", "1 2", "nan", "inf")) is none
  expect parse(each("-+1", "+-1", "1e-", "1e--1", "1e1.5", "1e1e1", "1_000")) is none
}

test "refuses a zero divisor and a second divisor" { expect parse(each("1/0", "1/2/3")) is none }

test "arithmetic agrees with floats" (a: i8, b: i8, c: i8, d: i8) {
  if b == 0 or d == 0 { return }
  (left, right) = (ratio(a, b), ratio(c, d))
  (x, y) = (F64(a) / F64(b), F64(c) / F64(d))
  expect left.is_below(right) == (x < y)
  for (exact, rough) in [
    (left.plus(right), x + y),
    (left.minus(right), x - y),
    (left.times(right), x * y),
    (left.distance_to(c), (x - F64(c)).abs()),
  ] {
    expect ((try exact.top.divide_to_float(exact.bottom)) - rough).abs() < 1e-9
  }
}

test "writes up to four places" {
  expect ratio(1, 3).decimal(:ceiling) == "0.3334"
  expect ratio(-1, 3).decimal(:half_even) == "-0.3333"
  expect ratio(-1, 100_000).decimal(:half_even) == "0"
  expect ratio(5, 2).decimal(:ceiling) == "2.5"
  expect whole(100).decimal(:ceiling) == "100"
}

test "rounding up never shows less than the number, or a whole last place more" (
  top: i32,
  bottom: u16,
) {
  exact = ratio(top, Int(bottom) + 1)
  shown = try parse(exact.decimal(:ceiling))
  expect not shown.is_below(exact) and shown.is_below(exact.plus(ratio(1, 10_000)))
}
