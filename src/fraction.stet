// Exact fractions of any size. Curves and errors are worked out in these, so that floating-point
// rounding can never decide whether a table passes.
import big { Integer }
import ./ratio { Ratio }

// Fractions aren't reduced, so compare them with `is_below` and not with `==`.
pub data Fraction { top: Integer, bottom: Integer } where bottom.sign() > 0

// An exponent has at most three digits, as a double's does, so that a few typed characters can't
// ask for a number that fills the memory.
const max_exponent = 999
const max_digits = 5000

// What a number that's well written can still be refused for.
pub table Limit | rule: Str {
  digits        | "a number can have at most 5,000 digits"
  exponent      | "a number has to have an exponent from -999 to 999"
}

const shown_places = 4

pub spec fn Fraction.value(self) -> Ratio { Ratio { top: @top.value(), bottom: @bottom.value() } }

pub fn whole(number: Int) -> Fraction {
  claim result.top.value() == number and result.bottom.value() == 1

  Fraction { top: Integer.from_int(number), bottom: Integer.from_int(1) }
}

// Reads a number such as 12, -0.5 or 2.5e-7, or a quotient of two of them, such as 1/3. Returns
// none for any other text, and fails with the Limit that a number breaks.
pub fn parse(text: Str) -> Fraction? {
  (dividend, divisor) = text.cut('/')
  number = try parse_decimal(dividend)
  if divisor is some(rest) { number.divided_by(try parse_decimal(rest)) } else { number }
}

fn parse_decimal(text: Str) -> Fraction? {
  lowered = text.trim().lower_ascii()
  (mantissa, exponent_text) = lowered.cut('e')
  (before_point, after_point) = mantissa.cut('.')
  places = after_point else ""
  (digits, power) = ("{before_point}{places}", exponent_text else "0")
  if not (are_digits(places) and is_whole(digits) and is_whole(power)) { return none }

  top = Integer.parse_decimal(digits, max_digits) else fail Limit.digits
  exponent = power.to_int() else fail Limit.exponent
  if not (-max_exponent <= exponent <= max_exponent) { fail Limit.exponent }

  Fraction {
    top: top.mul(power_of_ten(max(exponent, 0))),
    bottom: power_of_ten(places.size + max(-exponent, 0)),
  }
}

fn is_whole(text: Str) -> Bool {
  digits = text.strip_prefix("-") else text.trim_prefix("+")
  not digits.is_empty() and are_digits(digits)
}

fn are_digits(text: Str) -> Bool { text.bytes.all(byte => byte.is_digit()) }

fn power_of_ten(exponent: Size) -> Integer { Integer.from_int(10).pow(exponent) }

pub fn Fraction.is_negative(self) -> Bool { @top.negative }

pub fn Fraction.is_below(self, other: Fraction) -> Bool {
  claim result == (@top.value() * other.bottom.value() < other.top.value() * @bottom.value())

  @top.mul(other.bottom).compare(other.top.mul(@bottom)) < 0
}

pub fn Fraction.plus(self, other: Fraction) -> Fraction {
  claim result.value() == @value().plus(other.value())

  Fraction {
    top: @top.mul(other.bottom).add(other.top.mul(@bottom)),
    bottom: @bottom.mul(other.bottom),
  }
}

pub fn Fraction.minus(self, other: Fraction) -> Fraction {
  claim result.value() == @value().minus(other.value())

  @plus(Fraction { top: other.top.neg(), bottom: other.bottom })
}

pub fn Fraction.times(self, other: Fraction) -> Fraction {
  claim result.value() == @value().times(other.value())

  Fraction { top: @top.mul(other.top), bottom: @bottom.mul(other.bottom) }
}

// Returns none if the divisor is zero.
pub fn Fraction.divided_by(self, divisor: Fraction) -> Fraction? {
  claim (result is none) == (divisor.top.value() == 0)
  claim if result is some(quotient) { quotient.value().times(divisor.value()).is_same_as(@value()) }

  if divisor.top.is_zero() { return none }
  @times(Fraction { top: divisor.bottom.mul_int(divisor.top.sign()), bottom: divisor.top.abs() })
}

pub fn Fraction.distance_to(self, number: Int) -> Fraction {
  claim result.top.value() == (number * @bottom.value() - @top.value()).abs()
  claim result.bottom.value() == @bottom.value()

  Fraction { top: @bottom.mul_int(number).sub(@top).abs(), bottom: @bottom }
}

pub fn Fraction.rounded(self, rounding: Round) -> Integer {
  claim big.is_rounded_quotient(result.value(), @top.value(), @bottom.value(), rounding)

  @top.div_rounded(@bottom, rounding) else panic("a fraction's bottom is never zero")
}

pub fn closest_int(number: Integer) -> Int {
  number.to_int() else if number.negative { Int.min_value() } else { Int.max_value() }
}

// Rounds the number to four decimal places. The result is in ten-thousandths.
fn Fraction.shown(self, rounding: Round) -> Fraction {
  scale = whole(10.pow(shown_places))
  Fraction { top: @times(scale).rounded(rounding), bottom: scale.top }
}

// Writes the number with up to four decimal places.
pub fn Fraction.decimal(self, rounding: Round) -> Text {
  scaled = @shown(rounding).top
  digits = scaled.abs().decimal().pad_start(shown_places + 1, '0')
  point = digits.size - shown_places
  sign = if scaled.negative { "-" } else { "" }
  "{sign}{digits[..point]}.{digits[point..]}".without_trailing_zeros()
}

// Writes the number for a refusal, where the digits that don't show may be the whole reason.
pub fn Fraction.described(self) -> Text {
  shown = @shown(:half_even)
  side = if shown.is_below(self) {
    "just over "
  } else if @is_below(shown) {
    "just under "
  } else {
    ""
  }

  "{side}{@decimal(:half_even)}"
}
