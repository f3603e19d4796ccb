// Short ways for tests to write numbers, curves and jobs.
import ./curve { Curve, Point }
import ./device { Device, Rounding, Width }
import ./fraction { Fraction }
import ./lookup { InputBits }
import ./verify { Job }

pub fn number(text: Str) -> Fraction { fraction.parse(text) else panic("not a number") }

// The coefficients have spaces between them.
pub fn polynomial(bits: InputBits, coefficients: Str) -> Curve {
  curve.from_polynomial(bits, coefficients.words().map(word => number(word)))
}

pub fn through(bits: InputBits, points: [(Str, Str)]) -> Curve {
  curve.from_points(bits, points.map(((x, y)) => Point { input: number(x), output: number(y) }))
}

pub fn job_for(
  take curve: Curve,
  error: Str,
  width: Width = 32,
  rounding: Rounding = :nearest,
) -> Job {
  Job { curve, allowed_error: number(error), device: Device { width, rounding } }
}
