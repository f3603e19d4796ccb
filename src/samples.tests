// Short ways for tests to write numbers, curves and jobs.
import ./curve { Curve }
import ./device { Device, Entry, Rounding, Width }
import ./domain { Domain, Input, InputBits }
import ./fraction { Fraction }
import ./lookup { Spacing, Storage, Table }
import ./named { NamedValues }
import ./notation
import ./span { Span }
import ./verify { Job }
import ./zones { Zone, Zones }

pub fn number(text: Str) -> Fraction { fraction.parse(text) else panic("not a number") }

pub fn working(bits: InputBits, first: Input, last: Input) -> Domain {
  Domain { bits, first, last, is_chosen: true }
}

pub fn polynomial(bits: InputBits, coefficients: Str) -> Curve {
  polynomial_in(domain.whole(bits), coefficients)
}

// The coefficients have spaces between them.
pub fn polynomial_in(domain: Domain, coefficients: Str) -> Curve {
  curve.from_polynomial(domain, coefficients.words().map(word => number(word)))
}

pub fn through(bits: InputBits, points: Str) -> Curve { through_in(domain.whole(bits), points) }

// Each point is written as x,y, and they have spaces between them.
pub fn through_in(domain: Domain, points: Str) -> Curve {
  curve.from_points(domain, notation.parse_points(points.replace(" ", "\n")))
}

// For the slow models: whether a segment between these two entries keeps the curve's direction.
pub fn goes_with(curve: Curve, left: Int, right: Int) -> Bool {
  match curve.direction() {
    :level => left == right
    :rising => left <= right
    :falling => left >= right
    :turning => true
  }
}

pub fn job_for(
  take curve: Curve,
  error: Str,
  width: Width = 32,
  rounding: Rounding = :nearest,
) -> Job {
  Job {
    curve,
    named: NamedValues {},
    allowed_error: number(error),
    zones: Zones([]),
    output_limits: none,
    device: Device { width, rounding },
  }
}

pub fn stepped(take job: Job, below: Int?, above: Int?) -> Job {
  Job { ..job, named: NamedValues { below, above } }
}

// A job with the working range 1..3, and a width that any named value fits.
pub fn stepped_job(coefficients: Str, error: Str, below: Int?, above: Int?) -> Job {
  stepped(job_for(polynomial_in(working(3, 1, 3), coefficients), error, width: 64), below, above)
}

pub fn limited(take job: Job, first: Int, last: Int) -> Job {
  Job { ..job, output_limits: Span { first, last } }
}

pub fn zone(first: Input, last: Input, error: Str) -> Zone {
  Zone { inputs: Span { first, last }, allowed_error: number(error) }
}

pub fn zoned(take job: Job, take zones: List<Zone>) -> Job { Job { ..job, zones: Zones(zones) } }

pub fn table_for(
  job: Job,
  take spacing: Spacing,
  storage: Storage,
  take entries: List<Entry>,
) -> Table {
  Table { domain: job.curve.domain, named: job.named, spacing, storage, entries }
}
