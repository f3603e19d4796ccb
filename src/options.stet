// The command line's options, and the job that they ask for.
import cli
import io
import ./c_source
import ./curve { Curve, PointsError }
import ./device { Device, Rounding, Width }
import ./domain { Domain, InputBits, Side }
import ./fraction { Fraction, Limit }
import ./named { NamedValues }
import ./notation
import ./span { Span }
import ./verify { Job }
import ./zones { Zone, Zones }

// Builds a small integer lookup table for a curve, and checks it at every input.
pub data Options {
  poly: Text?,  // the curve c0 + c1*x + c2*x^2 ..., such as 5,0.25,1/3000
  points: cli.FileOrDash?,  // or a file with an input and an output on each line
  bits: InputBits,  // the input x runs from 0 to 2^N - 1, for N up to 16
  error: Text,  // how far an output may be from the curve
  inputs: Text?,  // the working range: by default, any other input gives the nearer end's output
  below: Text?,  // the output for every input below the working range
  above: Text?,  // the output for every input above it
  zones: List<Text>,  // allow the error E at these inputs, in place of --error
  outputs: Text?,  // the limits that every output stays within
  width: Width = 32,  // the device's signed integers have 8, 16, 32 or 64 bits
  rounding: Rounding = :nearest,  // whether the device adds half a step before it shifts
  c_prefix: c_source.Prefix?,  // print the table as C, with a function called NAME_lookup
} where bits <= width, "the input has more --bits than the --width holds"

pub Options is cli.Cli {
  poly as "--poly C0,C1,...",
  points as "--points FILE",
  bits as "--bits N",
  error as "--error E",
  inputs as "--inputs A..B",
  below as "--below V",
  above as "--above V",
  zones as "--zone A..B=E",
  outputs as "--outputs A..B",
  width as "--width BITS",
  rounding as "--rounding",
  c_prefix as "--c NAME"
}

pub type BadInput =
  | bad_number(wanted: Wanted, broken_limit: Limit?)
  | negative_error(zone: Span?)
  | zone_without_error(Text)
  | named_without_range(Side)
  | named_without_inputs(Side, Domain)
  | not_one_curve
  | unreadable_points(io.Error)
  | unusable_points(PointsError, Domain)

// What a refused number was meant to be.
pub type Wanted =
  | error(zone: Span?)
  | coefficient
  | point(line: Int)
  | range(option: Text, bounds: Span, given: Text)
  | named_value(side: Side, bounds: Span, given: Text)
  | bit_count(complaint: Text)  // This is --bits or --width, which the library reads and words.

pub fn read_job(options: Options) -> Job {
  claim if succeeds { result.curve.domain.bits == options.bits }
  claim if succeeds {
    result.device.width == options.width and result.device.rounding == options.rounding
  }

  allowed_error = read_error(options.error, zone: none)
  device = Device { width: options.width, rounding: options.rounding }
  domain = read_domain(options)
  named = NamedValues {
    below: options.below.map(text => read_named_value(:below, text, domain, device.range())),
    above: options.above.map(text => read_named_value(:above, text, domain, device.range())),
  }

  zones = Zones(options.zones.map(text => read_zone(text, domain)))
  output_limits = options.outputs.map(text => read_span("--outputs", text, device.range()))
  Job { curve: read_curve(options, domain), named, allowed_error, zones, output_limits, device }
}

fn read_error(text: Str, zone: Span?) -> Fraction {
  error = notation.parse_number(text) catch e {
    fail BadInput.bad_number(:error(zone), e.broken_limit)
  }

  if error.is_negative() { fail BadInput.negative_error(zone) }
  error
}

fn read_zone(text: Str, domain: Domain) -> Zone {
  (range, some(error)) = text.cut('=') else fail BadInput.zone_without_error(text)
  inputs = read_span("--zone", range, domain.working_range())
  Zone { inputs, allowed_error: read_error(error, zone: inputs) }
}

fn read_domain(options: Options) -> Domain {
  whole = domain.whole(options.bits)
  text = options.inputs else return whole
  inputs = read_span("--inputs", text, whole.working_range())
  Domain { bits: options.bits, first: inputs.first, last: inputs.last, is_chosen: true }
}

fn read_named_value(side: Side, text: Str, domain: Domain, bounds: Span) -> Int {
  if not domain.is_chosen { fail BadInput.named_without_range(side) }
  if not domain.has_inputs(side) { fail BadInput.named_without_inputs(side, domain) }

  notation.parse_whole(text, bounds) catch e {
    fail BadInput.bad_number(:named_value(side, bounds, text), e.broken_limit)
  }
}

fn read_span(option: Str, text: Str, bounds: Span) -> Span {
  notation.parse_span(text, bounds) catch e {
    fail BadInput.bad_number(:range(option, bounds, text), e.broken_limit)
  }
}

fn read_curve(options: Options, domain: Domain) -> Curve {
  match (options.poly, options.points) {
    (some(text), none) => {
      coefficients = notation.parse_coefficients(text) catch e {
        fail BadInput.bad_number(:coefficient, e.broken_limit)
      }

      curve.from_polynomial(domain, coefficients)
    }
    (none, some(file)) => read_points(file.path(), domain)
    else => fail BadInput.not_one_curve
  }
}

fn read_points(path: Path?, domain: Domain) -> Curve {
  contents = io.reader_or_stdin(path).read_all() catch e { fail BadInput.unreadable_points(e) }

  // A comment may be in any encoding, and a stray byte anywhere else makes its line a bad one.
  points = notation.parse_points(contents.utf8_lossy()) catch line {
    fail BadInput.bad_number(:point(line.number), line.broken_limit)
  }

  curve.from_points(domain, points) catch e { fail BadInput.unusable_points(e, domain) }
}

// Returns none unless the library refused a number that breaks a limit, which it knows nothing of.
// Its error leaves out the number, in case that's a secret, so this finds it among the arguments.
pub fn bit_count_beyond_limit(error: cli.Error) -> BadInput? {
  if "{error.name}" is not "--bits" | "--width" { return none }
  given = Env.args()[try error.position].trim_prefix("{error.name}=")
  limit = try notation.not_whole(given).broken_limit
  :bad_number(:bit_count("{error}"), limit)
}
