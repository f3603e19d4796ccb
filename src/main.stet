// The command line: reads a job, prints its table, and words each way that it can fail.
import cli
import io
import system
import ./c_source
import ./curve { Curve, PointsError }
import ./device { Device, Rounding, Width }
import ./domain { Domain, InputBits, Side }
import ./feasibility { Impossible }
import ./fraction { Fraction, Limit }
import ./named { NamedValues }
import ./notation
import ./report
import ./search
import ./span { Span }
import ./verify { Job }
import ./zones { Zone, Zones }

// Builds a small integer lookup table for a curve, and checks it at every input.
data Options {
  poly: Text?,  // the curve c0 + c1*x + c2*x^2 ..., such as 5,0.25,1/3000
  points: cli.FileOrDash?,  // or a file with an input and an output on each line
  bits: InputBits,  // the input x runs from 0 to 2^N - 1, for N up to 16
  error: Text,  // how far an output may be from the curve
  inputs: Text?,  // the working range: by default, any other input gives the nearer end's output
  below: Text?,  // the output for every input below the working range
  above: Text?,  // the output for every input above it
  zones: List<Text>,  // allow the error E at these inputs, in place of --error
  outputs: Text?,  // the limits that every output stays within
  width: Width = 32,  // the device's signed integers have 8, 16, 32 or 64 bits
  rounding: Rounding = :nearest,  // whether the device adds half a step before it shifts
  c_prefix: c_source.Prefix?,  // print the table as C, with a function called NAME_lookup
} where bits <= width, "the input has more --bits than the --width holds"

Options is cli.Cli {
  poly as "--poly C0,C1,...",
  points as "--points FILE",
  bits as "--bits N",
  error as "--error E",
  inputs as "--inputs A..B",
  below as "--below V",
  above as "--above V",
  zones as "--zone A..B=E",
  outputs as "--outputs A..B",
  width as "--width BITS",
  rounding as "--rounding",
  c_prefix as "--c NAME"
}

// Each one holds the message for the user.
type Failure = no_table(Text) | bad_input(Text) | lost_output(Text)

fn read_job(options: Options) -> Job {
  claim if succeeds { result.curve.domain.bits == options.bits }
  claim if succeeds {
    result.device.width == options.width and result.device.rounding == options.rounding
  }

  allowed_error = read_error("--error", options.error)
  device = Device { width: options.width, rounding: options.rounding }
  domain = read_domain(options)
  named = NamedValues {
    below: options.below.map(text => read_named_value(:below, text, domain, device)),
    above: options.above.map(text => read_named_value(:above, text, domain, device)),
  }

  zones = Zones(options.zones.map(text => read_zone(text, domain)))
  output_limits = options.outputs.map(text => read_span("--outputs", text, device.range()))
  Job { curve: read_curve(options, domain), named, allowed_error, zones, output_limits, device }
}

fn read_error(name: Str, text: Str) -> Fraction {
  parsed = fraction.parse(text) catch limit { fail beyond_limit(name, limit) }
  error = parsed else fail Failure.bad_input("{name} needs a number, such as 0.5")
  if error.is_negative() { fail Failure.bad_input("{name} can't be negative") }
  error
}

fn beyond_limit(place: Str, limit: Limit) -> Failure { :bad_input("{place}: {limit.rule}") }

// What to add to the refusal of a whole number, or of a range of them, that breaks a limit too.
fn limit_note(text: Str) -> Text {
  for number in text.split_text("..") {
    _ = fraction.parse(number) catch limit { return " ({limit.rule})" }
  }

  ""
}

fn read_zone(text: Str, domain: Domain) -> Zone {
  (range, some(error)) = text.cut('=') else fail Failure.bad_input(
    "--zone needs A..B=E, such as 20..45=0.5, and can't take \"{text}\""
  )
  inputs = read_span("--zone", range, domain.working_range())
  Zone { inputs, allowed_error: read_error("the error in --zone {inputs}", error) }
}

fn read_domain(options: Options) -> Domain {
  whole = domain.whole(options.bits)
  text = options.inputs else return whole
  inputs = read_span("--inputs", text, whole.working_range())
  Domain { bits: options.bits, first: inputs.first, last: inputs.last, is_chosen: true }
}

fn read_named_value(side: Side, text: Str, domain: Domain, device: Device) -> Int {
  if not domain.is_chosen { fail Failure.bad_input("--{side.name} needs --inputs") }
  if not domain.has_inputs(side) {
    fail Failure.bad_input(
      "--{side.name} needs an input {side.name} {domain.working_range()}, and --bits allows only 0 "
        + "to {(1 << domain.bits) - 1}"
    )
  }

  if text.to_int() is some(value) and device.range().has(value) { return value }
  fail Failure.bad_input(
    "--{side.name} needs a whole number from {device.lowest()} to {device.highest()}, and can't "
      + "take \"{text}\"{limit_note(text)}"
  )
}

fn read_span(option: Str, text: Str, bounds: Span) -> Span {
  notation.parse_span(text, bounds) else fail Failure.bad_input(
    "{option} needs A..B, two whole numbers from {bounds.first} to {bounds.last} with A not "
      + "above B, and can't take \"{text}\"{limit_note(text)}"
  )
}

fn read_curve(options: Options, domain: Domain) -> Curve {
  match (options.poly, options.points) {
    (some(text), none) => {
      parsed = notation.parse_coefficients(text) catch limit { fail beyond_limit("--poly", limit) }
      coefficients = parsed else fail Failure.bad_input(
        "--poly needs numbers with commas between them, as in 5,2e-3,1/3"
      )
      curve.from_polynomial(domain, coefficients)
    }
    (none, some(file)) => read_points(file.path(), domain)
    else => fail Failure.bad_input("give the curve by either --poly or --points")
  }
}

fn read_points(path: Path?, domain: Domain) -> Curve {
  contents = io.reader_or_stdin(path).read_all() catch e { fail Failure.bad_input("{e}") }

  // A comment may be in any encoding, and a stray byte anywhere else makes its line a bad one.
  points = notation.parse_points(contents.utf8_lossy()) catch line {
    place = "line {line.number} of the points"
    if line.broken_limit is some(limit) { fail beyond_limit(place, limit) }
    fail Failure.bad_input("{place} isn't two numbers")
  }

  curve.from_points(domain, points) catch e {
    fail Failure.bad_input(describe_points_error(e, domain))
  }
}

fn describe_points_error(error: PointsError, domain: Domain) -> Text {
  match error {
    :repeated_input(input) => "two points have the input {input.described()}"
    :uncovered_input(input) =>
      "the points don't reach input {input}, and have to cover {domain.first} to {domain.last}"
  }
}

fn describe_impossible(reason: Impossible, job: Job) -> Text {
  match reason {
    :between_whole_numbers(input) => {
      hint = if job.zones.at(input) is none { "an --error" } else { "a --zone error" }
      "no table can pass: {curve_at(job, input)}, and no whole number is close enough ({hint} of "
        + "0.5 always allows one)"
    }
    :outside_limits(input, limits) => "no table can pass: {curve_at(job, input)}, and --outputs "
      + "allows only {limits.first} to {limits.last}"
    :outside_width(input) => "no table can pass: {curve_at(job, input)}, and a --width of "
      + "{job.device.width} holds only {job.device.lowest()} to {job.device.highest()}"
    :named_outside_limits(side, value, limits) => "no table can pass: --{side.name} is {value}, "
      + "and --outputs allows only {limits.first} to {limits.last}"
    :against_direction(side, value, bound) => {
      turn = if (value > bound) == (side is :below) { "fall" } else { "rise" }
      limit = if value > bound { "at most" } else { "at least" }
      "no table can pass: --{side.name} {value} would make the output {turn}, and the curve never "
        + "{turn}s in the working range (it has to be {limit} {bound})"
    }
    :outside_storage => "no table with entries of up to 32 bits can pass: the outputs fit neither "
      + "int32_t nor uint32_t"
  }
}

fn curve_at(job: Job, input: Int) -> Text {
  "at input {input} the curve is {job.curve.at(input).described()}"
}

fn run(options: Options) {
  claim if fails :no_table(_) { search.find failed _ }

  job = read_job(options)
  found = search.find(job) catch reason { fail Failure.no_table(describe_impossible(reason, job)) }

  output = if options.c_prefix is some(prefix) {
    c_source.file(found.smallest(), prefix)
  } else {
    report.full(found)
  }

  io.with_stdout(print => print(output)) catch e { fail Failure.lost_output("{e}") }
}

fn report_error(exit_code: u8, message: Str) -> u8 {
  io.report(exit_code, "fixtab: {system.unquoted_line(message)}")
}

// The library reads these two numbers itself, and knows nothing of the limits.
fn report_bad_option(error: cli.Error) -> u8 {
  if "{error.name}" is "--bits" | "--width" and error.position is some(position) {
    note = limit_note(Env.args()[position].trim_prefix("{error.name}="))
    if not note.is_empty() { return report_error(2, "{error}{note}") }
  }

  cli.report(error)
}

fn main() -> u8 {
  options = cli.read<Options>("fixtab", reject_repeats: true) catch e {
    return report_bad_option(e)
  }

  run(options) catch failure {
    return match failure {
      :no_table(message) => report_error(1, message)
      :bad_input(message) => report_error(2, message)
      :lost_output(message) => report_error(3, "the output is incomplete: {message}")
    }
  }

  0
}
