// Words each way that a job can be refused.
import ./feasibility { Impossible }
import ./fraction { Limit }
import ./options { BadInput, Wanted }
import ./span { Span }
import ./verify { Job }

pub fn describe_bad_input(fault: BadInput) -> Text {
  match fault {
    :bad_number(wanted, broken_limit) => describe_bad_number(wanted, broken_limit)
    :negative_error(zone) => "{error_name(zone)} can't be negative"
    :zone_without_error(given) =>
      "--zone needs A..B=E, such as 20..45=0.5, and can't take \"{given}\""
    :named_without_range(side) => "--{side.name} needs --inputs"
    :named_without_inputs(side, domain) => "--{side.name} needs an input {side.name} "
      + "{domain.working_range()}, and --bits allows only 0 to {(1 << domain.bits) - 1}"
    :not_one_curve => "give the curve by either --poly or --points"
    :unreadable_points(error) => "{error}"
    :unusable_points(:repeated_input(input), _) => "two points have the input {input.described()}"
    :unusable_points(:uncovered_input(input), domain) =>
      "the points don't reach input {input}, and have to cover {domain.first} to {domain.last}"
  }
}

// Where any number would do, a broken limit is the whole reason. Where it has to be a whole number,
// keeping to the limit wouldn't be enough, so the usual refusal stays.
fn describe_bad_number(wanted: Wanted, broken_limit: Limit?) -> Text {
  limit = broken_limit else return describe_wanted(wanted)
  match wanted {
    :error(zone) => "{error_name(zone)}: {limit.rule}"
    :coefficient => "--poly: {limit.rule}"
    :point(line) => "line {line} of the points: {limit.rule}"
    :range(_, _, _) | :named_value(_, _, _) | :bit_count(_) =>
      "{describe_wanted(wanted)} ({limit.rule})"
  }
}

fn describe_wanted(wanted: Wanted) -> Text {
  match wanted {
    :error(zone) => "{error_name(zone)} needs a number, such as 0.5"
    :coefficient => "--poly needs numbers with commas between them, as in 5,2e-3,1/3"
    :point(line) => "line {line} of the points isn't two numbers"
    :range(option, bounds, given) => "{option} needs A..B, two whole numbers from {bounds.first} "
      + "to {bounds.last} with A not above B, and can't take \"{given}\""
    :named_value(side, bounds, given) => "--{side.name} needs a whole number from {bounds.first} "
      + "to {bounds.last}, and can't take \"{given}\""
    :bit_count(complaint) => complaint
  }
}

fn error_name(zone: Span?) -> Text {
  if zone is some(inputs) { "the error in --zone {inputs}" } else { "--error" }
}

pub fn describe_impossible(reason: Impossible, job: Job) -> Text {
  match reason {
    :between_whole_numbers(input) => {
      hint = if job.zones.at(input) is none { "an --error" } else { "a --zone error" }
      "no table can pass: {curve_at(job, input)}, and no whole number is close enough ({hint} of "
        + "0.5 always allows one)"
    }
    :outside_limits(input, limits) => "no table can pass: {curve_at(job, input)}, and --outputs "
      + "allows only {limits.first} to {limits.last}"
    :outside_width(input) => "no table can pass: {curve_at(job, input)}, and a --width of "
      + "{job.device.width} holds only {job.device.lowest()} to {job.device.highest()}"
    :named_outside_limits(side, value, limits) => "no table can pass: --{side.name} is {value}, "
      + "and --outputs allows only {limits.first} to {limits.last}"
    :against_direction(side, value, bound) => {
      turn = if (value > bound) == (side is :below) { "fall" } else { "rise" }
      limit = if value > bound { "at most" } else { "at least" }
      "no table can pass: --{side.name} {value} would make the output {turn}, and the curve never "
        + "{turn}s in the working range (it has to be {limit} {bound})"
    }
    :outside_storage => "no table with entries of up to 32 bits can pass: the outputs fit neither "
      + "int32_t nor uint32_t"
  }
}

fn curve_at(job: Job, input: Int) -> Text {
  "at input {input} the curve is {job.curve.at(input).described()}"
}
