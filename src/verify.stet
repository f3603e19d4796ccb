// Decides whether a table passes, by running every input through the device's arithmetic. Nothing
// here trusts the search that proposed the table.
import ./curve { Curve }
import ./device { Device }
import ./direction { Direction }
import ./domain { Input }
import ./fraction { Fraction }
import ./lookup { Table }
import ./named { NamedValues }
import ./span { Span }
import ./zones { Zones }

// What the user asked for.
pub data Job {
  curve: Curve,
  named: NamedValues,
  allowed_error: Fraction,
  zones: Zones,
  output_limits: Span?,
  device: Device,
}
  where named.suit(curve.domain),
    zones.given.all(zone => curve.domain.working_range().contains(zone.inputs)),
    if output_limits is some(limits) { device.range().contains(limits) }

// A zone's error takes the place of the job's, whether it's tighter or looser.
pub fn Job.allowed_error_at(self, input: Input) -> read Fraction {
  claim every output: Int {
    is_close(self, input, output) == is_near(@curve, input, output, result)
  }

  if @zones.at(input) is some(zone) { zone.allowed_error } else { @allowed_error }
}

pub type Fault =
  | overflows(Input)
  | outside_limits(Input)
  | too_far(Input)
  | falls(Input)
  | rises(Input)

// A table that has passed. Only `verify` makes one.
pub type Passed {
  pub readonly job: read Job,
  pub readonly table: Table,
  pub readonly worst: Reading,
}
  claim passes(@job, @table)
  claim is_worst_in(@job, @table, @table.domain.working_range(), @worst)

// What the device gives for one input, and how far that is from the curve.
pub data Reading { input: Input, output: Int, error: Fraction }

pub spec fn passes(job: Job, table: Table) -> Bool {
  table.domain == job.curve.domain
    and table.named == job.named
    and (every input in 0..1 << table.domain.bits { is_safe_at(job, table, input) })
    and (every input in table.domain.first..=table.domain.last { passes_at(job, table, input) })
    and keeps_direction(job, table, table.domain.last, table.domain.last + 1)
}

// This goes for any input at all, in the working range or not.
spec fn is_safe_at(job: Job, table: Table, input: Int) -> Bool {
  table.stays_in_width(job.device, input) and is_in_limits(job, table.output(job.device, input))
}

pub spec fn is_in_limits(job: Job, output: Int) -> Bool {
  limits = job.output_limits else return true
  limits.first <= output <= limits.last
}

spec fn passes_at(job: Job, table: Table, input: Int) -> Bool {
  is_close(job, input, table.output(job.device, input))
    and keeps_direction(job, table, input - 1, input)
}

// Whether the output goes the curve's way from one input to a higher one.
pub spec fn keeps_direction(job: Job, table: Table, lower: Int, higher: Int) -> Bool {
  (before, after) = (table.output(job.device, lower), table.output(job.device, higher))
  match job.curve.true_direction() {
    :rising => before <= after
    :falling => before >= after
    :level => before == after or is_named(job, lower) or is_named(job, higher)
    :turning => true
  }
}

spec fn is_named(job: Job, input: Int) -> Bool {
  job.named.for_input(job.curve.domain, input) is not none
}

// Whether an output is within the error of each zone that has the input, or the job's if none has.
pub spec fn is_close(job: Job, input: Int, output: Int) -> Bool {
  (every zone in job.zones.given {
    if zone.inputs.has(input) { is_near(job.curve, input, output, zone.allowed_error) }
  }) and (is_in_zone(job, input) or is_near(job.curve, input, output, job.allowed_error))
}

pub spec fn is_in_zone(job: Job, input: Int) -> Bool {
  any zone in job.zones.given { zone.inputs.has(input) }
}

// Says that |output - curve| <= limit, with both sides multiplied by the fractions' bottoms.
pub spec fn is_near(curve: Curve, input: Int, output: Int, limit: Fraction) -> Bool {
  exact = curve.get(input) else return false
  scaled_error(output, exact) * limit.bottom.value() <= limit.top.value() * exact.bottom.value()
}

pub spec fn is_within(job: Job, table: Table, input: Int, limit: Fraction) -> Bool {
  is_near(job.curve, input, table.output(job.device, input), limit)
}

// The same, with < in place of <=.
pub spec fn is_closer_than(job: Job, table: Table, input: Int, limit: Fraction) -> Bool {
  exact = job.curve.get(input) else return false
  scaled_error(table.output(job.device, input), exact) * limit.bottom.value()
    < limit.top.value() * exact.bottom.value()
}

spec fn scaled_error(output: Int, exact: Fraction) -> Int {
  (output * exact.bottom.value() - exact.top.value()).abs()
}

pub spec fn is_true_reading(job: Job, table: Table, reading: Reading) -> Bool {
  exact = job.curve.get(reading.input) else return false
  reading.output == table.output(job.device, reading.input)
    and reading.error.top.value() == scaled_error(reading.output, exact)
    and reading.error.bottom.value() == exact.bottom.value()
}

// No input in the range has a larger error. Of equally bad inputs, the lowest is the worst.
pub spec fn is_worst_in(job: Job, table: Table, inputs: Span, worst: Reading) -> Bool {
  is_true_reading(job, table, worst)
    and inputs.has(worst.input)
    and (every input in inputs.first..=inputs.last { is_within(job, table, input, worst.error) })
    and every input in inputs.first..worst.input { is_closer_than(job, table, input, worst.error) }
}

pub fn Passed.reading(self, input: Input) -> Reading {
  require @table.domain.first <= input <= @table.domain.last
  claim result.input == input and is_true_reading(@job, @table, result)

  read_input(@job, @table, input)
}

pub fn Passed.output(self, input: Input) -> Int {
  require input < 1 << @table.domain.bits
  claim result == @table.output(@job.device, input)

  @table.run(@job.device, input) else panic("a passing table never overflows")
}

// This goes by every input, and so by the steps to the named values too.
pub fn Passed.output_direction(self) -> Direction {
  claim result.ever_rises != every x in 1..1 << @table.domain.bits {
    @table.output(@job.device, x - 1) >= @table.output(@job.device, x)
  }

  claim result.ever_falls != every x in 1..1 << @table.domain.bits {
    @table.output(@job.device, x - 1) <= @table.output(@job.device, x)
  }

  var ever_rises = false, ever_falls = false
  for x in 1..1 << @table.domain.bits {
    (before, after) = (@output(x - 1), @output(x))
    ever_rises = ever_rises or before < after
    ever_falls = ever_falls or after < before
  }

  direction.of(ever_rises, ever_falls)
}

// Each input beyond the working range gives exactly the value that the user named for its side.
pub proof fn outside_gives_named_value(passed: Passed, x: Input) {
  spec asked = passed.job.curve.domain
  spec output = passed.table.run(passed.job.device, x)

  require x < 1 << asked.bits

  claim if x < asked.first and passed.job.named.below is some(value) { output == value }
  claim if x > asked.last and passed.job.named.above is some(value) { output == value }
}

// The output keeps the curve's direction between any two inputs, however far apart they are.
pub proof fn direction_holds_throughout(job: Job, table: Table, lower: Int, higher: Int) {
  require passes(job, table), lower <= higher
  claim keeps_direction(job, table, lower, higher)
  decreases higher - lower

  if lower < higher { direction_holds_throughout(job, table, lower, higher - 1) }
}

// Fails with the first input that breaks a rule.
pub fn verify(job: Job, take table: Table) -> Passed {
  require table.domain == job.curve.domain, table.named == job.named
  claim succeeds == passes(job, old table)
  claim if succeeds { result.table == old table and result.job == job }

  domain = table.domain
  for input in 0..1 << domain.bits {
    invariant every done in 0..input { is_safe_at(job, table, done) }

    output = table.run(job.device, input) else fail Fault.overflows(input)
    if job.output_limits is some(limits) and not limits.has(output) {
      fail Fault.outside_limits(input)
    }
  }

  direction = job.curve.direction()
  var worst = read_input(job, table, domain.first), previous = worst.output
  if job.named.below is some(value) {
    check_move(direction.at_steps(), value, previous, domain.first)
  }

  for input in domain.first..domain.last + 1 {
    invariant previous == table.output(job.device, max(input - 1, domain.first))
    invariant every done in domain.first..input { passes_at(job, table, done) }
    invariant every done in domain.first..input { is_within(job, table, done, worst.error) }
    invariant every done in domain.first..worst.input {
      is_closer_than(job, table, done, worst.error)
    }

    reading = read_input(job, table, input)
    if job.allowed_error_at(input).is_below(reading.error) { fail Fault.too_far(input) }
    check_move(direction, previous, reading.output, input)

    previous = reading.output
    if worst.error.is_below(reading.error) { worst = reading }
  }

  if job.named.above is some(value) {
    check_move(direction.at_steps(), previous, value, domain.last + 1)
  }

  Passed { job, table, worst }
}

fn check_move(allowed: Direction, previous: Int, output: Int, input: Input) {
  if output < previous and not allowed.ever_falls { fail Fault.falls(input) }
  if output > previous and not allowed.ever_rises { fail Fault.rises(input) }
}

fn read_input(job: Job, table: Table, input: Input) -> Reading {
  require job.curve.domain.first <= input <= job.curve.domain.last
  proved require table.stays_in_width(job.device, input)
  claim result.input == input and is_true_reading(job, table, result)

  output = table.run(job.device, input) else panic("overflows were ruled out first")
  Reading { input, output, error: job.curve.at(input).distance_to(output) }
}
