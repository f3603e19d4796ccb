// Decides, with proof, whether any table could pass a job, and if none could, why not. This is the
// only source of a refusal with exit code 1. What the search makes of the room isn't trusted.
part proofs/feasibility

import big { Integer }
import ./curve { Curve }
import ./direction { Direction }
import ./domain { Input, Side }
import ./fraction { Fraction }
import ./lookup { Storage, Table }
import ./ratio { Ratio }
import ./span { Span }
import ./verify { Job, is_close, is_in_limits, is_near, passes }

// The reasons that no table can pass. Only the last would go away with wider entries.
pub type Impossible =
  | between_whole_numbers(Input)  // No whole number is close enough to the curve.
  | outside_limits(Input, Span)
  | outside_width(Input)
  | named_outside_limits(side: Side, value: Int, limits: Span)
  | against_direction(side: Side, value: Int, bound: Int)  // The value may not pass the bound.
  | outside_storage  // No one type of entry holds all the outputs.

// The outputs that each place in the working range may have, with entries of one type.
pub data Room { storage: Storage, outputs: List<Span> }

// Returns the room for each type of entry that a passing table could have. There's at least one.
pub fn rooms_for(job: Job) -> List<Room> {
  claim if succeeds { not result.is_empty() }
  claim if fails reason { is_true_of(job, reason) and names_lowest_input(job, reason) }

  // Only a curve that really rises or falls is refused for its direction.
  claim if fails :against_direction(_, _, _) { job.curve.true_direction() is :rising | :falling }
  claim if fails {
    every table: Table { not passes(job, table) }
  }

  claim if succeeds {
    every table: Table {
      if passes(job, table) {
        any room in result { room.storage == table.storage }
      }
    }
  }

  prove every table: Table {
    if passes(job, table) { can_list(job, table.storage) and names_values_in_limits(job) }
  } by {
    passing_table_can_be_listed(job, table)
  }

  for side in Side.all {
    if job.named.for_side(side) is some(value)
        and job.output_limits is some(limits)
        and not limits.has(value) {
      fail Impossible.named_outside_limits(side, value, limits)
    }
  }

  var usable = List<Span>()
  first = job.curve.domain.first
  for place, exact in job.curve.values { usable.push(usable_outputs(job, first + place, exact)) }

  between = between_named_values(job, usable)
  rooms = Storage.all.filter_map(storage => room_in(job, usable, between, storage))
  if rooms.is_empty() { fail Impossible.outside_storage }
  rooms
}

// The whole numbers that are close enough to the curve at an input, and within the limits or width.
fn usable_outputs(job: Job, input: Input, exact: Fraction) -> Span {
  proved require job.curve.get(input) == exact
  claim if succeeds { spans_usable_outputs(job, input, result) }
  claim if succeeds { is_usable(job, input, result.first) }
  claim if fails reason {
    reason is :between_whole_numbers(named) | :outside_limits(named, _) | :outside_width(named)
      and named == input
  }

  claim if fails reason { is_true_of(job, reason) }
  claim if fails {
    every output: Int { not is_usable(job, input, output) }
  }

  allowed_error = job.allowed_error_at(input)
  low = exact.minus(allowed_error).rounded(:ceiling)
  high = exact.plus(allowed_error).rounded(:floor)
  prove every output: Int {
    if is_close(job, input, output) { low.value() <= output <= high.value() }
  } by {
    (curve, error) = (exact.value(), allowed_error.value())

    // Rounding each end inward loses no whole number.
    ceiling_is_least(curve.minus(error), low.value(), output)

    // The prover finds this half too, but only by a long search.
    floor_is_greatest(curve.plus(error), high.value(), output)
  }

  if low.compare(high) > 0 { fail Impossible.between_whole_numbers(input) }

  // The limits fit the width, so they're the tighter of the two.
  bounds = job.output_limits else job.device.range()
  if is_above(low, bounds.last) or is_under(high, bounds.first) {
    if job.output_limits is some(limits) { fail Impossible.outside_limits(input, limits) }
    fail Impossible.outside_width(input)
  }

  proof between_is_near(
    job.curve,
    input,
    allowed_error,
    low.value(),
    high.value(),
    max(low.value(), bounds.first),
  )
  Span {
    first: bounds.closest_to(fraction.closest_int(low)),
    last: bounds.closest_to(fraction.closest_int(high)),
  }
}

// The output keeps the curve's direction beyond the working range too. So if the curve has one, a
// named value is the lowest or the highest output of all. Returns the outputs that this leaves.
fn between_named_values(job: Job, usable: [Span]) -> Span {
  proved require usable.size == job.curve.values.size
  proved require every place, outputs in usable {
    spans_usable_outputs(job, job.curve.domain.first + place, outputs)
  }

  claim if succeeds {
    every output: Int { result.has(output) == suits_sides(job, output) }
  }

  claim if fails reason {
    reason is :against_direction(_, _, _) and is_true_of(job, reason)
  }

  claim if fails {
    every storage: Storage { not can_list(job, storage) }
  }

  // With long numbers the direction is slow to work out, so that's left until it's needed.
  var first = Int.min_value(), last = Int.max_value()
  if job.named.below is none and job.named.above is none { return Span { first, last } }

  // Whatever the table, some output is at most `dip`, and some output is at least `peak`.
  var dip = Int.max_value(), peak = Int.min_value()
  for outputs in usable {
    (dip, peak) = (min(dip, outputs.last), max(peak, outputs.first))
  }

  prove must_dip_to(job, dip) and must_peak_at(job, peak)

  direction = job.curve.direction().at_steps()
  for side in Side.all {
    value = job.named.for_side(side) else continue
    match (direction, side) {
      (:rising, :below) | (:falling, :above) => {
        if value > dip { fail Impossible.against_direction(side, value, dip) }
        first = value
      }
      (:rising, :above) | (:falling, :below) => {
        if value < peak { fail Impossible.against_direction(side, value, peak) }
        last = value
      }
      else => continue
    }

    (dip, peak) = (min(dip, value), max(peak, value))
  }

  Span { first, last }
}

// Returns none if some input has no output in `between` that this type can store.
fn room_in(job: Job, usable: [Span], between: Span, storage: Storage) -> Room? {
  proved require usable.size == job.curve.values.size
  proved require every place, outputs in usable {
    spans_usable_outputs(job, job.curve.domain.first + place, outputs)
  }

  proved require every output: Int { between.has(output) == suits_sides(job, output) }
  claim if can_list(job, storage) { result is not none }
  claim if result is some(room) { room.storage == storage }

  bounds = try storage.range().overlap(between)
  var outputs = List<Span>()
  for each in usable { outputs.push(try each.overlap(bounds)) }
  Room { storage, outputs }
}

fn is_above(number: Integer, limit: Int) -> Bool { number.compare(Integer.from_int(limit)) > 0 }

fn is_under(number: Integer, limit: Int) -> Bool { number.compare(Integer.from_int(limit)) < 0 }
