// Turns a job into the whole numbers that each input may give, so that the search needs no
// fractions.
part proofs/corridor

import big { Integer }
import ./curve { Curve }
import ./device { Device, Entry }
import ./direction { Direction }
import ./domain { Domain, Input, Side }
import ./fraction { Fraction }
import ./hull { Hull }
import ./lookup { Storage, Table }
import ./ratio { Ratio }
import ./span { Span }
import ./verify { Job, is_close, is_in_limits, is_near, passes }

// The reasons that no table can pass. Only the last would go away with wider entries.
pub type Impossible =
  | between_whole_numbers(Input)  // No whole number is close enough to the curve.
  | outside_limits(Input, Span)
  | outside_width(Input)
  | named_outside_limits(side: Side, value: Int, limits: Span)
  | against_direction(side: Side, value: Int, bound: Int)  // The value may not pass the bound.
  | outside_storage  // No one type of entry holds all the outputs.

// The outputs that one input may have, and the one of them that's closest to the curve.
pub data Window { low: Entry, best: Entry, high: Entry } where low <= best <= high

// The working range's windows, for a table whose entries are of one type. A window's index is its
// input's place.
pub data Corridor {
  domain: Domain,
  device: Device,
  storage: Storage,
  direction: Direction,
  has_zones: Bool,
  windows: List<Window>,
  floor: Hull,    // Of the windows' low ends.
  ceiling: Hull,  // Of their high ends, negated.
}

// The same as a Window, before it's cut down to what can be stored.
data WideWindow { low: Int, best: Int, high: Int }

// Returns a corridor for each type of entry that a passing table could have. There's at least one.
pub fn all_for(job: Job) -> List<Corridor> {
  claim if succeeds { not result.is_empty() }
  claim if fails reason { is_true_of(job, reason) and names_lowest_input(job, reason) }

  // Only a curve that really rises or falls is refused for its direction.
  claim if fails :against_direction(_, _, _) { job.curve.true_direction() is :rising | :falling }
  claim if fails {
    every table: Table { not passes(job, table) }
  }

  claim if succeeds {
    every table: Table {
      if passes(job, table) {
        any corridor in result { corridor.storage == table.storage }
      }
    }
  }

  claim if succeeds {
    every corridor in result { corridor.domain == job.curve.domain }
  }

  prove every table: Table {
    if passes(job, table) { can_list(job, table.storage) and names_values_in_limits(job) }
  } by {
    passing_table_can_be_listed(job, table)
  }

  for side in Side.all {
    if job.curve.domain.named_for(side) is some(value)
        and job.output_limits is some(limits)
        and not limits.has(value) {
      fail Impossible.named_outside_limits(side, value, limits)
    }
  }

  var wide = List<WideWindow>()
  first = job.curve.domain.first
  for place, exact in job.curve.values { wide.push(wide_window(job, first + place, exact)) }

  between = between_named_values(job, wide)
  direction = job.curve.direction()
  corridors = Storage.all.filter_map(storage => narrowed(job, direction, wide, between, storage))
  if corridors.is_empty() { fail Impossible.outside_storage }
  corridors
}

fn wide_window(job: Job, input: Input, exact: Fraction) -> WideWindow {
  proved require job.curve.get(input) == exact
  claim if succeeds { spans_usable_outputs(job, input, result) }
  claim if succeeds { is_usable(job, input, result.low) }
  claim if fails reason {
    reason is :between_whole_numbers(named) | :outside_limits(named, _) | :outside_width(named)
      and named == input
  }

  claim if fails reason { is_true_of(job, reason) }
  claim if fails {
    every output: Int { not is_usable(job, input, output) }
  }

  allowed_error = job.allowed_error_at(input)
  low = exact.minus(allowed_error).rounded(:ceiling)
  high = exact.plus(allowed_error).rounded(:floor)
  prove every output: Int {
    if is_close(job, input, output) { low.value() <= output <= high.value() }
  } by {
    (curve, error) = (exact.value(), allowed_error.value())

    // Rounding each end inward loses no whole number.
    ceiling_is_least(curve.minus(error), low.value(), output)

    // The prover finds this half too, but only by a long search.
    floor_is_greatest(curve.plus(error), high.value(), output)
  }

  if low.compare(high) > 0 { fail Impossible.between_whole_numbers(input) }

  // The limits fit the width, so they're the tighter of the two.
  bounds = job.output_limits else job.device.range()
  if is_above(low, bounds.last) or is_under(high, bounds.first) {
    if job.output_limits is some(limits) { fail Impossible.outside_limits(input, limits) }
    fail Impossible.outside_width(input)
  }

  proof between_is_near(
    job.curve,
    input,
    allowed_error,
    low.value(),
    high.value(),
    max(low.value(), bounds.first),
  )
  WideWindow {
    low: bounds.closest_to(closest_int(low)),
    best: closest_int(exact.rounded(:half_even)),
    high: bounds.closest_to(closest_int(high)),
  }
}

// The output keeps the curve's direction beyond the working range too. So if the curve has one, a
// named value is the lowest or the highest output of all. Returns the outputs that this leaves.
fn between_named_values(job: Job, wide: [WideWindow]) -> Span {
  proved require wide.size == job.curve.values.size
  proved require every place, window in wide {
    spans_usable_outputs(job, job.curve.domain.first + place, window)
  }

  claim if succeeds {
    every output: Int { result.has(output) == suits_sides(job.curve, output) }
  }

  claim if fails reason {
    reason is :against_direction(_, _, _) and is_true_of(job, reason)
  }

  claim if fails {
    every storage: Storage { not can_list(job, storage) }
  }

  // Whatever the table, some output is at most `dip`, and some output is at least `peak`.
  var dip = Int.max_value(), peak = Int.min_value()
  for window in wide { (dip, peak) = (min(dip, window.high), max(peak, window.low)) }

  var first = Int.min_value(), last = Int.max_value()
  for side in Side.all {
    value = job.curve.domain.named_for(side) else continue
    match (job.curve.direction().at_steps(), side) {
      (:rising, :below) | (:falling, :above) => {
        if value > dip { fail Impossible.against_direction(side, value, dip) }
        first = value
      }
      (:rising, :above) | (:falling, :below) => {
        if value < peak { fail Impossible.against_direction(side, value, peak) }
        last = value
      }
      else => continue
    }

    (dip, peak) = (min(dip, value), max(peak, value))
  }

  Span { first, last }
}

// Returns none if some input has no output in `between` that this type can store.
fn narrowed(
  job: Job,
  direction: Direction,
  wide: [WideWindow],
  between: Span,
  storage: Storage,
) -> Corridor? {
  proved require wide.size == job.curve.values.size
  proved require every place, window in wide {
    spans_usable_outputs(job, job.curve.domain.first + place, window)
  }

  proved require every output: Int { between.has(output) == suits_sides(job.curve, output) }
  claim if can_list(job, storage) { result is not none }
  claim if result is some(corridor) {
    corridor.storage == storage and corridor.domain == job.curve.domain
  }

  usable = try storage.range().overlap(between)
  var windows = List<Window>()
  for window in wide {
    outputs = try usable.overlap(Span { first: window.low, last: window.high })
    best = outputs.closest_to(window.best)
    windows.push(Window { low: outputs.first, best, high: outputs.last })
  }

  if not direction.ever_falls { trim_for_rising(edit windows) }
  if not direction.ever_rises {
    windows.reverse()
    trim_for_rising(edit windows)
    windows.reverse()
  }

  Corridor {
    domain: job.curve.domain,
    device: job.device,
    storage,
    direction,
    has_zones: not job.zones.given.is_empty(),
    floor: Hull(windows.map(window => window.low)),
    ceiling: Hull(windows.map(window => -window.high)),
    windows,
  }
}

// An output that never falls can't be above a later window, or below an earlier one. Beside a tight
// zone that rules out most of a loose window, and the search's tries are better spent on the rest.
fn trim_for_rising(edit windows: [Window]) {
  for place in 1..windows.size {
    windows[place] = Window {
      ..windows[place],
      low: max(windows[place].low, windows[place - 1].low),
    }
  }

  for place in reverse 0..windows.size - 1 {
    windows[place] = Window {
      ..windows[place],
      high: min(windows[place].high, windows[place + 1].high),
    }
  }
}

fn closest_int(number: Integer) -> Int {
  number.to_int() else if number.negative { Int.min_value() } else { Int.max_value() }
}

fn is_above(number: Integer, limit: Int) -> Bool { number.compare(Integer.from_int(limit)) > 0 }

fn is_under(number: Integer, limit: Int) -> Bool { number.compare(Integer.from_int(limit)) < 0 }
