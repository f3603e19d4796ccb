part of feasibility

spec fn is_usable(job: Job, input: Int, output: Int) -> Bool {
  is_close(job, input, output) and job.device.holds(output) and is_in_limits(job, output)
}

spec fn spans_usable_outputs(job: Job, input: Int, outputs: Span) -> Bool {
  every output: Int {
    if is_usable(job, input, output) { outputs.first <= output <= outputs.last }
  }
}

// Whether no output may be below the value named for this side, if the direction is to be kept.
spec fn is_lowest_side(curve: Curve, side: Side) -> Bool {
  curve.true_direction() == if side is :below { Direction.rising } else { Direction.falling }
}

spec fn is_highest_side(curve: Curve, side: Side) -> Bool {
  curve.true_direction() == if side is :below { Direction.falling } else { Direction.rising }
}

// Whether the way between this output and a side's named value keeps the curve's direction.
spec fn suits_side(job: Job, side: Side, output: Int) -> Bool {
  value = job.named.for_side(side) else return true
  (not is_lowest_side(job.curve, side) or value <= output)
    and (not is_highest_side(job.curve, side) or output <= value)
}

spec fn suits_sides(job: Job, output: Int) -> Bool {
  suits_side(job, :below, output) and suits_side(job, :above, output)
}

spec fn names_values_in_limits(job: Job) -> Bool {
  every side: Side {
    if job.named.for_side(side) is some(value) { is_in_limits(job, value) }
  }
}

// Whether each input has a usable output that suits the named values and fits this type of entry.
spec fn can_list(job: Job, storage: Storage) -> Bool {
  every input in job.curve.domain.first..=job.curve.domain.last {
    any output: Int {
      is_usable(job, input, output)
        and suits_sides(job, output)
        and storage.lowest <= output <= storage.highest
    }
  }
}

// What each refusal tells the user.
pub spec fn is_true_of(job: Job, reason: Impossible) -> Bool {
  match reason {
    :between_whole_numbers(input) => job.curve.get(input) is not none
      and every output: Int { not is_close(job, input, output) }
    :outside_limits(input, limits) => job.output_limits == limits
      and job.curve.get(input) is not none
      and every output in limits.first..=limits.last { not is_close(job, input, output) }
    :outside_width(input) => job.output_limits is none
      and job.curve.get(input) is not none
      and every output: Int {
        not (is_close(job, input, output) and job.device.holds(output))
      }
    :named_outside_limits(side, value, limits) => job.named.for_side(side) == value
      and job.output_limits == limits
      and not is_in_limits(job, value)
    :against_direction(side, value, bound) => job.named.for_side(side) == value
      and if value > bound {
        is_lowest_side(job.curve, side) and must_dip_to(job, bound)
      } else {
        value < bound and is_highest_side(job.curve, side) and must_peak_at(job, bound)
      }
    :outside_storage => every storage: Storage { not can_list(job, storage) }
  }
}

// Whether some input's output has to be this low or lower.
spec fn must_dip_to(job: Job, bound: Int) -> Bool {
  job.named.below == bound or any input in job.curve.domain.first..=job.curve.domain.last {
    every output: Int {
      if is_usable(job, input, output) { output <= bound }
    }
  }
}

spec fn must_peak_at(job: Job, bound: Int) -> Bool {
  job.named.below == bound or any input in job.curve.domain.first..=job.curve.domain.last {
    every output: Int {
      if is_usable(job, input, output) { output >= bound }
    }
  }
}

// A refusal names the lowest input at fault.
pub spec fn names_lowest_input(job: Job, reason: Impossible) -> Bool {
  match reason {
    :between_whole_numbers(input)
      | :outside_limits(input, _)
      | :outside_width(input) => every lower in job.curve.domain.first..input {
        has_usable_output(job, lower)
      }
    :named_outside_limits(_, _, _) => true
    :against_direction(_, _, _)
      | :outside_storage => every input in job.curve.domain.first..=job.curve.domain.last {
        has_usable_output(job, input)
      }
  }
}

spec fn has_usable_output(job: Job, input: Int) -> Bool {
  any output: Int { is_usable(job, input, output) }
}

proof fn passing_table_can_be_listed(job: Job, table: Table) {
  claim if passes(job, table) { can_list(job, table.storage) and names_values_in_limits(job) }

  if passes(job, table) {
    // Each named value is the output at some input, and so is within the limits.
    prove is_in_limits(job, table.output(job.device, 0))
      and is_in_limits(job, table.output(job.device, job.curve.domain.last + 1))
    prove every input in job.curve.domain.first..=job.curve.domain.last {
      output = table.output(job.device, input)
      is_usable(job, input, output)
        and suits_sides(job, output)
        and table.storage.lowest <= output <= table.storage.highest
    } by {
      lookup.output_fits_storage(table, job.device, input)
      output_suits_sides(job, table, input)
    }
  }
}

proof fn output_suits_sides(job: Job, table: Table, input: Int) {
  require passes(job, table), table.domain.first <= input <= table.domain.last
  claim suits_sides(job, table.output(job.device, input))

  verify.direction_holds_throughout(job, table, table.domain.first - 1, input)
  verify.direction_holds_throughout(job, table, input, table.domain.last + 1)
}

proof fn ceiling_is_least(bound: Ratio, ceiling: Int, number: Int) {
  require big.is_rounded_quotient(ceiling, bound.top, bound.bottom, :ceiling)
  claim if bound.top <= number * bound.bottom { ceiling <= number }
}

proof fn floor_is_greatest(bound: Ratio, floor: Int, number: Int) {
  require big.is_rounded_quotient(floor, bound.top, bound.bottom, :floor)
  claim if number * bound.bottom <= bound.top { number <= floor }
}

proof fn between_is_near(
  curve: Curve,
  input: Int,
  error: Fraction,
  low: Int,
  high: Int,
  output: Int,
) {
  require curve.get(input) is some(exact)
    and big.is_rounded_quotient(
      low,
      exact.value().minus(error.value()).top,
      exact.value().minus(error.value()).bottom,
      :ceiling,
    )
    and big.is_rounded_quotient(
      high,
      exact.value().plus(error.value()).top,
      exact.value().plus(error.value()).bottom,
      :floor,
    )
  require low <= output <= high
  claim is_near(curve, input, output, error)
}
