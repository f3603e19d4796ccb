part of corridor

spec fn is_usable(job: Job, input: Int, output: Int) -> Bool {
  is_close(job, input, output) and job.device.holds(output) and is_in_limits(job, output)
}

spec fn spans_usable_outputs(job: Job, input: Int, window: WideWindow) -> Bool {
  every output: Int {
    if is_usable(job, input, output) { window.low <= output <= window.high }
  }
}

// Whether each input has a usable output that fits this type of entry.
spec fn can_list(job: Job, storage: Storage) -> Bool {
  every input in job.curve.domain.first..=job.curve.domain.last {
    any output: Int {
      is_usable(job, input, output) and storage.lowest <= output <= storage.highest
    }
  }
}

// What each refusal tells the user.
pub spec fn is_true_of(job: Job, reason: Impossible) -> Bool {
  match reason {
    :between_whole_numbers(input) => job.curve.get(input) is not none
      and every output: Int { not is_close(job, input, output) }
    :outside_limits(input, limits) => job.output_limits == limits
      and job.curve.get(input) is not none
      and every output in limits.first..=limits.last { not is_close(job, input, output) }
    :outside_width(input) => job.output_limits is none
      and job.curve.get(input) is not none
      and every output: Int {
        not (is_close(job, input, output) and job.device.holds(output))
      }
    :outside_storage => every storage: Storage { not can_list(job, storage) }
  }
}

// A refusal names the lowest input at fault.
pub spec fn names_lowest_input(job: Job, reason: Impossible) -> Bool {
  match reason {
    :between_whole_numbers(input)
      | :outside_limits(input, _)
      | :outside_width(input) => every lower in job.curve.domain.first..input {
        has_usable_output(job, lower)
      }
    :outside_storage => every input in job.curve.domain.first..=job.curve.domain.last {
      has_usable_output(job, input)
    }
  }
}

spec fn has_usable_output(job: Job, input: Int) -> Bool {
  any output: Int { is_usable(job, input, output) }
}

proof fn passing_table_can_be_listed(job: Job, table: Table) {
  claim if passes(job, table) { can_list(job, table.storage) }

  if passes(job, table) {
    prove every input in job.curve.domain.first..=job.curve.domain.last {
      output = table.output(job.device, input)
      is_usable(job, input, output) and table.storage.lowest <= output <= table.storage.highest
    } by {
      lookup.output_fits_storage(table, job.device, input)
    }
  }
}

proof fn ceiling_is_least(bound: Ratio, ceiling: Int, number: Int) {
  require big.is_rounded_quotient(ceiling, bound.top, bound.bottom, :ceiling)
  claim if bound.top <= number * bound.bottom { ceiling <= number }
}

proof fn floor_is_greatest(bound: Ratio, floor: Int, number: Int) {
  require big.is_rounded_quotient(floor, bound.top, bound.bottom, :floor)
  claim if number * bound.bottom <= bound.top { number <= floor }
}

proof fn between_is_near(
  curve: Curve,
  input: Int,
  error: Fraction,
  low: Int,
  high: Int,
  output: Int,
) {
  require curve.get(input) is some(exact)
    and big.is_rounded_quotient(
      low,
      exact.value().minus(error.value()).top,
      exact.value().minus(error.value()).bottom,
      :ceiling,
    )
    and big.is_rounded_quotient(
      high,
      exact.value().plus(error.value()).top,
      exact.value().plus(error.value()).bottom,
      :floor,
    )
  require low <= output <= high
  claim is_near(curve, input, output, error)
}
