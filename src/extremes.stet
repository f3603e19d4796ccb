// The extremes of a passing table that the summary gives, besides its worst input.
import ./domain { Input }
import ./span { Span }
import ./verify { Passed }

// The lowest and the highest output that any input gives.
pub fn output_range(passed: Passed) -> Span {
  spec table = passed.table
  spec device = passed.job.device
  claim every x in 0..1 << table.domain.bits { result.has(table.output(device, x)) }
  claim any x in 0..1 << table.domain.bits { table.output(device, x) == result.first }
  claim any x in 0..1 << table.domain.bits { table.output(device, x) == result.last }

  var lowest: Input = 0, highest: Input = 0
  for x in 0..1 << passed.table.domain.bits {
    invariant every done in 0..x {
      table.output(device, lowest) <= table.output(device, done) <= table.output(device, highest)
    }

    if passed.output(x) < passed.output(lowest) { lowest = x }
    if passed.output(x) > passed.output(highest) { highest = x }
  }

  Span { first: passed.output(lowest), last: passed.output(highest) }
}
