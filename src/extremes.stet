// The extremes of a passing table that the summary gives, besides its worst input.
import ./domain { Input }
import ./span { Span }
import ./verify {
  Passed, Reading, is_closer_than, is_in_zone, is_true_reading, is_within, is_worst_in,
}

// A zone is searched by whole blocks of inputs where it can be, so that many wide zones stay quick.
const block_size = 256

// Each zone's worst input, in the order that the zones were given.
pub fn worst_in_zones(passed: Passed) -> List<Reading> {
  claim result.size == passed.job.zones.given.size
  claim every index, zone in passed.job.zones.given {
    is_worst_in(passed.job, passed.table, zone.inputs, result[index])
  }

  if passed.job.zones.given.is_empty() { return [] }

  domain = passed.table.domain
  readings = List.filled_by(domain.size(), place => passed.reading(domain.first + place))
  var blocks = List<Size>()
  for block in 0..readings.size / block_size {
    invariant blocks.size == block and are_worst_of_blocks(readings, blocks)

    blocks.push(worst_between(readings, blocks, block * block_size, (block + 1) * block_size))
  }

  passed.job.zones.given.map(zone => worst_in(passed, readings, blocks, zone.inputs))
}

fn worst_in(passed: Passed, readings: [Reading], blocks: [Size], inputs: Span) -> Reading {
  proved require passed.table.domain.working_range().contains(inputs)
  proved require readings.size == passed.table.domain.size()
    and are_worst_of_blocks(readings, blocks)
  proved require every place, reading in readings {
    reading.input == passed.table.domain.first + place
      and is_true_reading(passed.job, passed.table, reading)
  }

  claim is_worst_in(passed.job, passed.table, inputs, result)

  first = passed.table.domain.first
  worst = readings[worst_between(readings, blocks, inputs.first - first, inputs.last + 1 - first)]
  prove every input in inputs.first..=inputs.last {
    is_within(passed.job, passed.table, input, worst.error)
  } by {
    prove is_true_reading(passed.job, passed.table, readings[input - first])
  }

  prove every input in inputs.first..worst.input {
    is_closer_than(passed.job, passed.table, input, worst.error)
  } by {
    prove is_true_reading(passed.job, passed.table, readings[input - first])
  }

  worst
}

spec fn is_worst_between(readings: [Reading], start: Int, end: Int, worst: Int) -> Bool {
  0 <= start <= worst < end <= readings.size
    and (every index in start..end {
      not readings[worst].error.value().is_below(readings[index].error.value())
    })
    and every index in start..worst {
      readings[index].error.value().is_below(readings[worst].error.value())
    }
}

spec fn are_worst_of_blocks(readings: [Reading], blocks: [Size]) -> Bool {
  every block, worst in blocks {
    is_worst_between(readings, block * block_size, (block + 1) * block_size, worst)
  }
}

// Returns the index of the first of the worst readings in start..end. `blocks` has that index for
// each block of readings that has been done so far.
fn worst_between(readings: [Reading], blocks: [Size], start: Size, end: Size) -> Size {
  require start < end <= readings.size
  proved require are_worst_of_blocks(readings, blocks)
  claim is_worst_between(readings, start, end, result)

  var worst = start, done = start + 1
  while done < end {
    invariant done <= end and is_worst_between(readings, start, done, worst)

    is_whole_block =
      done % block_size == 0 and done + block_size <= min(end, blocks.size * block_size)
    (next, step) = if is_whole_block { (blocks[done / block_size], block_size) } else { (done, 1) }
    if readings[worst].error.is_below(readings[next].error) { worst = next }
    done += step
  }

  worst
}

// The worst of the inputs that no zone has. It's none if the zones cover the working range.
pub fn worst_elsewhere(passed: Passed) -> Reading? {
  claim is_worst_elsewhere(passed, passed.table.domain.last + 1, result)

  var worst: Reading? = none
  for input in passed.table.domain.first..passed.table.domain.last + 1 {
    invariant is_worst_elsewhere(passed, input, worst)

    if passed.job.zones.at(input) is not none { continue }
    reading = passed.reading(input)
    if worst is some(so_far) and not so_far.error.is_below(reading.error) { continue }
    worst = reading
  }

  worst
}

// This goes by the inputs of the working range that are below `end`.
spec fn is_worst_elsewhere(passed: Passed, end: Int, found: Reading?) -> Bool {
  (job, table, first) = (passed.job, passed.table, passed.table.domain.first)
  worst = found else return every input in first..end { is_in_zone(job, input) }
  is_true_reading(job, table, worst)
    and worst.input < end
    and not is_in_zone(job, worst.input)
    and (every input in first..end {
      is_in_zone(job, input) or is_within(job, table, input, worst.error)
    })
    and every input in first..worst.input {
      is_in_zone(job, input) or is_closer_than(job, table, input, worst.error)
    }
}

// The lowest and the highest output that any input gives.
pub fn output_range(passed: Passed) -> Span {
  spec table = passed.table
  spec device = passed.job.device
  claim every x in 0..1 << table.domain.bits { result.has(table.output(device, x)) }
  claim any x in 0..1 << table.domain.bits { table.output(device, x) == result.first }
  claim any x in 0..1 << table.domain.bits { table.output(device, x) == result.last }

  var lowest: Input = 0, highest: Input = 0
  for x in 0..1 << passed.table.domain.bits {
    if passed.output(x) < passed.output(lowest) { lowest = x }
    if passed.output(x) > passed.output(highest) { highest = x }
  }

  Span { first: passed.output(lowest), last: passed.output(highest) }
}
