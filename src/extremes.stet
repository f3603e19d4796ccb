// The extremes of a passing table that the summary gives, besides its worst input.
import ./domain { Input }
import ./span { Span }
import ./verify {
  Passed, Reading, is_closer_than, is_in_zone, is_true_reading, is_within, is_worst_in,
}

// A zone is searched by whole blocks of inputs where it can be, so that many wide zones stay quick.
const block_size = 256

// Each zone's worst input, in the order that the zones were given.
pub fn worst_in_zones(passed: Passed) -> List<Reading> {
  claim result.size == passed.job.zones.given.size
  claim every index, zone in passed.job.zones.given {
    is_worst_in(passed.job, passed.table, zone.inputs, result[index])
  }

  if passed.job.zones.given.is_empty() { return [] }

  domain = passed.table.domain
  readings = List.filled_by(domain.size(), place => passed.reading(domain.first + place))
  var blocks = List<Size>()
  for block in 0..readings.size / block_size {
    blocks.push(worst_between(readings, blocks, block * block_size, (block + 1) * block_size))
  }

  passed.job.zones.given.map(zone => {
    (start, end) = (zone.inputs.first - domain.first, zone.inputs.last + 1 - domain.first)
    readings[worst_between(readings, blocks, start, end)]
  })
}

// Returns the index of the first of the worst readings in start..end. `blocks` has that index for
// each block of readings that has been done so far.
fn worst_between(readings: [Reading], blocks: [Size], start: Size, end: Size) -> Size {
  require start < end <= readings.size

  var worst = start, done = start
  while done < end {
    is_whole_block =
      done % block_size == 0 and done + block_size <= min(end, blocks.size * block_size)
    (next, step) = if is_whole_block { (blocks[done / block_size], block_size) } else { (done, 1) }
    if readings[worst].error.is_below(readings[next].error) { worst = next }
    done += step
  }

  worst
}

// The worst of the inputs that no zone has. It's none if the zones cover the working range.
pub fn worst_elsewhere(passed: Passed) -> Reading? {
  claim is_worst_elsewhere(passed, passed.table.domain.last + 1, result)

  var worst: Reading? = none
  for input in passed.table.domain.first..passed.table.domain.last + 1 {
    invariant is_worst_elsewhere(passed, input, worst)

    if passed.job.zones.at(input) is not none { continue }
    reading = passed.reading(input)
    if worst is some(so_far) and not so_far.error.is_below(reading.error) { continue }
    worst = reading
  }

  worst
}

// This goes by the inputs of the working range that are below `end`.
spec fn is_worst_elsewhere(passed: Passed, end: Int, found: Reading?) -> Bool {
  (job, table, first) = (passed.job, passed.table, passed.table.domain.first)
  worst = found else return every input in first..end { is_in_zone(job, input) }
  is_true_reading(job, table, worst)
    and worst.input < end
    and not is_in_zone(job, worst.input)
    and (every input in first..end {
      is_in_zone(job, input) or is_within(job, table, input, worst.error)
    })
    and every input in first..worst.input {
      is_in_zone(job, input) or is_closer_than(job, table, input, worst.error)
    }
}

// The lowest and the highest output that any input gives.
pub fn output_range(passed: Passed) -> Span {
  spec table = passed.table
  spec device = passed.job.device
  claim every x in 0..1 << table.domain.bits { result.has(table.output(device, x)) }
  claim any x in 0..1 << table.domain.bits { table.output(device, x) == result.first }
  claim any x in 0..1 << table.domain.bits { table.output(device, x) == result.last }

  var lowest: Input = 0, highest: Input = 0
  for x in 0..1 << passed.table.domain.bits {
    invariant every done in 0..x {
      table.output(device, lowest) <= table.output(device, done) <= table.output(device, highest)
    }

    if passed.output(x) < passed.output(lowest) { lowest = x }
    if passed.output(x) > passed.output(highest) { highest = x }
  }

  Span { first: passed.output(lowest), last: passed.output(highest) }
}
