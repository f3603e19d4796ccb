import ./device { Entry }
import ./samples {
  job_for, limited, polynomial, polynomial_in, stepped, stepped_job, table_for, through, working,
  zone, zoned,
}

fn listed(take entries: List<Entry>) -> Table {
  Table { domain: domain.whole(2), spacing: :every_input, storage: :signed32, entries }
}

test "an error of exactly the limit passes, and a hair more doesn't" {
  thirds = polynomial(2, "0 1/3")
  expect verify(job_for(thirds, "1/3"), listed([0, 0, 1, 1])).worst.input == 1
  expect verify(job_for(thirds, "0.33333333333333333333333"), listed([0, 0, 1, 1])) fails :too_far(
    1
  )
}

test "the first and the last input are checked" {
  job = job_for(polynomial(2, "0 10"), "1")
  expect verify(job, listed([-2, 10, 20, 30])) fails :too_far(0)
  expect verify(job, listed([0, 10, 20, 32])) fails :too_far(3)
}

test "the worst input is found among fractions with different bottoms" {
  job = job_for(through(2, "0,0.1 1,2/7 2,0.3 3,0.29"), "1")
  worst = verify(job, listed([0, 0, 0, 0])).worst
  expect (worst.input, worst.output, worst.error.decimal(:ceiling)) == (2, 0, "0.3")
}

test "of equally bad inputs the lowest is the worst, however their errors are written" {
  job = job_for(through(2, "0,0.1 1,2/4 2,-1/2 3,0.50"), "1")
  expect verify(job, listed([0, 0, 0, 0])).worst.input == 1
}

test "an output may turn back only if the curve does" {
  wobbly = listed([0, 2, 1, 3])
  expect verify(job_for(polynomial(2, "0 1"), "9"), wobbly) fails :falls(2)
  expect verify(job_for(polynomial(2, "0 -1"), "9"), wobbly) fails :rises(1)
  expect verify(job_for(polynomial(2, "0 3 -1"), "9"), wobbly).table == wobbly
}

test "a table that is accurate still fails if it overflows" {
  line = polynomial(4, "0 1")
  table = Table {
    domain: domain.whole(4),
    spacing: :even(4),
    storage: :unsigned8,
    entries: [0, 16],
  }

  expect verify(job_for(line, "0", width: 16), table).worst.error.top.is_zero()
  expect verify(job_for(line, "0", width: 8), table) fails :overflows(8)
}

test "errors and the worst input count only in the working range" {
  job = job_for(polynomial_in(working(4, 5, 7), "0 10"), "2")
  table = table_for(job, :every_input, :signed8, [52, 60, 68])

  expect verify(job, table).worst.input == 5
  expect verify(job, Table { ..table, entries: [50, 60, 67] }) fails :too_far(7)
}

test "every output has to be within the limits, but the last entry doesn't" {
  job = job_for(polynomial(2, "0 10"), "1")
  table = table_for(job, :even(2), :signed8, [0, 40])
  expect verify(limited(job, 0, 30), table).table == table
  expect verify(limited(job, 1, 30), table) fails :outside_limits(0)
  expect verify(limited(job, 0, 29), table) fails :outside_limits(3)
}

test "a zone's error takes the place of the job's, at just its inputs" {
  job = zoned(job_for(polynomial(2, "0 10"), "1"), [zone(1, 2, "3"), zone(2, 2, "0")])
  expect verify(job, listed([1, 13, 20, 31])).worst.input == 1
  expect verify(job, listed([2, 13, 20, 31])) fails :too_far(0)
  expect verify(job, listed([1, 14, 20, 31])) fails :too_far(1)
  expect verify(job, listed([1, 13, 21, 31])) fails :too_far(2)
  expect verify(job, listed([1, 13, 20, 32])) fails :too_far(3)
}

// The table gives just the curve in the working range.
fn verify_with(coefficients: Str, below: Int?, above: Int?) -> Reading {
  job = limited(stepped_job(coefficients, "0", below, above), -99, 99)
  entries = job.curve.values.map(exact => Entry(exact.rounded(:floor).to_int() else panic("small")))
  table = table_for(job, :every_input, :signed8, entries)
  verify(job, table).worst
}

test "a named value has no error, but has to be within the limits" {
  expect verify_with("0 10", -99, 99).error.top.is_zero()
  expect verify_with("0 10", -100, 99) fails :outside_limits(0)
  expect verify_with("0 10", -99, 100) fails :outside_limits(4)
}

test "the step to a named value may turn back only if the curve does" {
  expect verify_with("0 10", 10, 30).input == 1
  expect verify_with("0 10", 11, 30) fails :falls(1)
  expect verify_with("0 10", 10, 29) fails :falls(4)
  expect verify_with("0 -10", -10, -30).input == 1
  expect verify_with("0 -10", -11, none) fails :rises(1)
  expect verify_with("0 -10", none, -29) fails :rises(4)
  expect verify_with("0 4 -1", 50, -50).input == 1
}

test "a level curve's steps may go either way, but its table has to be level" {
  expect verify_with("10", each(9, 10, 11), each(9, 10, 11)).input == 1

  job = stepped(job_for(polynomial_in(working(3, 1, 2), "10"), "5"), -99, 99)
  table = table_for(job, :every_input, :signed8, [9, 10])

  expect verify(job, table) fails :rises(2)
  expect verify(job, Table { ..table, entries: [10, 9] }) fails :falls(2)
}
