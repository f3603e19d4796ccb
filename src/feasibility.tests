import ./samples { job_for, limited, polynomial, stepped_job, zone, zoned }

fn storages(job: Job) -> List<Storage> { rooms_for(job).map(room => room.storage) }

test "a type of entry is tried if the error lets it hold every output" {
  expect storages(job_for(polynomial(1, "-1 40000"), "0")) == [:signed32]
  expect storages(job_for(polynomial(1, "-1 40000"), "1")) == [:unsigned16, :unsigned32, :signed32]
  expect storages(job_for(polynomial(1, "1e90"), "1e99")) == Storage.all
}

test "says why no table can pass" {
  expect rooms_for(job_for(polynomial(2, "0 0.25"), "0.49")) fails :between_whole_numbers(2)
  expect rooms_for(job_for(polynomial(2, "0 64"), "0.9", width: 8)) fails :outside_width(2)
  expect rooms_for(job_for(polynomial(2, "0 -64"), "0", width: 8)) fails :outside_width(3)
  expect rooms_for(job_for(polynomial(1, "1e90"), "1", width: 64)) fails :outside_width(0)
  expect rooms_for(job_for(polynomial(1, "-1 3e9"), "0", width: 64)) fails :outside_storage
}

test "the limits are the reason only if there are close whole numbers, and all are outside them" {
  steps = polynomial(2, "0 100.25")
  expect rooms_for(limited(job_for(steps, "0", width: 8), 0, 5)) fails :between_whole_numbers(1)
  expect rooms_for(limited(job_for(steps, "0.5", width: 8), 0, 100)) fails :outside_limits(2, _)
  expect rooms_for(limited(job_for(steps, "0.3"), 1, 999)) fails :outside_limits(0, _)
  huge = job_for(polynomial(1, "0"), "1e10", width: 64)
  expect rooms_for(limited(huge, 1 << 32, 1 << 40)) fails :outside_storage
}

test "a named value needn't fit a type of entry, unless the outputs have to follow it" {
  expect storages(stepped_job("0 10", "0", Int.min_value(), Int.max_value())) == Storage.all
  expect storages(stepped_job("0 10", "1e12", 70_000, none)) == [:unsigned32, :signed32]
  expect rooms_for(stepped_job("0 10", "1e12", 1 << 32, none)) fails :outside_storage
}

test "a named value that can't keep the direction is refused, with the furthest that could" {
  expect rooms_for(stepped_job("0 10", "5", 16, none)) fails :against_direction(:below, 16, 15)
  expect rooms_for(stepped_job("0 10", "5", none, 24)) fails :against_direction(:above, 24, 25)
  expect rooms_for(stepped_job("40 -10", "5", 24, none)) fails :against_direction(:below, 24, 25)
  expect rooms_for(stepped_job("40 -10", "5", none, 16)) fails :against_direction(:above, 16, 15)
  expect rooms_for(stepped_job("0 10", "99", 21, 20)) fails :against_direction(:above, 20, 21)
  expect rooms_for(stepped_job("10 -1/99", "5", 9, 11)) fails :against_direction(:above, 11, 9)

  pinned = zoned(stepped_job("0 10", "99", 21, none), [zone(2, 2, "0")])
  expect rooms_for(pinned) fails :against_direction(:below, 21, 20)
}

test "a named value outside the limits is refused, whatever the curve" {
  expect rooms_for(limited(stepped_job("0 4 -1", "0", -1, 9), 0, 9)) fails :named_outside_limits(
    :below,
    -1,
    _,
  )
  expect rooms_for(limited(stepped_job("0 4 -1", "0", 0, 10), 0, 9)) fails :named_outside_limits(
    :above,
    10,
    _,
  )
}
