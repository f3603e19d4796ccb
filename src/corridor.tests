import ./samples { job_for, limited, polynomial, polynomial_in, working, zone, zoned }

fn storages(job: Job) -> List<Storage> { all_for(job).map(corridor => corridor.storage) }

test "a window has the whole numbers within the error, as far as they can be stored" {
  corridors = all_for(job_for(polynomial(1, "0.25 254"), "1.25"))
  expect corridors[0].windows
    == [Window { low: 0, best: 0, high: 1 }, Window { low: 253, best: 254, high: 255 }]
  expect (try corridors.last()).windows[0] == Window { low: -1, best: 0, high: 1 }
}

test "a type of entry is tried if the error lets it hold every output" {
  expect storages(job_for(polynomial(1, "-1 40000"), "0")) == [:signed32]
  expect storages(job_for(polynomial(1, "-1 40000"), "1")) == [:unsigned16, :unsigned32, :signed32]
  expect storages(job_for(polynomial(1, "1e90"), "1e99")) == Storage.all
}

test "says why no table can pass" {
  expect all_for(job_for(polynomial(2, "0 0.25"), "0.49")) fails :between_whole_numbers(2)
  expect all_for(job_for(polynomial(2, "0 64"), "0.9", width: 8)) fails :outside_width(2)
  expect all_for(job_for(polynomial(2, "0 -64"), "0", width: 8)) fails :outside_width(3)
  expect all_for(job_for(polynomial(1, "1e90"), "1", width: 64)) fails :outside_width(0)
  expect all_for(job_for(polynomial(1, "-1 3e9"), "0", width: 64)) fails :outside_storage
}

test "the limits cut a window down, and don't move it" {
  job = limited(job_for(polynomial(1, "3 10"), "2"), 4, 11)
  expect all_for(job)[0].windows
    == [Window { low: 4, best: 4, high: 5 }, Window { low: 11, best: 11, high: 11 }]
}

test "the limits are the reason only if there are close whole numbers, and all are outside them" {
  steps = polynomial(2, "0 100.25")
  expect all_for(limited(job_for(steps, "0", width: 8), 0, 5)) fails :between_whole_numbers(1)
  expect all_for(limited(job_for(steps, "0.5", width: 8), 0, 100)) fails :outside_limits(2, _)
  expect all_for(limited(job_for(steps, "0.3"), 1, 999)) fails :outside_limits(0, _)
  huge = job_for(polynomial(1, "0"), "1e10", width: 64)
  expect all_for(limited(huge, 1 << 32, 1 << 40)) fails :outside_storage
}

test "a tight zone trims the loose windows beside it, if the curve has a direction" {
  (slope, expected): (Str, List<(Entry, Entry)>) = each(
    ("10", [(-50, 10), (10, 10), (10, 70), (10, 80)]),
    ("-10", [(-10, 50), (-10, -10), (-70, -10), (-80, -10)]),
    ("0", [(0, 0), (0, 0), (0, 0), (0, 0)]),
  )
  job = zoned(job_for(polynomial(2, "0 {slope}"), "50"), [zone(1, 1, "0")])
  expect (try all_for(job).last()).windows.map(window => (window.low, window.high)) == expected
}

// The working range is 1..3.
fn job_with(coefficients: Str, error: Str, below: Int?, above: Int?) -> Job {
  job_for(polynomial_in(working(3, 1, 3, below, above), coefficients), error, width: 64)
}

test "named values cut the windows down, if the curve has a direction" {
  (coefficients, below, above, expected): (Str, Int?, Int?, List<(Entry, Entry)>) = each(
    ("0 10", 12, 27, [(12, 15), (15, 25), (25, 27)]),
    ("40 -10", 27, 12, [(25, 27), (15, 25), (12, 15)]),
    ("10", 12, none, [(5, 15), (5, 15), (5, 15)]),
    ("0 4 -1", 99, 99, [(-2, 8), (-1, 9), (-2, 8)]),
  )
  corridor = try all_for(job_with(coefficients, "5", below, above)).last()
  expect corridor.windows.map(window => (window.low, window.high)) == expected
}

test "a named value needn't fit a type of entry, unless the outputs have to follow it" {
  expect storages(job_with("0 10", "0", Int.min_value(), Int.max_value())) == Storage.all
  expect storages(job_with("0 10", "1e12", 70_000, none)) == [:unsigned32, :signed32]
  expect all_for(job_with("0 10", "1e12", 1 << 32, none)) fails :outside_storage
}

test "a named value that can't keep the direction is refused, with the furthest that could" {
  expect all_for(job_with("0 10", "5", 16, none)) fails :against_direction(:below, 16, 15)
  expect all_for(job_with("0 10", "5", none, 24)) fails :against_direction(:above, 24, 25)
  expect all_for(job_with("40 -10", "5", 24, none)) fails :against_direction(:below, 24, 25)
  expect all_for(job_with("40 -10", "5", none, 16)) fails :against_direction(:above, 16, 15)
  expect all_for(job_with("0 10", "99", 21, 20)) fails :against_direction(:above, 20, 21)
  expect all_for(job_with("10 -1/99", "5", 9, 11)) fails :against_direction(:above, 11, 9)

  pinned = zoned(job_with("0 10", "99", 21, none), [zone(2, 2, "0")])
  expect all_for(pinned) fails :against_direction(:below, 21, 20)
}

test "a named value outside the limits is refused, whatever the curve" {
  expect all_for(limited(job_with("0 4 -1", "0", -1, 9), 0, 9)) fails :named_outside_limits(
    :below,
    -1,
    _,
  )
  expect all_for(limited(job_with("0 4 -1", "0", 0, 10), 0, 9)) fails :named_outside_limits(
    :above,
    10,
    _,
  )
}
