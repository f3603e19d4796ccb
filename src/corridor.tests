import ./device { Rounding }
import ./samples { job_for, limited, polynomial, through, zone, zoned }

fn storages(job: Job) -> List<Storage> { all_for(job).map(corridor => corridor.storage) }

test "a window has the whole numbers within the error, as far as they can be stored" {
  corridors = all_for(job_for(polynomial(1, "0.25 254"), "1.25"))
  expect corridors[0].windows
    == [Window { low: 0, best: 0, high: 1 }, Window { low: 253, best: 254, high: 255 }]
  expect (try corridors.last()).windows[0] == Window { low: -1, best: 0, high: 1 }
}

test "a type of entry is tried if the error lets it hold every output" {
  expect storages(job_for(polynomial(1, "-1 40000"), "0")) == [:signed32]
  expect storages(job_for(polynomial(1, "-1 40000"), "1")) == [:unsigned16, :unsigned32, :signed32]
  expect storages(job_for(polynomial(1, "1e90"), "1e99")) == Storage.all
}

test "says why no table can pass" {
  expect all_for(job_for(polynomial(2, "0 0.25"), "0.49")) fails :between_whole_numbers(2)
  expect all_for(job_for(polynomial(2, "0 64"), "0.9", width: 8)) fails :outside_width(2)
  expect all_for(job_for(polynomial(2, "0 -64"), "0", width: 8)) fails :outside_width(3)
  expect all_for(job_for(polynomial(1, "1e90"), "1", width: 64)) fails :outside_width(0)
  expect all_for(job_for(polynomial(1, "-1 3e9"), "0", width: 64)) fails :outside_storage
}

test "the limits cut a window down, and don't move it" {
  job = limited(job_for(polynomial(1, "3 10"), "2"), 4, 11)
  expect all_for(job)[0].windows
    == [Window { low: 4, best: 4, high: 5 }, Window { low: 11, best: 11, high: 11 }]
}

test "the limits are the reason only if there are close whole numbers, and all are outside them" {
  steps = polynomial(2, "0 100.25")
  expect all_for(limited(job_for(steps, "0", width: 8), 0, 5)) fails :between_whole_numbers(1)
  expect all_for(limited(job_for(steps, "0.5", width: 8), 0, 100)) fails :outside_limits(2, _)
  expect all_for(limited(job_for(steps, "0.3"), 1, 999)) fails :outside_limits(0, _)
  huge = job_for(polynomial(1, "0"), "1e10", width: 64)
  expect all_for(limited(huge, 1 << 32, 1 << 40)) fails :outside_storage
}

test "a tight zone trims the loose windows beside it, if the curve has a direction" {
  (slope, expected): (Str, List<(Entry, Entry)>) = each(
    ("10", [(-50, 10), (10, 10), (10, 70), (10, 80)]),
    ("-10", [(-10, 50), (-10, -10), (-70, -10), (-80, -10)]),
    ("0", [(0, 0), (0, 0), (0, 0), (0, 0)]),
  )
  job = zoned(job_for(polynomial(2, "0 {slope}"), "50"), [zone(1, 1, "0")])
  expect (try all_for(job).last()).windows.map(window => (window.low, window.high)) == expected
}

type Small = Int where 0 <= it <= 3

test "the right entries are just those that the device can use" (
  heights: [i8; 3],
  error: u8,
  rounding: Rounding,
  start: Small,
  shift: Small,
) {
  curve = through(3, [("0", "{heights[0]}"), ("4", "{heights[1]}"), ("7", "{heights[2]}")])
  job = job_for(curve, "{error / 8}.5", width: 8, rounding)
  corridor = try all_for(job).first_where(corridor => corridor.storage is :signed8)
  segment = Segment { start: start * 2 + 1, shift }
  left = corridor.windows[segment.start].high
  found = corridor.right_entries(segment, left)

  for right in -128..=127 {
    var works = not (curve.only_rises() and right < left or curve.only_falls() and right > left)
    for input in segment.start..min(segment.end(), 8) {
      window = corridor.windows[input]
      output = job.device.interpolate(left, right, input - segment.start, shift)
      if not (output is some(value) and window.low <= value <= window.high) { works = false }
    }

    expect works == (found is :fits(range) and range.low <= right <= range.high)
  }
}

test "passing over wide windows doesn't miss a narrow one, wherever it is" (
  heights: [i8; 2],
  pinned: u8,
  start: Start,
  rounding: Rounding,
) {
  curve = through(8, [("0", "{heights[0]}/4"), ("99", "40"), ("255", "{heights[1]}/4")])
  job = zoned(job_for(curve, "90", rounding: rounding), [zone(pinned, pinned, "2")])
  corridor = try all_for(job).first_where(corridor => corridor.storage is :signed8)
  segment = Segment { start, shift: each(7, 8) }
  left = corridor.windows[start].best
  found = corridor.right_entries(segment, left)

  for right in -128..=127 {
    var works = true
    for input in start..min(segment.end(), 256) {
      output = try job.device.interpolate(left, right, input - start, segment.shift)
      window = corridor.windows[input]
      if not (window.low <= output <= window.high) { works = false }
    }

    expect works == (found is :fits(range) and range.low <= right <= range.high)
  }
}

test "a segment with one input can rise by the whole width" {
  corridor = all_for(job_for(polynomial(3, "0 1/7"), "1", width: 8))[0]
  expect corridor.right_entries(Segment { start: 7, shift: 2 }, 0)
    == :fits(Range { low: 0, high: 127 })
}

type Start = Int where 0 <= it < 64

test "no segment fits once a shorter one is blocked" (
  heights: [i8; 3],
  error: Small,
  rounding: Rounding,
  start: Start,
) {
  curve = through(6, [("0", "{heights[0]}/4"), ("37", "{heights[1]}/4"), ("63", "{heights[2]}/4")])
  for corridor in all_for(job_for(curve, "{error}.5", width: each(8, 32), rounding)) {
    for left in corridor.windows[start].low..=corridor.windows[start].high {
      var is_blocked = false
      for shift in 0..=6 {
        fit = corridor.right_entries(Segment { start, shift }, left)
        expect not (is_blocked and fit is :fits(_))
        if fit is :blocked { is_blocked = true }
      }
    }
  }
}
