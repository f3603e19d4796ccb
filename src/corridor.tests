import ./samples { job_for, limited, polynomial, stepped_job, zone, zoned }

test "a window has the whole numbers within the error, as far as they can be stored" {
  corridors = all_for(job_for(polynomial(1, "0.25 254"), "1.25"))
  expect corridors[0].windows
    == [Window { low: 0, best: 0, high: 1 }, Window { low: 253, best: 254, high: 255 }]
  expect (try corridors.last()).windows[0] == Window { low: -1, best: 0, high: 1 }
}

test "the limits cut a window down, and don't move it" {
  job = limited(job_for(polynomial(1, "3 10"), "2"), 4, 11)
  expect all_for(job)[0].windows
    == [Window { low: 4, best: 4, high: 5 }, Window { low: 11, best: 11, high: 11 }]
}

test "a tight zone trims the loose windows beside it, if the curve has a direction" {
  (slope, expected): (Str, List<(Entry, Entry)>) = each(
    ("10", [(-50, 10), (10, 10), (10, 70), (10, 80)]),
    ("-10", [(-10, 50), (-10, -10), (-70, -10), (-80, -10)]),
    ("0", [(0, 0), (0, 0), (0, 0), (0, 0)]),
  )
  job = zoned(job_for(polynomial(2, "0 {slope}"), "50"), [zone(1, 1, "0")])
  expect (try all_for(job).last()).windows.map(window => (window.low, window.high)) == expected
}

test "named values cut the windows down, if the curve has a direction" {
  (coefficients, below, above, expected): (Str, Int?, Int?, List<(Entry, Entry)>) = each(
    ("0 10", 12, 27, [(12, 15), (15, 25), (25, 27)]),
    ("40 -10", 27, 12, [(25, 27), (15, 25), (12, 15)]),
    ("10", 12, none, [(5, 15), (5, 15), (5, 15)]),
    ("0 4 -1", 99, 99, [(-2, 8), (-1, 9), (-2, 8)]),
  )
  corridor = try all_for(stepped_job(coefficients, "5", below, above)).last()
  expect corridor.windows.map(window => (window.low, window.high)) == expected
}
