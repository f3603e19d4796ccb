import random
import ./device { Entry }
import ./samples { job_for, polynomial, polynomial_in, table_for, working, zone, zoned }
import ./verify { verify }

test "the outputs' range is that of real outputs, and leaves out the last entry" {
  job = job_for(polynomial(3, "0 9 -1"), "99")
  table = table_for(job, :even(2), :signed8, [1, 9, -31])

  expect output_range(verify(job, table)) == Span { first: -21, last: 9 }
}

// The curve falls and then rises, so that the outputs may wobble. Large errors sometimes tie.
test "the worst inputs are the first with the largest error, in zones of any length" (seed: u8) {
  var rng = random.new(seed)
  (first, count) = (rng.below(300), 3 + rng.below(1200))
  errors = List.filled_by(count, _ => 60 / (1 + rng.below(200)))
  entries = List.filled_by(count, place => Entry((place - 1).pow(2) + errors[place]))
  zones = List.filled_by(rng.below(6), _ => {
    ends = [rng.below(count), rng.below(count)].sorted()
    zone(first + ends[0], first + ends[1], "60")
  })

  bowl = "{(first + 1).pow(2)} {-2 * (first + 1)} 1"
  job = zoned(job_for(polynomial_in(working(11, first, first + count - 1), bowl), "60"), zones)
  passed = verify(job, table_for(job, :every_input, :signed32, entries))

  inputs = List.filled_by(count, place => first + place)
  for index, found in worst_in_zones(passed) {
    inside = inputs.filter(input => zones[index].inputs.has(input))
    expect inside.min_by(input => (-errors[input - first], input)) == found.input
  }

  outside = inputs.filter(input => not zones.any(each => each.inputs.has(input)))
  expect outside.min_by(input => (-errors[input - first], input)) == worst_elsewhere(passed)?.input
}
