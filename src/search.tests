import random
import ./device { Rounding, Width }
import ./domain { InputBits }
import ./samples {
  goes_with, job_for, polynomial, polynomial_in, stepped, through, through_in, working, zone, zoned,
}
import ./zones { Zone }

test "a straight line needs two entries" {
  job = job_for(polynomial(10, "1000 -0.5"), "0.5")
  table = find(job).even.table
  expect table.spacing == :even(10) and table.entries == [1000, 488] and table.bytes() == 4
}

test "a narrow width forces shorter segments" {
  job = job_for(polynomial(10, "0 1"), "0", width: 16)
  expect find(job).even.table.spacing == :even(7)
}

test "a jagged curve gets an entry for every input" {
  job = job_for(through(2, "0,0 1,99.5 2,-7 3,50"), "0.5")
  table = find(job).even.table
  expect table.spacing == :every_input and table.storage == :signed8
  expect table.entries == [0, 100, -7, 50]
}

test "the allowed error can buy a narrower type of entry" {
  job = job_for(through(2, "0,-1 1,256 3,0"), "1")
  expect find(job).even.table.storage == :unsigned8
}

type Height = Int where -20 <= it <= 20
type Tenths = Int where 5 <= it <= 40

// Tries every even table of 8-bit entries for a 3-bit input, and returns the fewest entries that
// pass. Only the last entry can be far from the curve.
fn fewest_even_entries(job: Job) -> Int {
  for shift in [3, 2, 1] {
    var reached = Set.of(List.filled_by(51, i => i - 25))
    for start in 0..8 by 1 << shift {
      rights = List.filled_by(256, i => i - 128)
      reached =
        Set.of(rights.filter(right => reached.any(left => fits(job, start, shift, left, right))))
    }

    if reached.size > 0 { return (8 >> shift) + 1 }
  }

  8
}

fn fits(job: Job, start: Int, shift: Int, left: Int, right: Int) -> Bool {
  if not goes_with(job.curve, left, right) { return false }

  for offset in 0..1 << shift {
    output = job.device.interpolate(left, right, offset, shift) else return false
    if job.allowed_error.is_below(job.curve.values[start + offset].distance_to(output)) {
      return false
    }
  }

  true
}

test "no even table is smaller, by trying them all" (
  heights: [Height; 3],
  error: Tenths,
  rounding: Rounding,
) {
  curve = through(3, "0,{heights[0]} 3,{heights[1]} 7,{heights[2]}")
  job = job_for(curve, "{error}/10", width: 8, rounding)
  expect find(job).even.table.bytes() == fewest_even_entries(job)
}

test "entries crowd around a bend" {
  job = job_for(through(12, "0,0 16,1600 4095,5679"), "0")
  found = find(job)
  expect found.even.table.entries.size == 257
  expect found.smallest().table.entries.size <= 5
}

test "an even table wins on an even bend" {
  job = job_for(polynomial(10, "0 0 1/64"), "2")
  found = find(job)
  expect found.crowded is not none and found.smallest().table.spacing is :even(_)
}

test "a tie in bytes goes to the even table" {
  zigzag = "0,0 1,90 2,0 3,90 4,0 15,0"
  job = job_for(through(4, zigzag), "0")
  found = find(job)
  expect found.even.table.bytes() == 16 and found.crowded?.table.bytes() == 16
  expect found.smallest().table.spacing == :every_input
}

test "a jump that overflows the width leaves only a table of every input" {
  job = job_for(through(1, "0,-100 1,100"), "1", width: 8)
  found = find(job)
  expect found.crowded is none and found.smallest().table.entries == [-100, 100]
}

type FewBits = Int where 1 <= it <= 6

// `find` panics if a table that it proposes breaks a rule.
test "a table is found whenever the rounded curve would pass" (
  bits: FewBits,
  heights: [i32; 4],
  error: u32,
  shrink: (u8, u8),
  width: Width,
  rounding: Rounding,
) {
  scale = 1 << (shrink.0 % 32)
  points = List.filled_by(4, i => "{i * ((1 << bits) - 1)}/3,{heights[i]}/{scale}")
  curve = through(bits, points.join(" "))
  job = job_for(curve, "{error}/{1 << (shrink.1 % 34)}", width, rounding)

  is_possible = curve.values.all(exact => {
    nearest = exact.rounded(:half_up).to_int() else panic("it's between two i32s")
    output = nearest.clamp(job.device.lowest(), job.device.highest())
    not job.allowed_error.is_below(exact.distance_to(output))
  })

  if is_possible {
    expect find(job).smallest().table.bytes() <= 4 << bits
  } else {
    expect find(job) fails _
  }
}

fn bytes_for(points: Str, bits: InputBits, error: Str, width: Width = 32) -> Int {
  find(job_for(through(bits, points), error, width)).smallest().table.bytes()
}

test "corners at awkward inputs don't swell a 16-bit table" {
  set_time_limit(120s)
  expect bytes_for("0,0 64,0 32832,32768 65535,65", 16, "0") <= 17
  expect bytes_for("0,0 1,5 2,9 65535,9", 16, "0", width: 16) <= 13
  expect bytes_for("0,0 13107,0 65535,25000", 16, "1") <= 42
  expect bytes_for("0,0 3277,0 62258,10000 65535,10000", 16, "1") <= 67
}

test "a tank's corners don't swell its table" {
  set_time_limit(120s)
  large = "0,0 9001,1200 20345,5100 33333,12000 47011,18200 58777,22400 65535,23000"
  small = "0,0 2251,1200 5087,5100 8333,12000 11753,18200 14695,22400 16383,23000"
  expect bytes_for(large, 16, "2") <= 117
  expect bytes_for(small, 14, "1") <= 137
}

type Stretch = Int where 1 <= it <= 1300
type Slope = Int where -3 <= it <= 3

// With whole slopes, a segment for each one bit of a stretch's length lands exactly on its corner.
test "a corner costs no more than it takes to reach it, wherever it is" (
  stretches: [(Stretch, Slope); 3],
  last_slope: Slope,
) {
  var x = 0, y = 0, points = "0,0", segments = 1
  for (length, slope) in stretches {
    x += length
    y += length * slope
    points.add(" {x},{y}")
    segments += length.count_ones()
  }

  points.add(" 4095,{y + (4095 - x) * last_slope}")
  expect bytes_for(points, 12, "0") <= 2 * (segments + 1) + 3 * segments
}

// The search doesn't promise this for every curve, so the seeds are fixed.
test "curves with corners get tables as small as trying every start would give" {
  set_time_limit(120s)
  var rng = random.new(each(0..12))
  inputs = [0, 1 + rng.below(2700), 2701 + rng.below(2700), 5401 + rng.below(2700), 8191]
  points = inputs.map(input => "{input},{300 + rng.below(4000)}").join(" ")
  job = job_for(through(13, points), "{1 + rng.below(2)}")

  found = try find(job).crowded
  same_type = try corridor.all_for(job).first_where(each => each.storage == found.table.storage)
  expect found.table.entries.size == (try chain.shortest(same_type, _ => true)).entries.size
}

test "a wider type of entry wins if it lets one segment run from a corner to the end" {
  job = job_for(through(12, "0,0 1,60 2,31 4095,65519"), "0")
  table = find(job).smallest().table
  expect table.storage == :unsigned32 and table.entries == [0, 60, 31, 65567]
}

test "the grid's table is kept unless a smaller one is found" {
  job = job_for(polynomial(12, "0 0 1/{each(700, 5000, 40_000)}"), "3")
  on_grid = corridor.all_for(job).filter_map(each => grid_table(each, Effort(job)))
  smallest = try on_grid.min_by(table => table.bytes())
  found = try find(job).crowded
  expect found.table == smallest or found.table.bytes() < smallest.bytes()
}

test "a line between two corners takes 4 bytes if that's the working range" {
  line = through_in(working(16, 3277, 62_258), "3277,0 62258,10000")
  job = job_for(line, "2")
  expect find(job).smallest().table.bytes() == 4
}

test "a segment is longer than the working range needs only if that makes it fit" {
  whole_slope = job_for(polynomial_in(working(12, 64, 127), "0 2"), "0")
  expect find(whole_slope).even.table.spacing == :even(6)

  // Rounding down, only a slope from 2/5 up to 1/2 gives these outputs, and no eighth is one.
  stairs = "8,0 10,0 11,1 12,1 13,2"
  job = job_for(through_in(working(8, 8, 13), stairs), "0", rounding: :down)
  expect find(job).even.table.spacing == :even(4)
}

test "a working range of one input gets one entry" {
  input = each(0, 77, 255)
  job = job_for(polynomial_in(working(8, input, input), "0 1"), "3")
  expect find(job).smallest().table.entries == [input]
}

fn bend_from(first: Int, heights: [i8; 3], error: Tenths) -> Job {
  points = "{first},{heights[0]} {first + 13},{heights[1]} {first + 50},{heights[2]}"
  job_for(through_in(working(9, first, first + 50), points), "{error}/10")
}

test "moving a curve and its working range along changes only where the segments start" (
  first: u8,
  heights: [i8; 3],
  error: Tenths,
) {
  (near, far) = (bend_from(0, heights, error), bend_from(first, heights, error))
  (before, after) = (find(near).smallest().table, find(far).smallest().table)
  expect after.entries == before.entries and after.bytes() == before.bytes()
  for index in 0..after.entries.size {
    expect after.input_at(index) == before.input_at(index) + first
  }
}

// Tries every list of outputs for the inputs 1..3, with the named values before and after it.
fn has_passing_list(heights: [Height], errors: [Int], below: Height?, above: Height?) -> Bool {
  var lists: List<List<Int>> = [if below is some(value) { [value] } else { [] }]
  for index, height in heights {
    close = List.filled_by(2 * errors[index] + 1, step => height - errors[index] + step)
    lists = lists.flat_map(before => close.map(output => before + [output]))
  }

  if above is some(value) { lists = lists.map(before => before + [Int(value)]) }

  // A level curve's own height passes, whatever is named.
  heights.all(height => height == heights[0])
    or lists.any(
      outputs => (outputs.is_sorted() or not heights.is_sorted())
        and (outputs.reversed().is_sorted() or not heights.reversed().is_sorted())
    )
}

type Near = Int where -3 <= it <= 3
type Leeway = Int where 0 <= it <= 3

test "named values get a table just when some list of outputs keeps the direction" (
  drawn: [(Near, Leeway); 3],
  below: Near?,
  above: Near?,
) {
  heights = drawn.map(pair => Height(pair.0))
  curve = through_in(working(3, 1, 3), "1,{heights[0]} 2,{heights[1]} 3,{heights[2]}")
  zones = List.filled_by(3, index => zone(index + 1, index + 1, "{drawn[index].1}"))
  job = stepped(zoned(job_for(curve, "0"), zones), below, above)
  if has_passing_list(heights, drawn.map(pair => Int(pair.1)), below, above) {
    chosen = find(job).smallest()
    expect chosen.output(0) == (below else chosen.output(1))
    expect chosen.output(7) == (above else chosen.output(3))
  } else {
    expect find(job) fails :against_direction(_, _, _)
  }
}

// The counts come from trying every entry at every start.
test "segments that cross tight zones get as few entries as can be" {
  (error, zones, even, crowded): (Str, List<Zone>, Int, Int) = each(
    ("50", [zone(100, 100, "0.5"), zone(201, 201, "0.5")], 9, 9),
    ("200", [zone(100, 105, "1")], 9, 6),
    ("200", [zone(90, 100, "1"), zone(200, 205, "1")], 65, 10),
    ("1000", [zone(20, 40, "1"), zone(150, 170, "1")], 65, 16),
  )
  job = zoned(job_for(polynomial(8, "0 0 0.2"), error), zones)
  found = find(job)
  expect found.even.table.entries.size == even and found.crowded?.table.entries.size == crowded
}

test "more room beside a tight zone doesn't swell these tables" {
  set_time_limit(120s)
  middle = zone(8000, 9000, "0.5")
  (points, bits, error, zones, most): (Str, InputBits, Str, List<Zone>, Int) = each(
    ("0,1171 16383,93", 14, "2", [zone(1276, 3284, "0.5")], 42),
    ("0,0 16383,500", 14, "10", [middle], 32),
    ("0,0 16383,500", 14, "2", [middle, zone(0, 7999, "10")], 32),
    ("0,207 1150,169 2529,76 4095,53", 12, "5", [zone(3165, 4033, "0.5")], 53),
  )
  job = zoned(job_for(through(bits, points), error), zones)
  expect find(job).smallest().table.bytes() <= most
}

// A tighter job's table passes the looser one too. The search doesn't promise to come near it for
// every curve, so the seeds are fixed.
test "a looser error beside a tight zone costs at most a segment more than any tighter one" {
  set_time_limit(120s)
  var rng = random.new(each(0..10))
  inputs = [0, 4095] + List.filled_by(rng.below(2), _ => 1 + rng.below(4094))
  points = inputs.map(input => "{input},{rng.below(1200)}").join(" ")
  first = rng.below(3500)
  zones = [zone(first, first + 100 + rng.below(496), "0.5")]

  var fewest = Int.max_value()
  for error in ["1", "3", "10", "300"] {
    table = find(zoned(job_for(through(12, points), error), zones)).smallest().table
    expect table.bytes() - (table.storage.bytes + 3) <= fewest
    fewest = min(fewest, table.bytes())
  }
}
