// Finds the fewest segments that run through a corridor, and the entries at their ends.
//
// An entry doesn't have to lie on the curve. Moving it toward the outside of a bend shares the
// error between the two sides of the line, which lets a segment be longer. So this is a shortest
// path through knots, each of which is one possible entry at one input.
import ./corridor { Corridor, Range, Window }
import ./device { Entry }
import ./lookup { Segment }

// There's one more entry than there are segments.
pub data Chain { segments: List<Segment>, entries: List<Entry> }

// How many entries to try on each side of the best one. A narrower window has all of its tried.
const tries_per_side = 8

// An entry, and the cheapest way that has been found to reach it.
data Knot { entry: Entry, cost: Cost?, previous: Link? = none }

// The segment that ends at a knot, and which of the knots at its start it comes from.
data Link { segment: Segment, knot: Size }

// Fewer segments are better. Between equals, so are entries that drift less far from the curve.
data Cost { segments: Int, drift: Int }

Cost is Ordered

// Returns none if the segments that are allowed can't get through.
pub fn shortest(corridor: Corridor, is_allowed: fn(Segment) -> Bool) -> Chain? {
  // The knots at each input, made when a segment first ends there. The extra place is for the
  // final entry, which lies beyond the inputs.
  input_count = corridor.windows.size
  var knots = List.filled(input_count + 1, List<Knot>())
  first = corridor.windows[0]
  knots[0] = entries_to_try(first)
    .map(entry => Knot { entry, cost: Cost { segments: 0, drift: (entry - first.best).abs() } })

  for start in 0..input_count {
    if knots[start].is_empty() { continue }
    for shift in 0..=corridor.bits {
      segment = Segment { start, shift }
      if not is_allowed(segment) { continue }
      knots.edit_two(start, min(segment.end(), input_count), (lefts, rights) => {
        cross(corridor, segment, lefts, edit rights)
      })
    }
  }

  trace_back(knots)
}

fn entries_to_try(window: Window) -> List<Entry> {
  var entries = List<Entry>()
  for step in -tries_per_side..=tries_per_side {
    room = if step < 0 { window.best - window.low } else { window.high - window.best }
    entries.push(window.best + room * step / tries_per_side)
  }

  entries.dedup()
  entries
}

// Draws a segment from each knot at its start, and improves the knots at its end.
fn cross(corridor: Corridor, segment: Segment, lefts: [Knot], edit rights: List<Knot>) {
  for index, left in lefts {
    so_far = left.cost else continue
    range = corridor.right_entries(segment, left.entry) else continue
    link = Link { segment, knot: index }

    if corridor.windows.get(segment.end()) is some(window) {
      if rights.is_empty() {
        rights = entries_to_try(window).map(entry => Knot { entry, cost: none })
      }

      for edit right in rights {
        if range.low <= right.entry <= range.high { right.offer(so_far, link, window.best) }
      }
    } else {
      aim = final_aim(corridor, segment, left.entry)
      var last = Knot { entry: closest(range, aim), cost: none }
      last.offer(so_far, link, aim)
      rights.push(last)
    }
  }
}

fn Knot.offer(edit self, so_far: Cost, link: Link, aim: Int) {
  cost = Cost { segments: so_far.segments + 1, drift: so_far.drift + (@entry - aim).abs() }
  if @cost is some(known) and known <= cost { return }
  @cost = cost
  @previous = link
}

// The curve has no value at the final entry, so aim it at the curve's value for the last input.
fn final_aim(corridor: Corridor, segment: Segment, left: Entry) -> Int {
  last_offset = corridor.last_offset(segment)
  if last_offset == 0 { return left }
  last_rise = corridor.windows[segment.start + last_offset].best - left
  left + last_rise * (1 << segment.shift) / last_offset
}

fn closest(range: Range, aim: Int) -> Entry { aim.clamp(range.low, range.high) }

fn trace_back(knots: [List<Knot>]) -> Chain? {
  var knot = try knots[knots.size - 1].min_by(last => last.cost else panic("it was reached"))
  var segments = List<Segment>(), entries: List<Entry> = [knot.entry]
  while knot.previous is some(link) {
    knot = knots[link.segment.start][link.knot]
    segments.push(link.segment)
    entries.push(knot.entry)
  }

  Chain { segments: segments.reversed(), entries: entries.reversed() }
}
