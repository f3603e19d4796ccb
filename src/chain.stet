// Finds the fewest pieces that run through a corridor, and the entries at their ends.
//
// An entry doesn't have to lie on the curve. Moving it toward the outside of a bend shares the
// error between the two sides of the line, which lets a piece be longer. So this is a shortest
// path through knots, each of which is one possible entry at one place.
import ./corridor { Corridor, Window }
import ./device { Entry }
import ./effort { Tries, leaders_per_round, usual_tries }
import ./fit
import ./piece { Piece }
import ./span { Span }

// There's one more entry than there are pieces.
pub data Chain { pieces: List<Piece>, entries: List<Entry> }

// An entry, how far it is from the curve, and the cheapest way that has been found to reach it.
// That way's cost leaves out the entry's own drift, so that two ways can be compared with no
// arithmetic.
data Knot { entry: Entry, drift: Int, arrival: Cost? = none, previous: Link? = none }

// The piece that ends at a knot, and which of the knots at its start it comes from.
data Link { piece: Piece, knot: Size }

// Fewer pieces are better. Between equals, so are entries that drift less far from the curve.
data Cost { pieces: Int, drift: Int }

Cost is Ordered

// Returns none if the pieces that are allowed can't get through.
pub fn shortest(
  corridor: Corridor,
  is_allowed: fn(Piece) -> Bool,
  tries: Tries = usual_tries,
) -> Chain? {
  var knots = starting_knots(corridor, tries), is_blocked = List<Bool>()
  for place in 0..corridor.windows.size {
    if knots[place].is_empty() { continue }
    is_blocked.clear()
    is_blocked.grow_by(knots[place].size, false)
    for shift in 0..=corridor.domain.bits {
      piece = Piece { place, shift }
      if not is_allowed(piece) { continue }
      knots.edit_two(place, end_place(corridor, piece), (lefts, rights) => {
        var to_beat = cost_to_beat(corridor, piece, rights)
        for index, left in lefts {
          onward = left.onward_cost() else continue
          if is_blocked[index] or (to_beat is some(known) and known <= onward) { continue }
          match fit.right_entries(corridor, piece, left.entry) {
            :fits(range) => {
              cross(corridor, Link { piece, knot: index }, left, range, tries, edit rights)
              to_beat = cost_to_beat(corridor, piece, rights)
            }
            :near_miss => {}
            :blocked => is_blocked[index] = true
          }
        }
      })
    }
  }

  trace_back(knots)
}

// A beam search. Each round adds one piece, of any length, to the knots that have got furthest.
// Those close in on a corner and then leave from it, wherever it is. The chain may not be the
// shortest, and there's none if all the leaders get stuck.
pub fn from_leaders(corridor: Corridor, tries: Tries = usual_tries) -> Chain? {
  var knots = starting_knots(corridor, tries), ends: List<Size> = [0], pieces = 0
  while not ends.is_empty() and knots[corridor.windows.size].is_empty() {
    leaders = furthest_knots(knots, ends, pieces)
    ends.clear()
    for (place, index) in leaders {
      left = knots[place][index]
      for shift in 0..=corridor.domain.bits {
        piece = Piece { place, shift }
        range = match fit.right_entries(corridor, piece, left.entry) {
          :fits(entries) => entries
          :near_miss => continue
          :blocked => break
        }

        end = end_place(corridor, piece)
        cross(corridor, Link { piece, knot: index }, left, range, tries, edit knots[end])
        ends.push(end)
      }
    }

    ends.sort()
    ends.dedup()
    pieces += 1
  }

  trace_back(knots)
}

// Of the knots at these sorted places that take just so many pieces to reach, returns the
// furthest, each as its place and its index there.
fn furthest_knots(knots: [List<Knot>], places: [Size], pieces: Int) -> List<(Size, Size)> {
  var furthest = List<(Size, Size)>()
  for place in reverse places {
    if furthest.size >= leaders_per_round { break }
    for index, knot in knots[place] {
      if knot.arrival?.pieces == pieces { furthest.push((place, index)) }
    }
  }

  furthest
}

// Returns a list for the knots at each place, which are made when a piece first ends there. The
// extra list is for the final entry, which lies beyond the inputs.
fn starting_knots(corridor: Corridor, tries: Tries) -> List<List<Knot>> {
  var knots = List.filled(corridor.windows.size + 1, List<Knot>())
  first = corridor.windows[0]
  knots[0] = entries_to_try(first, tries)
    .map(entry => Knot { ..Knot(entry, first.best), arrival: Cost { pieces: 0, drift: 0 } })
  knots
}

fn end_place(corridor: Corridor, piece: Piece) -> Size { min(piece.end(), corridor.windows.size) }

fn entries_to_try(window: Window, tries: Tries = usual_tries) -> List<Entry> {
  var entries = List<Entry>()
  for step in -tries.spread..=tries.spread {
    room = if step < 0 { window.best - window.low } else { window.high - window.best }
    entries.push(window.best + room * step / tries.spread)
  }

  if tries.beside > 0 {
    (low, high) = (window.best - tries.beside, window.best + tries.beside)
    for entry in max(low, window.low)..=min(high, window.high) { entries.push(entry) }
    entries.sort()
  }

  entries.dedup()
  entries
}

// A piece that costs this much is no cheaper a way to any knot at its end. Most aren't, and this
// is much quicker than checking their inputs. It's none if any cost might do.
fn cost_to_beat(corridor: Corridor, piece: Piece, rights: [Knot]) -> Cost? {
  if piece.end() >= corridor.windows.size { return none }
  var dearest = try rights.first()?.arrival
  for right in rights {
    cost = try right.arrival
    if dearest < cost { dearest = cost }
  }

  dearest
}

// Draws a piece from a knot to the entries in a range, and improves the knots at its end.
fn cross(
  corridor: Corridor,
  link: Link,
  left: Knot,
  range: Span,
  tries: Tries,
  edit rights: List<Knot>,
) {
  cost = left.onward_cost() else panic("a piece starts at a knot that was reached")
  if corridor.windows.get(link.piece.end()) is some(window) {
    if rights.is_empty() {
      rights = entries_to_try(window, tries).map(entry => Knot(entry, window.best))
    }

    if tries.may_add_knot(rights.size) { add_missed_entry(window, range, edit rights) }

    for edit right in rights {
      if range.has(right.entry) { right.offer(cost, link) }
    }
  } else {
    aim = final_aim(corridor, link.piece, left.entry)
    var last = Knot(range.closest_to(aim), aim)
    last.offer(cost, link)
    rights.push(last)
  }
}

// A piece that crosses a tight zone can end at only a few entries, which may all lie between the
// ones that a loose window tries.
fn add_missed_entry(window: Window, range: Span, edit knots: List<Knot>) {
  entry = range.closest_to(window.best)
  if not (window.low <= entry <= window.high) { return }
  if knots.any(knot => range.has(knot.entry)) { return }
  knots.push(Knot(entry, window.best))
}

fn Knot.new(entry: Entry, aim: Int) -> Knot { Knot { entry, drift: (entry - aim).abs() } }

// The cost of arriving anywhere by one more piece from this knot. It's none if it wasn't reached.
fn Knot.onward_cost(self) -> Cost? {
  @arrival.map(so_far => Cost { pieces: so_far.pieces + 1, drift: so_far.drift + @drift })
}

fn Knot.offer(edit self, cost: Cost, link: Link) {
  if @arrival is some(known) and known <= cost { return }
  @arrival = cost
  @previous = link
}

// The curve has no value at the final entry, so aim it at the curve's value for the last input.
fn final_aim(corridor: Corridor, piece: Piece, left: Entry) -> Int {
  last_offset = fit.last_offset_in(corridor, piece)
  if last_offset == 0 { return left }
  last_rise = corridor.windows[piece.place + last_offset].best - left
  left + last_rise * (1 << piece.shift) / last_offset
}

fn trace_back(knots: [List<Knot>]) -> Chain? {
  var knot =
    try knots[knots.size - 1].min_by(last => last.onward_cost() else panic("it was reached"))
  var pieces = List<Piece>(), entries: List<Entry> = [knot.entry]
  while knot.previous is some(link) {
    knot = knots[link.piece.place][link.knot]
    pieces.push(link.piece)
    entries.push(knot.entry)
  }

  Chain { pieces: pieces.reversed(), entries: entries.reversed() }
}
