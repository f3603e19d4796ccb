// Lays out a job's room as windows of whole numbers, so that the search needs no fractions. A slip
// here could cost bytes or end in a panic, but couldn't pass a bad table or refuse a good job.
import ./device { Device, Entry }
import ./direction { Direction }
import ./domain { Domain }
import ./feasibility { Room }
import ./fraction
import ./hull { Hull }
import ./lookup { Storage }
import ./named { NamedValues }
import ./verify { Job }

// The outputs that one input may have, and the one of them that's closest to the curve.
pub data Window { low: Entry, best: Entry, high: Entry } where low <= best <= high

// The working range's windows, for a table whose entries are of one type. A window's index is its
// input's place.
pub data Corridor {
  domain: Domain,
  named: NamedValues,
  device: Device,
  storage: Storage,
  direction: Direction,
  windows: List<Window>,
  floor: Hull,    // Of the windows' low ends.
  ceiling: Hull,  // Of their high ends, negated.
}

// Returns a corridor for each room, and fails just as `feasibility.rooms_for` does.
pub fn all_for(job: Job) -> List<Corridor> {
  claim if succeeds {
    every corridor in result {
      corridor.domain == job.curve.domain and corridor.named == job.named
    }
  }

  rooms = feasibility.rooms_for(job)
  direction = job.curve.direction()
  rounded = job.curve.values.map(exact => fraction.closest_int(exact.rounded(:half_even)))
  rooms.map(room => corridor_in(room, job, direction, rounded))
}

fn corridor_in(room: Room, job: Job, direction: Direction, rounded_curve: [Int]) -> Corridor {
  claim result.storage == room.storage
    and result.domain == job.curve.domain
    and result.named == job.named

  var windows = List<Window>()
  for place, outputs in room.outputs {
    best = outputs.closest_to(rounded_curve[place])
    windows.push(Window { low: outputs.first, best, high: outputs.last })
  }

  if not direction.ever_falls { trim_for_rising(edit windows) }
  if not direction.ever_rises {
    windows.reverse()
    trim_for_rising(edit windows)
    windows.reverse()
  }

  Corridor {
    domain: job.curve.domain,
    named: job.named,
    device: job.device,
    storage: room.storage,
    direction,
    floor: Hull(windows.map(window => window.low)),
    ceiling: Hull(windows.map(window => -window.high)),
    windows,
  }
}

// An output that never falls can't be above a later window, or below an earlier one. Beside a tight
// zone that rules out most of a loose window, and the search's tries are better spent on the rest.
fn trim_for_rising(edit windows: [Window]) {
  for place in 1..windows.size {
    windows[place] = Window {
      ..windows[place],
      low: max(windows[place].low, windows[place - 1].low),
    }
  }

  for place in reverse 0..windows.size - 1 {
    windows[place] = Window {
      ..windows[place],
      high: min(windows[place].high, windows[place + 1].high),
    }
  }
}
