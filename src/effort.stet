// How hard the search tries. Each number here trades time for bytes, so that a 16-bit job stays
// under ten seconds. After you change one, run slow/timing.py.
import ./device { Shift }
import ./domain { Domain }
import ./lookup { Storage, Table }
import ./piece { Piece }
import ./verify { Job }

// Which of a window's entries become knots. A narrow window has all of its tried.
pub data Tries {
  spread: Int,  // On each side of the best entry, spread evenly up to the window's end.
  beside: Int = 0,  // On each side of the best entry, right beside it.
  adds_missed: Bool = false,  // Whether a piece that can reach none of those gets one of its own.
}

// The grid is searched for every type of entry, and then come the later searches, in order.
pub data Effort { grid: Tries, max_even_spread: Int, later: List<LaterSearch> }

pub data LaterSearch { method: Method, tries: Tries, shortlist: Shortlist }

pub type Method =
  // Pieces may start at any place, which suits corners, but only the most promising are tried.
  | from_leaders
  // A long piece may be able to cross a tight zone from just one start and entry, well before it.
  // The grid seldom has that start, and the more room there is, the sooner the leaders pass it by.
  // So this tries every length at every start.
  | from_any_start

// The types of entry that a later search has time for. A type is left out once `rivals` others are
// ahead of it, each by at least `lead` bytes. A type is stuck if it has no table yet.
pub data Shortlist { rivals: Size, lead: Int, admits_stuck: Bool }

pub const usual_tries = Tries { spread: 8 }

// About how many knots go on to the next round of `chain.from_leaders`. Its time is in proportion,
// and more than this seldom saves a piece.
pub const leaders_per_round = 512

// On the grid, each length of piece gets at most 2^19 places' worth of starts.
const grid_work_bits = 19

// Corners cost each type of entry about as many segments, so the leaders seldom close a large gap
// between two types. The last stretch can differ, by up to 16 segments of 7 bytes each.
const closable_gap = 16 * 7

// With zones, the grid tries the usual spread once more for each two bits that the range is short.
const spare_bits_per_spread = 2

// An even table has far fewer pieces to try than the grid, so it can try this many times the
// entries.
const even_boost = 4

// Trying every start has far more pieces, so it tries this many times fewer.
const any_start_thinning = 4

// That search takes the best type of entry, and one more for each spare bit, up to this many.
const max_any_start_types = 3

// Each try gives two knots, one on each side. Time goes as the square of the number of knots at a
// place, so there's room for only half as many again.
const max_knots_per_try = 3

pub fn Effort.new(job: Job) -> Effort {
  if job.zones.given.is_empty() {
    return Effort {
      grid: usual_tries,
      max_even_spread: usual_tries.spread,
      later: [leaders(usual_tries)],
    }
  }

  // A piece that crosses a tight zone can start and end at only a few of a loose window's entries,
  // so more of them are tried. Each spare bit halves the working range, and leaves time for that.
  spare_bits = 16 - job.curve.domain.working_bits()
  spread = usual_tries.spread * (1 + spare_bits / spare_bits_per_spread)
  Effort {
    grid: Tries { spread, adds_missed: true },
    max_even_spread: spread * even_boost,
    later: [leaders(Tries { ..usual_tries, adds_missed: true }), any_start(spread, spare_bits)],
  }
}

fn leaders(tries: Tries) -> LaterSearch {
  shortlist = Shortlist { rivals: 1, lead: closable_gap + 1, admits_stuck: true }
  LaterSearch { method: :from_leaders, tries, shortlist }
}

// However loose a window is, this tries the entries beside the best, which a tighter error would
// have led to.
fn any_start(grid_spread: Int, spare_bits: Size) -> LaterSearch {
  count = grid_spread / any_start_thinning
  rivals = min(1 + spare_bits, max_any_start_types)
  LaterSearch {
    method: :from_any_start,
    tries: Tries { spread: count, beside: count, adds_missed: true },
    shortlist: Shortlist { rivals, lead: 0, admits_stuck: false },
  }
}

// The shorter an even table's pieces are, the more of them there are, and the fewer tries each
// gets.
pub fn Effort.even(self, shift: Shift) -> Tries {
  Tries { ..@grid, spread: (1 << shift).clamp(@grid.spread, @max_even_spread) }
}

pub fn Tries.may_add_knot(self, knot_count: Size) -> Bool {
  @adds_missed and knot_count < max_knots_per_try * (@spread + @beside)
}

// Trying every length at every start, with all the usual entries, would take too long. So the
// starts are spread evenly. For a 16-bit working range they're an eighth of the length apart, and
// up to 9 bits every start is tried.
pub fn is_on_grid(piece: Piece, domain: Domain) -> Bool {
  bits = domain.working_bits()
  piece.place % (1 << max(min(piece.shift, bits) + bits - grid_work_bits, 0)) == 0
}

// Of two tables of one size, the one that was found first is ahead.
pub fn Shortlist.admits(self, storage: Storage, so_far: [Table]) -> Bool {
  ranked = so_far.map(table => (table.storage, table.bytes())).sorted_by(((_, bytes)) => bytes)
  rank = ranked.find_where(((other, _)) => other == storage) else return @admits_stuck

  var ahead = List<Storage>()
  for (other, bytes) in ranked[..rank] {
    if ranked[rank].1 - bytes >= @lead { ahead.push_unique(other) }
  }

  ahead.size < @rivals
}
