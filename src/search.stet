// Looks for small tables. What it finds counts only once `verify` has passed it.
import ./chain { Chain, Tries }
import ./corridor { Corridor }
import ./device { Entry, Shift }
import ./domain { Domain }
import ./feasibility
import ./lookup { Spacing, Storage, Table }
import ./piece { Piece }
import ./verify { Job, Passed, passes }

// The smallest passing table that was found of each kind. A narrow width may rule out crowded ones.
pub data Found { even: Passed, crowded: Passed? }

pub fn find(job: Job) -> Found {
  // It fails only if no table at all could pass, whatever its spacing and its entries.
  claim if fails {
    every table: Table { not passes(job, table) }
  }

  claim if fails reason {
    feasibility.is_true_of(job, reason) and feasibility.names_lowest_input(job, reason)
  }

  claim if succeeds {
    result.even.job == job and result.even.table.spacing is not :crowded(_)
  }

  claim if succeeds and result.crowded is some(crowded) {
    crowded.job == job and crowded.table.spacing is :crowded(_)
  }

  // No table that was found is smaller than the one of its kind that's kept.
  claim if succeeds {
    every each in corridor.all_for(job) {
      every table in even_tables(each) { result.even.table.bytes() <= table.bytes() }
    }
  }

  claim if succeeds {
    every each in corridor.all_for(job) {
      if grid_table(each) is some(table) {
        result.crowded is some(crowded) and crowded.table.bytes() <= table.bytes()
      }
    }
  }

  claim if succeeds {
    every table in crowded_tables(corridor.all_for(job)) {
      result.crowded is some(crowded) and crowded.table.bytes() <= table.bytes()
    }
  }

  // A table is never larger than a plain list of the outputs, in any type that could hold them.
  claim if succeeds {
    every table: Table {
      if passes(job, table) {
        result.even.table.bytes() <= table.storage.bytes * job.curve.domain.size()
      }
    }
  }

  claim if succeeds {
    result.smallest().table.entries.size <= job.curve.domain.size()
  }

  corridors = corridor.all_for(job)
  even = smallest_passed(job, corridors.flat_map(each => even_tables(each)))
    else panic("every corridor has an even table")
  Found { even, crowded: smallest_passed(job, crowded_tables(corridors)) }
}

pub fn Found.smallest(self) -> read Passed {
  claim result == @even or @crowded == result
  claim result.table.bytes() <= @even.table.bytes()
  claim if @crowded is some(other) { result.table.bytes() <= other.table.bytes() }

  // A tie goes to the even table, which the device can look up faster.
  claim if result.table.bytes() == @even.table.bytes() { result == @even }

  if @crowded is some(other) and other.table.bytes() < @even.table.bytes() { other } else { @even }
}

// Returns the most widely spaced table that fits, if there's one, and a table of every input.
fn even_tables(corridor: Corridor) -> List<Table> {
  claim every table in result { table.spacing is not :crowded(_) }
  claim result.size > 0 and result[0].bytes() == corridor.storage.bytes * corridor.domain.size()

  listing = table_in(corridor, :every_input, corridor.windows.map(window => window.best))
  for shift in even_shifts(corridor.domain) {
    if chain.shortest(corridor, piece => piece.shift == shift, even_tries(corridor, shift))
        is some(found) {
      return [listing, table_in(corridor, :even(shift), found.entries)]
    }
  }

  [listing]
}

// Those that need the fewest entries come first. One segment can cover the working range, and a
// longer one may fit where that doesn't, since it has finer slopes to choose from.
fn even_shifts(domain: Domain) -> List<Shift> {
  var shifts = List<Shift>()
  for shift in domain.working_bits()..=domain.bits { shifts.push(shift) }
  for shift in reverse 1..domain.working_bits() { shifts.push(shift) }
  shifts
}

// There are three searches, and none always wins. The earlier one's tables win a tie.
fn crowded_tables(corridors: [Corridor]) -> List<Table> {
  claim every table in result { table.spacing is :crowded(_) }
  claim every each in corridors {
    if grid_table(each) is some(table) { result.has(table) }
  }

  on_grid = corridors.filter_map(each => grid_table(each))
  so_far = on_grid + corridors.filter_map(each => {
    if is_far_behind(each.storage, on_grid) { none } else { leaders_table(each) }
  })

  // There's time to try every start for only the types of entry that have done best.
  var storages = List<Storage>()
  for table in so_far.sorted_by(table => table.bytes()) { storages.push_unique(table.storage) }
  so_far + corridors.filter_map(each => {
    is_ahead = storages.first_items(min(1 + spare_bits(each), 3)).has(each.storage)
    if each.has_zones and is_ahead { any_start_table(each) } else { none }
  })
}

// Corners cost each type of entry about as many segments, so a second search seldom closes a large
// gap between two types. The last stretch can differ, by up to 16 segments of 7 bytes each.
fn is_far_behind(storage: Storage, tables: [Table]) -> Bool {
  own = tables.first_where(table => table.storage == storage) else return false
  tables.any(other => own.bytes() - other.bytes() > 16 * 7)
}

// Segments may start at any input, which suits corners, but only the most promising are tried.
fn leaders_table(corridor: Corridor) -> Table? {
  claim if result is some(table) { table.spacing is :crowded(_) }

  crowded_table(corridor, try chain.from_leaders(corridor))
}

// Every way through is tried, but long segments may start only at certain inputs.
fn grid_table(corridor: Corridor) -> Table? {
  claim if result is some(table) { table.spacing is :crowded(_) }

  found =
    try chain.shortest(corridor, piece => is_on_grid(piece, corridor.domain), grid_tries(corridor))
  crowded_table(corridor, found)
}

// A long segment may be able to cross a tight zone from just one start and entry, well before it.
// The grid seldom has that start, and the more room there is, the sooner the leaders pass it by. So
// this tries every length at every start, with fewer entries. However loose a window is, they
// include those beside the best, which a tighter error would have led to.
fn any_start_table(corridor: Corridor) -> Table? {
  claim if result is some(table) { table.spacing is :crowded(_) }

  count = grid_tries(corridor).spread / 4
  tries = Tries { spread: count, beside: count }
  crowded_table(corridor, try chain.shortest(corridor, _ => true, tries))
}

// Trying every length at every start, with all the usual entries, would take too long. So each
// length gets at most 2^19 inputs' worth of segments, at evenly spread starts. For a 16-bit working
// range those are an eighth of the length apart, and up to 9 bits every start is tried.
fn is_on_grid(piece: Piece, domain: Domain) -> Bool {
  bits = domain.working_bits()
  piece.place % (1 << max(min(piece.shift, bits) + bits - 19, 0)) == 0
}

// A segment that crosses a tight zone can start at only a few of a loose window's entries. So with
// zones, more of them are tried, as far as the size of the working range leaves time.
fn grid_tries(corridor: Corridor) -> Tries {
  if not corridor.has_zones { return chain.usual_tries }
  Tries { spread: chain.usual_tries.spread * (1 + spare_bits(corridor) / 2) }
}

// Each one halves the working range, and so leaves time for more tries.
fn spare_bits(corridor: Corridor) -> Size { 16 - corridor.domain.working_bits() }

// An even table has far fewer segments to try than the grid, unless they're short.
fn even_tries(corridor: Corridor, shift: Shift) -> Tries {
  if not corridor.has_zones { return chain.usual_tries }
  on_grid = grid_tries(corridor).spread
  Tries { spread: (1 << shift).clamp(on_grid, 4 * on_grid) }
}

fn crowded_table(corridor: Corridor, found: Chain) -> Table {
  segments = found.pieces.map(piece => piece.to_segment(corridor.domain))
  table_in(corridor, :crowded(segments), found.entries)
}

fn table_in(corridor: Corridor, take spacing: Spacing, take entries: List<Entry>) -> Table {
  Table { domain: corridor.domain, spacing, storage: corridor.storage, entries }
}

fn smallest_passed(job: Job, tables: [Table]) -> Passed? {
  from job
  claim (result is none) == tables.is_empty()
  claim if result is some(passed) {
    passed.job == job
      and tables.has(passed.table)
      and every table in tables { passed.table.bytes() <= table.bytes() }
  }

  smallest = try tables.min_by(table => table.bytes())
  verify.verify(job, smallest) catch fault { panic("the search found a table that fails: {fault}") }
}
