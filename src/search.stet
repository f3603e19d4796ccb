// Looks for small tables. What it finds counts only once `verify` has passed it.
import ./chain { Chain }
import ./corridor { Corridor }
import ./device { Entry, Shift }
import ./domain { Domain }
import ./effort { Effort, LaterSearch, is_on_grid }
import ./feasibility
import ./lookup { Spacing, Table }
import ./verify { Job, Passed, passes }

// The smallest passing table that was found of each kind. A narrow width may rule out crowded ones.
pub data Found { even: Passed, crowded: Passed? }

pub fn find(job: Job) -> Found {
  // It fails only if no table at all could pass, whatever its spacing and its entries.
  claim if fails {
    every table: Table { not passes(job, table) }
  }

  claim if fails reason {
    feasibility.is_true_of(job, reason) and feasibility.names_lowest_input(job, reason)
  }

  claim if succeeds {
    result.even.job == job and result.even.table.spacing is not :crowded(_)
  }

  claim if succeeds and result.crowded is some(crowded) {
    crowded.job == job and crowded.table.spacing is :crowded(_)
  }

  // No table that was found is smaller than the one of its kind that's kept.
  claim if succeeds {
    every each in corridor.all_for(job) {
      every table in even_tables(each, Effort(job)) { result.even.table.bytes() <= table.bytes() }
    }
  }

  claim if succeeds {
    every table in crowded_tables(corridor.all_for(job), Effort(job)) {
      result.crowded is some(crowded) and crowded.table.bytes() <= table.bytes()
    }
  }

  // A table is never larger than a plain list of the outputs, in any type that could hold them.
  claim if succeeds {
    every table: Table {
      if passes(job, table) {
        result.even.table.bytes() <= table.storage.bytes * job.curve.domain.size()
      }
    }
  }

  claim if succeeds {
    result.smallest().table.entries.size <= job.curve.domain.size()
  }

  corridors = corridor.all_for(job)
  effort = Effort(job)
  evens = corridors.flat_map(each => even_tables(each, effort))
  prove every each in corridors {
    every table in even_tables(each, effort) { evens.has(table) }
  }

  even = smallest_passed(job, evens) else panic("every corridor has an even table")
  Found { even, crowded: smallest_passed(job, crowded_tables(corridors, effort)) }
}

pub fn Found.smallest(self) -> read Passed {
  claim result == @even or @crowded == result
  claim result.table.bytes() <= @even.table.bytes()
  claim if @crowded is some(other) { result.table.bytes() <= other.table.bytes() }

  // A tie goes to the even table, which the device can look up faster.
  claim if result.table.bytes() == @even.table.bytes() { result == @even }

  if @crowded is some(other) and other.table.bytes() < @even.table.bytes() { other } else { @even }
}

// Returns the most widely spaced table that fits, if there's one, and a table of every input.
fn even_tables(corridor: Corridor, effort: Effort) -> List<Table> {
  claim every table in result { table.spacing is not :crowded(_) }
  claim result.size > 0 and result[0].bytes() == corridor.storage.bytes * corridor.domain.size()

  listing = table_in(corridor, :every_input, corridor.windows.map(window => window.best))
  for shift in even_shifts(corridor.domain) {
    if chain.shortest(corridor, piece => piece.shift == shift, effort.even(shift)) is some(found) {
      return [listing, table_in(corridor, :even(shift), found.entries)]
    }
  }

  [listing]
}

// Those that need the fewest entries come first. One segment can cover the working range, and a
// longer one may fit where that doesn't, since it has finer slopes to choose from.
fn even_shifts(domain: Domain) -> List<Shift> {
  var shifts = List<Shift>()
  for shift in domain.working_bits()..=domain.bits { shifts.push(shift) }
  for shift in reverse 1..domain.working_bits() { shifts.push(shift) }
  shifts
}

// There are three searches, and none always wins. The earlier one's tables win a tie.
fn crowded_tables(corridors: [Corridor], effort: Effort) -> List<Table> {
  claim every table in result { table.spacing is :crowded(_) }
  claim every each in corridors {
    if grid_table(each, effort) is some(table) { result.has(table) }
  }

  var tables = corridors.filter_map(each => grid_table(each, effort))
  for search in effort.later {
    more = corridors.filter_map(each => {
      if search.shortlist.admits(each.storage, tables) { later_table(each, search) } else { none }
    })

    tables += more
  }

  tables
}

// Every way through is tried, but long pieces may start only at certain places.
fn grid_table(corridor: Corridor, effort: Effort) -> Table? {
  claim if result is some(table) { table.spacing is :crowded(_) }

  found = try chain.shortest(corridor, piece => is_on_grid(piece, corridor.domain), effort.grid)
  crowded_table(corridor, found)
}

fn later_table(corridor: Corridor, search: LaterSearch) -> Table? {
  claim if result is some(table) { table.spacing is :crowded(_) }

  found = match search.method {
    :from_leaders => chain.from_leaders(corridor, search.tries)
    :from_any_start => chain.shortest(corridor, _ => true, search.tries)
  }

  crowded_table(corridor, try found)
}

fn crowded_table(corridor: Corridor, found: Chain) -> Table {
  segments = found.pieces.map(piece => piece.to_segment(corridor.domain))
  table_in(corridor, :crowded(segments), found.entries)
}

fn table_in(corridor: Corridor, take spacing: Spacing, take entries: List<Entry>) -> Table {
  Table {
    domain: corridor.domain,
    named: corridor.named,
    spacing,
    storage: corridor.storage,
    entries,
  }
}

fn smallest_passed(job: Job, tables: [Table]) -> Passed? {
  from job
  claim (result is none) == tables.is_empty()
  claim if result is some(passed) {
    passed.job == job
      and tables.has(passed.table)
      and every table in tables { passed.table.bytes() <= table.bytes() }
  }

  smallest = try tables.min_by(table => table.bytes())
  verify.verify(job, smallest) catch fault { panic("the search found a table that fails: {fault}") }
}
