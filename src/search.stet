// Looks for small tables. What it finds counts only once `verify` has passed it.
import ./chain
import ./corridor { Corridor }
import ./device { Entry }
import ./lookup { Spacing, Table }
import ./verify { Job, Passed }

// Fails only if no table at all could pass.
pub fn best_even(job: Job) -> Passed {
  tables = corridor.all_for(job).flat_map(each => even_tables(each))
  verified(job, tables.min_by(table => table.bytes()) else panic("every corridor has a table"))
}

// Returns the most widely spaced table that fits, if there's one, and a table of every input.
fn even_tables(corridor: Corridor) -> List<Table> {
  listing = table_in(corridor, :every_input, corridor.windows.map(window => window.best))
  for shift in reverse 1..=corridor.bits {
    if chain.shortest(corridor, segment => segment.shift == shift) is some(found) {
      return [listing, table_in(corridor, :even(shift), found.entries)]
    }
  }

  [listing]
}

fn table_in(corridor: Corridor, take spacing: Spacing, take entries: List<Entry>) -> Table {
  Table { bits: corridor.bits, spacing, storage: corridor.storage, entries }
}

fn verified(job: Job, take table: Table) -> Passed {
  verify.verify(job, table) catch fault { panic("the search found a table that fails: {fault}") }
}
