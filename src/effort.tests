import ./device { Entry }
import ./samples { working }

// A table of every input, which is all that a shortlist needs.
fn listing(storage: Storage, bytes: Size) -> Table {
  count = bytes / storage.bytes
  Table {
    domain: working(10, 0, count - 1),
    spacing: :every_input,
    storage,
    entries: List.filled(count, Entry(0)),
  }
}

fn admitted(search: LaterSearch, so_far: [Table]) -> List<Storage> {
  Storage.all.filter(storage => search.shortlist.admits(storage, so_far))
}

test "the leaders leave out just the types of entry that are too far behind to catch up" {
  so_far = [listing(:unsigned8, 133), listing(:signed8, 132), listing(:signed16, 20)]
  expect admitted(leaders(usual_tries), so_far) == Storage.all.filter(each => each != :unsigned8)
}

test "every start is tried for the types that have done best, and the earlier table wins a tie" {
  so_far = [
    listing(:unsigned8, 40),
    listing(:signed8, 40),
    listing(:signed16, 20),
    listing(:signed32, 80),
    listing(:signed16, 18),
  ]

  expect admitted(any_start(8, 0), so_far) == [:signed16]
  expect admitted(any_start(8, 1), so_far) == [:unsigned8, :signed16]
  expect admitted(any_start(8, each(2, 15)), so_far) == [:unsigned8, :signed8, :signed16]
}
