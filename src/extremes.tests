import ./lookup { Table }
import ./samples { job_for, polynomial }
import ./verify { verify }

test "the outputs' range is that of real outputs, and leaves out the last entry" {
  job = job_for(polynomial(3, "0 9 -1"), "99")
  table = Table {
    domain: job.curve.domain,
    spacing: :even(2),
    storage: :signed8,
    entries: [1, 9, -31],
  }

  expect output_range(verify(job, table)) == Span { first: -21, last: 9 }
}
