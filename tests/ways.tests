// The ways to sort a table, so that a test can try each of them.

import powersort
import ./model { Standing }

// The four sorts that a user can call.
pub type Sort = sort | sort_plain | sort_parallel | sort_plain_parallel

pub fn Sort.run(
  self,
  edit table: [Standing],
  before: pure fn(Standing, Standing) -> Bool,
  threads: Size = 4,
) {
  match self {
    :sort => powersort.sort(edit table, before)
    :sort_plain => powersort.sort_plain(edit table, before)
    :sort_parallel => powersort.sort_parallel(edit table, before, threads)
    :sort_plain_parallel => powersort.sort_plain_parallel(edit table, before, threads)
  }
}
