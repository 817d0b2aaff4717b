// The ways to sort a table, so that a test can try each of them.

import powersort
import /engine/indexed
import /engine/moves { Copying, Swapping }
import /engine/schedule
import /engine/tuning { Tuning }
import ./model { Standing }

// The sorts that a user can call. Each has a parallel form too.
pub type Call = sort | sort_plain

pub fn Call.run<E>(self, edit table: [Standing], before: fn(Standing, Standing) -> Bool fails E)
    fails E {
  match self {
    :sort => powersort.sort(edit table, before)
    :sort_plain => powersort.sort_plain(edit table, before)
  }
}

pub fn Call.run_parallel<E>(
  self,
  edit table: [Standing],
  before: pure fn(Standing, Standing) -> Bool fails E,
  threads: Size = 4,
) fails E {
  match self {
    :sort => powersort.sort_parallel(edit table, before, threads)
    :sort_plain => powersort.sort_plain_parallel(edit table, before, threads)
  }
}

// The engine's ways to sort on one core. Unlike a user's calls, they take any thresholds.
pub type Way = copying | swapping | by_index

pub fn Way.sort<E>(
  self,
  edit table: [Standing],
  tuning: Tuning,
  before: fn(Standing, Standing) -> Bool fails E,
) fails E {
  match self {
    :copying => schedule.sort(Copying<Standing> {}, edit table, tuning, before)
    :swapping => schedule.sort(Swapping<Standing> {}, edit table, tuning, before)
    :by_index => indexed.sort(edit table, tuning, before)
  }
}
