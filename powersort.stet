// A stable sort that takes advantage of the order that's already in a slice.
//
//     powersort.sort(edit standings, (a, b) => a.points > b.points)

pub module

import ./engine/indexed
import ./engine/listing { Listing, is_lowest_outside }
import ./engine/moves { Copying, Swapping }
import ./engine/numbers { are_below }
import ./engine/plan
import ./engine/ranking { is_order, is_stably_sorted, simply_sorted }
import ./engine/refreshing { is_promise_kept, those_staying }
import ./engine/schedule
import ./engine/sharing
import ./engine/tuning { Tuning }

// Sorts the items in place. `before(a, b)` says whether `a` has to come before `b`, and items that
// tie keep their order.
//
// Careful: compare with `<` or `>`. With `<=` or `>=`, tied items change places. One NaN can put
// other items out of order.
//
// If `before` contradicts itself or fails, the slice still has each of its items, once, but in no
// particular order. A failure stops the sort, and is passed on.
//
// A sort of up to 16,384 items copies none of them. A larger one copies up to 8,192 as scratch
// space, along with all that they own. They're only placeholders, so `before` never sees them, and
// the slice ends with the originals.
pub fn sort<T: Copy, E>(edit items: [T], before: fn(T, T) -> Bool fails E) fails E {
  claim is_permutation(items, old items)
  claim if succeeds and is_order(before) { is_stably_sorted(items, old items, before) }
  claim terminates

  tuning = Tuning.for_size(items.size)
  if items.size <= indexed.most_items {
    indexed.sort(edit items, tuning, before)
  } else {
    schedule.sort(Swapping<T> {}, edit items, tuning, before)
  }
}

// Does the same as `sort`, with the same comparisons, and is a little faster. It's for items that
// own and borrow nothing, such as numbers and records of them.
pub fn sort_plain<T: Plain, E>(edit items: [T], before: fn(T, T) -> Bool fails E) fails E {
  claim is_permutation(items, old items)
  claim if succeeds and is_order(before) { is_stably_sorted(items, old items, before) }
  claim terminates

  schedule.sort(Copying<T> {}, edit items, Tuning.for_size(items.size), before)
}

// Gives the same result as `sort`, but sorts up to `threads` parts at once, so it's the faster one
// for a large slice. `before` can't have effects or change what it captures, and the items can't
// hold borrows.
pub fn sort_parallel<T: Copy + Owned, E>(
  edit items: [T],
  before: pure fn(T, T) -> Bool fails E,
  threads: Size = usual_threads,
) fails E {
  claim is_permutation(items, old items)
  claim if succeeds and is_order(before) { is_stably_sorted(items, old items, before) }
  claim terminates

  tuning = Tuning.for_size(items.size)
  if tuning.parts(items.size, threads) <= 1 {
    sort(edit items, before)
  } else {
    sharing.sort(Swapping<T> {}, edit items, threads, tuning, before)
  }
}

// Does the same as `sort_parallel`, for items that own and borrow nothing, and is a little faster.
pub fn sort_plain_parallel<T: Plain, E>(
  edit items: [T],
  before: pure fn(T, T) -> Bool fails E,
  threads: Size = usual_threads,
) fails E {
  claim is_permutation(items, old items)
  claim if succeeds and is_order(before) { is_stably_sorted(items, old items, before) }
  claim terminates

  sharing.sort(Copying<T> {}, edit items, threads, Tuning.for_size(items.size), before)
}

// A package can't ask how many cores there are, but a program can pass `cores.count()`.
const usual_threads = 4

pub type Report = refreshing.Report
pub type Move = refreshing.Move
pub type Stretch = plan.Stretch
pub type OutsideTable = listing.OutsideTable

// Puts a table back in order, given the positions of the rows that have `changed` and of those that
// have `left`, and reports who moved, with each changed row's rank. Add newcomers at the end, and
// list them as changed. The lists may be in any order and have repeats, and a row that's in both
// has left.
//
// The rows that stay come first, as `sort` would order them. Those that left follow in their
// earlier order, and `before` never sees them. No row is copied.
//
// Careful: the unlisted rows have to be in order among themselves, and that isn't checked. If they
// aren't, or `before` contradicts itself, the rows that stay come in no particular order, but the
// report is still true, apart from its ranks. Each is still from 1 to its new position plus 1.
//
// It fails with the lowest listed position that's outside the table, or else passes on a failure of
// `before`. Either way, the table is as it was.
pub fn refresh<T, E>(
  edit items: [T],
  before: fn(T, T) -> Bool fails E,
  changed: [Int],
  left: [Int],
) -> Report fails OutsideTable | E {
  spec listed = changed + left

  claim is_permutation(items, old items)
  claim if fails { identical(items, old items) }
  claim if not are_below(listed, items.size) {
    fails OutsideTable { position } and is_lowest_outside(position, listed, items.size)
  }

  claim if succeeds { result.tracks(items, old items) and result.puts_last(left) }
  claim if succeeds {
    result.has_true_moves(changed, left) and result.has_true_stretches()
  }

  claim if succeeds { result.has_possible_ranks() }
  claim if succeeds and is_order(before) and is_promise_kept(old items, listed, before) {
    identical(items[..result.staying], simply_sorted(those_staying(old items, left), before))
  }

  claim if succeeds and is_order(before) and is_promise_kept(old items, listed, before) {
    result.has_true_ranks(old items, left, before)
  }

  claim terminates

  tidy = Listing.new(items.size, changed, left)
  proof refreshing.same_rows_stay(items, tidy.left, left)
  refreshing.refresh(edit items, tidy, before)
}
