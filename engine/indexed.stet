// Sorts a small slice without copying any item, so what the items own costs nothing.
//
// Scratch space for items would have to start out full of copies. So it's their indexes that are
// sorted, with just the same comparisons, and then each item is swapped into its place. T isn't
// Copy here, which has the compiler refuse any copy.

import ./lanes { Index, are_below, picked }
import ./moves { Copying, Swapping }
import ./order { name_each_once }
import ./ranking { ends_in_run, is_order, simply_sorted }
import ./runs
import ./schedule
import ./tuning { Tuning }

// The items of a larger slice would be too far from the cache to be reached by their indexes.
pub const most_items = 16_384

const in_turn: List<Index> = List.filled_by(most_items, k => Index(k))

pub fn sort<T, E>(edit items: [T], tuning: Tuning, before: fn(T, T) -> Bool fails E) fails E {
  require items.size <= most_items
  claim is_permutation(items, old items)
  claim if succeeds and is_order(before) { identical(items, simply_sorted(old items, before)) }
  claim terminates

  found = runs.find(edit items, before)
  proof ranking.run_stays(items, before)
  if found == items.size { return }

  if items.size <= tuning.min_run {
    runs.extend(Swapping<T> {}, edit items, found, before)
  } else {
    gather(edit items, sorted_indexes(items, found, tuning, before))
  }
}

// The last `found` items are a run already.
fn sorted_indexes<T, E>(
  items: [T],
  found: Size,
  tuning: Tuning,
  before: fn(T, T) -> Bool fails E,
) -> List<Index> fails E {
  require found < items.size <= most_items
  claim if succeeds {
    result.size == items.size and name_each_once(result, items.size)
  }

  claim if succeeds and ends_in_run(items, found, before) {
    identical(picked(items, result), simply_sorted(items, before))
  }

  claim terminates

  var indexes = copy in_turn[..items.size]
  schedule.merge_runs(Copying<Index> {}, edit indexes, found, tuning, (a, b) => {
    comes_first(items, a, b, before)
  })

  indexes
}

// It's only asked about the items' own indexes. The others are given an order too, since the
// claims of a sort are for a comparison that's consistent on every value of its type.
inline fn comes_first<T, E>(
  items: [T],
  a: Index,
  b: Index,
  before: fn(T, T) -> Bool fails E,
) -> Bool fails E {
  if a < items.size and b < items.size { before(items[a], items[b]) } else { a < b }
}

// Puts `items[sources[k]]` at k, for each k. Unlike `Order.apply`, it goes through the slice in
// order, which is quicker when most items only shift a little.
fn gather<T>(edit items: [T], take sources: List<Index>) {
  proved require sources.size == items.size, name_each_once(sources, items.size)
  claim is_permutation(items, old items)
  claim identical(items, picked(old items, old sources))
  claim terminates

  // Once a place is filled, its number in `sources` says where the item that was there has gone.
  // That's always further on, and each is followed once.
  for at in 0..items.size {
    var source = sources[at]
    if source == at { continue }
    for _ in 0..at {
      if source >= at { break }
      source = sources[source]
    }

    sources[at] = source
    items.swap(at, source)
  }
}
