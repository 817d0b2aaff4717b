// Sorts a small slice without copying any item, so what the items own costs nothing.
//
// Scratch space for items would have to start out full of copies. So it's their indexes that are
// sorted, with just the same comparisons, and then each item is swapped into its place. T isn't
// Copy here, which has the compiler refuse any copy.

part proofs/indexed

import ./lanes { Index, picked }
import ./moves { Copying, Swapping }
import ./numbers { first_are_below, names_each_once }
import ./ranking { ends_in_run, is_order, is_ranked, simply_sorted }
import ./runs
import ./schedule
import ./tuning { Tuning }

// A larger slice is worth the copies, since reaching its items by their indexes would be slower.
// README.md promises this size to users.
pub const most_items = 16_384

// Sorting more indexes than a block holds could take a sweep, and so over 3 bytes for each item.
claim most_items <= lanes.capacity

// `sort_parallel` only comes here with a slice that's too small for two threads.
claim Tuning.for_size(most_items).parts(most_items, threads: 2) <= 1

pub fn sort<T, E>(edit items: [T], tuning: Tuning, before: fn(T, T) -> Bool fails E) fails E {
  require items.size <= most_items
  claim is_permutation(items, old items)
  claim if succeeds and is_order(before) { identical(items, simply_sorted(old items, before)) }
  claim terminates

  found = runs.start_sort(Swapping<T> {}, edit items, tuning.min_run, before) else return
  sort_by_index(edit items, found, tuning, before)
}

// The last `found` items are a run already.
fn sort_by_index<T, E>(
  edit items: [T],
  found: Size,
  tuning: Tuning,
  before: fn(T, T) -> Bool fails E,
) fails E {
  spec has_run = ends_in_run(old items, found, before)
  require found < items.size <= most_items
  claim is_permutation(items, old items)
  claim if succeeds and has_run { identical(items, simply_sorted(old items, before)) }
  claim terminates

  sources = sorted_indexes(items.size, found, tuning, (a, b) => comes_first(items, a, b, before))
  proof if has_run { ranked_is_sorted(sources, items, before) }
  gather(edit items, sources)
}

fn sorted_indexes<E>(
  size: Size,
  found: Size,
  tuning: Tuning,
  before: fn(Index, Index) -> Bool fails E,
) -> List<Index> fails E {
  require found < size <= most_items
  claim if succeeds { result.size == size and names_each_once(result, size) }
  claim if succeeds and ends_in_run(in_turn(size), found, before) {
    is_ranked(result, index => index, before)
  }

  claim terminates

  var indexes = List.filled_by(size, k => Index(k))
  proof if is_order(before) { ranking.sorting_ranks(indexes, index => index, before) }
  schedule.merge_runs(Copying<Index> {}, edit indexes, found, tuning, before)
  indexes
}

// It's only asked about the items' own indexes. The others are given an order too, since the
// claims of a sort are for a comparison that's consistent on every value of its type.
inline fn comes_first<T, E>(
  items: [T],
  a: Index,
  b: Index,
  before: fn(T, T) -> Bool fails E,
) -> Bool fails E {
  if a < items.size and b < items.size { before(items[a], items[b]) } else { a < b }
}

// Puts `items[sources[k]]` at k, for each k. Unlike `Order.apply`, it goes through the slice in
// order, which is quicker when most items only shift a little.
fn gather<T>(edit items: [T], take sources: List<Index>) {
  spec are_sound = names_each_once(old sources, items.size)
  require sources.size == items.size <= most_items
  claim is_permutation(items, old items)
  claim if are_sound { identical(items, picked(old items, old sources)) }
  claim terminates

  // Once a place is filled, its number in `sources` says where the item that was there has gone.
  // That's always further on, and each is followed once.
  for at in 0..items.size {
    invariant if are_sound { is_gathering(items, sources, old items, old sources, at) }

    spec was = (items, sources)
    var source = sources[at]
    if source != at {
      // This is really `while source < at`. Keep the count, which is how a release of a program
      // that says `must terminate` sees that it ends.
      for steps in 0..at {
        invariant if are_sound {
          source >= steps and led_to(sources, source, at) == led_to(sources, sources[at], at)
        }

        if source >= at { break }
        source = sources[source]
      }

      sources[at] = source
      items.swap(at, source)
    }

    proof if are_sound {
      one_more_is_gathered((items, sources), was, old items, old sources, at)
    }
  }
}
