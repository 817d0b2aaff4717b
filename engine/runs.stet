// Finds the runs that are already in a slice, and lengthens the short ones.
//
// A run is a stretch of items in which none comes before the one on its left.

part proofs/runs

import ./cache
import ./keeping
import ./moves { Mover }
import ./ranking { ends_in_run, is_order, is_run, simply_sorted, sorts_alike }

// Every sort starts here. Returns the size of the run at the end of `items`, or none if they're now
// all in order, as up to `min_run` of them always are.
pub inline fn start_sort<T, E>(
  mover: any Mover<T>,
  edit items: [T],
  min_run: Size,
  before: fn(T, T) -> Bool fails E,
) -> Size? fails E {
  claim if succeeds and result is some(found) { found < items.size }
  claim is_permutation(items, old items)
  claim if succeeds and is_order(before) and result is some(found) {
    ends_in_run(items, found, before) and sorts_alike(items, old items, before)
  }

  claim if succeeds and is_order(before) and result is none {
    identical(items, simply_sorted(old items, before))
  }

  claim terminates

  found = find(edit items, before)
  proof ranking.run_stays(items, before)
  if found == items.size { return none }
  if items.size > min_run { return found }

  extend(mover, edit items, found, before)
  none
}

// Returns the size of the run at the end of `items`, after reversing it if it descends.
pub fn find<T, E>(edit items: [T], before: fn(T, T) -> Bool fails E) -> Size fails E {
  claim if succeeds { min(2, items.size) <= result <= items.size }
  claim is_permutation(items, old items)
  claim if succeeds and is_order(before) {
    ends_in_run(items, result, before) and sorts_alike(items, old items, before)
  }

  claim terminates

  if items.size < 2 { return items.size }

  var start = items.size - 2
  if before(items[start + 1], items[start]) {
    // A tie ends a descending run, since reversing it would change the tied items' order.
    while start > 0 and before(items[start], items[start - 1]) {
      invariant every k in start + 1..items.size { before(items[k], items[k - 1]) }

      start -= 1
    }

    items[start..].reverse()
    proof if is_order(before) {
      reversing_sorts((old items)[start..], items[start..], before)
    }

    proof ranking.sorted_within(items, old items, start, items.size, before)
  } else {
    while start > 0 and not before(items[start], items[start - 1]) {
      invariant every k in start + 1..items.size { not before(items[k], items[k - 1]) }

      if start > 2048 { cache.look_ahead(items, start, 1024) }
      start -= 1
    }

    proof if is_order(before) {
      ranking.neighbors_make_a_run(items, start, items.size, before)
    }
  }

  items.size - start
}

// Makes one run of `items`, whose last `found` are a run already, by inserting each of the others.
pub fn extend<T, E>(
  mover: any Mover<T>,
  edit items: [T],
  found: Size,
  before: fn(T, T) -> Bool fails E,
) fails E {
  spec has_run = ends_in_run(old items, found, before)
  require found <= items.size
  claim is_permutation(items, old items)
  claim if succeeds and has_run { identical(items, simply_sorted(old items, before)) }
  claim terminates

  // Two items in a row that land side by side suggest that the rest are in order too, and that the
  // next one will land just before them. Shuffled input seldom gives that hint, so it costs little.
  var previous: Size? = none, guess: Size? = none
  for next in reverse 0..items.size - found {
    invariant is_permutation(items, old items)
    invariant if has_run {
      is_run(items, next, items.size, before) and sorts_alike(items, old items, before)
    }

    spec was = items
    passed = find_place(items[next + 1..], items[next], guess, before)
    if passed > 0 { mover.first_to_back(edit items[next..=next + passed]) }
    proof if has_run { inserting_sorts(items, was, next, passed, before) }
    guess = if previous == passed { passed } else { none }
    previous = passed
  }

  proof ranking.run_stays(items, before)
}

// Returns where an item belongs in a run, which is before any that it ties with. A right guess
// takes at most two comparisons.
inline fn find_place<T, E>(
  run: [T],
  item: T,
  guess: Size?,
  before: fn(T, T) -> Bool fails E,
) -> Size fails E {
  require if guess is some(place) { place < run.size }
  claim if succeeds { result <= run.size }
  claim if succeeds and result > 0 { before(run[result - 1], item) }
  claim if succeeds and result < run.size { not before(run[result], item) }

  var low = 0, high = run.size
  if guess is some(place) {
    if before(run[place], item) {
      low = place + 1
    } else if place == 0 or before(run[place - 1], item) {
      return place
    } else {
      high = place - 1
    }
  }

  // partition_point would always take its worst case, which is 3% more comparisons in all for a
  // shuffled thousand.
  while low < high {
    middle = (low + high) / 2
    if before(run[middle], item) { low = middle + 1 } else { high = middle }
  }

  low
}
