// Finds the runs that are already in a slice, and lengthens the short ones.
//
// A run is a stretch of items in which none comes before the one on its left.

must only panic explicitly

import ./cache
import ./moves { Mover }

// Returns the size of the run at the end of `items`, after reversing it if it descends.
pub fn find<T, E>(edit items: [T], before: fn(T, T) -> Bool fails E) -> Size fails E {
  claim if succeeds { min(2, items.size) <= result <= items.size }
  claim is_permutation(items, old items)
  claim terminates

  if items.size < 2 { return items.size }

  var start = items.size - 2
  if before(items[start + 1], items[start]) {
    // A tie ends a descending run, since reversing it would change the tied items' order.
    while start > 0 and before(items[start], items[start - 1]) { start -= 1 }
    items[start..].reverse()
  } else {
    while start > 0 and not before(items[start], items[start - 1]) {
      if start > 2048 { cache.look_ahead(items, start, 1024) }
      start -= 1
    }
  }

  items.size - start
}

// Makes one run of `items`, whose last `found` are a run already, by inserting each of the others.
pub fn extend<T, E>(
  mover: any Mover<T>,
  edit items: [T],
  found: Size,
  before: fn(T, T) -> Bool fails E,
) fails E {
  require found <= items.size
  claim is_permutation(items, old items)
  claim terminates

  // Two items in a row that land side by side suggest that the rest are in order too, and that the
  // next one will land just before them. Shuffled input seldom gives that hint, so it costs little.
  var previous: Size? = none, guess: Size? = none
  for next in reverse 0..items.size - found {
    passed = find_place(items[next + 1..], items[next], guess, before)
    if passed > 0 { mover.first_to_back(edit items[next..=next + passed]) }
    guess = if previous == passed { passed } else { none }
    previous = passed
  }
}

// Returns where an item belongs in a run, which is before any that it ties with. A right guess
// takes at most two comparisons.
inline fn find_place<T, E>(
  run: [T],
  item: T,
  guess: Size?,
  before: fn(T, T) -> Bool fails E,
) -> Size fails E {
  require if guess is some(place) { place < run.size }

  var low = 0, high = run.size
  if guess is some(place) {
    if before(run[place], item) {
      low = place + 1
    } else if place == 0 or before(run[place - 1], item) {
      return place
    } else {
      high = place - 1
    }
  }

  // partition_point would always take its worst case, which is 3% more comparisons in all for a
  // shuffled thousand.
  while low < high {
    middle = (low + high) / 2
    if before(run[middle], item) { low = middle + 1 } else { high = middle }
  }

  low
}
