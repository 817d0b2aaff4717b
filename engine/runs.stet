// Finds the runs that are already in a slice, and lengthens the short ones.
//
// A run is a stretch of items in which none comes before the one on its left.

import ./moves { Mover }

// Puts a run at the start of `items`, and returns its size. That's at least `min_size`, unless the
// items run out.
pub fn make_run<T, E>(
  mover: any Mover<T>,
  edit items: [T],
  min_size: Size,
  before: fn(T, T) -> Bool fails E,
) -> Size fails E {
  claim if succeeds { min(min_size, items.size) <= result <= items.size }

  found = find_run(edit items, before)
  wanted = min(min_size, items.size)
  if found >= wanted { return found }

  // Two items in a row that land side by side suggest that the rest are in order too, and that the
  // next one will land just after them. Shuffled input seldom gives that hint, so it costs little.
  var previous: Size? = none, guess: Size? = none
  for next in found..wanted {
    place = find_place(items[..next], items[next], guess, before)
    if place < next { mover.last_to_front(edit items[place..=next]) }
    guess = if previous == place - 1 { place + 1 } else { none }
    previous = place
  }

  wanted
}

// Returns the size of the run at the start of `items`, after reversing it if it descends.
fn find_run<T, E>(edit items: [T], before: fn(T, T) -> Bool fails E) -> Size fails E {
  if items.size < 2 { return items.size }

  var end = 2
  if before(items[1], items[0]) {
    // A tie ends a descending run, since reversing it would change the tied items' order.
    while end < items.size and before(items[end], items[end - 1]) { end += 1 }
    items[..end].reverse()
  } else {
    while end < items.size and not before(items[end], items[end - 1]) { end += 1 }
  }

  end
}

// Returns where an item belongs in a run, which is after any that it ties with. A right guess takes
// at most two comparisons.
inline fn find_place<T, E>(
  run: [T],
  item: T,
  guess: Size?,
  before: fn(T, T) -> Bool fails E,
) -> Size fails E {
  require if guess is some(place) { 1 <= place <= run.size }

  var low = 0, high = run.size
  if guess is some(place) {
    if before(item, run[place - 1]) {
      high = place - 1
    } else if place == run.size or before(item, run[place]) {
      return place
    } else {
      low = place + 1
    }
  }

  // partition_point would always take its worst case, which is 3% more comparisons in all for a
  // shuffled thousand.
  while low < high {
    middle = (low + high) / 2
    if before(item, run[middle]) { high = middle } else { low = middle + 1 }
  }

  low
}
