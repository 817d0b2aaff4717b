// Finds the runs that are already in a slice, and lengthens the short ones.
//
// A run is a stretch of items in which none comes before the one on its left.

import ./moves { Mover }

// Puts a run at the start of `items`, and returns its size. That's at least `min_size`, unless the
// items run out.
pub fn make_run<T, E>(
  mover: any Mover<T>,
  edit items: [T],
  min_size: Size,
  before: fn(T, T) -> Bool fails E,
) -> Size fails E {
  found = find_run(edit items, before)
  wanted = min(min_size, items.size)
  if found >= wanted { return found }

  for last in found..wanted { insert_last(mover, edit items[..=last], before) }
  wanted
}

// Returns the size of the run at the start of `items`, after reversing it if it descends.
fn find_run<T, E>(edit items: [T], before: fn(T, T) -> Bool fails E) -> Size fails E {
  if items.size < 2 { return items.size }

  var end = 2
  if before(items[1], items[0]) {
    // A tie ends a descending run, since reversing it would change the tied items' order.
    while end < items.size and before(items[end], items[end - 1]) { end += 1 }
    items[..end].reverse()
  } else {
    while end < items.size and not before(items[end], items[end - 1]) { end += 1 }
  }

  end
}

// Moves the last item to its place in the run on its left, after any that it ties with.
fn insert_last<T, E>(mover: any Mover<T>, edit items: [T], before: fn(T, T) -> Bool fails E)
    fails E {
  require items.size >= 1

  last = items.size - 1
  var low = 0, high = last
  while low < high {
    middle = (low + high) / 2
    if before(items[last], items[middle]) { high = middle } else { low = middle + 1 }
  }

  mover.last_to_front(edit items[low..])
}
