// Searches that start at one end and take ever longer strides, so that a stretch of k items is
// measured in about 2 log2(k) tests.
//
// `wins` is meant to hold for a stretch at that end and for nothing else. If it doesn't, the count
// is still within the slice, which is all that a merge needs in order to keep every item.

// Counts the items at the start of the slice that win.
pub fn from_start<T, E>(items: [T], wins: fn(T) -> Bool fails E) -> Size fails E {
  claim if succeeds { result <= items.size }
  claim if succeeds and result > 0 { wins(items[result - 1]) }
  claim if succeeds and result < items.size { not wins(items[result]) }

  count_wins(items.size, steps => wins(items[steps]))
}

// Counts the items at the end of the slice that win.
pub fn from_end<T, E>(items: [T], wins: fn(T) -> Bool fails E) -> Size fails E {
  claim if succeeds { result <= items.size }
  claim if succeeds and result > 0 { wins(items[items.size - result]) }
  claim if succeeds and result < items.size { not wins(items[items.size - 1 - result]) }

  count_wins(items.size, steps => wins(items[items.size - 1 - steps]))
}

// Returns how many of the first `count` items of a merge of two runs come from the left one.
pub inline fn split<T, E>(
  left: [T],
  right: [T],
  count: Size,
  before: fn(T, T) -> Bool fails E,
) -> Size fails E {
  require count <= left.size + right.size
  claim if succeeds { count - right.size <= result <= min(count, left.size) }
  claim if succeeds and result > max(count - right.size, 0) {
    not before(right[count - result], left[result - 1])
  }

  claim if succeeds and result < min(count, left.size) {
    before(right[count - result - 1], left[result])
  }

  var low = max(count - right.size, 0), high = min(count, left.size)
  while low < high {
    invariant max(count - right.size, 0) <= low <= high <= min(count, left.size)
    invariant high == min(count, left.size) or before(right[count - high - 1], left[high])

    middle = (low + high) / 2
    if before(right[count - middle - 1], left[middle]) { high = middle } else { low = middle + 1 }
  }

  low
}

// Counts the numbers from 0 up that win, of those below `size`.
pub inline fn count_wins<E>(size: Size, wins: fn(Int) -> Bool fails E) -> Size fails E {
  // Everything below `low` wins, and nothing from `high` on does.
  var low = 0, probe = 0
  while probe < size and wins(probe) {
    low = probe + 1
    probe = 2 * probe + 1
  }

  var high = min(probe, size)
  while low < high {
    invariant 0 <= low <= high <= size and (high == size or not wins(high))

    middle = low + (high - low) / 2
    if wins(middle) { low = middle + 1 } else { high = middle }
  }

  low
}
