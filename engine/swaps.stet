// Moves stretches of items by swaps alone, so nothing is copied.
//
// Sliding a stretch across a gap rotates what's in the gap. A sort has only placeholders there, but
// a refresh has its listed rows, so the claims say where each of those goes too.

import ./cache

pub fn swap_all<T>(edit one: [T], edit other: [T]) {
  require one.size == other.size
  claim identical(one, old other) and identical(other, old one)

  for i in 0..one.size { swap(edit one[i], edit other[i]) }
}

// Which of `size` items is at k, once the first `count` have gone to the end.
pub spec fn rotated_from(k: Int, count: Int, size: Int) -> Int {
  if k + count < size { k + count } else { k + count - size }
}

// Moves the last `count` items down to the start. Each sends the gap's first item to its end.
pub fn swap_down<T>(edit items: [T], count: Size) {
  spec holes = items.size - count
  require count <= items.size
  claim identical(items[..count], (old items)[items.size - count..])
  claim every k in count..items.size {
    identical(items[k], (old items)[rotated_from(k - count, count % holes, holes)])
  }

  gap = items.size - count
  for i in 0..count {
    invariant every k in 0..i { identical(items[k], (old items)[k + gap]) }
    invariant every k in i..i + gap {
      identical(items[k], (old items)[rotated_from(k - i, i % gap, gap)])
    }

    invariant every k in i + gap..items.size { identical(items[k], (old items)[k]) }

    items.prefetch(i + gap + 256)
    items.swap(i, i + gap)
  }
}

// Moves the first `count` items up to the end. Each sends the gap's last item to its start.
pub fn swap_up<T>(edit items: [T], count: Size) {
  spec holes = items.size - count
  require count <= items.size
  claim identical(items[items.size - count..], (old items)[..count])
  claim every k in 0..holes {
    identical(items[k], (old items)[count + rotated_from(k, holes - count % holes, holes)])
  }

  gap = items.size - count
  for i in reverse 0..count {
    invariant every k in i + gap..items.size { identical(items[k], (old items)[k - gap]) }
    invariant every k in i..i + gap {
      identical(items[k], (old items)[count + rotated_from(k - i, gap - (count - i) % gap, gap)])
    }

    invariant every k in 0..i { identical(items[k], (old items)[k]) }

    // Swaps take long enough for the next block to be fetched meanwhile.
    cache.look_ahead(items, i, 8192)
    items.swap(i, i + gap)
  }
}
