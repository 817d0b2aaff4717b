// Merges two runs that lie side by side.
//
// The shorter run is moved aside into scratch space, which leaves a gap of its size in the slice.
// Each move fills one end of the gap, so the gap is always as large as what's left aside. That
// doesn't depend on what the comparison says, so however a merge ends, putting the rest in the gap
// leaves the slice with every item, once.

// What one sort keeps from each merge to the next.
pub type Merger<T> { scratch: List<T>, capacity: Size }

// Nothing is allocated until a merge needs it.
pub fn Merger.new(total: Size) -> Merger<T> { Merger { scratch: [], capacity: total / 2 } }

// Merges the runs `items[..middle]` and `items[middle..]`. On a tie, the left one's item is first.
pub fn Merger.merge<T: Copy, E>(
  edit self,
  edit items: [T],
  middle: Size,
  before: fn(T, T) -> Bool fails E,
) fails E {
  require middle <= items.size

  if middle <= items.size - middle {
    @set_aside(edit items[..middle])
    merge_forward(edit items, edit @scratch[..middle], before)
  } else {
    @set_aside(edit items[middle..])
    merge_backward(edit items, edit @scratch[..items.size - middle], before)
  }
}

// Moves a run to the start of the scratch space. A slice can't have holes, so the run is exchanged
// for placeholders, which are copies that are made once and never compared.
fn Merger.set_aside<T: Copy>(edit self, edit run: [T]) {
  require run.size <= @capacity

  if @scratch.size < run.size {
    // Reserving it all at once means that growing never needs an old block and a new one together.
    @scratch.reserve_exact(@capacity - @scratch.size)
    @scratch.extend(run[@scratch.size..])
  }

  move_all(edit @scratch[..run.size], edit run)
}

// The left run is in `aside`, and its gap is at the start of `items`.
fn merge_forward<T, E>(edit items: [T], edit aside: [T], before: fn(T, T) -> Bool fails E) fails E {
  require aside.size <= items.size

  // What's left is `aside[left..]` and `items[right..]`, and the gap is `items[out..right]`.
  var left = 0, right = aside.size, out = 0
  {
    while left < aside.size and right < items.size {
      if before(items[right], aside[left]) {
        items.swap(out, right)
        right += 1
      } else {
        swap(edit items[out], edit aside[left])
        left += 1
      }

      out += 1
    }
  } catch failure {
    move_all(edit items[out..right], edit aside[left..])
    fail failure
  }

  move_all(edit items[out..right], edit aside[left..])
}

// The right run is in `aside`, and its gap is at the end of `items`.
fn merge_backward<T, E>(edit items: [T], edit aside: [T], before: fn(T, T) -> Bool fails E)
    fails E {
  require aside.size <= items.size

  // What's left is `items[..left]` and `aside[..right]`, and the gap is `items[left..out]`.
  var left = items.size - aside.size, right = aside.size, out = items.size
  {
    while left > 0 and right > 0 {
      if before(aside[right - 1], items[left - 1]) {
        items.swap(out - 1, left - 1)
        left -= 1
      } else {
        swap(edit items[out - 1], edit aside[right - 1])
        right -= 1
      }

      out -= 1
    }
  } catch failure {
    move_all(edit items[left..out], edit aside[..right])
    fail failure
  }

  move_all(edit items[left..out], edit aside[..right])
}

fn move_all<T>(edit to: [T], edit from: [T]) {
  require to.size == from.size

  for i in 0..to.size { swap(edit to[i], edit from[i]) }
}
