// Merges two runs that lie side by side.
//
// The shorter run is moved aside into scratch space, which leaves a gap of its size in the slice.
// Each move fills one end of the gap, so the gap is always as large as what's left aside. That
// doesn't depend on what the comparison says, so however a merge ends, putting the rest in the gap
// leaves the slice with every item, once.

import ./gallop

// What one sort keeps from each merge to the next.
pub type Merger<T> { scratch: List<T>, capacity: Size, pace: Pace }

// Nothing is allocated until a merge needs it.
pub fn Merger.new(total: Size, min_gallop: Streak) -> Merger<T> {
  Merger { scratch: [], capacity: total / 2, pace: Pace { min_gallop, streak: min_gallop } }
}

pub type Streak = Int where it >= 1

// A merge starts to gallop once one side has won `streak` times in a row, and goes on while that
// finds stretches of at least `min_gallop` items.
type Pace { min_gallop: Streak, streak: Streak }

// Says whether galloping is worth another round, given the stretches that the two sides just won.
// It starts sooner where it has been paying and later where it hasn't, so that shuffled input
// hardly ever tries it.
fn Pace.keeps_galloping(edit self, one_side: Size, other_side: Size) -> Bool {
  has_paid = max(one_side, other_side) >= @min_gallop
  @streak = if has_paid { max(@streak - 1, 1) } else { @streak + 1 }
  has_paid
}

// Merges the runs `items[..middle]` and `items[middle..]`. On a tie, the left one's item is first.
pub fn Merger.merge<T: Copy, E>(
  edit self,
  edit items: [T],
  middle: Size,
  before: fn(T, T) -> Bool fails E,
) fails E {
  require 0 < middle < items.size

  // The items at each end that are already in place are neither moved nor set aside.
  start = gallop.from_start(items[..middle], item => not before(items[middle], item))
  if start == middle { return }
  end = items.size - gallop.from_end(items[middle..], item => not before(item, items[middle - 1]))

  if middle - start <= end - middle {
    @set_aside(edit items[start..middle])
    merge_forward(edit items[start..end], edit @scratch[..middle - start], edit @pace, before)
  } else {
    @set_aside(edit items[middle..end])
    merge_backward(edit items[start..end], edit @scratch[..end - middle], edit @pace, before)
  }
}

// Moves a run to the start of the scratch space. A slice can't have holes, so the run is exchanged
// for placeholders, which are copies that are made once and never compared.
fn Merger.set_aside<T: Copy>(edit self, edit run: [T]) {
  require run.size <= @capacity

  if @scratch.size < run.size {
    // Reserving it all at once means that growing never needs an old block and a new one together.
    @scratch.reserve_exact(@capacity - @scratch.size)
    @scratch.extend(run[@scratch.size..])
  }

  move_all(edit @scratch[..run.size], edit run)
}

// The left run is in `aside`, and its gap is at the start of `items`.
fn merge_forward<T, E>(
  edit items: [T],
  edit aside: [T],
  edit pace: Pace,
  before: fn(T, T) -> Bool fails E,
) fails E {
  require aside.size <= items.size

  // What's left is `aside[left..]` and `items[right..]`, and the gap is `items[out..right]`.
  var left = 0, right = aside.size, out = 0
  {
    while left < aside.size and right < items.size {
      var left_wins = 0, right_wins = 0
      while left < aside.size and right < items.size and left_wins + right_wins < pace.streak {
        if before(items[right], aside[left]) {
          items.swap(out, right)
          right += 1
          (left_wins, right_wins) = (0, right_wins + 1)
        } else {
          swap(edit items[out], edit aside[left])
          left += 1
          (left_wins, right_wins) = (left_wins + 1, 0)
        }

        out += 1
      }

      // The item that ends one side's stretch comes next, so it needs no comparison of its own.
      while left < aside.size and right < items.size {
        lefts = gallop.from_start(aside[left..], item => not before(items[right], item))
        move_all(edit items[out..out + lefts], edit aside[left..left + lefts])
        (left, out) = (left + lefts, out + lefts)
        if left == aside.size { break }

        rights = 1 + gallop.from_start(items[right + 1..], item => before(item, aside[left]))
        slide_down(edit items[out..right + rights], rights)
        (right, out) = (right + rights, out + rights)

        swap(edit items[out], edit aside[left])
        (left, out) = (left + 1, out + 1)
        if not pace.keeps_galloping(lefts, rights) { break }
      }
    }
  } catch failure {
    move_all(edit items[out..right], edit aside[left..])
    fail failure
  }

  move_all(edit items[out..right], edit aside[left..])
}

// The mirror image of `merge_forward`. The right run is in `aside`, and its gap is at the end.
fn merge_backward<T, E>(
  edit items: [T],
  edit aside: [T],
  edit pace: Pace,
  before: fn(T, T) -> Bool fails E,
) fails E {
  require aside.size <= items.size

  // What's left is `items[..left]` and `aside[..right]`, and the gap is `items[left..out]`.
  var left = items.size - aside.size, right = aside.size, out = items.size
  {
    while left > 0 and right > 0 {
      var left_wins = 0, right_wins = 0
      while left > 0 and right > 0 and left_wins + right_wins < pace.streak {
        if before(aside[right - 1], items[left - 1]) {
          items.swap(out - 1, left - 1)
          left -= 1
          (left_wins, right_wins) = (left_wins + 1, 0)
        } else {
          swap(edit items[out - 1], edit aside[right - 1])
          right -= 1
          (left_wins, right_wins) = (0, right_wins + 1)
        }

        out -= 1
      }

      while left > 0 and right > 0 {
        rights = gallop.from_end(aside[..right], item => not before(item, items[left - 1]))
        move_all(edit items[out - rights..out], edit aside[right - rights..right])
        (right, out) = (right - rights, out - rights)
        if right == 0 { break }

        lefts = 1 + gallop.from_end(items[..left - 1], item => before(aside[right - 1], item))
        slide_up(edit items[left - lefts..out], lefts)
        (left, out) = (left - lefts, out - lefts)

        swap(edit items[out - 1], edit aside[right - 1])
        (right, out) = (right - 1, out - 1)
        if not pace.keeps_galloping(rights, lefts) { break }
      }
    }
  } catch failure {
    move_all(edit items[left..out], edit aside[..right])
    fail failure
  }

  move_all(edit items[left..out], edit aside[..right])
}

fn move_all<T>(edit to: [T], edit from: [T]) {
  require to.size == from.size

  for i in 0..to.size { swap(edit to[i], edit from[i]) }
}

// Moves the last `count` items down to the start, across a gap.
fn slide_down<T>(edit items: [T], count: Size) {
  require count <= items.size

  gap = items.size - count
  for i in 0..count { items.swap(i, i + gap) }
}

// Moves the first `count` items up to the end, across a gap.
fn slide_up<T>(edit items: [T], count: Size) {
  require count <= items.size

  gap = items.size - count
  for i in reverse 0..count { items.swap(i, i + gap) }
}
