// Merges two runs that lie side by side.
//
// The shorter run is moved aside into scratch space, which leaves a gap of its size in the slice.
// Each move fills one end of the gap, so the gap is always as large as what's left aside. That
// doesn't depend on what the comparison says, so however a merge ends, putting the rest in the gap
// leaves the slice with every item, once.
//
// If both runs are too long for the scratch space, the merge is first divided into smaller ones.

import ./gallop
import ./moves { Mover }
import ./pair { Pair }

// What one sort keeps from each merge to the next.
pub type Merger<T> { pub scratch: List<T>, pub readonly capacity: Size, pace: Pace }

// Nothing is allocated until a merge needs it.
pub fn Merger.new(capacity: Size, min_gallop: Streak) -> Merger<T> {
  Merger { scratch: [], capacity, pace: Pace { min_gallop, streak: min_gallop } }
}

pub type Streak = Int where it >= 1

// A merge starts to gallop once one side has won `streak` times in a row, and goes on while that
// finds stretches of at least `min_gallop` items.
type Pace { min_gallop: Streak, streak: Streak }

// Says whether galloping is worth another round, given the stretches that the two sides just won.
// It starts sooner where it has been paying and later where it hasn't, so that shuffled input
// hardly ever tries it.
fn Pace.keeps_galloping(edit self, one_side: Size, other_side: Size) -> Bool {
  has_paid = max(one_side, other_side) >= @min_gallop
  @streak = if has_paid { max(@streak - 1, 1) } else { @streak + 1 }
  has_paid
}

// Merges the runs `items[..middle]` and `items[middle..]`. On a tie, the left one's item is first.
pub fn Merger.merge<T: Copy, E>(
  edit self,
  mover: any Mover<T>,
  edit items: [T],
  middle: Size,
  before: fn(T, T) -> Bool fails E,
) fails E {
  require middle <= items.size
  decreases items.size

  var pair = Pair { start: 0, middle, end: items.size }.overlap(items, before)
  while pair.shorter() > @capacity {
    (left, right) = pair.halves(items, before)
    moves.swap_all(edit items[left.middle..pair.middle], edit items[pair.middle..right.middle])

    // Only the smaller half is merged by recursion, which keeps that shallow.
    (small, large) = if left.size() <= right.size() { (left, right) } else { (right, left) }
    @merge(mover, edit items[small.start..small.end], small.middle - small.start, before)
    pair = large.overlap(items, before)
  }

  if pair.shorter() > 0 { @merge_at_once(mover, edit items, pair, before) }
}

fn Merger.merge_at_once<T: Copy, E>(
  edit self,
  mover: any Mover<T>,
  edit items: [T],
  pair: Pair,
  before: fn(T, T) -> Bool fails E,
) fails E {
  Pair { start, middle, end } = pair
  if middle - start <= end - middle {
    @set_aside(mover, edit items[start..middle])
    merge_forward(
      mover,
      edit items[start..end],
      edit @scratch[..middle - start],
      edit @pace,
      before,
    )
  } else {
    @set_aside(mover, edit items[middle..end])
    merge_backward(mover, edit items[start..end], edit @scratch[..end - middle], edit @pace, before)
  }
}

fn Merger.set_aside<T: Copy>(edit self, mover: any Mover<T>, edit run: [T]) {
  @make_room(run)
  mover.move_all(edit @scratch[..run.size], edit run)
}

// Makes the scratch space at least as long as `like`, with copies of its items as placeholders.
pub fn Merger.make_room<T: Copy>(edit self, like: [T]) {
  from like
  require like.size <= @capacity
  claim @scratch.size >= like.size

  if @scratch.size >= like.size { return }

  // Reserving it all at once means that growing never needs an old block and a new one together.
  @scratch.reserve_exact(@capacity - @scratch.size)

  // `extend` would first copy items that own memory to a second list.
  for item in like[@scratch.size..] { @scratch.push(item) }
}

// The left run is in `aside`, and its gap is at the start of `items`.
fn merge_forward<T, E>(
  mover: any Mover<T>,
  edit items: [T],
  edit aside: [T],
  edit pace: Pace,
  before: fn(T, T) -> Bool fails E,
) fails E {
  require aside.size <= items.size

  // What's left is `aside[left..]` and `items[right..]`, and the gap is `items[out..right]`.
  var left = 0, right = aside.size, out = 0
  {
    while left < aside.size and right < items.size {
      // One item at a time, by arithmetic and not branches, since the winner can't be predicted.
      var left_wins = 0, right_wins = 0
      while left < aside.size and right < items.size and left_wins + right_wins < pace.streak {
        right_won = before(items[right], aside[left])
        mover.move_either(edit items, out, right, edit aside[left], right_won)
        left_wins = (left_wins + 1) * Int(not right_won)
        right_wins = (right_wins + 1) * Int(right_won)
        left += Int(not right_won)
        right += Int(right_won)
        out += 1
      }

      // A stretch at a time. The item that ends one comes next, with no comparison of its own.
      while left < aside.size and right < items.size {
        lefts = gallop.from_start(aside[left..], item => not before(items[right], item))
        mover.move_all(edit items[out..out + lefts], edit aside[left..left + lefts])
        (left, out) = (left + lefts, out + lefts)
        if left == aside.size { break }

        rights = 1 + gallop.from_start(items[right + 1..], item => before(item, aside[left]))
        mover.slide_down(edit items[out..right + rights], rights)
        (right, out) = (right + rights, out + rights)

        mover.move(edit items[out], edit aside[left])
        (left, out) = (left + 1, out + 1)
        if not pace.keeps_galloping(lefts, rights) { break }
      }
    }
  } catch failure {
    mover.move_all(edit items[out..right], edit aside[left..])
    fail failure
  }

  mover.move_all(edit items[out..right], edit aside[left..])
}

// The mirror image of `merge_forward`. The right run is in `aside`, and its gap is at the end.
fn merge_backward<T, E>(
  mover: any Mover<T>,
  edit items: [T],
  edit aside: [T],
  edit pace: Pace,
  before: fn(T, T) -> Bool fails E,
) fails E {
  require aside.size <= items.size

  // What's left is `items[..left]` and `aside[..right]`, and the gap is `items[left..out]`.
  var left = items.size - aside.size, right = aside.size, out = items.size
  {
    while left > 0 and right > 0 {
      var left_wins = 0, right_wins = 0
      while left > 0 and right > 0 and left_wins + right_wins < pace.streak {
        left_won = before(aside[right - 1], items[left - 1])
        mover.move_either(edit items, out - 1, left - 1, edit aside[right - 1], left_won)
        left_wins = (left_wins + 1) * Int(left_won)
        right_wins = (right_wins + 1) * Int(not left_won)
        left -= Int(left_won)
        right -= Int(not left_won)
        out -= 1
      }

      while left > 0 and right > 0 {
        rights = gallop.from_end(aside[..right], item => not before(item, items[left - 1]))
        mover.move_all(edit items[out - rights..out], edit aside[right - rights..right])
        (right, out) = (right - rights, out - rights)
        if right == 0 { break }

        lefts = 1 + gallop.from_end(items[..left - 1], item => before(aside[right - 1], item))
        mover.slide_up(edit items[left - lefts..out], lefts)
        (left, out) = (left - lefts, out - lefts)

        mover.move(edit items[out - 1], edit aside[right - 1])
        (right, out) = (right - 1, out - 1)
        if not pace.keeps_galloping(rights, lefts) { break }
      }
    }
  } catch failure {
    mover.move_all(edit items[left..out], edit aside[..right])
    fail failure
  }

  mover.move_all(edit items[left..out], edit aside[..right])
}
