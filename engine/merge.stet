// Merges two runs that lie side by side.
//
// The shorter run is moved aside into scratch space, which leaves a gap of its size in the slice.
// Each move fills one end of the gap, so the gap is always as large as what's left aside. That
// doesn't depend on what the comparison says, so however a merge ends, putting the rest in the gap
// leaves the slice with every item, once.
//
// If both runs are too long for the scratch space, the merge is first divided into smaller ones.

part proofs/merge

import ./gallop
import ./keeping { Cut, cut, fills, is_copy, is_same }
import ./moves { Mover }
import ./pair as pairs { Pair }
import ./ranking { are_runs, simply_sorted, yields }

// What one sort keeps from each merge to the next.
pub type Merger<T> { pub scratch: List<T>, pub readonly capacity: Size, pace: Pace }
  where scratch.size <= capacity

// Nothing is allocated until a merge needs it.
pub fn Merger.new(capacity: Size, min_gallop: Streak) -> Merger<T> {
  Merger { scratch: [], capacity, pace: Pace { min_gallop, streak: min_gallop } }
}

pub type Streak = Int where it >= 1

// How many wins in a row first make a merge gallop.
pub const usual_min_gallop = 7

// A merge starts to gallop once one side has won `streak` times in a row, and goes on while that
// finds stretches of at least `min_gallop` items.
type Pace { min_gallop: Streak, streak: Streak }

// Says whether galloping is worth another round, given the stretches that the two sides just won.
// It starts sooner where it has been paying and later where it hasn't, so that shuffled input
// hardly ever tries it.
fn Pace.keeps_galloping(edit self, one_side: Size, other_side: Size) -> Bool {
  has_paid = max(one_side, other_side) >= @min_gallop
  @streak = if has_paid { max(@streak - 1, 1) } else { @streak.saturating_add(1) }
  has_paid
}

// Merges the runs `items[..middle]` and `items[middle..]`. On a tie, the left one's item is first.
pub fn Merger.merge<T: Copy, E>(
  edit self,
  mover: any Mover<T>,
  edit items: [T],
  middle: Size,
  before: fn(T, T) -> Bool fails E,
) fails E {
  spec goal = simply_sorted(old items, before)
  spec has_runs = are_runs(old items, middle, before)
  require middle <= items.size
  claim is_permutation(items, old items)
  claim if succeeds and has_runs { identical(items, goal) }
  claim terminates
  decreases items.size

  whole = Pair { start: 0, middle, end: items.size }
  var pair = whole.overlap(items, before)
  proof pairs.all_awaits(whole, items, before)
  proof pairs.narrowed(whole, pair, items, goal, before)
  while pair.shorter() > @capacity {
    invariant pair.end <= items.size and is_permutation(items, old items)
    invariant if has_runs { pair.is_all_that_awaits(items, goal, before) }
    decreases pair.size()

    (left, right) = pair.halves(items, before)
    spec uncrossed = items
    pair.cross(edit items, pair.middle - left.middle)
    proof pairs.halved(pair, left, right, items, uncrossed, goal, before)

    // Only the smaller half is merged by recursion, which keeps that shallow.
    (small, large) = if left.size() <= right.size() { (left, right) } else { (right, left) }
    spec unmerged = items
    @merge(mover, edit items[small.start..small.end], small.middle - small.start, before)
    proof pairs.merged(small, items, unmerged, goal, before)
    proof pairs.still_awaits(large, items, unmerged, goal, before)
    pair = large.overlap(items, before)
    proof pairs.narrowed(large, pair, items, goal, before)
  }

  spec unmerged = items
  @merge_at_once(mover, edit items[pair.start..pair.end], pair.middle - pair.start, before)
  proof pairs.merged(pair, items, unmerged, goal, before)
}

fn Merger.merge_at_once<T: Copy, E>(
  edit self,
  mover: any Mover<T>,
  edit items: [T],
  middle: Size,
  before: fn(T, T) -> Bool fails E,
) fails E {
  require middle <= items.size, min(middle, items.size - middle) <= @capacity
  claim is_permutation(items, old items)
  claim if succeeds and are_runs(old items, middle, before) {
    identical(items, simply_sorted(old items, before))
  }

  claim terminates

  if middle == 0 or middle == items.size {
    proof ranking.run_stays(items, before)
  } else if middle <= items.size - middle {
    @set_aside(mover, edit items[..middle])
    prove identical(@scratch[..middle] + items[middle..], old items)
    merge_forward(mover, edit items, edit @scratch[..middle], edit @pace, before)
  } else {
    @set_aside(mover, edit items[middle..])
    prove identical(items[..middle] + @scratch[..items.size - middle], old items)
    merge_backward(mover, edit items, edit @scratch[..items.size - middle], edit @pace, before)
  }
}

fn Merger.set_aside<T: Copy>(edit self, mover: any Mover<T>, edit run: [T]) {
  require run.size <= @capacity
  claim @scratch.size >= run.size and identical(@scratch[..run.size], old run)

  @make_room(run)
  mover.move_all(edit @scratch[..run.size], edit run)
}

// Makes the scratch space at least as long as `like`, with copies of its items as placeholders.
pub fn Merger.make_room<T: Copy>(edit self, like: [T]) {
  from like
  require like.size <= @capacity
  claim @scratch.size >= like.size

  if @scratch.size >= like.size { return }

  // Reserving it all at once means that growing never needs an old block and a new one together.
  @scratch.reserve_exact(@capacity - @scratch.size)

  // `extend` would first copy items that own memory to a second list.
  while @scratch.size < like.size { @scratch.push(like[@scratch.size]) }
}

// The left run is in `aside`, and its gap is at the start of `items`.
fn merge_forward<T, E>(
  mover: any Mover<T>,
  edit items: [T],
  edit aside: [T],
  edit pace: Pace,
  before: fn(T, T) -> Bool fails E,
) fails E {
  spec a = old aside
  spec b = (old items)[aside.size..]
  require aside.size <= items.size
  claim is_permutation(items, a + b)
  claim if succeeds and are_runs(a + b, a.size, before) {
    identical(items, simply_sorted(a + b, before))
  }

  claim terminates

  // What's left is `aside[left..]` and `items[right..]`, and the gap is `items[out..right]`.
  var left = 0, right = aside.size, out = 0
  proof starts_forward(items, aside)
  proof starts_right(items, a, b, before)
  {
    while left < aside.size and right < items.size {
      invariant out == left + right - aside.size
      invariant is_going_forward(items, aside, cut(left, out - left), a, b)
      invariant is_right_forward(items, cut(left, out - left), a, b, before)
      decreases items.size - out

      // One item at a time, by arithmetic and not branches, since the winner can't be predicted.
      var left_wins = 0, right_wins = 0
      while left < aside.size and right < items.size and left_wins + right_wins < pace.streak {
        invariant out == left + right - aside.size
        invariant is_going_forward(items, aside, cut(left, out - left), a, b)
        invariant is_right_forward(items, cut(left, out - left), a, b, before)

        spec was = (items, aside, cut(left, out - left))
        right_won = before(items[right], aside[left])
        mover.move_either(edit items, out, right, edit aside[left], right_won)
        left_wins = (left_wins + 1) * Int(not right_won)
        right_wins = (right_wins + 1) * Int(right_won)
        left += Int(not right_won)
        right += Int(right_won)
        out += 1
        proof steps_forward(items, aside, cut(left, out - left), was, a, b)
        proof wins_forward(items, cut(left, out - left), was, a, b, before)
      }

      // A stretch at a time. The item that ends one comes next, with no comparison of its own.
      while left < aside.size and right < items.size {
        invariant out == left + right - aside.size
        invariant is_going_forward(items, aside, cut(left, out - left), a, b)
        invariant is_right_forward(items, cut(left, out - left), a, b, before)

        spec var was = (items, aside, cut(left, out - left))
        lefts = gallop.from_start(aside[left..], item => not before(items[right], item))
        mover.move_all(edit items[out..out + lefts], edit aside[left..left + lefts])
        (left, out) = (left + lefts, out + lefts)
        proof steps_forward(items, aside, cut(left, out - left), was, a, b)
        proof wins_forward(items, cut(left, out - left), was, a, b, before)
        if left == aside.size { break }

        spec was = (items, aside, cut(left, out - left))
        rights = 1 + gallop.from_start(items[right + 1..], item => before(item, aside[left]))
        mover.slide_down(edit items[out..right + rights], rights)
        (right, out) = (right + rights, out + rights)
        proof steps_forward(items, aside, cut(left, out - left), was, a, b)
        proof wins_forward(items, cut(left, out - left), was, a, b, before)

        spec was = (items, aside, cut(left, out - left))
        mover.move(edit items[out], edit aside[left])
        (left, out) = (left + 1, out + 1)
        proof steps_forward(items, aside, cut(left, out - left), was, a, b)
        proof wins_forward(items, cut(left, out - left), was, a, b, before)
        if not pace.keeps_galloping(lefts, rights) { break }
      }
    }
  } catch failure {
    spec was = (items, aside, cut(left, out - left))
    mover.move_all(edit items[out..right], edit aside[left..])
    proof stops_forward(items, was, a, b)
    fail failure
  }

  spec was = (items, aside, cut(left, out - left))
  mover.move_all(edit items[out..right], edit aside[left..])
  proof stops_forward(items, was, a, b)
  proof ends_forward(items, was, a, b, before)
}

// The mirror image of `merge_forward`. The right run is in `aside`, and its gap is at the end.
fn merge_backward<T, E>(
  mover: any Mover<T>,
  edit items: [T],
  edit aside: [T],
  edit pace: Pace,
  before: fn(T, T) -> Bool fails E,
) fails E {
  spec a = (old items)[..items.size - aside.size]
  spec b = old aside
  require aside.size <= items.size
  claim is_permutation(items, a + b)
  claim if succeeds and are_runs(a + b, a.size, before) {
    identical(items, simply_sorted(a + b, before))
  }

  claim terminates

  // What's left is `items[..left]` and `aside[..right]`, and the gap is `items[left..out]`.
  var left = items.size - aside.size, right = aside.size, out = items.size
  proof starts_backward(items, aside)
  proof starts_right(items, a, b, before)
  {
    while left > 0 and right > 0 {
      invariant out == left + right
      invariant is_going_backward(items, aside, cut(left, right), a, b)
      invariant is_right_backward(items, cut(left, right), a, b, before)
      decreases out

      var left_wins = 0, right_wins = 0
      while left > 0 and right > 0 and left_wins + right_wins < pace.streak {
        invariant out == left + right
        invariant is_going_backward(items, aside, cut(left, right), a, b)
        invariant is_right_backward(items, cut(left, right), a, b, before)

        spec was = (items, aside, cut(left, right))
        left_won = before(aside[right - 1], items[left - 1])
        mover.move_either(edit items, out - 1, left - 1, edit aside[right - 1], left_won)
        left_wins = (left_wins + 1) * Int(left_won)
        right_wins = (right_wins + 1) * Int(not left_won)
        left -= Int(left_won)
        right -= Int(not left_won)
        out -= 1
        proof steps_backward(items, aside, cut(left, right), was, a, b)
        proof wins_backward(items, cut(left, right), was, a, b, before)
      }

      while left > 0 and right > 0 {
        invariant out == left + right
        invariant is_going_backward(items, aside, cut(left, right), a, b)
        invariant is_right_backward(items, cut(left, right), a, b, before)

        spec var was = (items, aside, cut(left, right))
        rights = gallop.from_end(aside[..right], item => not before(item, items[left - 1]))
        mover.move_all(edit items[out - rights..out], edit aside[right - rights..right])
        (right, out) = (right - rights, out - rights)
        proof steps_backward(items, aside, cut(left, right), was, a, b)
        proof wins_backward(items, cut(left, right), was, a, b, before)
        if right == 0 { break }

        spec was = (items, aside, cut(left, right))
        lefts = 1 + gallop.from_end(items[..left - 1], item => before(aside[right - 1], item))
        mover.slide_up(edit items[left - lefts..out], lefts)
        (left, out) = (left - lefts, out - lefts)
        proof steps_backward(items, aside, cut(left, right), was, a, b)
        proof wins_backward(items, cut(left, right), was, a, b, before)

        spec was = (items, aside, cut(left, right))
        mover.move(edit items[out - 1], edit aside[right - 1])
        (right, out) = (right - 1, out - 1)
        proof steps_backward(items, aside, cut(left, right), was, a, b)
        proof wins_backward(items, cut(left, right), was, a, b, before)
        if not pace.keeps_galloping(rights, lefts) { break }
      }
    }
  } catch failure {
    spec was = (items, aside, cut(left, right))
    mover.move_all(edit items[left..out], edit aside[..right])
    proof stops_backward(items, was, a, b)
    fail failure
  }

  spec was = (items, aside, cut(left, right))
  mover.move_all(edit items[left..out], edit aside[..right])
  proof stops_backward(items, was, a, b)
  proof ends_backward(items, was, a, b, before)
}
