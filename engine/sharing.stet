// Shares a sort between threads. Each sorts an equal part of the slice, and the parts are merged.
//
// Each thread's scratch space is for at most half of its own items, so it's at most half in all.

must only panic explicitly

import parallel
import ./keeping { have_crossed }
import ./moves { Mover }
import ./order { Order }
import ./pair { Pair }
import ./schedule
import ./sweep
import ./tuning { Tuning }

pub fn sort<T: Copy + Owned, E>(
  mover: any Mover<T>,
  edit items: [T],
  threads: Size,
  tuning: Tuning,
  before: pure fn(T, T) -> Bool fails E,
) fails E {
  claim is_permutation(items, old items)
  claim terminates

  parts = min(threads, items.size / tuning.least_share)
  if parts <= 1 {
    schedule.sort(mover, edit items, tuning, before)
    return
  }

  bounds = equal_parts(items.size, parts)
  sort_each(mover, edit items, bounds, tuning, before)

  // In a table that has barely changed, the parts only overlap near the seams between them. Those
  // merges don't touch each other, so their order doesn't matter and they can all be done at once.
  seams = seams_between(items, bounds, before)
  if are_apart(seams) {
    merge_each(mover, edit items, seams, 1, tuning, before)
  } else {
    merge_parts(mover, edit items, bounds, tuning, before)
  }
}

// Says that the bounds cut all of `size` items into parts.
spec fn are_bounds(bounds: [Size], size: Int) -> Bool {
  bounds.size >= 2
    and bounds[0] == 0
    and bounds[bounds.size - 1] == size
    and every last in 0..bounds.size {
      every k in 0..last { bounds[k] <= bounds[last] }
    }
}

// Says that the pairs lie from left to right among `size` items, and don't overlap.
spec fn are_in_turn(pairs: [Pair], size: Int) -> Bool {
  every last in 0..pairs.size {
    pairs[last].end <= size and every k in 0..last { pairs[k].end <= pairs[last].start }
  }
}

fn equal_parts(size: Size, parts: Size) -> List<Size> {
  require 1 <= parts <= size <= Size.max_items()
  claim are_bounds(result, size) and result.size == parts + 1

  prove every last in 0..parts + 1 {
    every k in 0..last { k * size / parts <= last * size / parts }
  }

  List.filled_by(parts + 1, part => Size(i128(part) * size / parts))
}

// Sorts each of the parts that lie between the bounds.
fn sort_each<T: Copy + Owned, E>(
  mover: any Mover<T>,
  edit items: [T],
  bounds: [Size],
  tuning: Tuning,
  before: pure fn(T, T) -> Bool fails E,
) fails E {
  proved require are_bounds(bounds, items.size)
  claim is_permutation(items, old items)
  claim terminates

  failures = parallel.map_parts(edit items, bounds, (_, edit part) => {
    invariant is_permutation(items, old items)

    sort_part(mover, edit part, tuning, before)
  })

  pass_on_first(failures)
}

fn sort_part<T: Copy, E>(
  mover: any Mover<T>,
  edit items: [T],
  tuning: Tuning,
  before: fn(T, T) -> Bool fails E,
) -> E? {
  claim is_permutation(items, old items)
  claim terminates

  schedule.sort(mover, edit items, tuning, before) catch failure { return failure }
  none
}

// A thread returns its failure, since a proof can't follow a parallel loop that fails partway.
fn pass_on_first<E>(take failures: List<E?>) fails E {
  claim if succeeds {
    every failure in failures { failure is none }
  }

  for outcome in take failures {
    if take outcome is some(failure) { fail failure }
  }
}

// Returns where each part overlaps the next.
fn seams_between<T, E>(items: [T], bounds: [Size], before: fn(T, T) -> Bool fails E) -> List<Pair>
    fails E {
  proved require are_bounds(bounds, items.size)
  claim if succeeds {
    every seam in result { seam.end <= items.size }
  }

  var seams = List<Pair>()
  for k in 0..bounds.size - 2 {
    invariant seams.size == k and every seam in seams { seam.end <= items.size }

    parts = Pair { start: bounds[k], middle: bounds[k + 1], end: bounds[k + 2] }
    seams.push(parts.overlap(items, before))
  }

  seams
}

// Says whether there's an item between each seam and the next, which keeps their items in order.
fn are_apart(seams: [Pair]) -> Bool {
  claim if result {
    every last in 0..seams.size {
      every k in 0..last { seams[k].end < seams[last].start }
    }
  }

  for k in 1..seams.size {
    invariant every last in 0..min(k, seams.size) {
      every j in 0..last { seams[j].end < seams[last].start }
    }

    if seams[k - 1].end >= seams[k].start { return false }
  }

  true
}

// Merges the parts that lie between the bounds. They're equal, so they're merged in pairs.
fn merge_parts<T: Copy + Owned, E>(
  mover: any Mover<T>,
  edit items: [T],
  bounds: [Size],
  tuning: Tuning,
  before: pure fn(T, T) -> Bool fails E,
) fails E {
  proved require are_bounds(bounds, items.size)
  claim is_permutation(items, old items)
  claim terminates

  var runs = copy bounds, threads = 1
  while runs.size > 2 {
    invariant are_bounds(runs, items.size) and is_permutation(items, old items)
    invariant 1 <= threads and threads * (runs.size - 2) < bounds.size
    decreases runs.size

    pairs = List.filled_by((runs.size - 1) / 2, k => {
      Pair { start: runs[2 * k], middle: runs[2 * k + 1], end: runs[2 * k + 2] }
    })

    threads *= 2
    merge_each(mover, edit items, pairs, threads, tuning, before)
    runs = List.filled_by(runs.size / 2 + 1, k => runs[min(2 * k, runs.size - 1)])
  }
}

// Merges each of the pairs, which are in order and don't overlap, on about `threads` for each.
fn merge_each<T: Copy + Owned, E>(
  mover: any Mover<T>,
  edit items: [T],
  pairs: [Pair],
  threads: Size,
  tuning: Tuning,
  before: pure fn(T, T) -> Bool fails E,
) fails E {
  proved require are_in_turn(pairs, items.size)
  claim is_permutation(items, old items)
  claim terminates

  var shares = copy pairs, each_has = 1
  while each_has < threads {
    invariant are_in_turn(shares, items.size) and is_permutation(items, old items)

    shares = divide_each(shares, edit items, tuning, before)
    each_has *= 2
  }

  bounds = shares.map(share => Int(share.start)) + [items.size]
  failures = parallel.map_parts(edit items, bounds, (k, edit part) => {
    invariant is_permutation(items, old items)

    merge_share(mover, edit part, shares[k], tuning, before)
  })

  pass_on_first(failures)
}

// The share is at the start of the part.
fn merge_share<T: Copy, E>(
  mover: any Mover<T>,
  edit part: [T],
  share: Pair,
  tuning: Tuning,
  before: fn(T, T) -> Bool fails E,
) -> E? {
  require share.size() <= part.size
  claim is_permutation(part, old part)
  claim terminates

  edit items = part[..share.size()]
  middle = share.middle - share.start
  var merger = tuning.merger<T>(items.size), order = Order {}
  sweep.merge_two(
    mover,
    edit merger,
    edit order,
    edit items,
    middle,
    tuning.block,
    before,
  ) catch failure {
    return failure
  }

  none
}

// Divides each merge in two, if it's long enough.
fn divide_each<T: Owned, E>(
  pairs: [Pair],
  edit items: [T],
  tuning: Tuning,
  before: fn(T, T) -> Bool fails E,
) -> List<Pair> fails E {
  proved require are_in_turn(pairs, items.size)
  claim is_permutation(items, old items)
  claim if succeeds { are_in_turn(result, items.size) }
  claim terminates

  var shares = List<Pair>()
  for k, whole in pairs {
    invariant is_permutation(items, old items) and shares.size <= 2 * k
    invariant are_in_turn(shares, if k == 0 { 0 } else { pairs[k - 1].end })

    pair = whole.overlap(items, before)
    if pair.shorter() < tuning.least_share {
      shares.push(pair)
    } else {
      (left, right) = pair.halves(items, before)
      cross(edit items, pair.middle, pair.middle - left.middle, tuning.least_share)
      shares.push(left)
      shares.push(right)
    }
  }

  shares
}

// Has the `count` items on each side of `middle` change places, `at_once` on each thread.
fn cross<T: Owned>(edit items: [T], middle: Size, count: Size, at_once: Size) {
  require count <= middle <= items.size - count, at_once >= 1
  claim have_crossed(items, old items, middle, count) and is_permutation(items, old items)

  swap_all(edit items[middle - count..middle], edit items[middle..middle + count], at_once)
  proof keeping.crossing_reorders(items, old items, middle, count)
}

fn swap_all<T: Owned>(edit one: [T], edit other: [T], at_once: Size) {
  require one.size == other.size, at_once >= 1
  claim identical(one, old other) and identical(other, old one)

  parallel.each_index(one.size.ceil_div(at_once), k => {
    invariant every at in 0..one.size {
      if at < k * at_once {
        identical(one[at], (old other)[at]) and identical(other[at], (old one)[at])
      } else {
        identical(one[at], (old one)[at]) and identical(other[at], (old other)[at])
      }
    }

    moves.swap_all(edit one.chunk_up_to(k, at_once), edit other.chunk_up_to(k, at_once))
  })
}
