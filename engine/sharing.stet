// Shares a sort between threads. Each sorts an equal part of the slice, and the parts are merged.
//
// Each thread's scratch space is for at most half of its own items, so it's at most half in all.

part proofs/sharing

import parallel
import ./keeping { differs_within, have_crossed, is_same }
import ./moves { Mover }
import ./numbers { are_bounds }
import ./order { Order }
import ./pair as merges { Pair }
import ./ranking {
  are_all_runs, are_runs, each_sorted, is_order, is_run, simply_sorted, sorts_alike,
}
import ./schedule
import ./swaps
import ./sweep
import ./tuning { Tuning }

pub fn sort<T: Copy + Owned, E>(
  mover: any Mover<T>,
  edit items: [T],
  threads: Size,
  tuning: Tuning,
  before: pure fn(T, T) -> Bool fails E,
) fails E {
  claim is_permutation(items, old items)
  claim if succeeds and is_order(before) { identical(items, simply_sorted(old items, before)) }
  claim terminates

  parts = tuning.parts(items.size, threads)
  if parts <= 1 {
    schedule.sort(mover, edit items, tuning, before)
    return
  }

  bounds = equal_parts(items.size, parts)
  sort_each(mover, edit items, bounds, tuning, before)
  proof ranking.parts_are_runs(old items, bounds, before)

  // In a table that has barely changed, the parts only overlap near the seams between them. Those
  // merges don't touch each other, so their order doesn't matter and they can all be done at once.
  seams = seams_between(items, bounds, before)
  if have_items_between(seams) {
    proof seams_are_enough(items, bounds, seams, before)
    merge_each(mover, edit items, seams, 1, tuning, before)
  } else {
    merge_parts(mover, edit items, bounds, tuning, before)
  }
}

fn equal_parts(size: Size, parts: Size) -> List<Size> {
  require 1 <= parts <= size <= Size.max_items()
  claim are_bounds(result, size) and result.size == parts + 1

  prove every last in 0..parts + 1 {
    every k in 0..last { k * size / parts <= last * size / parts }
  }

  List.filled_by(parts + 1, part => Size(i128(part) * size / parts))
}

// Sorts each of the parts that lie between the bounds.
fn sort_each<T: Copy + Owned, E>(
  mover: any Mover<T>,
  edit items: [T],
  bounds: [Size],
  tuning: Tuning,
  before: pure fn(T, T) -> Bool fails E,
) fails E {
  spec goal = each_sorted(old items, bounds, before)
  proved require are_bounds(bounds, items.size)
  claim is_permutation(items, old items)
  claim if is_order(before) { identical(items, goal) }
  claim terminates

  prove every k in 0..bounds.size - 1 {
    identical(
      goal[bounds[k]..bounds[k + 1]],
      simply_sorted(items[bounds[k]..bounds[k + 1]], before),
    )
  } by {
    ranking.part_is_sorted(items, bounds, k, before)
  }

  failures = parallel.map_parts(edit items, bounds, (k, edit part) => {
    invariant is_permutation(items, old items)
      and identical(items[bounds[k]..], (old items)[bounds[k]..])
    invariant if is_order(before) { identical(items[..bounds[k]], goal[..bounds[k]]) }

    sort_part(mover, edit part, tuning, before)
  })

  pass_on_first(failures)
}

fn sort_part<T: Copy, E>(
  mover: any Mover<T>,
  edit items: [T],
  tuning: Tuning,
  before: fn(T, T) -> Bool fails E,
) -> E? {
  claim is_permutation(items, old items)
  claim if is_order(before) { identical(items, simply_sorted(old items, before)) }
  claim terminates

  schedule.sort(mover, edit items, tuning, before) catch failure { return failure }
  none
}

// A thread returns its failure, since a proof can't follow a parallel loop that fails partway.
fn pass_on_first<E>(take failures: List<E?>) fails E {
  for outcome in take failures {
    if take outcome is some(failure) { fail failure }
  }
}

// Returns where each part overlaps the next.
fn seams_between<T, E>(items: [T], bounds: [Size], before: fn(T, T) -> Bool fails E) -> List<Pair>
    fails E {
  proved require are_bounds(bounds, items.size)
  claim if succeeds {
    every seam in result { seam.end <= items.size }
  }

  claim if succeeds {
    result.size == max(bounds.size - 2, 0) and are_seams(result, items, bounds, before)
  }

  claim terminates

  var seams = List<Pair>()
  for k in 0..bounds.size - 2 {
    invariant seams.size == k and every seam in seams { seam.end <= items.size }
    invariant are_seams(seams, items, bounds, before)

    parts = Pair { start: bounds[k], middle: bounds[k + 1], end: bounds[k + 2] }
    seams.push(parts.overlap(items, before))
  }

  seams
}

// Says whether there's an item between each seam and the next, which keeps their items in order.
fn have_items_between(seams: [Pair]) -> Bool {
  claim if result {
    every last in 0..seams.size {
      every k in 0..last { seams[k].end < seams[last].start }
    }
  }

  for k in 1..seams.size {
    invariant every last in 0..min(k, seams.size) {
      every j in 0..last { seams[j].end < seams[last].start }
    }

    if seams[k - 1].end >= seams[k].start { return false }
  }

  true
}

// Merges the parts that lie between the bounds. They're equal, so they're merged in pairs.
fn merge_parts<T: Copy + Owned, E>(
  mover: any Mover<T>,
  edit items: [T],
  bounds: [Size],
  tuning: Tuning,
  before: pure fn(T, T) -> Bool fails E,
) fails E {
  spec has_runs = are_all_runs(old items, bounds, before)
  proved require bounds.size >= 2, are_bounds(bounds, items.size)
  claim is_permutation(items, old items)
  claim if succeeds and has_runs { identical(items, simply_sorted(old items, before)) }
  claim terminates

  var runs = copy bounds, threads = 1
  while runs.size > 2 {
    invariant runs.size >= 2 and are_bounds(runs, items.size) and is_permutation(items, old items)
    invariant 1 <= threads and threads * (runs.size - 2) < bounds.size
    invariant if has_runs {
      are_all_runs(items, runs, before) and sorts_alike(items, old items, before)
    }

    decreases runs.size

    (pairs, longer) = paired(runs)
    threads *= 2
    proof level_is_merged(items, runs, pairs, longer, before)
    merge_each(mover, edit items, pairs, threads, tuning, before)
    runs = longer
  }

  proof ranking.run_stays(items, before)
}

// Returns the runs between these bounds in pairs, and the bounds that merging those will leave.
fn paired(bounds: [Size]) -> (List<Pair>, List<Size>) {
  spec size = bounds[bounds.size - 1]
  proved require bounds.size >= 2, are_bounds(bounds, size)
  claim are_paired(bounds, result.0, result.1)
    and lie_left_to_right(result.0, size)
    and are_bounds(result.1, size)
  claim result.1.size == bounds.size / 2 + 1

  pairs = List.filled_by((bounds.size - 1) / 2, k => {
    Pair { start: bounds[2 * k], middle: bounds[2 * k + 1], end: bounds[2 * k + 2] }
  })

  (pairs, List.filled_by(bounds.size / 2 + 1, k => bounds[min(2 * k, bounds.size - 1)]))
}

// Merges each of the pairs, which are in order and don't overlap, on about `threads` for each.
fn merge_each<T: Copy + Owned, E>(
  mover: any Mover<T>,
  edit items: [T],
  pairs: [Pair],
  threads: Size,
  tuning: Tuning,
  before: pure fn(T, T) -> Bool fails E,
) fails E {
  spec goal = each_merged(old items, pairs, items.size, before)
  spec has_runs = have_runs(old items, pairs, before)
  proved require lie_left_to_right(pairs, items.size)
  claim is_permutation(items, old items)
  claim if succeeds and has_runs { identical(items, goal) }
  claim terminates

  var shares = copy pairs, each_has = 1
  while each_has < threads {
    invariant lie_left_to_right(shares, items.size) and is_permutation(items, old items)
    invariant if has_runs {
      have_runs(items, shares, before)
        and identical(each_merged(items, shares, items.size, before), goal)
    }

    shares = divide_each(shares, edit items, tuning, before)
    each_has *= 2
  }

  merge_shares(mover, edit items, shares, tuning, before)
}

// Gives each merge a thread.
fn merge_shares<T: Copy + Owned, E>(
  mover: any Mover<T>,
  edit items: [T],
  shares: [Pair],
  tuning: Tuning,
  before: pure fn(T, T) -> Bool fails E,
) fails E {
  spec goal = each_merged(old items, shares, items.size, before)
  spec has_runs = have_runs(old items, shares, before)
  proved require lie_left_to_right(shares, items.size)
  claim is_permutation(items, old items)
  claim if has_runs { identical(items, goal) }
  claim terminates

  bounds = shares.map(share => Int(share.start)) + [items.size]
  proof if has_runs { parts_have_shares(items, shares, bounds, before) }
  failures = parallel.map_parts(edit items, bounds, (k, edit part) => {
    invariant is_permutation(items, old items)
      and identical(items[bounds[k]..], (old items)[bounds[k]..])
    invariant if has_runs { identical(items[..bounds[k]], goal[..bounds[k]]) }

    merge_share(mover, edit part, shares[k], tuning, before)
  })

  pass_on_first(failures)
}

// The share is at the start of the part.
fn merge_share<T: Copy, E>(
  mover: any Mover<T>,
  edit part: [T],
  share: Pair,
  tuning: Tuning,
  before: fn(T, T) -> Bool fails E,
) -> E? {
  require share.size() <= part.size
  claim is_permutation(part, old part)
  claim if starts_with_runs(old part, share, before) {
    identical(part, with_share_merged(old part, share, before))
  }

  claim terminates

  edit items = part[..share.size()]
  middle = share.middle - share.start
  var merger = tuning.merger<T>(items.size), order = Order {}
  sweep.merge_two(
    mover,
    edit merger,
    edit order,
    edit items,
    middle,
    tuning.block,
    before,
  ) catch failure {
    return failure
  }

  none
}

// Divides each merge in two, if it's long enough.
fn divide_each<T: Owned, E>(
  pairs: [Pair],
  edit items: [T],
  tuning: Tuning,
  before: fn(T, T) -> Bool fails E,
) -> List<Pair> fails E {
  spec goal = each_merged(old items, pairs, items.size, before)
  spec has_runs = have_runs(old items, pairs, before)
  proved require lie_left_to_right(pairs, items.size)
  claim is_permutation(items, old items)
  claim if succeeds { lie_left_to_right(result, items.size) }
  claim if succeeds and has_runs {
    have_runs(items, result, before)
      and identical(each_merged(items, result, items.size, before), goal)
  }

  claim terminates

  var shares = List<Pair>()
  proof leading_is_merging(items, pairs, goal, items.size, before)
  for k, whole in pairs {
    spec end = end_of(pairs, k)

    invariant is_permutation(items, old items) and shares.size <= 2 * k
    invariant lie_left_to_right(shares, end) and is_same(items, old items, end, items.size)
    invariant if has_runs { lead_to(items, shares, goal, end, before) }

    spec (was, earlier) = (items, shares)
    pair = whole.overlap(items, before)
    if pair.shorter() < tuning.least_share {
      shares.push(pair)
      proof if has_runs {
        whole_is_shared(items, old items, earlier, pair, pairs, k, goal, before)
      }
    } else {
      (left, right) = pair.halves(items, before)
      cross(edit items, pair.middle, pair.middle - left.middle, tuning.least_share)
      shares.push(left)
      shares.push(right)
      proof if has_runs {
        halves_are_shared(
          (items, was, old items),
          earlier,
          (pair, left, right),
          pairs,
          k,
          goal,
          before,
        )
      }
    }
  }

  proof if has_runs {
    all_are_shared(items, old items, shares, pairs, goal, before)
  }

  shares
}

// Has the `count` items on each side of `middle` change places, `at_once` on each thread.
fn cross<T: Owned>(edit items: [T], middle: Size, count: Size, at_once: Size) {
  require count <= middle <= items.size - count, at_once >= 1
  claim have_crossed(items, old items, middle, count) and is_permutation(items, old items)

  swap_all(edit items[middle - count..middle], edit items[middle..middle + count], at_once)
  proof keeping.crossing_reorders(items, old items, middle, count)
}

fn swap_all<T: Owned>(edit one: [T], edit other: [T], at_once: Size) {
  require one.size == other.size, at_once >= 1
  claim identical(one, old other) and identical(other, old one)

  parallel.each_index(one.size.ceil_div(at_once), k => {
    invariant every at in 0..one.size {
      if at < k * at_once {
        identical(one[at], (old other)[at]) and identical(other[at], (old one)[at])
      } else {
        identical(one[at], (old one)[at]) and identical(other[at], (old other)[at])
      }
    }

    swaps.swap_all(edit one.chunk_up_to(k, at_once), edit other.chunk_up_to(k, at_once))
  })
}
