// Shares a sort between threads. Each sorts an equal part of the slice, and the parts are merged.
//
// Each thread's scratch space is for at most half of its own items, so it's at most half in all.

import parallel
import ./merge { Merger }
import ./moves { Mover }
import ./order { Order }
import ./pair { Pair }
import ./schedule
import ./sweep
import ./tuning { Tuning }

pub fn sort<T: Copy + Owned, E>(
  mover: any Mover<T>,
  edit items: [T],
  threads: Size,
  tuning: Tuning,
  before: pure fn(T, T) -> Bool fails E,
) fails E {
  parts = min(threads, items.size / tuning.least_share)
  if parts <= 1 {
    schedule.sort(mover, edit items, tuning, before)
    return
  }

  bounds = List.filled_by(parts + 1, part => Int(i128(part) * items.size / parts))
  sort_each(mover, edit items, bounds, tuning, before)

  // In a table that has barely changed, the parts only overlap near the seams between them. Those
  // merges don't touch each other, so their order doesn't matter and they can all be done at once.
  seams = List.filled_by(parts - 1, k => {
    Pair { start: bounds[k], middle: bounds[k + 1], end: bounds[k + 2] }.overlap(items, before)
  })

  if are_apart(seams) {
    merge_each(mover, edit items, seams, 1, tuning, before)
  } else {
    merge_parts(mover, edit items, bounds, tuning, before)
  }
}

// Sorts each of the parts that lie between the bounds.
fn sort_each<T: Copy + Owned, E>(
  mover: any Mover<T>,
  edit items: [T],
  bounds: [Int],
  tuning: Tuning,
  before: pure fn(T, T) -> Bool fails E,
) fails E {
  parallel.parts(edit items, bounds, (_, edit part) => {
    schedule.sort(mover, edit part, tuning, before)
  })
}

// Says whether there's an item between each seam and the next, which keeps their items in order.
fn are_apart(seams: [Pair]) -> Bool {
  for k in 1..seams.size {
    if seams[k - 1].end >= seams[k].start { return false }
  }

  true
}

// Merges the parts that lie between the bounds. They're equal, so they're merged in pairs.
fn merge_parts<T: Copy + Owned, E>(
  mover: any Mover<T>,
  edit items: [T],
  bounds: [Int],
  tuning: Tuning,
  before: pure fn(T, T) -> Bool fails E,
) fails E {
  parts = bounds.size - 1
  var width = 1
  while width < parts {
    pairs = List.filled_by((parts - width).ceil_div(2 * width), k => {
      first = 2 * width * k
      Pair {
        start: bounds[first],
        middle: bounds[first + width],
        end: bounds[min(first + 2 * width, parts)],
      }
    })

    width *= 2
    merge_each(mover, edit items, pairs, width, tuning, before)
  }
}

// Merges each of the pairs, which are in order and don't overlap, on about `threads` for each.
fn merge_each<T: Copy + Owned, E>(
  mover: any Mover<T>,
  edit items: [T],
  pairs: [Pair],
  threads: Size,
  tuning: Tuning,
  before: pure fn(T, T) -> Bool fails E,
) fails E {
  var shares = copy pairs, each_has = 1
  while each_has < threads {
    shares =
      shares.flat_map(share => divide(share.overlap(items, before), edit items, tuning, before))
    each_has *= 2
  }

  bounds = shares.map(share => Int(share.start)) + [items.size]
  parallel.parts(edit items, bounds, (k, edit part) => {
    share = shares[k]
    var merger = Merger<T>.new(min(share.size() / 2, tuning.scratch), tuning.min_gallop)
    var order = Order {}
    middle = share.middle - share.start
    sweep.merge_two(
      mover,
      edit merger,
      edit order,
      edit part[..share.size()],
      middle,
      tuning.block,
      before,
    )
  })
}

// Divides a merge in two, if it's long enough.
fn divide<T: Owned, E>(
  pair: Pair,
  edit items: [T],
  tuning: Tuning,
  before: pure fn(T, T) -> Bool fails E,
) -> List<Pair> fails E {
  if pair.shorter() < tuning.least_share { return [pair] }

  (left, right) = pair.halves(items, before)
  size = tuning.least_share
  items[left.middle..right.middle].edit_split(left.end - left.middle, (edit one, edit other) => {
    parallel.each_index(one.size.ceil_div(size), k => {
      moves.swap_all(edit one.chunk_up_to(k, size), edit other.chunk_up_to(k, size))
    })
  })

  [left, right]
}
