// Makes one run of a stretch that has no order to profit from.

import ./lanes
import ./numbers { first_are_below }
import ./order as ordering { Order }
import ./pages { Layout }
import ./ranking { is_order, is_run, simply_sorted, sorts_alike }
import ./sweep
import ./tuning { Tuning }

// Returns how many items at the end of the slice seem to be shuffled. That's 0 if they're too few
// to be worth sorting by their indexes.
pub fn measure<T, E>(items: [T], tuning: Tuning, before: fn(T, T) -> Bool fails E) -> Size fails E {
  claim if succeeds { result <= items.size }
  claim terminates

  // Each sample is twice as far from the end, until they're a block apart. So at least half of the
  // stretch lies between samples that show no order.
  var size = tuning.min_run
  while size < items.size and not ends_in_order(items[..items.size - size], tuning.sample, before) {
    size += min(size, tuning.block)
  }

  if min(size, items.size) >= tuning.least_shuffled { min(size, items.size) } else { 0 }
}

// Says whether the last `count` pairs of neighbors all ascend or all descend.
fn ends_in_order<T, E>(items: [T], count: Size, before: fn(T, T) -> Bool fails E) -> Bool fails E {
  var descents = 0
  for steps in 1..=min(count, items.size - 1) {
    descents += Int(before(items[items.size - steps], items[items.size - steps - 1]))
    if 0 < descents < steps { return false }
  }

  items.size > count
}

// This is enough for any slice, as `depth_for` shows.
const most_levels = 170
type Levels = Int where 0 <= it <= most_levels

// Sorts a stretch of any size, as equal runs that are then merged in one sweep.
//
// `levels` never runs out, and decides nothing. Keep it and its range, which are how a release of a
// program that says `must terminate` sees that the recursion ends, and how deep it can go.
pub fn sort<T, E>(
  edit order: Order,
  edit items: [T],
  tuning: Tuning,
  before: fn(T, T) -> Bool fails E,
  levels: Levels = most_levels,
) fails E {
  proved require depth_for(items.size) <= levels
  claim is_permutation(items, old items)
  claim if succeeds and is_order(before) { identical(items, simply_sorted(old items, before)) }
  claim terminates
  decreases levels

  if items.size <= tuning.block {
    sort_block(edit order, edit items, tuning, before)
    return
  }

  layout = Layout.even(items.size, sweep_depth(items.size, tuning), tuning.block)
  for run in reverse 0..layout.runs() {
    invariant is_permutation(items, old items)
    invariant if is_order(before) { sorts_alike(items, old items, before) }
    invariant if is_order(before) {
      every done in run..layout.runs() {
        is_run(items, layout.run_start(done), layout.run_start(done + 1), before)
      }
    }

    (start, end) = (layout.run_start(run), layout.run_start(run + 1))
    spec was = items
    proof runs_are_shallower(end - start, items.size)
    sort(edit order, edit items[start..end], tuning, before, levels - 1)
    proof ranking.sorted_within(items, was, start, end, before)
    prove every done in run + 1..layout.runs() { end <= layout.run_start(done) } by {
      pages.pages_are_apart(layout, layout.first_pages[run + 1], layout.first_pages[done])
    }
  }

  sweep.merge_runs(edit order, edit items, layout, before)
}

// A limit on how deep `sort` recurses. No run has over three quarters of the items, so the cube of
// its size is at least one bit shorter.
spec fn depth_for(size: Size) -> Int {
  opaque

  claim 0 <= result <= most_levels

  bits_in(size * size * size, most_levels)
}

spec fn bits_in(number: Int, most: Int) -> Int {
  claim 0 <= result <= max(most, 0)

  if most <= 0 or number >= 1 << (most - 1) { max(most, 0) } else { bits_in(number, most - 1) }
}

proof fn half_is_shorter(half: Int, whole: Int, most: Int) {
  require most >= 0, 0 <= 2 * half <= whole, 1 <= whole < 1 << most
  claim bits_in(half, most) < bits_in(whole, most)

  if most > 0 and whole < 1 << (most - 1) { half_is_shorter(half, whole, most - 1) }
}

proof fn runs_are_shallower(run: Size, size: Size) {
  require size >= 1, 4 * run <= 3 * size
  claim depth_for(run) < depth_for(size)

  prove 16 * run * run <= 9 * size * size
  prove 64 * run * run * run <= 27 * size * size * size
  prove 1 <= size * size <= 1 << 112 and 1 <= size * size * size <= 1 << 168

  half_is_shorter(run * run * run, size * size * size, most_levels)
}

// If it takes several sweeps to get down to blocks, they share the levels evenly.
fn sweep_depth(size: Size, tuning: Tuning) -> pages.Depth {
  require size > tuning.block
  claim 2 << result <= tuning.block

  levels = u64((size - 1) / tuning.block).bit_width()
  deepest = min(u64(tuning.block / 4).bit_width(), pages.deepest)
  prove levels >= 1 and deepest >= 1
  prove 2 << deepest <= tuning.block by { cases deepest }
  prove 1 <= levels.ceil_div(levels.ceil_div(deepest)) <= deepest by { cases deepest }
  levels.ceil_div(levels.ceil_div(deepest))
}

fn sort_block<T, E>(
  edit order: Order,
  edit items: [T],
  tuning: Tuning,
  before: fn(T, T) -> Bool fails E,
) fails E {
  require items.size <= tuning.block
  claim is_permutation(items, old items)
  claim if succeeds and is_order(before) { identical(items, simply_sorted(old items, before)) }
  claim terminates

  for k in 0..items.size {
    items.prefetch(k)
    order.indexes[k] = u16(k)
  }

  spec in_turn = order.indexes
  prove first_are_below(in_turn[..items.size], items.size, items.size)
  prove identical(lanes.picked(items, in_turn[..items.size]), items)
  order.sort(items, items.size, tuning.piece, before)
  proof ordering.still_names_each_once(order.indexes, in_turn, items.size)
  order.apply(edit items)
}
