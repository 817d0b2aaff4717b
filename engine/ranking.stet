// What it means to sort stably, and lemmas for proving that the sort does.

part proofs/ranking

import ./keeping { Cut, are_cuts, differs_within, is_stretch }
import ./numbers { are_bounds }

// Says that a comparison never contradicts itself. No two items each come before the other, and if
// `a` comes before `c`, then any `b` comes after `a` or before `c`.
pub spec fn is_order<T>(before: fn(T, T) -> Bool) -> Bool {
  opaque

  (every a: T {
    every b: T { not (before(a, b) and before(b, a)) }
  })
    and every a: T {
      every b: T {
        every c: T { not before(a, c) or before(a, b) or before(b, c) }
      }
    }
}

// The simple stable sort. Each item in turn moves up past those that it has to come before.
pub spec fn simply_sorted<T>(items: [T], before: fn(T, T) -> Bool) -> List<T> {
  opaque

  claim result.size == items.size

  if items.size == 0 { return [] }
  moved_up(simply_sorted(items[..items.size - 1], before), items[items.size - 1], before)
}

spec fn moved_up<T>(run: [T], item: T, before: fn(T, T) -> Bool) -> List<T> {
  claim result.size == run.size + 1

  if run.size == 0 or not before(item, run[run.size - 1]) { return run + [item] }
  moved_up(run[..run.size - 1], item, before) + [run[run.size - 1]]
}

// Says that no item of `items[start..end]` comes before one on its left.
pub spec fn is_run<T>(items: [T], start: Int, end: Int, before: fn(T, T) -> Bool) -> Bool {
  0 <= start <= end <= items.size and every last in start..end {
    every k in start..last { not before(items[last], items[k]) }
  }
}

// Says that each group of tied items is just as it was, and in the same order.
pub spec fn has_same_ties<T>(now: [T], was: [T], before: fn(T, T) -> Bool) -> Bool {
  every item: T { identical(ties(now, item, before), ties(was, item, before)) }
}

// The items that tie with this one, from left to right.
spec fn ties<T>(items: [T], item: T, before: fn(T, T) -> Bool) -> List<T> {
  opaque

  items.filter(other => not before(item, other) and not before(other, item))
}

// Says all that a sort promises about order. The simple sort defines it, and the other two parts
// say what that's for without it.
pub spec fn is_stably_sorted<T>(now: [T], was: [T], before: fn(T, T) -> Bool) -> Bool {
  claim if is_order(before) and identical(now, simply_sorted(was, before)) { result } by {
    sorting_is_stable(was, before)
  }

  identical(now, simply_sorted(was, before))
    and is_run(now, 0, now.size, before)
    and has_same_ties(now, was, before)
}

// Says that nothing has been done to `was` that would change how it's sorted.
pub spec fn sorts_alike<T>(now: [T], was: [T], before: fn(T, T) -> Bool) -> Bool {
  identical(simply_sorted(now, before), simply_sorted(was, before))
}

// Says that the items on each side of `middle` are a run, by a comparison that can be trusted.
pub spec fn are_runs<T>(items: [T], middle: Int, before: fn(T, T) -> Bool) -> Bool {
  is_order(before)
    and is_run(items, 0, middle, before)
    and is_run(items, middle, items.size, before)
}

// Says that the last `count` items are a run, by a comparison that can be trusted.
pub spec fn ends_in_run<T>(items: [T], count: Int, before: fn(T, T) -> Bool) -> Bool {
  is_order(before) and is_run(items, items.size - count, items.size, before)
}

// Says that each part is a run, by a comparison that can be trusted.
pub spec fn are_all_runs<T>(items: [T], bounds: [Int], before: fn(T, T) -> Bool) -> Bool {
  is_order(before)
    and every k in 0..bounds.size - 1 { is_run(items, bounds[k], bounds[k + 1], before) }
}

// The items, with each part sorted by itself.
pub spec fn each_sorted<T>(items: [T], bounds: [Int], before: fn(T, T) -> Bool) -> List<T> {
  opaque

  claim result.size == items.size
  decreases bounds.size

  if bounds.size < 2 { return items }
  (start, end) = (bounds[bounds.size - 2], bounds[bounds.size - 1])
  if not (0 <= start <= end <= items.size) { return items }
  each_sorted(items[..start], bounds[..bounds.size - 1], before)
    + simply_sorted(items[start..end], before)
    + items[end..]
}

// Says that between two cuts, `a` and `b` are runs, and `goal` has what merging them gives.
pub spec fn yields<T>(
  goal: [T],
  a: [T],
  b: [T],
  from: Cut,
  to: Cut,
  before: fn(T, T) -> Bool,
) -> Bool {
  opaque

  claim if result {
    is_order(before) and are_cuts(a, b, from, to) and to.at() <= goal.size
  }

  is_order(before)
    and are_cuts(a, b, from, to)
    and to.at() <= goal.size
    and is_run(a, from.left, to.left, before)
    and is_run(b, from.right, to.right, before)
    and identical(
      goal[from.at()..to.at()],
      simply_sorted(a[from.left..to.left] + b[from.right..to.right], before),
    )
}

// Says that a stable merge goes through `via`, judging by the items on each side of it.
pub spec fn divides<T>(
  a: [T],
  b: [T],
  from: Cut,
  via: Cut,
  to: Cut,
  before: fn(T, T) -> Bool,
) -> Bool {
  are_cuts(a, b, from, via)
    and are_cuts(a, b, via, to)
    and (via.left == from.left
      or via.right == to.right
      or not before(b[via.right], a[via.left - 1]))
    and (via.right == from.right or via.left == to.left or before(b[via.right - 1], a[via.left]))
}
