// What follows from the definition of the simple stable sort.

part of ranking

pub proof fn compare_three<T>(a: T, b: T, c: T, before: fn(T, T) -> Bool) {
  claim if is_order(before) {
    not (before(a, b) and before(b, a)) and not (before(b, c) and before(c, b))
  }

  claim if is_order(before) and before(a, c) { before(a, b) or before(b, c) }

  unfold is_order(before)
}

proof fn ties_of_both<T>(a: [T], b: [T], before: fn(T, T) -> Bool) {
  claim every item: T {
    identical(ties(a + b, item, before), ties(a, item, before) + ties(b, item, before))
  }
}

proof fn ties_of_one<T>(one: T, before: fn(T, T) -> Bool) {
  claim every item: T {
    identical(
      ties([one], item, before),
      if before(item, one) or before(one, item) { [] } else { [one] },
    )
  }
}

proof fn ties_are_tied_items<T>(items: [T], item: T, before: fn(T, T) -> Bool) {
  claim (ties(items, item, before).size > 0)
    == any other in items { not before(item, other) and not before(other, item) }
}

// Says that every item of `front` has to come before every item of `back`.
pub spec fn all_precede<T>(front: [T], back: [T], before: fn(T, T) -> Bool) -> Bool {
  every i in 0..front.size {
    every j in 0..back.size { before(front[i], back[j]) }
  }
}

// Says that no item of `back` has to come before any item of `front`.
pub spec fn none_overtakes<T>(front: [T], back: [T], before: fn(T, T) -> Bool) -> Bool {
  every i in 0..front.size {
    every j in 0..back.size { not before(back[j], front[i]) }
  }
}

proof fn passing_keeps_ties<T>(front: [T], back: [T], before: fn(T, T) -> Bool) {
  require is_order(before), all_precede(front, back, before)
  claim has_same_ties(front + back, back + front, before)

  ties_of_both(front, back, before)
  ties_of_both(back, front, before)
  prove every item: T {
    ties(front, item, before).size == 0 or ties(back, item, before).size == 0
  } by {
    ties_are_tied_items(front, item, before)
    ties_are_tied_items(back, item, before)
    prove every i in 0..front.size {
      every j in 0..back.size { before(front[i], item) or before(item, back[j]) }
    } by {
      compare_three(front[i], item, back[j], before)
    }
  }
}

proof fn moving_up_sorts<T>(run: [T], item: T, before: fn(T, T) -> Bool) {
  spec moved = moved_up(run, item, before)

  require is_order(before), is_run(run, 0, run.size, before)

  claim is_run(moved, 0, moved.size, before) and has_same_ties(moved, run + [item], before)
  claim every k in 0..moved.size {
    identical(moved[k], item) or any other in run { identical(moved[k], other) }
  }

  if run.size == 0 { return }
  (rest, last) = (run[..run.size - 1], run[run.size - 1])
  if not before(item, last) {
    prove every k in 0..run.size { not before(item, run[k]) } by {
      compare_three(item, last, run[k], before)
    }

    return
  }

  moving_up_sorts(rest, item, before)
  compare_three(item, last, item, before)
  passing_keeps_ties([item], [last], before)
  prove identical(run, rest + [last])
  ties_of_both(moved_up(rest, item, before), [last], before)
  ties_of_both(rest, [item], before)
  ties_of_both(rest, [last], before)
  ties_of_both(run, [item], before)
  ties_of_both([item], [last], before)
  ties_of_both([last], [item], before)
}

// The simple sort's result is in order, and tied items keep their order.
pub proof fn sorting_is_stable<T>(items: [T], before: fn(T, T) -> Bool) {
  spec sorted = simply_sorted(items, before)
  claim if is_order(before) { is_run(sorted, 0, items.size, before) }
  claim if is_order(before) { has_same_ties(sorted, items, before) }

  unfold simply_sorted(items, before)
  if items.size == 0 or not is_order(before) { return }
  (rest, last) = (items[..items.size - 1], items[items.size - 1])
  sorting_is_stable(rest, before)
  moving_up_sorts(simply_sorted(rest, before), last, before)
  prove identical(items, rest + [last])
  ties_of_both(rest, [last], before)
  ties_of_both(simply_sorted(rest, before), [last], before)
}

// A run's last item is the last of its ties, and is no earlier than any other item.
proof fn last_is_greatest<T>(run: [T], other: [T], before: fn(T, T) -> Bool) {
  spec last = run[run.size - 1]

  require is_order(before), run.size >= 1, is_run(other, 0, other.size, before)
  require has_same_ties(run, other, before)

  claim other.size >= 1 and not before(other[other.size - 1], last)

  compare_three(last, last, last, before)
  ties_are_tied_items(run, last, before)
  ties_are_tied_items(other, last, before)
  prove every k in 0..other.size {
    before(other[k], last) or not before(other[other.size - 1], last)
  } by {
    compare_three(other[other.size - 1], other[k], last, before)
  }
}

// Only one order of some items is both sorted and stable.
proof fn stable_runs_agree<T>(a: [T], b: [T], before: fn(T, T) -> Bool) {
  require is_order(before), is_run(a, 0, a.size, before), is_run(b, 0, b.size, before)
  require has_same_ties(a, b, before)
  claim identical(a, b)
  decreases a.size

  if a.size >= 1 { last_is_greatest(a, b, before) }
  if b.size >= 1 { last_is_greatest(b, a, before) }
  if a.size == 0 { return }

  (a_rest, a_last, b_rest, b_last) =
    (a[..a.size - 1], a[a.size - 1], b[..b.size - 1], b[b.size - 1])
  prove identical(a, a_rest + [a_last]) and identical(b, b_rest + [b_last])
  ties_of_both(a_rest, [a_last], before)
  ties_of_both(b_rest, [b_last], before)
  ties_of_one(a_last, before)
  ties_of_one(b_last, before)
  compare_three(a_last, a_last, a_last, before)
  prove identical(ties(a_rest, a_last, before) + [a_last], ties(b_rest, a_last, before) + [b_last])
  prove identical(a_last, b_last)
  prove every item: T {
    identical(ties(a_rest, item, before), ties(b_rest, item, before))
  } by {
    end = ties([a_last], item, before)
    prove identical(ties(a_rest, item, before) + end, ties(b_rest, item, before) + end)
  }

  stable_runs_agree(a_rest, b_rest, before)
}

proof fn only_ties_matter<T>(a: [T], b: [T], before: fn(T, T) -> Bool) {
  require is_order(before)
  claim sorts_alike(a, b, before) == has_same_ties(a, b, before)

  sorting_is_stable(a, before)
  sorting_is_stable(b, before)
  if has_same_ties(a, b, before) {
    stable_runs_agree(simply_sorted(a, before), simply_sorted(b, before), before)
  }
}

pub proof fn run_stays<T>(run: [T], before: fn(T, T) -> Bool) {
  claim if ends_in_run(run, run.size, before) { identical(simply_sorted(run, before), run) }

  sorting_is_stable(run, before)
  if ends_in_run(run, run.size, before) {
    stable_runs_agree(simply_sorted(run, before), run, before)
  }
}

pub proof fn sorted_is_run<T>(items: [T], before: fn(T, T) -> Bool) {
  spec sorted = simply_sorted(items, before)
  claim if is_order(before) {
    is_run(sorted, 0, items.size, before) and sorts_alike(sorted, items, before)
  }

  sorting_is_stable(items, before)
  run_stays(sorted, before)
}

pub proof fn parts_sort_alike<T>(a: [T], b: [T], old_a: [T], old_b: [T], before: fn(T, T) -> Bool) {
  require is_order(before), sorts_alike(a, old_a, before), sorts_alike(b, old_b, before)
  claim sorts_alike(a + b, old_a + old_b, before)

  only_ties_matter(a, old_a, before)
  only_ties_matter(b, old_b, before)
  ties_of_both(a, b, before)
  ties_of_both(old_a, old_b, before)
  only_ties_matter(a + b, old_a + old_b, before)
}

pub proof fn alike_within<T>(now: [T], was: [T], start: Int, end: Int, before: fn(T, T) -> Bool) {
  spec is_alike = is_order(before) and sorts_alike(now[start..end], was[start..end], before)

  require differs_within(now, was, start, end)

  claim if is_alike { sorts_alike(now, was, before) }

  if not is_alike { return }
  prove identical(now, was[..start] + now[start..end] + was[end..])
  prove identical(was, was[..start] + was[start..end] + was[end..])
  parts_sort_alike(was[..start], now[start..end], was[..start], was[start..end], before)
  parts_sort_alike(
    was[..start] + now[start..end],
    was[end..],
    was[..start] + was[start..end],
    was[end..],
    before,
  )
}

// Sorting a part of a list makes a run there, and doesn't change how the list sorts.
pub proof fn sorted_within<T>(now: [T], was: [T], start: Int, end: Int, before: fn(T, T) -> Bool) {
  require differs_within(now, was, start, end)
  claim if is_order(before) and identical(now[start..end], simply_sorted(was[start..end], before)) {
    is_run(now, start, end, before) and sorts_alike(now, was, before)
  }

  sorted_is_run(was[start..end], before)
  alike_within(now, was, start, end, before)
  run_of_part(now, start, end, start, end, before)
}

// `now` is the result of a call that merges a part of `was`, if that has two runs.
pub proof fn merged_within<T>(
  now: [T],
  was: [T],
  start: Int,
  middle: Int,
  end: Int,
  before: fn(T, T) -> Bool,
) {
  require differs_within(now, was, start, end), start <= middle <= end
  require if are_runs(was[start..end], middle - start, before) {
    identical(now[start..end], simply_sorted(was[start..end], before))
  }

  claim if is_order(before)
      and is_run(was, start, middle, before)
      and is_run(was, middle, end, before) {
    is_run(now, start, end, before) and sorts_alike(now, was, before)
  }

  run_of_part(was, start, end, start, middle, before)
  run_of_part(was, start, end, middle, end, before)
  sorted_within(now, was, start, end, before)
}

// A run is the same thing, whether it's seen in a list or in a part of it.
pub proof fn run_of_part<T>(
  items: [T],
  first: Int,
  last: Int,
  start: Int,
  end: Int,
  before: fn(T, T) -> Bool,
) {
  spec part = items[first..last]

  require 0 <= first <= start <= end <= last <= items.size

  claim is_run(items, start, end, before) == is_run(part, start - first, end - first, before)

  prove every k in start..end { identical(items[k], part[k - first]) }
}

// An item can pass any that it has to come before.
pub proof fn passing_sorts_alike<T>(
  start: [T],
  front: [T],
  back: [T],
  end: [T],
  before: fn(T, T) -> Bool,
) {
  require is_order(before), all_precede(front, back, before)
  claim sorts_alike(start + front + back + end, start + back + front + end, before)

  passing_keeps_ties(front, back, before)
  only_ties_matter(front + back, back + front, before)
  parts_sort_alike(start, front + back, start, back + front, before)
  parts_sort_alike(start + (front + back), end, start + (back + front), end, before)
}

pub proof fn sorting_keeps_items<T>(items: [T], before: fn(T, T) -> Bool) {
  spec sorted = simply_sorted(items, before)

  require is_order(before)

  claim every k in 0..items.size {
    any other in items { identical(sorted[k], other) }
  }

  unfold simply_sorted(items, before)
  if items.size == 0 { return }
  rest = items[..items.size - 1]
  sorting_keeps_items(rest, before)
  sorting_is_stable(rest, before)
  moving_up_sorts(simply_sorted(rest, before), items[items.size - 1], before)
}

// Two parts can be sorted apart if no item has to cross between them.
pub proof fn sorted_apart<T>(front: [T], back: [T], before: fn(T, T) -> Bool) {
  spec joined = simply_sorted(front, before) + simply_sorted(back, before)

  require is_order(before), none_overtakes(front, back, before)

  claim identical(simply_sorted(front + back, before), joined)

  sorted_is_run(front, before)
  sorted_is_run(back, before)
  parts_sort_alike(simply_sorted(front, before), simply_sorted(back, before), front, back, before)
  prove none_overtakes(simply_sorted(front, before), simply_sorted(back, before), before) by {
    sorting_keeps_items(front, before)
    sorting_keeps_items(back, before)
  }

  prove is_run(joined, 0, joined.size, before)
  run_stays(joined, before)
}

pub proof fn neighbors_make_a_run<T>(items: [T], start: Int, end: Int, before: fn(T, T) -> Bool) {
  require is_order(before), 0 <= start <= end <= items.size
  require every k in start + 1..end { not before(items[k], items[k - 1]) }
  claim is_run(items, start, end, before)

  if end - start < 2 { return }
  neighbors_make_a_run(items, start, end - 1, before)
  prove every k in start..end - 1 { not before(items[end - 1], items[k]) } by {
    compare_three(items[end - 1], items[end - 2], items[k], before)
  }
}

// A merge can be cut in two at any point that it goes through.
pub proof fn merge_divides<T>(
  a: [T],
  b: [T],
  from: Cut,
  via: Cut,
  to: Cut,
  before: fn(T, T) -> Bool,
) {
  spec first = a[from.left..via.left] + b[from.right..via.right]
  spec second = a[via.left..to.left] + b[via.right..to.right]

  require is_order(before), divides(a, b, from, via, to, before)
  require is_run(a, from.left, to.left, before), is_run(b, from.right, to.right, before)

  claim identical(
    simply_sorted(a[from.left..to.left] + b[from.right..to.right], before),
    simply_sorted(first, before) + simply_sorted(second, before),
  )

  (a1, a2) = (a[from.left..via.left], a[via.left..to.left])
  (b1, b2) = (b[from.right..via.right], b[via.right..to.right])
  prove every i in 0..b1.size {
    every j in 0..a2.size { before(b1[i], a2[j]) and not before(a2[j], b1[i]) }
  } by {
    compare_three(b[via.right - 1], b1[i], a[via.left], before)
    compare_three(b1[i], a2[j], a[via.left], before)
    compare_three(a[via.left], b[via.right - 1], a[via.left], before)
  }

  prove every i in 0..a1.size {
    every j in 0..b2.size { not before(b2[j], a1[i]) }
  } by {
    compare_three(b2[j], b[via.right], a1[i], before)
    compare_three(b[via.right], a[via.left - 1], a1[i], before)
  }

  passing_sorts_alike(a1, b1, a2, b2, before)
  prove identical(a[from.left..to.left] + b[from.right..to.right], a1 + a2 + b1 + b2)
  prove identical(first + second, a1 + b1 + a2 + b2)
  prove none_overtakes(a1, a2, before) and none_overtakes(b1, b2, before)
  sorted_apart(first, second, before)
}

pub proof fn yields_each<T>(
  goal: [T],
  a: [T],
  b: [T],
  from: Cut,
  via: Cut,
  to: Cut,
  before: fn(T, T) -> Bool,
) {
  require yields(goal, a, b, from, to, before), divides(a, b, from, via, to, before)
  claim yields(goal, a, b, from, via, before) and yields(goal, a, b, via, to, before)

  unfold yields(goal, a, b, from, to, before)
  merge_divides(a, b, from, via, to, before)
  (whole, size) = (goal[from.at()..to.at()], via.at() - from.at())
  prove identical(goal[from.at()..via.at()], whole[..size])
    and identical(goal[via.at()..to.at()], whole[size..])
  unfold yields(goal, a, b, from, via, before)
  unfold yields(goal, a, b, via, to, before)
}

pub proof fn yields_stretch<T>(
  goal: [T],
  a: [T],
  b: [T],
  from: Cut,
  to: Cut,
  before: fn(T, T) -> Bool,
) {
  require yields(goal, a, b, from, to, before), from.left == to.left or from.right == to.right
  claim is_stretch(goal, a, b, from, to)

  unfold yields(goal, a, b, from, to, before)
  run = a[from.left..to.left] + b[from.right..to.right]
  prove is_run(run, 0, run.size, before)
  run_stays(run, before)
  prove every k in from.at()..to.at() { identical(goal[k], run[k - from.at()]) }
}

pub proof fn yields_all<T>(a: [T], b: [T], before: fn(T, T) -> Bool) {
  spec goal = simply_sorted(a + b, before)
  claim if are_runs(a + b, a.size, before) {
    yields(goal, a, b, keeping.cut(0, 0), keeping.cut(a.size, b.size), before)
  }

  prove identical((a + b)[..a.size], a) and identical((a + b)[a.size..], b)
  run_of_part(a + b, 0, a.size, 0, a.size, before)
  run_of_part(a + b, a.size, goal.size, a.size, goal.size, before)
  unfold yields(goal, a, b, keeping.cut(0, 0), keeping.cut(a.size, b.size), before)
}

// Runs that lie side by side are a merge of the items on each side of their middle.
pub proof fn neighbors_yield<T>(
  goal: [T],
  items: [T],
  start: Int,
  middle: Int,
  end: Int,
  before: fn(T, T) -> Bool,
) {
  spec a = items[..middle]
  spec b = items[middle..]
  spec from = keeping.cut(start, 0)
  spec to = keeping.cut(middle, end - middle)

  require 0 <= start <= middle <= end <= items.size, goal.size == items.size

  claim yields(goal, a, b, from, to, before)
    == (is_order(before)
      and is_run(items, start, middle, before)
      and is_run(items, middle, end, before)
      and identical(goal[start..end], simply_sorted(items[start..end], before)))

  prove identical(items[start..end], a[from.left..to.left] + b[from.right..to.right])
  run_of_part(items, 0, middle, start, middle, before)
  run_of_part(items, middle, items.size, middle, end, before)
  unfold yields(goal, a, b, from, to, before)
}

pub proof fn part_is_sorted<T>(items: [T], bounds: [Int], k: Int, before: fn(T, T) -> Bool) {
  spec goal = each_sorted(items, bounds, before)

  require are_bounds(bounds, items.size), 0 <= k < bounds.size - 1

  claim identical(
    goal[bounds[k]..bounds[k + 1]],
    simply_sorted(items[bounds[k]..bounds[k + 1]], before),
  )

  decreases bounds.size

  unfold each_sorted(items, bounds, before)
  if k == bounds.size - 2 { return }
  (rest, earlier) = (items[..bounds[bounds.size - 2]], bounds[..bounds.size - 1])
  part_is_sorted(rest, earlier, k, before)
  prove identical(rest[bounds[k]..bounds[k + 1]], items[bounds[k]..bounds[k + 1]])
  prove identical(
    goal[bounds[k]..bounds[k + 1]],
    each_sorted(rest, earlier, before)[bounds[k]..bounds[k + 1]],
  )
}

proof fn parts_sort_as_a_whole<T>(items: [T], bounds: [Int], before: fn(T, T) -> Bool) {
  require is_order(before), are_bounds(bounds, items.size)
  claim sorts_alike(each_sorted(items, bounds, before), items, before)
  decreases bounds.size

  unfold each_sorted(items, bounds, before)
  if bounds.size < 2 { return }
  (start, earlier) = (bounds[bounds.size - 2], bounds[..bounds.size - 1])
  (done, last) =
    (each_sorted(items[..start], earlier, before), simply_sorted(items[start..], before))
  parts_sort_as_a_whole(items[..start], earlier, before)
  sorted_is_run(items[start..], before)
  parts_sort_alike(done, last, items[..start], items[start..], before)
  prove identical(items, items[..start] + items[start..])
  prove identical(each_sorted(items, bounds, before), done + last)
}

pub proof fn parts_are_runs<T>(items: [T], bounds: [Int], before: fn(T, T) -> Bool) {
  spec goal = each_sorted(items, bounds, before)

  require are_bounds(bounds, items.size)

  claim if is_order(before) {
    are_all_runs(goal, bounds, before) and sorts_alike(goal, items, before)
  }

  if not is_order(before) { return }
  parts_sort_as_a_whole(items, bounds, before)
  prove every k in 0..bounds.size - 1 { is_run(goal, bounds[k], bounds[k + 1], before) } by {
    part_is_sorted(items, bounds, k, before)
    sorted_is_run(items[bounds[k]..bounds[k + 1]], before)
    run_of_part(goal, bounds[k], bounds[k + 1], bounds[k], bounds[k + 1], before)
  }
}

// An item that's added goes after its ties.
pub proof fn added_at<T>(items: [T], item: T, place: Int, before: fn(T, T) -> Bool) {
  spec run = simply_sorted(items, before)

  require is_order(before), 0 <= place <= items.size
  require place == 0 or not before(item, run[place - 1]),
    place == run.size or before(item, run[place])

  claim identical(simply_sorted(items + [item], before), run[..place] + [item] + run[place..])

  sorted_is_run(items, before)
  prove every k in place..run.size { before(item, run[k]) } by {
    compare_three(item, run[k], run[place], before)
  }

  prove every end in place..run.size + 1 {
    identical(moved_up(run[..end], item, before), run[..place] + [item] + run[place..end])
  } by {
    if end > place { prove identical(run[..end][..end - 1], run[..end - 1]) }
  }

  prove identical((items + [item])[..items.size], items) and identical(run[..run.size], run)
  unfold simply_sorted(items + [item], before)
}

proof fn moving_up_keeps_least<T>(
  run: [T],
  item: T,
  count: Int,
  limit: T,
  before: fn(T, T) -> Bool,
) {
  spec moved = moved_up(run, item, before)

  require is_order(before), is_run(run, 0, run.size, before), 0 <= count <= run.size
  require count == 0 or before(run[count - 1], limit)

  claim count == 0 or before(moved[count - 1], limit)
  claim if before(item, limit) { before(moved[count], limit) }

  if run.size == 0 { return }
  last = run[run.size - 1]
  if not before(item, last) {
    compare_three(item, last, limit, before)
    if count < run.size { compare_three(last, run[count], limit, before) }
  } else if count < run.size {
    moving_up_keeps_least(run[..run.size - 1], item, count, limit, before)
  } else {
    moving_up_sorts(run, item, before)
    compare_three(moved[count], moved[count - 1], limit, before)
  }
}

// If the first `count` items have to come before `limit`, they still do once all are sorted.
pub proof fn sorting_keeps_least<T>(items: [T], count: Int, limit: T, before: fn(T, T) -> Bool) {
  require is_order(before),
    1 <= count <= items.size,
    every k in 0..count { before(items[k], limit) }
  claim before(simply_sorted(items, before)[count - 1], limit)
  decreases items.size

  unfold simply_sorted(items, before)
  (rest, known) = (items[..items.size - 1], min(count, items.size - 1))
  if known >= 1 { sorting_keeps_least(rest, known, limit, before) }
  sorted_is_run(rest, before)
  moving_up_keeps_least(simply_sorted(rest, before), items[items.size - 1], known, limit, before)
}

// Says that the items are in order, and that those which tie are in the order of their numbers.
pub spec fn is_ranked<T>(items: [T], number: fn(T) -> Int, before: fn(T, T) -> Bool) -> Bool {
  is_run(items, 0, items.size, before) and every last in 0..items.size {
    every k in 0..last {
      before(items[k], items[last]) or number(items[k]) < number(items[last])
    }
  }
}

proof fn moving_up_ranks<T>(run: [T], item: T, number: fn(T) -> Int, before: fn(T, T) -> Bool) {
  require is_order(before),
    is_ranked(run, number, before),
    every other in run { number(other) < number(item) }
  claim is_ranked(moved_up(run, item, before), number, before)

  moving_up_sorts(run, item, before)
  if run.size >= 1 and before(item, run[run.size - 1]) {
    moving_up_sorts(run[..run.size - 1], item, before)
    moving_up_ranks(run[..run.size - 1], item, number, before)
  }
}

pub proof fn sorting_ranks<T>(items: [T], number: fn(T) -> Int, before: fn(T, T) -> Bool) {
  require is_order(before),
    every last in 0..items.size {
      every k in 0..last { number(items[k]) < number(items[last]) }
    }

  claim is_ranked(simply_sorted(items, before), number, before)

  unfold simply_sorted(items, before)
  if items.size == 0 { return }
  rest = items[..items.size - 1]
  sorting_ranks(rest, number, before)
  sorting_keeps_items(rest, before)
  moving_up_ranks(simply_sorted(rest, before), items[items.size - 1], number, before)
}
