// Why merges that are shared between threads give what one thread would.

part of sharing

// Says that the pairs lie from left to right among `size` items, and don't overlap.
spec fn lie_left_to_right(pairs: [Pair], size: Int) -> Bool {
  every last in 0..pairs.size {
    pairs[last].end <= size and every k in 0..last { pairs[k].end <= pairs[last].start }
  }
}

// Where the first `count` pairs end.
spec fn end_of(pairs: [Pair], count: Int) -> Int {
  if 1 <= count <= pairs.size { pairs[count - 1].end } else { 0 }
}

spec fn have_runs<T>(items: [T], pairs: [Pair], before: fn(T, T) -> Bool) -> Bool {
  opaque

  claim if result { is_order(before) }

  is_order(before) and every pair in pairs { pair.has_runs(items, before) }
}

// The first `end` items, with each pair merged.
spec fn each_merged<T>(items: [T], pairs: [Pair], end: Int, before: fn(T, T) -> Bool) -> List<T> {
  opaque

  require 0 <= end <= items.size
  claim result.size == end
  decreases pairs.size

  if pairs.size == 0 or pairs[pairs.size - 1].end > end { return items[..end] }
  last = pairs[pairs.size - 1]
  each_merged(items, pairs[..pairs.size - 1], last.start, before)
    + simply_sorted(items[last.start..last.end], before)
    + items[last.end..end]
}

// Says that merging each pair is all that it takes to make the first `end` items those of `goal`.
spec fn lead_to<T>(
  items: [T],
  pairs: [Pair],
  goal: [T],
  end: Int,
  before: fn(T, T) -> Bool,
) -> Bool {
  opaque

  claim if pairs.size == 0 and end == 0 { result }

  is_same(items, goal, end_of(pairs, pairs.size), end) and every k in 0..pairs.size {
    pairs[k].awaits(items, goal, before) and is_same(items, goal, end_of(pairs, k), pairs[k].start)
  }
}

proof fn last_leads<T>(items: [T], pairs: [Pair], goal: [T], end: Int, before: fn(T, T) -> Bool) {
  spec last = pairs[pairs.size - 1]
  spec rest = pairs[..pairs.size - 1]

  require pairs.size >= 1

  claim lead_to(items, pairs, goal, end, before)
    == (lead_to(items, rest, goal, last.start, before)
      and last.awaits(items, goal, before)
      and is_same(items, goal, last.end, end))

  prove every k in 0..pairs.size { end_of(rest, k) == end_of(pairs, k) }
  unfold lead_to(items, pairs, goal, end, before)
  unfold lead_to(items, rest, goal, last.start, before)
}

proof fn leading_is_merging<T>(
  items: [T],
  pairs: [Pair],
  goal: [T],
  end: Int,
  before: fn(T, T) -> Bool,
) {
  spec merged = each_merged(items, pairs, end, before)

  require lie_left_to_right(pairs, end), 0 <= end <= items.size, goal.size == items.size

  claim if is_order(before) {
    lead_to(items, pairs, goal, end, before)
      == (have_runs(items, pairs, before) and identical(goal[..end], merged))
  }

  decreases pairs.size

  unfold each_merged(items, pairs, end, before)
  unfold have_runs(items, pairs, before)
  if pairs.size == 0 {
    unfold lead_to(items, pairs, goal, end, before)
    return
  }

  (rest, last) = (pairs[..pairs.size - 1], pairs[pairs.size - 1])
  leading_is_merging(items, rest, goal, last.start, before)
  last_leads(items, pairs, goal, end, before)
  prove have_runs(items, pairs, before)
      == (have_runs(items, rest, before) and last.has_runs(items, before)) by {
    unfold have_runs(items, rest, before)
  }

  prove identical(
    goal[..end],
    goal[..last.start] + goal[last.start..last.end] + goal[last.end..end],
  )
  prove identical(merged[..last.start], each_merged(items, rest, last.start, before))
  prove identical(merged[last.start..last.end], simply_sorted(items[last.start..last.end], before))
  prove identical(merged[last.end..], items[last.end..end])
  prove is_same(items, goal, last.end, end) == identical(goal[last.end..end], items[last.end..end])
  unfold last.awaits(items, goal, before)
}

proof fn one_pair_leads<T>(items: [T], pairs: [Pair], k: Int, goal: [T], before: fn(T, T) -> Bool) {
  require lead_to(items, pairs, goal, items.size, before), 0 <= k <= pairs.size
  claim k == pairs.size or pairs[k].awaits(items, goal, before)
  claim is_same(
    items,
    goal,
    end_of(pairs, k),
    if k < pairs.size { pairs[k].start } else { items.size },
  )

  unfold lead_to(items, pairs, goal, items.size, before)
}

proof fn lead_further<T>(
  items: [T],
  pairs: [Pair],
  goal: [T],
  end: Int,
  further: Int,
  before: fn(T, T) -> Bool,
) {
  require lead_to(items, pairs, goal, end, before),
    end <= further,
    is_same(items, goal, end, further)
  claim lead_to(items, pairs, goal, further, before)

  unfold lead_to(items, pairs, goal, end, before)
  unfold lead_to(items, pairs, goal, further, before)
}

proof fn still_lead<T>(
  now: [T],
  was: [T],
  pairs: [Pair],
  goal: [T],
  end: Int,
  before: fn(T, T) -> Bool,
) {
  require lead_to(was, pairs, goal, end, before),
    lie_left_to_right(pairs, end),
    now.size == was.size,
    is_same(now, was, 0, end)
  claim lead_to(now, pairs, goal, end, before)

  unfold lead_to(was, pairs, goal, end, before)
  prove every k in 0..pairs.size { pairs[k].awaits(now, goal, before) } by {
    merges.still_awaits(pairs[k], now, was, goal, before)
  }

  unfold lead_to(now, pairs, goal, end, before)
}

// Pair k is next to be shared out, and has been narrowed to `pair`.
proof fn whole_is_shared<T>(
  items: [T],
  original: [T],
  shares: [Pair],
  pair: Pair,
  pairs: [Pair],
  k: Int,
  goal: [T],
  before: fn(T, T) -> Bool,
) {
  require 0 <= k < pairs.size, lie_left_to_right(pairs, items.size), items.size == original.size
  require lead_to(original, pairs, goal, items.size, before),
    lead_to(items, shares, goal, end_of(pairs, k), before)
  require is_same(items, original, end_of(pairs, k), items.size),
    pairs[k].narrows_to(pair, items, before)
  claim lead_to(items, shares + [pair], goal, pairs[k].end, before)
  claim lead_to(items, shares, goal, pair.start, before) and pair.awaits(items, goal, before)
  claim is_same(items, goal, pair.end, pairs[k].end)

  one_pair_leads(original, pairs, k, goal, before)
  merges.still_awaits(pairs[k], items, original, goal, before)
  merges.narrowed(pairs[k], pair, items, goal, before)
  lead_further(items, shares, goal, end_of(pairs, k), pair.start, before)
  prove (shares + [pair])[..shares.size] == shares
  last_leads(items, shares + [pair], goal, pairs[k].end, before)
}

// The lists are the items, and what they were before they crossed and before any did. The merges
// are the narrowed pair and its halves.
proof fn halves_are_shared<T>(
  lists: ([T], [T], [T]),
  shares: [Pair],
  parts: (Pair, Pair, Pair),
  pairs: [Pair],
  k: Int,
  goal: [T],
  before: fn(T, T) -> Bool,
) {
  spec now = lists.0
  spec was = lists.1
  spec pair = parts.0
  spec left = parts.1
  spec right = parts.2
  spec count = pair.middle - left.middle

  require 0 <= k < pairs.size,
    lie_left_to_right(pairs, was.size),
    was.size == lists.2.size,
    lie_left_to_right(shares, end_of(pairs, k))
  require lead_to(lists.2, pairs, goal, was.size, before),
    lead_to(was, shares, goal, end_of(pairs, k), before)
  require is_same(was, lists.2, end_of(pairs, k), was.size), pairs[k].narrows_to(pair, was, before)
  require left.start == pair.start, left.end == pair.middle, right.start == pair.middle
  require right.middle == pair.middle + count, right.end == pair.end
  require pair.crosses(count, was, before), have_crossed(now, was, pair.middle, count)

  claim lead_to(now, shares + [left] + [right], goal, pairs[k].end, before)

  whole_is_shared(was, lists.2, shares, pair, pairs, k, goal, before)
  still_lead(now, was, shares, goal, pair.start, before)
  merges.halved(pair, left, right, now, was, goal, before)
  prove (shares + [left])[..shares.size] == shares
    and (shares + [left] + [right])[..shares.size + 1] == shares + [left]
  last_leads(now, shares + [left], goal, right.start, before)
  last_leads(now, shares + [left] + [right], goal, pairs[k].end, before)
}

proof fn all_are_shared<T>(
  items: [T],
  original: [T],
  shares: [Pair],
  pairs: [Pair],
  goal: [T],
  before: fn(T, T) -> Bool,
) {
  spec end = end_of(pairs, pairs.size)

  require is_order(before),
    items.size == original.size,
    goal.size == items.size,
    end <= items.size,
    lie_left_to_right(shares, end)
  require lead_to(original, pairs, goal, items.size, before),
    lead_to(items, shares, goal, end, before)
  require is_same(items, original, end, items.size)

  claim have_runs(items, shares, before)
    and identical(each_merged(items, shares, items.size, before), goal)

  one_pair_leads(original, pairs, pairs.size, goal, before)
  lead_further(items, shares, goal, end, items.size, before)
  leading_is_merging(items, shares, goal, items.size, before)
}

spec fn starts_with_runs<T>(part: [T], share: Pair, before: fn(T, T) -> Bool) -> Bool {
  opaque

  share.size() <= part.size and are_runs(part[..share.size()], share.middle - share.start, before)
}

spec fn with_share_merged<T>(part: [T], share: Pair, before: fn(T, T) -> Bool) -> List<T> {
  opaque

  size = min(share.size(), part.size)
  simply_sorted(part[..size], before) + part[size..]
}

proof fn parts_have_shares<T>(items: [T], shares: [Pair], bounds: [Int], before: fn(T, T) -> Bool) {
  spec goal = each_merged(items, shares, items.size, before)

  require lie_left_to_right(shares, items.size),
    have_runs(items, shares, before),
    bounds.size == shares.size + 1
  require bounds[shares.size] == items.size,
    every k in 0..shares.size { bounds[k] == shares[k].start }

  claim identical(items[..bounds[0]], goal[..bounds[0]])
  claim every k in 0..shares.size {
    starts_with_runs(items[bounds[k]..bounds[k + 1]], shares[k], before)
  }

  claim every k in 0..shares.size {
    identical(
      goal[bounds[k]..bounds[k + 1]],
      with_share_merged(items[bounds[k]..bounds[k + 1]], shares[k], before),
    )
  }

  leading_is_merging(items, shares, goal, items.size, before)
  one_pair_leads(items, shares, 0, goal, before)
  prove every k in 0..shares.size {
    part = items[bounds[k]..bounds[k + 1]]
    starts_with_runs(part, shares[k], before)
      and identical(goal[bounds[k]..bounds[k + 1]], with_share_merged(part, shares[k], before))
  } by {
    one_pair_leads(items, shares, k, goal, before)
    one_pair_leads(items, shares, k + 1, goal, before)
    part_has_share(items, shares[k], bounds[k + 1], goal, before)
  }
}

proof fn part_has_share<T>(items: [T], share: Pair, end: Int, goal: [T], before: fn(T, T) -> Bool) {
  spec part = items[share.start..end]

  require share.awaits(items, goal, before), share.end <= end, is_same(items, goal, share.end, end)

  claim starts_with_runs(part, share, before)
    and identical(goal[share.start..end], with_share_merged(part, share, before))

  unfold share.awaits(items, goal, before)
  prove identical(part[..share.size()], items[share.start..share.end])
  prove identical(goal[share.start..end], goal[share.start..share.end] + part[share.size()..])
  ranking.run_of_part(items, share.start, share.end, share.start, share.middle, before)
  ranking.run_of_part(items, share.start, share.end, share.middle, share.end, before)
  unfold starts_with_runs(part, share, before)
  unfold with_share_merged(part, share, before)
}

proof fn merging_sorts_alike<T>(items: [T], pairs: [Pair], end: Int, before: fn(T, T) -> Bool) {
  require is_order(before), lie_left_to_right(pairs, end), 0 <= end <= items.size
  claim sorts_alike(each_merged(items, pairs, end, before), items[..end], before)
  decreases pairs.size

  unfold each_merged(items, pairs, end, before)
  if pairs.size == 0 { return }
  (rest, last) = (pairs[..pairs.size - 1], pairs[pairs.size - 1])
  (front, part, back) = (items[..last.start], items[last.start..last.end], items[last.end..end])
  (merged, sorted) = (each_merged(items, rest, last.start, before), simply_sorted(part, before))
  merging_sorts_alike(items, rest, last.start, before)
  ranking.sorted_is_run(part, before)
  ranking.parts_sort_alike(merged, sorted, front, part, before)
  ranking.parts_sort_alike(merged + sorted, back, front + part, back, before)
  prove identical(items[..end], front + part + back)
}

proof fn goal_has_run<T>(pair: Pair, items: [T], goal: [T], before: fn(T, T) -> Bool) {
  require pair.awaits(items, goal, before)
  claim is_run(goal, pair.start, pair.end, before)

  unfold pair.awaits(items, goal, before)
  ranking.sorted_is_run(items[pair.start..pair.end], before)
  ranking.run_of_part(goal, pair.start, pair.end, pair.start, pair.end, before)
}

// Says that the pairs are the runs between the bounds, and that `longer` has every other bound.
spec fn are_paired(bounds: [Size], pairs: [Pair], longer: [Size]) -> Bool {
  bounds.size >= 2
    and pairs.size == (bounds.size - 1) / 2
    and longer.size == bounds.size / 2 + 1
    and (every k in 0..pairs.size {
      pairs[k].start == bounds[2 * k]
        and pairs[k].middle == bounds[2 * k + 1]
        and pairs[k].end == bounds[2 * k + 2]
    })
    and every k in 0..longer.size { longer[k] == bounds[min(2 * k, bounds.size - 1)] }
}

proof fn level_is_merged<T>(
  items: [T],
  bounds: [Size],
  pairs: [Pair],
  longer: [Size],
  before: fn(T, T) -> Bool,
) {
  spec goal = each_merged(items, pairs, items.size, before)

  require are_bounds(bounds, items.size),
    are_paired(bounds, pairs, longer),
    lie_left_to_right(pairs, items.size)

  claim if are_all_runs(items, bounds, before) {
    have_runs(items, pairs, before)
      and are_all_runs(goal, longer, before)
      and sorts_alike(goal, items, before)
  }

  if not are_all_runs(items, bounds, before) { return }
  prove every k in 0..pairs.size { pairs[k].has_runs(items, before) } by {
    prove is_run(items, bounds[2 * k], bounds[2 * k + 1], before)
    prove is_run(items, bounds[2 * k + 1], bounds[2 * k + 2], before)
  }

  prove have_runs(items, pairs, before) by { unfold have_runs(items, pairs, before) }
  leading_is_merging(items, pairs, goal, items.size, before)
  merging_sorts_alike(items, pairs, items.size, before)
  prove every k in 0..longer.size - 1 { is_run(goal, longer[k], longer[k + 1], before) } by {
    one_pair_leads(items, pairs, k, goal, before)
    if k < pairs.size {
      goal_has_run(pairs[k], items, goal, before)
    } else {
      prove is_run(items, bounds[2 * k], bounds[2 * k + 1], before)
    }
  }
}

// Says that seam k is all that's out of place where parts k and k + 1 meet.
spec fn is_seam<T>(
  seam: Pair,
  k: Int,
  items: [T],
  bounds: [Size],
  before: fn(T, T) -> Bool,
) -> Bool {
  0 <= k < bounds.size - 2
    and bounds[k] <= bounds[k + 1] <= bounds[k + 2]
    and Pair { start: bounds[k], middle: bounds[k + 1], end: bounds[k + 2] }.narrows_to(
      seam, items, before,
    )
}

spec fn are_seams<T>(seams: [Pair], items: [T], bounds: [Size], before: fn(T, T) -> Bool) -> Bool {
  every k in 0..seams.size { is_seam(seams[k], k, items, bounds, before) }
}

// Merging a seam makes a run of its two parts, as far as no other merge has touched them.
proof fn seam_makes_a_run<T>(
  items: [T],
  whole: Pair,
  seam: Pair,
  goal: [T],
  start: Int,
  end: Int,
  before: fn(T, T) -> Bool,
) {
  require whole.has_runs(items, before),
    whole.narrows_to(seam, items, before),
    seam.awaits(items, goal, before)
  require whole.start <= start <= seam.start, seam.end <= end <= whole.end
  require is_same(items, goal, start, seam.start), is_same(items, goal, seam.end, end)
  claim is_run(goal, start, end, before)

  alone =
    items[..whole.start] + simply_sorted(items[whole.start..whole.end], before) + items[whole.end..]
  prove whole.awaits(items, alone, before) by { unfold whole.awaits(items, alone, before) }
  goal_has_run(whole, items, alone, before)
  merges.narrowed(whole, seam, items, alone, before)
  prove identical(goal[seam.start..seam.end], alone[seam.start..seam.end]) by {
    unfold seam.awaits(items, goal, before)
    unfold seam.awaits(items, alone, before)
  }

  prove every at in seam.start..seam.end { identical(goal[at], alone[at]) } by {
    prove identical(goal[at], goal[seam.start..seam.end][at - seam.start])
  }

  prove is_same(goal, alone, start, end)
}

proof fn seams_are_enough<T>(items: [T], bounds: [Size], seams: [Pair], before: fn(T, T) -> Bool) {
  spec goal = each_merged(items, seams, items.size, before)

  require are_bounds(bounds, items.size), seams.size == bounds.size - 2, seams.size >= 1
  require are_seams(seams, items, bounds, before), lie_left_to_right(seams, items.size)
  require every k in 1..seams.size { seams[k - 1].end < seams[k].start }

  claim if are_all_runs(items, bounds, before) {
    have_runs(items, seams, before) and identical(goal, simply_sorted(items, before))
  }

  if not are_all_runs(items, bounds, before) { return }
  prove every k in 0..seams.size {
    bounds[k] <= seams[k].start
      and seams[k].middle == bounds[k + 1]
      and seams[k].end <= bounds[k + 2]
      and seams[k].has_runs(items, before)
  } by {
    prove is_seam(seams[k], k, items, bounds, before)
    prove is_run(items, bounds[k], bounds[k + 1], before)
      and is_run(items, bounds[k + 1], bounds[k + 2], before)
  }

  prove have_runs(items, seams, before) by { unfold have_runs(items, seams, before) }
  leading_is_merging(items, seams, goal, items.size, before)
  prove every k in 0..seams.size {
    is_run(goal, end_of(seams, k), start_of(seams, k + 1, items.size), before)
  } by {
    prove is_seam(seams[k], k, items, bounds, before)
    prove is_run(items, bounds[k], bounds[k + 1], before)
      and is_run(items, bounds[k + 1], bounds[k + 2], before)
    one_pair_leads(items, seams, k, goal, before)
    one_pair_leads(items, seams, k + 1, goal, before)
    whole = Pair { start: bounds[k], middle: bounds[k + 1], end: bounds[k + 2] }
    seam_makes_a_run(
      items,
      whole,
      seams[k],
      goal,
      end_of(seams, k),
      start_of(seams, k + 1, items.size),
      before,
    )
  }

  // Each of those runs shares an item with the next.
  prove every k in 0..seams.size {
    every at in 1..start_of(seams, k + 1, items.size) { not before(goal[at], goal[at - 1]) }
  }

  prove start_of(seams, seams.size - 1 + 1, items.size) == items.size
  ranking.neighbors_make_a_run(goal, 0, goal.size, before)
  ranking.run_stays(goal, before)
  merging_sorts_alike(items, seams, items.size, before)
}

spec fn start_of(pairs: [Pair], k: Int, size: Int) -> Int {
  if 0 <= k < pairs.size { pairs[k].start } else { size }
}
