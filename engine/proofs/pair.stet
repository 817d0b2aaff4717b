// Why a merge can be narrowed and divided, and still give the same result.

part of pair

// Says that everything outside the pair is where `goal` has it, and that merging it does the rest.
pub spec fn Pair.is_all_that_awaits<T>(
  self,
  items: [T],
  goal: [T],
  before: fn(T, T) -> Bool,
) -> Bool {
  @awaits(items, goal, before) and keeping.differs_within(items, goal, @start, @end)
}

pub proof fn all_awaits<T>(pair: Pair, items: [T], before: fn(T, T) -> Bool) {
  spec goal = simply_sorted(items, before)

  require pair.start == 0, pair.end == items.size

  claim if are_runs(items, pair.middle, before) { pair.awaits(items, goal, before) }

  unfold pair.awaits(items, goal, before)
}

pub proof fn still_awaits<T>(pair: Pair, now: [T], was: [T], goal: [T], before: fn(T, T) -> Bool) {
  require now.size == was.size, is_same(now, was, pair.start, pair.end)
  claim if pair.awaits(was, goal, before) { pair.awaits(now, goal, before) }

  prove identical(now[pair.start..pair.end], was[pair.start..pair.end])

  unfold pair.awaits(was, goal, before)
  unfold pair.awaits(now, goal, before)
}

// `now` is the result of a call that merges the pair's part of `was`, if that has two runs.
pub proof fn merged<T>(pair: Pair, now: [T], was: [T], goal: [T], before: fn(T, T) -> Bool) {
  spec part = was[pair.start..pair.end]

  require pair.end <= was.size, now.size == was.size
  require if are_runs(part, pair.middle - pair.start, before) {
    identical(now[pair.start..pair.end], simply_sorted(part, before))
  }

  claim if pair.awaits(was, goal, before) { is_same(now, goal, pair.start, pair.end) }

  if not pair.awaits(was, goal, before) { return }
  unfold pair.awaits(was, goal, before)
  ranking.run_of_part(was, pair.start, pair.end, pair.start, pair.middle, before)
  ranking.run_of_part(was, pair.start, pair.end, pair.middle, pair.end, before)
  prove identical(now[pair.start..pair.end], goal[pair.start..pair.end])
  prove every k in pair.start..pair.end {
    identical(now[k], now[pair.start..pair.end][k - pair.start])
  }
}

// The left run can be merged with the start of the right one first.
pub proof fn partly_merged<T>(
  pair: Pair,
  next: Pair,
  now: [T],
  was: [T],
  goal: [T],
  before: fn(T, T) -> Bool,
) {
  spec start = pair.start
  spec end = pair.end

  require next.start == start, pair.middle <= next.middle, next.end == end, end <= was.size
  require keeping.differs_within(now, was, start, next.middle)
  require if are_runs(was[start..next.middle], pair.middle - start, before) {
    identical(now[start..next.middle], simply_sorted(was[start..next.middle], before))
  }

  claim if pair.awaits(was, goal, before) { next.awaits(now, goal, before) }

  if not pair.awaits(was, goal, before) { return }
  unfold pair.awaits(was, goal, before)
  ranking.merged_within(now, was, start, pair.middle, next.middle, before)
  ranking.run_of_part(was, start, next.middle, start, pair.middle, before)
  ranking.run_of_part(was, start, next.middle, pair.middle, next.middle, before)
  prove identical(now[start..end][..next.middle - start], now[start..next.middle])
  prove identical(was[start..end][..next.middle - start], was[start..next.middle])
  ranking.sorted_within(now[start..end], was[start..end], 0, next.middle - start, before)
  unfold next.awaits(now, goal, before)
}

// A pair is a merge of the items on each side of its middle.
proof fn awaiting_yields<T>(pair: Pair, items: [T], goal: [T], before: fn(T, T) -> Bool) {
  spec a = items[..pair.middle]
  spec b = items[pair.middle..]
  spec from = cut(pair.start, 0)
  spec to = cut(pair.middle, pair.end - pair.middle)

  require pair.end <= items.size, goal.size == items.size

  claim pair.awaits(items, goal, before) == ranking.yields(goal, a, b, from, to, before)

  ranking.neighbors_yield(goal, items, pair.start, pair.middle, pair.end, before)
  unfold pair.awaits(items, goal, before)
}

pub proof fn narrowed<T>(pair: Pair, inner: Pair, items: [T], goal: [T], before: fn(T, T) -> Bool) {
  require pair.narrows_to(inner, items, before)
  claim if pair.awaits(items, goal, before) {
    inner.awaits(items, goal, before)
      and is_same(items, goal, pair.start, inner.start)
      and is_same(items, goal, inner.end, pair.end)
  }

  if not pair.awaits(items, goal, before) { return }
  (a, b) = (items[..pair.middle], items[pair.middle..])
  (from, to) = (cut(pair.start, 0), cut(pair.middle, pair.end - pair.middle))
  (first, last) = (cut(inner.start, 0), cut(pair.middle, inner.end - pair.middle))
  awaiting_yields(pair, items, goal, before)
  ranking.yields_each(goal, a, b, from, first, to, before)
  ranking.yields_each(goal, a, b, first, last, to, before)
  ranking.yields_stretch(goal, a, b, from, first, before)
  ranking.yields_stretch(goal, a, b, last, to, before)
  awaiting_yields(inner, items, goal, before)
}

pub proof fn halved<T>(
  pair: Pair,
  left: Pair,
  right: Pair,
  now: [T],
  was: [T],
  goal: [T],
  before: fn(T, T) -> Bool,
) {
  spec count = pair.middle - left.middle

  require left.start == pair.start, left.end == pair.middle, right.start == pair.middle
  require right.middle == pair.middle + count, right.end == pair.end
  require pair.crosses(count, was, before), have_crossed(now, was, pair.middle, count)

  claim if pair.awaits(was, goal, before) {
    left.awaits(now, goal, before) and right.awaits(now, goal, before)
  }

  if not pair.awaits(was, goal, before) { return }
  (a, b) = (was[..pair.middle], was[pair.middle..])
  (from, via, to) =
    (cut(pair.start, 0), cut(left.middle, count), cut(pair.middle, pair.end - pair.middle))
  awaiting_yields(pair, was, goal, before)
  ranking.yields_each(goal, a, b, from, via, to, before)
  yielding_awaits(left, now, goal, a, b, from, via, before)
  yielding_awaits(right, now, goal, a, b, via, to, before)
}

proof fn yielding_awaits<T>(
  pair: Pair,
  items: [T],
  goal: [T],
  a: [T],
  b: [T],
  from: keeping.Cut,
  to: keeping.Cut,
  before: fn(T, T) -> Bool,
) {
  require ranking.yields(goal, a, b, from, to, before), goal.size == items.size
  require pair.start == from.at(), pair.middle == to.left + from.right, pair.end == to.at()
  require keeping.is_copy(items, pair.start, pair.middle, a, from.left)
  require keeping.is_copy(items, pair.middle, pair.end, b, from.right)
  claim pair.awaits(items, goal, before)

  unfold ranking.yields(goal, a, b, from, to, before)
  prove identical(items[pair.start..pair.end], a[from.left..to.left] + b[from.right..to.right])
  prove pair.has_runs(items, before)
  unfold pair.awaits(items, goal, before)
}
