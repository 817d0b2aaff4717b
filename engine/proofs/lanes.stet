// Why lanes that take turns still write each index once, and in the right place.

part of lanes

// How far a pass has got, when it has taken `from[..left]` and `from[middle..right]`.
spec data Point { left: Int, middle: Int, right: Int }

// Where one pair of runs ends is the same point as where the next starts.
spec fn point(left: Int, middle: Int, right: Int) -> Point {
  if right == middle { return Point { left, middle: left, right: left } }
  if left == middle { return Point { left: right, middle: right, right } }
  Point { left, middle, right }
}

spec fn Lane.start(self) -> Point { point(@left, @middle, @right) }

spec fn Lane.end(self) -> Point { point(@left_end, @middle, @right_end) }

spec fn Lane.out_end(self) -> Int { @left_end + @right_end - @middle }

spec fn Lane.cut(self) -> Cut { cut(@left, @right - @middle) }

// Says that `to` starts with all that has been taken at a point.
spec fn is_done(to: Indexes, from: Indexes, at: Point) -> Bool {
  opaque

  0 <= at.left <= at.middle <= at.right <= capacity
    and is_permutation(
      to[..at.left + at.right - at.middle],
      from[..at.left] + from[at.middle..at.right],
    )
}

// Says that each lane starts where the one before it ends.
spec fn is_chain(lanes: [Lane]) -> Bool {
  every k in 1..lanes.size { lanes[k - 1].end() == lanes[k].start() }
}

// Says that these lanes lead from what's done to `next`, and only take the first `size` indexes.
spec fn are_waiting(lanes: [Lane], to: Indexes, from: Indexes, next: Point, size: Int) -> Bool {
  if lanes.size == 0 { return is_done(to, from, next) }

  is_done(to, from, lanes[0].start())
    and is_chain(lanes)
    and lanes[lanes.size - 1].end() == next
    and every lane in lanes { lane.right_end <= size }
}

proof fn one_more_waits(lanes: [Lane], earlier: [Lane], to: Indexes, from: Indexes, size: Int) {
  spec last = lanes[earlier.size]

  require lanes.size == earlier.size + 1, every k in 0..earlier.size { lanes[k] == earlier[k] }
  require are_waiting(earlier, to, from, last.start(), size), last.right_end <= size

  claim are_waiting(lanes, to, from, last.end(), size)
}

proof fn done_up_to(to: Indexes, from: Indexes, end: Int) {
  require 0 <= end <= capacity
  claim is_done(to, from, point(0, 0, end)) == is_permutation(to[..end], from[..end])

  unfold is_done(to, from, point(0, 0, end))
}

spec fn Lane.continues(self, earlier: Lane) -> Bool {
  @left_end == earlier.left_end
    and @right_end == earlier.right_end
    and @middle == earlier.middle
    and earlier.left <= @left
    and earlier.right <= @right
}

// Says that since it was `earlier`, the lane has written one stretch of a run, and nothing else.
spec fn Lane.has_moved(self, earlier: Lane, to: Indexes, was: Indexes, from: Indexes) -> Bool {
  @continues(earlier)
    and is_stretch(to, from[..@middle], from[@middle..], earlier.cut(), @cut())
    and is_same(to, was, 0, earlier.out())
    and is_same(to, was, @out(), capacity)
}

spec fn Lane.has_filled(self, first: Lane, to: Indexes, from: Indexes) -> Bool {
  fills(to, from[..@middle], from[@middle..], first.cut(), @cut())
}

spec fn write_separately(lanes: [Lane]) -> Bool {
  every k in 0..lanes.size {
    every j in 0..k { lanes[j].out_end() <= lanes[k].out() }
  }
}

// Says that the lanes, which began as `merges` when `to` was `blank`, have written all that they've
// taken, and nothing else.
spec fn are_going(
  lanes: [Lane],
  merges: [Lane],
  to: Indexes,
  blank: Indexes,
  from: Indexes,
) -> Bool {
  opaque

  claim if result {
    every k in merges.size..lanes.size { lanes[k].size() == 0 }
  }

  claim if result {
    merges.size <= lanes.size and every k in 0..merges.size { lanes[k].continues(merges[k]) }
  }

  1 <= merges.size <= lanes.size
    and write_separately(merges)
    and (every k in merges.size..lanes.size { lanes[k].size() == 0 })
    and (every k in 0..merges.size { lanes[k].continues(merges[k]) })
    and (every k in 0..merges.size { lanes[k].has_filled(merges[k], to, from) })
    and is_same(to, blank, 0, merges[0].out())
    and is_same(to, blank, merges[merges.size - 1].out_end(), capacity)
}

spec fn work_in(lanes: [Lane]) -> Int {
  claim result >= 0

  lanes.sum(lane => lane.size())
}

proof fn lanes_start(lanes: [Lane], merges: [Lane], to: Indexes, from: Indexes) {
  require 1 <= merges.size <= lanes.size, is_chain(merges), lanes[..merges.size] == merges
  require every k in merges.size..lanes.size { lanes[k].size() == 0 }
  claim are_going(lanes, merges, to, to, from)

  prove every k in 1..merges.size { merges[k - 1].out_end() == merges[k].out() }
  prove every k in 0..merges.size {
    every j in 0..k { merges[j].out_end() <= merges[k].out() }
  }
}

proof fn lane_moved(
  lanes: [Lane],
  k: Int,
  lane: Lane,
  merges: [Lane],
  to: Indexes,
  was: Indexes,
  blank: Indexes,
  from: Indexes,
) {
  require are_going(lanes, merges, was, blank, from), 0 <= k < merges.size
  require lane.has_moved(lanes[k], to, was, from)
  claim are_going(lanes.with_item_at(k, lane), merges, to, blank, from)
  claim work_in(lanes.with_item_at(k, lane)) == work_in(lanes) - lanes[k].size() + lane.size()

  (a, b) = (from[..lane.middle], from[lane.middle..])
  keeping.fills_on(to, was, a, b, merges[k].cut(), lanes[k].cut(), lane.cut())
  prove every j in 0..merges.size {
    if j != k { lanes[j].has_filled(merges[j], to, from) }
  } by {
    middle = lanes[j].middle
    keeping.still_fills(to, was, from[..middle], from[middle..], merges[j].cut(), lanes[j].cut())
  }
}

proof fn lanes_end(lanes: [Lane], merges: [Lane], to: Indexes, blank: Indexes, from: Indexes) {
  require are_going(lanes, merges, to, blank, from), is_chain(merges)
  require is_done(blank, from, merges[0].start())
  require every k in 0..merges.size { lanes[k].size() == 0 }
  claim is_done(to, from, merges[merges.size - 1].end())
  claim is_same(to, blank, merges[merges.size - 1].out_end(), capacity)
  claim is_same(to, blank, 0, merges[0].out())
  claim every k in 0..merges.size { lanes[k].out() == merges[k].out_end() }

  prove to[..merges[0].out()] == blank[..merges[0].out()]
  prove is_done(to, from, merges[0].start())
  prove every k in 0..merges.size { is_done(to, from, merges[k].end()) } by {
    lane_is_done(lanes[k], merges[k], to, from)
  }
}

proof fn lane_is_done(lane: Lane, first: Lane, to: Indexes, from: Indexes) {
  require lane.continues(first), lane.size() == 0, lane.has_filled(first, to, from)
  require is_done(to, from, first.start())
  claim is_done(to, from, first.end())

  (a, b) = (from[..lane.middle], from[lane.middle..])
  done_is_filled(first, to, from)
  done_is_filled(lane, to, from)
  keeping.fills_both(to, a, b, cut(0, 0), first.cut(), lane.cut())
}

proof fn done_is_filled(lane: Lane, to: Indexes, from: Indexes) {
  spec a = from[..lane.middle]
  spec b = from[lane.middle..]
  claim is_done(to, from, lane.start()) == fills(to, a, b, cut(0, 0), lane.cut())

  at = lane.start()
  prove from[..at.left] + from[at.middle..at.right]
    == a[..lane.left] + b[..lane.right - lane.middle]
  unfold fills(to, a, b, cut(0, 0), lane.cut())
}

spec fn are_idle(lanes: [Lane], count: Int) -> Bool {
  count <= lanes.size and every k in 0..count { not lanes[k].is_busy() }
}

// Says that the last index that the lane has taken from each run beats the other run's next.
spec fn Lane.has_won<T>(
  self,
  earlier: Lane,
  items: [T],
  from: Indexes,
  before: fn(T, T) -> Bool,
) -> Bool {
  @continues(earlier)
    and (@left == earlier.left
      or @right == @right_end
      or (first_are_below(from, @right_end, items.size)
        and not before(items[from[@right]], items[from[@left - 1]])))
    and (@right == earlier.right
      or @left == @left_end
      or (first_are_below(from, @right_end, items.size)
        and before(items[from[@right - 1]], items[from[@left]])))
}

spec fn Lane.last_cut(self) -> Cut { cut(@left_end, @right_end - @middle) }

// Says that merging what's left of the lane gives what `goal` has there. `seen` is the items that
// the pass's indexes stand for.
spec fn Lane.yields<T>(self, goal: [T], seen: [T], before: fn(T, T) -> Bool) -> Bool {
  @right_end <= seen.size
    and ranking.yields(goal, seen[..@middle], seen[@middle..], @cut(), @last_cut(), before)
}

spec fn all_yield<T>(lanes: [Lane], goal: [T], seen: [T], before: fn(T, T) -> Bool) -> Bool {
  every k in 0..lanes.size { lanes[k].yields(goal, seen, before) }
}

// Says that `to` is right as far as these lanes, or else up to `next`, and that they'll go on so.
spec fn will_yield<T>(
  lanes: [Lane],
  next: Int,
  to: Indexes,
  items: [T],
  seen: [T],
  goal: [T],
  before: fn(T, T) -> Bool,
) -> Bool {
  stand_for(to, items, goal, 0, if lanes.size == 0 { next } else { lanes[0].out() })
    and all_yield(lanes, goal, seen, before)
}

proof fn pair_yields<T>(
  lane: Lane,
  seen: [T],
  runs: Bounds,
  level: Depth,
  pair: Int,
  before: fn(T, T) -> Bool,
) {
  spec goal = each_sorted(seen, runs.list(level - 1), before)

  require 1 <= level <= runs.depth, 0 <= pair < 1 << (level - 1), seen.size == runs.size
  require lane.left == runs.at(level, 2 * pair), lane.middle == runs.at(level, 2 * pair + 1)
  require lane.left_end == lane.middle,
    lane.right == lane.middle,
    lane.right_end == runs.at(level, 2 * pair + 2)

  claim if are_all_runs(seen, runs.list(level), before) { lane.yields(goal, seen, before) }

  if not are_all_runs(seen, runs.list(level), before) { return }
  bounds.each_level_covers(runs, level - 1)
  bounds.levels_agree(runs, level, pair)
  bounds.levels_agree(runs, level, pair + 1)
  ranking.part_is_sorted(seen, runs.list(level - 1), pair, before)
  prove 2 * pair + 2 <= 1 << level
  prove ranking.is_run(seen, runs.list(level)[2 * pair], runs.list(level)[2 * pair + 1], before)
  prove ranking.is_run(seen, runs.list(level)[2 * pair + 1], runs.list(level)[2 * pair + 2], before)
  ranking.neighbors_yield(goal, seen, lane.left, lane.middle, lane.right_end, before)
}

proof fn both_yield<T>(
  first: Lane,
  rest: Lane,
  whole: Lane,
  items: [T],
  from: Indexes,
  seen: [T],
  goal: [T],
  before: fn(T, T) -> Bool,
) {
  require first == Lane { ..whole, left_end: rest.left, right_end: rest.right }
  require whole.yields(goal, seen, before), rest.has_won(whole, items, from, before)
  require stand_for(from, items, seen, 0, seen.size)
  claim first.yields(goal, seen, before) and rest.yields(goal, seen, before)

  (a, b) = (seen[..whole.middle], seen[whole.middle..])
  ranking.yields_each(goal, a, b, whole.cut(), rest.cut(), whole.last_cut(), before)
}

// Says that if the lanes began as they should, all that they've written is right.
spec fn are_right<T>(
  lanes: [Lane],
  merges: [Lane],
  to: Indexes,
  items: [T],
  seen: [T],
  goal: [T],
  before: fn(T, T) -> Bool,
) -> Bool {
  opaque

  not all_yield(merges, goal, seen, before)
    or (merges.size <= lanes.size and every k in 0..merges.size {
      lanes[k].yields(goal, seen, before)
        and stand_for(to, items, goal, merges[k].out(), lanes[k].out())
    })
}

proof fn lanes_start_right<T>(
  lanes: [Lane],
  merges: [Lane],
  to: Indexes,
  items: [T],
  seen: [T],
  goal: [T],
  before: fn(T, T) -> Bool,
) {
  require merges.size <= lanes.size, lanes[..merges.size] == merges
  claim are_right(lanes, merges, to, items, seen, goal, before)

  prove every k in 0..merges.size { lanes[k] == merges[k] }

  unfold are_right(lanes, merges, to, items, seen, goal, before)
}

// The arrays are `to`, what it was before the step and before the first, and `from`.
proof fn lane_won<T>(
  lanes: [Lane],
  k: Int,
  lane: Lane,
  merges: [Lane],
  arrays: (Indexes, Indexes, Indexes, Indexes),
  items: [T],
  seen: [T],
  goal: [T],
  before: fn(T, T) -> Bool,
) {
  spec to = arrays.0
  spec was = arrays.1
  spec from = arrays.3
  spec moved = lanes.with_item_at(k, lane)

  require are_going(lanes, merges, was, arrays.2, from), 0 <= k < merges.size
  require are_right(lanes, merges, was, items, seen, goal, before),
    stand_for(from, items, seen, 0, seen.size)
  require lane.has_moved(lanes[k], to, was, from), lane.has_won(lanes[k], items, from, before)

  claim are_right(moved, merges, to, items, seen, goal, before)

  unfold are_right(moved, merges, to, items, seen, goal, before)
  if not all_yield(merges, goal, seen, before) { return }
  unfold are_right(lanes, merges, was, items, seen, goal, before)
  prove write_separately(merges) by { unfold are_going(lanes, merges, was, arrays.2, from) }
  stretch_is_right(lane, lanes[k], to, from, items, seen, goal, before)
  prove every j in 0..merges.size { stand_for(to, items, goal, merges[j].out(), moved[j].out()) }
}

proof fn stretch_is_right<T>(
  lane: Lane,
  earlier: Lane,
  to: Indexes,
  from: Indexes,
  items: [T],
  seen: [T],
  goal: [T],
  before: fn(T, T) -> Bool,
) {
  require earlier.yields(goal, seen, before), lane.has_won(earlier, items, from, before)
  require stand_for(from, items, seen, 0, seen.size)
  require is_stretch(to, from[..lane.middle], from[lane.middle..], earlier.cut(), lane.cut())
  claim lane.yields(goal, seen, before) and stand_for(to, items, goal, earlier.out(), lane.out())

  (a, b) = (seen[..lane.middle], seen[lane.middle..])
  ranking.yields_each(goal, a, b, earlier.cut(), lane.cut(), lane.last_cut(), before)
  ranking.yields_stretch(goal, a, b, earlier.cut(), lane.cut(), before)
}

proof fn lanes_end_right<T>(
  lanes: [Lane],
  merges: [Lane],
  to: Indexes,
  items: [T],
  seen: [T],
  goal: [T],
  before: fn(T, T) -> Bool,
) {
  require 1 <= merges.size <= lanes.size,
    are_right(lanes, merges, to, items, seen, goal, before),
    is_chain(merges)
  require every k in 0..merges.size { lanes[k].out() == merges[k].out_end() }
  claim if all_yield(merges, goal, seen, before) {
    stand_for(to, items, goal, merges[0].out(), merges[merges.size - 1].out_end())
  }

  if not all_yield(merges, goal, seen, before) { return }
  unfold are_right(lanes, merges, to, items, seen, goal, before)
  prove every k in 1..merges.size { merges[k - 1].out_end() == merges[k].out() }
  prove every k in 0..merges.size {
    stand_for(to, items, goal, merges[0].out(), merges[k].out_end())
  }
}
