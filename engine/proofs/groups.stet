// Why a window's indexes name each of its items once.

part of sweep

// The sum of the first `count` numbers.
spec fn total(numbers: [Place], count: Int) -> Int {
  claim result >= 0

  if 1 <= count <= numbers.size { total(numbers, count - 1) + numbers[count - 1] } else { 0 }
}

proof fn totals_grow(numbers: [Place], fewer: Int, more: Int) {
  require 0 <= fewer <= more <= numbers.size
  claim total(numbers, fewer) <= total(numbers, more)

  if fewer < more { totals_grow(numbers, fewer, more - 1) }
}

proof fn total_is_at_most(numbers: [Place], count: Int, most: Int) {
  require 0 <= count <= numbers.size, every k in 0..count { numbers[k] <= most }
  claim total(numbers, count) <= count * most

  if count > 0 { total_is_at_most(numbers, count - 1, most) }
}

proof fn only_first_counts(numbers: [Place], count: Int) {
  require 1 <= count <= numbers.size, every k in 1..count { numbers[k] == 0 }
  claim total(numbers, count) == numbers[0]

  if count > 1 { only_first_counts(numbers, count - 1) }
}

proof fn one_is_added_to(now: [Place], was: [Place], at: Int, count: Int) {
  require now.size == was.size, 0 <= at < now.size, 0 <= count <= now.size
  require every k in 0..count { k == at or now[k] == was[k] }
  claim total(now, count) == total(was, count) + if at < count { now[at] - was[at] } else { 0 }

  if count > 0 { one_is_added_to(now, was, at, count - 1) }
}

// How many items of the first `count` fresh pages are from this run.
spec fn share(fresh: [Size], count: Int, layout: Layout, run: Int) -> Int {
  claim result >= 0

  if not (1 <= count <= fresh.size) { return 0 }
  share(fresh, count - 1, layout, run)
    + if layout.run_at(fresh[count - 1]) == run { layout.page_size } else { 0 }
}

proof fn shares_grow(fresh: [Size], fewer: Int, more: Int, layout: Layout, run: Int) {
  require 0 <= fewer <= more <= fresh.size
  claim share(fresh, fewer, layout, run) <= share(fresh, more, layout, run)

  if fewer < more { shares_grow(fresh, fewer, more - 1, layout, run) }
}

// For each item of a window, the run that it's from and its place in that run's group.
spec fn owners_of(held: PerRun, fresh: [Size], layout: Layout) -> List<(Int, Int)> {
  opaque

  holders(held, layout.runs()) + fresh_owners(held, fresh, fresh.size, layout)
}

spec fn holders(held: PerRun, count: Int) -> List<(Int, Int)> {
  claim result.size == total(held, count)

  if not (1 <= count <= held.size) { return [] }
  holders(held, count - 1) + range_list(0, held[count - 1]).map(k => (count - 1, k))
}

spec fn fresh_owners(held: PerRun, fresh: [Size], count: Int, layout: Layout) -> List<(Int, Int)> {
  claim if 0 <= count <= fresh.size { result.size == count * layout.page_size }

  if not (1 <= count <= fresh.size) { return [] }
  run = layout.run_at(fresh[count - 1])
  first = held[run] + share(fresh, count - 1, layout, run)
  fresh_owners(held, fresh, count - 1, layout)
    + range_list(0, layout.page_size).map(k => (run, first + k))
}

// Says that `count` items from `start` on are this run's, from its place `first` on.
spec fn are_from(owners: [(Int, Int)], start: Int, count: Int, run: Int, first: Int) -> Bool {
  0 <= start
    and start + count <= owners.size
    and every at in start..start + count { owners[at] == (run, first + at - start) }
}

proof fn held_are_owned(held: PerRun, fresh: [Size], layout: Layout, run: Int) {
  require 0 <= run < layout.runs()
  claim are_from(owners_of(held, fresh, layout), total(held, run), held[run], run, 0)
  claim total(held, run + 1) <= total(held, layout.runs())

  prove every count in run + 1..layout.runs() + 1 {
    are_from(holders(held, count), total(held, run), held[run], run, 0)
  }
}

proof fn fresh_are_owned(held: PerRun, fresh: [Size], layout: Layout, k: Int) {
  spec start = total(held, layout.runs()) + k * layout.page_size

  spec run = layout.run_at(fresh[k])
  spec first = held[run] + share(fresh, k, layout, run)

  require 0 <= k < fresh.size

  claim are_from(owners_of(held, fresh, layout), start, layout.page_size, run, first)
  claim (k + 1) * layout.page_size <= fresh.size * layout.page_size

  prove every count in k + 1..fresh.size + 1 {
    are_from(
      fresh_owners(held, fresh, count, layout),
      k * layout.page_size,
      layout.page_size,
      run,
      first,
    )
  }
}

// Says that each run's group has been filled as far as its end, with indexes below `next` of the
// items that belong there.
spec fn are_grouped(
  indexes: Indexes,
  bounds: PerRun,
  ends: [Place],
  owners: [(Int, Int)],
  next: Int,
  runs: Int,
) -> Bool {
  0 <= runs <= min(most_runs, ends.size) and next <= owners.size and every run in 0..runs {
    bounds[run] <= ends[run] <= bounds[run + 1] and every at in bounds[run]..ends[run] {
      indexes[at] < next and owners[indexes[at]] == (run, at - bounds[run])
    }
  }
}

proof fn more_are_grouped(
  indexes: Indexes,
  was: Indexes,
  bounds: PerRun,
  ends: PerRun,
  owners: [(Int, Int)],
  next: Int,
  runs: Int,
  run: Int,
  count: Int,
) {
  spec start = ends[run]

  require 0 <= run < runs <= most_runs,
    starts_with_bounds(bounds, runs),
    0 <= count <= bounds[run + 1] - start
  require are_grouped(was, bounds, ends, owners, next, runs),
    are_from(owners, next, count, run, start - bounds[run])
  require is_same(indexes, was, 0, start), is_same(indexes, was, start + count, lanes.capacity)
  require every at in start..start + count { indexes[at] == next + at - start }

  claim are_grouped(
    indexes,
    bounds,
    ends.with_item_at(run, start + count),
    owners,
    next + count,
    runs,
  )
}

// The group that a place is in.
spec fn group_at(bounds: [Place], runs: Int, at: Int) -> Int {
  claim if 0 <= runs < bounds.size and bounds[0] <= at < bounds[runs] {
    0 <= result < runs and bounds[result] <= at < bounds[result + 1]
  }

  if not (1 <= runs < bounds.size) { return 0 }
  if bounds[runs - 1] <= at { runs - 1 } else { group_at(bounds, runs - 1, at) }
}

proof fn groups_name_each_once(
  indexes: Indexes,
  bounds: PerRun,
  ends: PerRun,
  owners: [(Int, Int)],
  runs: Int,
) {
  spec size = bounds[runs]

  require 0 <= runs <= most_runs, starts_with_bounds(bounds, runs)
  require every run in 0..runs { ends[run] == bounds[run + 1] }
  require are_grouped(indexes, bounds, ends, owners, size, runs)

  claim names_each_once(indexes, size)
    and are_grouped(indexes, bounds, bounds[1..], owners, size, runs)

  prove every at in 0..size {
    indexes[at] < size
      and owners[indexes[at]]
        == (group_at(bounds, runs, at), at - bounds[group_at(bounds, runs, at)])
  }
}

// Says that the ready parts of the first `count` groups have been copied to between the bounds.
spec fn are_ready(
  to: Indexes,
  from: Indexes,
  bounds: PerRun,
  groups: PerRun,
  held: PerRun,
  count: Int,
) -> Bool {
  0 <= count <= most_runs
    and (every run in 0..count + 1 { bounds[run] + total(held, run) == groups[run] })
    and every run in 0..count { is_copy(to, bounds[run], bounds[run + 1], from, groups[run]) }
}

// Says that the held parts of the first `count` groups have been copied, from `start` on.
spec fn are_held(
  to: Indexes,
  from: Indexes,
  start: Int,
  groups: PerRun,
  held: PerRun,
  count: Int,
) -> Bool {
  0 <= count <= most_runs and every run in 0..count {
    at = start + total(held, run)
    is_copy(to, at, at + held[run], from, groups[run + 1] - held[run])
  }
}

spec fn is_ready_first(
  to: Indexes,
  from: Indexes,
  bounds: PerRun,
  groups: PerRun,
  held: PerRun,
  runs: Int,
) -> Bool {
  are_ready(to, from, bounds, groups, held, runs)
    and are_held(to, from, bounds[runs], groups, held, runs)
}

proof fn ready_first_has_all(
  to: Indexes,
  from: Indexes,
  bounds: PerRun,
  groups: PerRun,
  held: PerRun,
  runs: Int,
  count: Int,
) {
  spec ready = bounds[runs]
  spec end = ready + total(held, count)

  require is_ready_first(to, from, bounds, groups, held, runs),
    starts_with_bounds(bounds, runs),
    0 <= count <= runs

  claim end <= lanes.capacity
    and is_permutation(to[..bounds[count]] + to[ready..end], from[..groups[count]])
  claim if count == runs { is_permutation(to[..groups[runs]], from[..groups[runs]]) }

  if count > 0 {
    run = count - 1
    ready_first_has_all(to, from, bounds, groups, held, runs, run)
    (split, at) = (groups[count] - held[run], end - held[run])
    prove to[..bounds[count]] == to[..bounds[run]] + from[groups[run]..split]
    prove to[ready..end] == to[ready..at] + from[split..groups[count]]
    prove from[..groups[count]]
      == from[..groups[run]] + from[groups[run]..split] + from[split..groups[count]]
    prove is_permutation(to[..bounds[count]] + to[ready..end], from[..groups[count]])
  }

  prove to[..end] == to[..ready] + to[ready..end]
}
