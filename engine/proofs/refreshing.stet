// Why a refresh puts the rows that left last, and the others in the simple sort's order, and why
// its ranks are true.

part of refreshing

proof fn leavers_are_last(plan: Plan, rows: [Int], left: [Int]) {
  spec all = rows + left
  spec staying = plan.size - left.size

  require plan.follows(all), is_rising(left)
  require every k in rows.size..all.size { plan.new_places[k] == plan.size - all.size }

  claim every k in 0..rows.size { plan.goal(rows[k]) == plan.goal_of_turn(k) }
  claim are_last(plan, left, staying)

  rising_rows_spread(plan.listed, plan.size)
  prove every k in 0..rows.size { all[k] == rows[k] and plan.goal(rows[k]) < staying }
  prove every k in 0..left.size { plan.goal(left[k]) == staying + k }

  prove every row in 0..plan.size { left.has(row) or plan.goal(row) < staying } by {
    if not plan.listed.has(row) { unlisted_goal(plan, row) }
  }
}

pub proof fn same_rows_stay<T>(items: [T], left: [Int], others: [Int]) {
  require every row in 0..items.size { left.has(row) == others.has(row) }
  claim identical(those_staying(items, left), those_staying(items, others))

  if items.size > 0 { same_rows_stay(items[..items.size - 1], left, others) }
}

proof fn index_finds_row(plan: Plan, row: Int) {
  require plan.is_tidy(), not plan.listed.has(row)
  claim unlisted_row(old_places_of(plan.listed), plan.index(row)) == row

  rising_rows_spread(plan.listed, plan.size)
}

// Says that the comparison and the promise can be trusted, and have decided the plan.
spec fn is_decided<T>(plan: Plan, rows: [Int], items: [T], before: fn(T, T) -> Bool) -> Bool {
  is_order(before)
    and is_promise_kept(items, plan.listed, before)
    and are_in_order(items, rows, rows.size, before)
    and rows.size <= plan.new_places.size
    and every k in 0..rows.size {
      is_new_place(items, old_places_of(plan.listed), rows[k], plan.new_places[k], before)
    }
}

// Two rows that end up side by side were either promised to be in order, or found to be.
proof fn neighbors_are_in_order<T>(
  plan: Plan,
  rows: [Int],
  row: Int,
  next: Int,
  items: [T],
  before: fn(T, T) -> Bool,
) {
  require plan.is_tidy(),
    plan.is_sound(),
    plan.size == items.size,
    is_decided(plan, rows, items, before)
  require every k in 0..rows.size { plan.goal(rows[k]) == plan.goal_of_turn(k) }
  require 0 <= row < items.size, 0 <= next < items.size, plan.goal(next) == plan.goal(row) + 1
  require rows.has(row) or not plan.listed.has(row), rows.has(next) or not plan.listed.has(next)
  claim precedes(items, row, next, before)

  placing.compare_three(items, row, next, row, before)
  if rows.find(row) is some(j) and rows.find(next) is some(k) {
    // Both changed, so they were neighbors in the sort of the changed rows too.
    prove k == j + 1
  } else if rows.find(row) is some(j) {
    index_finds_row(plan, next)

    // The search for the row's new place stopped at `next`.
    prove plan.new_places[j] == plan.index(next)
  } else if rows.find(next) is some(k) {
    unlisted_goal(plan, row)

    // The row was the last that the search for the new place of `next` passed.
    prove plan.new_places[k] == plan.index(row) + 1
  }
}

// The row that each position gets.
spec fn sources_of(plan: Plan) -> List<Int> {
  opaque

  claim result.size == plan.size

  range_list(0, plan.size).map(at => goals_of(plan).find(at) else -1)
}

proof fn every_position_is_filled(plan: Plan) {
  spec sources = sources_of(plan)

  require plan.is_sound()

  claim every at in 0..plan.size {
    0 <= sources[at] < plan.size and plan.goal(sources[at]) == at
  }

  pigeonhole_in_range(goals_of(plan), goal => goal, 0, plan.size)
}

spec fn all_precede<T>(items: [T], rows: [Int], count: Int, before: fn(T, T) -> Bool) -> Bool {
  count <= rows.size and every last in 0..count {
    every k in 0..last { precedes(items, rows[k], rows[last], before) }
  }
}

proof fn neighbors_settle_order<T>(items: [T], rows: [Int], count: Int, before: fn(T, T) -> Bool) {
  require is_order(before), count <= rows.size
  require every k in 1..count { precedes(items, rows[k - 1], rows[k], before) }
  claim all_precede(items, rows, count, before)

  if count < 2 { return }
  neighbors_settle_order(items, rows, count - 1, before)
}

// Says that `sources` names just the rows that stay, and that `out` has their records.
spec fn has_stayers<T>(out: [T], sources: [Int], items: [T], left: [Int]) -> Bool {
  out.size == sources.size
    and (every k in 0..out.size {
      0 <= sources[k] < items.size
        and not left.has(sources[k])
        and identical(out[k], items[sources[k]])
    })
    and every row in 0..items.size { left.has(row) or sources.has(row) }
}

// Without the table's last row they're sorted, and it's just where the simple sort would add it.
proof fn order_is_the_simple_one<T>(
  out: [T],
  sources: [Int],
  items: [T],
  left: [Int],
  before: fn(T, T) -> Bool,
) {
  require is_order(before), has_stayers(out, sources, items, left)
  require all_precede(items, sources, sources.size, before)
  claim identical(out, simply_sorted(those_staying(items, left), before))
  claim is_permutation(out, those_staying(items, left))
  decreases items.size

  if items.size == 0 { return }

  last = items.size - 1
  if sources.find(last) is some(at) {
    order_is_the_simple_one(out.without(at), sources.without(at), items[..last], left, before)

    ranking.added_at(those_staying(items[..last], left), items[last], at, before)
  } else {
    order_is_the_simple_one(out, sources, items[..last], left, before)
  }
}

proof fn stayers_are_sorted<T>(
  plan: Plan,
  listing: Listing,
  rows: [Int],
  now: [T],
  was: [T],
  before: fn(T, T) -> Bool,
) {
  spec staying = plan.size - listing.left.size

  require is_plan_for(plan, listing, rows), plan.is_sound(), is_carried_out(plan, now, was)
  require is_decided(plan, rows, was, before)

  claim identical(now[..staying], simply_sorted(those_staying(was, listing.left), before))
  claim is_permutation(now[..staying], those_staying(was, listing.left))

  sources = sources_of(plan)[..staying]
  every_position_is_filled(plan)

  prove every k in 1..staying { precedes(was, sources[k - 1], sources[k], before) } by {
    neighbors_are_in_order(plan, rows, sources[k - 1], sources[k], was, before)
  }

  neighbors_settle_order(was, sources, staying, before)
  order_is_the_simple_one(now[..staying], sources, was, listing.left, before)
}

// An unlisted row whose index is between two new places ends up between those two changed rows.
proof fn index_has_goal(plan: Plan, index: Int, k: Int) {
  spec row = unlisted_row(old_places_of(plan.listed), index)

  require plan.is_tidy(), 0 <= k < plan.new_places.size
  require 0 <= index < plan.new_places[k], k == 0 or plan.new_places[k - 1] <= index

  claim 0 <= row < plan.size and plan.goal(row) == index + k
}

// In a sorted table, the items that come before this one are all at the start.
proof fn neighbors_settle_rank<T>(run: [T], item: T, at: Int, before: fn(T, T) -> Bool) {
  require is_order(before), ranking.is_run(run, 0, run.size, before), 0 <= at < run.size
  require at == 0 or before(run[at - 1], item), not before(run[at], item)
  claim rank_among(run, item, before) == at + 1

  unfold rank_among(run, item, before)
  prove every k in 0..at { before(run[k], item) }
}

// Covers the first `count` changed rows, since one may take its rank from the last.
proof fn ranks_are_true<T>(
  plan: Plan,
  listing: Listing,
  rows: [Int],
  ranks: [Int],
  now: [T],
  was: [T],
  count: Int,
  before: fn(T, T) -> Bool,
) {
  spec staying = plan.size - listing.left.size
  spec stayers = those_staying(was, listing.left)

  require is_plan_for(plan, listing, rows), is_carried_out(plan, now, was)
  require is_order(before), are_in_order(was, rows, rows.size, before), are_below(rows, was.size)
  require identical(now[..staying], simply_sorted(stayers, before)),
    is_permutation(now[..staying], stayers)
  require 0 <= count <= rows.size, count <= ranks.size
  require every k in 0..count {
    is_rank(was, old_places_of(plan.listed), rows, plan.new_places, ranks, k, before)
  }

  claim every k in 0..count { ranks[k] == rank_among(stayers, was[rows[k]], before) }

  decreases count

  if count == 0 { return }
  k = count - 1
  ranks_are_true(plan, listing, rows, ranks, now, was, k, before)
  item = was[rows[k]]

  // Rows that tie have the same rows before them.
  if k > 0 and not beats(was, rows[k - 1], rows[k], before) and ranks[k] == ranks[k - 1] { return }

  // Otherwise the search compared the rows that end up on each side of the tie's start.
  (start, tie) = (if k == 0 { 0 } else { plan.new_places[k - 1] }, ranks[k] - k - 1)
  if tie > start { index_has_goal(plan, tie - 1, k) }
  if tie < plan.new_places[k] { index_has_goal(plan, tie, k) }
  ranking.sorting_is_stable(stayers, before)
  neighbors_settle_rank(now[..staying], item, tie + k, before)
}

// Whoever comes before `a` comes before `b`, and so does `a` itself if it stays.
proof fn better_rows_rank_higher<T>(
  items: [T],
  left: [Int],
  row: Int,
  a: T,
  b: T,
  before: fn(T, T) -> Bool,
) {
  spec stayers = those_staying(items, left)

  require is_order(before), not before(b, a)

  claim rank_among(stayers, a, before) <= rank_among(stayers, b, before)
  claim if 0 <= row < items.size
      and not left.has(row)
      and identical(items[row], a)
      and before(a, b) {
    rank_among(stayers, a, before) < rank_among(stayers, b, before)
  }

  decreases items.size

  if items.size == 0 { return }
  last = items.size - 1
  better_rows_rank_higher(items[..last], left, row, a, b, before)
}

// Of two moves, one has the better rank just when its row has to come before the other's.
pub proof fn ranks_are_fair<T>(
  report: Report,
  now: [T],
  was: [T],
  changed: [Int],
  left: [Int],
  before: fn(T, T) -> Bool,
) {
  require is_order(before),
    report.tracks(now, was),
    report.has_true_moves(changed, left),
    report.has_true_ranks(was, left, before)
  claim every a in report.moves {
    every b in report.moves { (a.rank < b.rank) == before(now[a.to], now[b.to]) }
  } by {
    if before(was[a.from], was[b.from]) {
      better_rows_rank_higher(was, left, a.from, was[a.from], was[b.from], before)
    } else {
      // This is the half that keeps `a` from a better rank that it hasn't earned.
      better_rows_rank_higher(was, left, b.from, was[b.from], was[a.from], before)
    }
  }
}
