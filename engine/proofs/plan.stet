// Why a plan gives each row a position of its own, and its blocks and stretches agree with it.

part of plan

pub proof fn each_is_listed_once(rows: [Int], listed: [Int]) {
  require is_rising(listed), is_permutation(rows, listed)
  claim rows.size == listed.size and rows.all_distinct(row => row)
  claim every row in rows {
    below(listed, row) < listed.size and listed[below(listed, row)] == row
  }

  claim every row in listed { rows.has(row) }

  permutation_distinct(rows, listed, row => row)
  permutation_has_same_items(rows, listed)
}

pub proof fn landings_are_goals(plan: Plan) {
  require plan.is_tidy()
  claim every k in 0..plan.listed.size { plan.goal(plan.listed[k]) == plan.landings[k] } by {
    listing.neighbors_settle_count(plan.listed, plan.listed[k], k)
    unfold plan.goal(plan.listed[k])
  }
}

// How many unlisted rows are ahead of this one.
pub spec fn Plan.rank(self, row: Int) -> Int { row - below(@listed, row) }

// An unlisted row ends up after just those listed ones whose place is at most its rank.
pub proof fn unlisted_goal(plan: Plan, row: Int) {
  spec rank = plan.rank(row)

  require plan.is_tidy(), 0 <= row < plan.size, not plan.listed.has(row)

  claim 0 <= rank < plan.size - plan.listed.size
  claim plan.goal(row) == rank + below(plan.places, rank + 1)
  claim every k in 0..plan.places.size {
    if plan.places[k] <= rank {
      plan.places[k] + k < plan.goal(row)
    } else {
      plan.goal(row) < plan.places[k] + k
    }
  }

  ahead = below(plan.listed, row)
  listing.rising_rows_spread(plan.listed, plan.size)
  prove ahead == 0 or plan.listed[ahead - 1] < row
  prove ahead == plan.listed.size or row < plan.listed[ahead]
  unfold plan.goal(row)
}

proof fn unlisted_keep_order(plan: Plan, row: Int, last: Int) {
  require plan.is_tidy(),
    0 <= row < last < plan.size,
    not plan.listed.has(row),
    not plan.listed.has(last)
  claim plan.goal(row) < plan.goal(last)

  (first, end) = (below(plan.listed, row), below(plan.listed, last))
  prove plan.rank(row) < plan.rank(last) by {
    listing.rising_rows_spread(plan.listed, plan.size)
    prove end <= first or (row < plan.listed[first] and plan.listed[end - 1] < last)
  }

  landed = below(plan.places, plan.rank(row) + 1)
  prove landed == 0 or plan.places[landed - 1] <= plan.rank(last)
  unlisted_goal(plan, row)
  unlisted_goal(plan, last)
}

proof fn goals_differ(plan: Plan, rows: [Int], row: Int, last: Int) {
  require plan.follows(rows), 0 <= row < last < plan.size
  claim plan.goal(row) != plan.goal(last)
  claim plan.listed.has(row) or plan.listed.has(last) or plan.goal(row) < plan.goal(last)

  each_is_listed_once(rows, plan.listed)
  if not plan.listed.has(row) { unlisted_goal(plan, row) }
  if not plan.listed.has(last) { unlisted_goal(plan, last) }
  if not plan.listed.has(row) and not plan.listed.has(last) { unlisted_keep_order(plan, row, last) }
}

proof fn no_goal_is_shared(plan: Plan, rows: [Int]) {
  require plan.follows(rows)
  claim plan.is_sound()

  prove every row in 0..plan.size { 0 <= plan.goal(row) < plan.size } by {
    if plan.listed.has(row) {
      each_is_listed_once(rows, plan.listed)
    } else {
      unlisted_goal(plan, row)
    }
  }

  prove every last in 0..plan.size {
    every row in 0..last {
      plan.goal(row) != plan.goal(last)
        and (plan.listed.has(row) or plan.listed.has(last) or plan.goal(row) < plan.goal(last))
    }
  } by {
    goals_differ(plan, rows, row, last)
  }
}

// Unlisted rows shift alike, up to where a listed row was or will be.
proof fn move_together(plan: Plan, start: Int, end: Int, ahead: Int, landed: Int) {
  require plan.is_tidy(), start < end, ahead == below(plan.listed, start)
  require 0 <= landed <= below(plan.places, start - ahead + 1)
  require ahead == plan.listed.size or end <= plan.listed[ahead]
  require landed == plan.places.size or end - ahead <= plan.places[landed]

  claim below(plan.listed, end) == ahead and landed <= below(plan.places, end - ahead + 1)
  claim every row in start..end {
    not plan.listed.has(row) and plan.goal(row) == row - ahead + landed
  } by {
    listing.neighbors_settle_count(plan.listed, row, ahead)
    listing.neighbors_settle_count(plan.places, row - ahead + 1, landed)
    unfold plan.goal(row)
  }

  listing.neighbors_settle_count(plan.listed, end, ahead)
  prove landed == 0 or plan.places[landed - 1] <= start - ahead
}

proof fn block_is_covered(now: [Stretch], was: [Stretch], block: Block) {
  spec at = now.size - 1

  require now.size >= 1, block.start < block.end, now[at].last == block.end - 1
  require (at == was.size and now[at].first == block.start)
    or (now.size == was.size
      and now[at].first == was[at].first
      and was[at].first <= block.start
      and was[at].last + 1 == block.start)
  require every k in 0..at { now[k] == was[k] }

  claim every row in 0..block.end { covers(now, row) == (covers(was, row) or block.start <= row) }
}
