// Why a plan gives each row a position of its own, and its blocks and stretches agree with it.

part of plan

pub proof fn turns_give_goals(plan: Plan) {
  require plan.is_tidy()
  claim every k in 0..plan.listed.size {
    plan.goal(plan.listed[k]) == plan.goal_of_turn(plan.turns[k])
  }
}

// How many unlisted rows are ahead of this one.
pub spec fn Plan.index(self, row: Int) -> Int { row - below(@listed, row) }

// An unlisted row ends up after just those listed ones whose new place is at most its index.
pub proof fn unlisted_goal(plan: Plan, row: Int) {
  spec index = plan.index(row)

  require plan.is_tidy(), 0 <= row < plan.size, not plan.listed.has(row)

  claim 0 <= index < plan.size - plan.listed.size
  claim plan.goal(row) == index + below(plan.new_places, index + 1)
  claim every k in 0..plan.new_places.size {
    if plan.new_places[k] <= index {
      plan.goal_of_turn(k) < plan.goal(row)
    } else {
      plan.goal(row) < plan.goal_of_turn(k)
    }
  }

  listing.rising_rows_spread(plan.listed, plan.size)
}

proof fn unlisted_keep_order(plan: Plan, row: Int, last: Int) {
  require plan.is_tidy(),
    0 <= row < last < plan.size,
    not plan.listed.has(row),
    not plan.listed.has(last)
  claim plan.goal(row) < plan.goal(last)

  prove plan.index(row) < plan.index(last) by { listing.rising_rows_spread(plan.listed, plan.size) }
}

proof fn goals_differ(plan: Plan, rows: [Int], row: Int, last: Int) {
  require plan.follows(rows), 0 <= row < last < plan.size
  claim plan.goal(row) != plan.goal(last)
  claim plan.listed.has(row) or plan.listed.has(last) or plan.goal(row) < plan.goal(last)

  if not plan.listed.has(row) and not plan.listed.has(last) { unlisted_keep_order(plan, row, last) }
}

proof fn no_goal_is_shared(plan: Plan, rows: [Int]) {
  require plan.follows(rows)
  claim plan.is_sound()

  prove every row in 0..plan.size { 0 <= plan.goal(row) < plan.size } by {
    if not plan.listed.has(row) { unlisted_goal(plan, row) }
  }

  prove every last in 0..plan.size {
    every row in 0..last {
      plan.goal(row) != plan.goal(last)
        and (plan.listed.has(row) or plan.listed.has(last) or plan.goal(row) < plan.goal(last))
    }
  } by {
    goals_differ(plan, rows, row, last)
  }
}
