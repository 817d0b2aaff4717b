// Why sliding blocks and then swapping the listed rows sends every row to its goal.

part of shifting

pub spec fn goals_of(plan: Plan) -> List<Int> {
  opaque

  claim result.size == plan.size and every row in 0..plan.size { result[row] == plan.goal(row) }

  range_list(0, plan.size).map(row => plan.goal(row))
}

proof fn sending_reorders<T: Exact>(now: [T], was: [T], goals: [Int]) {
  require now.size == was.size, goals.size == was.size, names_each_once(goals, was.size)
  require every row in 0..was.size { identical(now[goals[row]], was[row]) }
  claim is_permutation(now, was)
  decreases was.size

  if was.size == 0 { return }
  last = was.size - 1
  undone = now.swapped(goals[last], last)
  others = goals[..last].map(goal => if goal == last { goals[last] } else { goal })
  sending_reorders(undone[..last], was[..last], others)
}

// Says that the unlisted rows before `done` have slid down, if they had to, and the rest haven't.
spec fn have_slid_down<T>(plan: Plan, now: [T], first: [T], done: Int) -> Bool {
  now.size == first.size and every row in 0..first.size {
    at = if row < done { min(row, plan.goal(row)) } else { row }
    plan.listed.has(row) or (at >= 0 and identical(now[at], first[row]))
  }
}

// Says that the unlisted rows from `done` on have slid up too, if they had to.
spec fn have_slid_up<T>(plan: Plan, now: [T], first: [T], done: Int) -> Bool {
  now.size == first.size and every row in 0..first.size {
    from = min(row, plan.goal(row))
    at = if row >= done { plan.goal(row) } else { from }
    plan.listed.has(row) or (from >= 0 and at < now.size and identical(now[at], first[from]))
  }
}

proof fn one_more_slides_down<T>(plan: Plan, block: Block, now: [T], was: [T], first: [T]) {
  spec count = block.end - block.start

  require plan.is_sound(), plan.has_block(block), plan.size == first.size
  require not block.is_listed, block.to < block.start, have_slid_down(plan, was, first, block.start)
  require differs_within(now, was, block.to, block.end)
  require identical(now[block.to..block.to + count], was[block.start..block.end])

  claim have_slid_down(plan, now, first, block.end)
}

proof fn one_more_slides_up<T>(plan: Plan, block: Block, now: [T], was: [T], first: [T]) {
  spec end = block.to + block.end - block.start

  require plan.is_sound(), plan.has_block(block), plan.size == first.size
  require not block.is_listed, block.to > block.start, have_slid_up(plan, was, first, block.end)
  require differs_within(now, was, block.start, end)
  require identical(now[block.to..end], was[block.start..block.end])

  claim have_slid_up(plan, now, first, block.start)
}

// The listed rows' records, in their new order.
spec fn records_by_turn<T: Exact>(plan: Plan, items: [T]) -> List<T> {
  require plan.is_tidy(), plan.size == items.size

  range_list(0, plan.turns.size).map(turn => items[plan.listed[plan.turns.find(turn) else 0]])
}

// Says that the holes are at `spots`, and that `turns` says which of the `records` is in each.
spec fn are_in_holes<T: Exact>(items: [T], turns: [Int], records: [T], spots: [Int]) -> Bool {
  records.size == spots.size
    and turns.size == spots.size
    and names_each_once(turns, spots.size)
    and are_below(spots, items.size)
    and every k in 0..spots.size { identical(items[spots[k]], records[turns[k]]) }
}

// Where the holes are once the rows before `done` have slid down, if they had to. A hole's position
// is its own number, plus how many unlisted rows are ahead of it.
spec fn holes_going_down(plan: Plan, done: Int) -> List<Int> {
  opaque

  require plan.is_tidy()
  claim result.size == plan.listed.size and every k in 0..result.size {
    result[k] == max(plan.listed[k], k + min(plan.new_places[k], plan.index(done)))
  }

  range_list(0, plan.listed.size).map(k => {
    max(plan.listed[k], k + min(plan.new_places[k], plan.index(done)))
  })
}

// Where they are once the rows from `done` on have slid up too.
spec fn holes_going_up(plan: Plan, done: Int) -> List<Int> {
  opaque

  require plan.is_tidy()
  claim result.size == plan.listed.size and every k in 0..result.size {
    result[k] == max(k + plan.new_places[k], min(plan.listed[k], k + plan.index(done)))
  }

  range_list(0, plan.listed.size).map(k => {
    max(k + plan.new_places[k], min(plan.listed[k], k + plan.index(done)))
  })
}

// The listed rows' goals, in their new order.
spec fn goals_by_turn(plan: Plan) -> List<Int> {
  opaque

  require plan.is_tidy()
  claim result.size == plan.listed.size
    and every turn in 0..result.size { result[turn] == plan.goal_of_turn(turn) }

  range_list(0, plan.listed.size).map(turn => plan.goal_of_turn(turn))
}

proof fn holes_end_at_goals(plan: Plan) {
  require plan.is_tidy()
  claim holes_going_up(plan, 0) == goals_by_turn(plan)
}

proof fn turns_name_rows<T: Exact>(plan: Plan, items: [T]) {
  require plan.is_tidy(), plan.is_sound(), plan.size == items.size
  claim are_in_holes(items, plan.turns, records_by_turn(plan, items), holes_going_down(plan, 0))
  claim every k in 0..plan.turns.size {
    identical(records_by_turn(plan, items)[plan.turns[k]], items[plan.listed[k]])
  }

  turns_give_goals(plan)
  rising_rows_spread(plan.listed, plan.size)
}

proof fn holes_meet(plan: Plan) {
  require plan.is_tidy()
  claim holes_going_down(plan, plan.size) == holes_going_up(plan, plan.size)

  rising_rows_spread(plan.listed, plan.size)
}

// Says that each hole is wholly on one side of an unlisted block, before the refresh and after it.
spec fn lies_between_holes(plan: Plan, block: Block) -> Bool {
  (ahead, first) = (below(plan.listed, block.start), plan.index(block.start))
  (new_ahead, last) = (block.to - first, first + block.end - block.start)
  plan.is_tidy()
    and below(plan.listed, block.end) == ahead
    and 0 <= new_ahead <= plan.listed.size
    and 0 <= first < last <= plan.size - plan.listed.size
    and every k in 0..plan.listed.size {
      (if k < ahead { plan.listed[k] - k <= first } else { plan.listed[k] - k >= last })
        and if k < new_ahead { plan.new_places[k] <= first } else { plan.new_places[k] >= last }
    }
}

proof fn block_passes_holes(plan: Plan, block: Block) {
  require plan.is_tidy(), plan.has_block(block)
  claim below(plan.listed, block.end) == below(plan.listed, block.start) + Int(block.is_listed)
  claim block.is_listed or lies_between_holes(plan, block)
  claim if block.is_listed or block.to >= block.start {
    holes_going_down(plan, block.end) == holes_going_down(plan, block.start)
  }

  claim if block.is_listed or block.to <= block.start {
    holes_going_up(plan, block.end) == holes_going_up(plan, block.start)
  }

  rising_rows_spread(plan.listed, plan.size)
  if block.is_listed { return }
  unlisted_goal(plan, block.start)
  unlisted_goal(plan, block.end - 1)
  ahead = below(plan.listed, block.start)
  prove ahead == plan.listed.size or plan.listed[ahead] >= block.end
  prove below(plan.listed, block.end - 1) == ahead and below(plan.listed, block.end) == ahead
  prove lies_between_holes(plan, block)
}

proof fn sliding_down_tracks_holes<T: Exact>(
  plan: Plan,
  block: Block,
  by_count: Int,
  now: ([T], [Int]),
  was: ([T], [Int]),
  records: [T],
) {
  spec gap = block.start - block.to
  spec ahead = below(plan.listed, block.start)

  require lies_between_holes(plan, block), gap > 0, was.0.size == plan.size
  require are_in_holes(was.0, was.1, records, holes_going_down(plan, block.start))
  require is_rotated(now.1, was.1, ahead - gap, ahead, by_count)
  require differs_within(now.0, was.0, block.to, block.end)
  require every at in block.end - gap..block.end {
    identical(now.0[at], was.0[block.to + rotated_from(at - block.end + gap, by_count, gap)])
  }

  claim are_in_holes(now.0, now.1, records, holes_going_down(plan, block.end))
}

proof fn sliding_up_tracks_holes<T: Exact>(
  plan: Plan,
  block: Block,
  by_count: Int,
  now: ([T], [Int]),
  was: ([T], [Int]),
  records: [T],
) {
  spec gap = block.to - block.start
  spec ahead = below(plan.listed, block.start)

  require lies_between_holes(plan, block), gap > 0, was.0.size == plan.size
  require are_in_holes(was.0, was.1, records, holes_going_up(plan, block.end))
  require is_rotated(now.1, was.1, ahead, ahead + gap, by_count)
  require differs_within(now.0, was.0, block.start, block.end + gap)
  require every at in block.start..block.to {
    identical(now.0[at], was.0[block.end + rotated_from(at - block.start, by_count, gap)])
  }

  claim are_in_holes(now.0, now.1, records, holes_going_up(plan, block.start))
}

spec fn are_unlisted_same<T>(plan: Plan, now: [T], was: [T]) -> Bool {
  now.size == was.size and every row in 0..plan.size {
    at = plan.goal(row)
    plan.listed.has(row) or (0 <= at < now.size and identical(now[at], was[at]))
  }
}

proof fn listed_goals_are_free(plan: Plan) {
  spec goals = goals_by_turn(plan)

  require plan.is_tidy()

  claim every row in 0..plan.size {
    plan.listed.has(row) or (0 <= plan.goal(row) < plan.size and not goals.has(plan.goal(row)))
  } by {
    if not plan.listed.has(row) { unlisted_goal(plan, row) }
  }
}
