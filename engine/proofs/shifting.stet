// Why sliding blocks and following cycles each send every row to its goal.

part of shifting

pub spec fn goals_of(plan: Plan) -> List<Int> {
  opaque

  claim result.size == plan.size and every row in 0..plan.size { result[row] == plan.goal(row) }

  range_list(0, plan.size).map(row => plan.goal(row))
}

spec fn names_each_once(goals: [Int], size: Int) -> Bool {
  goals.size == size and are_below(goals, size) and goals.all_distinct(goal => goal)
}

proof fn sending_reorders<T: Exact>(now: [T], was: [T], goals: [Int]) {
  require now.size == was.size, names_each_once(goals, was.size)
  require every row in 0..was.size { identical(now[goals[row]], was[row]) }
  claim is_permutation(now, was)
  decreases was.size

  if was.size == 0 { return }
  last = was.size - 1
  undone = now.swapped(goals[last], last)
  others = goals[..last].map(goal => if goal == last { goals[last] } else { goal })
  sending_reorders(undone[..last], was[..last], others)
}

// Says that the unlisted rows before `done` have slid down, if they had to, and the rest haven't.
spec fn have_slid_down<T>(plan: Plan, now: [T], first: [T], done: Int) -> Bool {
  now.size == first.size and every row in 0..first.size {
    at = if row < done { min(row, plan.goal(row)) } else { row }
    plan.listed.has(row) or (at >= 0 and identical(now[at], first[row]))
  }
}

// Says that the unlisted rows from `done` on have slid up too, if they had to.
spec fn have_slid_up<T>(plan: Plan, now: [T], first: [T], done: Int) -> Bool {
  now.size == first.size and every row in 0..first.size {
    from = min(row, plan.goal(row))
    at = if row >= done { plan.goal(row) } else { from }
    plan.listed.has(row) or (from >= 0 and at < now.size and identical(now[at], first[from]))
  }
}

proof fn one_more_slides_down<T>(plan: Plan, block: Block, now: [T], was: [T], first: [T]) {
  spec count = block.end - block.start

  require plan.is_sound(), plan.has_block(block), plan.size == first.size
  require not block.is_listed, block.to < block.start, have_slid_down(plan, was, first, block.start)
  require differs_within(now, was, block.to, block.end)
  require identical(now[block.to..block.to + count], was[block.start..block.end])

  claim have_slid_down(plan, now, first, block.end)
}

proof fn one_more_slides_up<T>(plan: Plan, block: Block, now: [T], was: [T], first: [T]) {
  spec end = block.to + block.end - block.start

  require plan.is_sound(), plan.has_block(block), plan.size == first.size
  require not block.is_listed, block.to > block.start, have_slid_up(plan, was, first, block.end)
  require differs_within(now, was, block.start, end)
  require identical(now[block.to..end], was[block.start..block.end])

  claim have_slid_up(plan, now, first, block.start)
}

// Says that each item still has the goal that it began with, and that the first `done` are there.
spec fn are_on_their_way<T>(
  items: [T],
  goals: [Int],
  first: [T],
  first_goals: [Int],
  done: Int,
) -> Bool {
  size = items.size
  first.size == size
    and first_goals.size == size
    and done <= size
    and names_each_once(goals, size)
    and (every at in 0..done { goals[at] == at })
    and every at in 0..size {
      every row in 0..size {
        goals[at] != first_goals[row] or identical(items[at], first[row])
      }
    }
}

// How many of the first `count` items aren't at their goals.
spec fn misplaced(goals: [Int], count: Int) -> Int {
  claim result >= 0

  if not (1 <= count <= goals.size) { return 0 }
  misplaced(goals, count - 1) + Int(goals[count - 1] != count - 1)
}

proof fn fewer_are_misplaced(now: [Int], was: [Int], placed: Int, count: Int) {
  require now.size == was.size, 0 <= placed < now.size, 0 <= count <= now.size
  require now[placed] == placed, was[placed] != placed
  require every at in 0..was.size { was[at] != at or now[at] == at }
  claim misplaced(now, count) + Int(placed < count) <= misplaced(was, count)

  if count > 0 { fewer_are_misplaced(now, was, placed, count - 1) }
}
