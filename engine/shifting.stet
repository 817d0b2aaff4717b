// Moves the records as a plan says. It compares nothing, so it can't fail partway.

part proofs/shifting

import ./keeping { differs_within }
import ./listing { are_below }
import ./moves { Swapping }
import ./plan { Block, Plan, end_of, landings_are_goals }

// Says that each row of `was` is now where the plan sends it.
pub spec fn is_carried_out<T>(plan: Plan, now: [T], was: [T]) -> Bool {
  now.size == plan.size and was.size == plan.size and every row in 0..was.size {
    0 <= plan.goal(row) < now.size and identical(now[plan.goal(row)], was[row])
  }
}

spec fn is_ready(plan: Plan, blocks: [Block], size: Int) -> Bool {
  plan.size == size and plan.is_sound() and plan.has_blocks(blocks, size)
}

pub fn carry_out<T>(edit items: [T], plan: Plan, blocks: [Block]) {
  proved require plan.is_tidy(), is_ready(plan, blocks, items.size)
  claim is_carried_out(plan, items, old items)
  claim is_permutation(items, old items) by { sending_reorders(items, old items, goals_of(plan)) }
  claim terminates

  if 2 * plan.listed.size <= items.size {
    slide_around_listed(edit items, plan, blocks)
  } else {
    // Scratch space can't hold so many rows, but a number for every row now grows with the lists.
    goals = List.filled_by(items.size, row => plan.new_position(row))
    prove goals == goals_of(plan)
    follow_cycles(edit items, goals)
  }
}

// The listed rows wait in scratch space, while the others slide into the gaps that they leave.
fn slide_around_listed<T>(edit items: [T], plan: Plan, blocks: [Block]) {
  proved require plan.is_tidy(), is_ready(plan, blocks, items.size)
  claim is_carried_out(plan, items, old items)

  var scratch: List<T> = plan.listed.map(row => items[row])
  slide_down(edit items, blocks, proof_only(plan))
  slide_up(edit items, blocks, proof_only(plan))
  proof landings_are_goals(plan)
  for k, landing in plan.landings {
    invariant scratch.size == plan.listed.size
    invariant every j in 0..k {
      identical(items[plan.landings[j]], (old items)[plan.listed[j]])
    }

    invariant every j in k..scratch.size { identical(scratch[j], (old items)[plan.listed[j]]) }
    invariant every row in 0..items.size {
      plan.listed.has(row) or identical(items[plan.goal(row)], (old items)[row])
    }

    prove every row in 0..items.size { row == plan.listed[k] or plan.goal(row) != landing }
    swap(edit items[landing], edit scratch[k])
  }
}

// Going from the start, a block's way is clear by the time that it's reached.
fn slide_down<T>(edit items: [T], blocks: [Block], plan: ProofOnly<Plan>) {
  proved require is_ready(plan, blocks, items.size)
  claim have_slid_down(plan, items, old items, items.size)

  for k, block in blocks {
    invariant have_slid_down(plan, items, old items, end_of(blocks, k))

    if block.is_listed or block.to >= block.start { continue }
    spec was = items
    prove block.to == plan.goal(block.start)
    Swapping<T> {}.slide_down(edit items[block.to..block.end], block.end - block.start)
    proof one_more_slides_down(plan, block, items, was, old items)
  }
}

fn slide_up<T>(edit items: [T], blocks: [Block], plan: ProofOnly<Plan>) {
  proved require is_ready(plan, blocks, items.size)
  claim have_slid_up(plan, items, old items, 0)

  for k, block in reverse blocks {
    invariant have_slid_up(plan, items, old items, end_of(blocks, k))

    if block.is_listed or block.to <= block.start { continue }
    spec was = items
    count = block.end - block.start
    prove block.to + count - 1 == plan.goal(block.end - 1)
    Swapping<T> {}.slide_up(edit items[block.start..block.to + count], count)
    proof one_more_slides_up(plan, block, items, was, old items)
  }
}

// `goals` says where each item goes. Each swap sends one there.
fn follow_cycles<T>(edit items: [T], take goals: List<Int>) {
  proved require names_each_once(goals, items.size)
  claim every row in 0..items.size { identical(items[(old goals)[row]], (old items)[row]) }

  for at in 0..items.size {
    invariant are_on_their_way(items, goals, old items, old goals, at)

    while goals[at] != at {
      invariant are_on_their_way(items, goals, old items, old goals, at)
      decreases misplaced(goals, goals.size)

      goal = goals[at]
      spec was = goals
      items.swap(at, goal)
      goals.swap(at, goal)
      proof fewer_are_misplaced(goals, was, goal, goals.size)
    }
  }

  prove every row in 0..items.size { goals[(old goals)[row]] == (old goals)[row] }
}
