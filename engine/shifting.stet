// Moves the records as a plan says. It compares nothing, so it can't fail partway.
//
// Rows only ever change places. The unlisted ones slide by swapping with listed ones, which fill
// the holes between them. That jumbles the listed rows, so `Holes` keeps the turn of the row in
// each hole, from left to right. Last, they're swapped among themselves.

part proofs/shifting

import ./holes { Holes }
import ./keeping { differs_within }
import ./listing { are_below }
import ./moves
import ./plan { Block, Plan, end_of, landings_are_goals }

// Says that each row of `was` is now where the plan sends it.
pub spec fn is_carried_out<T>(plan: Plan, now: [T], was: [T]) -> Bool {
  now.size == plan.size and was.size == plan.size and every row in 0..was.size {
    0 <= plan.goal(row) < now.size and identical(now[plan.goal(row)], was[row])
  }
}

spec fn is_ready(plan: Plan, blocks: [Block], size: Int) -> Bool {
  plan.size == size and plan.is_sound() and plan.has_blocks(blocks, size)
}

pub fn carry_out<T>(edit items: [T], plan: Plan, blocks: [Block]) {
  proved require plan.is_tidy(), is_ready(plan, blocks, items.size)
  claim is_carried_out(plan, items, old items)
  claim is_permutation(items, old items) by { sending_reorders(items, old items, goals_of(plan)) }
  claim terminates

  var holes = Holes.new(plan.turns)
  slide_down(edit items, edit holes, blocks, proof_only(plan))
  slide_up(edit items, edit holes, blocks, proof_only(plan))
  land(edit items, holes.into_list(), plan)
}

// Going from the start, a block's way is clear by the time that it's reached.
fn slide_down<T>(edit items: [T], edit holes: Holes, blocks: [Block], plan: ProofOnly<Plan>) {
  proved require is_ready(plan, blocks, items.size)
  claim have_slid_down(plan, items, old items, items.size)

  var ahead = 0
  for k, block in blocks {
    invariant have_slid_down(plan, items, old items, end_of(blocks, k))

    if block.is_listed { ahead += 1 }
    if block.is_listed or block.to >= block.start { continue }
    spec was = items
    (count, gap) = (block.end - block.start, block.start - block.to)
    prove block.to == plan.goal(block.start)
    moves.swap_down(edit items[block.to..block.end], count)
    holes.rotate_left(ahead - gap, ahead, count % gap)
    proof one_more_slides_down(plan, block, items, was, old items)
  }
}

fn slide_up<T>(edit items: [T], edit holes: Holes, blocks: [Block], plan: ProofOnly<Plan>) {
  proved require is_ready(plan, blocks, items.size)
  claim have_slid_up(plan, items, old items, 0)

  var ahead = holes.size
  for k, block in reverse blocks {
    invariant have_slid_up(plan, items, old items, end_of(blocks, k))

    if block.is_listed { ahead -= 1 }
    if block.is_listed or block.to <= block.start { continue }
    spec was = items
    (count, gap) = (block.end - block.start, block.to - block.start)
    prove block.to + count - 1 == plan.goal(block.end - 1)
    moves.swap_up(edit items[block.start..block.to + count], count)
    holes.rotate_right(ahead, ahead + gap, count % gap)
    proof one_more_slides_up(plan, block, items, was, old items)
  }
}

// The listed rows now fill their landings, and `turns` says whose row is at each.
//
// Each swap lands one row, so each pass lands at least half of those that are left. Following one
// cycle at a time would wait for memory at every swap.
fn land<T>(edit items: [T], take turns: List<Int>, plan: Plan) {
  for _ in 0..=turns.size {
    var is_done = true
    for at in 0..turns.size {
      turn = turns[at]
      if turn == at { continue }
      items.swap(plan.landing(at), plan.landing(turn))
      turns.swap(at, turn)
      is_done = false
    }

    if is_done { return }
  }
}
