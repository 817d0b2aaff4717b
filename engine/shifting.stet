// Moves the records as a plan says. It compares nothing, so it can't fail partway.
// plan.stet explains the words.
//
// Rows only ever change places. The unlisted ones slide by swapping with listed ones, which fill
// the holes between them. That jumbles the listed rows, so `Holes` keeps the turn of the row in
// each hole, from left to right. Last, they're swapped among themselves.

part proofs/shifting

import ./holes { Holes, is_rotated }
import ./keeping { differs_within }
import ./listing { below, rising_rows_spread }
import ./numbers { are_below, fewer_are_misplaced, misplaced, names_each_once }
import ./plan { Block, Plan, end_of, turns_give_goals, unlisted_goal }
import ./swaps { rotated_from }

// Says that each row of `was` is now where the plan sends it.
pub spec fn is_carried_out<T>(plan: Plan, now: [T], was: [T]) -> Bool {
  now.size == plan.size and was.size == plan.size and every row in 0..was.size {
    0 <= plan.goal(row) < now.size and identical(now[plan.goal(row)], was[row])
  }
}

spec fn is_ready(plan: Plan, blocks: [Block], size: Int) -> Bool {
  plan.size == size and plan.is_tidy() and plan.is_sound() and plan.has_blocks(blocks, size)
}

pub fn carry_out<T>(edit items: [T], plan: Plan, blocks: [Block]) {
  proved require is_ready(plan, blocks, items.size)
  claim is_carried_out(plan, items, old items)
  claim is_permutation(items, old items) by { sending_reorders(items, old items, goals_of(plan)) }
  claim terminates

  spec records = records_by_turn(plan, items)
  proof turns_name_rows(plan, items)
  var holes = Holes.new(plan.turns)
  slide_down(edit items, edit holes, blocks, proof_only(plan), proof_only(records))
  slide_up(edit items, edit holes, blocks, proof_only(plan), proof_only(records))
  swap_to_goals(edit items, holes.into_list(), plan, proof_only(records))
  proof turns_give_goals(plan)
}

// Going from the start, a block's way is clear by the time that it's reached.
fn slide_down<T>(
  edit items: [T],
  edit holes: Holes,
  blocks: [Block],
  plan: ProofOnly<Plan>,
  records: ProofOnly<List<T>>,
) {
  proved require is_ready(plan, blocks, items.size)
  proved require are_in_holes(items, holes.list(), records, holes_going_down(plan, 0))
  claim have_slid_down(plan, items, old items, items.size)
  claim are_in_holes(items, holes.list(), records, holes_going_up(plan, plan.size))

  var ahead = 0
  for k, block in blocks {
    invariant have_slid_down(plan, items, old items, end_of(blocks, k))
    invariant ahead == below(plan.listed, end_of(blocks, k))
    invariant are_in_holes(items, holes.list(), records, holes_going_down(plan, end_of(blocks, k)))

    proof block_passes_holes(plan, block)
    if block.is_listed { ahead += 1 }
    if block.is_listed or block.to >= block.start { continue }
    spec was = (items, holes.list())
    (count, gap) = (block.end - block.start, block.start - block.to)
    prove block.to == plan.goal(block.start)
    swaps.swap_down(edit items[block.to..block.end], count)
    holes.rotate_left(ahead - gap, ahead, count % gap)
    proof one_more_slides_down(plan, block, items, was.0, old items)
    proof sliding_down_tracks_holes(plan, block, count % gap, (items, holes.list()), was, records)
  }

  proof holes_meet(plan)
}

fn slide_up<T>(
  edit items: [T],
  edit holes: Holes,
  blocks: [Block],
  plan: ProofOnly<Plan>,
  records: ProofOnly<List<T>>,
) {
  proved require is_ready(plan, blocks, items.size)
  proved require are_in_holes(items, holes.list(), records, holes_going_up(plan, plan.size))
  claim have_slid_up(plan, items, old items, 0)
  claim are_in_holes(items, holes.list(), records, goals_by_turn(plan))

  var ahead = holes.size
  for k, block in reverse blocks {
    invariant have_slid_up(plan, items, old items, end_of(blocks, k))
    invariant ahead == below(plan.listed, end_of(blocks, k))
    invariant are_in_holes(items, holes.list(), records, holes_going_up(plan, end_of(blocks, k)))

    proof block_passes_holes(plan, block)
    if block.is_listed { ahead -= 1 }
    if block.is_listed or block.to <= block.start { continue }
    spec was = (items, holes.list())
    (count, gap) = (block.end - block.start, block.to - block.start)
    prove block.to + count - 1 == plan.goal(block.end - 1)
    swaps.swap_up(edit items[block.start..block.to + count], count)
    holes.rotate_right(ahead, ahead + gap, count % gap)
    proof one_more_slides_up(plan, block, items, was.0, old items)
    proof sliding_up_tracks_holes(
      plan,
      block,
      gap - count % gap,
      (items, holes.list()),
      was,
      records,
    )
  }

  proof holes_end_at_goals(plan)
}

// The holes are now at the listed rows' goals, and `turns` says whose row is in each.
//
// Each swap takes one row to its goal, so each pass deals with at least half of those that are
// left. Following one cycle at a time would wait for memory at every swap.
fn swap_to_goals<T>(
  edit items: [T],
  take turns: List<Int>,
  plan: Plan,
  records: ProofOnly<List<T>>,
) {
  spec goals = goals_by_turn(plan)
  proved require plan.is_tidy(), plan.size == items.size
  proved require are_in_holes(items, turns, records, goals)
  claim every turn in 0..records.size { identical(items[plan.goal_of_turn(turn)], records[turn]) }
  claim are_unlisted_same(plan, items, old items)

  proof listed_goals_are_free(plan)

  // It's the `return` that ends this, since each pass but the last puts a row at its goal. Keep the
  // count, which is how a release of a program that says `must terminate` sees that it ends.
  for passes in 0..turns.size + 1 {
    invariant are_in_holes(items, turns, records, goals)
    invariant are_unlisted_same(plan, items, old items)
    invariant misplaced(turns, turns.size) + passes <= turns.size

    var is_done = true
    for at in 0..turns.size {
      invariant are_in_holes(items, turns, records, goals)
      invariant are_unlisted_same(plan, items, old items)
      invariant misplaced(turns, turns.size) + passes + Int(not is_done) <= turns.size
      invariant if is_done {
        every k in 0..at { turns[k] == k }
      }

      turn = turns[at]
      if turn == at { continue }
      spec was = turns
      items.swap(plan.new_position_of_turn(at), plan.new_position_of_turn(turn))
      turns.swap(at, turn)
      is_done = false
      proof fewer_are_misplaced(turns, was, turn, turns.size)
    }

    if is_done { return }
  }
}
