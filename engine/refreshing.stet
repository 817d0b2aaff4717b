// Refreshes a table from its listed rows, and reports who moved. Every comparison is made before
// the first record moves, so a failure has nothing to undo. plan.stet explains the words.

part proofs/refreshing

import ./listing { Listing, rising_rows_spread }
import ./numbers { are_below, is_rising, never_falls }
import ./placing {
  Placing, are_in_order, are_possible, beats, is_new_place, is_rank, old_places_of, precedes,
  unlisted_row,
}
import ./plan { Block, Plan, Stretch, covers, never_touch, unlisted_goal }
import ./ranking { is_order, simply_sorted }
import ./shifting { goals_of, is_carried_out }

// `rank` is one more than the number of staying rows that have to come before this one, so rows
// that tie share it. The best rank is 1, though positions count from 0.
pub data Move { from: Int, to: Int, rank: Int }

pub type Report {
  // How many rows stay. The rows that left start at this position.
  pub readonly staying: Size,

  // Each changed row that stays, even if it kept its position, in order of new position.
  pub readonly moves: List<Move>,

  // The positions whose row came from another, in order. No two stretches touch.
  pub readonly stretches: List<Stretch>,
  plan: Plan,
}
  claim @plan.is_tidy()

// Where the row from any old position is now, or none if the table had no such position.
pub fn Report.new_position(self, old_position: Int) -> Int? {
  claim (result is not none) == (0 <= old_position < @size())
  claim if result is some(position) { position == @goal(old_position) }

  if 0 <= old_position < @plan.size { @plan.new_position(old_position) } else { none }
}

// How many rows the table has.
pub spec fn Report.size(self) -> Int { @plan.size }

// What `new_position` gives for a row of the table.
pub spec fn Report.goal(self, row: Int) -> Int { @plan.goal(row) }

// Says that each row of `was` has a new position of its own, and is now there.
pub spec fn Report.tracks<T>(self, now: [T], was: [T]) -> Bool {
  is_carried_out(@plan, now, was) and @plan.is_sound()
}

// Says that just the rows that left are past those that stay, in their earlier order.
pub spec fn Report.puts_last(self, left: [Int]) -> Bool { are_last(@plan, left, @staying) }

spec fn are_last(plan: Plan, left: [Int], staying: Int) -> Bool {
  0 <= staying <= plan.size
    and (every row in 0..plan.size { left.has(row) == (plan.goal(row) >= staying) })
    and every last in 0..plan.size {
      every row in 0..last {
        if left.has(row) and left.has(last) { plan.goal(row) < plan.goal(last) }
      }
    }
}

// Says that the moves are those of the changed rows that stay, in order of new position.
pub spec fn Report.has_true_moves(self, changed: [Int], left: [Int]) -> Bool {
  (every move in @moves { 0 <= move.from < @size() and move.to == @goal(move.from) })
    and (every k in 1..@moves.size { @moves[k - 1].to < @moves[k].to })
    and every row in 0..@size() {
      (changed.has(row) and not left.has(row)) == any move in @moves { move.from == row }
    }
}

// Says that the stretches have just the positions whose row didn't stay put.
pub spec fn Report.has_true_stretches(self) -> Bool {
  never_touch(@stretches, @size())
    and every row in 0..@size() { covers(@stretches, row) == (@goal(row) != row) }
}

// Says that no rank is below 1, or above its move's new position plus 1.
pub spec fn Report.has_possible_ranks(self) -> Bool {
  every move in @moves { 1 <= move.rank <= move.to + 1 }
}

// Says that each move has the rank of its row among those of `was` that stay.
pub spec fn Report.has_true_ranks<T>(
  self,
  was: [T],
  left: [Int],
  before: fn(T, T) -> Bool,
) -> Bool {
  every move in @moves {
    0 <= move.from < was.size
      and move.rank == rank_among(those_staying(was, left), was[move.from], before)
  }
}

// One more than the number of items that have to come before this one.
pub spec fn rank_among<T>(items: [T], item: T, before: fn(T, T) -> Bool) -> Int {
  opaque

  1 + items.count(other => before(other, item))
}

// The caller's promise, which is that no unlisted row has to come before one on its left.
pub spec fn is_promise_kept<T>(items: [T], listed: [Int], before: fn(T, T) -> Bool) -> Bool {
  every last in 0..items.size {
    every row in 0..last {
      listed.has(row) or listed.has(last) or not before(items[last], items[row])
    }
  }
}

// The table without the rows that left.
pub spec fn those_staying<T>(items: [T], left: [Int]) -> List<T> {
  opaque

  if items.size == 0 { return [] }
  last = items.size - 1
  rest = those_staying(items[..last], left)
  if left.has(last) { rest } else { rest + [items[last]] }
}

pub fn refresh<T, E>(edit items: [T], listing: Listing, before: fn(T, T) -> Bool fails E) -> Report
    fails E {
  proved require listing.is_tidy(items.size)
  claim is_permutation(items, old items)
  claim if fails { identical(items, old items) }
  claim if succeeds {
    result.tracks(items, old items) and result.puts_last(listing.left)
  }

  claim if succeeds {
    result.has_true_moves(listing.changed, listing.left) and result.has_true_stretches()
  }

  claim if succeeds { result.has_possible_ranks() }
  claim if succeeds and is_order(before) and is_promise_kept(old items, listing.listed, before) {
    identical(
      items[..result.staying],
      simply_sorted(those_staying(old items, listing.left), before),
    )
  }

  claim if succeeds and is_order(before) and is_promise_kept(old items, listing.listed, before) {
    result.has_true_ranks(old items, listing.left, before)
  }

  claim terminates

  rows = placing.in_order(items, listing.changed, before)
  Placing { new_places, ranks } = placing.find_places_and_ranks(items, listing.listed, rows, before)
  plan = plan_with_leavers(items.size, listing, rows, new_places)
  blocks = plan.blocks()
  shifting.carry_out(edit items, plan, blocks)
  proof if is_order(before) and is_promise_kept(old items, listing.listed, before) {
    stayers_are_sorted(plan, listing, rows, items, old items, before)
    ranks_are_true(plan, listing, rows, ranks, items, old items, rows.size, before)
  }

  report_of(plan, blocks, listing, rows, ranks)
}

// Says that the plan has the changed rows in the order of `rows`, and then those that left.
spec fn is_plan_for(plan: Plan, listing: Listing, rows: [Int]) -> Bool {
  listing.is_tidy(plan.size)
    and plan.listed == listing.listed
    and is_permutation(rows, listing.changed)
    and plan.follows(rows + listing.left)
    and (every k in 0..rows.size { plan.goal(rows[k]) == plan.goal_of_turn(k) })
    and are_last(plan, listing.left, plan.size - listing.left.size)
}

// The rows that left go after all the others.
fn plan_with_leavers(size: Size, listing: Listing, rows: [Int], new_places: [Int]) -> Plan {
  proved require listing.is_tidy(size), is_permutation(rows, listing.changed)
  proved require new_places.size == rows.size, never_falls(new_places)
  proved require are_below(new_places, size - listing.listed.size + 1)
  claim result.size == size and result.is_sound() and is_plan_for(result, listing, rows)
  claim every k in 0..rows.size { result.new_places[k] == new_places[k] }

  proof rising_rows_spread(listing.listed, size)
  leavers_places = List.filled(listing.left.size, size - listing.listed.size)
  plan = Plan.new(size, listing.listed, rows + listing.left, new_places + leavers_places)
  proof leavers_are_last(plan, rows, listing.left)
  plan
}

fn report_of(
  take plan: Plan,
  blocks: [Block],
  listing: Listing,
  rows: [Int],
  ranks: [Int],
) -> Report {
  proved require is_plan_for(plan, listing, rows), plan.has_blocks(blocks, plan.size)
  proved require are_possible(ranks, plan.new_places, rows.size)
  claim identical(result.plan, old plan) and result.staying == result.size() - listing.left.size
  claim result.has_true_moves(listing.changed, listing.left) and result.has_true_stretches()
  claim result.has_possible_ranks() and result.moves.size == rows.size
  claim every k in 0..rows.size {
    result.moves[k].from == rows[k] and result.moves[k].rank == ranks[k]
  }

  moves = List.filled_by(rows.size, k => Move {
    from: rows[k],
    to: plan.new_position_of_turn(k),
    rank: ranks[k],
  })

  Report { staying: plan.size - listing.left.size, moves, stretches: plan.stretches(blocks), plan }
}
