// Refreshes a table from its listed rows, and reports who moved. Every comparison is made before
// the first record moves, so a failure has nothing to undo.

import ./listing { Listing, rising_rows_spread }
import ./placing
import ./plan { Plan, Stretch }
import ./shifting

pub data Move { from: Int, to: Int }

pub type Report {
  // How many rows stay. The rows that left start at this position.
  pub readonly staying: Size,

  // Each changed row that stays, even if it kept its position, in order of new position.
  pub readonly moves: List<Move>,

  // The positions whose row came from another, in order. No two stretches touch.
  pub readonly stretches: List<Stretch>,
  plan: Plan,
}

// Where the row from any old position is now, or none if the table had no such position.
pub fn Report.new_position(self, old_position: Int) -> Int? {
  if 0 <= old_position < @plan.size { @plan.new_position(old_position) } else { none }
}

pub fn refresh<T: Copy, E>(edit items: [T], take listing: Listing, before: fn(T, T) -> Bool fails E)
    -> Report fails E {
  proved require listing.is_tidy(items.size)

  Listing { listed, changed, left } = take listing
  proof rising_rows_spread(listed, items.size)
  var rows = placing.in_order(items, changed, before)
  var places = placing.find_places(items, listed, rows, before)
  moves = List.filled_by(rows.size, k => Move { from: rows[k], to: places[k] + k })

  // The rows that left go after all the others.
  rows.extend(left)
  places.grow_by(left.size, items.size - listed.size)
  planned = Plan.new(items.size, listed, rows, places)
  blocks = planned.blocks()
  shifting.carry_out(edit items, planned, blocks)
  Report { staying: items.size - left.size, moves, stretches: planned.stretches(blocks), plan: planned }
}
