import random

test "each row ends where the plan says, whether few or most are listed" (seed: Int) {
  var rng = random.new(seed)
  rows = List.filled_by(rng.below(60), row => row)
  share = each(0.1, 0.5, 0.9)
  listed = rows.filter(_ => rng.chance(share))
  var order = copy listed
  rng.shuffle(edit order)
  new_places = listed.map(_ => rng.between(0, rows.size - listed.size)).sorted()
  plan = Plan.new(rows.size, listed, order, new_places)

  var table = rows.map(row => "row {row}")
  carry_out(edit table, plan, plan.blocks())
  expect rows.all(row => table[plan.new_position(row)] == "row {row}")
}
