// Why a refresh puts the rows that left last.

part of refreshing

proof fn leavers_are_last(plan: Plan, rows: [Int], left: [Int]) {
  spec all = rows + left
  spec staying = plan.size - left.size

  require plan.follows(all), is_rising(left)
  require every k in rows.size..all.size { plan.places[k] == plan.size - all.size }

  claim every k in 0..rows.size { plan.goal(rows[k]) == plan.places[k] + k }
  claim are_last(plan, left, staying)

  rising_rows_spread(plan.listed, plan.size)
  prove every k in 0..rows.size { all[k] == rows[k] and plan.goal(rows[k]) < staying }
  prove every k in 0..left.size { plan.goal(left[k]) == staying + k } by {
    prove all[rows.size + k] == left[k]
  }

  prove every row in 0..plan.size { left.has(row) or plan.goal(row) < staying } by {
    if plan.listed.has(row) {
      each_is_listed_once(all, plan.listed)
    } else {
      unlisted_goal(plan, row)
    }
  }
}
