// Checks that the calls copy nothing that a record owns. If they did, a table whose records all own
// something would take more memory than the same table whose records own nothing.

import powersort
import random
import sim
import ./model { Standing, after_a_round, is_ahead, patchwork, shuffled }
import ./unreliable { GaveUp, Judge }

// This is README.md's limit, and isn't taken from the code.
const most_without_copies = 16_384

data Team { standing: Standing, answers: List<Int> }

fn teams(table: [Standing], answers: Size) -> List<Team> {
  table.map(standing => Team { standing, answers: List.filled(answers, standing.place) })
}

fn expect_no_copies<E>(table: [Standing], call: fn(edit [Team]) fails E) {
  var bare = teams(table, 0), owning = teams(table, 3)
  for_bare = sim.bytes_allocated(() => call(edit bare) catch _ {})
  for_owning = sim.bytes_allocated(() => call(edit owning) catch _ {})
  expect for_owning == for_bare
  expect owning.sorted_by(team => team.standing.place) == teams(table, 3)
}

fn any_judge() -> Judge {
  no_chance = Int.max_value()
  Judge { lie_odds: each(no_chance, 100, 2), failure_odds: each(no_chance, 1009) }
}

fn compare(judge: Judge, a: Team, b: Team) -> Bool fails GaveUp {
  judge.answer(is_ahead(a.standing, b.standing), a.standing.place, b.standing.place)
}

fn expect_sorts_without_copies(table: [Standing], threads: Size) {
  judge = any_judge()
  expect_no_copies(table, (edit rows) => powersort.sort(edit rows, (a, b) => compare(judge, a, b)))
  expect_no_copies(table, (edit rows) => {
    powersort.sort_parallel(edit rows, (a, b) => compare(judge, a, b), threads)
  })
}

test "a sort copies nothing that a record owns, whatever it's told" (seed: Int) {
  var rng = random.new(seed)
  limit = [50, 500, 3000][rng.below(3)]
  table = if rng.chance(0.5) { patchwork(seed, limit) } else { after_a_round(seed, limit) }
  expect_sorts_without_copies(table, rng.below(9))
}

test "a sort copies nothing that a record owns, up to the limit" {
  size = each(33, 1023, 1024, most_without_copies - 1, most_without_copies)
  table = each(shuffled(size), after_a_round(1, 200_000)[..size].list())
  expect_sorts_without_copies(table, 4)
}

test "a refresh copies nothing that a row owns, whatever it's told" (seed: Int) {
  var rng = random.new(seed)
  table = after_a_round(seed, [20, 200, 2000][rng.below(3)])
  shares = [0.0, 0.02, 0.3, 1.0]
  (changes, leavers) = (shares[rng.below(4)], shares[rng.below(4)])
  all = table.map(standing => standing.place)
  (changed, left) = (all.filter(_ => rng.chance(changes)), all.filter(_ => rng.chance(leavers)))
  judge = any_judge()
  expect_no_copies(table, (edit rows) => {
    _ = powersort.refresh(edit rows, (a, b) => compare(judge, a, b), changed, left)
  })
}

unique type Trophy { points: Int }

test "rows that can't be copied can be refreshed" {
  var table = List.filled_by(4, k => Trophy { points: [9, 1, 7, 8][k] })
  _ = powersort.refresh(edit table, (a, b) => a.points > b.points, changed: [1, 3], left: [0])
  expect table.map(trophy => trophy.points) == [8, 7, 1, 9]
}
