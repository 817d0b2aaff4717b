// Gives real threads, which only a built program has, comparisons that lie, go in a circle or fail.
// Each sort has to end, keep every record, and pass a failure on.

import powersort
import /demo/league { Round, Standing, is_ahead }

const players = 200_000

data Named { standing: Standing, name: Text }

fn named(standing: Standing) -> Named { Named { standing, name: "player {standing.player}" } }

table Trouble     | should_fail: Bool {
  rare_lies       | false
  many_lies       | false
  circle          | false
  always          | false
  lies_in_merges  | false
  failure         | true
  lies_and_fails  | true
  fails_in_merges | true
}

// It owns text, so that one thread's failure is freed by another.
data GaveUp { why: Text }

// A parallel comparison is pure, so whether it misbehaves depends only on the two records. `ranks`
// says where each player stood before the sort.
fn Trouble.compare(self, a: Standing, b: Standing, ranks: [Int], threads: Int) -> Bool
    fails GaveUp {
  draw = (a.player * 7919 + b.player * 104_729) % 1_000_003

  // Records from different parts only meet once each part is sorted.
  is_merging = part_of(ranks[a.player], threads) != part_of(ranks[b.player], threads)
  gives_up = match self {
    :failure | :lies_and_fails => draw % 5003 == 0
    :fails_in_merges => is_merging and draw % 5 == 0
    else => false
  }

  if gives_up { fail GaveUp { why: "{a.player} met {b.player}" } }
  match self {
    :rare_lies | :lies_and_fails => is_ahead(a, b) != (draw % 1000 == 0)
    :many_lies => draw % 2 == 0
    :circle => (a.points - b.points).floor_mod(3) == 1
    :always => true
    :lies_in_merges => is_ahead(a, b) != (is_merging and draw % 3 == 0)
    :failure | :fails_in_merges => is_ahead(a, b)
  }
}

fn part_of(rank: Int, threads: Int) -> Int { ((rank + 1) * threads - 1) / players }

fn check<T: Copy + Equal>(
  name: Str,
  should_fail: Bool,
  unsorted: [T],
  player: fn(T) -> Int,
  sort: fn(edit [T]) fails GaveUp,
) {
  var table = copy unsorted, has_failed = false
  sort(edit table) catch failure {
    if not failure.why.contains(" met ") { panic("{name} garbled the failure") }
    has_failed = true
  }

  if has_failed != should_fail { panic("{name}: failed is {has_failed}") }

  var is_seen = List.filled(players, false), originals = copy unsorted
  originals.sort_by_int(player)
  for record in table {
    if replace(edit is_seen[player(record)], true) { panic("{name} duplicated a record") }
    if record != originals[player(record)] { panic("{name} changed a record") }
  }
}

fn main() {
  for round in [Round.busy, Round.upset, Round.reversed, Round.shuffled] {
    unsorted = league.table_after(round, players)
    with_names = unsorted.map(named)
    var ranks = List.filled(players, 0)
    for rank, standing in unsorted { ranks[standing.player] = rank }

    for trouble in Trouble.all {
      for threads in [2, 3, 8] {
        name = "{round.name}, {trouble.name}, {threads} threads"
        check(
          name,
          trouble.should_fail,
          unsorted,
          standing => standing.player,
          (edit table) => {
            powersort.sort_plain_parallel(
              edit table,
              (a, b) => trouble.compare(a, b, ranks, threads),
              threads,
            )
          },
        )

        check(
          name,
          trouble.should_fail,
          with_names,
          entry => entry.standing.player,
          (edit table) => {
            powersort.sort_parallel(
              edit table,
              (a, b) => trouble.compare(a.standing, b.standing, ranks, threads),
              threads,
            )
          },
        )
      }
    }

    Console.print("{round.title}: every record was kept")
  }
}
