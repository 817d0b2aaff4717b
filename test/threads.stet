// Gives real threads, which only a built program has, comparisons that lie, go in a circle or fail.
// Each sort has to end, keep every record, and pass a failure on.

import powersort
import /demo/league { Round }
import /tests/unreliable { draw_for }

const players = 200_000

// `rank` is where the record stood before the sort, and `part` says which thread sorts it.
data Entry { rank: u32, points: u32, part: u8 }

data Named { entry: Entry, name: Text }

fn entries(round: Round, threads: Int) -> List<Entry> {
  table = league.table_after(round, players)
  List.filled_by(players, rank => {
    part = ((rank + 1) * threads - 1) / players
    Entry { rank: u32(rank), points: u32(table[rank].points), part: u8(part) }
  })
}

table Trouble     | should_fail: Bool {
  rare_lies       | false
  many_lies       | false
  circle          | false
  always          | false
  lies_in_merges  | false
  failure         | true
  lies_and_fails  | true
  fails_in_merges | true
}

// It owns text, so that one thread's failure is freed by another.
data GaveUp { why: Text }

// A parallel comparison is pure, so whether it misbehaves depends only on the two records.
fn Trouble.compare(self, a: Entry, b: Entry) -> Bool fails GaveUp {
  draw = draw_for(a.rank, b.rank) % 1_000_003

  // Records from different parts only meet once each part is sorted.
  is_merging = a.part != b.part
  gives_up = match self {
    :failure | :lies_and_fails => draw % 5003 == 0
    :fails_in_merges => is_merging and draw % 5 == 0
    else => false
  }

  if gives_up { fail GaveUp { why: "{a.rank} met {b.rank}" } }
  is_ahead = a.points > b.points
  match self {
    :rare_lies | :lies_and_fails => is_ahead != (draw % 1000 == 0)
    :many_lies => draw % 2 == 0
    :circle => (Int(a.points) - Int(b.points)).floor_mod(3) == 1
    :always => true
    :lies_in_merges => is_ahead != (is_merging and draw % 3 == 0)
    :failure | :fails_in_merges => is_ahead
  }
}

fn check<T: Copy + Equal>(
  name: Str,
  should_fail: Bool,
  unsorted: [T],
  rank: fn(T) -> Int,
  sort: fn(edit [T]) fails GaveUp,
) {
  var table = copy unsorted, has_failed = false
  sort(edit table) catch failure {
    if not failure.why.contains(" met ") { panic("{name} garbled the failure") }
    has_failed = true
  }

  if has_failed != should_fail { panic("{name}: failed is {has_failed}") }

  var is_seen = List.filled(players, false)
  for record in table {
    if replace(edit is_seen[rank(record)], true) { panic("{name} duplicated a record") }
    if record != unsorted[rank(record)] { panic("{name} changed a record") }
  }
}

fn main() {
  for round in [Round.busy, Round.upset, Round.reversed, Round.shuffled] {
    for threads in [2, 3, 8] {
      plain = entries(round, threads)
      named = plain.map(entry => Named { entry, name: "player {entry.rank}" })
      for trouble in Trouble.all {
        name = "{round.name}, {trouble.name}, {threads} threads"
        check(
          name,
          trouble.should_fail,
          plain,
          entry => entry.rank,
          (edit table) => {
            powersort.sort_plain_parallel(edit table, (a, b) => trouble.compare(a, b), threads)
          },
        )

        check(
          name,
          trouble.should_fail,
          named,
          record => record.entry.rank,
          (edit table) => {
            powersort.sort_parallel(
              edit table,
              (a, b) => trouble.compare(a.entry, b.entry),
              threads,
            )
          },
        )
      }
    }

    Console.print("{round.title}: every record was kept")
  }
}
