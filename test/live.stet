// Refreshes four million standings from their changed rows, and checks the answers and the cost.

import powersort { Move, Report, Stretch }
import random

const players = 4_000_000

// `player` is also the position that the row had before the refresh.
data Standing { player: Int, points: Int, name: Text }

fn is_ahead(a: Standing, b: Standing) -> Bool { a.points > b.points }

fn sorted_table() -> List<Standing> {
  List.filled_by(players, row => Standing {
    player: row,
    points: players - row,
    name: "player {row}",
  })
}

fn check(holds: Bool, rule: Str) {
  if not holds { panic("it isn't true that {rule}") }
}

fn one_gain() {
  var table = sorted_table(), comparisons = 0
  table[3_000_000].points += 10
  report = powersort.refresh(edit table, (a, b) => {
    comparisons += 1
    is_ahead(a, b)
  }, changed: [3_000_000], left: [])

  check(table[2_999_991].player == 3_000_000, "the row goes after its tie")
  move = Move { from: 3_000_000, to: 2_999_991, rank: 2_999_991 }
  check(report.moves == [move], "there's one move")
  check(report.stretches == [Stretch { first: 2_999_991, last: 3_000_000 }], "there's one stretch")
  check(comparisons <= 66, "there are at most 66 comparisons")
}

// Everyone but the first few is level, and a newcomer joins them. Walking up that tie would take
// milliseconds, and galloping up it would take too many comparisons.
fn huge_tie(leaders: Size) {
  var table = sorted_table()
  for edit standing in table[leaders..] { standing.points = 0 }
  times = List.filled_by(101, _ => {
    var comparisons = 0
    start = Clock.monotonic()
    report = powersort.refresh(edit table, (a, b) => {
      comparisons += 1
      is_ahead(a, b)
    }, changed: [players - 1], left: [])

    time = Clock.monotonic() - start
    move = Move { from: players - 1, to: players - 1, rank: leaders + 1 }
    check(report.moves == [move], "the newcomer shares the tie's rank")
    check(comparisons <= 66, "there are at most 66 comparisons")
    time
  })

  time = times.sorted()[50]
  Console.print("Joining a tie of {players - leaders} took {time}")
  check(time < 100us, "it takes microseconds")
}

data Lists { changed: List<Int> = [], left: List<Int> = [] }

// `play` changes some rows and lists them, so that `shifted` rows have to move. The median leaves
// out the machine's own pauses.
fn check_quick(title: Str, shifted: Int, limit: Duration, play: fn(edit [Standing], Int) -> Lists) {
  var table = sorted_table(), times = List<Duration>()
  for turn in 1..=101 {
    lists = play(edit table, turn)
    start = Clock.monotonic()
    report = powersort.refresh(edit table, is_ahead, lists.changed, lists.left)
    for row in lists.changed + lists.left {
      check(report.new_position(row) != row, "the row moves")
    }

    times.push(Clock.monotonic() - start)
    redrawn = report.stretches.sum(stretch => stretch.last + 1 - stretch.first)
    check(redrawn == shifted, "the other rows stay put")
  }

  time = times.sorted()[50]
  Console.print("{title} took {time}")
  check(time < limit, "it takes microseconds")
}

// The rows that don't shift have to cost nothing. A pass over them would take several milliseconds.
fn quiet_rounds() {
  last = players - 1
  check_quick("Listing nobody", shifted: 0, limit: 100us, (edit _table, _) => Lists {})
  check_quick("Moving ten places", shifted: 11, limit: 100us, (edit table, turn) => {
    table[39_000 * turn].points += 11
    Lists { changed: [39_000 * turn] }
  })

  check_quick("Moving ten players ten places", shifted: 110, limit: 1ms, (edit table, turn) => {
    changed = List.filled_by(10, k => 400_000 * k + 3000 * turn)
    for row in changed { table[row].points += 11 }
    Lists { changed }
  })

  check_quick("Exchanging the first and the last", shifted: 2, limit: 100us, (edit table, _) => {
    table.swap(0, last)
    Lists { changed: [0, last] }
  })

  // The leaver isn't cut off, so it's given the lowest score, to keep the table in order.
  check_quick("Leaving ten places from the end", shifted: 11, limit: 100us, (edit table, turn) => {
    table[last - 10].points = -turn
    Lists { left: [last - 10] }
  })

  check_quick("Joining in a leaver's place", shifted: 2, limit: 100us, (edit table, turn) => {
    table[last].points = table[turn].points
    Lists { changed: [last], left: [turn] }
  })
}

fn check_report(report: Report, table: [Standing]) {
  var is_redrawn = List.filled(table.size, false)
  for stretch in report.stretches { is_redrawn[stretch.first..stretch.last + 1].fill(true) }
  for at, standing in table {
    check(report.new_position(standing.player) == at, "each row is where the report says")
    check(is_redrawn[at] == (standing.player != at), "the stretches have just the rows that moved")
  }

  check(report.moves.all(move => table[move.to].player == move.from), "each move was made")
}

fn check_ranks(moves: [Move], staying: [Standing]) {
  for move in moves {
    ahead = staying.partition_point(other => is_ahead(other, staying[move.to]))
    check(move.rank == ahead + 1, "each rank counts the rows that are ahead")
  }
}

// Lists one row in `one_in`, in no order. Some of those leave, and the rest gain `least` to `most`.
fn time_round(one_in: Int, least: Int, most: Int, leavers: Size) -> Duration {
  var table = sorted_table(), rng = random.new(2027), rows = List.filled_by(players, row => row)
  rng.shuffle(edit rows)
  (left, changed) = (rows[..leavers], rows[leavers..players / one_in])
  for row in changed { table[row].points += rng.between(least, most) }
  gone = Set.of(left)
  expected =
    table.sorted_by(row => if gone.has(row.player) { Int.max_value() } else { -row.points })

  var comparisons = 0
  start = Clock.monotonic()
  report = powersort.refresh(edit table, (a, b) => {
    comparisons += 1
    is_ahead(a, b)
  }, changed, left)

  time = Clock.monotonic() - start
  Console.print(
    "1 in {one_in} listed, gaining {least} to {most}, and {leavers} leaving took {time}"
  )
  check(table == expected and report.staying == players - leavers, "the table is in order")
  check(report.moves.size == changed.size, "each changed row has a move")
  check(comparisons <= 66 * changed.size, "there are at most 66 comparisons for each")
  check_report(report, table)
  check_ranks(report.moves, table[..report.staying])
  time
}

fn main() {
  one_gain()
  for leaders in [0, 1000] { huge_tie(leaders) }
  quiet_rounds()
  for (least, most) in [(1, 5000), (-5000, -1), (-players, players)] {
    check(time_round(20, least, most, leavers: 0) < 1s, "1 in 20 takes under a second")
  }

  check(time_round(20, -5000, 5000, leavers: 100_000) < 1s, "1 in 20 takes under a second")
  _ = time_round(1, -players, players, leavers: 100_000)
}
