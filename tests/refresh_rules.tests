// Checks a refresh against a slow model, and counts its comparisons.

import powersort { Move, Report, Stretch }
import random
import ./model { Standing, has_same_records, is_ahead, shuffled, simply_sorted, table_of }

data GaveUp { after: Int }

// A table as it's handed over, with its two lists.
data Round { table: List<Standing>, changed: List<Int>, left: List<Int> }

fn Round.stays(self, row: Int) -> Bool { not @left.has(row) }

fn Round.sorted(self) -> List<Standing> {
  simply_sorted(@table.filter(record => @stays(record.place)))
    + @table.filter(record => not @stays(record.place))
}

fn Round.rank(self, row: Int) -> Int {
  1 + @table.count(other => @stays(other.place) and is_ahead(other, @table[row]))
}

fn stretches_of(table: [Standing]) -> List<Stretch> {
  moved = List.filled_by(table.size, at => at).filter(at => table[at].place != at)
  (firsts, lasts) =
    (moved.filter(at => not moved.has(at - 1)), moved.filter(at => not moved.has(at + 1)))
  List.filled_by(firsts.size, k => Stretch { first: firsts[k], last: lasts[k] })
}

fn Round.expect_true_report(self, report: Report, table: [Standing]) {
  var moves = List<(Int, Int)>()
  for to, record in table {
    from = record.place
    expect report.new_position(from) == to
    expect @stays(from) == (to < report.staying)
    if @changed.has(from) and @stays(from) { moves.push((from, to)) }
  }

  expect report.staying == table.count(record => @stays(record.place))
  expect report.new_position(-1) is none and report.new_position(table.size) is none
  expect report.moves.map(move => (move.from, move.to)) == moves
  expect report.moves.all(move => 1 <= move.rank <= move.to + 1)
  expect report.stretches == stretches_of(table)
}

data Refreshed { table: List<Standing>, moves: List<Move> }

// Checks all that has to hold whatever `before` answers.
fn Round.refreshed(self, before: fn(Standing, Standing) -> Bool) -> Refreshed {
  var table = copy @table, comparisons = 0
  report = powersort.refresh(edit table, (a, b) => {
    expect @stays(a.place) and @stays(b.place)
    comparisons += 1
    before(a, b)
  }, @changed, @left)

  expect has_same_records(table, @table)
  expect table[report.staying..] == @table.filter(record => not @stays(record.place))
  @expect_true_report(report, table)
  expect comparisons <= 3 * u64(table.size).bit_width() * report.moves.size
  Refreshed { table, moves: report.moves }
}

// Also checks what has to hold when the promise is kept.
fn Round.expect_order_and_ranks(self) {
  refreshed = @refreshed(is_ahead)
  expect refreshed.table == @sorted()
  for move in refreshed.moves { expect move.rank == @rank(move.from) }
}

// A sorted table in which the listed rows have then been given any score.
fn drawn_round(seed: Int, limit: Size) -> Round {
  var rng = random.new(seed)
  (size, ties) = (rng.between(1, limit), [1, 3, 30][rng.below(3)])
  changed =
    List.filled_by(rng.below([3, size / 4 + 1, 4 * size][rng.below(3)]), _ => rng.below(size))
  left = List.filled_by(rng.below([1, 3, size][rng.below(3)]), _ => rng.below(size))
  var points = List.filled_by(size, place => (size - place) / ties)
  reach = [2, size / ties + 1][rng.below(2)]
  for row in changed + left { points[row] += rng.between(-reach, reach) }
  Round { table: table_of(points), changed, left }
}

test "the rows that stay come out as a simple stable sort leaves them, with true ranks" (
  seed: Int,
) {
  drawn_round(seed, 150).expect_order_and_ranks()
}

test "the rules hold for all rounds of up to five rows, each unlisted, changed or gone" {
  size = each(0..=5)
  rows = List.filled_by(size, row => row)
  for digits in 0..Int(9).pow(size) {
    kinds = rows.map(row => digits / Int(9).pow(row) % 9)
    round = Round {
      table: table_of(kinds.map(kind => kind % 3)),
      changed: rows.filter(row => kinds[row] / 3 == 1),
      left: rows.filter(row => kinds[row] / 3 == 2),
    }

    is_promise_kept = kinds.filter(kind => kind < 3).is_sorted_by(points => -points)
    if is_promise_kept { round.expect_order_and_ranks() } else { _ = round.refreshed(is_ahead) }
  }
}

test "the report is true when the promise is false" (seed: Int) {
  round = drawn_round(seed, 150)
  _ = Round { ..round, table: shuffled(round.table.size) }.refreshed(is_ahead)
}

test "the report is true when the comparison lies or goes in a circle" (seed: Int) {
  var rng = random.new(seed)
  (round, lies) = (drawn_round(seed, 150), [0.01, 0.1, 0.5, 0.95][rng.below(4)])
  _ = round.refreshed((a, b) => is_ahead(a, b) != rng.chance(lies))
  _ = round.refreshed((a, b) => (a.points - b.points).floor_mod(3) == 1)
  for answer in [true, false] { _ = round.refreshed((_, _) => answer) }
}

test "one row is within its comparisons, however far it goes" {
  for size in [1, 2, 3, 4, 7, 8, 15, 16, 31, 32] {
    for row in 0..size {
      for points in -size..=1 {
        table = table_of(List.filled_by(size, place => if place == row { points } else { -place }))
        Round { table, changed: [row], left: [] }.expect_order_and_ranks()
      }
    }
  }
}

// The limit is tightest for a few rows, in a table that's one short of a power of two.
test "every series of answers is within the comparisons, and keeps the ranks in bounds" {
  (size, changes) = each((7, 1), (63, 1), (7, 2), (15, 2), (7, 3))
  changed = List.filled_by(changes, k => size / 2 + k)
  round = Round { table: shuffled(size), changed, left: [] }
  var answers = List<Bool>()
  loop {
    var asked = 0
    _ = round.refreshed((_, _) => {
      if asked == answers.size { answers.push(false) }
      asked += 1
      answers[asked - 1]
    })

    // The next series parts from this one at its last false.
    answers.truncate(answers.find_last_where(answer => not answer) else break)
    answers.push(true)
  }
}

test "a failure at any one comparison is passed on, and leaves the table as it was" {
  round = drawn_round(each(0..20), 40)
  var total = 0
  _ = round.refreshed((a, b) => {
    total += 1
    is_ahead(a, b)
  })

  for fatal in 1..=total {
    var table = copy round.table, asked = 0
    expect powersort.refresh(edit table, (a, b) => {
      asked += 1
      if asked == fatal { fail GaveUp { after: asked } }
      is_ahead(a, b)
    }, round.changed, round.left) fails GaveUp { after } and after == fatal

    expect table == round.table and asked == fatal
  }
}

test "part of a list of borrowed text can be refreshed" {
  line = "z c a b a"
  var words = line.words().list()
  report = powersort.refresh(edit words[1..4], (a, b) => a < b, changed: [0], left: [])
  expect words.join(" ") == "z a b c a" and report.moves == [Move { from: 0, to: 2, rank: 3 }]
}

unique type Trophy { points: Int }

test "rows that can't be copied can be refreshed" {
  var table = List.filled_by(4, k => Trophy { points: [9, 1, 7, 8][k] })
  _ = powersort.refresh(edit table, (a, b) => a.points > b.points, changed: [1, 3], left: [0])
  expect table.map(trophy => trophy.points) == [8, 7, 1, 9]
}
