// The owner's cases for a refresh. The one with four million rows is in test/live.stet.

import powersort { Move, OutsideTable, Report, Stretch }

data Player { name: Text, points: Int }
data GaveUp {}

fn is_ahead(a: Player, b: Player) -> Bool { a.points > b.points }

fn must_not_compare(_a: Player, _b: Player) -> Bool { panic("nothing should be compared") }

// The players are named A, B, C and so on.
fn players(points: [Int]) -> List<Player> {
  List.filled_by(points.size, k => Player { name: "ABCDEFGHIJ"[k..k + 1], points: points[k] })
}

fn names(table: [Player]) -> Text { table.map(player => player.name).join("") }

fn moves(report: Report) -> List<(Int, Int)> { report.moves.map(move => (move.from, move.to)) }

fn ranks(report: Report) -> List<Int> { report.moves.map(move => move.rank) }

fn stretches(report: Report) -> List<(Int, Int)> {
  report.stretches.map(stretch => (stretch.first, stretch.last))
}

fn new_positions(report: Report, size: Size) -> List<Int> {
  List.filled_by(size, row => report.new_position(row) else panic("the table has this row"))
}

test "a row that gains its way into a tie goes after it, and shares its rank" {
  var table = players([90, 80, 70, 60, 80, 40])
  report = powersort.refresh(edit table, is_ahead, changed: [4], left: [])
  expect names(table) == "ABECDF" and report.staying == 6
  expect report.moves == [Move { from: 4, to: 2, rank: 2 }]
  expect new_positions(report, table.size) == [0, 1, 3, 4, 2, 5]
  expect report.new_position(each(6, -1, Int.max_value(), Int.min_value())) is none
  expect report.stretches == [Stretch { first: 2, last: 4 }]
}

test "a row just below a tie is ranked after all of its rows" {
  var table = players([90, 80, 80, 60, 75])
  report = powersort.refresh(edit table, is_ahead, changed: [4], left: [])
  expect names(table) == "ABCED" and report.moves == [Move { from: 4, to: 3, rank: 4 }]
}

test "joint leaders are all ranked 1" {
  var table = players([90, 80, 90, 70, 90])
  report = powersort.refresh(edit table, is_ahead, changed: [2, 4], left: [])
  expect names(table) == "ACEBD"
  expect moves(report) == [(2, 1), (4, 2)] and ranks(report) == [1, 1]
}

test "two changed rows that tie only with each other share a rank" {
  var table = players([90, 60, 75, 50, 75])
  report = powersort.refresh(edit table, is_ahead, changed: [2, 4], left: [])
  expect names(table) == "ACEBD"
  expect moves(report) == [(2, 1), (4, 2)] and ranks(report) == [2, 2]
}

test "rows that a tie-break separates don't share a rank" {
  // Each row has a name, points and seconds.
  var table = [('A', 80, 30), ('B', 80, 45), ('C', 70, 20), ('D', 80, 45), ('E', 80, 50)]
  report = powersort.refresh(edit table, (a, b) => (-a.1, a.2) < (-b.1, b.2), [3, 4], left: [])
  expect table.map(row => "{row.0}").join("") == "ABDEC"
  expect moves(report) == [(3, 2), (4, 3)] and ranks(report) == [2, 4]
}

test "the only player is ranked 1, with no comparison" {
  var table = players([10])
  report = powersort.refresh(edit table, must_not_compare, changed: [0], left: [])
  expect report.moves == [Move { from: 0, to: 0, rank: 1 }]
}

test "each changed row has one move, even if it's listed twice or keeps its position" {
  var table = players([70, 80, 70, 60, 50, 55])
  report = powersort.refresh(edit table, is_ahead, changed: [5, 0, 5, 3], left: [])
  expect names(table) == "BACDFE"
  expect moves(report) == [(0, 1), (3, 3), (5, 4)] and ranks(report) == [2, 4, 5]
  expect stretches(report) == [(0, 1), (4, 5)]
}

test "leavers go after a newcomer, in their earlier order, and are never compared" {
  var table = players([90, 80, 70, 95, 50, 70]), seen = ""
  report = powersort.refresh(
    edit table,
    (a, b) => {
      seen += a.name + b.name
      is_ahead(a, b)
    },
    changed: [3, 5],
    left: [3, 1],
  )

  expect names(table) == "ACFEBD" and report.staying == 4
  expect moves(report) == [(5, 2)] and ranks(report) == [2]
  expect new_positions(report, table.size) == [0, 4, 1, 5, 3, 2]
  expect stretches(report) == [(1, 5)]
  expect not seen.has('B') and not seen.has('D')
}

test "a tie reaches across a leaver" {
  var table = players([80, 80, 80, 70, 80])
  report = powersort.refresh(edit table, is_ahead, changed: [4], left: [1])
  expect names(table) == "ACEDB" and report.staying == 4
  expect report.moves == [Move { from: 4, to: 2, rank: 1 }]
  expect stretches(report) == [(1, 2), (4, 4)]
}

test "rows can shift both ways in one refresh" {
  var table = players([100, 90, 80, 70, 60, 50, 40, 30, 95, 105])
  report = powersort.refresh(edit table, is_ahead, changed: [8, 9], left: [2, 3, 4, 6])
  expect names(table) == "JAIBFHCDEG" and report.staying == 6
  expect moves(report) == [(9, 0), (8, 2)] and ranks(report) == [1, 3]
  expect new_positions(report, table.size) == [1, 3, 6, 7, 8, 4, 9, 5, 2, 0]
  expect stretches(report) == [(0, 9)]
}

test "stretches that touch are joined" {
  var table = players([80, 90, 60, 70])
  report = powersort.refresh(edit table, is_ahead, changed: [1, 3], left: [])
  expect names(table) == "BADC" and stretches(report) == [(0, 3)]
}

test "a row that keeps its position parts two stretches" {
  var table = players([10, 50, 90])
  report = powersort.refresh(edit table, is_ahead, changed: [0, 2], left: [])
  expect names(table) == "CBA"
  expect moves(report) == [(2, 0), (0, 2)]
  expect stretches(report) == [(0, 0), (2, 2)]
}

fn expect_no_change(points: [Int], left: [Int], staying: Int) {
  var table = players(points)
  report = powersort.refresh(edit table, must_not_compare, [], left)
  expect table == players(points) and report.staying == staying
  expect report.moves.is_empty() and report.stretches.is_empty()
}

test "with no changed row, nothing is compared" {
  expect_no_change([10, 50, 90], left: [], staying: 3)
  expect_no_change([10, 50, 90], left: [2, 0, 1], staying: 0)
  expect_no_change([], left: [], staying: 0)
}

test "a position outside the table is refused" {
  var table = players([90, 80, 95])
  expect powersort.refresh(edit table, must_not_compare, changed: [2, 7], left: [
    3,
  ]) fails OutsideTable { position: 3 }
  expect table == players([90, 80, 95])
}

test "a failed comparison is passed on" {
  var table = players([10, 20, 30, 40]), calls = 0
  expect powersort.refresh(
    edit table,
    (a, b) => {
      calls += 1
      if calls == 2 { fail GaveUp {} }
      is_ahead(a, b)
    },
    changed: [1, 2, 3],
    left: [0],
  ) fails GaveUp {}

  expect table == players([10, 20, 30, 40]) and calls == 2
}

fn give_up(_a: Player, _b: Player) -> Bool { fail GaveUp {} }

fn what_went_wrong(changed: [Int]) -> Text {
  var table = players([10, 20])
  _ = powersort.refresh(edit table, give_up, changed, []) catch e {
    return match e {
      OutsideTable(outside) => "no row {outside.position}"
      GaveUp(_) => "gave up"
    }
  }

  "nothing"
}

test "a caller can tell a refusal from a failed comparison" {
  expect what_went_wrong([1, 2]) == "no row 2"
  expect what_went_wrong([1]) == "gave up"
}

test "a comparison that lies still gets a true report, with the leavers last" {
  original = players([90, 80, 70, 95, 50, 70])
  var table = copy original
  report = powersort.refresh(edit table, (_, _) => true, changed: [3, 5], left: [3, 1])
  expect names(table[..4].sorted_by(player => player.name[..])) == "ACEF"
  expect names(table[4..]) == "BD" and report.staying == 4
  for from, to in new_positions(report, table.size) {
    expect table[to] == original[from]
    expect report.stretches.any(stretch => stretch.first <= to <= stretch.last) == (from != to)
  }
}
