// The owner's cases for records that own a lot. The deep tree is in test/tree.stet.

import powersort { Move, Report }
import sim

data Row { number: Int, points: Int, text: Text = "", answers: List<Int> = [] }

const kilobyte = 1000
const megabyte = 1_000_000

fn is_ahead(a: Row, b: Row) -> Bool { a.points > b.points }

fn teams(points_of: fn(Int) -> Int) -> List<Row> {
  List.filled_by(1000, k => Row {
    number: k,
    points: points_of(k),
    answers: List.filled(10_000, k),
  })
}

fn bytes_to_sort(edit table: [Row]) -> Int {
  is_parallel = each(false, true)
  sim.bytes_allocated(() => {
    if is_parallel {
      powersort.sort_parallel(edit table, is_ahead)
    } else {
      powersort.sort(edit table, is_ahead)
    }
  })
}

test "one heavy row" {
  var table = List.filled_by(100, k => Row { number: k, points: 37 * k % 101 })
  table[0].text = "x".repeat(megabyte)
  expect bytes_to_sort(edit table) < 100 * kilobyte
  expect table[0].number == 30 and table[99].number == 0 and table[99].text.size == megabyte
}

test "heavy teams" {
  var table = teams(k => 7919 * k % 10_007)
  expect bytes_to_sort(edit table) < megabyte
  expect table[0].number == 393
}

test "at the limit" {
  var table = List.filled_by(16_384, k => Row {
    number: k,
    points: if k < 8192 { 16_383 - 2 * k } else { 32_768 - 2 * k },
    text: "x".repeat(1000),
  })

  expect bytes_to_sort(edit table) < megabyte
  expect table[..4].map(row => row.number) == [8192, 0, 8193, 1] and table[16_383].number == 8191
}

test "a refresh in which nobody moves" {
  var table = teams(k => 5000 - k), report: Report? = none
  changed = List.filled_by(500, k => k)
  allocated =
    sim.bytes_allocated(() => report = powersort.refresh(edit table, is_ahead, changed, []))
  expect allocated < megabyte
  expect report?.moves == changed.map(k => Move { from: k, to: k, rank: k + 1 })
  expect report?.stretches.size == 0
}

test "a refresh of a larger table" {
  var table = List.filled_by(100_000, k => Row { number: k, points: 100_000 - k })
  for row in [10, 50_000, 99_999] { table[row].text = "x".repeat(megabyte) }
  (table[10].points, table[99_999].points) = (0, 200_000)

  var report: Report? = none
  allocated = sim.bytes_allocated(() => {
    report = powersort.refresh(edit table, is_ahead, changed: [10, 99_999], left: [50_000])
  })

  expect allocated < 100 * kilobyte
  expect report?.staying == 99_999 and table[99_999].number == 50_000
  expect report is some(done)
    and done.moves
      == [Move { from: 99_999, to: 0, rank: 1 }, Move { from: 10, to: 99_998, rank: 99_999 }]
  expect [0, 99_998, 99_999].all(at => table[at].text.size == megabyte)
}
