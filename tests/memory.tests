// Checks how much memory the calls take. engine/sharing.tests has what threads hold together.

import powersort { Move, Report }
import random
import sim
import tasks { Limits }
import ./model { Standing, after_a_round, is_ahead, patchwork, shuffled, table_of }
import ./unreliable { GaveUp, Judge }
import ./ways { Call }

// These are README.md's limits, and aren't taken from the code.
const most_for_a_thread = 8192
const most_without_copies = 16_384

const standing_bytes = 16

// Two runs whose items take turns, so that their merge needs all the room that it can get.
fn interleaved(size: Size) -> List<Standing> {
  half = size.ceil_div(2)
  table_of(List.filled_by(size, k => if k < half { -2 * k - 1 } else { -2 * (k - half) }))
}

fn any_shape(size: Size) -> List<Standing> {
  each(shuffled(size), interleaved(size), after_a_round(1, 200_000)[..size].list())
}

test "sorted, tied or strictly reversed input takes no memory" {
  (call, size, step) = (each(Call.all), each(0, 1, 2, 31, 33, 5000), each(-1, 0, 1))
  var table = table_of(List.filled_by(size, i => i * step))
  expect sim.bytes_allocated(() => call.run(edit table, is_ahead)) == 0
}

test "a tiny table that's out of order is sorted with no memory" {
  var table = table_of(List.filled_by(32, row => 7 * row % 11))
  (call, is_parallel) = (each(Call.all), each(false, true))
  allocated = sim.bytes_allocated(() => {
    if is_parallel {
      call.run_parallel(edit table, is_ahead)
    } else {
      call.run(edit table, is_ahead)
    }
  })

  expect allocated == 0
  rows = table.map(record => record.place)
  expect rows[..3] == [3, 14, 25] and rows[29..] == [0, 11, 22]
}

fn bytes_to_sort(edit table: [Standing]) -> Int {
  call = each(Call.all)
  sim.bytes_allocated(() => call.run(edit table, is_ahead))
}

test "all that a sort allocates has room for at most half of the records" {
  var table = any_shape(each(33, 100, 1023, 1024, 5001, 16_383, 40_000))
  expect bytes_to_sort(edit table) <= table.size / 2 * standing_bytes
}

test "a small sort allocates at most 3 bytes for each record" {
  var table = any_shape(each(33, 100, 1023, 1024, 5001, 16_384))
  expect sim.bytes_allocated(() => powersort.sort(edit table, is_ahead)) <= 3 * table.size
}

// A sweep has four numbers for each page, which has at least 128 records.
fn page_bytes(size: Size) -> Int { size / 128 * 4 * 8 }

test "one thread has room for at most 8,192 records, however many there are" {
  var table = any_shape(each(16_386, 70_000))
  expect bytes_to_sort(edit table) <= most_for_a_thread * standing_bytes + page_bytes(table.size)
}

data Named { standing: Standing, name: Text }

const name_bytes = 200

test "a large sort copies the text of at most half of the records, and at most 8,192" {
  size = each(most_without_copies + 1, 40_000)
  var table = any_shape(size).map(standing => Named { standing, name: "n".repeat(name_bytes) })

  var copies = List<Named>()
  bytes_each = sim.bytes_allocated(() => copies = copy table) / size
  expect bytes_each > name_bytes and copies.size == size

  allocated = sim.bytes_allocated(() => {
    powersort.sort(edit table, (a, b) => is_ahead(a.standing, b.standing))
  })

  pages = if size > 2 * most_for_a_thread { page_bytes(size) } else { 0 }
  expect allocated <= min(size / 2, most_for_a_thread) * bytes_each + pages
}

// It's this wide so that the scratch space dwarfs whatever else a task takes.
data Wide { standing: Standing, padding: [Int; 30] = [0; 30] }

const wide_bytes = 256

// An isolated task does the threads' jobs one after another, and is stopped at its limit. So this
// fails if any job takes a second thread's room, or keeps its own once it's done.
test "each thread's job has room for at most 8,192 records, and frees it for the next" {
  original = any_shape(70_000)
  threads = each(2, 4)
  limits = Limits { memory: (original.size + most_for_a_thread * 5 / 4) * wide_bytes }
  expect tasks.isolated(limits, f: () => {
    var table = original.map(standing => Wide { standing })
    powersort.sort_parallel(edit table, (a, b) => is_ahead(a.standing, b.standing), threads)
    table.is_sorted_by(record => -record.standing.points)
  })
}

// The last row goes to the top, and the first two leave.
fn bytes_for_three_rows(size: Size) -> Int {
  var table = table_of(List.filled_by(size, place => if place == size - 1 { 1 } else { -place }))
  sim.bytes_allocated(() => _ = powersort.refresh(edit table, is_ahead, [size - 1], [0, 1]))
}

test "a refresh's memory doesn't grow with the table, though every row shifts" {
  expect bytes_for_three_rows(50_000) == bytes_for_three_rows(50)
}

// The first rows leave, and the next ones drop to the bottom.
fn bytes_for_lists(size: Size, changes: Size, leavers: Size) -> Int {
  changed = List.filled_by(changes, k => leavers + k)
  left = List.filled_by(leavers, row => row)
  var table = table_of(List.filled_by(size, place => -place))
  for row in changed { table[row].points = -size }
  sim.bytes_allocated(() => _ = powersort.refresh(edit table, is_ahead, changed, left))
}

test "a refresh's memory doesn't grow with the table, whether the lists are empty or long" {
  (changes, leavers) = (each(0, 1, 200), each(0, 1, 200))
  expect bytes_for_lists(20_000, changes, leavers) == bytes_for_lists(1000, changes, leavers)
}

data Team { standing: Standing, answers: List<Int> }

fn teams(table: [Standing], answers: Size) -> List<Team> {
  table.map(standing => Team { standing, answers: List.filled(answers, standing.place) })
}

// If a call copied anything, records that own something would take more memory than bare ones.
fn expect_no_copies<E>(table: [Standing], call: fn(edit [Team]) fails E) {
  var bare = teams(table, 0), owning = teams(table, 3)
  for_bare = sim.bytes_allocated(() => call(edit bare) catch _ {})
  for_owning = sim.bytes_allocated(() => call(edit owning) catch _ {})
  expect for_owning == for_bare
  expect owning.sorted_by(team => team.standing.place) == teams(table, 3)
}

fn any_judge() -> Judge {
  no_chance = Int.max_value()
  Judge { lie_odds: each(no_chance, 100, 2), failure_odds: each(no_chance, 1009) }
}

fn compare(judge: Judge, a: Team, b: Team) -> Bool fails GaveUp {
  judge.answer(is_ahead(a.standing, b.standing), a.standing.place, b.standing.place)
}

fn expect_sorts_without_copies(table: [Standing], threads: Size) {
  judge = any_judge()
  expect_no_copies(table, (edit rows) => powersort.sort(edit rows, (a, b) => compare(judge, a, b)))
  expect_no_copies(table, (edit rows) => {
    powersort.sort_parallel(edit rows, (a, b) => compare(judge, a, b), threads)
  })
}

test "a sort copies nothing that a record owns, whatever it's told" (seed: Int) {
  var rng = random.new(seed)
  limit = [50, 500, 3000][rng.below(3)]
  table = if rng.chance(0.5) { patchwork(seed, limit) } else { after_a_round(seed, limit) }
  expect_sorts_without_copies(table, rng.below(9))
}

test "a sort of up to 16,384 records copies nothing that they own" {
  size = each(33, 100, 1023, 1024, 5001, most_without_copies - 1, most_without_copies)
  expect_sorts_without_copies(any_shape(size), 4)
}

test "a refresh copies nothing that a row owns, whatever it's told" (seed: Int) {
  var rng = random.new(seed)
  limit = [20, 200, 2000][rng.below(3)]
  table = each(after_a_round(seed, limit), shuffled(limit))
  shares = [0.0, 0.02, 0.3, 1.0]
  (changes, leavers) = (shares[rng.below(4)], shares[rng.below(4)])
  all = table.map(standing => standing.place)
  (changed, left) = (all.filter(_ => rng.chance(changes)), all.filter(_ => rng.chance(leavers)))
  judge = any_judge()
  expect_no_copies(table, (edit rows) => {
    _ = powersort.refresh(edit rows, (a, b) => compare(judge, a, b), changed, left)
  })
}

// This is for the owner's cases of records that own a lot. The deep tree is in test/tree.stet.
data Row { number: Int, points: Int, text: Text = "", answers: List<Int> = [] }

const kilobyte = 1000
const megabyte = 1_000_000

fn has_more_points(a: Row, b: Row) -> Bool { a.points > b.points }

fn heavy_teams(points_of: fn(Int) -> Int) -> List<Row> {
  List.filled_by(1000, k => Row {
    number: k,
    points: points_of(k),
    answers: List.filled(10_000, k),
  })
}

fn bytes_to_sort_rows(edit table: [Row]) -> Int {
  is_parallel = each(false, true)
  sim.bytes_allocated(() => {
    if is_parallel {
      powersort.sort_parallel(edit table, has_more_points)
    } else {
      powersort.sort(edit table, has_more_points)
    }
  })
}

test "sorting 100 rows, one of which owns a megabyte, takes under 100 KB" {
  var table = List.filled_by(100, k => Row { number: k, points: 37 * k % 101 })
  table[0].text = "x".repeat(megabyte)
  expect bytes_to_sort_rows(edit table) < 100 * kilobyte
  expect table[0].number == 30 and table[99].number == 0 and table[99].text.size == megabyte
}

test "sorting 1,000 teams that each own 10,000 answers takes under a megabyte" {
  var table = heavy_teams(k => 7919 * k % 10_007)
  expect bytes_to_sort_rows(edit table) < megabyte
  expect table[0].number == 393
}

test "sorting 16,384 rows that each own a kilobyte takes under a megabyte" {
  var table = List.filled_by(16_384, k => Row {
    number: k,
    points: if k < 8192 { 16_383 - 2 * k } else { 32_768 - 2 * k },
    text: "x".repeat(1000),
  })

  expect bytes_to_sort_rows(edit table) < megabyte
  expect table[..4].map(row => row.number) == [8192, 0, 8193, 1] and table[16_383].number == 8191
}

test "refreshing 500 heavy teams, none of which moves, takes under a megabyte" {
  var table = heavy_teams(k => 5000 - k), report: Report? = none
  changed = List.filled_by(500, k => k)
  allocated =
    sim.bytes_allocated(() => report = powersort.refresh(edit table, has_more_points, changed, []))
  expect allocated < megabyte
  expect report?.moves == changed.map(k => Move { from: k, to: k, rank: k + 1 })
  expect report?.stretches.size == 0
}

test "refreshing 100,000 rows, of which the listed ones own megabytes, takes under 100 KB" {
  var table = List.filled_by(100_000, k => Row { number: k, points: 100_000 - k })
  for row in [10, 50_000, 99_999] { table[row].text = "x".repeat(megabyte) }
  (table[10].points, table[99_999].points) = (0, 200_000)

  var report: Report? = none
  allocated = sim.bytes_allocated(() => {
    report = powersort.refresh(edit table, has_more_points, changed: [10, 99_999], left: [50_000])
  })

  expect allocated < 100 * kilobyte
  expect report?.staying == 99_999 and table[99_999].number == 50_000
  expect report is some(done)
    and done.moves
      == [Move { from: 99_999, to: 0, rank: 1 }, Move { from: 10, to: 99_998, rank: 99_999 }]
  expect [0, 99_998, 99_999].all(at => table[at].text.size == megabyte)
}
