// Checks the rules in NOTES.md through the calls that a user makes.

import powersort
import random
import ./model {
  Standing, after_a_round, has_same_records, is_ahead, patchwork, shuffled, simply_sorted, table_of,
}
import ./ways { Call }

data GaveUp { after: Int }

fn comparisons(call: Call, edit table: [Standing]) -> Int {
  var count = 0
  call.run(edit table, (a, b) => {
    count += 1
    is_ahead(a, b)
  })

  count
}

test "the result is what a simple stable sort gives" (seed: Int) {
  call = each(Call.all)
  var table = patchwork(seed, 600)
  expected = simply_sorted(table)
  call.run(edit table, is_ahead)
  expect table == expected
}

test "a long table comes out as it does from the standard library" {
  call = each(Call.all)
  seed = each(0..12)
  var table = each(patchwork(seed, 20_000), after_a_round(seed, 40_000))
  expected = table.sorted_by(record => -record.points)
  call.run(edit table, is_ahead)
  expect table == expected
}

test "records that own or borrow text can be sorted" {
  names = List.filled_by(200, i => "player {i * 37 % 200}")
  var owned = copy names, borrowed = names.map(name => name[..])
  powersort.sort(edit owned, (a, b) => a < b)
  powersort.sort(edit borrowed, (a, b) => a < b)
  expect owned == names.sorted()
  expect borrowed.join(",") == owned.join(",")
}

// Such a table is worked on in blocks, with the thresholds that users get.
fn large_table() -> List<Standing> {
  each(shuffled(40_000), after_a_round(1, 200_000)[..40_000].list())
}

test "a large table of records that own text keeps each name with its record" {
  table = large_table()
  var named = table.map(record => (record, "player {record.place}"))
  powersort.sort(edit named, (a, b) => is_ahead(a.0, b.0))
  expect named.map(entry => entry.0) == table.sorted_by(record => -record.points)
  expect named.all(entry => entry.1 == "player {entry.0.place}")
}

test "a large table loses no record to a comparison that lies, and may then fail" {
  (call, original) = (each(Call.all), large_table())
  var table = copy original, rng = random.new(1), patience = each(30_000, 550_000, 1 << 40)
  call.run(edit table, (a, b) => {
    if patience == 0 { fail GaveUp { after: 0 } }
    patience -= 1
    is_ahead(a, b) != rng.chance(0.001)
  }) catch _ {}

  expect has_same_records(table, original)
}

test "sorting part of a list leaves the rest alone" {
  var numbers = [9, 3, 1, 2, 0]
  powersort.sort(edit numbers[1..4], (a, b) => a < b)
  expect numbers == [9, 1, 2, 3, 0]
}

test "a comparison that lies loses no record" (seed: Int) {
  call = each(Call.all)
  original = patchwork(seed, 600)
  var table = copy original, rng = random.new(seed)
  lies = [0.01, 0.1, 0.5, 0.95][rng.below(4)]
  call.run(edit table, (a, b) => is_ahead(a, b) != rng.chance(lies))
  expect has_same_records(table, original)
}

test "a comparison that goes in a circle loses no record" (seed: Int) {
  call = each(Call.all)
  original = patchwork(seed, 600)
  var table = copy original
  call.run(edit table, (a, b) => (a.points - b.points).floor_mod(3) == 1)
  expect has_same_records(table, original)
}

test "a failure at any comparison is passed on, and loses no record" {
  call = each(Call.all)
  original = patchwork(each(0..8), 150)
  var finished = copy original
  for patience in 0..comparisons(call, edit finished) {
    var table = copy original, asked = 0
    expect call.run(edit table, (a, b) => {
      if asked >= patience { fail GaveUp { after: asked } }
      asked += 1
      is_ahead(a, b)
    }) fails GaveUp { after } and after == patience

    expect has_same_records(table, original)
  }
}

test "sorted, tied or strictly reversed input takes one pass" {
  call = each(Call.all)
  size = each(0, 1, 2, 31, 33, 5000)
  step = each(-1, 0, 1)
  var table = table_of(List.filled_by(size, i => i * step))
  expect comparisons(call, edit table) == max(size - 1, 0)
  expect table.is_sorted_by(record => (-record.points, record.place))
}

fn pairs_asked(call: Call, original: [Standing]) -> List<(Int, Int)> {
  var table = copy original, pairs = List<(Int, Int)>()
  call.run(edit table, (a, b) => {
    pairs.push((a.place, b.place))
    is_ahead(a, b)
  })

  pairs
}

test "both calls make the same comparisons" (seed: Int) {
  table = patchwork(seed, 600)
  expect pairs_asked(:sort, table) == pairs_asked(:sort_plain, table)
}

test "both calls make the same comparisons in a large table" {
  table = large_table()[..each(16_384, 40_000)].list()
  expect pairs_asked(:sort, table) == pairs_asked(:sort_plain, table)
}

test "the parallel calls give the same result, on any number of threads" {
  original = each(shuffled(70_000), after_a_round(1, 200_000), patchwork(0, 100))
  expected = original.sorted_by(record => -record.points)
  var swapped = copy original, copied = copy original
  threads = each(0, 3, 4, 1 << 56)
  powersort.sort_parallel(edit swapped, is_ahead, threads)
  powersort.sort_plain_parallel(edit copied, is_ahead, threads)
  expect swapped == expected and copied == expected
}

test "a failure on any thread is passed on, and loses no record" {
  original = shuffled(70_000)
  var table = copy original
  fatal = each(0, 30_000, 69_999)
  expect powersort.sort_parallel(edit table, (a, b) => {
    if a.place == fatal or b.place == fatal { fail GaveUp { after: fatal } }
    is_ahead(a, b)
  }) fails GaveUp { after } and after == fatal

  expect has_same_records(table, original)
}

test "if several parts fail, the others are finished, and the first part's failure is passed on" {
  (call, part_size) = (each(Call.all), 17_000)
  (first, second) = each((0, 1), (0, 3), (2, 3))
  var table = shuffled(4 * part_size)
  expect call.run_parallel(edit table, (a, b) => {
    part = a.place / part_size
    if part == first or part == second { fail GaveUp { after: part } }
    is_ahead(a, b)
  }) fails GaveUp { after } and after == first

  for part in 0..4 {
    is_finished = table.chunk(part, part_size).is_sorted_by(record => -record.points)
    expect is_finished == (part != first and part != second)
  }
}
