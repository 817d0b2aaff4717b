// Tries generated tables with drawn thresholds, so that a few hundred records are worked on in many
// blocks, as a few million would be.

import random { Rng }
import /engine/moves { Copying, Swapping }
import /engine/sharing
import /engine/tuning { Tuning }
import ./model { Standing, after_a_round, has_same_records, is_ahead, patchwork, simply_sorted }
import ./unreliable { GaveUp, Judge }
import ./ways { Way }

fn any_tuning(edit rng: Rng) -> Tuning {
  Tuning {
    min_run: rng.between(1, 8),
    min_gallop: rng.between(1, 7),
    scratch: rng.between(1, 80),
    block: rng.between(4, 80),
    least_for_blocks: 0,
    least_shuffled: rng.below(20),
    sample: rng.below(8),
    piece: rng.between(1, 16),
    stray_block: rng.between(1, 80),
    most_passed: rng.below(10),
    short_span: rng.below(10),
    least_share: rng.between(1, 30),
  }
}

fn sort<E>(seed: Int, edit table: [Standing], before: fn(Standing, Standing) -> Bool fails E)
    fails E {
  var rng = random.stream(seed, 1)
  tuning = any_tuning(edit rng)
  Way.all[rng.below(Way.all.size)].sort(edit table, tuning, before)
}

fn sort_in_parts<E>(
  seed: Int,
  edit table: [Standing],
  before: pure fn(Standing, Standing) -> Bool fails E,
) fails E {
  var rng = random.stream(seed, 1)
  (tuning, threads) = (any_tuning(edit rng), rng.below(10))
  if rng.chance(0.5) {
    sharing.sort(Copying<Standing> {}, edit table, threads, tuning, before)
  } else {
    sharing.sort(Swapping<Standing> {}, edit table, threads, tuning, before)
  }
}

fn any_table(seed: Int) -> List<Standing> {
  if seed % 2 == 0 { patchwork(seed, 400) } else { after_a_round(seed, 400) }
}

test "the result is what a simple stable sort gives" (seed: Int) {
  var table = any_table(seed)
  expected = simply_sorted(table)
  sort(seed, edit table, is_ahead)
  expect table == expected
}

test "a comparison that's true for ties only changes the order of ties" (seed: Int) {
  original = any_table(seed)
  var table = copy original
  sort(seed, edit table, (a, b) => a.points >= b.points)
  expect table.is_sorted_by(record => -record.points) and has_same_records(table, original)
}

test "a comparison that lies and then fails loses no record" (seed: Int) {
  original = any_table(seed)
  var table = copy original, rng = random.stream(seed, 2)
  lies = [0.0, 0.01, 0.1, 0.5, 0.95][rng.below(5)]
  var patience = rng.below(10 * table.size + 1)
  sort(seed, edit table, (a, b) => {
    if patience == 0 { fail GaveUp {} }
    patience -= 1
    is_ahead(a, b) != rng.chance(lies)
  }) catch _ {}

  expect has_same_records(table, original)
}

// Only one comparison fails, so a sort that dropped its failure would get no other to pass on.
test "a single failure stops the sort, and is passed on" (seed: Int) {
  original = any_table(seed)
  var finished = copy original, total = 0, rng = random.stream(seed, 2)
  sort(seed, edit finished, (a, b) => {
    total += 1
    is_ahead(a, b)
  })

  for _ in 0..min(total, 8) {
    fatal = rng.between(1, total)
    var table = copy original, asked = 0
    expect sort(seed, edit table, (a, b) => {
      asked += 1
      if asked == fatal { fail GaveUp {} }
      is_ahead(a, b)
    }) fails GaveUp {}

    expect asked == fatal and has_same_records(table, original)
  }
}

test "a sort that's shared between threads gives the same result" (seed: Int) {
  var table = any_table(seed)
  expected = simply_sorted(table)
  sort_in_parts(seed, edit table, is_ahead)
  expect table == expected
}

test "a shared sort loses no record to a comparison that lies or fails" (seed: Int) {
  original = any_table(seed)
  var table = copy original, rng = random.stream(seed, 2)
  judge = Judge { lie_odds: [1, 2, 10, 1000][rng.below(4)], failure_odds: rng.between(1, 5000) }
  sort_in_parts(
    seed,
    edit table,
    (a, b) => judge.answer(is_ahead(a, b), a.place, b.place),
  ) catch _ {}
  expect has_same_records(table, original)
}

// With no ties, any sort has to compare each two records that end up side by side.
test "a shared sort passes on a failure that only one pair of records causes" (seed: Int) {
  original = any_table(seed)
  if original.size < 2 { return }

  var table = copy original, rng = random.stream(seed, 2)
  at = rng.below(original.size - 1)
  neighbors = simply_sorted(original)[at..at + 2].list()
  expect sort_in_parts(seed, edit table, (a, b) => {
    if neighbors.has(a) and neighbors.has(b) { fail GaveUp {} }
    (-a.points, a.place) < (-b.points, b.place)
  }) fails GaveUp {}

  expect has_same_records(table, original)
}
