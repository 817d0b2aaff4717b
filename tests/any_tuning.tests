// Tries generated tables with drawn thresholds, so that a few hundred records are worked on in many
// blocks, as a few million would be.

import random
import /engine/moves { Copying, Swapping }
import /engine/schedule
import /engine/tuning { Tuning }
import ./model { Standing, after_a_round, has_same_records, is_ahead, patchwork, simply_sorted }

data GaveUp {}

fn sort<E>(seed: Int, edit table: [Standing], before: fn(Standing, Standing) -> Bool fails E)
    fails E {
  var rng = random.stream(seed, 1)
  tuning = Tuning {
    min_run: rng.between(1, 8),
    min_gallop: rng.between(1, 7),
    scratch: rng.between(1, 80),
    block: rng.between(4, 80),
    least_for_blocks: 0,
    least_shuffled: rng.below(20),
    sample: rng.below(8),
    piece: rng.between(1, 16),
    stray_block: rng.between(1, 80),
    most_passed: rng.below(10),
    short_span: rng.below(10),
  }

  if rng.chance(0.5) {
    schedule.sort(Copying<Standing> {}, edit table, tuning, before)
  } else {
    schedule.sort(Swapping<Standing> {}, edit table, tuning, before)
  }
}

fn any_table(seed: Int) -> List<Standing> {
  if seed % 2 == 0 { patchwork(seed, 400) } else { after_a_round(seed, 400) }
}

test "the result is what a simple stable sort gives" (seed: Int) {
  var table = any_table(seed)
  expected = simply_sorted(table)
  sort(seed, edit table, is_ahead)
  expect table == expected
}

test "a comparison that's true for ties only changes the order of ties" (seed: Int) {
  original = any_table(seed)
  var table = copy original
  sort(seed, edit table, (a, b) => a.points >= b.points)
  expect table.is_sorted_by(record => -record.points) and has_same_records(table, original)
}

test "a comparison that lies and then fails loses no record" (seed: Int) {
  original = any_table(seed)
  var table = copy original, rng = random.stream(seed, 2)
  lies = [0.0, 0.01, 0.1, 0.5, 0.95][rng.below(5)]
  var patience = rng.below(10 * table.size + 1)
  sort(seed, edit table, (a, b) => {
    if patience == 0 { fail GaveUp {} }
    patience -= 1
    is_ahead(a, b) != rng.chance(lies)
  }) catch _ {}

  expect has_same_records(table, original)
}
