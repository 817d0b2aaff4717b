// Threads work in stages, and each stage's scratch space is gone before the next starts. So all
// that a stage allocates is a limit on what its threads can hold at once.

import random
import sim
import ./moves { Swapping }

// It's this wide so that the lists of bounds and shares come to less than one more item.
data Item { key: Int, padding: [Int; 255] = [0; 255] }

const item_bytes = 2048

fn is_less(a: Item, b: Item) -> Bool { a.key < b.key }

fn drawn_items(size: Size) -> List<Item> {
  var rng = random.new(size)
  List.filled_by(size, _ => Item { key: rng.below(1000) })
}

// With room for 1,000, it's half of the items that's the limit.
fn low_tuning() -> Tuning {
  Tuning { min_run: 4, least_share: 8, scratch: each(5, 1000) }
}

test "threads that sort their parts have room for at most half of the items together" {
  (tuning, parts) = (low_tuning(), each(2..=5))
  var items = drawn_items(each(100, 333))
  bounds = equal_parts(items.size, parts)
  allocated = sim.bytes_allocated(() => {
    sort_each(Swapping<Item> {}, edit items, bounds, tuning, is_less)
  })

  expect 0 < allocated / item_bytes <= min(items.size / 2, parts * tuning.scratch)
}

test "threads that share merges have room for at most half of the items together" {
  (tuning, merges, threads) = (low_tuning(), each(1, 2), each(1, 2, 4))
  run_size = each(50, 167)
  var items = drawn_items(2 * merges * run_size)
  for run in 0..2 * merges { items.chunk(run, run_size).sort_with(is_less) }
  pairs = List.filled_by(merges, k => {
    Pair { start: 2 * k * run_size, middle: (2 * k + 1) * run_size, end: (2 * k + 2) * run_size }
  })

  allocated = sim.bytes_allocated(() => {
    merge_each(Swapping<Item> {}, edit items, pairs, threads, tuning, is_less)
  })

  expect 0 < allocated / item_bytes <= min(items.size / 2, merges * threads * tuning.scratch)
}
