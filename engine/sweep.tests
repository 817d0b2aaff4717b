import random
import ./moves { Copying }

// Each item is a key and a label, and only the keys are compared.
type Item = (Int, Int)

// Returns sorted runs of drawn keys, and their layout.
fn any_runs(seed: Int) -> (List<Item>, Layout) {
  var rng = random.new(seed)
  depth = rng.between(1, pages.deepest)
  block = (2 << depth) + rng.below(200)
  spread = [1, 3, 50, 10_000][rng.below(4)]
  slope = rng.between(-1, 1)
  var items = List.filled_by(block + rng.below(1000), k => (k * slope / 8 + rng.below(spread), k))
  layout = Layout.even(items.size, depth, block)
  for run in 0..layout.runs() {
    items[layout.run_start(run)..layout.run_start(run + 1)].sort()
  }

  (items, layout)
}

test "a sweep merges its runs, and puts the earlier run's items first among ties" (seed: Int) {
  (runs, layout) = any_runs(seed)
  var items = copy runs, order = Order {}
  merge_runs(edit order, edit items, layout, (a, b) => a.0 < b.0)
  expect items == runs.sorted()
}

test "a sweep ends, and keeps every item, even if the comparison lies" (seed: Int) {
  (runs, layout) = any_runs(seed)
  var items = copy runs, order = Order {}, rng = random.stream(seed, 1)
  lies = [0.01, 0.5, 1.0][rng.below(3)]
  merge_runs(edit order, edit items, layout, (a, b) => (a.0 < b.0) != rng.chance(lies))
  expect items.sorted() == runs.sorted()
}

test "the runs cover the slice, and differ by less than two pages" {
  size = each(64, 65, 100, 1000, 1023)
  layout = Layout.even(size, each(1, 2, 3), 64)
  sizes = List.filled_by(layout.runs(), run => layout.run_start(run + 1) - layout.run_start(run))
  expect sizes.sum() == size
  expect sizes.all(a => sizes.all(b => a - b < 2 * layout.page_size))
}

test "two runs of any sizes are merged, whether or not by a sweep" (seed: Int) {
  var rng = random.new(seed)
  (middle, spread) = (rng.below(300), [2, 50, 10_000][rng.below(3)])
  var items = List.filled_by(middle + rng.below(300), k => (rng.below(spread), k))
  items[..middle].sort()
  items[middle..].sort()
  expected = items.sorted()

  var merger = Merger<Item>.new(items.size / 2, 7), order = Order {}
  block = rng.between(4, 60)
  merge_two(
    Copying<Item> {},
    edit merger,
    edit order,
    edit items,
    middle,
    block,
    (a, b) => a.0 < b.0,
  )
  expect items == expected
}
