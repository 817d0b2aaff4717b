import random

fn in_turn(size: Size) -> Order {
  var order = Order {}
  for k in 0..size { order.indexes[k] = Index(k) }
  order
}

// Sorts the keys by their indexes, checks the result, and returns how many comparisons that took.
fn checked_sort(keys: [Int], piece_size: PieceSize) -> Int {
  var items = List.filled_by(keys.size, k => (keys[k], k)), order = in_turn(keys.size), count = 0
  expected = items.sorted()
  order.sort(items, items.size, piece_size, (a, b) => {
    count += 1
    a.0 < b.0
  })

  order.apply(edit items)
  expect items == expected
  count
}

test "items are sorted stably, whatever the size of the pieces" (keys: List<u8>, piece: PieceSize) {
  _ = checked_sort(keys.map(key => Int(key % 16)), piece)
}

test "merges that are shared between lanes keep ties in order" {
  size = each(0, 1, 17, 511, 512, 777, 2049, lanes.capacity)
  spread = each(2, 50, 1_000_000)
  var rng = random.new(size)
  _ = checked_sort(List.filled_by(size, _ => rng.below(spread)), 16)
}

test "a lane gallops when one side keeps winning" {
  step = each(1, -1)

  // Without galloping it would take over 7 for each item.
  expect checked_sort(List.filled_by(8192, k => k * step), 16) <= 8192 * 11 / 2
}

test "each index is kept, even if the comparison lies" (seed: Int) {
  var rng = random.new(seed)
  size = rng.below(3000)
  lies = [0.001, 0.1, 0.5, 0.999][rng.below(4)]
  var order = in_turn(size)
  order.sort(List.filled_by(size, k => k), size, 16, (a, b) => (a < b) != rng.chance(lies))
  expect order.indexes[..size].sorted() == in_turn(size).indexes[..size]
}
