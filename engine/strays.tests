import random
import ./moves { Copying }

// Each item is a key and a label, and only the keys are compared.
type Item = (Int, Int)

// Extends the run of one item at the end, checks the result, and returns the run's size.
fn checked_extend(keys: [Int], tuning: Tuning) -> Size {
  original = List.filled_by(keys.size, k => (keys[k], k))
  var items = copy original, merger = Merger<Item>.new(keys.size / 2, 7)
  var order = Order {}, spans = Spans.new()
  size = extend(
    Copying<Item> {},
    edit merger,
    edit order,
    edit spans,
    edit items,
    1,
    tuning,
    (a, b) => a.0 < b.0,
  )

  expect items == original[..keys.size - size] + original[keys.size - size..].sorted()
  size
}

test "strays are carried across many blocks, and follow the items that they tie with" {
  one_in = each(5, 20, 1000)
  var rng = random.new(one_in)
  keys = List.filled_by(40_000, k => k / 10 - Int(rng.below(one_in) == 0) * rng.below(2000))
  expect checked_extend(keys, Tuning { min_run: 32 }) == keys.size
}

test "the run ends at an item that belongs far into it" {
  var keys = List.filled_by(300, k => k)
  at = each(0..200)
  keys[at] = 1000
  expect checked_extend(keys, Tuning { min_run: 4, stray_block: 50 }) < keys.size - at
}

test "the run ends when more strays are on their way than there's room for" {
  keys = List.filled_by(1000, k => if k % 5 == 4 { -k } else { k })
  expect 200 <= checked_extend(keys, Tuning { min_run: 4, stray_block: 50 }) <= 300
}

test "a block with more spans than there's room for is taken in parts" {
  keys = List.filled_by(10_000, k => if k % 3 == 2 { k - 5 } else { k })
  expect checked_extend(keys, Tuning { min_run: 32 }) == keys.size
}
