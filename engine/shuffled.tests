import random

// Measures a slice that has `in_order` sorted numbers, and then `mixed` shuffled ones.
fn measured(in_order: Size, mixed: Size) -> Size {
  var rng = random.new(1)
  items = List.filled_by(in_order, k => k) + List.filled_by(mixed, _ => rng.below(1000))
  measure(items, Tuning { min_run: 32 }, (a, b) => a < b)
}

test "a shuffled stretch ends at the first sample that's in order" {
  expect measured(5000, 1000) == 1024
  expect measured(0, 1000) == 1000
}

test "a long shuffled stretch is sampled once in each block" {
  expect measured(50_000, 40_000) == 3 * 16_384
}

test "a few shuffled items are left to insertion" { expect measured(5000, 100) == 0 }
