// Makes one run of a stretch that has no order to profit from.

import ./order { Order }
import ./tuning { Tuning }

// Returns how many items at the end of the slice seem to be shuffled, up to a block. That's 0 if
// they're too few to be worth sorting by their indexes.
pub fn measure<T, E>(items: [T], tuning: Tuning, before: fn(T, T) -> Bool fails E) -> Size fails E {
  claim if succeeds { result <= min(tuning.block, items.size) }

  // Each sample is twice as far from the end, so at least half of the stretch lies between samples
  // that show no order.
  most = min(tuning.block, items.size)
  var size = tuning.min_run
  while size < most and not ends_in_order(items[..items.size - size], tuning.sample, before) {
    size *= 2
  }

  size = min(size, most)
  if size >= tuning.least_shuffled { size } else { 0 }
}

// Says whether the last `count` pairs of neighbors all ascend or all descend.
fn ends_in_order<T, E>(items: [T], count: Size, before: fn(T, T) -> Bool fails E) -> Bool fails E {
  var descents = 0
  for steps in 1..=min(count, items.size - 1) {
    descents += Int(before(items[items.size - steps], items[items.size - steps - 1]))
    if 0 < descents < steps { return false }
  }

  items.size > count
}

// Sorts up to a block of items.
pub fn sort_block<T, E>(
  edit order: Order,
  edit items: [T],
  tuning: Tuning,
  before: fn(T, T) -> Bool fails E,
) fails E {
  require items.size <= tuning.block

  for k in 0..items.size {
    items.prefetch(k)
    order.indexes[k] = u16(k)
  }

  order.sort(items, items.size, tuning.piece, before)
  order.apply(edit items)
}
