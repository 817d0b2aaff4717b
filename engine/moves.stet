// The two ways that items are moved. Everything else in the sort is the same for both.
//
// Each move is into a gap, whose contents no longer matter, and leaves a gap where the item was.

import ./cache

pub trait Mover<T> {
  move(self, edit to: T, edit from: T)

  move_all(self, edit to: [T], edit from: [T])
    require to.size == from.size

  move_within(self, edit items: [T], to: Int, from: Int)
    require 0 <= to < items.size, 0 <= from < items.size

  // Fills `items[to]` from `items[from]` if `is_from_items`, and otherwise from `other`.
  move_either(self, edit items: [T], to: Int, from: Int, edit other: T, is_from_items: Bool)
    require 0 <= to < items.size, 0 <= from < items.size

  // Moves the last `count` items down to the start, across a gap.
  slide_down(self, edit items: [T], count: Size)
    require count <= items.size

  // Moves the first `count` items up to the end, across a gap.
  slide_up(self, edit items: [T], count: Size)
    require count <= items.size

  // Moves the first item to the end, and each of the others down by one.
  first_to_back(self, edit items: [T])
    require items.size >= 1
}

// Overwrites the gap. Only plain items can be copied for the cost of a move.
pub data Copying<T> {}

pub Copying<T: Plain> is Mover<T> {
  fn move(self, edit to: T, edit from: T) { to = from }

  fn move_all(self, edit to: [T], edit from: [T]) { to.copy_from(from) }

  fn move_within(self, edit items: [T], to: Int, from: Int) { items[to] = items[from] }

  fn move_either(self, edit items: [T], to: Int, from: Int, edit other: T, is_from_items: Bool) {
    // With the read outside the `if`, that compiles to a select. A branch here would be
    // mispredicted half of the time on shuffled input.
    item = items[from]
    items[to] = if is_from_items { item } else { other }
  }

  fn slide_down(self, edit items: [T], count: Size) {
    items.copy_items(items.size - count, 0, count)
  }

  fn slide_up(self, edit items: [T], count: Size) { items.copy_items(0, items.size - count, count) }

  fn first_to_back(self, edit items: [T]) {
    first = items[0]
    items.copy_items(1, 0, items.size - 1)
    items[items.size - 1] = first
  }
}

// A slice can't have holes, so this keeps placeholders in the gap, and exchanges an item for one.
// They're copies, which are made once and never compared.
pub data Swapping<T> {}

pub Swapping<T: Copy> is Mover<T> {
  fn move(self, edit to: T, edit from: T) { swap(edit to, edit from) }

  fn move_all(self, edit to: [T], edit from: [T]) { swap_all(edit to, edit from) }

  fn move_within(self, edit items: [T], to: Int, from: Int) { items.swap(to, from) }

  fn move_either(self, edit items: [T], to: Int, from: Int, edit other: T, is_from_items: Bool) {
    if is_from_items { items.swap(to, from) } else { swap(edit items[to], edit other) }
  }

  fn slide_down(self, edit items: [T], count: Size) {
    gap = items.size - count
    for i in 0..count { items.swap(i, i + gap) }
  }

  fn slide_up(self, edit items: [T], count: Size) {
    gap = items.size - count
    for i in reverse 0..count {
      // Swaps take long enough for the next block to be fetched meanwhile.
      cache.look_ahead(items, i, 8192)
      items.swap(i, i + gap)
    }
  }

  fn first_to_back(self, edit items: [T]) {
    for i in 1..items.size { items.swap(i - 1, i) }
  }
}

pub fn swap_all<T>(edit one: [T], edit other: [T]) {
  require one.size == other.size

  for i in 0..one.size { swap(edit one[i], edit other[i]) }
}
