// The two ways that a sort moves items. Its runs and merges are the same for both.
//
// Each move is into a gap, whose contents no longer matter, and leaves a gap where the item was.

import ./swaps

// The claims say where each item goes, and nothing about what's left in a gap.
pub trait Mover<T> {
  move(self, edit to: T, edit from: T)
    claim identical(to, old from)

  move_all(self, edit to: [T], edit from: [T])
    require to.size == from.size
    claim identical(to, old from)

  move_within(self, edit items: [T], to: Int, from: Int)
    require 0 <= to < items.size, 0 <= from < items.size
    claim identical(items[to], (old items)[from])
    claim every k in 0..items.size { k == to or k == from or identical(items[k], (old items)[k]) }

  // Fills `items[to]` from `items[from]` if `is_from_items`, and otherwise from `other`.
  move_either(self, edit items: [T], to: Int, from: Int, edit other: T, is_from_items: Bool)
    require 0 <= to < items.size, 0 <= from < items.size
    claim identical(items[to], if is_from_items { (old items)[from] } else { old other })
    claim if is_from_items { identical(other, old other) }
    claim every k in 0..items.size {
      k == to or (is_from_items and k == from) or identical(items[k], (old items)[k])
    }

  // Moves the last `count` items down to the start, across a gap.
  slide_down(self, edit items: [T], count: Size)
    require count <= items.size
    claim identical(items[..count], (old items)[items.size - count..])

  // Moves the first `count` items up to the end, across a gap.
  slide_up(self, edit items: [T], count: Size)
    require count <= items.size
    claim identical(items[items.size - count..], (old items)[..count])

  // Moves the first item to the end, and each of the others down by one.
  first_to_back(self, edit items: [T])
    require items.size >= 1
    claim identical(items, (old items)[1..] + [(old items)[0]])
}

// Overwrites the gap. Only plain items can be copied for the cost of a move.
pub data Copying<T> {}

pub Copying<T: Plain> is Mover<T> {
  fn move(self, edit to: T, edit from: T) { to = from }

  fn move_all(self, edit to: [T], edit from: [T]) { to.copy_from(from) }

  fn move_within(self, edit items: [T], to: Int, from: Int) { items[to] = items[from] }

  fn move_either(self, edit items: [T], to: Int, from: Int, edit other: T, is_from_items: Bool) {
    // With the read outside the `if`, that compiles to a select. A branch here would be
    // mispredicted half of the time on shuffled input.
    item = items[from]
    items[to] = if is_from_items { item } else { other }
  }

  fn slide_down(self, edit items: [T], count: Size) {
    items.copy_items(items.size - count, 0, count)
  }

  fn slide_up(self, edit items: [T], count: Size) { items.copy_items(0, items.size - count, count) }

  fn first_to_back(self, edit items: [T]) {
    first = items[0]
    items.copy_items(1, 0, items.size - 1)
    items[items.size - 1] = first
  }
}

// A slice can't have holes, so this keeps placeholders in the gap, and exchanges an item for one.
// They're never compared.
pub data Swapping<T> {}

pub Swapping<T> is Mover<T> {
  fn move(self, edit to: T, edit from: T) { swap(edit to, edit from) }

  fn move_all(self, edit to: [T], edit from: [T]) { swaps.swap_all(edit to, edit from) }

  fn move_within(self, edit items: [T], to: Int, from: Int) { items.swap(to, from) }

  fn move_either(self, edit items: [T], to: Int, from: Int, edit other: T, is_from_items: Bool) {
    if is_from_items { items.swap(to, from) } else { swap(edit items[to], edit other) }
  }

  fn slide_down(self, edit items: [T], count: Size) { swaps.swap_down(edit items, count) }

  fn slide_up(self, edit items: [T], count: Size) { swaps.swap_up(edit items, count) }

  fn first_to_back(self, edit items: [T]) {
    for i in 1..items.size {
      invariant every k in 0..i - 1 { identical(items[k], (old items)[k + 1]) }
      invariant identical(items[i - 1], (old items)[0])
      invariant every k in i..items.size { identical(items[k], (old items)[k]) }

      items.swap(i - 1, i)
    }
  }
}
