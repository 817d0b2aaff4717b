// Simple facts about lists of numbers, for the claims of both the sorts and the refresh.
//
// Some take a `count`, and are about just that many at the start of the list. That's for arrays
// that are partly in use, since a fact about a slice of one would take more steps to prove.

// Says that the first `count` numbers are all in `0..limit`.
pub spec fn first_are_below(numbers: [Int], count: Int, limit: Int) -> Bool {
  0 <= count <= numbers.size and every k in 0..count { 0 <= numbers[k] < limit }
}

pub spec fn are_below(numbers: [Int], limit: Int) -> Bool {
  first_are_below(numbers, numbers.size, limit)
}

// Says that the first `count` numbers are those of `0..count`, in any order.
pub spec fn names_each_once(numbers: [Int], count: Int) -> Bool {
  first_are_below(numbers, count, count) and every last in 0..count {
    every k in 0..last { numbers[k] != numbers[last] }
  }
}

// Says that none of the first `count` numbers is below an earlier one.
pub spec fn first_never_fall(numbers: [Int], count: Int) -> Bool {
  0 <= count <= numbers.size and every last in 0..count {
    every k in 0..last { numbers[k] <= numbers[last] }
  }
}

pub spec fn never_falls(numbers: [Int]) -> Bool { first_never_fall(numbers, numbers.size) }

// Says that each number is above all the earlier ones.
pub spec fn is_rising(numbers: [Int]) -> Bool {
  every last in 0..numbers.size {
    every k in 0..last { numbers[k] < numbers[last] }
  }
}

// Says that the list starts with the bounds of `parts` parts, which lie side by side from 0.
pub spec fn starts_with_bounds(bounds: [Int], parts: Int) -> Bool {
  parts >= 0 and first_never_fall(bounds, parts + 1) and bounds[0] == 0
}

// Says that the bounds cut all of `size` items into parts.
pub spec fn are_bounds(bounds: [Int], size: Int) -> Bool {
  starts_with_bounds(bounds, bounds.size - 1) and bounds[bounds.size - 1] == size
}

// How many of the first `count` numbers differ from their own positions.
pub spec fn misplaced(numbers: [Int], count: Int) -> Int {
  claim 0 <= result <= max(count, 0)

  if not (1 <= count <= numbers.size) { return 0 }
  misplaced(numbers, count - 1) + Int(numbers[count - 1] != count - 1)
}

// A step that puts one more number at its own position, and takes none away, is progress.
pub proof fn fewer_are_misplaced(now: [Int], was: [Int], placed: Int, count: Int) {
  require now.size == was.size, 0 <= placed < now.size, 0 <= count <= now.size
  require now[placed] == placed, was[placed] != placed
  require every at in 0..was.size { was[at] != at or now[at] == at }
  claim misplaced(now, count) + Int(placed < count) <= misplaced(was, count)

  if count > 0 { fewer_are_misplaced(now, was, placed, count - 1) }
}
