// Why the stack of waiting runs never overflows, and why merging them all sorts the slice.

part of schedule

// Says that the waiting runs lie side by side from `end` to `size`, and that their powers rise.
spec fn are_stacked(stack: [Waiting], end: Int, size: Int) -> Bool {
  (if stack.size == 0 { end == size } else { stack[0].end == size })
    and every top in 0..stack.size {
      end < stack[top].end and top < stack[top].power <= 64 and every k in 0..top {
        stack[top].end < stack[k].end and stack[k].power < stack[top].power
      }
    }
}

// It keeps the arithmetic of a midpoint out of the other proofs.
spec fn middle_of(start: Size, end: Size, total: Size) -> u64 {
  opaque

  require start < end <= total

  midpoint(start, end, total)
}

// A fraction's binary digit at a place from 1 to 64.
spec fn digit(fraction: u64, place: Int) -> Int {
  opaque

  if 1 <= place <= 64 { (fraction >> (64 - place)) & 1 } else { 0 }
}

// A boundary's power is a place where the midpoint on its left has a 0. So does each later
// midpoint, for as long as that boundary waits.
spec fn lie_right_of(stack: [Waiting], middle: u64) -> Bool {
  every waiting in stack { digit(middle, waiting.power) == 0 }
}

proof fn midpoints_differ(start: Size, middle: Size, end: Size, total: Size) {
  require start < middle < end <= total
  claim midpoint(start, middle, total) < midpoint(middle, end, total)

  prove ((start + middle) << 63) + total <= (middle + end) << 63
  prove (((start + middle) << 63) + total) / total == ((start + middle) << 63) / total + 1
}

proof fn first_difference(lower: u64, upper: u64, place: Int) {
  spec power = (lower ^ upper).leading_zeros() + 1

  require lower < upper, 1 <= place <= power

  claim power <= 64
  claim if place < power { digit(lower, place) == digit(upper, place) }
  claim if place == power { digit(lower, place) == 0 and digit(upper, place) == 1 }

  prove power <= 64 by bits
  shift = 64 - place
  prove if place < power { (lower >> shift) & 1 == (upper >> shift) & 1 } by bits
  prove if place == power { (lower >> shift) & 1 == 0 and (upper >> shift) & 1 == 1 } by bits
}

// The next boundary's power is a place where the current midpoint has a 1, so none that waits has
// it.
proof fn no_power_is_repeated(stack: [Waiting], lower: u64, upper: u64) {
  spec power = (lower ^ upper).leading_zeros() + 1

  require lower < upper, lie_right_of(stack, upper)
  require every waiting in stack { 1 <= waiting.power <= power }

  claim every waiting in stack { waiting.power < power }
  claim 1 <= power <= 64 and lie_right_of(stack, lower) and digit(lower, power) == 0

  first_difference(lower, upper, power)
  prove every waiting in stack { waiting.power < power and digit(lower, waiting.power) == 0 } by {
    first_difference(lower, upper, waiting.power)
  }
}

// Says that the waiting runs are runs, that so are the next and the current one, which lie between
// the three `edges`, and that sorting the slice would still sort `original`.
spec fn has_runs<T>(
  items: [T],
  original: [T],
  stack: [Waiting],
  edges: (Int, Int, Int),
  before: fn(T, T) -> Bool,
) -> Bool {
  opaque

  (next, start, end) = edges
  is_order(before)
    and sorts_alike(items, original, before)
    and is_run(items, next, start, before)
    and is_run(items, start, end, before)
    and every k in 0..stack.size {
      is_run(items, if k + 1 < stack.size { stack[k + 1].end } else { end }, stack[k].end, before)
    }
}

proof fn first_is_found<T>(items: [T], original: [T], start: Int, before: fn(T, T) -> Bool) {
  require ends_in_run(items, items.size - start, before), sorts_alike(items, original, before)
  claim has_runs(items, original, [], (start, start, items.size), before)

  unfold has_runs(items, original, [], (start, start, items.size), before)
}

proof fn next_is_found<T>(
  now: [T],
  was: [T],
  original: [T],
  stack: [Waiting],
  edges: (Int, Int, Int),
  before: fn(T, T) -> Bool,
) {
  spec start = edges.1

  require has_runs(was, original, stack, (start, start, edges.2), before),
    are_stacked(stack, edges.2, was.size)
  require differs_within(now, was, 0, start)
  require if is_order(before) {
    is_run(now, edges.0, start, before) and sorts_alike(now, was, before)
  }

  claim has_runs(now, original, stack, edges, before)

  unfold has_runs(was, original, stack, (start, start, edges.2), before)
  unfold has_runs(now, original, stack, edges, before)
}

proof fn top_is_merged<T>(
  now: [T],
  was: [T],
  original: [T],
  stack: [Waiting],
  rest: [Waiting],
  edges: (Int, Int, Int),
  before: fn(T, T) -> Bool,
) {
  spec start = edges.1
  spec last = stack[rest.size].end

  require stack.size == rest.size + 1, every k in 0..rest.size { rest[k] == stack[k] }
  require has_runs(was, original, stack, edges, before), are_stacked(stack, edges.2, was.size)
  require differs_within(now, was, start, last)
  require if is_order(before)
      and is_run(was, start, edges.2, before)
      and is_run(was, edges.2, last, before) {
    is_run(now, start, last, before) and sorts_alike(now, was, before)
  }

  claim has_runs(now, original, rest, (edges.0, start, last), before)

  unfold has_runs(was, original, stack, edges, before)
  prove is_run(was, edges.2, last, before)
  prove every k in 0..rest.size { is_run(now, stack[k + 1].end, stack[k].end, before) } by {
    prove is_run(was, stack[k + 1].end, stack[k].end, before)
  }

  unfold has_runs(now, original, rest, (edges.0, start, last), before)
}

proof fn run_is_pushed<T>(
  items: [T],
  original: [T],
  stack: [Waiting],
  below: [Waiting],
  edges: (Int, Int, Int),
  before: fn(T, T) -> Bool,
) {
  require stack.size == below.size + 1, every k in 0..below.size { stack[k] == below[k] }
  require has_runs(items, original, below, edges, before), stack[below.size].end == edges.2
  claim has_runs(items, original, stack, (edges.0, edges.0, edges.1), before)

  unfold has_runs(items, original, below, edges, before)
  unfold has_runs(items, original, stack, (edges.0, edges.0, edges.1), before)
}

proof fn one_run_is_left<T>(items: [T], original: [T], stack: [Waiting], before: fn(T, T) -> Bool) {
  require has_runs(items, original, stack, (0, 0, items.size), before)
  claim identical(items, simply_sorted(original, before))

  unfold has_runs(items, original, stack, (0, 0, items.size), before)
  ranking.run_stays(items, before)
}
