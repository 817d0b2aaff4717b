// Why the stack of waiting runs never overflows.

part of schedule

// Says that the waiting runs lie side by side from `end` to `size`, and that their powers rise.
spec fn are_stacked(stack: [Waiting], end: Int, size: Int) -> Bool {
  (if stack.size == 0 { end == size } else { stack[0].end == size })
    and every top in 0..stack.size {
      end < stack[top].end and top < stack[top].power <= 64 and every k in 0..top {
        stack[top].end < stack[k].end and stack[k].power < stack[top].power
      }
    }
}

// A fraction's binary digit at a place from 1 to 64.
spec fn digit(fraction: u64, place: Int) -> Int {
  opaque

  if 1 <= place <= 64 { (fraction >> (64 - place)) & 1 } else { 0 }
}

// A boundary's power is a place where the midpoint on its left has a 0. So does each later
// midpoint, for as long as that boundary waits.
spec fn lie_right_of(stack: [Waiting], middle: u64) -> Bool {
  every waiting in stack { digit(middle, waiting.power) == 0 }
}

proof fn midpoints_differ(start: Size, middle: Size, end: Size, total: Size) {
  require start < middle < end <= total
  claim midpoint(start, middle, total) < midpoint(middle, end, total)

  prove ((start + middle) << 63) + total <= (middle + end) << 63
  prove (((start + middle) << 63) + total) / total == ((start + middle) << 63) / total + 1
}

proof fn first_difference(lower: u64, upper: u64, place: Int) {
  spec power = (lower ^ upper).leading_zeros() + 1

  require lower < upper, 1 <= place <= power

  claim power <= 64
  claim if place < power { digit(lower, place) == digit(upper, place) }
  claim if place == power { digit(lower, place) == 0 and digit(upper, place) == 1 }

  prove power <= 64 by bits
  shift = 64 - place
  prove if place < power { (lower >> shift) & 1 == (upper >> shift) & 1 } by bits
  prove if place == power { (lower >> shift) & 1 == 0 and (upper >> shift) & 1 == 1 } by bits
}

// The next boundary's power is a place where the current midpoint has a 1, so none that waits has
// it.
proof fn no_power_is_repeated(stack: [Waiting], lower: u64, upper: u64) {
  spec power = (lower ^ upper).leading_zeros() + 1

  require lower < upper, lie_right_of(stack, upper)
  require every waiting in stack { 1 <= waiting.power <= power }

  claim every waiting in stack { waiting.power < power }
  claim 1 <= power <= 64 and lie_right_of(stack, lower) and digit(lower, power) == 0

  first_difference(lower, upper, power)
  prove every waiting in stack { waiting.power < power and digit(lower, waiting.power) == 0 } by {
    first_difference(lower, upper, waiting.power)
  }
}
