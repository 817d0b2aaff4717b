// Narrows and divides a merge, without any scratch space.

part proofs/pair

import ./gallop
import ./keeping { cut, have_crossed, is_same }
import ./ranking { are_runs, is_order, is_run, simply_sorted }
import ./swaps

// The runs `start..middle` and `middle..end` of a slice, which are waiting to be merged.
pub data Pair { start: Size, middle: Size, end: Size } where start <= middle <= end

pub fn Pair.size(self) -> Size { @end - @start }

pub fn Pair.shorter(self) -> Size { min(@middle - @start, @end - @middle) }

// Says that both sides are runs, and that merging them gives what `goal` has there.
pub spec fn Pair.awaits<T>(self, items: [T], goal: [T], before: fn(T, T) -> Bool) -> Bool {
  opaque

  claim if result {
    is_order(before) and @end <= items.size and goal.size == items.size
  }

  @has_runs(items, before)
    and goal.size == items.size
    and identical(goal[@start..@end], simply_sorted(items[@start..@end], before))
}

pub spec fn Pair.has_runs<T>(self, items: [T], before: fn(T, T) -> Bool) -> Bool {
  is_order(before)
    and is_run(items, @start, @middle, before)
    and is_run(items, @middle, @end, before)
}

// Says that what's outside `inner` is in place already, judging by the items next to it.
pub spec fn Pair.narrows_to<T>(self, inner: Pair, items: [T], before: fn(T, T) -> Bool) -> Bool {
  @start <= inner.start
    and inner.middle == @middle
    and inner.end <= @end <= items.size
    and if @shorter() == 0 {
      inner.size() == 0
    } else {
      (inner.start == @start or not before(items[@middle], items[inner.start - 1]))
        and (inner.end == @end
          or inner.start == @middle
          or not before(items[inner.end], items[@middle - 1]))
    }
}

// Says that `count` items belong on the other side of `middle`, judging by the items next to them.
pub spec fn Pair.crosses<T>(self, count: Int, items: [T], before: fn(T, T) -> Bool) -> Bool {
  (low, high) = (@middle - count, @middle + count)
  0 <= count <= @shorter()
    and @end <= items.size
    and (count == @shorter() or not before(items[high], items[low - 1]))
    and (count == 0 or before(items[high - 1], items[low]))
}

// Leaves out the items at each end that are already in place.
pub fn Pair.overlap<T, E>(self, items: [T], before: fn(T, T) -> Bool fails E) -> Pair fails E {
  require @end <= items.size
  claim if succeeds {
    @start <= result.start and result.middle == @middle and result.end <= @end
  }

  claim if succeeds { @narrows_to(result, items, before) }

  (left, right) = (items[@start..@middle], items[@middle..@end])
  nothing = Pair { start: @middle, middle: @middle, end: @middle }
  if @shorter() == 0 { return nothing }

  first = gallop.from_start(left, item => not before(right[0], item))
  if first == left.size { return nothing }
  last = gallop.from_end(right, item => not before(item, left[left.size - 1]))
  Pair { start: @start + first, middle: @middle, end: @end - last }
}

// A merge can be divided by putting each item on the side of `middle` where it belongs. As many
// cross one way as the other, so the left half's second run only has to change places with the
// right half's first. This returns the merges that are left once they have.
pub fn Pair.halves<T, E>(self, items: [T], before: fn(T, T) -> Bool fails E) -> (Pair, Pair)
    fails E {
  require @end <= items.size
  claim if succeeds {
    result.0.start == @start
      and result.0.end == @middle
      and result.1.start == @middle
      and result.1.end == @end
      and @middle - result.0.middle == result.1.middle - @middle
  }

  claim if succeeds { @crosses(@middle - result.0.middle, items, before) }

  staying = gallop.split(items[@start..@middle], items[@middle..@end], @middle - @start, before)
  crossing = @middle - @start - staying
  (
    Pair { start: @start, middle: @middle - crossing, end: @middle },
    Pair { start: @middle, middle: @middle + crossing, end: @end },
  )
}

// Has the `count` items on each side of `middle` change places.
pub fn Pair.cross<T>(self, edit items: [T], count: Size) {
  require @end <= items.size, count <= @shorter()
  claim have_crossed(items, old items, @middle, count) and is_permutation(items, old items)

  swaps.swap_all(edit items[@middle - count..@middle], edit items[@middle..@middle + count])
  proof keeping.crossing_reorders(items, old items, @middle, count)
}

// Says whether both runs have a good share of their items on each side of `middle`.
pub fn Pair.is_well_mixed<T, E>(self, items: [T], before: fn(T, T) -> Bool fails E) -> Bool
    fails E {
  require @end <= items.size

  (left, right) = @halves(items, before)
  min(left.shorter(), right.shorter()) >= @size() / 16
}
