// Narrows and divides a merge, without any scratch space.

import ./gallop

// The runs `start..middle` and `middle..end` of a slice, which are waiting to be merged.
pub data Pair { start: Size, middle: Size, end: Size } where start <= middle <= end

pub fn Pair.size(self) -> Size { @end - @start }

pub fn Pair.shorter(self) -> Size { min(@middle - @start, @end - @middle) }

// Leaves out the items at each end that are already in place.
pub fn Pair.overlap<T, E>(self, items: [T], before: fn(T, T) -> Bool fails E) -> Pair fails E {
  require @end <= items.size

  (left, right) = (items[@start..@middle], items[@middle..@end])
  nothing = Pair { start: @middle, middle: @middle, end: @middle }
  if @shorter() == 0 { return nothing }

  first = gallop.from_start(left, item => not before(right[0], item))
  if first == left.size { return nothing }
  last = gallop.from_end(right, item => not before(item, left[left.size - 1]))
  Pair { start: @start + first, middle: @middle, end: @end - last }
}

// A merge can be divided by putting each item on the side of `middle` where it belongs. As many
// cross one way as the other, so the left half's second run only has to change places with the
// right half's first. This returns the merges that are left once they have.
pub fn Pair.halves<T, E>(self, items: [T], before: fn(T, T) -> Bool fails E) -> (Pair, Pair)
    fails E {
  require @end <= items.size
  claim if succeeds {
    result.0.size() == @middle - @start and result.1.size() == @end - @middle
  }

  staying = gallop.split(items[@start..@middle], items[@middle..@end], @middle - @start, before)
  crossing = @middle - @start - staying
  (
    Pair { start: @start, middle: @middle - crossing, end: @middle },
    Pair { start: @middle, middle: @middle + crossing, end: @end },
  )
}

// Says whether both runs have a good share of their items on each side of `middle`.
pub fn Pair.is_well_mixed<T, E>(self, items: [T], before: fn(T, T) -> Bool fails E) -> Bool
    fails E {
  (left, right) = @halves(items, before)
  min(left.shorter(), right.shorter()) >= @size() / 16
}
