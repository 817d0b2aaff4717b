// Narrows and divides a merge, without any scratch space.

must only panic explicitly

import ./gallop
import ./keeping { have_crossed }
import ./moves

// The runs `start..middle` and `middle..end` of a slice, which are waiting to be merged.
pub data Pair { start: Size, middle: Size, end: Size } where start <= middle <= end

pub fn Pair.size(self) -> Size { @end - @start }

pub fn Pair.shorter(self) -> Size { min(@middle - @start, @end - @middle) }

// Leaves out the items at each end that are already in place.
pub fn Pair.overlap<T, E>(self, items: [T], before: fn(T, T) -> Bool fails E) -> Pair fails E {
  require @end <= items.size
  claim if succeeds {
    @start <= result.start and result.middle == @middle and result.end <= @end
  }

  (left, right) = (items[@start..@middle], items[@middle..@end])
  nothing = Pair { start: @middle, middle: @middle, end: @middle }
  if @shorter() == 0 { return nothing }

  first = gallop.from_start(left, item => not before(right[0], item))
  if first == left.size { return nothing }
  last = gallop.from_end(right, item => not before(item, left[left.size - 1]))
  Pair { start: @start + first, middle: @middle, end: @end - last }
}

// A merge can be divided by putting each item on the side of `middle` where it belongs. As many
// cross one way as the other, so the left half's second run only has to change places with the
// right half's first. This returns the merges that are left once they have.
pub fn Pair.halves<T, E>(self, items: [T], before: fn(T, T) -> Bool fails E) -> (Pair, Pair)
    fails E {
  require @end <= items.size
  claim if succeeds {
    result.0.start == @start
      and result.0.end == @middle
      and result.1.start == @middle
      and result.1.end == @end
      and @middle - result.0.middle == result.1.middle - @middle
  }

  staying = gallop.split(items[@start..@middle], items[@middle..@end], @middle - @start, before)
  crossing = @middle - @start - staying
  (
    Pair { start: @start, middle: @middle - crossing, end: @middle },
    Pair { start: @middle, middle: @middle + crossing, end: @end },
  )
}

// Has the `count` items on each side of `middle` change places.
pub fn Pair.cross<T>(self, edit items: [T], count: Size) {
  require @end <= items.size, count <= @shorter()
  claim have_crossed(items, old items, @middle, count) and is_permutation(items, old items)

  moves.swap_all(edit items[@middle - count..@middle], edit items[@middle..@middle + count])
  proof keeping.crossing_reorders(items, old items, @middle, count)
}

// Says whether both runs have a good share of their items on each side of `middle`.
pub fn Pair.is_well_mixed<T, E>(self, items: [T], before: fn(T, T) -> Bool fails E) -> Bool
    fails E {
  require @end <= items.size

  (left, right) = @halves(items, before)
  min(left.shorter(), right.shorter()) >= @size() / 16
}
