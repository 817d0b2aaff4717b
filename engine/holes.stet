// A list of numbers in which a stretch can be rotated without moving the rest of that stretch.
//
// A refresh has a number for each hole that its unlisted rows leave. A short block that slides
// across a long gap only moves a few holes, from one end of the gap to the other, and keeping track
// of that has to cost no more than the slide did.

import ./keeping { differs_within }
import ./swaps { rotated_from }

// The latest stretch is `start..end`. The numbers before it are at the start of `slots`, those
// after it are at the end, and its own are `shift` further on, with free slots on both sides.
pub type Holes { slots: List<Int>, pub readonly size: Size, start: Size, end: Size, shift: Size }
  claim @slots.size == 2 * @size and @start <= @end <= @size and @shift <= @size

pub spec fn Holes.list(self) -> List<Int> {
  opaque

  claim result.size == @size
  claim every k in 0..@size { result[k] == @slots[@slot_of(k)] }

  range_list(0, @size).map(k => @slots[@slot_of(k)])
}

spec fn Holes.slot_of(self, k: Int) -> Int {
  if k < @start { k } else if k < @end { k + @shift } else { k + @size }
}

// Says that the first `count` numbers of `start..end` have gone to its end, and no others have
// moved.
pub spec fn is_rotated(now: [Int], was: [Int], start: Int, end: Int, count: Int) -> Bool {
  differs_within(now, was, start, end) and 0 <= count <= end - start and every k in start..end {
    now[k] == was[start + rotated_from(k - start, count, end - start)]
  }
}

pub fn Holes.new(numbers: [Int]) -> Holes {
  claim result.size == numbers.size and result.list() == numbers

  Holes { slots: numbers + numbers, size: numbers.size, start: 0, end: 0, shift: 0 }
}

// Moves the first `count` numbers of `start..end` to its end. That takes about `count` steps, and
// as many again as the stretch's ends are from the last one's.
pub fn Holes.rotate_left(edit self, start: Size, end: Size, count: Size) {
  require start + count < end <= @size
  claim @size == old @size and is_rotated(@list(), (old self).list(), start, end, count)

  if count == 0 { return }
  @open(start, end)
  if @shift + count > @size { @shift_to(0) }
  @slots.copy_items(start + @shift, end + @shift, count)
  @shift += count
}

// Moves the last `count` numbers of `start..end` to its start.
pub fn Holes.rotate_right(edit self, start: Size, end: Size, count: Size) {
  require start + count < end <= @size
  claim @size == old @size
  claim is_rotated(@list(), (old self).list(), start, end, end - start - count)

  if count == 0 { return }
  @open(start, end)
  if @shift < count { @shift_to(@size) }
  @shift -= count
  @slots.copy_items(end + @shift, start + @shift, count)
}

pub fn Holes.into_list(take self) -> List<Int> {
  claim result == (old self).list()

  @open(@size, @size)
  @slots.truncate(@size)
  take @slots
}

// Makes `start..end` the latest stretch. It takes in what it lacks before it lets any go.
fn Holes.open(edit self, start: Size, end: Size) {
  proved require start <= end <= @size
  claim @size == old @size and @start == start and @end == end and @list() == (old self).list()

  if end > @end { @slots.copy_items(@end + @size, @end + @shift, end - @end) }
  if start < @start { @slots.copy_items(start, start + @shift, @start - start) }
  if end < @end { @slots.copy_items(end + @shift, end + @size, @end - end) }
  if start > @start { @slots.copy_items(@start + @shift, @start, start - @start) }
  (@start, @end) = (start, end)
}

// Rotating moves the stretch through the free slots, so now and then it has to be moved back.
fn Holes.shift_to(edit self, shift: Size) {
  proved require shift <= @size
  claim @size == old @size and @start == old @start and @end == old @end and @shift == shift
  claim @list() == (old self).list()

  @slots.copy_items(@start + @shift, @start + shift, @end - @start)
  @shift = shift
}
