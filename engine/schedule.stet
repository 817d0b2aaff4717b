// Decides which runs to merge and when, by the powersort rule.
//
// See Munro and Wild, "Nearly-Optimal Mergesorts" (2018). Each boundary between two runs has a
// power, and boundaries with higher powers are merged away first. That's close to the order that
// moves the fewest items, and it can be followed as the runs are found.

must only panic explicitly

part proofs/schedule

import ./merge { Merger }
import ./moves { Mover }
import ./order { Order }
import ./runs
import ./shuffled
import ./spans { Spans }
import ./strays
import ./sweep
import ./tuning { Tuning }

// Works from the end of the slice to its start, which is the way that a player who scores moves.
pub fn sort<T: Copy, E>(
  mover: any Mover<T>,
  edit items: [T],
  tuning: Tuning,
  before: fn(T, T) -> Bool fails E,
) fails E {
  claim is_permutation(items, old items)
  claim terminates

  found = runs.find(edit items, before)
  if found == items.size { return }

  if items.size <= tuning.min_run {
    runs.extend(mover, edit items, found, before)
  } else {
    merge_runs(mover, edit items, found, tuning, before)
  }
}

// A run that's waiting to be merged, and the power of the boundary at its start.
data Waiting { end: Size, power: Int }

// The last `found` items are a run already.
fn merge_runs<T: Copy, E>(
  mover: any Mover<T>,
  edit items: [T],
  found: Size,
  tuning: Tuning,
  before: fn(T, T) -> Bool fails E,
) fails E {
  require found < items.size
  claim is_permutation(items, old items)
  claim terminates

  var work = Work { tuning, merger: tuning.merger<T>(items.size), room: none }
  if items.size >= tuning.least_for_blocks {
    work.room = Room { order: Order {}, spans: Spans.new() }
  }

  // Powers rise strictly up the stack, and none is over 64.
  var stack = [Waiting { end: 0, power: 0 }; 64], height = 0

  // The current run is `items[start..end]`.
  var start = items.size - work.lengthen(mover, edit items, found, before), end = items.size
  loop {
    invariant is_permutation(items, old items) and 0 <= start < end <= items.size
    invariant 0 <= height <= 64 and are_stacked(stack[..height], end, items.size)
    invariant lie_right_of(stack[..height], midpoint(start, end, items.size))
    decreases start

    next = runs.find(edit items[..start], before)
    next_start = start - work.lengthen(mover, edit items[..start], next, before)

    // The slice's start has a lower power than any boundary, so all that's waiting is merged there.
    power = if start == 0 { 0 } else { boundary_power(next_start, start, end, items.size) }
    spec (tallest, first_end) = (height, end)
    while height > 0 and stack[height - 1].power > power {
      invariant is_permutation(items, old items) and start < end <= items.size
      invariant 0 <= height <= tallest and are_stacked(stack[..height], end, items.size)

      height -= 1
      last = stack[height].end
      work.merge(mover, edit items[start..last], end - start, before)
      end = last
    }

    if start == 0 { return }
    spec (lower, upper) =
      (midpoint(next_start, start, items.size), midpoint(start, first_end, items.size))
    proof midpoints_differ(next_start, start, first_end, items.size)
    proof no_power_is_repeated(stack[..height], lower, upper)
    stack[height] = Waiting { end, power }
    height += 1
    (start, end) = (next_start, start)
  }
}

// What one sort keeps from each run to the next. A small slice has no room for blocks.
type Work<T> { tuning: Tuning, merger: Merger<T>, room: Room? }

// This is on the stack, and is the same whatever the slice's size.
data Room { order: Order, spans: Spans }

// Lengthens the run of `found` items at the end of `items`, and returns its size. That's at least
// `min_run`, unless the items run out.
fn Work.lengthen<T: Copy, E>(
  edit self,
  mover: any Mover<T>,
  edit items: [T],
  found: Size,
  before: fn(T, T) -> Bool fails E,
) -> Size fails E {
  require found <= items.size
  claim if succeeds { min(old @tuning.min_run, items.size) <= result <= items.size }
  claim is_permutation(items, old items)
  claim terminates

  wanted = min(@tuning.min_run, items.size)
  var size = found
  if edit @room is some(room) {
    // Shuffled input seldom has a longer run than this, so only a very short one prompts samples.
    if found <= @tuning.sample / 2 {
      mixed = shuffled.measure(items, @tuning, before)
      if mixed >= wanted {
        shuffled.sort(edit room.order, edit items[items.size - mixed..], @tuning, before)
        return mixed
      }
    }

    size = strays.extend(
      mover,
      edit @merger,
      edit room.order,
      edit room.spans,
      edit items,
      found,
      @tuning,
      before,
    )
  }

  if size >= wanted { return size }

  runs.extend(mover, edit items[items.size - wanted..], size, before)
  wanted
}

fn Work.merge<T: Copy, E>(
  edit self,
  mover: any Mover<T>,
  edit items: [T],
  middle: Size,
  before: fn(T, T) -> Bool fails E,
) fails E {
  require middle <= items.size
  claim is_permutation(items, old items)
  claim terminates

  if edit @room is some(room) {
    sweep.merge_two(mover, edit @merger, edit room.order, edit items, middle, @tuning.block, before)
  } else {
    @merger.merge(mover, edit items, middle, before)
  }
}

// The power of the boundary between the runs `start..middle` and `middle..end`. Write each run's
// midpoint as a binary fraction of `total`, and it's the first place where the two differ.
fn boundary_power(start: Size, middle: Size, end: Size, total: Size) -> Int {
  require start < middle < end <= total

  (midpoint(start, middle, total) ^ midpoint(middle, end, total)).leading_zeros() + 1
}

// The first 64 binary places of a run's midpoint, as a fraction of `total`.
fn midpoint(start: Size, end: Size, total: Size) -> u64 {
  require start < end <= total

  u64((i128(start + end) << 63) / i128(total))
}
