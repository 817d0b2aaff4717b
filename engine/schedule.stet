// Decides which runs to merge and when, by the powersort rule.
//
// See Munro and Wild, "Nearly-Optimal Mergesorts" (2018). Each boundary between two runs has a
// power, and boundaries with higher powers are merged away first. That's close to the order that
// moves the fewest items, and it can be followed as the runs are found.

part proofs/schedule

import ./keeping { differs_within }
import ./merge { Merger }
import ./moves { Mover }
import ./order { Order }
import ./pair { Pair }
import ./ranking { ends_in_run, is_order, is_run, simply_sorted, sorts_alike }
import ./runs
import ./shuffled
import ./spans { Spans }
import ./strays
import ./sweep
import ./tuning { Tuning }

// Works from the end of the slice to its start, which is the way that a player who scores moves.
pub fn sort<T: Copy, E>(
  mover: any Mover<T>,
  edit items: [T],
  tuning: Tuning,
  before: fn(T, T) -> Bool fails E,
) fails E {
  claim is_permutation(items, old items)
  claim if succeeds and is_order(before) { identical(items, simply_sorted(old items, before)) }
  claim terminates

  found = runs.start_sort(mover, edit items, tuning.min_run, before) else return
  merge_runs(mover, edit items, found, tuning, before)
}

// A run that's waiting to be merged, and the power of the boundary at its start.
data Waiting { end: Size, power: Int }

// The last `found` items are a run already.
pub fn merge_runs<T: Copy, E>(
  mover: any Mover<T>,
  edit items: [T],
  found: Size,
  tuning: Tuning,
  before: fn(T, T) -> Bool fails E,
) fails E {
  spec has_run = ends_in_run(old items, found, before)
  require found < items.size
  claim is_permutation(items, old items)
  claim if succeeds and has_run { identical(items, simply_sorted(old items, before)) }
  claim terminates

  var work = Work { tuning, merger: tuning.merger<T>(items.size), room: none }
  if items.size >= tuning.least_for_blocks {
    work.room = Room { order: Order {}, spans: Spans.new() }
  }

  // Powers rise strictly up the stack, and none is over 64.
  var stack = [Waiting { end: 0, power: 0 }; 64], height = 0

  // The current run is `items[start..end]`.
  var start = items.size - work.lengthen(mover, edit items, found, before), end = items.size
  proof if has_run { first_is_found(items, old items, start, before) }
  loop {
    invariant is_permutation(items, old items) and 0 <= start < end <= items.size
    invariant 0 <= height <= 64 and are_stacked(stack[..height], end, items.size)
    invariant lie_right_of(stack[..height], middle_of(start, end, items.size))
    invariant if has_run {
      has_runs(items, old items, stack[..height], (start, start, end), before)
    }

    decreases start

    spec (tallest, first_end, unsearched) = (height, end, items)
    next_start = work.next_run(mover, edit items, start, before)
    proof if has_run {
      next_is_found(items, unsearched, old items, stack[..height], (next_start, start, end), before)
    }

    // The slice's start has a lower power than any boundary, so all that's waiting is merged there.
    power = if start == 0 { 0 } else { boundary_power(next_start, start, end, items.size) }
    while height > 0 and stack[height - 1].power > power {
      invariant is_permutation(items, old items) and start < end <= items.size
      invariant 0 <= height <= tallest and are_stacked(stack[..height], end, items.size)
      invariant if has_run {
        has_runs(items, old items, stack[..height], (next_start, start, end), before)
      }

      spec unmerged = items
      height -= 1
      last = stack[height].end
      work.merge(mover, edit items, Pair { start, middle: end, end: last }, before)
      proof if has_run {
        top_is_merged(
          items,
          unmerged,
          old items,
          stack[..height + 1],
          stack[..height],
          (next_start, start, end),
          before,
        )
      }

      end = last
    }

    if start == 0 {
      proof if has_run { one_run_is_left(items, old items, stack[..height], before) }
      return
    }

    spec below = stack[..height]
    proof no_power_is_repeated(
      below,
      middle_of(next_start, start, items.size),
      middle_of(start, first_end, items.size),
    )
    stack[height] = Waiting { end, power }
    height += 1
    proof if has_run {
      run_is_pushed(items, old items, stack[..height], below, (next_start, start, end), before)
    }

    (start, end) = (next_start, start)
  }
}

// What one sort keeps from each run to the next. A small slice has no room for blocks.
type Work<T> { tuning: Tuning, merger: Merger<T>, room: Room? }

// This is on the stack, and is the same whatever the slice's size.
data Room { order: Order, spans: Spans }

// Makes a run that ends at `end`, and returns its start.
fn Work.next_run<T: Copy, E>(
  edit self,
  mover: any Mover<T>,
  edit items: [T],
  end: Size,
  before: fn(T, T) -> Bool fails E,
) -> Size fails E {
  require end <= items.size
  claim if succeeds {
    result <= max(end - 1, 0) and differs_within(items, old items, 0, end)
  }

  claim is_permutation(items, old items)
  claim if succeeds and is_order(before) {
    is_run(items, result, end, before) and sorts_alike(items, old items, before)
  }

  claim terminates

  found = runs.find(edit items[..end], before)
  start = end - @lengthen(mover, edit items[..end], found, before)
  proof ranking.alike_within(items, old items, 0, end, before)
  proof ranking.run_of_part(items, 0, end, start, end, before)
  start
}

// Lengthens the run of `found` items at the end of `items`, and returns its size. That's at least
// `min_run`, unless the items run out.
fn Work.lengthen<T: Copy, E>(
  edit self,
  mover: any Mover<T>,
  edit items: [T],
  found: Size,
  before: fn(T, T) -> Bool fails E,
) -> Size fails E {
  require found <= items.size
  claim if succeeds { min(old @tuning.min_run, items.size) <= result <= items.size }
  claim is_permutation(items, old items)
  claim if succeeds and ends_in_run(old items, found, before) {
    ends_in_run(items, result, before) and sorts_alike(items, old items, before)
  }

  claim terminates

  wanted = min(@tuning.min_run, items.size)
  var size = found
  if edit @room is some(room) {
    // Shuffled input seldom has a longer run than this, so only a very short one prompts samples.
    if found <= @tuning.sample / 2 {
      mixed = shuffled.measure(items, @tuning, before)
      if mixed >= wanted {
        shuffled.sort(edit room.order, edit items[items.size - mixed..], @tuning, before)
        proof ranking.sorted_within(items, old items, items.size - mixed, items.size, before)
        return mixed
      }
    }

    size = strays.extend(
      mover,
      edit @merger,
      edit room.order,
      edit room.spans,
      edit items,
      found,
      @tuning,
      before,
    )
  }

  if size >= wanted { return size }

  start = items.size - wanted
  spec was = items
  proof ranking.run_of_part(items, start, items.size, items.size - size, items.size, before)
  runs.extend(mover, edit items[start..], size, before)
  proof ranking.sorted_within(items, was, start, items.size, before)
  wanted
}

fn Work.merge<T: Copy, E>(
  edit self,
  mover: any Mover<T>,
  edit items: [T],
  pair: Pair,
  before: fn(T, T) -> Bool fails E,
) fails E {
  require pair.end <= items.size
  claim is_permutation(items, old items)
  claim if succeeds { differs_within(items, old items, pair.start, pair.end) }
  claim if succeeds and pair.has_runs(old items, before) {
    is_run(items, pair.start, pair.end, before) and sorts_alike(items, old items, before)
  }

  claim terminates

  Pair { start, middle, end } = pair
  if edit @room is some(room) {
    sweep.merge_two(
      mover,
      edit @merger,
      edit room.order,
      edit items[start..end],
      middle - start,
      @tuning.block,
      before,
    )
  } else {
    @merger.merge(mover, edit items[start..end], middle - start, before)
  }

  proof ranking.merged_within(items, old items, start, middle, end, before)
}

// The power of the boundary between the runs `start..middle` and `middle..end`. Write each run's
// midpoint as a binary fraction of `total`, and it's the first place where the two differ.
fn boundary_power(start: Size, middle: Size, end: Size, total: Size) -> Int {
  spec lower = middle_of(start, middle, total)
  spec upper = middle_of(middle, end, total)
  require start < middle < end <= total
  claim lower < upper and result == (lower ^ upper).leading_zeros() + 1

  proof midpoints_differ(start, middle, end, total)
  (midpoint(start, middle, total) ^ midpoint(middle, end, total)).leading_zeros() + 1
}

// The first 64 binary places of a run's midpoint, as a fraction of `total`.
fn midpoint(start: Size, end: Size, total: Size) -> u64 {
  require start < end <= total

  u64((i128(start + end) << 63) / i128(total))
}
