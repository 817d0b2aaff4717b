// Decides which runs to merge and when, by the powersort rule.
//
// See Munro and Wild, "Nearly-Optimal Mergesorts" (2018). Each boundary between two runs has a
// power, and boundaries with higher powers are merged away first. That's close to the order that
// moves the fewest items, and it can be followed as the runs are found.

import ./merge { Merger, Streak }
import ./moves { Mover }
import ./runs

// The thresholds are data so that tests can reach every path with a few items.
pub data Tuning { min_run: Size, min_gallop: Streak = 7 } where min_run >= 1

// The shortest run that's worth merging is between half of this and all of it.
const longest_min_run = 32

pub fn Tuning.for_size(total: Size) -> Tuning {
  // Dividing by a power of two, rounded up, gives shuffled input merges of nearly equal halves.
  var min_run = max(total, 1)
  while min_run > longest_min_run { min_run = min_run.ceil_div(2) }
  Tuning { min_run }
}

// A run that's waiting to be merged, and the power of the boundary at its end.
data Waiting { start: Size, power: Int }

pub fn sort<T, E>(
  mover: any Mover<T>,
  edit items: [T],
  tuning: Tuning,
  before: fn(T, T) -> Bool fails E,
) fails E {
  var merger = Merger<T>.new(items.size, tuning.min_gallop)

  // Powers rise strictly up the stack, and are all below 64.
  var stack = [Waiting { start: 0, power: 0 }; 64], height = 0

  // The current run is `items[start..end]`.
  var start = 0, end = runs.make_run(mover, edit items, tuning.min_run, before)
  loop {
    next_end = end + runs.make_run(mover, edit items[end..], tuning.min_run, before)

    // The slice's end has a lower power than any boundary, so all that's waiting is merged there.
    power = if end == items.size { 0 } else { boundary_power(start, end, next_end, items.size) }
    while height > 0 and stack[height - 1].power > power {
      height -= 1
      first = stack[height].start
      merger.merge(mover, edit items[first..end], start - first, before)
      start = first
    }

    if end == items.size { return }
    stack[height] = Waiting { start, power }
    height += 1
    (start, end) = (end, next_end)
  }
}

// The power of the boundary between the runs `start..middle` and `middle..end`. Write each run's
// midpoint as a binary fraction of `total`, and it's the first place where the two differ.
fn boundary_power(start: Size, middle: Size, end: Size, total: Size) -> Int {
  require start < middle < end <= total

  (midpoint(start, middle, total) ^ midpoint(middle, end, total)).leading_zeros() + 1
}

// The first 64 binary places of a run's midpoint, as a fraction of `total`.
fn midpoint(start: Size, end: Size, total: Size) -> u64 {
  require start < end <= total

  u64((i128(start + end) << 63) / i128(total))
}
