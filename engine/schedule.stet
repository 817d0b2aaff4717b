// Decides which runs to merge and when, by the powersort rule.
//
// See Munro and Wild, "Nearly-Optimal Mergesorts" (2018). Each boundary between two runs has a
// power, and boundaries with higher powers are merged away first. That's close to the order that
// moves the fewest items, and it can be followed as the runs are found.

import ./merge { Merger, Streak }
import ./moves { Mover }
import ./runs

// The thresholds are data so that tests can reach every path with a few items.
pub data Tuning { min_run: Size, min_gallop: Streak = 7 } where min_run >= 1

// The shortest run that's worth merging is between half of this and all of it.
const longest_min_run = 32

pub fn Tuning.for_size(total: Size) -> Tuning {
  // Dividing by a power of two, rounded up, gives shuffled input merges of nearly equal halves.
  var min_run = max(total, 1)
  while min_run > longest_min_run { min_run = min_run.ceil_div(2) }
  Tuning { min_run }
}

// A run that's waiting to be merged, and the power of the boundary at its start.
data Waiting { end: Size, power: Int }

// Works from the end of the slice to its start, which is the way that a player who scores moves.
pub fn sort<T, E>(
  mover: any Mover<T>,
  edit items: [T],
  tuning: Tuning,
  before: fn(T, T) -> Bool fails E,
) fails E {
  // The current run is `items[start..end]`.
  var start = items.size - make_run(mover, edit items, tuning, before), end = items.size
  if start == 0 { return }

  var merger = Merger<T>.new(items.size, tuning.min_gallop)

  // Powers rise strictly up the stack, and are all below 64.
  var stack = [Waiting { end: 0, power: 0 }; 64], height = 0
  loop {
    next_start = start - make_run(mover, edit items[..start], tuning, before)

    // The slice's start has a lower power than any boundary, so all that's waiting is merged there.
    power = if start == 0 { 0 } else { boundary_power(next_start, start, end, items.size) }
    while height > 0 and stack[height - 1].power > power {
      height -= 1
      last = stack[height].end
      merger.merge(mover, edit items[start..last], end - start, before)
      end = last
    }

    if start == 0 { return }
    stack[height] = Waiting { end, power }
    height += 1
    (start, end) = (next_start, start)
  }
}

// Puts a run at the end of `items`, and returns its size. That's at least `min_run`, unless the
// items run out.
fn make_run<T, E>(
  mover: any Mover<T>,
  edit items: [T],
  tuning: Tuning,
  before: fn(T, T) -> Bool fails E,
) -> Size fails E {
  claim if succeeds { min(tuning.min_run, items.size) <= result <= items.size }

  found = runs.find(edit items, before)
  wanted = min(tuning.min_run, items.size)
  if found >= wanted { return found }

  runs.extend(mover, edit items[items.size - wanted..], found, before)
  wanted
}

// The power of the boundary between the runs `start..middle` and `middle..end`. Write each run's
// midpoint as a binary fraction of `total`, and it's the first place where the two differ.
fn boundary_power(start: Size, middle: Size, end: Size, total: Size) -> Int {
  require start < middle < end <= total

  (midpoint(start, middle, total) ^ midpoint(middle, end, total)).leading_zeros() + 1
}

// The first 64 binary places of a run's midpoint, as a fraction of `total`.
fn midpoint(start: Size, end: Size, total: Size) -> u64 {
  require start < end <= total

  u64((i128(start + end) << 63) / i128(total))
}
