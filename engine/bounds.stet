// Cuts some indexes into a power of two of pieces, which are then merged in pairs. At the deepest
// level each piece is a run, and each level above that has half as many.

import ./lanes { Place }
import ./numbers { are_bounds, starts_with_bounds }

// That's enough for each index to have a piece of its own.
pub type Depth = Int where 0 <= it <= 14

// The pieces are equal, unless their bounds are listed.
pub type Bounds { pub readonly size: Place, pub readonly depth: Depth, listed: [Place] }
  claim @listed.size == 0
    or (starts_with_bounds(@listed, 1 << @depth) and @listed[1 << @depth] == @size)

pub fn Bounds.even(size: Place, depth: Depth) -> Bounds {
  claim result.size == size and result.depth == depth
  claim every piece in 0..1 << depth {
    result.at(depth, piece + 1) - result.at(depth, piece) <= size.ceil_div(1 << depth)
  } by {
    cases depth
  }

  Bounds { size, depth, listed: [] }
}

pub fn Bounds.of(listed: [Place], depth: Depth) -> Bounds {
  proved require starts_with_bounds(listed, 1 << depth)
  claim result.size == listed[1 << depth] and result.depth == depth
  claim every piece in 0..(1 << depth) + 1 { result.at(depth, piece) == listed[piece] }

  Bounds { size: listed[1 << depth], depth, listed }
}

// Where a run starts, at the level that has 2^level of them.
pub fn Bounds.start(self, level: Depth, run: Size) -> Place {
  proved require level <= @depth, run <= 1 << level
  claim result == @at(level, run)

  prove run * @size <= @size << level and run << (@depth - level) <= 1 << @depth by { cases level }
  if @listed.is_empty() { (run * @size) >> level } else { @listed[run << (@depth - level)] }
}

pub spec fn Bounds.at(self, level: Depth, run: Int) -> Int {
  opaque

  if @listed.is_empty() { return (run * @size) >> level }
  @listed.get(run << max(@depth - level, 0)) else 0
}

// The bounds of a level's runs.
pub spec fn Bounds.list(self, level: Depth) -> List<Int> {
  opaque

  claim result.size == (1 << level) + 1
    and every run in 0..result.size { result[run] == @at(level, run) }

  range_list(0, (1 << level) + 1).map(run => @at(level, run))
}

// Says that the runs of a level lie side by side, and cover the indexes.
pub spec fn Bounds.covers(self, level: Depth) -> Bool {
  @at(level, 0) == 0 and @at(level, 1 << level) == @size and every last in 0..(1 << level) + 1 {
    every k in 0..last { @at(level, k) <= @at(level, last) }
  }
}

pub proof fn each_level_covers(bounds: Bounds, level: Depth) {
  require level <= bounds.depth
  claim bounds.covers(level) and are_bounds(bounds.list(level), bounds.size)

  prove bounds.at(level, 0) == 0
  prove bounds.at(level, 1 << level) == bounds.size by { cases level }
  prove every last in 0..(1 << level) + 1 {
    every k in 0..last { bounds.at(level, k) <= bounds.at(level, last) }
  } by {
    runs_are_in_turn(bounds, level, k, last)
  }
}

proof fn runs_are_in_turn(bounds: Bounds, level: Depth, k: Int, last: Int) {
  require level <= bounds.depth, 0 <= k < last <= 1 << level
  claim bounds.at(level, k) <= bounds.at(level, last)

  shift = bounds.depth - level
  prove k << shift < last << shift <= 1 << bounds.depth by { cases shift }
  prove (k * bounds.size) >> level <= (last * bounds.size) >> level by { cases level }
}

// Each run is made of two from the level below.
pub proof fn levels_agree(bounds: Bounds, level: Depth, run: Int) {
  require 1 <= level <= bounds.depth, 0 <= run
  claim bounds.at(level, 2 * run) == bounds.at(level - 1, run)

  shift = bounds.depth - level
  prove (2 * run) << shift == run << (shift + 1) by { cases shift }
  prove (2 * run * bounds.size) >> level == (run * bounds.size) >> (level - 1) by { cases level }
}
