// The sort's thresholds. They're data so that tests can reach every path with a few items.

import ./lanes
import ./merge { Merger, Streak }
import ./order { PieceSize }

pub data Tuning {
  // A shorter run than this is extended by insertion.
  min_run: Size where it >= 1,
  min_gallop: Streak = merge.usual_min_gallop,

  // The most items that scratch space holds, if that's no more than half of them.
  scratch: Size where it >= 1 = 8192,

  // A smaller slice than this isn't worked on in blocks, since it takes time to clear their room.
  least_for_blocks: Size = 1024,

  // A stretch counts as shuffled if it's this long, and no sample of it is in order.
  least_shuffled: Size = 256,
  sample: Size = 7,

  // The most shuffled items that are worked on at once, which should fit in a core's own cache.
  block: Size where 4 <= it <= lanes.capacity = lanes.capacity,

  // A shuffled block is cut into pieces of up to this many, which are sorted by insertion.
  piece: PieceSize = 16,

  // Strays are looked for among this many items at once, and at most this many are carried along.
  stray_block: Size where 1 <= it <= lanes.capacity = 8192,

  // An item that has to follow more than this many on its right ends a run.
  most_passed: Size = 8,

  // Strays are inserted in a span of up to this many item by item, and in a longer one by search.
  short_span: Size = 100,

  // It isn't worth a thread to sort or merge fewer items than this. It needn't equal
  // `lanes.capacity` or `indexed.most_items`, but two shares have to be more than the latter.
  least_share: Size where it >= 1 = 16_384,
}

// How many threads are worth using for `size` items.
pub fn Tuning.parts(self, size: Size, threads: Size) -> Size { min(threads, size / @least_share) }

// Returns a merger for `size` items.
pub fn Tuning.merger<T>(self, size: Size) -> Merger<T> {
  claim 2 * result.capacity <= size and result.capacity <= @scratch

  Merger<T>.new(min(size / 2, @scratch), @min_gallop)
}

// The shortest run that's worth merging is between half of this and all of it.
const longest_min_run = 32

pub fn Tuning.for_size(total: Size) -> Tuning {
  claim terminates

  // Dividing by a power of two, rounded up, gives shuffled input merges of nearly equal halves.
  var min_run = max(total, 1)
  while min_run > longest_min_run { min_run = min_run.ceil_div(2) }
  Tuning { min_run }
}
