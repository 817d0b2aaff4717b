// Divides a block into spans, whose items are in order, and the strays that lie between them.
//
// A stray has to come strictly before some item on its left. So it belongs nearer the start, as a
// player who has scored does, and after any item of the spans that it ties with.

import ./cache
import ./lanes { Index, Indexes, Place }
import ./tuning { Tuning }

pub data Span { start: Index, end: Index }

const most_spans = 2048

// The spans of one block, from its end to its start.
pub type Spans { spans: [Span; most_spans], count: Size } where count <= most_spans

pub fn Spans.new() -> Spans {
  Spans { spans: [Span { start: 0, end: 0 }; most_spans], count: 0 }
}

pub fn Spans.list(self) -> [Span] { @spans[..@count] }

// A scan covers the block from `start` on. It gives up if what it comes to isn't a matter of a few
// strays, and is better left to a merge.
pub data Scan { start: Size, strays: Size, gave_up: Bool = false }

// Finds the spans at the end of a block, of which there's at least one.
pub fn Spans.scan<T, E>(
  edit self,
  block: [T],
  tuning: Tuning,
  before: fn(T, T) -> Bool fails E,
) -> Scan fails E {
  require 1 <= block.size <= lanes.capacity

  var start = block.size, strays = 0
  @count = 0
  loop {
    end = start
    start -= 1
    while start > 0 and not before(block[start], block[start - 1]) {
      cache.look_ahead(block, start, 1024)
      start -= 1
    }

    @spans[@count] = Span { start: Index(start), end: Index(end) }
    @count += 1
    if start == 0 or @count == most_spans { return Scan { start, strays } }

    is_crowded = 3 * strays > block.size - start + tuning.min_run
    if is_crowded { return Scan { start, strays, gave_up: true } }
    strays += @make_way(block, block[start - 1], tuning.most_passed, before)
      else return Scan { start, strays, gave_up: true }
  }
}

// Turns the items that have to come before `item` into strays, and counts them. The first is known
// to. If there are more than `most`, then it's `item` that's out of place, and nothing is changed.
inline fn Spans.make_way<T, E>(
  edit self,
  block: [T],
  item: T,
  most: Size,
  before: fn(T, T) -> Bool fails E,
) -> Size? fails E {
  var passed = 1, count = @count, next = Int(@spans[count - 1].start) + 1
  loop {
    if next == @spans[count - 1].end {
      count -= 1
      if count == 0 { break }
      next = @spans[count - 1].start
    }

    if not before(block[next], item) {
      @spans[count - 1].start = Index(next)
      break
    }

    if passed >= most { return none }
    (passed, next) = (passed + 1, next + 1)
  }

  @count = count
  passed
}

// Writes where the strays are, from left to right.
pub fn Spans.list_strays(self, block_size: Place, edit indexes: Indexes) {
  var listed = 0
  for k, span in reverse @list() {
    next_span = if k == 0 { Index(block_size) } else { @spans[k - 1].start }
    for stray in span.end..next_span {
      indexes[listed] = stray
      listed += 1
    }
  }
}
