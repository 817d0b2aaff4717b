// Divides a block into spans, whose items are in order, and the strays that lie between them.
//
// A stray has to come strictly before some item on its left. So it belongs nearer the start, as a
// player who has scored does, and after any item of the spans that it ties with.

import ./cache
import ./lanes { Index, Indexes }
import ./ranking { is_order }
import ./tuning { Tuning }

pub data Span { start: Index, end: Index }

// Says that no span is empty, and that they're listed from right to left, within `start..end`.
pub spec fn are_within(spans: [Span], start: Int, end: Int) -> Bool {
  (every span in spans { start <= span.start < span.end <= end }) and every k in 0..spans.size {
    every j in 0..k { spans[k].end <= spans[j].start }
  }
}

// Where the strays that follow span k end.
pub spec fn next_start(spans: [Span], k: Int, end: Int) -> Int {
  if 1 <= k <= spans.size { spans[k - 1].start } else { end }
}

// Says that the spans' items are in order, and that each stray has to come before the last item of
// the span on its left.
pub spec fn are_in_order<T>(spans: [Span], block: [T], before: fn(T, T) -> Bool) -> Bool {
  is_order(before) and are_within(spans, 0, block.size) and every k in 0..spans.size {
    (every at in spans[k].start + 1..spans[k].end { not before(block[at], block[at - 1]) })
      and can_follow(spans[..k], spans[k].end, block, before)
  }
}

// Says that the spans and their strays can follow a span that ends at `end`.
pub spec fn can_follow<T>(spans: [Span], end: Int, block: [T], before: fn(T, T) -> Bool) -> Bool {
  next = next_start(spans, spans.size, block.size)
  1 <= end <= next <= block.size
    and (every at in end..next { before(block[at], block[end - 1]) })
    and (spans.size == 0 or (next < block.size and not before(block[next], block[end - 1])))
}

// Where the strays are that follow the first `count` spans, from left to right.
pub spec fn strays_of(spans: [Span], count: Int, end: Int) -> List<Int> {
  if not (1 <= count <= spans.size) { return [] }

  range_list(spans[count - 1].end, next_start(spans, count - 1, end))
    + strays_of(spans, count - 1, end)
}

// How many items the first `count` spans have.
pub spec fn covered(spans: [Span], count: Int) -> Int {
  if not (1 <= count <= spans.size) { return 0 }

  covered(spans, count - 1) + spans[count - 1].end - spans[count - 1].start
}

pub proof fn strays_are_the_rest(spans: [Span], count: Int, end: Int) {
  spec strays = strays_of(spans, count, end)

  require are_within(spans, 0, end), 0 <= count <= spans.size

  claim strays.size + covered(spans, count) == end - next_start(spans, count, end)
  claim covered(spans, count) >= count

  if count > 0 { strays_are_the_rest(spans, count - 1, end) }
}

proof fn one_more_in_order<T>(now: [Span], was: [Span], block: [T], before: fn(T, T) -> Bool) {
  spec last = now[was.size]

  require now.size == was.size + 1, every k in 0..was.size { now[k] == was[k] }
  require are_within(now, 0, block.size),
    are_in_order(was, block, before),
    can_follow(was, last.end, block, before)
  require every at in last.start + 1..last.end { not before(block[at], block[at - 1]) }

  claim are_in_order(now, block, before)
}

proof fn fewer_are_in_order<T>(now: [Span], was: [Span], block: [T], before: fn(T, T) -> Bool) {
  require now.size <= was.size, every k in 0..now.size - 1 { now[k] == was[k] }
  require every k in 0..now.size {
    was[k].start <= now[k].start < now[k].end and now[k].end == was[k].end
  }

  claim if are_in_order(was, block, before) { are_in_order(now, block, before) }
}

// If a span's last item has to come before `item`, so do the strays that follow it.
proof fn strays_make_way<T>(spans: [Span], k: Int, block: [T], item: T, before: fn(T, T) -> Bool) {
  require 0 <= k < spans.size, are_within(spans, 0, block.size)
  claim if are_in_order(spans, block, before) and before(block[spans[k].end - 1], item) {
    every at in spans[k].end..next_start(spans, k, block.size) { before(block[at], item) }
  }

  last = block[spans[k].end - 1]
  if not (are_in_order(spans, block, before) and before(last, item)) { return }
  prove can_follow(spans[..k], spans[k].end, block, before)
  prove every at in spans[k].end..next_start(spans, k, block.size) { before(block[at], item) } by {
    ranking.compare_three(block[at], item, last, before)
  }
}

proof fn covers_the_same(now: [Span], was: [Span], count: Int) {
  require 0 <= count <= min(now.size, was.size), every k in 0..count { now[k] == was[k] }
  claim covered(now, count) == covered(was, count)

  if count > 0 { covers_the_same(now, was, count - 1) }
}

const most_spans = 2048

// The spans of one block, from its end to its start.
pub type Spans { spans: [Span; most_spans], count: Size } where count <= most_spans

pub fn Spans.new() -> Spans {
  Spans { spans: [Span { start: 0, end: 0 }; most_spans], count: 0 }
}

pub fn Spans.list(self) -> [Span] { @spans[..@count] }

// A scan covers the block from `start` on. It gives up if what it comes to isn't a matter of a few
// strays, and is better left to a merge.
pub data Scan { start: Size, strays: Size, gave_up: Bool = false }

// Finds the spans at the end of a block, of which there's at least one.
pub fn Spans.scan<T, E>(
  edit self,
  block: [T],
  tuning: Tuning,
  before: fn(T, T) -> Bool fails E,
) -> Scan fails E {
  require 1 <= block.size <= lanes.capacity
  claim if succeeds {
    @count >= 1 and are_within(@list(), result.start, block.size)
  }

  claim if succeeds { @list()[@count - 1].start == result.start }
  claim if succeeds {
    result.strays + covered(@list(), @count) == block.size - result.start
  }

  claim if succeeds and is_order(before) { are_in_order(@list(), block, before) }
  claim terminates

  var start = block.size, strays = 0
  @count = 0
  loop {
    invariant 1 <= start <= block.size and @count < most_spans and strays >= 0
    invariant are_within(@list(), start, block.size)
    invariant strays + covered(@list(), @count) == block.size - start
    invariant if is_order(before) {
      are_in_order(@list(), block, before) and can_follow(@list(), start, block, before)
    }

    decreases start

    spec was = @list()
    end = start
    start -= 1
    while start > 0 and not before(block[start], block[start - 1]) {
      invariant every at in start + 1..end { not before(block[at], block[at - 1]) }

      cache.look_ahead(block, start, 1024)
      start -= 1
    }

    @spans[@count] = Span { start: Index(start), end: Index(end) }
    @count += 1
    proof covers_the_same(@list(), was, was.size)
    proof if is_order(before) { one_more_in_order(@list(), was, block, before) }
    proof strays_are_the_rest(@list(), @count, block.size)
    if start == 0 or @count == most_spans { return Scan { start, strays } }

    is_crowded = 3 * strays > block.size - start + tuning.min_run
    if is_crowded { return Scan { start, strays, gave_up: true } }
    strays += @make_way(block, block[start - 1], tuning.most_passed, before)
      else return Scan { start, strays, gave_up: true }
  }
}

// Turns the items that have to come before `item` into strays, and counts them. The first is known
// to. If there are more than `most`, then it's `item` that's out of place, and nothing is changed.
inline fn Spans.make_way<T, E>(
  edit self,
  block: [T],
  item: T,
  most: Size,
  before: fn(T, T) -> Bool fails E,
) -> Size? fails E {
  spec was = (old self).list()
  spec first = was[was.size - 1].start
  spec is_sound = are_in_order(was, block, before)
    and first >= 1
    and identical(item, block[first - 1])
    and before(block[first], item)
  proved require @count >= 1, are_within(@list(), 0, block.size), block.size <= lanes.capacity
  claim if succeeds and result is none { self == old self }
  claim if succeeds and result is some(passed) {
    passed + covered(@list(), @count) == covered(was, was.size)
  }

  claim if succeeds and result is not none {
    @count <= was.size and are_within(@list(), was[was.size - 1].start, block.size)
  }

  claim if succeeds and result is not none and is_sound {
    are_in_order(@list(), block, before) and can_follow(@list(), first, block, before)
  }

  var passed = 1, count = @count, next = Int(@spans[count - 1].start) + 1
  loop {
    invariant self == old self and 1 <= count <= @count
    invariant was[count - 1].start < next <= was[count - 1].end and 1 <= passed <= next
    invariant passed + covered(was, count) - (next - was[count - 1].start) == covered(was, was.size)
    invariant if is_sound {
      every at in first..next { before(block[at], item) }
    }

    decreases most - passed

    if next == @spans[count - 1].end {
      count -= 1
      proof strays_make_way(was, count, block, item, before)
      if count == 0 { break }
      next = @spans[count - 1].start
    }

    if not before(block[next], item) {
      @spans[count - 1].start = Index(next)
      break
    }

    if passed >= most { return none }
    (passed, next) = (passed + 1, next + 1)
  }

  @count = count
  proof covers_the_same(@list(), was, max(count - 1, 0))
  proof fewer_are_in_order(@list(), was, block, before)
  passed
}

// Writes where the strays are, from left to right. All that's between the spans and `end` counts.
pub fn Spans.list_strays(self, end: Index, edit indexes: Indexes) {
  spec all = strays_of(@list(), @count, end)
  proved require are_within(@list(), 0, end), all.size <= lanes.capacity
  claim every k in 0..all.size { indexes[k] == all[k] }

  var listed = 0
  proof strays_are_the_rest(@list(), @count, end)
  for k, span in reverse @list() {
    invariant 0 <= listed <= all.size and all[listed..] == strays_of(@list(), k, end)
    invariant every j in 0..listed { indexes[j] == all[j] }

    next_span = if k == 0 { end } else { @spans[k - 1].start }
    spec first = listed
    prove all[first..] == range_list(span.end, next_span) + strays_of(@list(), k, end)
    for stray in span.end..next_span {
      invariant listed == first + stray - span.end
      invariant every j in 0..listed { indexes[j] == all[j] }

      prove all[first..][stray - span.end] == stray
      indexes[listed] = stray
      listed += 1
    }
  }
}
