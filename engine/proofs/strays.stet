// Why lifting out the strays and merging them back in keeps every item, and sorts them.

part of strays

spec fn as_numbers(indexes: [Index]) -> List<Int> { indexes.map(index => Int(index)) }

// The items at these places.
spec fn items_at<T: Exact>(items: [T], places: [Int]) -> List<T> {
  require items.size >= 1

  places.map(at => items[max(min(at, items.size - 1), 0)])
}

// The items of the first `count` spans, from left to right.
spec fn kept<T: Exact>(items: [T], spans: [Span], count: Int) -> List<T> {
  require are_within(spans, 0, items.size), 0 <= count <= spans.size
  claim result.size == covered(spans, count)

  if count == 0 { return [] }
  items[spans[count - 1].start..spans[count - 1].end] + kept(items, spans, count - 1)
}

// Says that `staying` is what's before the spans in the window, and then the spans' items.
spec fn lie_in<T: Exact>(staying: [T], window: [T], spans: [Span]) -> Bool {
  spans.size >= 1
    and staying.size - covered(spans, spans.size) == spans[spans.size - 1].start
    and is_same(window, staying, 0, spans[spans.size - 1].start)
    and every k in 0..spans.size {
      at = staying.size - covered(spans, k + 1)
      at <= spans[k].start and is_copy(window, spans[k].start, spans[k].end, staying, at)
    }
}

// Says that a place is between or after the first `count` spans.
spec fn is_hole(at: Int, spans: [Span], count: Int, end: Int) -> Bool {
  0 <= count <= spans.size
    and next_start(spans, count, end) <= at < end
    and every span in spans { at < span.start or span.end <= at }
}

proof fn holes_are_apart(spans: [Span], count: Int, end: Int) {
  spec holes = strays_of(spans, count, end)

  require are_within(spans, 0, end), 0 <= count <= spans.size

  claim every k in 0..holes.size { is_hole(holes[k], spans, count, end) }
  claim is_rising(holes)

  if count > 0 { holes_are_apart(spans, count - 1, end) }
}

proof fn spans_and_holes_are_all<T: Exact>(items: [T], spans: [Span], count: Int) {
  spec holes = strays_of(spans, count, items.size)

  require items.size >= 1, are_within(spans, 0, items.size), 0 <= count <= spans.size

  claim is_permutation(
    items[next_start(spans, count, items.size)..],
    kept(items, spans, count) + items_at(items, holes),
  )

  if count == 0 { return }
  spans_and_holes_are_all(items, spans, count - 1)
  (span, next) = (spans[count - 1], next_start(spans, count - 1, items.size))
  later = strays_of(spans, count - 1, items.size)
  prove identical(items_at(items, holes), items[span.end..next] + items_at(items, later))
  prove identical(
    items[span.start..],
    items[span.start..span.end] + items[span.end..next] + items[next..],
  )
}

proof fn spans_are_kept<T: Exact>(items: [T], spans: [Span], count: Int, k: Int) {
  spec at = covered(spans, count) - covered(spans, k + 1)

  require are_within(spans, 0, items.size), 0 <= k < count <= spans.size

  claim is_copy(items, spans[k].start, spans[k].end, kept(items, spans, count), at)
  claim spans[count - 1].start + at <= spans[k].start

  if k < count - 1 { spans_are_kept(items, spans, count - 1, k) }
}

proof fn lifting_keeps_all<T: Exact>(window: [T], spans: [Span], lifted: [Index]) {
  spec holes = strays_of(spans, spans.size, window.size)
  spec first = spans[spans.size - 1].start
  spec staying = window[..first] + kept(window, spans, spans.size)

  require spans.size >= 1, are_within(spans, 0, window.size)
  require is_permutation(as_numbers(lifted), holes)

  claim every k in 0..lifted.size { is_hole(lifted[k], spans, spans.size, window.size) }
  claim every last in 0..lifted.size {
    every k in 0..last { lifted[k] != lifted[last] }
  }

  claim lie_in(staying, window, spans) and staying.size + lifted.size == window.size
  claim is_permutation(window, staying + items_at(window, as_numbers(lifted)))

  numbers = as_numbers(lifted)
  holes_are_apart(spans, spans.size, window.size)
  scanning.strays_are_the_rest(spans, spans.size, window.size)
  permutation_size(numbers, holes)
  permutation_all(numbers, holes, at => is_hole(at, spans, spans.size, window.size))
  prove every k in 0..lifted.size { is_hole(numbers[k], spans, spans.size, window.size) }
  permutation_distinct(numbers, holes, at => at)
  prove every last in 0..lifted.size {
    every k in 0..last { numbers[k] != numbers[last] }
  }

  prove every k in 0..spans.size {
    at = staying.size - covered(spans, k + 1)
    at <= spans[k].start and is_copy(window, spans[k].start, spans[k].end, staying, at)
  } by {
    spans_are_kept(window, spans, spans.size, k)
  }

  spans_and_holes_are_all(window, spans, spans.size)
  permutation_map(numbers, holes, at => window[max(min(at, window.size - 1), 0)])
  prove is_permutation(items_at(window, numbers), items_at(window, holes))
  prove identical(window, window[..first] + window[first..])
}

// The lemmas about `insert` are `given` the window as it began, the items that stay, those that
// were set aside, and the spans. Their `was` is the window, the scratch space and the gap before a
// step.

spec data Gap { end: Int, left: Int, out: Int }

spec fn gap(end: Int, left: Int, out: Int) -> Gap { Gap { end, left, out } }

spec fn Gap.cut(self) -> Cut { cut(@out - @left, @left) }

// Says that the gap starts in span k, and that all that has stayed on its right has been merged.
spec fn Gap.is_in(self, spans: [Span], k: Int, staying: Int) -> Bool {
  0 <= k < spans.size
    and spans[k].start <= @end <= spans[k].end
    and @end <= @out
    and @out - @left == staying - covered(spans, k) - (spans[k].end - @end)
}

// Says that the merge has filled the window from the gap's end on, and hasn't touched what's left.
spec fn is_inserting<T: Exact>(
  window: [T],
  aside: [T],
  at: Gap,
  given: ([T], [T], [T], [Span]),
) -> Bool {
  opaque

  claim if result {
    0 <= at.left <= min(aside.size, at.out) and 0 <= at.end <= at.out <= window.size
  }

  (first, a, b, spans) = given
  are_within(spans, 0, first.size)
    and lie_in(a, first, spans)
    and window.size == a.size + b.size
    and fills(window, a, b, at.cut(), cut(a.size, b.size))
    and 0 <= at.end <= at.out
    and is_same(window, first, 0, at.end)
    and is_same(aside, b, 0, at.left)
}

proof fn starts<T: Exact>(given: ([T], [T], [T], [Span])) {
  spec window = given.0

  require are_within(given.3, 0, window.size), lie_in(given.1, window, given.3)
  require given.1.size + given.2.size == window.size

  claim is_inserting(window, given.2, gap(window.size, given.2.size, window.size), given)
}

proof fn enters<T: Exact>(
  window: [T],
  aside: [T],
  at: Gap,
  k: Int,
  given: ([T], [T], [T], [Span]),
) {
  spec spans = given.3

  require is_inserting(window, aside, at, given), 0 <= k < spans.size

  claim is_inserting(window, aside, Gap { ..at, end: min(at.end, spans[k].end) }, given)
  claim given.1.size - covered(spans, k + 1) <= spans[k].start

  unfold is_inserting(window, aside, at, given)
  unfold is_inserting(window, aside, Gap { ..at, end: min(at.end, spans[k].end) }, given)
}

proof fn steps<T: Exact>(
  window: [T],
  aside: [T],
  at: Gap,
  was: ([T], [T], Gap),
  k: Int,
  given: ([T], [T], [T], [Span]),
) {
  spec via = was.2

  require is_inserting(was.0, was.1, via, given), via.is_in(given.3, k, given.1.size)
  require at.is_in(given.3, k, given.1.size), at.end <= via.end, 0 <= at.left <= via.left
  require differs_within(window, was.0, at.end, via.out), is_same(aside, was.1, 0, at.left)
  require (at.end == via.end and identical(window[at.out..via.out], was.1[at.left..via.left]))
    or (at.left == via.left and identical(window[at.out..via.out], was.0[at.end..via.end]))

  claim is_inserting(window, aside, at, given)
  claim keeping.is_stretch(window, given.1, given.2, at.cut(), via.cut())

  (first, a, b, spans) = given
  unfold is_inserting(was.0, was.1, via, given)
  prove is_copy(first, spans[k].start, spans[k].end, a, a.size - covered(spans, k + 1))
  prove is_copy(was.0, at.end, via.end, a, at.cut().left)
  prove every p in at.out..via.out { identical(window[p], window[at.out..via.out][p - at.out]) }
  keeping.fills_back(window, was.0, a, b, via.cut(), at.cut())
  unfold is_inserting(window, aside, at, given)
}

proof fn stops<T: Exact>(window: [T], was: ([T], [T], Gap), given: ([T], [T], [T], [Span])) {
  spec via = was.2
  spec start = via.out - via.left

  require is_inserting(was.0, was.1, via, given),
    given.3.size >= 1,
    via.end == given.3[given.3.size - 1].start
  require start == given.1.size - covered(given.3, given.3.size),
    differs_within(window, was.0, start, via.out)
  require identical(window[start..via.out], was.1[..via.left])

  claim is_permutation(window, given.1 + given.2) and start == via.end
  claim is_same(window, given.1, 0, start) and is_copy(window, start, via.out, given.2, 0)

  unfold is_inserting(was.0, was.1, via, given)
  prove every p in start..via.out { identical(window[p], window[start..via.out][p - start]) }
  keeping.stops_backward(window, was.0, given.1, given.2, via.cut())
}

// Says that `a` is a run from the first span on, that `b` is one too, and that `b` has enough items
// that belong before each span to fill the holes on its left.
spec fn is_insertable<T>(a: [T], b: [T], spans: [Span], before: fn(T, T) -> Bool) -> Bool {
  opaque

  is_order(before)
    and spans.size >= 1
    and is_run(a, spans[spans.size - 1].start, a.size, before)
    and is_run(b, 0, b.size, before)
    and every k in 0..spans.size { fills_holes(a, b, spans, k, before) }
}

spec fn fills_holes<T>(a: [T], b: [T], spans: [Span], k: Int, before: fn(T, T) -> Bool) -> Bool {
  require 0 <= k < spans.size

  at = a.size - covered(spans, k + 1)
  holes = spans[k].start - at
  holes <= 0 or (0 <= at < a.size and holes <= b.size and before(b[holes - 1], a[at]))
}

spec fn inserted<T>(a: [T], b: [T], spans: [Span], before: fn(T, T) -> Bool) -> List<T> {
  start = min(next_start(spans, spans.size, 0), a.size)
  a[..start] + simply_sorted(a[start..] + b, before)
}

// Says that what's been written is the end of the sorted result, and that the rest will follow.
spec fn is_right<T>(
  window: [T],
  at: Cut,
  given: ([T], [T], [T], [Span]),
  before: fn(T, T) -> Bool,
) -> Bool {
  opaque

  (_, a, b, spans) = given
  goal = inserted(a, b, spans, before)
  not is_insertable(a, b, spans, before)
    or (is_same(window, goal, at.at(), goal.size)
      and ranking.yields(goal, a, b, cut(next_start(spans, spans.size, 0), 0), at, before))
}

proof fn starts_right<T>(given: ([T], [T], [T], [Span]), before: fn(T, T) -> Bool) {
  spec end = cut(given.1.size, given.2.size)

  require given.0.size == end.at()

  claim is_right(given.0, end, given, before)

  (window, a, b, spans) = given
  unfold is_right(window, end, given, before)
  unfold is_insertable(a, b, spans, before)
  unfold ranking.yields(
    inserted(a, b, spans, before),
    a,
    b,
    cut(next_start(spans, spans.size, 0), 0),
    end,
    before,
  )
}

// A step is right if its first item doesn't belong before the other side's next. Where the gap has
// closed, the rest of a span needs no comparison.
proof fn wins<T>(
  window: [T],
  at: Gap,
  was: ([T], [T], Gap),
  k: Int,
  given: ([T], [T], [T], [Span]),
  before: fn(T, T) -> Bool,
) {
  spec via = was.2

  require is_inserting(was.0, was.1, via, given), is_right(was.0, via.cut(), given, before)
  require via.is_in(given.3, k, given.1.size), at.is_in(given.3, k, given.1.size)
  require keeping.is_stretch(window, given.1, given.2, at.cut(), via.cut())
  require differs_within(window, was.0, at.end, via.out)
  require at.left == via.left
    or (at.end > given.3[k].start and not before(was.1[at.left], was.0[at.end - 1]))
  require at.end == via.end
    or at.left == 0
    or (at.end == at.out and at.end == given.3[k].start)
    or before(was.1[at.left - 1], was.0[at.end])

  claim is_right(window, at.cut(), given, before)

  (first, a, b, spans) = given
  unfold is_right(window, at.cut(), given, before)
  if not is_insertable(a, b, spans, before) { return }
  (goal, start) = (inserted(a, b, spans, before), cut(spans[spans.size - 1].start, 0))
  unfold is_right(was.0, via.cut(), given, before)
  prove fills_holes(a, b, spans, k, before) by { unfold is_insertable(a, b, spans, before) }
  covers_more(spans, k + 1, first.size)
  prove is_copy(was.0, spans[k].start, via.end, a, a.size - covered(spans, k + 1))
      and is_same(was.1, b, 0, via.left)
      and start.left == a.size - covered(spans, spans.size) by {
    unfold is_inserting(was.0, was.1, via, given)
  }

  ranking.yields_each(goal, a, b, start, at.cut(), via.cut(), before)
  ranking.yields_stretch(goal, a, b, at.cut(), via.cut(), before)
}

proof fn covers_more(spans: [Span], count: Int, end: Int) {
  require 0 <= count <= spans.size
  claim if are_within(spans, 0, end) { covered(spans, count) <= covered(spans, spans.size) }
  decreases spans.size - count

  if count < spans.size { covers_more(spans, count + 1, end) }
}

proof fn ends<T>(
  window: [T],
  was: ([T], [T], Gap),
  given: ([T], [T], [T], [Span]),
  before: fn(T, T) -> Bool,
) {
  spec via = was.2
  spec a = given.1
  spec b = given.2
  spec spans = given.3

  require is_right(was.0, via.cut(), given, before),
    spans.size >= 1,
    via.end == spans[spans.size - 1].start
  require via.end == via.out - via.left,
    window.size == a.size + b.size,
    is_same(window, was.0, via.out, window.size)
  require is_same(window, a, 0, via.end), is_copy(window, via.end, via.out, b, 0)

  claim if is_insertable(a, b, spans, before) { identical(window, inserted(a, b, spans, before)) }

  if not is_insertable(a, b, spans, before) { return }
  unfold is_right(was.0, via.cut(), given, before)
  ranking.yields_stretch(inserted(a, b, spans, before), a, b, cut(via.end, 0), via.cut(), before)
}

// Says that what's from `start` on has been sorted, and that the rest is as it was.
spec fn is_sorted_from<T>(now: [T], was: [T], start: Int, before: fn(T, T) -> Bool) -> Bool {
  0 <= start <= was.size and identical(now, was[..start] + simply_sorted(was[start..], before))
}

// What `are_in_order` says of span k, and of the strays that follow it.
proof fn span_is_run<T>(window: [T], spans: [Span], k: Int, before: fn(T, T) -> Bool) {
  spec last = window[spans[k].end - 1]

  require are_in_order(spans, window, before), 0 <= k < spans.size

  claim is_run(window, spans[k].start, spans[k].end, before)
  claim every at in spans[k].end..next_start(spans, k, window.size) { before(window[at], last) }
  claim k == 0 or not before(window[spans[k - 1].start], last)

  prove scanning.can_follow(spans[..k], spans[k].end, window, before)
  ranking.neighbors_make_a_run(window, spans[k].start, spans[k].end, before)
}

// The spans' items make a run, and the strays can pass those on their right.
proof fn spans_make_a_run<T>(window: [T], spans: [Span], count: Int, before: fn(T, T) -> Bool) {
  spec run = kept(window, spans, count)
  spec start = next_start(spans, count, window.size)

  require window.size >= 1, are_in_order(spans, window, before), 0 <= count <= spans.size

  claim is_run(run, 0, run.size, before)
    and (count == 0 or (run.size >= 1 and identical(run[0], window[start])))
  claim sorts_alike(
    window[start..],
    run + items_at(window, strays_of(spans, count, window.size)),
    before,
  )

  if count == 0 {
    prove identical(window[start..], run + items_at(window, strays_of(spans, count, window.size)))
    return
  }

  k = count - 1
  spans_make_a_run(window, spans, k, before)
  span_is_run(window, spans, k, before)
  (end, next) = (spans[k].end, next_start(spans, k, window.size))
  (span, strays, last) = (window[start..end], window[end..next], window[end - 1])
  (later, later_strays) =
    (kept(window, spans, k), items_at(window, strays_of(spans, k, window.size)))
  prove every j in 0..later.size { not before(later[j], last) } by {
    ranking.compare_three(later[j], later[0], last, before)
    ranking.compare_three(later[0], later[0], last, before)
  }

  prove every i in 0..span.size {
    every j in 0..later.size { not before(later[j], span[i]) }
  } by {
    ranking.compare_three(later[j], last, span[i], before)
    ranking.compare_three(last, last, last, before)
  }

  prove every i in 0..strays.size {
    every j in 0..later.size { before(strays[i], later[j]) }
  } by {
    ranking.compare_three(strays[i], later[j], last, before)
  }

  prove identical(run, span + later)
  prove is_run(run, 0, run.size, before)
  prove identical(window[start..], span + strays + window[next..])
  prove identical(items_at(window, strays_of(spans, count, window.size)), strays + later_strays)
  ranking.parts_sort_alike(
    span + strays,
    window[next..],
    span + strays,
    later + later_strays,
    before,
  )
  ranking.passing_sorts_alike(span, strays, later, later_strays, before)
  prove identical(span + strays + (later + later_strays), span + strays + later + later_strays)
  prove identical(span + later + strays + later_strays, run + (strays + later_strays))
}

proof fn no_strays_is_sorted<T>(window: [T], spans: [Span], before: fn(T, T) -> Bool) {
  spec start = spans[spans.size - 1].start

  require spans.size >= 1,
    are_within(spans, 0, window.size),
    strays_of(spans, spans.size, window.size).size == 0

  claim if are_in_order(spans, window, before) { is_sorted_from(window, window, start, before) }

  if not are_in_order(spans, window, before) { return }
  spans_make_a_run(window, spans, spans.size, before)
  prove every count in 0..spans.size + 1 {
    strays_of(spans, count, window.size).size > 0
      or identical(kept(window, spans, count), window[next_start(spans, count, window.size)..])
  }

  ranking.run_stays(window[start..], before)
}

// The strays on the left of span k all have to come before its first item.
proof fn strays_precede<T>(
  window: [T],
  spans: [Span],
  k: Int,
  count: Int,
  before: fn(T, T) -> Bool,
) {
  spec holes = strays_of(spans, count, window.size)
  spec first = window[spans[k].start]

  require are_in_order(spans, window, before), 0 <= k < count <= spans.size

  claim holes.size >= strays_of(spans, k + 1, window.size).size
  claim not before(first, window[spans[count - 1].start])
  claim every i in 0..holes.size - strays_of(spans, k + 1, window.size).size {
    0 <= holes[i] < window.size and before(window[holes[i]], first)
  }

  ranking.compare_three(first, first, first, before)
  if count == k + 1 { return }
  strays_precede(window, spans, k, count - 1, before)
  span_is_run(window, spans, count - 1, before)
  (span, next) = (spans[count - 1], spans[count - 2].start)
  last = window[span.end - 1]
  ranking.compare_three(first, window[next], last, before)
  ranking.compare_three(first, last, window[span.start], before)
  ranking.compare_three(last, last, last, before)
  prove every at in span.end..next { before(window[at], first) } by {
    ranking.compare_three(window[at], first, last, before)
  }
}

proof fn strays_are_insertable<T>(
  window: [T],
  spans: [Span],
  aside: [T],
  before: fn(T, T) -> Bool,
) {
  spec start = spans[spans.size - 1].start
  spec run = kept(window, spans, spans.size)
  spec staying = window[..start] + run
  spec strays = items_at(window, strays_of(spans, spans.size, window.size))
  spec is_sound =
    are_in_order(spans, window, before) and identical(aside, simply_sorted(strays, before))

  require spans.size >= 1, are_within(spans, 0, window.size), lie_in(staying, window, spans)

  claim if is_sound { is_insertable(staying, aside, spans, before) }
  claim if is_sound {
    is_sorted_from(inserted(staying, aside, spans, before), window, start, before)
  }

  if not is_sound { return }
  spans_make_a_run(window, spans, spans.size, before)
  ranking.sorted_is_run(strays, before)
  ranking.parts_sort_alike(run, aside, run, strays, before)
  prove identical(staying[start..], run) and identical(staying[..start], window[..start])
  ranking.run_of_part(staying, start, staying.size, start, staying.size, before)
  scanning.strays_are_the_rest(spans, spans.size, window.size)
  prove every k in 0..spans.size { fills_holes(staying, aside, spans, k, before) } by {
    at = staying.size - covered(spans, k + 1)
    scanning.strays_are_the_rest(spans, k + 1, window.size)
    strays_precede(window, spans, k, spans.size, before)
    prove is_copy(window, spans[k].start, spans[k].end, staying, at)
    if spans[k].start > at {
      ranking.sorting_keeps_least(strays, spans[k].start - at, window[spans[k].start], before)
    }
  }

  unfold is_insertable(staying, aside, spans, before)
}

// The head is listed last, and is in order already.
proof fn halves_are_runs<T>(
  now: [Index],
  was: [Index],
  spans: [Span],
  window: [T],
  head: Int,
  before: fn(T, T) -> Bool,
) {
  spec strays = was.size - head
  spec holes = strays_of(spans, spans.size, window.size)
  spec is_sound = ends_in_run(window, head, before)
    and spans[0].end + head <= window.size
    and identical(
      picked(window, now[..strays]),
      simply_sorted(picked(window, was[..strays]), before),
    )

  require spans.size >= 1,
    are_within(spans, 0, window.size),
    0 <= head <= was.size,
    as_numbers(was) == holes
  require now.size == was.size, is_same(now, was, strays, now.size)
  require first_are_below(now, now.size, window.size), first_are_below(was, was.size, window.size)

  claim if is_sound {
    ranking.are_all_runs(picked(window, now), [0, strays, now.size], before)
  }

  claim if is_sound {
    sorts_alike(picked(window, now), items_at(window, holes), before)
  }

  if not is_sound { return }
  (sorted, listed) = (picked(window, now), picked(window, was))
  prove every count in 1..spans.size + 1 {
    some_holes = strays_of(spans, count, window.size)
    some_holes.size >= head
      and every k in 1..head + 1 { some_holes[some_holes.size - k] == window.size - k }
  } by {
    unfold strays_of(spans, count, window.size)
  }

  prove every k in strays..now.size { now[k] == window.size - (now.size - k) } by {
    prove as_numbers(was)[k] == holes[holes.size - (now.size - k)]
  }

  prove identical(listed, items_at(window, as_numbers(was)))
  prove first_are_below(now[..strays], strays, window.size)
    and first_are_below(was[..strays], strays, window.size)
  prove identical(sorted[..strays], picked(window, now[..strays]))
  prove identical(listed[..strays], picked(window, was[..strays]))
  ranking.sorted_within(sorted, listed, 0, strays, before)
  prove is_run(sorted, strays, now.size, before)
}

// Says that the run from `start` on has just `head` items that have to come before `greatest`.
spec fn has_head<T>(
  items: [T],
  start: Int,
  head: Int,
  greatest: Int,
  before: fn(T, T) -> Bool,
) -> Bool {
  0 <= greatest < start
    and 0 <= head <= items.size - start
    and is_run(items, start, items.size, before)
    and (head == 0 or before(items[start + head - 1], items[greatest]))
    and (start + head == items.size or not before(items[start + head], items[greatest]))
}

proof fn head_is_strays<T>(
  items: [T],
  spans: [Span],
  first: Int,
  start: Int,
  head: Int,
  before: fn(T, T) -> Bool,
) {
  spec window = items[first..start + head]

  require spans.size >= 1,
    0 <= first < start,
    has_head(items, start, head, first + spans[0].end - 1, before)
  require are_in_order(spans, items[first..start], before)

  claim are_in_order(spans, window, before) and ends_in_run(window, head, before)

  (block, greatest) = (items[first..start], items[first + spans[0].end - 1])
  prove every at in 0..block.size { identical(window[at], block[at]) }
  prove every at in block.size..window.size { before(window[at], greatest) } by {
    ranking.compare_three(items[start + head - 1], items[first + at], greatest, before)
  }

  prove every k in 0..spans.size {
    scanning.can_follow(spans[..k], spans[k].end, window, before)
  } by {
    prove scanning.can_follow(spans[..k], spans[k].end, block, before)
  }

  ranking.run_of_part(items, first, start + head, start, start + head, before)
}

// No item from the first span on has to follow the greatest.
proof fn none_is_greater<T>(window: [T], spans: [Span], count: Int, before: fn(T, T) -> Bool) {
  spec greatest = window[spans[0].end - 1]

  require are_in_order(spans, window, before), 1 <= count <= spans.size

  claim every at in spans[count - 1].start..window.size { not before(greatest, window[at]) }

  if count > 1 { none_is_greater(window, spans, count - 1, before) }
  span_is_run(window, spans, count - 1, before)
  (span, next) = (spans[count - 1], next_start(spans, count - 1, window.size))
  last = window[span.end - 1]
  ranking.compare_three(last, last, last, before)
  if count > 1 { ranking.compare_three(greatest, window[next], last, before) }
  prove every at in span.start..next { not before(greatest, window[at]) } by {
    ranking.compare_three(greatest, last, window[at], before)
  }
}

proof fn run_has_grown<T>(
  now: [T],
  was: [T],
  spans: [Span],
  first: Int,
  start: Int,
  head: Int,
  before: fn(T, T) -> Bool,
) {
  spec end = start + head
  spec lowest = spans[spans.size - 1].start

  require spans.size >= 1,
    0 <= first < start,
    has_head(was, start, head, first + spans[0].end - 1, before)
  require are_in_order(spans, was[first..end], before), differs_within(now, was, first, end)
  require is_sorted_from(now[first..end], was[first..end], lowest, before)

  claim is_run(now, first + lowest, now.size, before) and sorts_alike(now, was, before)

  (window, from, greatest) = (was[first..end], first + lowest, was[first + spans[0].end - 1])
  sorted = simply_sorted(was[from..end], before)
  prove identical(window[lowest..], was[from..end])
    and identical(now[first..end][lowest..], now[from..end])
  prove identical(now[from..end], sorted)
  prove every at in first..from { identical(now[at], was[at]) } by {
    prove identical(now[first..end][at - first], window[at - first])
  }

  ranking.sorted_within(now, was, from, end, before)
  none_is_greater(window, spans, spans.size, before)
  prove every item in window[lowest..] { not before(greatest, item) }
  prove every at in from..end { not before(greatest, now[at]) } by {
    ranking.sorting_keeps_items(window[lowest..], before)
    prove identical(now[at], sorted[at - from])
  }

  prove every later in end..now.size {
    every at in from..end { not before(was[later], now[at]) }
  } by {
    ranking.compare_three(was[later], greatest, now[at], before)
    ranking.compare_three(was[end], was[end], greatest, before)
    ranking.compare_three(was[later], was[end], greatest, before)
  }
}
