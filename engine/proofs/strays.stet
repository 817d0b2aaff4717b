// Why lifting out the strays and merging them back in keeps every item.

part of strays

spec fn as_numbers(indexes: [Index]) -> List<Int> { indexes.map(index => Int(index)) }

// The items at these places.
spec fn picked<T: Exact>(items: [T], places: [Int]) -> List<T> {
  require items.size >= 1

  places.map(at => items[max(min(at, items.size - 1), 0)])
}

// The items of the first `count` spans, from left to right.
spec fn kept<T: Exact>(items: [T], spans: [Span], count: Int) -> List<T> {
  require are_within(spans, 0, items.size), 0 <= count <= spans.size
  claim result.size == covered(spans, count)

  if count == 0 { return [] }
  items[spans[count - 1].start..spans[count - 1].end] + kept(items, spans, count - 1)
}

// Says that `staying` is what's before the spans in the window, and then the spans' items.
spec fn lie_in<T: Exact>(staying: [T], window: [T], spans: [Span]) -> Bool {
  spans.size >= 1
    and staying.size - covered(spans, spans.size) == spans[spans.size - 1].start
    and is_same(window, staying, 0, spans[spans.size - 1].start)
    and every k in 0..spans.size {
      at = staying.size - covered(spans, k + 1)
      at <= spans[k].start and is_copy(window, spans[k].start, spans[k].end, staying, at)
    }
}

// Says that the merge of `a` and `b` has filled the window from `out` on, and that it hasn't
// touched what's before `end`, or `aside[..left]`.
spec fn is_inserting<T: Exact>(
  window: [T],
  first: [T],
  aside: [T],
  a: [T],
  b: [T],
  end: Int,
  left: Int,
  out: Int,
) -> Bool {
  fills(window, a, b, cut(out - left, left), cut(a.size, b.size))
    and 0 <= end <= out
    and is_same(window, first, 0, end)
    and is_same(aside, b, 0, left)
}

// Says that a place is between or after the first `count` spans.
spec fn is_hole(at: Int, spans: [Span], count: Int, end: Int) -> Bool {
  0 <= count <= spans.size
    and next_start(spans, count, end) <= at < end
    and every span in spans { at < span.start or span.end <= at }
}

proof fn holes_are_apart(spans: [Span], count: Int, end: Int) {
  spec holes = strays_of(spans, count, end)

  require are_within(spans, 0, end), 0 <= count <= spans.size

  claim every k in 0..holes.size { is_hole(holes[k], spans, count, end) }
  claim every last in 0..holes.size {
    every k in 0..last { holes[k] < holes[last] }
  }

  if count > 0 { holes_are_apart(spans, count - 1, end) }
}

proof fn spans_and_holes_are_all<T: Exact>(items: [T], spans: [Span], count: Int) {
  spec holes = strays_of(spans, count, items.size)

  require items.size >= 1, are_within(spans, 0, items.size), 0 <= count <= spans.size

  claim is_permutation(
    items[next_start(spans, count, items.size)..],
    kept(items, spans, count) + picked(items, holes),
  )

  if count == 0 { return }
  spans_and_holes_are_all(items, spans, count - 1)
  (span, next) = (spans[count - 1], next_start(spans, count - 1, items.size))
  later = strays_of(spans, count - 1, items.size)
  prove identical(picked(items, holes), items[span.end..next] + picked(items, later))
  prove identical(
    items[span.start..],
    items[span.start..span.end] + items[span.end..next] + items[next..],
  )
}

proof fn spans_are_kept<T: Exact>(items: [T], spans: [Span], count: Int, k: Int) {
  spec at = covered(spans, count) - covered(spans, k + 1)

  require are_within(spans, 0, items.size), 0 <= k < count <= spans.size

  claim is_copy(items, spans[k].start, spans[k].end, kept(items, spans, count), at)
  claim spans[count - 1].start + at <= spans[k].start

  if k < count - 1 { spans_are_kept(items, spans, count - 1, k) }
}

proof fn lifting_keeps_all<T: Exact>(window: [T], spans: [Span], lifted: [Index]) {
  spec holes = strays_of(spans, spans.size, window.size)
  spec first = spans[spans.size - 1].start
  spec staying = window[..first] + kept(window, spans, spans.size)

  require spans.size >= 1, are_within(spans, 0, window.size)
  require is_permutation(as_numbers(lifted), holes)

  claim every k in 0..lifted.size { is_hole(lifted[k], spans, spans.size, window.size) }
  claim every last in 0..lifted.size {
    every k in 0..last { lifted[k] != lifted[last] }
  }

  claim lie_in(staying, window, spans) and staying.size + lifted.size == window.size
  claim is_permutation(window, staying + picked(window, as_numbers(lifted)))

  numbers = as_numbers(lifted)
  holes_are_apart(spans, spans.size, window.size)
  scanning.strays_are_the_rest(spans, spans.size, window.size)
  permutation_size(numbers, holes)
  permutation_all(numbers, holes, at => is_hole(at, spans, spans.size, window.size))
  prove every k in 0..lifted.size { is_hole(numbers[k], spans, spans.size, window.size) }
  permutation_distinct(numbers, holes, at => at)
  prove every last in 0..lifted.size {
    every k in 0..last { numbers[k] != numbers[last] }
  }

  prove every k in 0..spans.size {
    at = staying.size - covered(spans, k + 1)
    at <= spans[k].start and is_copy(window, spans[k].start, spans[k].end, staying, at)
  } by {
    spans_are_kept(window, spans, spans.size, k)
  }

  spans_and_holes_are_all(window, spans, spans.size)
  permutation_map(numbers, holes, at => window[max(min(at, window.size - 1), 0)])
  prove is_permutation(picked(window, numbers), picked(window, holes))
  prove identical(window, window[..first] + window[first..])
}
