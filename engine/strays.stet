// Extends a run by insertion, over a stretch that's in order apart from strays.
//
// Merging the many short runs between the strays would move every item a dozen times. So the run
// grows by a block at a time, while that block is in the cache. Its strays are lifted out, sorted
// and inserted, and each other item moves once. Strays that belong before the block end up at the
// head of the run, and are lifted again with the next block's, until they reach their places.

must only panic explicitly

part proofs/strays

import ./bounds { Bounds }
import ./gallop
import ./keeping { cut, fills, is_copy, is_same }
import ./lanes { Index, Indexes, Place, are_below }
import ./merge { Merger }
import ./moves { Mover }
import ./order as ordering { Order, are_reordered }
import ./spans as scanning { Span, Spans, are_within, covered, next_start, strays_of }
import ./tuning { Tuning }

// Extends the run of `found` items at the end of `items` as far as it can, and returns its size.
pub fn extend<T: Copy, E>(
  mover: any Mover<T>,
  edit merger: Merger<T>,
  edit order: Order,
  edit spans: Spans,
  edit items: [T],
  found: Size,
  tuning: Tuning,
  before: fn(T, T) -> Bool fails E,
) -> Size fails E {
  require found <= items.size
  claim if succeeds { found <= result <= items.size }
  claim is_permutation(items, old items)
  claim terminates

  // An item that belongs far into the run is better left to a merge.
  var start = items.size - found
  far = start + tuning.most_passed
  if start > 0 and far < items.size and before(items[far], items[start - 1]) { return found }

  while start > 0 {
    invariant 0 <= start <= items.size - found and is_permutation(items, old items)
    decreases start

    first = max(start - tuning.stray_block, 0)
    scan = spans.scan(items[first..start], tuning, before)
    proof scanning.strays_are_the_rest(spans.list(), spans.list().size, start - first)
    if scan.gave_up and items.size - (first + scan.start) < tuning.min_run { break }

    // The head of the run is the items that have to come before the block's greatest.
    room = min(merger.capacity, tuning.stray_block) - scan.strays
    if room < 0 { break }
    greatest = first + spans.list()[0].end - 1
    head = gallop.from_start(items[start..].first_items(room + 1), item => {
      before(item, items[greatest])
    })

    if head > room { break }

    if scan.strays + head > 0 {
      edit window = items[first..start + head]
      proof scanning.strays_are_the_rest(spans.list(), spans.list().size, window.size)
      sort_strays(edit order, spans, window, scan.strays, head, tuning, before)
      place(
        mover,
        edit merger,
        order.indexes[..scan.strays + head],
        spans.list(),
        edit window,
        tuning,
        before,
      )
    }

    start = first + scan.start
    if scan.gave_up { break }
  }

  items.size - start
}

// Lists the indexes of the strays, and of the head that follows them, in the order of their items.
fn sort_strays<T, E>(
  edit order: Order,
  spans: Spans,
  window: [T],
  strays: Size,
  head: Size,
  tuning: Tuning,
  before: fn(T, T) -> Bool fails E,
) fails E {
  spec holes = strays_of(spans.list(), spans.list().size, window.size)
  require strays + head <= lanes.capacity, window.size <= 2 * lanes.capacity
  proved require are_within(spans.list(), 0, window.size), holes.size == strays + head
  claim if succeeds {
    is_permutation(as_numbers(order.indexes[..strays + head]), holes)
  }

  lifted = strays + head
  spans.list_strays(Index(window.size), edit order.indexes)
  spec listed = order.indexes
  proof holes_are_apart(spans.list(), spans.list().size, window.size)
  order.sort(window, strays, tuning.piece, before)
  proof ordering.more_are_reordered(order.indexes, listed, strays, lifted)
  proof ordering.still_below(order.indexes, listed, lifted, window.size)

  halves: [Place; 3] = [0, strays, lifted]
  order.merge_pieces(window, Bounds.of(halves, 1), before)
  prove as_numbers(listed[..lifted]) == holes
  proof permutation_map(order.indexes[..lifted], listed[..lifted], index => Int(index))
}

// Lifts out the items between and after the spans, in the order that they're listed, and merges
// them back in.
fn place<T: Copy, E>(
  mover: any Mover<T>,
  edit merger: Merger<T>,
  lifted: [Index],
  spans: [Span],
  edit window: [T],
  tuning: Tuning,
  before: fn(T, T) -> Bool fails E,
) fails E {
  require lifted.size <= min(merger.capacity, window.size)
  proved require spans.size >= 1, are_within(spans, 0, window.size)
  proved require is_permutation(as_numbers(lifted), strays_of(spans, spans.size, window.size))
  claim is_permutation(window, old window)

  spec staying = window[..spans[spans.size - 1].start] + kept(window, spans, spans.size)
  proof lifting_keeps_all(window, spans, lifted)
  merger.make_room(window[..lifted.size])
  edit aside = merger.scratch[..lifted.size]
  for k, index in lifted {
    invariant lie_in(staying, window, spans)
    invariant every j in 0..k { identical(aside[j], (old window)[lifted[j]]) }
    invariant every j in k..lifted.size { identical(window[lifted[j]], (old window)[lifted[j]]) }

    mover.move(edit aside[k], edit window[index])
  }

  prove identical(aside, picked(old window, as_numbers(lifted)))
  insert(mover, edit window, spans, edit aside, proof_only(staying), tuning, before)
}

// Merges the spans with the items in `aside`, which have left holes between and after them.
fn insert<T, E>(
  mover: any Mover<T>,
  edit window: [T],
  spans: [Span],
  edit aside: [T],
  staying: ProofOnly<List<T>>,
  tuning: Tuning,
  before: fn(T, T) -> Bool fails E,
) fails E {
  spec a = staying
  spec b = old aside
  proved require are_within(spans, 0, window.size), lie_in(a, window, spans)
  proved require a.size + aside.size == window.size
  claim is_permutation(window, a + b)

  // What's left is `aside[..left]` and the spans' items before `end`, and the gap is
  // `window[end..out]`. A stray never belongs after its own hole, but a comparison that contradicts
  // itself may say so. That's why it's the gap that ends each loop.
  var left = aside.size, end = window.size, out = window.size, current = 0
  {
    for k, span in spans {
      invariant is_inserting(window, old window, aside, a, b, end, left, out)
      invariant end == next_start(spans, k, window.size)
        and out - left == a.size - covered(spans, k)

      current = k
      start = Int(span.start)
      end = span.end
      spec holes = end - (out - left)
      prove holes >= 0 and is_copy(old window, start, end, a, start - holes)

      // A short span takes less time item by item than a search of it would.
      if end - start <= tuning.short_span {
        while start < end < out {
          invariant is_inserting(window, old window, aside, a, b, end, left, out)
          invariant start <= end <= span.end and out - left == end - holes

          spec (was, via) = (window, cut(out - left, left))
          if before(aside[left - 1], window[end - 1]) {
            mover.move_within(edit window, out - 1, end - 1)
            end -= 1
          } else {
            mover.move(edit window[out - 1], edit aside[left - 1])
            left -= 1
          }

          out -= 1
          proof keeping.fills_back(window, was, a, b, via, cut(out - left, left))
        }

        proof keeping.fills_back(
          window,
          window,
          a,
          b,
          cut(out - left, left),
          cut(start - holes, left),
        )
      } else {
        while end < out and not before(aside[left - 1], window[start]) {
          invariant is_inserting(window, old window, aside, a, b, end, left, out)
          invariant start < end <= span.end and out - left == end - holes

          unpassed =
            window[start + 1..end].partition_point(item => not before(aside[left - 1], item))
          passed = end - (start + 1 + unpassed)
          spec was = window
          mover.slide_up(edit window[end - passed..out], passed)
          proof keeping.fills_back(
            window,
            was,
            a,
            b,
            cut(out - left, left),
            cut(out - left - passed, left),
          )
          spec slid = window
          (end, out, left) = (end - passed, out - passed - 1, left - 1)
          mover.move(edit window[out], edit aside[left])
          proof keeping.fills_back(
            window,
            slid,
            a,
            b,
            cut(out - left, left + 1),
            cut(out - left, left),
          )
        }

        spec was = window
        if end < out { mover.slide_up(edit window[start..out], end - start) }
        proof keeping.fills_back(window, was, a, b, cut(out - left, left), cut(start - holes, left))
      }

      (end, out) = (start, out - (end - start))
    }
  } catch failure {
    // There's a hole for each item that's left aside, whatever the comparison said.
    for k in current..spans.size {
      invariant is_inserting(window, old window, aside, a, b, end, left, out)
      invariant if k == current {
        spans[k].start <= end <= spans[k].end
          and out - left == a.size - covered(spans, k) - (spans[k].end - end)
      } else {
        end == spans[k - 1].start and out - left == a.size - covered(spans, k)
      }

      start = Int(spans[k].start)
      end = min(Int(spans[k].end), end)
      holes = out - end
      spec (was, via) = (window, cut(out - left, left))
      prove holes <= left and is_copy(old window, start, end, a, via.left - (end - start))
      mover.move_all(edit window[end..out], edit aside[left - holes..left])
      proof keeping.fills_back(window, was, a, b, via, cut(via.left, left - holes))
      (left, end, out) = (left - holes, start, start)
      proof keeping.fills_back(window, window, a, b, cut(via.left, left), cut(out - left, left))
    }

    spec was = window
    mover.move_all(edit window[out - left..out], edit aside[..left])
    proof keeping.stops_backward(window, was, a, b, cut(out - left, left))
    fail failure
  }

  spec was = window
  mover.move_all(edit window[out - left..out], edit aside[..left])
  proof keeping.stops_backward(window, was, a, b, cut(out - left, left))
}
