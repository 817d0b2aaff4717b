// Extends a run by insertion, over a stretch that's in order apart from strays.
//
// Merging the many short runs between the strays would move every item a dozen times. So the run
// grows by a block at a time, while that block is in the cache. Its strays are lifted out, sorted
// and inserted, and each other item moves once. Strays that belong before the block end up at the
// head of the run, and are lifted again with the next block's, until they reach their places.

part proofs/strays

import ./bounds { Bounds }
import ./gallop
import ./keeping { Cut, Snapshot, cut, differs_within, fills, is_copy, is_same }
import ./lanes { Index, Indexes, Place, picked }
import ./merge { Merger }
import ./moves { Mover }
import ./numbers { first_are_below, is_rising }
import ./order as ordering { Order, are_reordered }
import ./ranking { ends_in_run, is_order, is_run, simply_sorted, sorts_alike }
import ./spans as scanning { Span, Spans, are_in_order, are_within, covered, next_start, strays_of }
import ./tuning { Tuning }

// Extends the run of `found` items at the end of `items` as far as it can, and returns its size.
pub fn extend<T: Copy, E>(
  mover: any Mover<T>,
  edit merger: Merger<T>,
  edit order: Order,
  edit spans: Spans,
  edit items: [T],
  found: Size,
  tuning: Tuning,
  before: fn(T, T) -> Bool fails E,
) -> Size fails E {
  spec has_run = ends_in_run(old items, found, before)
  require found <= items.size
  claim if succeeds { found <= result <= items.size }
  claim is_permutation(items, old items)
  claim if succeeds and has_run {
    ends_in_run(items, result, before) and sorts_alike(items, old items, before)
  }

  claim terminates

  // An item that belongs far into the run is better left to a merge.
  var start = items.size - found
  far = start + tuning.most_passed
  if start > 0 and far < items.size and before(items[far], items[start - 1]) { return found }

  // Each block adds at least one item to the run, so this is really `while start > 0`. Keep the
  // count, which is how a release of a program that says `must terminate` sees that it ends.
  for _ in 0..items.size - found {
    invariant 0 <= start <= items.size - found and is_permutation(items, old items)
    invariant if has_run {
      is_run(items, start, items.size, before) and sorts_alike(items, old items, before)
    }

    if start == 0 { break }
    first = max(start - tuning.stray_block, 0)
    scan = spans.scan(items[first..start], tuning, before)
    proof scanning.strays_are_the_rest(spans.list(), spans.list().size, start - first)
    if scan.gave_up and items.size - (first + scan.start) < tuning.min_run { break }

    // The head of the run is the items that have to come before the block's greatest.
    room = min(merger.capacity, tuning.stray_block) - scan.strays
    if room < 0 { break }
    greatest = first + spans.list()[0].end - 1
    head = gallop.from_start(items[start..].first_items(room + 1), item => {
      before(item, items[greatest])
    })

    if head > room { break }

    spec was = items
    proof scanning.strays_are_the_rest(spans.list(), spans.list().size, start + head - first)
    proof if has_run {
      head_is_strays(items, spans.list(), first, start, head, before)
    }

    absorb(
      mover,
      edit merger,
      edit order,
      spans,
      edit items[first..start + head],
      scan.strays,
      head,
      tuning,
      before,
    )
    proof if has_run {
      run_has_grown(items, was, spans.list(), first, start, head, before)
    }

    start = first + scan.start
    if scan.gave_up { break }
  }

  items.size - start
}

// Makes one run of a window's spans, its strays and the head that follows them.
fn absorb<T: Copy, E>(
  mover: any Mover<T>,
  edit merger: Merger<T>,
  edit order: Order,
  spans: Spans,
  edit window: [T],
  strays: Size,
  head: Size,
  tuning: Tuning,
  before: fn(T, T) -> Bool fails E,
) fails E {
  spec list = spans.list()
  require strays + head <= min(merger.capacity, lanes.capacity), window.size <= 2 * lanes.capacity
  proved require list.size >= 1, are_within(list, 0, window.size)
  proved require strays_of(list, list.size, window.size).size == strays + head
  claim is_permutation(window, old window)
  claim if succeeds
      and are_in_order(list, old window, before)
      and ends_in_run(old window, head, before)
      and list[0].end + head <= window.size {
    is_sorted_from(window, old window, list[list.size - 1].start, before)
  }

  claim terminates

  proof scanning.strays_are_the_rest(list, list.size, window.size)
  if strays + head == 0 {
    proof no_strays_is_sorted(window, list, before)
    return
  }

  sort_strays(edit order, spans, window, strays, head, tuning, before)
  place(
    mover,
    edit merger,
    order.indexes[..strays + head],
    spans.list(),
    edit window,
    tuning,
    before,
  )
}

// Lists the indexes of the strays, and of the head that follows them, in the order of their items.
fn sort_strays<T, E>(
  edit order: Order,
  spans: Spans,
  window: [T],
  strays: Size,
  head: Size,
  tuning: Tuning,
  before: fn(T, T) -> Bool fails E,
) fails E {
  spec holes = strays_of(spans.list(), spans.list().size, window.size)
  require strays + head <= lanes.capacity, window.size <= 2 * lanes.capacity
  proved require spans.list().size >= 1,
    are_within(spans.list(), 0, window.size),
    holes.size == strays + head
  claim if succeeds {
    is_permutation(as_numbers(order.indexes[..strays + head]), holes)
  }

  claim if succeeds
      and ends_in_run(window, head, before)
      and spans.list()[0].end + head <= window.size {
    identical(
      picked(window, order.indexes[..strays + head]),
      simply_sorted(items_at(window, holes), before),
    )
  }

  claim terminates

  lifted = strays + head
  spans.list_strays(Index(window.size), edit order.indexes)
  spec listed = order.indexes
  proof holes_are_apart(spans.list(), spans.list().size, window.size)
  order.sort(window, strays, tuning.piece, before)
  proof ordering.more_are_reordered(order.indexes, listed, strays, lifted)
  proof ordering.still_below(order.indexes, listed, lifted, window.size)
  prove order.indexes[..lifted][..strays] == order.indexes[..strays]
    and listed[..lifted][..strays] == listed[..strays]

  halves: [Place; 3] = [0, strays, lifted]
  pieces = Bounds.of(halves, 1)
  prove as_numbers(listed[..lifted]) == holes and pieces.list(1) == [0, strays, lifted]
  proof halves_are_runs(
    order.indexes[..lifted],
    listed[..lifted],
    spans.list(),
    window,
    head,
    before,
  )
  order.merge_pieces(window, pieces, before)
  proof permutation_map(order.indexes[..lifted], listed[..lifted], index => Int(index))
}

// Lifts out the items between and after the spans, in the order that they're listed, and merges
// them back in.
fn place<T: Copy, E>(
  mover: any Mover<T>,
  edit merger: Merger<T>,
  lifted: [Index],
  spans: [Span],
  edit window: [T],
  tuning: Tuning,
  before: fn(T, T) -> Bool fails E,
) fails E {
  require lifted.size <= min(merger.capacity, window.size)
  proved require spans.size >= 1, are_within(spans, 0, window.size)
  proved require is_permutation(as_numbers(lifted), strays_of(spans, spans.size, window.size))
  claim is_permutation(window, old window)
  claim if succeeds
      and are_in_order(spans, old window, before)
      and identical(
        picked(old window, lifted),
        simply_sorted(items_at(old window, strays_of(spans, spans.size, window.size)), before),
      ) {
    is_sorted_from(window, old window, spans[spans.size - 1].start, before)
  }

  claim terminates

  spec staying = window[..spans[spans.size - 1].start] + kept(window, spans, spans.size)
  proof lifting_keeps_all(window, spans, lifted)
  merger.make_room(window[..lifted.size])
  edit aside = merger.scratch[..lifted.size]
  for k, index in lifted {
    invariant lie_in(staying, window, spans)
    invariant every j in 0..k { identical(aside[j], (old window)[lifted[j]]) }
    invariant every j in k..lifted.size { identical(window[lifted[j]], (old window)[lifted[j]]) }

    mover.move(edit aside[k], edit window[index])
  }

  prove identical(aside, items_at(old window, as_numbers(lifted)))
  prove first_are_below(lifted, lifted.size, window.size)
    and identical(aside, picked(old window, lifted))
  proof strays_are_insertable(old window, spans, aside, before)
  insert(
    mover,
    edit window,
    spans,
    edit aside,
    proof_only(Snapshot { items: staying }),
    tuning,
    before,
  )
}

// Merges the spans with the items in `aside`, which have left holes between and after them.
fn insert<T, E>(
  mover: any Mover<T>,
  edit window: [T],
  spans: [Span],
  edit aside: [T],
  snapshot: ProofOnly<Snapshot<T>>,
  tuning: Tuning,
  before: fn(T, T) -> Bool fails E,
) fails E {
  spec staying = snapshot.items
  spec given = (old window, staying, old aside, spans)
  proved require are_within(spans, 0, window.size), lie_in(staying, window, spans)
  proved require staying.size + aside.size == window.size
  claim is_permutation(window, staying + old aside)
  claim if succeeds and is_insertable(staying, old aside, spans, before) {
    identical(window, inserted(staying, old aside, spans, before))
  }

  claim terminates

  // What's left is `aside[..left]` and the spans' items before `end`, and the gap is
  // `window[end..out]`. A stray never belongs after its own hole, but a comparison that contradicts
  // itself may say so. That's why it's the gap that ends each loop.
  var left = aside.size, end = window.size, out = window.size, current = 0
  proof starts(given)
  proof starts_right(given, before)
  {
    for k, span in spans {
      invariant is_inserting(window, aside, gap(end, left, out), given)
      invariant is_right(window, cut(out - left, left), given, before)
      invariant end == next_start(spans, k, window.size)
        and out - left == staying.size - covered(spans, k)

      proof enters(window, aside, gap(end, left, out), k, given)
      current = k
      start = Int(span.start)
      end = span.end

      // A short span takes less time item by item than a search of it would.
      if end - start <= tuning.short_span {
        while start < end < out {
          invariant is_inserting(window, aside, gap(end, left, out), given)
          invariant is_right(window, cut(out - left, left), given, before)
          invariant gap(end, left, out).is_in(spans, k, staying.size)

          spec was = (window, aside, gap(end, left, out))
          if before(aside[left - 1], window[end - 1]) {
            mover.move_within(edit window, out - 1, end - 1)
            end -= 1
          } else {
            mover.move(edit window[out - 1], edit aside[left - 1])
            left -= 1
          }

          out -= 1
          proof steps(window, aside, gap(end, left, out), was, k, given)
          proof wins(window, gap(end, left, out), was, k, given, before)
        }
      } else {
        while end < out and not before(aside[left - 1], window[start]) {
          invariant is_inserting(window, aside, gap(end, left, out), given)
          invariant is_right(window, cut(out - left, left), given, before)
          invariant gap(end, left, out).is_in(spans, k, staying.size) and start < end

          unpassed =
            window[start + 1..end].partition_point(item => not before(aside[left - 1], item))
          passed = end - (start + 1 + unpassed)
          spec var was = (window, aside, gap(end, left, out))
          mover.slide_up(edit window[end - passed..out], passed)
          (end, out) = (end - passed, out - passed)
          proof steps(window, aside, gap(end, left, out), was, k, given)
          proof wins(window, gap(end, left, out), was, k, given, before)

          spec was = (window, aside, gap(end, left, out))
          (out, left) = (out - 1, left - 1)
          mover.move(edit window[out], edit aside[left])
          proof steps(window, aside, gap(end, left, out), was, k, given)
          proof wins(window, gap(end, left, out), was, k, given, before)
        }
      }

      spec was = (window, aside, gap(end, left, out))
      if start < end < out { mover.slide_up(edit window[start..out], end - start) }
      (end, out) = (start, out - (end - start))
      proof steps(window, aside, gap(end, left, out), was, k, given)
      proof wins(window, gap(end, left, out), was, k, given, before)
    }
  } catch failure {
    // There's a hole for each item that's left aside, whatever the comparison said.
    for k in current..spans.size {
      invariant is_inserting(window, aside, gap(end, left, out), given)
      invariant if k == current {
        gap(end, left, out).is_in(spans, k, staying.size)
      } else {
        end == spans[k - 1].start and out - left == staying.size - covered(spans, k)
      }

      proof enters(window, aside, gap(end, left, out), k, given)
      end = min(Int(spans[k].end), end)
      spec var was = (window, aside, gap(end, left, out))
      holes = out - end
      mover.move_all(edit window[end..out], edit aside[left - holes..left])
      (left, out) = (left - holes, end)
      proof steps(window, aside, gap(end, left, out), was, k, given)

      spec was = (window, aside, gap(end, left, out))
      (end, out) = (spans[k].start, spans[k].start)
      proof steps(window, aside, gap(end, left, out), was, k, given)
    }

    spec was = (window, aside, gap(end, left, out))
    mover.move_all(edit window[out - left..out], edit aside[..left])
    proof stops(window, was, given)
    fail failure
  }

  spec was = (window, aside, gap(end, left, out))
  mover.move_all(edit window[out - left..out], edit aside[..left])
  proof stops(window, was, given)
  proof ends(window, was, given, before)
}
