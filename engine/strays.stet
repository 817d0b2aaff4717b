// Extends a run by insertion, over a stretch that's in order apart from strays.
//
// Merging the many short runs between the strays would move every item a dozen times. So the run
// grows by a block at a time, while that block is in the cache. Its strays are lifted out, sorted
// and inserted, and each other item moves once. Strays that belong before the block end up at the
// head of the run, and are lifted again with the next block's, until they reach their places.

import ./gallop
import ./lanes { Index }
import ./merge { Merger }
import ./moves { Mover }
import ./order { Order }
import ./spans { Span, Spans }
import ./tuning { Tuning }

// Extends the run of `found` items at the end of `items` as far as it can, and returns its size.
pub fn extend<T: Copy, E>(
  mover: any Mover<T>,
  edit merger: Merger<T>,
  edit order: Order,
  edit spans: Spans,
  edit items: [T],
  found: Size,
  tuning: Tuning,
  before: fn(T, T) -> Bool fails E,
) -> Size fails E {
  require found <= items.size
  claim if succeeds { found <= result <= items.size }

  // An item that belongs far into the run is better left to a merge.
  var start = items.size - found
  far = start + tuning.most_passed
  if start > 0 and far < items.size and before(items[far], items[start - 1]) { return found }

  while start > 0 {
    first = max(start - tuning.stray_block, 0)
    scan = spans.scan(items[first..start], tuning, before)
    if scan.gave_up and items.size - (first + scan.start) < tuning.min_run { break }

    // The head of the run is the items that have to come before the block's greatest.
    room = min(merger.capacity, tuning.stray_block) - scan.strays
    if room < 0 { break }
    greatest = first + spans.list()[0].end - 1
    head = gallop.from_start(items[start..].first_items(room + 1), item => {
      before(item, items[greatest])
    })

    if head > room { break }

    lifted = scan.strays + head
    if lifted > 0 {
      edit window = items[first..start + head]
      spans.list_strays(start - first, edit order.indexes)
      order.sort(window, scan.strays, tuning.piece, before)
      for k in 0..head { order.indexes[scan.strays + k] = Index(start - first + k) }
      order.merge_pieces(window, 1, piece => [0, scan.strays, lifted][piece], before)

      merger.make_room(window[..lifted])
      edit aside = merger.scratch[..lifted]
      for k, edit slot in aside { mover.move(edit slot, edit window[order.indexes[k]]) }
      insert(mover, edit window, spans.list(), edit aside, tuning, before)
    }

    start = first + scan.start
    if scan.gave_up { break }
  }

  items.size - start
}

// Merges the spans with the items in `aside`, which have left holes between and after them.
fn insert<T, E>(
  mover: any Mover<T>,
  edit window: [T],
  spans: [Span],
  edit aside: [T],
  tuning: Tuning,
  before: fn(T, T) -> Bool fails E,
) fails E {
  // What's left is `aside[..left]` and the spans' items before `end`, and the gap is
  // `window[end..out]`. A stray never belongs after its own hole, but a comparison that contradicts
  // itself may say so. That's why it's the gap that ends each loop.
  var left = aside.size, end = window.size, out = window.size
  {
    for span in spans {
      start = Int(span.start)
      end = span.end

      // A short span takes less time item by item than a search of it would.
      if end - start <= tuning.short_span {
        while start < end < out {
          if before(aside[left - 1], window[end - 1]) {
            mover.move_within(edit window, out - 1, end - 1)
            end -= 1
          } else {
            mover.move(edit window[out - 1], edit aside[left - 1])
            left -= 1
          }

          out -= 1
        }
      } else {
        while end < out and not before(aside[left - 1], window[start]) {
          staying =
            window[start + 1..end].partition_point(item => not before(aside[left - 1], item))
          passed = end - (start + 1 + staying)
          mover.slide_up(edit window[end - passed..out], passed)
          (end, out, left) = (end - passed, out - passed - 1, left - 1)
          mover.move(edit window[out], edit aside[left])
        }

        if end < out { mover.slide_up(edit window[start..out], end - start) }
      }

      (end, out) = (start, out - (end - start))
    }
  } catch failure {
    // There's a hole for each item that's left aside, whatever the comparison said.
    for span in spans {
      if span.start >= end { continue }
      holes = out - min(Int(span.end), end)
      mover.move_all(edit window[out - holes..out], edit aside[left - holes..left])
      (left, out) = (left - holes, span.start)
    }

    mover.move_all(edit window[out - left..out], edit aside[..left])
    fail failure
  }

  mover.move_all(edit window[out - left..out], edit aside[..left])
}
