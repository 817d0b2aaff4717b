// Merges many runs in one sweep, in place. Merging them two at a time would take every item
// through memory at each level of the powersort rule's tree.
//
// A window is filled with pages, in the order of their first items. An item of the window that
// belongs before the next page's first is then ready. The ready items go through the whole tree of
// merges by their indexes, while they're in the cache. The others are held for the next window, and
// they can only be in each run's latest page.
//
// Items only ever change places, so none can be lost, whatever the comparison does.

import ./bounds { Bounds }
import ./lanes { Index, Indexes, Place }
import ./merge { Merger }
import ./moves { Mover }
import ./order { Order }
import ./pages { Layout, Queue, most_runs }
import ./pair { Pair }

// A number for each run, and one more so that they can be the bounds between runs.
type PerRun = [Place; most_runs + 1]

// Merges the runs `items[..middle]` and `items[middle..]`. If they're long and well mixed, a sweep
// does that in fewer passes than the merger would take.
pub fn merge_two<T: Copy, E>(
  mover: any Mover<T>,
  edit merger: Merger<T>,
  edit order: Order,
  edit items: [T],
  middle: Size,
  block: Size,
  before: fn(T, T) -> Bool fails E,
) fails E {
  require middle <= items.size

  var pair = Pair { start: 0, middle, end: items.size }
  if pair.shorter() >= block { pair = pair.overlap(items, before) }
  if pair.shorter() >= block and pair.is_well_mixed(items, before) {
    layout = Layout.of_two(pair.middle - pair.start, pair.end - pair.middle, block)
    pair.middle = pair.start + layout.size()
    merge_runs(edit order, edit items[pair.start..pair.middle], layout, before)
  }

  merger.merge(mover, edit items[pair.start..pair.end], pair.middle - pair.start, before)
}

pub fn merge_runs<T, E>(
  edit order: Order,
  edit items: [T],
  layout: Layout,
  before: fn(T, T) -> Bool fails E,
) fails E {
  require items.size == layout.size()

  var queue = Queue.new(items, layout, before), held: PerRun = [0; most_runs + 1], start = 0
  held[0] = layout.page_start(0)
  while start < items.size {
    // The runs hold at most half of a window, so there's always room for more pages.
    first = queue.fetched
    room = (layout.block - (layout.page_start(first) - start)) / layout.page_size
    for _ in 0..min(room, layout.pages() - first) { queue.fetch(edit items) }

    end = layout.page_start(queue.fetched)
    groups = group_by_run(edit order.spare, held, queue.pages[first..queue.fetched], layout)
    held = [0; most_runs + 1]
    if queue.next_start() is some(next) {
      next_run = layout.run_of(queue.pages[queue.fetched])
      for run in 0..layout.runs() {
        latest = order.spare[groups[run]..groups[run + 1]].last_items(layout.page_size)

        // Of items that tie, the one from the earlier run is first.
        held[run] = latest.size
          - if run <= next_run {
            latest.partition_point(index => not before(items[next], items[start + index]))
          } else {
            latest.partition_point(index => before(items[start + index], items[next]))
          }
      }
    }

    ready = list_ready_first(order.spare, edit order.indexes, groups, held, layout.runs())
    order.merge_pieces(items[start..end], Bounds.of(ready, layout.depth), before)
    order.apply(edit items[start..end])
    start += ready[layout.runs()]
  }
}

// Lists the indexes of a window run by run, and returns the bounds of those groups. The window has
// what each run holds, and then the fresh pages.
fn group_by_run(edit indexes: Indexes, held: PerRun, fresh: [Size], layout: Layout) -> PerRun {
  var sizes = copy held, bounds: PerRun = [0; most_runs + 1]
  for page in fresh { sizes[layout.run_of(page)] += layout.page_size }
  for run in 0..layout.runs() { bounds[run + 1] = bounds[run] + sizes[run] }

  var ends = copy bounds, next = 0
  for run in 0..layout.runs() {
    list_next(edit indexes, edit ends[run], edit next, held[run])
  }

  for page in fresh {
    list_next(edit indexes, edit ends[layout.run_of(page)], edit next, layout.page_size)
  }

  bounds
}

fn list_next(edit indexes: Indexes, edit end: Place, edit next: Int, count: Size) {
  for k, edit index in indexes[end..end + count] { index = Index(next + k) }
  (end, next) = (end + count, next + count)
}

// Copies the ready part of each group, and then the part that's held. Returns the ready ones'
// bounds.
fn list_ready_first(
  from: Indexes,
  edit to: Indexes,
  groups: PerRun,
  held: PerRun,
  runs: Size,
) -> PerRun {
  var bounds: PerRun = [0; most_runs + 1]
  for run in 0..runs {
    ready = from[groups[run]..groups[run + 1] - held[run]]
    bounds[run + 1] = bounds[run] + ready.size
    to[bounds[run]..bounds[run + 1]].copy_from(ready)
  }

  var end = Int(bounds[runs])
  for run in 0..runs {
    to[end..end + held[run]].copy_from(from[groups[run + 1] - held[run]..groups[run + 1]])
    end += held[run]
  }

  bounds
}
