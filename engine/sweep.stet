// Merges many runs in one sweep, in place. Merging them two at a time would take every item
// through memory at each level of the powersort rule's tree.
//
// A window is filled with pages, in the order of their first items. An item of the window that
// belongs before the next page's first is then ready. The ready items go through the whole tree of
// merges by their indexes, while they're in the cache. The others are held for the next window, and
// they can only be in each run's latest page.
//
// Items only ever change places, so none can be lost, whatever the comparison does.

part proofs/groups, proofs/sweep

import ./bounds as pieces { Bounds }
import ./keeping { Snapshot, differs_within, is_copy, is_same }
import ./lanes { Index, Indexes, Place, picked }
import ./merge { Merger }
import ./moves { Mover }
import ./numbers { first_are_below, names_each_once, starts_with_bounds }
import ./order as ordering { Order }
import ./pages { Layout, Queue, most_runs }
import ./pair as pairs { Pair }
import ./ranking { are_runs, is_order, is_run, simply_sorted, sorts_alike }

// A number for each run, and one more so that they can be the bounds between runs.
type PerRun = [Place; most_runs + 1]

// Merges the runs `items[..middle]` and `items[middle..]`. If they're long and well mixed, a sweep
// does that in fewer passes than the merger would take.
pub fn merge_two<T: Copy, E>(
  mover: any Mover<T>,
  edit merger: Merger<T>,
  edit order: Order,
  edit items: [T],
  middle: Size,
  block: Size,
  before: fn(T, T) -> Bool fails E,
) fails E {
  spec goal = simply_sorted(old items, before)
  spec has_runs = are_runs(old items, middle, before)
  require middle <= items.size, 4 <= block <= lanes.capacity
  claim is_permutation(items, old items)
  claim if succeeds and has_runs { identical(items, goal) }
  claim terminates

  whole = Pair { start: 0, middle, end: items.size }
  var pair = copy whole
  proof pairs.all_awaits(whole, items, before)
  if whole.shorter() >= block {
    pair = whole.overlap(items, before)
    proof pairs.narrowed(whole, pair, items, goal, before)
  }

  if pair.shorter() >= block and pair.is_well_mixed(items, before) {
    spec unswept = pair
    layout = Layout.of_two(pair.middle - pair.start, pair.end - pair.middle, block)
    pair.middle = pair.start + layout.size()
    prove if are_runs(items[pair.start..pair.middle], unswept.middle - pair.start, before) {
      layout.has_runs(items[pair.start..pair.middle], before)
    }

    merge_runs(edit order, edit items[pair.start..pair.middle], layout, before)
    proof pairs.partly_merged(unswept, pair, items, old items, goal, before)
  }

  prove if has_runs { pair.is_all_that_awaits(items, goal, before) }
  spec unmerged = items
  merger.merge(mover, edit items[pair.start..pair.end], pair.middle - pair.start, before)
  proof pairs.merged(pair, items, unmerged, goal, before)
}

// Makes one run of the layout's runs.
pub fn merge_runs<T, E>(
  edit order: Order,
  edit items: [T],
  layout: Layout,
  before: fn(T, T) -> Bool fails E,
) fails E {
  spec has_runs = layout.has_runs(old items, before)
  require items.size == layout.size()
  claim is_permutation(items, old items)
  claim if succeeds and has_runs { identical(items, simply_sorted(old items, before)) }
  claim terminates

  var queue = Queue.new(items, layout, before), held: PerRun = [0; most_runs + 1], start = 0
  held[0] = layout.page_start(0)
  spec (turns, original, snapshot) = (queue.pages, items, Snapshot { items })
  proof only_first_counts(held, layout.runs())
  proof sweep_starts(items, layout, turns, held, before)

  // It's the `break` that ends this, since each window but the last takes a fresh page. Keep the
  // count, which is how a release of a program that says `must terminate` sees that it ends.
  for windows in 0..layout.pages() + 1 {
    invariant queue.layout == layout and queue.pages == turns and queue.keeps(items, original)
    invariant is_permutation(items, original)
    invariant 0 <= start and start + total(held, layout.runs()) == layout.at(queue.fetched)
    invariant every run in 0..layout.runs() { held[run] <= layout.page_size }
    invariant if has_runs {
      is_sweeping(
        items[..layout.at(queue.fetched)],
        start,
        held,
        queue.fetched,
        (original, layout, turns),
        before,
      )
    }

    invariant start >= items.size or windows <= queue.fetched

    if start >= items.size { break }

    // The runs hold at most half of a window, so there's always room for more pages.
    proof total_is_at_most(held, layout.runs(), layout.page_size)
    first = queue.fetched
    count = pages_that_fit(layout, first, layout.page_start(first) - start)
    fetch(edit queue, edit items, count, proof_only(snapshot))
    prove layout.at(queue.fetched) - start <= lanes.capacity
    prove if has_runs {
      is_sweeping(
        items[..layout.at(first)],
        start,
        held,
        first,
        (original, queue.layout, queue.pages),
        before,
      )
    }

    start =
      advance(edit order, edit items, queue, first, start, edit held, proof_only(snapshot), before)
  }

  proof if has_runs {
    sweep_ends(items, held, queue.fetched, (original, layout, turns), before)
  }
}

fn fetch<T>(edit queue: Queue, edit items: [T], count: Size, snapshot: ProofOnly<Snapshot<T>>) {
  spec original = snapshot.items
  spec layout = old queue.layout
  spec first = old queue.fetched
  proved require count <= queue.pages.size - first,
    items.size == layout.size(),
    queue.keeps(items, original)
  claim queue.layout == layout and queue.pages == old queue.pages and queue.fetched == first + count
  claim is_permutation(items, old items) and queue.keeps(items, original)
  claim identical(items[..layout.at(first)], (old items)[..layout.at(first)])
  claim are_fetched(items, first, queue, original)
  claim terminates

  for done in 0..count {
    invariant queue.layout == layout
      and queue.pages == old queue.pages
      and queue.fetched == first + done
    invariant is_permutation(items, old items) and queue.keeps(items, original)
    invariant is_same(items, old items, 0, layout.at(first))
      and are_fetched(items, first, queue, original)

    spec (was, earlier) = (items, queue)
    queue.fetch(edit items, snapshot)
    proof one_more_is_fetched(items, was, first, queue, earlier, original)
  }
}

// Deals with the window that starts at `start`, whose fresh pages are those from `first` on.
// Returns where the next one starts.
fn advance<T, E>(
  edit order: Order,
  edit items: [T],
  queue: Queue,
  first: Size,
  start: Size,
  edit held: PerRun,
  snapshot: ProofOnly<Snapshot<T>>,
  before: fn(T, T) -> Bool fails E,
) -> Size fails E {
  spec original = snapshot.items
  spec runs = queue.layout.runs()
  spec last = queue.layout.at(queue.fetched)
  spec given = (original, queue.layout, queue.pages)
  spec is_sound = queue.layout.has_runs(original, before)
    and queue.layout.ranks(queue.pages, original, before)
    and is_sweeping((old items)[..queue.layout.at(first)], start, old held, first, given, before)
  proved require first <= queue.fetched,
    items.size == queue.layout.size(),
    last - start <= lanes.capacity
  proved require start + total(held, runs) == queue.layout.at(first)
  proved require queue.keeps(items, original), are_fetched(items, first, queue, original)
  claim is_permutation(items, old items)
  claim if succeeds {
    queue.keeps(items, original) and result + total(held, runs) == last
  }

  claim if succeeds {
    every run in 0..runs { held[run] <= queue.layout.page_size }
  }

  claim if succeeds and queue.fetched == queue.pages.size { result == last }
  claim if succeeds and is_sound {
    is_sweeping(items[..last], result, held, queue.fetched, given, before)
  }

  claim terminates

  layout = queue.layout
  end = layout.page_start(queue.fetched)
  groups = group_by_run(edit order.spare, held, queue.pages[first..queue.fetched], layout)
  spec starts = starts_of(layout, queue.pages, first, held)
  proof if is_sound {
    groups_are_stretches(order.spare, groups, items, start, held, first, queue, original, before)
  }

  held = [0; most_runs + 1]
  proof only_first_counts(held, runs)
  if queue.next_start() is some(next) {
    next_run = layout.run_of(queue.pages[queue.fetched])
    held = hold_back(items[start..end], order.spare, groups, items[next], next_run, layout, before)
    proof pages.next_is_kept(queue, items, original)
    proof if is_sound {
      ready_come_first(
        (items[start..end], order.spare, groups),
        starts,
        held,
        queue.fetched,
        given,
        before,
      )
    }
  } else {
    proof if is_sound { all_are_ready(starts, held, given, before) }
  }

  prove if is_sound {
    come_first(starts, starts_of(layout, queue.pages, queue.fetched, held), given, before)
  }

  ready = merge_ready(
    edit order,
    edit items[start..end],
    groups,
    held,
    layout,
    proof_only(Progress { original: snapshot, queue, first_fresh: first, was_held: old held }),
    before,
  )
  proof pages.still_keeps(queue, items, old items, original)
  proof if is_sound {
    sweep_goes_on(
      items,
      old items,
      (start, start + ready),
      (old held, held),
      (first, queue.fetched),
      given,
      before,
    )
  }

  start + ready
}

// How many pages from `first` on go in a window that holds `held` items already.
fn pages_that_fit(layout: Layout, first: Size, held: Size) -> Size {
  proved require first <= layout.pages(), held <= layout.runs() * layout.page_size
  claim min(layout.pages() - first, 1) <= result <= layout.pages() - first
  claim held + result * layout.page_size <= layout.block

  prove held + layout.page_size <= layout.block by { cases layout.depth }
  min((layout.block - held) / layout.page_size, layout.pages() - first)
}

// Counts the items of each run's group that have to follow `next`, which is from `next_run`.
fn hold_back<T, E>(
  window: [T],
  indexes: Indexes,
  groups: PerRun,
  next: T,
  next_run: Size,
  layout: Layout,
  before: fn(T, T) -> Bool fails E,
) -> PerRun fails E {
  proved require starts_with_bounds(groups, layout.runs()), groups[layout.runs()] == window.size
  proved require names_each_once(indexes, window.size)
  claim if succeeds {
    every run in 0..layout.runs() {
      result[run] <= min(layout.page_size, groups[run + 1] - groups[run])
    }
  }

  claim if succeeds {
    every run in 0..layout.runs() {
      is_held_back(result[run], run, (window, indexes, groups), next, next_run, layout, before)
    }
  }

  claim terminates

  var held: PerRun = [0; most_runs + 1]
  for run in 0..layout.runs() {
    invariant every done in 0..run {
      held[done] <= min(layout.page_size, groups[done + 1] - groups[done])
    }

    invariant every done in 0..run {
      is_held_back(held[done], done, (window, indexes, groups), next, next_run, layout, before)
    }

    latest = indexes[max(groups[run], groups[run + 1] - layout.page_size)..groups[run + 1]]

    // Of items that tie, the one from the earlier run is first.
    held[run] = latest.size
      - if run <= next_run {
        latest.partition_point(index => not before(next, window[index]))
      } else {
        latest.partition_point(index => before(window[index], next))
      }
  }

  held
}

// How far the sweep has got, which only its proof needs. `first_fresh` is the turn of the window's
// first fresh page, and `was_held` is what each run held as the window began.
data Progress<T> { original: Snapshot<T>, queue: Queue, first_fresh: Size, was_held: PerRun }

// Puts the ready items at the start of the window, in order, and counts them. The others follow,
// run by run.
fn merge_ready<T, E>(
  edit order: Order,
  edit window: [T],
  groups: PerRun,
  held: PerRun,
  layout: Layout,
  progress: ProofOnly<Progress<T>>,
  before: fn(T, T) -> Bool fails E,
) -> Size fails E {
  spec original = progress.original.items
  spec starts = starts_of(layout, progress.queue.pages, progress.first_fresh, progress.was_held)
  spec ends = starts_of(layout, progress.queue.pages, progress.queue.fetched, held)
  spec stretches = (original, starts, ends)
  spec runs = layout.runs()
  spec is_sound = show_stretches((old window, old order.spare, groups), original, starts, runs)
    and are_sorted(original, starts, ends, runs, before)
    and every run in 0..runs {
      ends[run] - starts[run] == groups[run + 1] - groups[run] - held[run]
    }

  proved require starts_with_bounds(groups, layout.runs()), groups[layout.runs()] == window.size
  proved require names_each_once(order.spare, window.size)
  proved require every run in 0..layout.runs() { held[run] <= groups[run + 1] - groups[run] }
  claim is_permutation(window, old window)
  claim if succeeds { result + total(held, layout.runs()) == window.size }
  claim if succeeds and is_sound {
    identical(window[..result], simply_sorted(gathered(original, starts, ends, runs), before))
      and hold_stretches(window, result, held, original, ends, runs)
  }

  claim terminates

  ready = list_ready_first(order.spare, edit order.indexes, groups, held, layout.runs())
  spec listed = order.indexes
  proof ready_first_has_all(listed, order.spare, ready, groups, held, layout.runs(), layout.runs())
  proof ordering.still_names_each_once(listed, order.spare, window.size)
  parts = Bounds.of(ready, layout.depth)
  proof if is_sound {
    ready_are_gathered(
      listed,
      ready,
      held,
      (window, order.spare, groups),
      stretches,
      runs,
      runs,
      before,
    )
    prove ranking.are_all_runs(
      picked(window, listed[..ready[runs]]),
      parts.list(layout.depth),
      before,
    )
  }

  spec grouped = order.spare
  order.merge_pieces(window, parts, before)
  proof ordering.more_are_reordered(order.indexes, listed, ready[layout.runs()], window.size)
  proof ordering.still_names_each_once(order.indexes, listed, window.size)
  spec merged = order.indexes
  order.apply(edit window)
  proof if is_sound {
    window_is_applied(
      window,
      merged,
      listed,
      ready,
      held,
      (old window, grouped, groups),
      stretches,
      runs,
    )
  }

  ready[layout.runs()]
}

// Lists the indexes of a window run by run, and returns the bounds of those groups. The window has
// what each run holds, and then the fresh pages.
fn group_by_run(edit indexes: Indexes, held: PerRun, fresh: [Size], layout: Layout) -> PerRun {
  spec runs = layout.runs()
  spec size = total(held, runs) + fresh.size * layout.page_size
  spec owners = owners_of(held, fresh, layout)
  proved require size <= lanes.capacity
  claim starts_with_bounds(result, runs) and result[runs] == size and names_each_once(indexes, size)
  claim are_grouped(indexes, result, result[1..], owners, size, runs)
  claim every r in 0..runs {
    result[r + 1] == result[r] + held[r] + share(fresh, fresh.size, layout, r)
  }

  claim terminates

  bounds = group_bounds(held, fresh, layout)
  var ends = copy bounds, next = 0
  for run in 0..layout.runs() {
    invariant next == total(held, run) and are_grouped(indexes, bounds, ends, owners, next, runs)
    invariant every r in 0..runs {
      ends[r] == bounds[r] + if r < run { held[r] } else { 0 }
    }

    spec (was, earlier, first) = (indexes, ends, next)
    proof held_are_owned(held, fresh, layout, run)
    list_next(edit indexes, edit ends[run], edit next, held[run])
    proof more_are_grouped(indexes, was, bounds, earlier, owners, first, runs, run, held[run])
  }

  for k, page in fresh {
    invariant next == total(held, runs) + k * layout.page_size
    invariant are_grouped(indexes, bounds, ends, owners, next, runs)
    invariant every r in 0..runs { ends[r] == bounds[r] + held[r] + share(fresh, k, layout, r) }

    run = layout.run_of(page)
    spec (was, earlier, first) = (indexes, ends, next)
    proof fresh_are_owned(held, fresh, layout, k)
    proof shares_grow(fresh, k + 1, fresh.size, layout, run)
    list_next(edit indexes, edit ends[run], edit next, layout.page_size)
    proof more_are_grouped(
      indexes, was, bounds, earlier, owners, first, runs, run, layout.page_size,
    )
  }

  proof groups_name_each_once(indexes, bounds, ends, owners, runs)
  bounds
}

fn group_bounds(held: PerRun, fresh: [Size], layout: Layout) -> PerRun {
  spec runs = layout.runs()
  spec size = total(held, runs) + fresh.size * layout.page_size
  proved require size <= lanes.capacity
  claim starts_with_bounds(result, runs) and result[runs] == size
  claim every r in 0..runs {
    result[r + 1] == result[r] + held[r] + share(fresh, fresh.size, layout, r)
  }

  var sizes = copy held, bounds: PerRun = [0; most_runs + 1]
  for k, page in fresh {
    invariant total(sizes, runs) == total(held, runs) + k * layout.page_size
    invariant every r in 0..runs { sizes[r] == held[r] + share(fresh, k, layout, r) }

    run = layout.run_of(page)
    spec was = sizes
    proof totals_grow(sizes, run + 1, runs)
    prove (k + 1) * layout.page_size <= fresh.size * layout.page_size
    sizes[run] += layout.page_size
    proof one_is_added_to(sizes, was, run, runs)
  }

  for run in 0..layout.runs() {
    invariant every r in 0..run + 1 { bounds[r] == total(sizes, r) }

    proof totals_grow(sizes, run + 1, runs)
    bounds[run + 1] = bounds[run] + sizes[run]
  }

  prove every last in 0..runs + 1 {
    every r in 0..last { bounds[r] <= bounds[last] }
  } by {
    totals_grow(sizes, r, last)
  }

  bounds
}

fn list_next(edit indexes: Indexes, edit end: Place, edit next: Int, count: Size) {
  proved require end + count <= lanes.capacity, 0 <= next <= lanes.capacity - count
  claim end == old end + count and next == old next + count
  claim is_same(indexes, old indexes, 0, old end)
    and is_same(indexes, old indexes, end, lanes.capacity)
  claim every at in old end..end { indexes[at] == old next + at - old end }

  for k, edit index in indexes[end..end + count] { index = Index(next + k) }
  (end, next) = (end + count, next + count)
}

// Copies the ready part of each group, and then the part that's held. Returns the ready ones'
// bounds.
fn list_ready_first(
  from: Indexes,
  edit to: Indexes,
  groups: PerRun,
  held: PerRun,
  runs: Size,
) -> PerRun {
  proved require runs <= most_runs, starts_with_bounds(groups, runs)
  proved require every run in 0..runs { held[run] <= groups[run + 1] - groups[run] }
  claim starts_with_bounds(result, runs) and is_ready_first(to, from, result, groups, held, runs)

  var bounds: PerRun = [0; most_runs + 1]
  for run in 0..runs {
    invariant starts_with_bounds(bounds, run) and are_ready(to, from, bounds, groups, held, run)

    ready = from[groups[run]..groups[run + 1] - held[run]]
    bounds[run + 1] = bounds[run] + ready.size
    to[bounds[run]..bounds[run + 1]].copy_from(ready)
  }

  var end = Int(bounds[runs])
  for run in 0..runs {
    invariant end == bounds[runs] + total(held, run)
      and are_ready(to, from, bounds, groups, held, runs)
    invariant every r in 0..run { total(held, r + 1) <= total(held, run) }
    invariant are_held(to, from, bounds[runs], groups, held, run)

    proof totals_grow(held, run + 1, runs)
    to[end..end + held[run]].copy_from(from[groups[run + 1] - held[run]..groups[run + 1]])
    end += held[run]
  }

  bounds
}
