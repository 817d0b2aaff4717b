// Why a sweep sorts.
//
// What's left of each run is always a stretch of the slice as it first was, from the first item
// that's held to the run's end. The lemmas are `given` that original, its layout and the pages in
// the order that they're fetched. A `view` is a window, its indexes run by run, and their bounds.

part of sweep

// Says that each of the first `count` runs has a stretch from its start to its end.
spec fn are_stretches(size: Int, starts: [Int], ends: [Int], count: Int) -> Bool {
  0 <= count <= min(starts.size, ends.size)
    and every run in 0..count { 0 <= starts[run] <= ends[run] <= size }
}

spec fn are_sorted<T>(
  items: [T],
  starts: [Int],
  ends: [Int],
  count: Int,
  before: fn(T, T) -> Bool,
) -> Bool {
  is_order(before)
    and are_stretches(items.size, starts, ends, count)
    and every run in 0..count { is_run(items, starts[run], ends[run], before) }
}

// The first `count` stretches, one after another.
spec fn gathered<T>(items: [T], starts: [Int], ends: [Int], count: Int) -> List<T> {
  opaque

  if not (1 <= count <= min(starts.size, ends.size)) { return [] }
  (start, end) = (starts[count - 1], ends[count - 1])
  gathered(items, starts, ends, count - 1)
    + if 0 <= start <= end <= items.size { items[start..end] } else { [] }
}

// A run's first page that isn't among the first `fetched`.
spec fn next_page(layout: Layout, turns: [Size], fetched: Int, run: Int) -> Int {
  require 0 <= run < layout.runs()

  if not (1 <= fetched <= turns.size) { return layout.first_pages[run] }
  next_page(layout, turns, fetched - 1, run) + Int(layout.run_at(turns[fetched - 1]) == run)
}

// Where what's left of each run starts.
spec fn starts_of(layout: Layout, turns: [Size], fetched: Int, held: PerRun) -> List<Int> {
  opaque

  claim result.size == layout.runs() and every run in 0..layout.runs() {
    result[run] == layout.at(next_page(layout, turns, fetched, run)) - held[run]
  }

  range_list(0, layout.runs())
    .map(run => layout.at(next_page(layout, turns, fetched, run)) - held[run])
}

spec fn ends_of(layout: Layout) -> List<Int> {
  opaque

  claim result.size == layout.runs()
    and every run in 0..layout.runs() { result[run] == layout.run_start(run + 1) }

  range_list(0, layout.runs()).map(run => layout.at(layout.first_pages[run + 1]))
}

// Says that from `start` on, `items` has the start of each stretch, as much of it as is held.
spec fn hold_stretches<T>(
  items: [T],
  start: Int,
  held: PerRun,
  original: [T],
  starts: [Int],
  runs: Int,
) -> Bool {
  runs <= min(starts.size, most_runs) and every run in 0..runs {
    at = start + total(held, run)
    is_copy(items, at, at + held[run], original, starts[run])
  }
}

// Says that each group stands for the start of its run's stretch.
spec fn show_stretches<T>(
  view: ([T], Indexes, PerRun),
  original: [T],
  starts: [Int],
  runs: Int,
) -> Bool {
  (window, indexes, groups) = view
  runs <= min(starts.size, most_runs) and every run in 0..runs {
    every at in groups[run]..groups[run + 1] {
      source = starts[run] + at - groups[run]
      indexes[at] < window.size
        and 0 <= source < original.size
        and identical(window[indexes[at]], original[source])
    }
  }
}

spec fn are_in_runs(starts: [Int], layout: Layout) -> Bool {
  starts.size == layout.runs() and every run in 0..layout.runs() {
    layout.run_start(run) <= starts[run] <= layout.run_start(run + 1)
  }
}

// Says that `front` has the first `start` items of the result and then those that are held, and
// that sorting what's left of the runs gives the rest.
spec fn is_sweeping<T>(
  front: [T],
  start: Int,
  held: PerRun,
  fetched: Int,
  given: ([T], Layout, [Size]),
  before: fn(T, T) -> Bool,
) -> Bool {
  opaque

  (original, layout, turns) = given
  starts = starts_of(layout, turns, fetched, held)
  rest = gathered(original, starts, ends_of(layout), layout.runs())
  0 <= start <= front.size
    and are_in_runs(starts, layout)
    and hold_stretches(front, start, held, original, starts, layout.runs())
    and identical(simply_sorted(original, before), front[..start] + simply_sorted(rest, before))
}

proof fn sweep_starts<T>(
  items: [T],
  layout: Layout,
  turns: [Size],
  held: PerRun,
  before: fn(T, T) -> Bool,
) {
  require items.size == layout.size(),
    held[0] == layout.odd,
    every run in 1..layout.runs() { held[run] == 0 }
  claim is_sweeping(items[..layout.at(0)], 0, held, 0, (items, layout, turns), before)

  (starts, ends) = (starts_of(layout, turns, 0, held), ends_of(layout))
  prove every run in 0..layout.runs() {
    starts[run] == layout.run_start(run) and starts[run] <= ends[run] <= items.size
  } by {
    pages.pages_are_apart(layout, layout.first_pages[run], layout.first_pages[run + 1])
    pages.pages_are_apart(layout, layout.first_pages[run + 1], layout.pages())
  }

  prove every count in 0..layout.runs() + 1 {
    identical(gathered(items, starts, ends, count), items[..layout.run_start(count)])
  } by {
    unfold gathered(items, starts, ends, count)
  }

  prove every run in 1..layout.runs() { total(held, run) == layout.odd } by {
    only_first_counts(held, run)
  }

  prove identical(gathered(items, starts, ends, layout.runs()), items)
  unfold is_sweeping(items[..layout.at(0)], 0, held, 0, (items, layout, turns), before)
}

proof fn sweep_ends<T>(
  items: [T],
  held: PerRun,
  fetched: Int,
  given: ([T], Layout, [Size]),
  before: fn(T, T) -> Bool,
) {
  require given.0.size == items.size, is_sweeping(items, items.size, held, fetched, given, before)
  claim identical(items, simply_sorted(given.0, before))

  unfold is_sweeping(items, items.size, held, fetched, given, before)
}

// Says that the pages from turn `first` on lie one after another, as they were in `original`.
spec fn are_fetched<T>(items: [T], first: Int, queue: Queue, original: [T]) -> Bool {
  opaque

  claim if first == queue.fetched { result }

  0 <= first and every turn in first..queue.fetched {
    queue.layout.has_page(items, turn, original, queue.pages[turn])
  }
}

proof fn one_more_is_fetched<T>(
  now: [T],
  was: [T],
  first: Int,
  queue: Queue,
  earlier: Queue,
  original: [T],
) {
  spec layout = queue.layout
  spec last = earlier.fetched

  require earlier.layout == layout,
    earlier.pages == queue.pages,
    queue.fetched == last + 1,
    0 <= first <= last
  require are_fetched(was, first, earlier, original), is_same(now, was, 0, layout.at(last))
  require layout.has_page(now, last, original, queue.pages[last])

  claim are_fetched(now, first, queue, original) and layout.at(first) <= layout.at(last)

  unfold are_fetched(was, first, earlier, original)
  prove every turn in first..last { layout.has_page(now, turn, original, queue.pages[turn]) } by {
    pages.pages_are_apart(layout, turn, last)
  }

  unfold are_fetched(now, first, queue, original)
}

// Says that the first `fetched` turns have gone to the first pages of each run.
spec fn are_first_pages(layout: Layout, turns: [Size], fetched: Int) -> Bool {
  (every run in 0..layout.runs() {
    layout.first_pages[run] <= next_page(layout, turns, fetched, run) <= layout.first_pages[run + 1]
  })
    and every turn in 0..turns.size {
      (turn < fetched)
        == (turns[turn] < next_page(layout, turns, fetched, layout.run_at(turns[turn])))
    }
}

// The turn of one of a run's pages.
spec fn turn_of(layout: Layout, turns: [Size], page: Int, run: Int) -> Int {
  opaque

  require turns.size == layout.pages(), names_each_once(turns, turns.size), 0 <= run < layout.runs()
  require layout.first_pages[run] <= page < layout.first_pages[run + 1]
  claim 0 <= result < turns.size and turns[result] == page and layout.run_at(page) == run by {
    pigeonhole_in_range(turns, number => Int(number), 0, turns.size)
  }

  turns.find_where(number => number == page) else 0
}

proof fn runs_are_fetched_in_order<T>(
  fetched: Int,
  given: ([T], Layout, [Size]),
  before: fn(T, T) -> Bool,
) {
  spec layout = given.1
  spec turns = given.2

  require layout.has_runs(given.0, before),
    layout.ranks(turns, given.0, before),
    0 <= fetched <= turns.size

  claim are_first_pages(layout, turns, fetched)
  claim if fetched > 0 {
    turns[fetched - 1] == next_page(layout, turns, fetched - 1, layout.run_at(turns[fetched - 1]))
  }

  if fetched == 0 { return }
  runs_are_fetched_in_order(fetched - 1, given, before)
  page = turns[fetched - 1]
  run = layout.run_at(page)
  expected = next_page(layout, turns, fetched - 1, run)
  prove expected <= page < layout.first_pages[run + 1]
  if expected < page {
    prove turn_of(layout, turns, expected, run) > fetched - 1
    prove layout.precedes(page, turns[turn_of(layout, turns, expected, run)], given.0, before)
    pages.firsts_are_in_order(layout, run, expected, page, given.0, before)
  }

  prove page == expected
}

// Says that each item of the window is the one that its owner names.
spec fn are_owned<T>(window: [T], owners: [(Int, Int)], original: [T], starts: [Int]) -> Bool {
  owners.size <= window.size and every at in 0..owners.size {
    (run, place) = owners[at]
    0 <= run < starts.size
      and 0 <= starts[run] + place < original.size
      and identical(window[at], original[starts[run] + place])
  }
}

proof fn held_are_there<T>(window: [T], held: PerRun, original: [T], starts: [Int], count: Int) {
  require 0 <= count, hold_stretches(window, 0, held, original, starts, count)
  claim are_owned(window, holders(held, count), original, starts)

  if count > 0 {
    held_are_there(window, held, original, starts, count - 1)
    prove is_copy(window, total(held, count - 1), total(held, count), original, starts[count - 1])
  }
}

proof fn fresh_are_there<T>(
  items: [T],
  start: Int,
  held: PerRun,
  first: Int,
  count: Int,
  queue: Queue,
  original: [T],
  before: fn(T, T) -> Bool,
) {
  spec layout = queue.layout
  spec fresh = queue.pages[first..queue.fetched]
  spec starts = starts_of(layout, queue.pages, first, held)
  spec owners = holders(held, layout.runs()) + fresh_owners(held, fresh, count, layout)

  require 0 <= first, 0 <= count <= queue.fetched - first, 0 <= start <= items.size
  require layout.has_runs(original, before), layout.ranks(queue.pages, original, before)
  require start + total(held, layout.runs()) == layout.at(first),
    are_fetched(items, first, queue, original)
  require are_owned(items[start..], holders(held, layout.runs()), original, starts)

  claim are_owned(items[start..], owners, original, starts)
  claim every run in 0..layout.runs() {
    layout.at(next_page(layout, queue.pages, first + count, run))
      == starts[run] + held[run] + share(fresh, count, layout, run)
  }

  if count == 0 { return }
  fresh_are_there(items, start, held, first, count - 1, queue, original, before)
  runs_are_fetched_in_order(first + count, (original, layout, queue.pages), before)
  turn = first + count - 1
  page = queue.pages[turn]
  run = layout.run_at(page)
  prove fresh[count - 1] == page
    and layout.at(page) == starts[run] + held[run] + share(fresh, count - 1, layout, run)
  prove layout.has_page(items, turn, original, page) by {
    unfold are_fetched(items, first, queue, original)
  }

  earlier = holders(held, layout.runs()) + fresh_owners(held, fresh, count - 1, layout)
  prove start + earlier.size == layout.at(turn) and owners.size == earlier.size + layout.page_size
  prove every at in 0..earlier.size { owners[at] == earlier[at] }
  prove every at in earlier.size..owners.size {
    owners[at] == (run, layout.at(page) - starts[run] + at - earlier.size)
  }
}

// Says that each group runs from its stretch's start to its run's next page.
spec fn reach_next_pages(
  groups: PerRun,
  starts: [Int],
  layout: Layout,
  turns: [Size],
  fetched: Int,
) -> Bool {
  are_in_runs(starts, layout) and every run in 0..layout.runs() {
    starts[run] + groups[run + 1] - groups[run] == layout.at(next_page(layout, turns, fetched, run))
  }
}

proof fn groups_are_stretches<T>(
  indexes: Indexes,
  groups: PerRun,
  items: [T],
  start: Int,
  held: PerRun,
  first: Int,
  queue: Queue,
  original: [T],
  before: fn(T, T) -> Bool,
) {
  spec layout = queue.layout
  spec runs = layout.runs()
  spec end = layout.at(queue.fetched)
  spec fresh = queue.pages[first..queue.fetched]
  spec starts = starts_of(layout, queue.pages, first, held)
  spec given = (original, layout, queue.pages)

  require 0 <= first <= queue.fetched, 0 <= start <= layout.at(first) <= end <= items.size
  require layout.has_runs(original, before), layout.ranks(queue.pages, original, before)
  require is_sweeping(items[..layout.at(first)], start, held, first, given, before)
  require start + total(held, runs) == layout.at(first), are_fetched(items, first, queue, original)
  require are_grouped(
    indexes,
    groups,
    groups[1..],
    owners_of(held, fresh, layout),
    end - start,
    runs,
  )
  require every r in 0..runs {
    groups[r + 1] == groups[r] + held[r] + share(fresh, fresh.size, layout, r)
  }

  claim show_stretches((items[start..end], indexes, groups), original, starts, runs)
  claim reach_next_pages(groups, starts, layout, queue.pages, queue.fetched)

  unfold is_sweeping(items[..layout.at(first)], start, held, first, given, before)
  prove hold_stretches(items[start..], 0, held, original, starts, runs)
  held_are_there(items[start..], held, original, starts, runs)
  fresh_are_there(items, start, held, first, fresh.size, queue, original, before)
  prove are_owned(items[start..], owners_of(held, fresh, layout), original, starts) by {
    unfold owners_of(held, fresh, layout)
  }
}

// Says that an item of this run belongs before `next`, which is from `next_run`.
spec fn is_ready<T>(item: T, run: Int, next: T, next_run: Int, before: fn(T, T) -> Bool) -> Bool {
  if run <= next_run { not before(next, item) } else { before(item, next) }
}

// Says that a group's last `count` items aren't ready, judging by the items on each side of that.
spec fn is_held_back<T>(
  count: Int,
  run: Int,
  view: ([T], Indexes, PerRun),
  next: T,
  next_run: Int,
  layout: Layout,
  before: fn(T, T) -> Bool,
) -> Bool {
  require 0 <= run < layout.runs()

  (window, indexes, groups) = view
  (most, at) = (min(layout.page_size, groups[run + 1] - groups[run]), groups[run + 1] - count)
  0 <= count <= most
    and (count == 0
      or (indexes[at] < window.size
        and not is_ready(window[indexes[at]], run, next, next_run, before)))
    and (count == most
      or (indexes[at - 1] < window.size
        and is_ready(window[indexes[at - 1]], run, next, next_run, before)))
}

// Says that `next` belongs at `middle` of a run's stretch.
spec fn splits_at<T>(
  items: [T],
  start: Int,
  middle: Int,
  end: Int,
  run: Int,
  next: T,
  next_run: Int,
  before: fn(T, T) -> Bool,
) -> Bool {
  start <= middle <= end
    and is_run(items, start, end, before)
    and (middle == start or is_ready(items[middle - 1], run, next, next_run, before))
    and (middle == end
      or if run < next_run { before(next, items[middle]) } else { not before(items[middle], next) })
}

proof fn run_splits<T>(
  view: ([T], Indexes, PerRun),
  starts: [Int],
  held: PerRun,
  fetched: Int,
  run: Int,
  given: ([T], Layout, [Size]),
  before: fn(T, T) -> Bool,
) {
  spec original = given.0
  spec layout = given.1
  spec turns = given.2
  spec next = original[layout.at(turns[fetched])]
  spec next_run = layout.run_at(turns[fetched])
  spec middle = starts_of(layout, turns, fetched, held)[run]

  require 0 <= fetched < turns.size,
    0 <= run < layout.runs(),
    layout.at(turns[fetched]) < original.size
  require layout.has_runs(original, before), layout.ranks(turns, original, before)
  require show_stretches(view, original, starts, layout.runs()),
    reach_next_pages(view.2, starts, layout, turns, fetched)
  require is_held_back(held[run], run, view, next, next_run, layout, before)

  claim splits_at(
    original,
    starts[run],
    middle,
    layout.run_start(run + 1),
    run,
    next,
    next_run,
    before,
  )

  runs_are_fetched_in_order(fetched, given, before)
  (page, groups) = (next_page(layout, turns, fetched, run), view.2)
  pages.pages_are_apart(layout, page, layout.first_pages[run + 1])
  prove is_run(original, layout.run_start(run), layout.run_start(run + 1), before)
  at = groups[run + 1] - held[run]
  if held[run] > 0 {
    prove identical(view.0[view.1[at]], original[middle])
    ranking.compare_three(next, original[middle], next, before)
  } else if page < layout.first_pages[run + 1] {
    turn = turn_of(layout, turns, page, run)
    prove turn == fetched or layout.precedes(turns[fetched], turns[turn], original, before)
    prove if run < next_run { page < turns[fetched] }
    ranking.compare_three(next, next, next, before)
  }

  if middle == starts[run] { return }
  if held[run] < layout.page_size {
    prove identical(view.0[view.1[at - 1]], original[middle - 1])
    return
  }

  // A whole page can't be held if there's more in its group, since it was fetched before `next`.
  prove page > layout.first_pages[run] and middle == layout.at(page - 1)
  prove layout.precedes(
    turns[turn_of(layout, turns, page - 1, run)],
    turns[fetched],
    original,
    before,
  )
  prove if run > next_run { page - 1 > turns[fetched] }
}

proof fn stretches_split<T>(
  items: [T],
  starts: [Int],
  middles: [Int],
  ends: [Int],
  count: Int,
  next: T,
  next_run: Int,
  before: fn(T, T) -> Bool,
) {
  spec ready = gathered(items, starts, middles, count)
  spec later = gathered(items, middles, ends, count)

  require is_order(before), 0 <= count <= min(starts.size, min(middles.size, ends.size))
  require every run in 0..count {
    splits_at(items, starts[run], middles[run], ends[run], run, next, next_run, before)
  }

  claim sorts_alike(gathered(items, starts, ends, count), ready + later, before)
  claim every k in 0..ready.size { not before(next, ready[k]) }
  claim every k in 0..later.size {
    not before(later[k], next) and (count > next_run or before(next, later[k]))
  }

  unfold gathered(items, starts, middles, count)
  unfold gathered(items, middles, ends, count)
  unfold gathered(items, starts, ends, count)
  if count == 0 { return }

  run = count - 1
  stretches_split(items, starts, middles, ends, run, next, next_run, before)
  prove splits_at(items, starts[run], middles[run], ends[run], run, next, next_run, before)
  (front, back) = (items[starts[run]..middles[run]], items[middles[run]..ends[run]])
  (fronts, backs) = (gathered(items, starts, middles, run), gathered(items, middles, ends, run))
  prove every k in 0..front.size {
    not before(next, front[k]) and (run <= next_run or before(front[k], next))
  } by {
    last = items[middles[run] - 1]
    ranking.compare_three(next, last, front[k], before)
    ranking.compare_three(last, front[k], next, before)
  }

  prove every k in 0..back.size {
    not before(back[k], next) and (run >= next_run or before(next, back[k]))
  } by {
    ranking.compare_three(back[k], back[0], next, before)
    ranking.compare_three(next, back[k], back[0], before)
  }

  prove every i in 0..front.size {
    every j in 0..backs.size { before(front[i], backs[j]) }
  } by {
    ranking.compare_three(next, front[i], backs[j], before)
    ranking.compare_three(front[i], backs[j], next, before)
  }

  ranking.parts_sort_alike(
    gathered(items, starts, ends, run),
    front + back,
    fronts + backs,
    front + back,
    before,
  )
  ranking.passing_sorts_alike(fronts, front, backs, back, before)
  prove identical(items[starts[run]..ends[run]], front + back)
  prove identical(fronts + backs + (front + back), fronts + backs + front + back)
  prove identical(ready + later, fronts + front + backs + back)
}

// Says that the stretches from `starts` to `middles` are runs, and are the next items of the
// result.
spec fn come_first<T>(
  starts: [Int],
  middles: [Int],
  given: ([T], Layout, [Size]),
  before: fn(T, T) -> Bool,
) -> Bool {
  (original, layout, _) = given
  (ends, runs) = (ends_of(layout), layout.runs())
  are_sorted(original, starts, middles, runs, before)
    and are_in_runs(middles, layout)
    and identical(
      simply_sorted(gathered(original, starts, ends, runs), before),
      simply_sorted(gathered(original, starts, middles, runs), before)
        + simply_sorted(gathered(original, middles, ends, runs), before),
    )
}

proof fn ready_come_first<T>(
  view: ([T], Indexes, PerRun),
  starts: [Int],
  held: PerRun,
  fetched: Int,
  given: ([T], Layout, [Size]),
  before: fn(T, T) -> Bool,
) {
  spec original = given.0
  spec layout = given.1
  spec turns = given.2
  spec next = original[layout.at(turns[fetched])]
  spec next_run = layout.run_at(turns[fetched])
  spec middles = starts_of(layout, turns, fetched, held)

  require 0 <= fetched < turns.size, layout.at(turns[fetched]) < original.size
  require layout.has_runs(original, before), layout.ranks(turns, original, before)
  require show_stretches(view, original, starts, layout.runs()),
    reach_next_pages(view.2, starts, layout, turns, fetched)
  require every run in 0..layout.runs() {
    is_held_back(held[run], run, view, next, next_run, layout, before)
  }

  claim come_first(starts, middles, given, before)

  (ends, runs) = (ends_of(layout), layout.runs())
  prove every run in 0..runs {
    splits_at(original, starts[run], middles[run], ends[run], run, next, next_run, before)
  } by {
    run_splits(view, starts, held, fetched, run, given, before)
  }

  stretches_split(original, starts, middles, ends, runs, next, next_run, before)
  (ready, later) =
    (gathered(original, starts, middles, runs), gathered(original, middles, ends, runs))
  prove every i in 0..ready.size {
    every j in 0..later.size { not before(later[j], ready[i]) }
  } by {
    ranking.compare_three(later[j], next, ready[i], before)
  }

  ranking.sorted_apart(ready, later, before)
}

proof fn all_are_ready<T>(
  starts: [Int],
  held: PerRun,
  given: ([T], Layout, [Size]),
  before: fn(T, T) -> Bool,
) {
  spec original = given.0
  spec layout = given.1
  spec turns = given.2
  spec middles = starts_of(layout, turns, turns.size, held)

  require layout.has_runs(original, before),
    layout.ranks(turns, original, before),
    are_in_runs(starts, layout)
  require every run in 0..layout.runs() { held[run] == 0 }

  claim come_first(starts, middles, given, before)

  runs_are_fetched_in_order(turns.size, given, before)
  prove every run in 0..layout.runs() {
    next_page(layout, turns, turns.size, run) == layout.first_pages[run + 1]
  } by {
    page = next_page(layout, turns, turns.size, run)
    if page < layout.first_pages[run + 1] { prove turn_of(layout, turns, page, run) < turns.size }
  }

  prove middles == ends_of(layout)
  prove every count in 0..layout.runs() + 1 {
    gathered(original, middles, middles, count).size == 0
  } by {
    unfold gathered(original, middles, middles, count)
  }
}

proof fn ready_are_gathered<T>(
  listed: Indexes,
  bounds: PerRun,
  held: PerRun,
  view: ([T], Indexes, PerRun),
  stretches: ([T], [Int], [Int]),
  runs: Int,
  count: Int,
  before: fn(T, T) -> Bool,
) {
  spec original = stretches.0
  spec starts = stretches.1
  spec ends = stretches.2
  spec ready = gathered(original, starts, ends, count)

  require 0 <= count <= runs,
    are_ready(listed, view.1, bounds, view.2, held, runs),
    starts_with_bounds(bounds, runs)
  require show_stretches(view, original, starts, runs),
    are_sorted(original, starts, ends, runs, before)
  require every run in 0..runs {
    ends[run] - starts[run] == view.2[run + 1] - view.2[run] - held[run]
  }

  claim ready.size == bounds[count] and lanes.stand_for(listed, view.0, ready, 0, ready.size)
  claim identical(picked(view.0, listed[..bounds[count]]), ready)
  claim every run in 0..count { is_run(ready, bounds[run], bounds[run + 1], before) }

  unfold gathered(original, starts, ends, count)
  if count > 0 {
    run = count - 1
    ready_are_gathered(listed, bounds, held, view, stretches, runs, run, before)
    prove ready.size == bounds[count]
      and is_copy(ready, bounds[run], bounds[count], original, starts[run])
    prove is_same(ready, gathered(original, starts, ends, run), 0, bounds[run])
    prove every at in bounds[run]..bounds[count] {
      listed[at] == view.1[view.2[run] + at - bounds[run]]
    }

    prove lanes.stand_for(listed, view.0, ready, bounds[run], bounds[count])
    prove is_run(ready, bounds[run], bounds[count], before)
  }

  prove first_are_below(listed[..bounds[count]], bounds[count], view.0.size)
}

proof fn window_is_applied<T>(
  window: [T],
  merged: Indexes,
  listed: Indexes,
  bounds: PerRun,
  held: PerRun,
  view: ([T], Indexes, PerRun),
  stretches: ([T], [Int], [Int]),
  runs: Int,
) {
  spec ready = bounds[runs]

  require 0 <= runs <= min(most_runs, stretches.2.size),
    are_held(listed, view.1, ready, view.2, held, runs)
  require ready + total(held, runs) == window.size,
    first_are_below(merged, window.size, view.0.size)
  require is_same(merged, listed, ready, window.size),
    identical(window, picked(view.0, merged[..window.size]))
  require show_stretches(view, stretches.0, stretches.1, runs),
    are_stretches(stretches.0.size, stretches.1, stretches.2, runs)
  require every run in 0..runs {
    stretches.2[run] - stretches.1[run] == view.2[run + 1] - view.2[run] - held[run]
  }

  claim identical(window[..ready], picked(view.0, merged[..ready]))
  claim hold_stretches(window, ready, held, stretches.0, stretches.2, runs)

  prove first_are_below(merged[..window.size], window.size, view.0.size)
    and first_are_below(merged[..ready], ready, view.0.size)
  prove lanes.stand_for(merged, view.0, window, 0, window.size)
  prove every run in 0..runs {
    is_copy(
      window,
      ready + total(held, run),
      ready + total(held, run) + held[run],
      stretches.0,
      stretches.2[run],
    )
  } by {
    totals_grow(held, run + 1, runs)
    (at, from) = (ready + total(held, run), view.2[run + 1] - held[run])
    prove is_copy(listed, at, at + held[run], view.1, from)
    prove held[run] == 0 or view.1[view.2[run + 1] - 1] < view.0.size
    prove stretches.2[run] + held[run] <= stretches.0.size
    prove every k in at..at + held[run] { merged[k] == view.1[from + k - at] }
  }
}

// Each pair is a value before a window, and after it.
proof fn sweep_goes_on<T>(
  now: [T],
  was: [T],
  start: (Int, Int),
  held: (PerRun, PerRun),
  fetched: (Int, Int),
  given: ([T], Layout, [Size]),
  before: fn(T, T) -> Bool,
) {
  spec layout = given.1
  spec end = layout.at(fetched.1)
  spec window = now[start.0..end]
  spec starts = starts_of(layout, given.2, fetched.0, held.0)
  spec middles = starts_of(layout, given.2, fetched.1, held.1)
  spec ready = simply_sorted(gathered(given.0, starts, middles, layout.runs()), before)

  require differs_within(now, was, start.0, end),
    start.0 <= start.1 <= end,
    start.0 <= layout.at(fetched.0) <= end
  require is_sweeping(was[..layout.at(fetched.0)], start.0, held.0, fetched.0, given, before)
  require come_first(starts, middles, given, before), identical(window[..start.1 - start.0], ready)
  require hold_stretches(window, start.1 - start.0, held.1, given.0, middles, layout.runs())

  claim is_sweeping(now[..end], start.1, held.1, fetched.1, given, before)

  unfold is_sweeping(was[..layout.at(fetched.0)], start.0, held.0, fetched.0, given, before)
  prove identical(
    now[..end][..start.1],
    was[..layout.at(fetched.0)][..start.0] + window[..start.1 - start.0],
  )
  prove every at in start.0..end { identical(now[..end][at], window[at - start.0]) }
  prove hold_stretches(now[..end], start.1, held.1, given.0, middles, layout.runs())
  unfold is_sweeping(now[..end], start.1, held.1, fetched.1, given, before)
}
