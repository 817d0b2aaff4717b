// Why the runs are nearly equal, and why the pages come to the front whole and in order.

part of pages

spec fn share_of(pages: Int, runs: Int, depth: Depth) -> Int {
  opaque

  (runs * pages).ceil_div(1 << depth)
}

proof fn shares_grow(pages: Size, fewer: Int, more: Int, depth: Depth) {
  require 0 <= fewer <= more <= 1 << depth
  claim 0 <= share_of(pages, fewer, depth) <= share_of(pages, more, depth) <= pages

  prove 0 <= fewer * pages <= more * pages <= (1 << depth) * pages

  cases depth
}

proof fn shares_cover(pages: Size, depth: Depth) {
  claim share_of(pages, 0, depth) == 0 and share_of(pages, 1 << depth, depth) == pages

  cases depth
}

proof fn shares_are_even(pages: Size, run: Int, depth: Depth) {
  claim 2 * (share_of(pages, run + 1, depth) - share_of(pages, run, depth)) <= pages + 1

  prove (run + 1) * pages == run * pages + pages

  cases depth
}

spec fn have_runs<T>(items: [T], bounds: [Size], before: fn(T, T) -> Bool) -> Bool {
  is_order(before)
    and every k in 0..bounds.size - 1 { is_run(items, bounds[k], bounds[k + 1], before) }
}

spec fn Head.is_of<T>(self, items: [T], layout: Layout) -> Bool {
  @page < layout.pages()
    and layout.at(@page) < items.size
    and identical(@item, items[layout.at(@page)])
}

spec fn are_heads<T>(heads: [Head<T>], items: [T], layout: Layout) -> Bool {
  heads.size == layout.pages()
    and every k in 0..heads.size { heads[k].page == k and heads[k].is_of(items, layout) }
}

pub proof fn pages_are_apart(layout: Layout, one: Int, other: Int) {
  claim if one < other { layout.at(one) + layout.page_size <= layout.at(other) }
  claim if other < one { layout.at(other) + layout.page_size <= layout.at(one) }
}

proof fn heads_are_runs<T>(heads: [Head<T>], items: [T], layout: Layout, before: fn(T, T) -> Bool) {
  spec bounds = layout.first_pages[..=layout.runs()]

  require are_heads(heads, items, layout)

  claim if layout.has_runs(items, before) {
    have_runs(heads, bounds, (a, b) => before(a.item, b.item))
  }

  if not layout.has_runs(items, before) { return }
  prove is_order<Head<T>>((a, b) => before(a.item, b.item)) by {
    unfold is_order(before)
    unfold is_order<Head<T>>((a, b) => before(a.item, b.item))
  }

  prove every run in 0..layout.runs() {
    every last in bounds[run]..bounds[run + 1] {
      every k in bounds[run]..last { not before(heads[last].item, heads[k].item) }
    }
  } by {
    firsts_are_in_order(layout, run, k, last, items, before)
  }
}

pub proof fn firsts_are_in_order<T>(
  layout: Layout,
  run: Int,
  one: Int,
  other: Int,
  items: [T],
  before: fn(T, T) -> Bool,
) {
  require layout.has_runs(items, before), 0 <= run < layout.runs()
  require layout.first_pages[run] <= one < other < layout.first_pages[run + 1]
  claim layout.precedes(one, other, items, before)

  pages_are_apart(layout, layout.first_pages[run], one)
  pages_are_apart(layout, one, other)
  pages_are_apart(layout, other, layout.first_pages[run + 1])
  prove is_run(items, layout.run_start(run), layout.run_start(run + 1), before)
}

proof fn heads_are_kept<T>(heads: [Head<T>], unsorted: [Head<T>], items: [T], layout: Layout) {
  spec pages = heads.map(head => head.page)

  require are_heads(unsorted, items, layout),
    is_permutation(heads, unsorted),
    heads.size == unsorted.size

  claim pages.size == layout.pages()
    and names_each_once(pages, pages.size)
    and every head in heads { head.is_of(items, layout) }

  permutation_all(heads, unsorted, head => head.is_of(items, layout))
  permutation_distinct(heads, unsorted, head => head.page)
}

proof fn none_has_moved<T>(queue: Queue, items: [T]) {
  require items.size == queue.layout.size(),
    every page in 0..queue.pages.size { queue.slot_of[page] == page }
  claim queue.keeps(items, items)

  prove every page in queue.pages { queue.layout.has_page(items, page, items, page) } by {
    pages_are_apart(queue.layout, page, queue.pages.size)
  }

  unfold queue.keeps(items, items)
}

spec fn are_swapped<T>(now: [T], was: [T], to: Int, from: Int, size: Int) -> Bool {
  differs_within(now, was, to, from + size)
    and is_same(now, was, to + size, from)
    and is_copy(now, to, to + size, was, from)
    and is_copy(now, from, from + size, was, to)
}

proof fn fetching_keeps<T>(queue: Queue, earlier: Queue, now: [T], was: [T], original: [T]) {
  spec layout = earlier.layout
  spec slot = earlier.fetched
  spec origin = earlier.slot_of[earlier.pages[slot]]

  require slot < earlier.pages.size, earlier.keeps(was, original)
  require queue.layout == layout, queue.pages == earlier.pages, queue.fetched == slot + 1
  require if origin == slot {
    identical(now, was) and queue.slot_of == earlier.slot_of
  } else {
    are_swapped(now, was, layout.at(slot), layout.at(origin), layout.page_size)
      and queue.slot_of == earlier.slot_of.with_item_at(earlier.page_at[slot], origin)
  }

  claim queue.keeps(now, original) and layout.has_page(now, slot, original, queue.pages[slot])

  unfold earlier.keeps(was, original)
  prove layout.has_page(was, origin, original, queue.pages[slot])
  prove every turn in slot + 1..queue.pages.size {
    layout.has_page(now, queue.slot_of[queue.pages[turn]], original, queue.pages[turn])
  } by {
    at = earlier.slot_of[queue.pages[turn]]
    prove at != origin and layout.has_page(was, at, original, queue.pages[turn])
    pages_are_apart(layout, at, slot)
    pages_are_apart(layout, at, origin)
    cases at == slot
  }

  unfold queue.keeps(now, original)
}

pub proof fn next_is_kept<T>(queue: Queue, items: [T], original: [T]) {
  require queue.keeps(items, original), queue.fetched < queue.pages.size
  claim queue.next_start() is some(next)
    and is_copy(items, next, next + 1, original, queue.layout.at(queue.pages[queue.fetched]))

  unfold queue.keeps(items, original)
}

pub proof fn still_keeps<T>(queue: Queue, now: [T], was: [T], original: [T]) {
  spec layout = queue.layout

  require queue.keeps(was, original),
    now.size == was.size,
    is_same(now, was, layout.at(queue.fetched), now.size)

  claim queue.keeps(now, original)

  unfold queue.keeps(was, original)
  prove every turn in queue.fetched..queue.pages.size {
    layout.has_page(now, queue.slot_of[queue.pages[turn]], original, queue.pages[turn])
  } by {
    pages_are_apart(layout, queue.fetched, queue.slot_of[queue.pages[turn]])
  }

  unfold queue.keeps(now, original)
}
