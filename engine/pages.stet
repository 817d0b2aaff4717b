// Cuts a slice into runs of whole pages, and brings the pages to the front in the order of
// their first items.

part proofs/pages

import ./keeping { Snapshot, differs_within, is_copy, is_same }
import ./lanes
import ./merge { Merger }
import ./moves { Swapping }
import ./numbers { are_below, are_bounds, names_each_once, never_falls, starts_with_bounds }
import ./ranking { is_order, is_ranked, is_run, sorts_alike }

// How many levels of merges make one run of them all.
pub const deepest = 6
pub type Depth = Int where 1 <= it <= deepest
pub const most_runs = 1 << deepest

// Larger pages are fetched no faster, and leave more items waiting from one window to the next.
const largest_page = 512

// The `odd` items that don't fill a page are at the start of the first run.
pub type Layout {
  pub readonly depth: Depth,
  pub readonly block: Size,
  pub readonly page_size: Size where it >= 1,
  pub readonly odd: Size,
  pub readonly first_pages: [Size; most_runs + 1],
}
  claim @page_size * (2 << @depth) <= @block <= lanes.capacity and @odd < @page_size
  claim starts_with_bounds(@first_pages, 1 << @depth)
  claim @odd + @first_pages[1 << @depth] * @page_size <= Size.largest()

// Cuts `size` items into 2^depth runs that are nearly equal.
pub fn Layout.even(size: Size, depth: Depth, block: Size) -> Layout {
  require 2 << depth <= block <= lanes.capacity
  claim result.size() == size
  claim if size > block {
    every run in 0..result.runs() {
      4 * (result.run_start(run + 1) - result.run_start(run)) <= 3 * size
    }
  }

  page_size = page_size_for(depth, block)
  pages = size / page_size
  var first_pages: [Size; most_runs + 1] = [0; most_runs + 1]
  for run in 0..(1 << depth) + 1 {
    invariant every done in 0..run { first_pages[done] == share_of(pages, done, depth) }

    proof shares_grow(pages, run, 1 << depth, depth)
    first_pages[run] = (run * pages).ceil_div(1 << depth)
  }

  prove every last in 0..(1 << depth) + 1 {
    every run in 0..last { first_pages[run] <= first_pages[last] }
  } by {
    shares_grow(pages, run, last, depth)
  }

  proof shares_cover(pages, depth)
  prove if size > block { pages >= 4 } by { cases depth }
  prove every run in 0..1 << depth {
    2 * (first_pages[run + 1] - first_pages[run]) * page_size <= (pages + 1) * page_size
  } by {
    shares_are_even(pages, run, depth)
  }

  prove if size > block { 4 * page_size <= pages * page_size }
  Layout { depth, block, page_size, odd: size % page_size, first_pages }
}

// Covers two runs of these sizes, apart from the end of the second if it doesn't fill a page.
pub fn Layout.of_two(left: Size, right: Size, block: Size) -> Layout {
  require 4 <= block <= lanes.capacity, left + right <= Size.largest()
  claim result.depth == 1 and result.run_start(1) == left and left <= result.size() <= left + right

  page_size = page_size_for(1, block)
  var first_pages: [Size; most_runs + 1] = [0; most_runs + 1]
  first_pages[1] = left / page_size
  first_pages[2] = left / page_size + right / page_size
  Layout { depth: 1, block, page_size, odd: left % page_size, first_pages }
}

// A block has to have room for two pages from each run.
fn page_size_for(depth: Depth, block: Size) -> Size {
  require 2 << depth <= block
  claim result >= 1 and result * (2 << depth) <= block by { cases depth }

  min(block / (2 << depth), largest_page)
}

pub fn Layout.runs(self) -> Size { 1 << @depth }

pub fn Layout.pages(self) -> Size { @first_pages[@runs()] }

pub fn Layout.size(self) -> Size { @page_start(@pages()) }

pub fn Layout.run_start(self, run: Size) -> Size {
  require run <= @runs()

  if run == 0 { 0 } else { @page_start(@first_pages[run]) }
}

pub fn Layout.page_start(self, page: Size) -> Size {
  proved require page <= @pages()

  @odd + page * @page_size
}

// Says that the layout's runs are runs, by a comparison that can be trusted.
pub spec fn Layout.has_runs<T>(self, items: [T], before: fn(T, T) -> Bool) -> Bool {
  is_order(before)
    and items.size == @size()
    and every run in 0..@runs() { is_run(items, @run_start(run), @run_start(run + 1), before) }
}

// Where a page starts, with no limit on its number.
pub spec fn Layout.at(self, page: Int) -> Int { @odd + page * @page_size }

pub fn Layout.run_of(self, page: Size) -> Size {
  claim result == @run_at(page)

  @first_pages[1..@runs()].partition_point(first => first <= page)
}

pub spec fn Layout.run_at(self, page: Int) -> Int {
  opaque

  claim 0 <= result < @runs() and (result == 0 or @first_pages[result] <= page)
  claim result == @runs() - 1 or page < @first_pages[result + 1]

  @first_pages[1..@runs()].find_where(first => first > page) else @runs() - 1
}

// The pages in the order that they're fetched. A page is numbered by the slot where it began, and
// `slot_of` and `page_at` say where the ones that are left are now.
pub type Queue {
  pub readonly layout: Layout,
  pub readonly pages: List<Size>,
  pub readonly fetched: Size,
  slot_of: List<Size>,
  page_at: List<Size>,
}
  claim @fetched <= @pages.size == @layout.pages() and names_each_once(@pages, @pages.size)
  claim are_pages(@slot_of, @layout) and are_pages(@page_at, @layout)
  claim every turn in @fetched..@pages.size {
    @slot_of[@pages[turn]] >= @fetched and @page_at[@slot_of[@pages[turn]]] == @pages[turn]
  }
  claim every slot in @fetched..@pages.size { @slot_of[@page_at[slot]] == slot }

// Says that there's a number for each page, and that each number is a page's.
spec fn are_pages(numbers: [Size], layout: Layout) -> Bool {
  numbers.size == layout.pages() and are_below(numbers, layout.pages())
}

// Says that one page goes before another, by their first items and then by their numbers.
pub spec fn Layout.precedes<T>(
  self,
  one: Int,
  other: Int,
  items: [T],
  before: fn(T, T) -> Bool,
) -> Bool {
  (a, b) = (@at(one), @at(other))
  0 <= a < items.size
    and 0 <= b < items.size
    and not before(items[b], items[a])
    and (one < other or before(items[a], items[b]))
}

// Says that each page is listed once, and before all that it precedes.
pub spec fn Layout.ranks<T>(self, pages: [Size], items: [T], before: fn(T, T) -> Bool) -> Bool {
  pages.size == @pages() and names_each_once(pages, pages.size) and every last in 0..pages.size {
    every k in 0..last { @precedes(pages[k], pages[last], items, before) }
  }
}

// Says that each page that hasn't been fetched still has what it had in `original`.
pub spec fn Queue.keeps<T>(self, items: [T], original: [T]) -> Bool {
  opaque

  every turn in @fetched..@pages.size {
    @layout.has_page(items, @slot_of[@pages[turn]], original, @pages[turn])
  }
}

pub spec fn Layout.has_page<T>(self, items: [T], slot: Int, original: [T], page: Int) -> Bool {
  is_copy(items, @at(slot), @at(slot) + @page_size, original, @at(page))
}

// A page and its first item.
data Head<T> { page: Size, item: read T }

// Of pages whose first items tie, the earlier is first.
pub fn Queue.new<T, E>(items: [T], layout: Layout, before: fn(T, T) -> Bool fails E) -> Queue
    fails E {
  require items.size == layout.size()
  claim if succeeds { result.layout == layout and result.fetched == 0 }
  claim if succeeds { result.keeps(items, items) }
  claim if succeeds and layout.has_runs(items, before) { layout.ranks(result.pages, items, before) }
  claim terminates

  pages = in_order(items, layout, before)
  slots = List<Size>.filled_by(layout.pages(), slot => slot)
  queue = Queue { layout, pages, fetched: 0, slot_of: slots, page_at: slots }
  proof none_has_moved(queue, items)
  queue
}

// Lists the pages by their first items.
fn in_order<T, E>(items: [T], layout: Layout, before: fn(T, T) -> Bool fails E) -> List<Size>
    fails E {
  require items.size == layout.size()
  claim if succeeds {
    result.size == layout.pages() and names_each_once(result, result.size)
  }

  claim if succeeds and layout.has_runs(items, before) { layout.ranks(result, items, before) }
  claim terminates

  var heads =
    List.filled_by(layout.pages(), page => Head { page, item: items[layout.page_start(page)] })
  spec unsorted = heads
  proof heads_are_runs(heads, items, layout, before)
  merge_heads(edit heads, layout.first_pages[..=layout.runs()], (a, b) => before(a.item, b.item))
  proof heads_are_kept(heads, unsorted, items, layout)
  heads.map(head => head.page)
}

fn merge_heads<T, E>(
  edit heads: [Head<T>],
  bounds: [Size],
  before: fn(Head<T>, Head<T>) -> Bool fails E,
) fails E {
  require 2 <= bounds.size <= most_runs + 1
  proved require are_bounds(bounds, heads.size), every k in 0..heads.size { heads[k].page == k }
  claim is_permutation(heads, old heads)
  claim if succeeds and have_runs(old heads, bounds, before) {
    is_ranked(heads, head => head.page, before)
  }

  claim terminates

  var merger = Merger<Head<T>>.new(heads.size / 2, merge.usual_min_gallop)
  merge_in_pairs(edit merger, edit heads, bounds, before)
  proof ranking.run_stays(heads, before)
  proof if is_order(before) { ranking.sorting_ranks(old heads, head => head.page, before) }
}

// Merges the runs that lie between the bounds.
fn merge_in_pairs<T: Copy, E>(
  edit merger: Merger<T>,
  edit items: [T],
  bounds: [Size],
  before: fn(T, T) -> Bool fails E,
) fails E {
  require 2 <= bounds.size <= most_runs + 1
  proved require never_falls(bounds), are_below(bounds, items.size + 1)
  claim is_permutation(items, old items)
  claim if succeeds {
    differs_within(items, old items, bounds[0], bounds[bounds.size - 1])
  }

  claim if succeeds and have_runs(old items, bounds, before) {
    is_run(items, bounds[0], bounds[bounds.size - 1], before)
      and sorts_alike(items, old items, before)
  }

  claim terminates
  decreases bounds.size

  if bounds.size == 2 { return }

  half = bounds.size / 2
  (start, middle, end) = (bounds[0], bounds[half], bounds[bounds.size - 1])
  merge_in_pairs(edit merger, edit items, bounds[..=half], before)
  prove if have_runs(old items, bounds, before) { have_runs(items, bounds[half..], before) }
  merge_in_pairs(edit merger, edit items, bounds[half..], before)
  spec was = items
  merger.merge(Swapping<T> {}, edit items[start..end], middle - start, before)
  proof ranking.merged_within(items, was, start, middle, end, before)
}

// Where the first item of the next page to be fetched is now.
pub fn Queue.next_start(self) -> Size? { @layout.page_start(@slot_of[try @pages.get(@fetched)]) }

// Puts the next page just after the last one, by swapping it with the page that's there.
pub fn Queue.fetch<T>(edit self, edit items: [T], snapshot: ProofOnly<Snapshot<T>>) {
  spec original = snapshot.items
  require @fetched < @pages.size
  proved require items.size == @layout.size(), @keeps(items, original)
  claim @fetched == old @fetched + 1 and @pages == old @pages and @layout == old @layout
  claim is_permutation(items, old items) and @keeps(items, original)
  claim is_same(items, old items, 0, @layout.at(old @fetched))
  claim @layout.has_page(items, old @fetched, original, @pages[old @fetched])
  claim terminates

  slot = @fetched
  (origin, displaced) = (@slot_of[@pages[slot]], @page_at[slot])
  @fetched += 1
  if origin != slot {
    (@slot_of[displaced], @page_at[origin]) = (origin, displaced)
    (to, from) = (@layout.page_start(slot), @layout.page_start(origin))
    prove to + @layout.page_size <= from <= items.size - @layout.page_size
    swap_pages(edit items, to, from, @layout.page_size, @next_start() else from)
  }

  proof fetching_keeps(self, old self, items, old items, original)
}

// The page at `next` is the one that will be wanted after these.
fn swap_pages<T>(edit items: [T], to: Size, from: Size, size: Size, next: Size) {
  require to + size <= from, from + size <= items.size
  claim is_permutation(items, old items) and are_swapped(items, old items, to, from, size)

  for k in 0..size {
    invariant is_permutation(items, old items) and are_swapped(items, old items, to, from, k)

    items.prefetch(next + k)
    items.prefetch(to + size + k)
    items.swap(to + k, from + k)
  }
}
