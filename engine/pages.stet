// Cuts a slice into runs of whole pages, and brings the pages to the front in the order of
// their first items.

must only panic explicitly

import ./lanes
import ./merge { Merger }
import ./moves { Swapping }

// How many levels of merges make one run of them all.
pub const deepest = 6
pub type Depth = Int where 1 <= it <= deepest
pub const most_runs = 1 << deepest

// Larger pages are fetched no faster, and leave more items waiting from one window to the next.
const largest_page = 512

// The `odd` items that don't fill a page are at the start of the first run.
pub type Layout {
  pub readonly depth: Depth,
  pub readonly block: Size,
  pub readonly page_size: Size where it >= 1,
  pub readonly odd: Size,
  pub readonly first_pages: [Size; most_runs + 1],
}
  claim @page_size * (2 << @depth) <= @block <= lanes.capacity and @odd < @page_size
  claim @first_pages[0] == 0 and every last in 0..(1 << @depth) + 1 {
    every run in 0..last { @first_pages[run] <= @first_pages[last] }
  }
  claim @odd + @first_pages[1 << @depth] * @page_size <= Size.largest()

// Cuts `size` items into 2^depth runs that are nearly equal.
pub fn Layout.even(size: Size, depth: Depth, block: Size) -> Layout {
  require 2 << depth <= block <= lanes.capacity
  claim result.size() == size
  claim if size > block {
    every run in 0..result.runs() {
      4 * (result.run_start(run + 1) - result.run_start(run)) <= 3 * size
    }
  }

  page_size = page_size_for(depth, block)
  pages = size / page_size
  var first_pages: [Size; most_runs + 1] = [0; most_runs + 1]
  for run in 0..(1 << depth) + 1 {
    invariant every done in 0..run { first_pages[done] == share_of(pages, done, depth) }

    proof shares_grow(pages, run, 1 << depth, depth)
    first_pages[run] = (run * pages).ceil_div(1 << depth)
  }

  prove every last in 0..(1 << depth) + 1 {
    every run in 0..last { first_pages[run] <= first_pages[last] }
  } by {
    shares_grow(pages, run, last, depth)
  }

  proof shares_cover(pages, depth)
  prove if size > block { pages >= 4 } by { cases depth }
  prove every run in 0..1 << depth {
    2 * (first_pages[run + 1] - first_pages[run]) * page_size <= (pages + 1) * page_size
  } by {
    shares_are_even(pages, run, depth)
  }

  prove if size > block { 4 * page_size <= pages * page_size }
  Layout { depth, block, page_size, odd: size % page_size, first_pages }
}

spec fn share_of(pages: Int, runs: Int, depth: Depth) -> Int {
  opaque

  (runs * pages).ceil_div(1 << depth)
}

proof fn shares_grow(pages: Size, fewer: Int, more: Int, depth: Depth) {
  require 0 <= fewer <= more <= 1 << depth
  claim 0 <= share_of(pages, fewer, depth) <= share_of(pages, more, depth) <= pages

  prove 0 <= fewer * pages <= more * pages <= (1 << depth) * pages

  cases depth
}

proof fn shares_cover(pages: Size, depth: Depth) {
  claim share_of(pages, 0, depth) == 0 and share_of(pages, 1 << depth, depth) == pages

  cases depth
}

proof fn shares_are_even(pages: Size, run: Int, depth: Depth) {
  claim 2 * (share_of(pages, run + 1, depth) - share_of(pages, run, depth)) <= pages + 1

  prove (run + 1) * pages == run * pages + pages

  cases depth
}

// Covers two runs of these sizes, apart from the end of the second if it doesn't fill a page.
pub fn Layout.of_two(left: Size, right: Size, block: Size) -> Layout {
  require 4 <= block <= lanes.capacity, left + right <= Size.largest()
  claim result.depth == 1 and result.run_start(1) == left and left <= result.size() <= left + right

  page_size = page_size_for(1, block)
  var first_pages: [Size; most_runs + 1] = [0; most_runs + 1]
  first_pages[1] = left / page_size
  first_pages[2] = left / page_size + right / page_size
  Layout { depth: 1, block, page_size, odd: left % page_size, first_pages }
}

// A block has to have room for two pages from each run.
fn page_size_for(depth: Depth, block: Size) -> Size {
  require 2 << depth <= block
  claim result >= 1 and result * (2 << depth) <= block by { cases depth }

  min(block / (2 << depth), largest_page)
}

pub fn Layout.runs(self) -> Size { 1 << @depth }

pub fn Layout.pages(self) -> Size { @first_pages[@runs()] }

pub fn Layout.size(self) -> Size { @page_start(@pages()) }

pub fn Layout.run_start(self, run: Size) -> Size {
  require run <= @runs()

  if run == 0 { 0 } else { @page_start(@first_pages[run]) }
}

pub fn Layout.page_start(self, page: Size) -> Size {
  proved require page <= @pages()

  @odd + page * @page_size
}

pub fn Layout.run_of(self, page: Size) -> Size {
  claim result == @run_at(page)

  @first_pages[1..@runs()].partition_point(first => first <= page)
}

pub spec fn Layout.run_at(self, page: Int) -> Int {
  opaque

  claim 0 <= result < @runs() and (result == 0 or @first_pages[result] <= page)
  claim result == @runs() - 1 or page < @first_pages[result + 1]

  @first_pages[1..@runs()].find_where(first => first > page) else @runs() - 1
}

// The pages in the order that they're fetched. A page is numbered by the slot where it began, and
// `slot_of` and `page_at` say where the ones that are left are now.
pub type Queue {
  pub readonly layout: Layout,
  pub readonly pages: List<Size>,
  pub readonly fetched: Size,
  slot_of: List<Size>,
  page_at: List<Size>,
}
  claim @fetched <= @pages.size and are_pages(@pages, @layout)
  claim are_pages(@slot_of, @layout) and are_pages(@page_at, @layout)

spec fn are_pages(numbers: [Size], layout: Layout) -> Bool {
  numbers.size == layout.pages() and every number in numbers { number < numbers.size }
}

// A page and its first item.
data Head<T> { page: Size, item: read T }

// Of pages whose first items tie, the earlier is first.
pub fn Queue.new<T, E>(items: [T], layout: Layout, before: fn(T, T) -> Bool fails E) -> Queue
    fails E {
  require items.size == layout.size()
  claim if succeeds { result.layout == layout and result.fetched == 0 }
  claim terminates

  var heads =
    List.filled_by(layout.pages(), page => Head { page, item: items[layout.page_start(page)] })
  var merger = Merger<Head<T>>.new(layout.pages() / 2, 7)
  spec unsorted = heads
  merge_heads(edit merger, edit heads, layout.first_pages[..=layout.runs()], before)
  proof permutation_all(heads, unsorted, head => head.page < layout.pages())

  slots = List<Size>.filled_by(layout.pages(), slot => slot)
  Queue { layout, pages: heads.map(head => head.page), fetched: 0, slot_of: slots, page_at: slots }
}

// Merges the runs of heads that lie between the bounds, in pairs.
fn merge_heads<T, E>(
  edit merger: Merger<Head<T>>,
  edit heads: [Head<T>],
  bounds: [Size],
  before: fn(T, T) -> Bool fails E,
) fails E {
  require bounds.size <= most_runs + 1
  proved require every last in 0..bounds.size {
    bounds[last] <= heads.size and every k in 0..last { bounds[k] <= bounds[last] }
  }

  claim is_permutation(heads, old heads)
  claim terminates
  decreases bounds.size

  if bounds.size <= 2 { return }

  half = bounds.size / 2
  merge_heads(edit merger, edit heads, bounds[..=half], before)
  merge_heads(edit merger, edit heads, bounds[half..], before)
  (start, middle, end) = (bounds[0], bounds[half], bounds[bounds.size - 1])
  merger.merge(Swapping<Head<T>> {}, edit heads[start..end], middle - start, (a, b) => {
    before(a.item, b.item)
  })
}

// Where the first item of the next page to be fetched is now.
pub fn Queue.next_start(self) -> Size? { @layout.page_start(@slot_of[try @pages.get(@fetched)]) }

// Puts the next page just after the last one, by swapping it with the page that's there.
pub fn Queue.fetch<T>(edit self, edit items: [T]) {
  require @fetched < @pages.size
  proved require items.size == @layout.size()
  claim @fetched == old @fetched + 1 and @pages == old @pages and @layout == old @layout
  claim is_permutation(items, old items)

  slot = @fetched
  (origin, displaced) = (@slot_of[@pages[slot]], @page_at[slot])
  @fetched += 1
  if origin == slot { return }

  (@slot_of[displaced], @page_at[origin]) = (origin, displaced)
  (to, from) = (@layout.page_start(slot), @layout.page_start(origin))
  next = @next_start() else from
  for k in 0..@layout.page_size {
    items.prefetch(next + k)
    items.prefetch(to + @layout.page_size + k)
    items.swap(to + k, from + k)
  }
}
