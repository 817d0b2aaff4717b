// Cuts a slice into runs of whole pages, and brings the pages to the front in the order of
// their first items.

import ./merge { Merger }
import ./moves { Copying }

// How many levels of merges make one run of them all.
pub const deepest = 6
pub type Depth = Int where 1 <= it <= deepest
pub const most_runs = 1 << deepest

// Larger pages are fetched no faster, and leave more items waiting from one window to the next.
const largest_page = 512

// The `odd` items that don't fill a page are at the start of the first run.
pub type Layout {
  pub readonly depth: Depth,
  pub readonly block: Size,
  pub readonly page_size: Size where it >= 1,
  odd: Size,
  first_pages: [Size; most_runs + 1],
}

// Cuts `size` items into 2^depth runs that are nearly equal.
pub fn Layout.even(size: Size, depth: Depth, block: Size) -> Layout {
  page_size = page_size_for(depth, block)
  var first_pages: [Size; most_runs + 1] = [0; most_runs + 1]
  for run in 0..=1 << depth {
    first_pages[run] = (run * (size / page_size)).ceil_div(1 << depth)
  }

  Layout { depth, block, page_size, odd: size % page_size, first_pages }
}

// Covers two runs of these sizes, apart from the end of the second if it doesn't fill a page.
pub fn Layout.of_two(left: Size, right: Size, block: Size) -> Layout {
  page_size = page_size_for(1, block)
  var first_pages: [Size; most_runs + 1] = [0; most_runs + 1]
  first_pages[1] = left / page_size
  first_pages[2] = left / page_size + right / page_size
  Layout { depth: 1, block, page_size, odd: left % page_size, first_pages }
}

// A block has to have room for two pages from each run.
fn page_size_for(depth: Depth, block: Size) -> Size {
  require 2 << depth <= block

  min(block / (2 << depth), largest_page)
}

pub fn Layout.runs(self) -> Size { 1 << @depth }

pub fn Layout.pages(self) -> Size { @first_pages[@runs()] }

pub fn Layout.size(self) -> Size { @page_start(@pages()) }

pub fn Layout.run_start(self, run: Size) -> Size {
  if run == 0 { 0 } else { @page_start(@first_pages[run]) }
}

pub fn Layout.page_start(self, page: Size) -> Size { @odd + page * @page_size }

pub fn Layout.run_of(self, page: Size) -> Size {
  @first_pages[1..@runs()].partition_point(first => first <= page)
}

// The pages in the order that they're fetched. A page is numbered by the slot where it began, and
// `slot_of` and `page_at` say where the ones that are left are now.
pub type Queue {
  layout: Layout,
  pub readonly pages: List<Size>,
  pub readonly fetched: Size,
  slot_of: List<Size>,
  page_at: List<Size>,
}

// Of pages whose first items tie, the earlier is first.
pub fn Queue.new<T, E>(items: [T], layout: Layout, before: fn(T, T) -> Bool fails E) -> Queue
    fails E {
  slots = List<Size>.filled_by(layout.pages(), slot => slot)
  var pages = copy slots, merger = Merger<Size>.new(layout.pages() / 2, 7)
  for level in 0..layout.depth {
    for run in 0..layout.runs() by 2 << level {
      start = layout.first_pages[run]
      middle = layout.first_pages[run + (1 << level)]
      end = layout.first_pages[run + (2 << level)]
      merger.merge(Copying<Size> {}, edit pages[start..end], middle - start, (a, b) => {
        before(items[layout.page_start(a)], items[layout.page_start(b)])
      })
    }
  }

  Queue { layout, pages, fetched: 0, slot_of: slots, page_at: slots }
}

// Where the first item of the next page to be fetched is now.
pub fn Queue.next_start(self) -> Size? { @layout.page_start(@slot_of[try @pages.get(@fetched)]) }

// Puts the next page just after the last one, by swapping it with the page that's there.
pub fn Queue.fetch<T>(edit self, edit items: [T]) {
  slot = @fetched
  (origin, displaced) = (@slot_of[@pages[slot]], @page_at[slot])
  @fetched += 1
  if origin == slot { return }

  (@slot_of[displaced], @page_at[origin]) = (origin, displaced)
  (to, from) = (@layout.page_start(slot), @layout.page_start(origin))
  next = @next_start() else from
  for k in 0..@layout.page_size {
    items.prefetch(next + k)
    items.prefetch(to + @layout.page_size + k)
    items.swap(to + k, from + k)
  }
}
