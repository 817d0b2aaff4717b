// Checks and tidies the two lists of positions that a refresh is given.

// A listed position that the table doesn't have.
pub data OutsideTable { position: Int }

// Each list rises strictly. `changed` has only rows that stay, and `listed` has both kinds.
pub data Listing { listed: List<Int>, changed: List<Int>, left: List<Int> }

pub fn Listing.new(size: Size, changed: [Int], left: [Int]) -> Listing fails OutsideTable {
  listed = rising(changed + left)
  if listed.first_where(position => not (0 <= position < size)) is some(position) {
    fail OutsideTable { position }
  }

  leavers = rising(left)
  Listing { changed: listed.filter(row => not is_among(leavers, row)), listed, left: leavers }
}

fn rising(take positions: List<Int>) -> List<Int> {
  positions.sort()
  positions.dedup()
  positions
}

fn is_among(sorted: [Int], number: Int) -> Bool {
  at = count_below(sorted, number)
  at < sorted.size and sorted[at] == number
}

pub fn count_below(sorted: [Int], limit: Int) -> Size {
  sorted.partition_point(number => number < limit)
}
