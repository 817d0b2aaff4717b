// Checks and tidies the two lists of positions that a refresh is given.

part proofs/listing

import ./numbers { are_below, is_rising, never_falls }

// A listed position that the table doesn't have.
pub data OutsideTable { position: Int }

pub spec fn is_lowest_outside(position: Int, positions: [Int], size: Int) -> Bool {
  positions.has(position)
    and not (0 <= position < size)
    and every other in positions { 0 <= other < size or position <= other }
}

// `changed` has only rows that stay, and `listed` has both kinds.
pub data Listing { listed: List<Int>, changed: List<Int>, left: List<Int> }

pub spec fn Listing.is_tidy(self, size: Int) -> Bool {
  is_rising(@listed)
    and is_rising(@changed)
    and is_rising(@left)
    and are_below(@listed, size)
    and are_below(@changed, size)
    and are_below(@left, size)
    and is_permutation(@changed + @left, @listed)
}

pub fn Listing.new(size: Size, changed: [Int], left: [Int]) -> Listing fails OutsideTable {
  claim succeeds == are_below(changed + left, size)
  claim if fails OutsideTable { position } { is_lowest_outside(position, changed + left, size) }
  claim if succeeds { result.is_tidy(size) }
  claim if succeeds {
    every row in 0..size {
      result.listed.has(row) == (changed + left).has(row)
        and result.changed.has(row) == (changed.has(row) and not left.has(row))
        and result.left.has(row) == left.has(row)
    }
  }

  listed = rising(changed + left)
  if listed.first_where(position => not (0 <= position < size)) is some(position) {
    fail OutsideTable { position }
  }

  leavers = rising(left)
  Listing { changed: all_but(listed, leavers), listed, left: leavers }
}

fn rising(take positions: List<Int>) -> List<Int> {
  claim is_rising(result)
  claim every position in old positions { result.has(position) }
  claim every position in result { (old positions).has(position) }

  positions.sort()
  positions.dedup()
  positions
}

fn all_but(rows: [Int], unwanted: [Int]) -> List<Int> {
  proved require is_rising(rows), is_rising(unwanted), every row in unwanted { rows.has(row) }
  claim is_rising(result) and is_permutation(result + unwanted, rows)
  claim every row in result { rows.has(row) and not unwanted.has(row) }
  claim every row in rows { result.has(row) or unwanted.has(row) }

  var kept = List<Int>(), dropped = 0
  for k, row in rows {
    invariant is_permutation(kept + unwanted[..dropped], rows[..k])
    invariant every other in kept {
      k > 0 and other <= rows[k - 1] and rows.has(other) and not unwanted.has(other)
    }

    if unwanted.get(dropped) == row { dropped += 1 } else { kept.push(row) }
  }

  kept
}

// How many of the numbers are below the limit.
pub spec fn below(sorted: [Int], limit: Int) -> Int {
  opaque

  claim 0 <= result <= sorted.size
  claim if never_falls(sorted) {
    every k in 0..sorted.size { (sorted[k] < limit) == (k < result) }
  }

  sorted.find_where(number => number >= limit) else sorted.size
}

pub fn count_below(sorted: [Int], limit: Int) -> Size {
  claim if never_falls(sorted) { result == below(sorted, limit) }

  sorted.partition_point(number => number < limit)
}
