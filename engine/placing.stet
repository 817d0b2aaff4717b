// Makes all of a refresh's comparisons, and moves no record. plan.stet explains the words.
//
// Whatever the answers are, a changed row's new place takes about two comparisons per binary digit
// of the gap since the last, and its rank about one. The gaps add up to less than the table, so
// more rows have shorter gaps, which saves more than it costs to sort them. That keeps the total
// within three per binary digit of the table's size for each row, but a lone row can need them all.

part proofs/placing

import ./gallop
import ./listing { below }
import ./numbers { are_below, is_rising, never_falls }
import ./ranking { is_order }

// Says that a stable sort puts one row ahead of another.
pub spec fn precedes<T>(items: [T], row: Int, other: Int, before: fn(T, T) -> Bool) -> Bool {
  0 <= row < items.size
    and 0 <= other < items.size
    and (before(items[row], items[other]) or (row < other and not before(items[other], items[row])))
}

// Says that none of the first `count` rows precedes the one on its left.
pub spec fn are_in_order<T>(items: [T], rows: [Int], count: Int, before: fn(T, T) -> Bool) -> Bool {
  count <= rows.size and every k in 1..count { not precedes(items, rows[k], rows[k - 1], before) }
}

// The old place of each listed row.
pub spec fn old_places_of(listed: [Int]) -> List<Int> {
  opaque

  claim result.size == listed.size and every k in 0..listed.size { result[k] == listed[k] - k }

  last = listed.last() else return []
  old_places_of(listed[..listed.size - 1]) + [last - (listed.size - 1)]
}

// The position of the unlisted row that has `index` others ahead of it.
pub spec fn unlisted_row(old_places: [Int], index: Int) -> Int {
  index + below(old_places, index + 1)
}

// Says that the row goes after `place` unlisted rows, judging by the one on each side.
pub spec fn is_new_place<T>(
  items: [T],
  old_places: [Int],
  row: Int,
  place: Int,
  before: fn(T, T) -> Bool,
) -> Bool {
  (place == 0 or precedes(items, unlisted_row(old_places, place - 1), row, before))
    and (place == items.size - old_places.size
      or not precedes(items, unlisted_row(old_places, place), row, before))
}

// Says that one row has to come before another, so they don't tie.
pub spec fn beats<T>(items: [T], row: Int, other: Int, before: fn(T, T) -> Bool) -> Bool {
  0 <= row < items.size and 0 <= other < items.size and before(items[row], items[other])
}

// Says that the unlisted rows of `start..place` beat the row up to `tie`, judging by the one on
// each side.
pub spec fn is_tie_start<T>(
  items: [T],
  old_places: [Int],
  row: Int,
  start: Int,
  tie: Int,
  place: Int,
  before: fn(T, T) -> Bool,
) -> Bool {
  start <= tie <= place
    and (tie == start or beats(items, unlisted_row(old_places, tie - 1), row, before))
    and (tie == place or not beats(items, unlisted_row(old_places, tie), row, before))
}

// Says that `rows[k]` shares the rank of the changed row ahead of it, or that its tie starts after
// that one, where its rank says.
pub spec fn is_rank<T>(
  items: [T],
  old_places: [Int],
  rows: [Int],
  new_places: [Int],
  ranks: [Int],
  k: Int,
  before: fn(T, T) -> Bool,
) -> Bool {
  if not (0 <= k < min(rows.size, min(new_places.size, ranks.size))) { return false }
  (start, tie) = (if k == 0 { 0 } else { new_places[k - 1] }, ranks[k] - k - 1)
  is_level = k > 0 and not beats(items, rows[k - 1], rows[k], before)
  (is_level and ranks[k] == ranks[k - 1])
    or (is_tie_start(items, old_places, rows[k], start, tie, new_places[k], before)
      and not (is_level and tie == start))
}

// Says that none of the first `count` ranks is below 1, or above its row's goal plus 1.
pub spec fn are_possible(ranks: [Int], new_places: [Int], count: Int) -> Bool {
  count <= ranks.size
    and count <= new_places.size
    and every k in 0..count { 1 <= ranks[k] <= new_places[k] + k + 1 }
}

// Says whether one row ends up ahead of another. Of two that tie, the earlier one does.
fn goes_first<T, E>(items: [T], row: Int, other: Int, before: fn(T, T) -> Bool fails E) -> Bool
    fails E {
  require 0 <= row < items.size, 0 <= other < items.size
  claim if succeeds and is_order(before) { result == precedes(items, row, other, before) }

  proof ranking.compare_three(items[row], items[other], items[row], before)
  if row < other { not before(items[other], items[row]) } else { before(items[row], items[other]) }
}

// Returns the rows in the order that they end up in.
pub fn in_order<T, E>(items: [T], rows: [Int], before: fn(T, T) -> Bool fails E) -> List<Int>
    fails E {
  proved require are_below(rows, items.size)
  claim if succeeds {
    is_permutation(result, rows) and are_below(result, items.size)
  }

  claim if succeeds and is_order(before) { are_in_order(items, result, result.size, before) }

  var sorted = copy rows, spare = copy rows
  sort(items, edit sorted, edit spare, before)
  sorted
}

// This is a plain merge sort, since powersort's samples and gallops can waste comparisons.
fn sort<T, E>(items: [T], edit rows: [Int], edit spare: [Int], before: fn(T, T) -> Bool fails E)
    fails E {
  require rows.size <= spare.size
  proved require are_below(rows, items.size)
  claim if succeeds {
    is_permutation(rows, old rows) and are_below(rows, items.size)
  }

  claim if succeeds and is_order(before) { are_in_order(items, rows, rows.size, before) }
  decreases rows.size

  if rows.size < 2 { return }
  middle = rows.size / 2
  sort(items, edit rows[..middle], edit spare, before)
  spec front = rows[..middle]
  sort(items, edit rows[middle..], edit spare, before)
  prove rows[..middle] == front
  proof halves_are_kept(rows[..middle], rows[middle..], old rows)
  merge(items, rows[..middle], rows[middle..], edit spare[..rows.size], before)
  rows.copy_from(spare[..rows.size])
}

fn merge<T, E>(items: [T], a: [Int], b: [Int], edit out: [Int], before: fn(T, T) -> Bool fails E)
    fails E {
  spec are_runs = is_order(before)
    and are_in_order(items, a, a.size, before)
    and are_in_order(items, b, b.size, before)
  require out.size == a.size + b.size
  proved require are_below(a, items.size), are_below(b, items.size)
  claim if succeeds { is_permutation(out, a + b) and are_below(out, items.size) }
  claim if succeeds and are_runs { are_in_order(items, out, out.size, before) }

  var i = 0, j = 0
  while i + j < out.size {
    invariant 0 <= i <= a.size and 0 <= j <= b.size
    invariant is_permutation(out[..i + j], a[..i] + b[..j])
    invariant every k in 0..i + j { 0 <= out[k] < items.size }
    invariant if are_runs { are_in_order(items, out, i + j, before) }
    invariant if are_runs and i + j > 0 {
      (i == a.size or not precedes(items, a[i], out[i + j - 1], before))
        and (j == b.size or not precedes(items, b[j], out[i + j - 1], before))
    }

    proof if i < a.size and j < b.size { compare_three(items, a[i], b[j], a[i], before) }
    if j == b.size or (i < a.size and goes_first(items, a[i], b[j], before)) {
      out[i + j] = a[i]
      i += 1
    } else {
      out[i + j] = b[j]
      j += 1
    }
  }
}

// Each list has a number for each changed row, in their new order.
pub data Placing { new_places: List<Int>, ranks: List<Int> }

// `rows` has the changed rows in their new order. Each search gallops on from the last, so the new
// places never fall, even if the comparison contradicts itself.
pub fn find_places_and_ranks<T, E>(
  items: [T],
  listed: [Int],
  rows: [Int],
  before: fn(T, T) -> Bool fails E,
) -> Placing fails E {
  proved require is_rising(listed), are_below(listed, items.size), are_below(rows, items.size)
  claim if succeeds {
    result.new_places.size == rows.size and never_falls(result.new_places)
  }

  claim if succeeds { are_below(result.new_places, items.size - listed.size + 1) }
  claim if succeeds { are_possible(result.ranks, result.new_places, rows.size) }
  claim if succeeds and is_order(before) and are_in_order(items, rows, rows.size, before) {
    every k in 0..rows.size {
      is_new_place(items, old_places_of(listed), rows[k], result.new_places[k], before)
    }
  }

  claim if succeeds and is_order(before) {
    every k in 0..rows.size {
      is_rank(items, old_places_of(listed), rows, result.new_places, result.ranks, k, before)
    }
  }

  proof listing.rising_rows_spread(listed, items.size)
  old_places = List.filled_by(listed.size, k => listed[k] - k)
  var new_places = List.filled(rows.size, 0), ranks = List.filled(rows.size, 0)
  var place = 0, passed = 0
  prove old_places == old_places_of(listed)
  for k, row in rows {
    invariant 0 <= place <= items.size - listed.size and 0 <= passed <= below(old_places, place + 1)
    invariant new_places.size == rows.size and never_falls(new_places[..k])
    invariant (k == 0 and place == 0) or (k > 0 and place == new_places[k - 1])
    invariant every j in 0..k { 0 <= new_places[j] <= place }
    invariant if is_order(before) and are_in_order(items, rows, rows.size, before) {
      every j in 0..k {
        is_new_place(items, old_places, rows[j], new_places[j], before)
      }
    }

    invariant if is_order(before) {
      every j in 0..k {
        is_rank(items, old_places, rows, new_places, ranks, j, before)
      }
    }

    proof if k > 0 {
      compare_three(items, unlisted_row(old_places, place - 1), row, rows[k - 1], before)
    }

    start = place
    place = next_place(items, old_places, row, start, passed, before)
    prove if is_order(before) and are_in_order(items, rows, rows.size, before) {
      is_new_place(items, old_places, row, place, before)
    }

    // A tie that reaches back through the whole gap may include the last changed row.
    tie = tie_start(items, old_places, row, start, place, passed, before)
    shares_rank = k > 0 and tie == start and not before(items[rows[k - 1]], items[row])
    ranks[k] = if shares_rank { ranks[k - 1] } else { tie + k + 1 }
    new_places[k] = place
    passed = listed_ahead(old_places, place, passed)
  }

  Placing { new_places, ranks }
}

// Finds the row's new place, from `start` on. `passed` listed rows are known to have been ahead of
// the unlisted one at that index.
fn next_place<T, E>(
  items: [T],
  old_places: [Int],
  row: Int,
  start: Int,
  passed: Int,
  before: fn(T, T) -> Bool fails E,
) -> Int fails E {
  spec last = items.size - old_places.size
  proved require never_falls(old_places), 0 <= row < items.size, 0 <= start <= last
  proved require 0 <= passed <= below(old_places, start + 1)
  claim if succeeds { start <= result <= last }
  claim if succeeds and is_order(before) and result > start {
    precedes(items, unlisted_row(old_places, result - 1), row, before)
  }

  claim if succeeds and is_order(before) and result < last {
    not precedes(items, unlisted_row(old_places, result), row, before)
  }

  start + gallop.count_wins(items.size - old_places.size - start, steps => {
    index = start + steps
    goes_first(items, index + listed_ahead(old_places, index, passed), row, before)
  })
}

// Returns the index of the first unlisted row in `start..place` that ties with this row, or `place`
// if none does. It tries the nearest first, and then halves, since a gallop could take too many.
fn tie_start<T, E>(
  items: [T],
  old_places: [Int],
  row: Int,
  start: Int,
  place: Int,
  passed: Int,
  before: fn(T, T) -> Bool fails E,
) -> Int fails E {
  proved require never_falls(old_places), 0 <= row < items.size
  proved require 0 <= start <= place <= items.size - old_places.size
  proved require 0 <= passed <= below(old_places, start + 1)
  claim if succeeds { start <= result <= place }
  claim if succeeds and is_order(before) {
    is_tie_start(items, old_places, row, start, result, place, before)
  }

  var low = start, high = place, index = place - 1
  while low < high {
    invariant start <= low <= high <= place and (low == high or low <= index < high)
    invariant if is_order(before) {
      (low == start or beats(items, unlisted_row(old_places, low - 1), row, before))
        and (high == place or not beats(items, unlisted_row(old_places, high), row, before))
    }

    decreases high - low

    other = index + listed_ahead(old_places, index, passed)
    if before(items[other], items[row]) { low = index + 1 } else { high = index }
    index = low + (high - low) / 2
  }

  low
}

// Counts the listed rows that were ahead of the unlisted one at `index`, given that `known` were.
fn listed_ahead(old_places: [Int], index: Int, known: Int) -> Int {
  require 0 <= known <= old_places.size
  claim known <= result <= old_places.size
  claim if never_falls(old_places) and known <= below(old_places, index + 1) {
    result == below(old_places, index + 1)
  }

  known + gallop.from_start(old_places[known..], place => place <= index)
}
