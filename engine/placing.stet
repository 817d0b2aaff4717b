// Makes all of a refresh's comparisons, and moves no record. A row is named by its position.
//
// For each changed row, sorting takes at most one comparison per binary digit of the table's size,
// and finding its place at most two, whatever the answers are.

import ./gallop

// Says whether one row ends up ahead of another. Of two that tie, the earlier one does.
fn goes_first<T, E>(items: [T], row: Int, other: Int, before: fn(T, T) -> Bool fails E) -> Bool
    fails E {
  if row < other { not before(items[other], items[row]) } else { before(items[row], items[other]) }
}

// Returns the rows in the order that they end up in.
pub fn in_order<T, E>(items: [T], rows: [Int], before: fn(T, T) -> Bool fails E) -> List<Int>
    fails E {
  var sorted = copy rows, spare = copy rows
  sort(items, edit sorted, edit spare, before)
  sorted
}

// This is a plain merge sort, since powersort's samples and gallops can waste comparisons.
fn sort<T, E>(items: [T], edit rows: [Int], edit spare: [Int], before: fn(T, T) -> Bool fails E)
    fails E {
  require rows.size <= spare.size
  decreases rows.size

  if rows.size < 2 { return }
  middle = rows.size / 2
  sort(items, edit rows[..middle], edit spare, before)
  sort(items, edit rows[middle..], edit spare, before)
  merge(items, rows[..middle], rows[middle..], edit spare[..rows.size], before)
  rows.copy_from(spare[..rows.size])
}

fn merge<T, E>(items: [T], a: [Int], b: [Int], edit out: [Int], before: fn(T, T) -> Bool fails E)
    fails E {
  require out.size == a.size + b.size

  var i = 0, j = 0
  while i + j < out.size {
    if j == b.size or (i < a.size and goes_first(items, a[i], b[j], before)) {
      out[i + j] = a[i]
      i += 1
    } else {
      out[i + j] = b[j]
      j += 1
    }
  }
}

// Returns each row's place, which is how many unlisted rows end up ahead of it. Each search gallops
// on from the last, so the places never fall, even if the comparison contradicts itself.
pub fn find_places<T, E>(
  items: [T],
  listed: [Int],
  rows: [Int],
  before: fn(T, T) -> Bool fails E,
) -> List<Int> fails E {
  unlisted = items.size - listed.size
  old_places = List.filled_by(listed.size, k => listed[k] - k)
  var places = List.filled(rows.size, 0), place = 0, passed = 0
  for k, row in rows {
    place += gallop.count_wins(unlisted - place, steps => {
      rank = place + steps
      goes_first(items, rank + listed_ahead(old_places, rank, passed), row, before)
    })

    places[k] = place
    passed = listed_ahead(old_places, place, passed)
  }

  places
}

// Counts the listed rows that were ahead of the unlisted one of this rank, given that `known` were.
fn listed_ahead(old_places: [Int], rank: Int, known: Int) -> Int {
  known + gallop.from_start(old_places[known..], place => place <= rank)
}
