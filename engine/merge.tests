import /tests/unreliable { Answers }
import ./moves { Copying, Swapping }

// Each item is a key and a label, and only the keys are compared.
type Item = (Int, Int)
type Key = Int where 0 <= it < 8
type Keys = List<Key> where it.size >= 1

fn labeled(keys: [Int]) -> List<Item> { List.filled_by(keys.size, i => (keys[i], i)) }

// Merges two runs, checks the result, and returns how many comparisons that took.
fn checked_merge(left: [Int], right: [Int], min_gallop: Streak) -> Int {
  var items = labeled(left + right)
  var merger = Merger<Item>.new(items.size / 2, min_gallop)
  var count = 0
  expected = items.sorted()
  merger.merge(Swapping<Item> {}, edit items, left.size, (a, b) => {
    count += 1
    a.0 < b.0
  })

  expect items == expected
  count
}

test "a merge puts the left run's items first among ties" (left: Keys, right: Keys) {
  for min_gallop in [1, 2, 7] {
    _ = checked_merge(left.map(Int).sorted(), right.map(Int).sorted(), min_gallop)
  }
}

// The longer run decides which way the merge goes.
test "runs that take turns in long stretches are galloped through, in both directions" {
  (left_stretch, right_stretch) = each((500, 1000), (1000, 500))
  left = List.filled_by(10 * left_stretch, i => i / left_stretch * 2 + 1)
  right = List.filled_by(10 * right_stretch, i => i / right_stretch * 2)

  // Without galloping it would take about 15,000.
  expect checked_merge(left, right, 7) <= 20 * 20 + 10
}

test "runs that take turns item by item cost one comparison for each" {
  odds = List.filled_by(1000, i => 2 * i + 1)
  evens = List.filled_by(each(999, 1000), i => 2 * i)
  expect checked_merge(odds, evens, 7) <= 2002
}

test "only the part where two runs overlap is set aside" {
  var items = labeled([1, 2, 3, 6, 7, 4, 5, 8, 9, 10]), merger = Merger<Item>.new(5, 7)
  merger.merge(Copying<Item> {}, edit items, 5, (a, b) => a.0 < b.0)
  expect items.is_sorted() and merger.scratch.size == 2
}

test "runs that are longer than the scratch space are merged too" (left: Keys, right: Keys) {
  var items = labeled(left.map(Int).sorted() + right.map(Int).sorted())
  var merger = Merger<Item>.new(each(0, 1, 3), 7)
  expected = items.sorted()
  merger.merge(Swapping<Item> {}, edit items, left.size, (a, b) => a.0 < b.0)
  expect items == expected and merger.scratch.size <= merger.capacity
}

fn keeps_every_item(mover: any Mover<Item>) {
  original = labeled([0; 8])
  (capacity, min_gallop) = each((4, 1), (4, 2), (4, 7), (1, 7))
  for middle in 1..8 {
    for bits in 1..1 << 13 {
      var items = copy original, merger = Merger<Item>.new(capacity, min_gallop)
      var answers = Answers { bits }
      merger.merge(mover, edit items, middle, (_, _) => answers.next()) catch _ {}
      expect items.sorted() == original
    }
  }
}

test "a merge keeps every item, whatever it's told and wherever it's stopped" {
  if each(true, false) {
    keeps_every_item(Copying<Item> {})
  } else {
    keeps_every_item(Swapping<Item> {})
  }
}
