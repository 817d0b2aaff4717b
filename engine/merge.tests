// Each item is a key and a label, and only the keys are compared.
type Item = (Int, Int)
type Key = Int where 0 <= it < 8

data GaveUp {}

fn two_runs(left: [Key], right: [Key]) -> List<Item> {
  keys = left.sorted() + right.sorted()
  List.filled_by(keys.size, i => (Int(keys[i]), i))
}

fn merge_at<E>(edit items: [Item], middle: Size, before: fn(Item, Item) -> Bool fails E) fails E {
  var merger = Merger<Item>.new(items.size)
  merger.merge(edit items, middle, before)
}

test "a merge puts the left run's items first among ties" (left: List<Key>, right: List<Key>) {
  var items = two_runs(left, right)
  expected = items.sorted()
  merge_at(edit items, left.size, (a, b) => a.0 < b.0)
  expect items == expected
}

// The answers are the bits of a number, so this tries every way that the first eight could go.
test "a merge keeps every item, whatever it's told and wherever it's stopped" {
  original = List.filled_by(8, i => (0, i))
  for middle in 0..=8 {
    for answers in 0..256 {
      for patience in 0..=8 {
        var items = copy original, asked = 0
        merge_at(edit items, middle, (_, _) => {
          if asked == patience { fail GaveUp {} }
          asked += 1
          (answers >> (asked - 1)) & 1 == 1
        }) catch _ {}

        expect items.sorted() == original
      }
    }
  }
}
