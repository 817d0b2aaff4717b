// What the sort of the changed rows and the search for their places rely on.

part of placing

// Of two different rows just one precedes the other, and there are no circles.
pub proof fn compare_three<T>(items: [T], a: Int, b: Int, c: Int, before: fn(T, T) -> Bool) {
  spec are_rows =
    is_order(before) and 0 <= a < items.size and 0 <= b < items.size and 0 <= c < items.size

  claim if are_rows {
    precedes(items, a, b, before) == (a != b and not precedes(items, b, a, before))
  }

  claim if are_rows and precedes(items, a, c, before) {
    precedes(items, a, b, before) or precedes(items, b, c, before)
  }

  if not are_rows { return }
  (x, y, z) = (items[a], items[b], items[c])
  ranking.compare_three(x, y, z, before)
  ranking.compare_three(y, z, x, before)
  ranking.compare_three(z, x, y, before)
}

proof fn halves_are_kept(front: [Int], back: [Int], was: [Int]) {
  require front.size <= was.size
  require is_permutation(front, was[..front.size]), is_permutation(back, was[front.size..])
  claim is_permutation(front + back, was)
}
