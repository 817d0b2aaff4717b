import random

fn has_more(a: Int, b: Int) -> Bool { a > b }

test "rows are put in order, and those that tie go by position" (points: List<u8>) {
  rows = List.filled_by(points.size, row => row)
  expect in_order(points, rows, (a, b) => a % 4 < b % 4) == rows.sorted_by(row => points[row] % 4)
}

test "a row goes after the ties that were ahead of it, and before those that were behind" {
  points = [70, 90, 70, 70, 70, 50, 70]
  expect find_places_and_ranks(points, [0, 3, 6], [0, 3, 6], has_more).new_places == [1, 2, 3]
}

test "only unlisted rows count toward a place" {
  points = [0, 90, 99, 0, 80, 95, 70]
  expect find_places_and_ranks(points, [0, 2, 3, 5], [5, 0], has_more).new_places == [0, 3]
}

test "whatever the answers, the rows are kept and their places never fall" (seed: Int) {
  var rng = random.new(seed)
  table = List.filled_by(rng.below(200), row => row)
  listed = table.filter(_ => rng.chance(0.3))
  rows = in_order(table, listed, (_, _) => rng.chance(0.5))
  new_places = find_places_and_ranks(table, listed, rows, (_, _) => rng.chance(0.5)).new_places
  expect rows.sorted() == listed
  expect new_places.is_sorted() and new_places.all(place => 0 <= place <= table.size - listed.size)
}
