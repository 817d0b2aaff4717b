test "a stretch is measured from either end, in tests that grow with the log of its size" {
  for size in 0..70 {
    numbers = List.filled_by(size, i => i)
    for stretch in 0..=size {
      var forward = 0, backward = 0
      expect from_start(numbers, n => {
        forward += 1
        n < stretch
      }) == stretch

      expect from_end(numbers, n => {
        backward += 1
        n >= size - stretch
      }) == stretch

      expect max(forward, backward) <= max(2 * u64(stretch).bit_width(), 1)
    }
  }
}

test "the count is within the slice, whatever wins" (wins: List<Bool>) {
  expect from_start(wins, it_wins => it_wins) <= wins.size
  expect from_end(wins, it_wins => it_wins) <= wins.size
}

test "a merge is split after any number of items, with the left run's first among ties" {
  (left, right) = ([1, 2, 2, 5, 7], [0, 2, 5, 5])
  from_left = [0, 0, 1, 2, 3, 3, 4, 4, 4, 5]
  for count, lefts in from_left { expect split(left, right, count, (a, b) => a < b) == lefts }
}
