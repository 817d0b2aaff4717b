import ./moves { Copying }

// Returns the size of the first run, and the numbers as they're left. Only the tens are compared.
fn first_run(numbers: [Int], min_size: Size) -> (Int, List<Int>) {
  var items = copy numbers
  size = make_run(Copying<Int> {}, edit items, min_size, (a, b) => a / 10 < b / 10)
  (size, items)
}

expect first_run([], 4) == (0, [])
expect first_run([10], 4) == (1, [10])

test "an ascending run goes on through ties" {
  expect first_run([11, 10, 20, 30, 20], 1) == (4, [11, 10, 20, 30, 20])
}

test "a descending run is reversed, and stops at a tie" {
  expect first_run([40, 30, 20, 21, 10], 1) == (3, [20, 30, 40, 21, 10])
}

test "a short run is extended, and ties keep their order" {
  expect first_run([21, 10, 20, 11, 30, 0], 5) == (5, [10, 11, 21, 20, 30, 0])
}

test "a run that's long enough is neither cut nor extended" {
  expect first_run([10, 20, 30, 40, 0], 3) == (4, [10, 20, 30, 40, 0])
}

test "a run is its own items in order, and the rest stay put" (bytes: List<u8>, min_size: u8) {
  numbers = bytes.map(Int)
  (size, items) = first_run(numbers, min_size)
  expect size >= min(Int(min_size), numbers.size)
  expect items == numbers[..size].sorted_by(n => n / 10) + numbers[size..]
}

test "an item finds its place, whatever the guess" {
  run = [10, 20, 20, 30, 40]
  item = each(5, 10, 15, 20, 35, 40, 45)
  guess = each(1..=5)
  expect find_place(run, item, guess, (a, b) => a < b) == run.count(other => other <= item)
}

// A search would take about four comparisons for each.
test "items that follow a stray one in order take two comparisons each" {
  var items = [1, 99] + List.filled_by(30, i => i + 2), count = 0
  size = make_run(Copying<Int> {}, edit items, 32, (a, b) => {
    count += 1
    a < b
  })

  expect size == 32 and items.is_sorted()
  expect count <= 2 * 32
}
