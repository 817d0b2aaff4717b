import ./moves { Copying }

// Returns the size of the last run, and the numbers as they're left. Only the tens are compared.
fn last_run(numbers: [Int], min_size: Size) -> (Int, List<Int>) {
  var items = copy numbers
  found = find(edit items, (a, b) => a / 10 < b / 10)
  size = max(found, min(min_size, items.size))
  extend(Copying<Int> {}, edit items[items.size - size..], found, (a, b) => a / 10 < b / 10)
  (size, items)
}

expect last_run([], 4) == (0, [])
expect last_run([10], 4) == (1, [10])

test "an ascending run goes on through ties" {
  expect last_run([20, 10, 20, 31, 30], 1) == (4, [20, 10, 20, 31, 30])
}

test "a descending run is reversed, and stops at a tie" {
  expect last_run([40, 31, 30, 20, 10], 1) == (3, [40, 31, 10, 20, 30])
}

test "a short run is extended, and ties keep their order" {
  expect last_run([40, 21, 10, 20, 11, 30], 5) == (5, [40, 10, 11, 21, 20, 30])
}

test "a run that's long enough is neither cut nor extended" {
  expect last_run([50, 10, 20, 30, 40], 3) == (4, [50, 10, 20, 30, 40])
}

test "a run is its own items in order, and the rest stay put" (bytes: List<u8>, min_size: u8) {
  numbers = bytes.map(Int)
  (size, items) = last_run(numbers, min_size)
  start = numbers.size - size
  expect items == numbers[..start] + numbers[start..].sorted_by(n => n / 10)
}

test "an item finds its place, whatever the guess" {
  run = [10, 20, 20, 30, 40]
  item = each(5, 10, 15, 20, 35, 40, 45)
  guess = each(0..5)
  expect find_place(run, item, guess, (a, b) => a < b) == run.count(other => other < item)
}

// A search would take about four comparisons for each.
test "items that lead up to a stray one in order take two comparisons each" {
  var items = List.filled_by(30, i => i + 2) + [1, 99], count = 0
  extend(Copying<Int> {}, edit items, 2, (a, b) => {
    count += 1
    a < b
  })

  expect items.is_sorted()
  expect count <= 2 * 32
}
