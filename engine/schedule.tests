import ./moves { Copying }

// The paper's definition: the fewest halvings of the slice that separate the two midpoints.
fn power_by_halving(start: Size, middle: Size, end: Size, total: Size) -> Int {
  var power = 1
  while (i128(start + middle) << power) / (2 * total)
      == (i128(middle + end) << power) / (2 * total) {
    power += 1
  }

  power
}

test "each boundary in a small slice has the power that the paper gives it" {
  for total in 2..=24 {
    for end in 2..=total {
      for middle in 1..end {
        for start in 0..middle {
          expected = power_by_halving(start, middle, end, total)
          expect boundary_power(start, middle, end, total) == expected
        }
      }
    }
  }
}

test "powers are exact, and fit the stack, in the largest slices" {
  total = each(1 << 56, (1 << 56) - 1)
  start = each(0, total / 3, total / 2 - 1, total - 2)
  power = boundary_power(start, start + 1, start + 2, total)
  expect power == power_by_halving(start, start + 1, start + 2, total)
  expect power < 64
}

// Sorts runs of these sizes, listed from the end, and returns how many items each merge joined, in
// order. Each item is a key and the number of its run. Two runs are taken to be merged once their
// items are compared.
fn merge_sizes(sizes: [Size]) -> List<Int> {
  var items = List<(Int, Int)>()
  for run, size in reverse sizes {
    for key in 0..size { items.push((key, run)) }
  }

  var groups = List.filled_by(sizes.size, run => run), newest = 0, merged = List<Int>()
  sort(Copying<(Int, Int)> {}, edit items, Tuning { min_run: 1 }, (later, earlier) => {
    (left, right) = (groups[earlier.1], groups[later.1])
    if earlier.1 > newest {
      newest = earlier.1  // This comparison only finds where a run ends.
    } else if left != right {
      groups = groups.map(group => if group == right { left } else { group })
      merged.push(
        List.filled_by(sizes.size, run => if groups[run] == left { sizes[run] } else { 0 }).sum()
      )
    }

    later.0 < earlier.0
  })

  merged
}

test "short runs are merged with each other before they join a long one" {
  expect merge_sizes([4, 4, 4, 4]) == [8, 8, 16]
  expect merge_sizes([40, 2, 2, 4]) == [6, 8, 48]
  expect merge_sizes([4, 2, 2, 40]) == [6, 8, 48]
  expect merge_sizes([10, 6, 6, 28, 2, 4]) == [16, 22, 6, 34, 56]
}

test "the minimum run divides a slice almost evenly" {
  expect [0, 5, 32, 33, 1000, 1 << 20].map(n => Tuning.for_size(n).min_run)
    == [1, 5, 32, 17, 32, 32]
}
