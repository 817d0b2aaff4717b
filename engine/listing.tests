test "a repeated position counts once, and a row in both lists has left" {
  expect Listing.new(6, [5, 0, 5, 3], [3, 1, 1])
    == Listing { listed: [0, 1, 3, 5], changed: [0, 5], left: [1, 3] }
  expect Listing.new(0, [], []) == Listing { listed: [], changed: [], left: [] }
}

test "the lowest position outside the table is refused, in either list" {
  (lowest, highest) = (Int.min_value(), Int.max_value())
  expect Listing.new(3, [2, 7], [3]) fails OutsideTable { position: 3 }
  expect Listing.new(3, [9, 4, 0], [5]) fails OutsideTable { position: 4 }
  expect Listing.new(3, [3, -1], [-2, 1]) fails OutsideTable { position: -2 }
  expect Listing.new(0, [], [0]) fails OutsideTable { position: 0 }
  expect Listing.new(3, [highest], [lowest]) fails OutsideTable { position } and position == lowest
}
