// Returns what a scan found, and where the strays are.
fn scanned(block: [Int]) -> (Scan, List<Index>) {
  var spans = Spans.new(), indexes = [Index(0); lanes.capacity]
  scan = spans.scan(block, Tuning { min_run: 8, most_passed: 3 }, (a, b) => a < b)
  spans.list_strays(Index(block.size), edit indexes)
  (scan, copy indexes[..scan.strays])
}

test "a block that's in order has no strays, even where it ties" {
  expect scanned([1, 2, 2, 3]) == (Scan { start: 0, strays: 0 }, [])
}

test "a stray is an item that has to come before one on its left" {
  expect scanned([4, 5, 1, 6, 3, 2, 6, 7, 0]) == (Scan { start: 0, strays: 4 }, [2, 4, 5, 8])
}

test "a scan gives up at an item that belongs far to the right" {
  expect scanned([1, 9, 2, 3, 4, 0, 5]) == (Scan { start: 2, strays: 1, gave_up: true }, [5])
}

test "a scan gives up where most items are strays" {
  (scan, _) = scanned(List.filled_by(100, k => -k))
  expect scan.gave_up and scan.start >= 90
}
