fn Plan.new_positions(self) -> List<Int> { List.filled_by(@size, row => @new_position(row)) }

test "unlisted rows fill the positions that are left, in order" {
  plan = Plan.new(6, [1, 3, 5], [5, 1, 3], [2, 3, 3])
  expect plan.new_positions() == [0, 4, 1, 5, 3, 2]
  expect plan.stretches(plan.blocks()) == [Stretch { first: 1, last: 5 }]
}

test "rows between two that change places are in no stretch, however many there are" {
  last = (1 << 50) - 1
  plan = Plan.new(last + 1, [0, last], [last, 0], [0, last - 1])
  expect plan.blocks().size == 3 and plan.new_position(last - 1) == last - 1
  expect plan.stretches(plan.blocks())
    == [Stretch { first: 0, last: 0 }, Stretch { first: last, last }]
}

test "the blocks send each row to its new position" {
  plan = Plan.new(9, [2, 3, 7], each([2, 3, 7], [7, 2, 3]), [each(0..3), each(2..5), each(4..7)])
  sent = plan.blocks().flat_map(block => List.filled_by(block.end - block.start, k => block.to + k))
  expect sent == plan.new_positions()
  expect sent.sorted() == List.filled_by(9, row => row)
}
