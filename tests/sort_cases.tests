// The owner's cases for the sorts. Those about memory are in memory.tests.

import powersort
import ./model { is_ahead, table_of }
import ./ways { Call }

data Player { name: Text, points: Int, seconds: Int }

fn names(table: [Player]) -> Text { table.map(player => player.name).join(", ") }

test "a second sort keeps the first one's order among its ties" {
  var table = [
    Player { name: "Ada", points: 80, seconds: 45 },
    Player { name: "Bo", points: 90, seconds: 50 },
    Player { name: "Cy", points: 80, seconds: 30 },
    Player { name: "Di", points: 80, seconds: 45 },
    Player { name: "Eve", points: 90, seconds: 20 },
  ]

  powersort.sort(edit table, (a, b) => a.seconds < b.seconds)
  expect names(table) == "Eve, Cy, Ada, Di, Bo"
  powersort.sort(edit table, (a, b) => a.points > b.points)
  expect names(table) == "Eve, Bo, Cy, Ada, Di"
}

test "ties keep their order on each side of the limits for indexes and for threads" {
  (size, last) = each((16_384, 16_383), (16_385, 16_383), (32_767, 32_766), (32_768, 32_766))
  rows = List.filled_by(size, row => row)
  var table = table_of(rows.map(row => row % 3))
  call = each(Call.all)
  if each(false, true) {
    call.run_parallel(edit table, is_ahead, threads: each(1, 2))
  } else {
    call.run(edit table, is_ahead)
  }

  expect table.map(record => record.place)
    == [2, 1, 0].flat_map(points => rows.filter(row => row % 3 == points))
  expect table[size - 1].place == last
}
