// Checks how much memory the calls take. engine/sharing.tests has what threads hold together.

import powersort
import sim
import tasks { Limits }
import ./model { Standing, after_a_round, is_ahead, shuffled, table_of }

// This is README.md's limit, and isn't taken from the code.
const most_for_a_thread = 8192

const standing_bytes = 16

// Two runs whose items take turns, so that their merge needs all the room that it can get.
fn interleaved(size: Size) -> List<Standing> {
  half = size.ceil_div(2)
  table_of(List.filled_by(size, k => if k < half { -2 * k - 1 } else { -2 * (k - half) }))
}

fn any_shape(size: Size) -> List<Standing> {
  each(shuffled(size), interleaved(size), after_a_round(1, 200_000)[..size].list())
}

fn bytes_to_sort(edit table: [Standing]) -> Int {
  is_plain = each(true, false)
  sim.bytes_allocated(() => {
    if is_plain {
      powersort.sort_plain(edit table, is_ahead)
    } else {
      powersort.sort(edit table, is_ahead)
    }
  })
}

test "all that's allocated has room for at most half of the records" {
  var table = any_shape(each(33, 100, 1023, 1024, 5001, 16_383, 40_000))
  expect bytes_to_sort(edit table) <= table.size / 2 * standing_bytes
}

test "a small sort allocates at most 3 bytes for each record" {
  var table = any_shape(each(33, 100, 1023, 1024, 5001, 16_384))
  expect sim.bytes_allocated(() => powersort.sort(edit table, is_ahead)) <= 3 * table.size
}

// A sweep has four numbers for each page, which has at least 128 records.
fn page_bytes(size: Size) -> Int { size / 128 * 4 * 8 }

test "one thread has room for at most 8,192 records, however many there are" {
  var table = any_shape(each(16_386, 70_000))
  expect bytes_to_sort(edit table) <= most_for_a_thread * standing_bytes + page_bytes(table.size)
}

data Named { standing: Standing, name: Text }

const name_bytes = 200

test "scratch space copies the text of at most half of the records, and at most 8,192" {
  size = each(33, 100, 1023, 1024, 5001, 16_383, 16_385, 40_000)
  var table = any_shape(size).map(standing => Named { standing, name: "n".repeat(name_bytes) })

  var copies = List<Named>()
  bytes_each = sim.bytes_allocated(() => copies = copy table) / size
  expect bytes_each > name_bytes and copies.size == size

  allocated = sim.bytes_allocated(() => {
    powersort.sort(edit table, (a, b) => is_ahead(a.standing, b.standing))
  })

  pages = if size > 2 * most_for_a_thread { page_bytes(size) } else { 0 }
  expect allocated <= min(size / 2, most_for_a_thread) * bytes_each + pages
}

// It's this wide so that the scratch space dwarfs whatever else a task takes.
data Wide { standing: Standing, padding: [Int; 30] = [0; 30] }

const wide_bytes = 256

// An isolated task does the threads' jobs one after another, and is stopped at its limit. So this
// fails if any job takes a second thread's room, or keeps its own once it's done.
test "each thread's job has room for at most 8,192 records, and frees it for the next" {
  original = any_shape(70_000)
  threads = each(2, 4)
  limits = Limits { memory: (original.size + most_for_a_thread * 5 / 4) * wide_bytes }
  expect tasks.isolated(limits, f: () => {
    var table = original.map(standing => Wide { standing })
    powersort.sort_parallel(edit table, (a, b) => is_ahead(a.standing, b.standing), threads)
    table.is_sorted_by(record => -record.standing.points)
  })
}
