// Times tables that are unlike a season's, tiny ones among them, in nanoseconds for each record.

import powersort
import random { Rng }
import /demo/columns { Columns }

const records = 1_000_000
const layout = Columns { title_width: 36 }

data Entry { key: Int, place: Int }
data Named { key: Int, name: Text }

table Shape | title: Str {
  sorted    | "Sorted"
  shuffled  | "Shuffled"
  few_sank  | "1 in 1,000 sank"
  many_sank | "1 in 20 sank"
  many_rose | "1 in 4 rose"
  jittered  | "All a little out"
  two_keys  | "Two keys, shuffled"
  sawtooth  | "16 runs, interleaved"
  peak      | "Rising, then falling"
  appended  | "A tenth appended"
}

fn Shape.key_at(self, place: Int, size: Int, edit rng: Rng) -> Int {
  match self {
    :sorted => place
    :shuffled => rng.below(size)
    :few_sank => if rng.below(1000) == 0 { place + rng.below(size / 20) } else { place }
    :many_sank => if rng.below(20) == 0 { place + rng.below(size / 20) } else { place }
    :many_rose => if rng.below(4) == 0 { place - rng.below(size / 20) } else { place }
    :jittered => place + rng.below(20)
    :two_keys => rng.below(2)
    :sawtooth => place % (size / 16) * 16 + rng.below(16)
    :peak => min(place, size - place)
    :appended => if place < size / 10 * 9 { place } else { rng.below(size) }
  }
}

// The best of five runs, each of which sorts every table of `size` records in a fresh copy.
fn time<T: Copy>(tables: [T], size: Size, sort: fn(edit [T])) -> Text {
  var best = 1h
  for _ in 0..5 {
    var fresh = copy tables
    start = Clock.monotonic()
    for at in 0..fresh.size by size { sort(edit fresh[at..at + size]) }
    best = min(best, Clock.monotonic() - start)
  }

  (best.float_seconds() * 1e9 / F64(tables.size)).to_fixed(1)
}

fn measure(shape: Shape, size: Size) {
  var rng = random.new(2027)
  plain = List.filled_by(records, place => {
    Entry { key: shape.key_at(place % size, size, edit rng), place }
  })

  named = plain.map(entry => Named { key: entry.key, name: "player number {entry.place}" })
  layout.print_row("{shape.title}, {size.with_commas()}", [
    time(plain, size, (edit table) => powersort.sort_plain(edit table, (a, b) => a.key < b.key)),
    time(named, size, (edit table) => powersort.sort(edit table, (a, b) => a.key < b.key)),
  ])
}

fn main() {
  layout.print_row("", ["sort_plain", "sort, named"])
  for size in [2, 5, 20, 100, 1000, 10_000] {
    measure(:sorted, size)
    measure(:shuffled, size)
  }

  for shape in Shape.all { measure(shape, records) }
}
