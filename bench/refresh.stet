// Times a refresh beside a sort of the whole table, in milliseconds, as more rows change.

import powersort
import random
import /demo/columns { Columns }
import /demo/league { Standing, is_ahead }
import ./names { has_more_points, named }

const players = 4_000_000
const most_points = 500
const layout = Columns {}

// The median of five runs, each on a fresh copy.
fn time<T: Copy + Equal, E>(unsorted: [T], expected: [T], work: fn(edit [T]) fails E) -> Text
    fails E {
  times = List.filled_by(5, _ => {
    var table = copy unsorted
    start = Clock.monotonic()
    work(edit table)
    taken = Clock.monotonic() - start
    if table != expected { panic("the table is in the wrong order") }
    taken
  })

  (times.sorted()[2].float_seconds() * 1000.0).to_fixed(2)
}

fn time_round(sorted: [Standing], changed: [Int], title: Str, sign: Int) {
  var plain = copy sorted, rng = random.new(2027)
  for row in changed { plain[row].points += sign * rng.between(1, most_points) }
  plain_sorted = plain.sorted_by(standing => -standing.points)
  (owning, owning_sorted) = (plain.map(named), plain_sorted.map(named))
  layout.print_row("{title} for {changed.size.with_commas()}", [
    time(
      plain,
      plain_sorted,
      (edit table) => _ = powersort.refresh(edit table, is_ahead, changed, []),
    ),
    time(plain, plain_sorted, (edit table) => powersort.sort_plain(edit table, is_ahead)),
    time(
      owning,
      owning_sorted,
      (edit table) => _ = powersort.refresh(edit table, has_more_points, changed, []),
    ),
    time(owning, owning_sorted, (edit table) => powersort.sort(edit table, has_more_points)),
  ])
}

fn main() {
  sorted = league.table_after(:rest, players)
  var rows = List.filled_by(players, row => row), rng = random.new(2027)
  rng.shuffle(edit rows)
  layout.print_row("{players.with_commas()} players", ["plain", "", "with a name"])
  layout.print_row("", ["refresh", "sort_plain", "refresh", "sort"])
  for (title, sign) in [("Gains", 1), ("Penalties", -1)] {
    for count in [1, 40, 400, 4000, 40_000, 200_000, 1_000_000, players] {
      time_round(sorted, rows[..count], title, sign)
    }
  }
}
