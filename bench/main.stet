// Times both of the package's sorts beside the standard library's, in milliseconds.

import powersort
import /demo/columns { Columns }
import /demo/league { Round, Standing, is_ahead }
import /demo/ordinary
import ./names { has_more_points, named }

const players = 4_000_000
const layout = Columns {}

// The best of three runs, each on a fresh copy.
fn time<T: Copy + Equal>(unsorted: [T], expected: [T], sort: fn(edit [T])) -> Text {
  var best = 1h
  for _ in 0..3 {
    var table = copy unsorted
    start = Clock.monotonic()
    sort(edit table)
    best = min(best, Clock.monotonic() - start)
    if table != expected { panic("the table is in the wrong order") }
  }

  "{best.ms()}"
}

fn main() {
  layout.print_row("{players.with_commas()} players", ["plain", "", "", "", "with a name"])
  layout.print_row("", ["sort_plain", "sort", "merge sort", "sort_with", "sort", "sort_with"])
  for round in Round.all {
    plain = league.table_after(round, players)
    plain_sorted = plain.sorted_by(standing => -standing.points)
    (owning, owning_sorted) = (plain.map(named), plain_sorted.map(named))
    layout.print_row(round.title, [
      time(plain, plain_sorted, (edit table) => powersort.sort_plain(edit table, is_ahead)),
      time(plain, plain_sorted, (edit table) => powersort.sort(edit table, is_ahead)),
      time(plain, plain_sorted, (edit table) => ordinary.merge_sort(edit table, is_ahead)),
      time(plain, plain_sorted, (edit table) => table.sort_with(is_ahead)),
      time(owning, owning_sorted, (edit table) => powersort.sort(edit table, has_more_points)),
      time(owning, owning_sorted, (edit table) => table.sort_with(has_more_points)),
    ])
  }
}
