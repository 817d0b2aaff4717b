// Times both of the package's sorts beside the standard library's, in milliseconds.

import powersort
import /demo/league { Round, Standing, is_ahead }
import /demo/ordinary

const players = 4_000_000

data Named { name: Text, points: Int }

fn named(standing: Standing) -> Named {
  Named { name: "player number {standing.player}", points: standing.points }
}

fn has_more_points(a: Named, b: Named) -> Bool { a.points > b.points }

// The best of three runs, each on a fresh copy.
fn time<T: Copy + Equal>(unsorted: [T], expected: [T], sort: fn(edit [T])) -> Text {
  var best = 1h
  for _ in 0..3 {
    var table = copy unsorted
    start = Clock.monotonic()
    sort(edit table)
    best = min(best, Clock.monotonic() - start)
    if table != expected { panic("the table is in the wrong order") }
  }

  "{best.ms()}"
}

fn print_row(title: Str, cells: [Text]) {
  Console.print(title.pad_end(24) + cells.map(cell => cell.pad_start(12)).join(""))
}

fn main() {
  print_row("{players.with_commas()} players", ["plain", "", "", "", "with a name"])
  print_row("", ["sort_plain", "sort", "merge sort", "sort_with", "sort", "sort_with"])
  for round in Round.all {
    plain = league.table_after(round, players)
    plain_sorted = plain.sorted_by(standing => -standing.points)
    (owning, owning_sorted) = (plain.map(named), plain_sorted.map(named))
    print_row(round.title, [
      time(plain, plain_sorted, (edit table) => powersort.sort_plain(edit table, is_ahead)),
      time(plain, plain_sorted, (edit table) => powersort.sort(edit table, is_ahead)),
      time(plain, plain_sorted, (edit table) => ordinary.merge_sort(edit table, is_ahead)),
      time(plain, plain_sorted, (edit table) => table.sort_with(is_ahead)),
      time(owning, owning_sorted, (edit table) => powersort.sort(edit table, has_more_points)),
      time(owning, owning_sorted, (edit table) => table.sort_with(has_more_points)),
    ])
  }
}
