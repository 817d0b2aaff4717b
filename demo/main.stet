// Sorts a made-up league table after several kinds of round, and shows how many comparisons and
// how much time that takes beside an ordinary merge sort.

import powersort
import ./columns { Columns }
import ./league { Round, Standing, is_ahead }
import ./ordinary

const layout = Columns { cell_width: 13 }

type Sorter = ordinary | powersort

data Outcome { table: List<Standing>, comparisons: Int, time: Duration }

fn sort_by(sorter: Sorter, edit table: [Standing], before: fn(Standing, Standing) -> Bool) {
  match sorter {
    :ordinary => ordinary.merge_sort(edit table, before)
    :powersort => powersort.sort_plain(edit table, before)
  }
}

// It sorts twice, so that counting doesn't add to the time.
fn measure(sorter: Sorter, unsorted: [Standing]) -> Outcome {
  var table = copy unsorted, comparisons = 0
  sort_by(sorter, edit table, (a, b) => {
    comparisons += 1
    is_ahead(a, b)
  })

  table.copy_from(unsorted)
  start = Clock.monotonic()
  sort_by(sorter, edit table, is_ahead)
  time = Clock.monotonic() - start
  Outcome { table, comparisons, time }
}

fn percent_saved(usual: Int, ours: Int) -> Text {
  if usual == 0 { "-" } else { "{(100.0 * F64(usual - ours) / F64(usual)).to_fixed(1)}%" }
}

fn players_wanted() -> Size? {
  match Env.args() {
    [] => 3_000_000
    [players] => Size.of(try players.to_int())
    else => none
  }
}

fn main() -> u8 {
  players = players_wanted() else {
    Log.line("usage: league [PLAYERS]")
    return 2
  }

  layout.print_row("{players.with_commas()} players", ["comparisons", "", "", "milliseconds"])
  layout.print_row("", ["merge sort", "powersort", "saved", "merge sort", "powersort"])
  for round in Round.all {
    unsorted = league.table_after(round, players)
    usual = measure(:ordinary, unsorted)
    ours = measure(:powersort, unsorted)
    if ours.table != usual.table { panic("the two sorts disagree") }

    layout.print_row(round.title, [
      usual.comparisons.with_commas(),
      ours.comparisons.with_commas(),
      percent_saved(usual.comparisons, ours.comparisons),
      "{usual.time.ms()}",
      "{ours.time.ms()}",
    ])
  }

  0
}
