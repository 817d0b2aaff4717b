// Sorts four million standings after each kind of round, and checks the order and the cost.

import powersort
import /demo/league { Round, Standing, is_ahead }

const players = 4_000_000

data Named { standing: Standing, name: Text }

fn named(standing: Standing) -> Named { Named { standing, name: "player {standing.player}" } }

fn check<T: Copy + Equal>(
  name: Str,
  round: Round,
  unsorted: [T],
  expected: [T],
  sort: fn(edit [T]),
) {
  var table = copy unsorted
  start = Clock.monotonic()
  sort(edit table)
  time = Clock.monotonic() - start
  Console.print("{round.title}: {name} took {time}")

  if table != expected { panic("{name} left the table in the wrong order") }
  if round is not :shuffled and time > 1s { panic("{name} took over a second") }
}

fn main() {
  for round in Round.all {
    unsorted = league.table_after(round, players)
    expected = unsorted.sorted_by(standing => -standing.points)
    check("sort", round, unsorted, expected, (edit table) => powersort.sort(edit table, is_ahead))
    check("sort_plain", round, unsorted, expected, (edit table) => {
      powersort.sort_plain(edit table, is_ahead)
    })

    // Only a built program has real threads.
    check("sort_plain_parallel", round, unsorted, expected, (edit table) => {
      powersort.sort_plain_parallel(edit table, is_ahead)
    })

    check("sort_parallel", round, unsorted.map(named), expected.map(named), (edit table) => {
      powersort.sort_parallel(edit table, (a, b) => is_ahead(a.standing, b.standing))
    })
  }
}
