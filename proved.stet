// Proves that the package never panics. That can't be a claim of the calls themselves, since there
// it would also be about each program's own comparison.

import ./engine/ranking { is_order }
import ./engine/refreshing { is_promise_kept, ranks_are_fair }
import ./powersort { OutsideTable, Report }

pub data OutOfAnswers {}

// The comparison says anything at all, and fails once its answers run out.
pub fn sort_by_answers(edit items: [Int], take answers: List<Bool>) fails OutOfAnswers {
  claim is_permutation(items, old items)
  claim never panics except ["deep recursion"]
  claim terminates

  powersort.sort(edit items, (_, _) => answers.pop() else fail OutOfAnswers {})
}

// Makes each of the four calls, with any comparison that doesn't panic itself.
pub fn sort_each_way<T: Plain, E>(
  edit items: [T],
  threads: Size,
  before: pure fn(T, T) -> Bool fails E,
) fails E {
  claim never panics except ["deep recursion"]

  powersort.sort(edit items, before)
  powersort.sort_plain(edit items, before)
  powersort.sort_parallel(edit items, before, threads)
  powersort.sort_plain_parallel(edit items, before, threads)
}

// An ordinary comparison, which has ties, is one that the claims about order cover.
pub proof fn most_points_first_is_an_order() { claim is_order<(Int, Text)>((a, b) => a.0 > b.0) }

pub data Standing { name: Text, points: Int }

// README.md's example, whose records own text. Its order is claimed without the engine's terms.
pub fn sort_standings(edit standings: [Standing]) {
  claim is_permutation(standings, old standings)
  claim every k in 1..standings.size { standings[k - 1].points >= standings[k].points }
  claim never panics except ["deep recursion"]
  claim terminates

  powersort.sort(edit standings, (a, b) => a.points > b.points)
}

// A program's release proves some of the claims again for its own items. This has all of them
// proved for items that are bare lists, which a proof treats differently from records that hold
// one.
pub fn sort_and_refresh_names(edit names: [Text], changed: [Int]) fails OutsideTable {
  claim is_permutation(names, old names)

  powersort.sort_parallel(edit names, (a, b) => a < b)
  _ = powersort.refresh(edit names, (a, b) => a < b, changed, left: [])
}

// A refresh whose comparison says anything at all, and fails once its answers run out.
pub fn refresh_by_answers(
  edit items: [Int],
  take answers: List<Bool>,
  changed: [Int],
  left: [Int],
) -> Report fails OutsideTable | OutOfAnswers {
  claim is_permutation(items, old items)
  claim if fails { items == old items }
  claim if succeeds {
    every row in 0..items.size {
      result.new_position(row) is some(at) and items.get(at) == (old items)[row]
    }
  }

  claim never panics except ["deep recursion"]
  claim terminates

  powersort.refresh(edit items, (_, _) => answers.pop() else fail OutOfAnswers {}, changed, left)
}

// This also has the refresh's own claims proved for an unknown comparison.
pub fn refresh_by_any<T, E>(
  edit items: [T],
  before: pure fn(T, T) -> Bool fails E,
  changed: [Int],
  left: [Int],
) -> Report fails OutsideTable | E {
  claim never panics except ["deep recursion"]

  powersort.refresh(edit items, before, changed, left)
}

fn has_more_points(a: Standing, b: Standing) -> Bool { a.points > b.points }

// README.md's round. It's refused just when a position is outside the table.
pub fn refresh_standings(edit standings: [Standing], changed: [Int], left: [Int]) -> Report
    fails OutsideTable {
  claim succeeds == every position in changed + left { 0 <= position < standings.size }

  // Level players are never told different ranks, and more points always get a better one.
  claim if succeeds and is_promise_kept(old standings, changed + left, has_more_points) {
    every a in result.moves {
      every b in result.moves {
        (a.rank < b.rank) == (standings[a.to].points > standings[b.to].points)
      }
    }
  } by {
    ranks_are_fair(result, standings, old standings, changed, left, has_more_points)
  }

  claim never panics except ["deep recursion"]

  powersort.refresh(edit standings, has_more_points, changed, left)
}

pub fn look_up(report: Report, position: Int) -> Int? {
  claim never panics
  claim terminates

  report.new_position(position)
}
