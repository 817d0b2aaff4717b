// A made-up quiz league. The same size always gives the same league.

import random { Rng }

pub data Standing { player: Int, points: Int }

pub fn is_ahead(a: Standing, b: Standing) -> Bool { a.points > b.points }

// What has happened to the table since it was last sorted.
pub table Round | title: Str {
  rest          | "Nobody played"
  quiet         | "1 in 1,000 played"
  busy          | "1 in 20 played"
  upset         | "1 in 1,000 got any score"
  reversed      | "Listed from the bottom"
  shuffled      | "Shuffled"
}

const top_score = 100_000
const points_per_round = 500

// Returns a table that needs sorting after this kind of round.
pub fn table_after(round: Round, players: Size) -> List<Standing> {
  var rng = random.new(2027)

  // Most players are near the middle, and in a large league many are tied.
  var scores = List.filled_by(players, _ => rng.below(top_score / 2) + rng.below(top_score / 2))
  scores.sort_by_int(score => -score)
  var table = List.filled_by(players, player => Standing { player, points: scores[player] })

  match round {
    :rest => {}
    :quiet => play(edit table, 1000, edit rng)
    :busy => play(edit table, 20, edit rng)
    :upset => for edit standing in table {
      if rng.below(1000) == 0 { standing.points = rng.below(top_score) }
    }
    :reversed => table.reverse()
    :shuffled => rng.shuffle(edit table)
  }

  table
}

fn play(edit table: [Standing], one_in: Int, edit rng: Rng) {
  require one_in >= 1

  for edit standing in table {
    if rng.below(one_in) == 0 { standing.points += rng.between(1, points_per_round) }
  }
}
