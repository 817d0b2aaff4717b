// Tries every small case, with thresholds so low that a few records reach every path.

import /engine/indexed
import /engine/moves { Copying, Swapping }
import /engine/schedule
import /engine/tuning { Tuning }
import ./model { Standing, has_same_records, is_ahead, simply_sorted, table_of }

data GaveUp {}
type Way = copying | swapping | by_index

fn low_tuning() -> Tuning {
  plain = Tuning { min_run: 3, min_gallop: 1 }
  in_blocks = Tuning { ..plain, least_for_blocks: 0, least_shuffled: 3, sample: 4 }
  each(
    plain,
    Tuning { ..plain, min_run: 1 },
    Tuning { ..plain, min_gallop: 2 },
    Tuning { ..plain, min_run: 1, min_gallop: 2 },
    Tuning { ..plain, min_run: 1, scratch: 1 },
    Tuning { ..in_blocks, block: 8, piece: 2 },
    Tuning { ..in_blocks, block: 4, piece: 3 },
    Tuning { ..in_blocks, least_shuffled: 9, stray_block: 3, most_passed: 2 },
    Tuning { ..in_blocks, least_shuffled: 9, stray_block: 5, short_span: 0 },
  )
}

fn sort<E>(
  way: Way,
  edit table: [Standing],
  tuning: Tuning,
  before: fn(Standing, Standing) -> Bool fails E,
) fails E {
  match way {
    :copying => schedule.sort(Copying<Standing> {}, edit table, tuning, before)
    :swapping => schedule.sort(Swapping<Standing> {}, edit table, tuning, before)
    :by_index => indexed.sort(edit table, tuning, before)
  }
}

test "every table of up to seven records with four scores is sorted stably" {
  tuning = low_tuning()
  way = each(Way.all)
  for size in 0..=7 {
    for digits in 0..1 << (2 * size) {
      var table = table_of(List.filled_by(size, i => (digits >> (2 * i)) & 3))
      expected = simply_sorted(table)
      sort(way, edit table, tuning, is_ahead)
      expect table == expected
    }
  }
}

// The answers are the bits of a number. Its highest one marks where the comparison fails.
test "no series of up to 14 answers and a failure loses a record" {
  tuning = low_tuning()
  way = each(Way.all)
  original = table_of([0; 8])
  for answers in 1..1 << 15 {
    var table = copy original, rest = answers
    sort(way, edit table, tuning, (_, _) => {
      if rest == 1 { fail GaveUp {} }
      answer = rest & 1 == 1
      rest >>= 1
      answer
    }) catch _ {}

    expect has_same_records(table, original)
  }
}
