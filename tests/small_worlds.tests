// Tries every small case, with thresholds so low that a few records reach every path.

import /engine/tuning { Tuning }
import ./model { Standing, has_same_records, is_ahead, simply_sorted, table_of }
import ./unreliable { Answers }
import ./ways { Way }

fn low_tuning() -> Tuning {
  plain = Tuning { min_run: 3, min_gallop: 1 }
  in_blocks = Tuning { ..plain, least_for_blocks: 0, least_shuffled: 3, sample: 4 }
  each(
    plain,
    Tuning { ..plain, min_run: 1 },
    Tuning { ..plain, min_gallop: 2 },
    Tuning { ..plain, min_run: 1, min_gallop: 2 },
    Tuning { ..plain, min_run: 1, scratch: 1 },
    Tuning { ..in_blocks, block: 8, piece: 2 },
    Tuning { ..in_blocks, block: 4, piece: 3 },
    Tuning { ..in_blocks, least_shuffled: 9, stray_block: 3, most_passed: 2 },
    Tuning { ..in_blocks, least_shuffled: 9, stray_block: 5, short_span: 0 },
  )
}

test "every table of up to seven records with four scores is sorted stably" {
  tuning = low_tuning()
  way = each(Way.all)
  for size in 0..=7 {
    for digits in 0..1 << (2 * size) {
      var table = table_of(List.filled_by(size, i => (digits >> (2 * i)) & 3))
      expected = simply_sorted(table)
      way.sort(edit table, tuning, is_ahead)
      expect table == expected
    }
  }
}

test "no series of up to 14 answers and a failure loses a record" {
  tuning = low_tuning()
  way = each(Way.all)
  original = table_of([0; 8])
  for bits in 1..1 << 15 {
    var table = copy original, answers = Answers { bits }
    way.sort(edit table, tuning, (_, _) => answers.next()) catch _ {}
    expect has_same_records(table, original)
  }
}
