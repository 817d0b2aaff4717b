// The simple stable sort that the package has to agree with, and tables to try it on.

import random

// `place` is where the record stood before the sort, so no two are the same.
pub data Standing { points: Int, place: Int }

pub fn is_ahead(a: Standing, b: Standing) -> Bool { a.points > b.points }

pub fn table_of(points: [Int]) -> List<Standing> {
  List.filled_by(points.size, place => Standing { points: points[place], place })
}

// Each record moves up, one place at a time, past those that it's ahead of.
pub fn simply_sorted(table: [Standing]) -> List<Standing> {
  var sorted = copy table
  for last in 1..sorted.size {
    var at = last
    while at > 0 and is_ahead(sorted[at], sorted[at - 1]) {
      sorted.swap(at, at - 1)
      at -= 1
    }
  }

  sorted
}

pub fn has_same_records(table: [Standing], original: [Standing]) -> Bool {
  table.sorted_by(record => record.place) == original
}

pub fn shuffled(size: Size) -> List<Standing> {
  var points = List.filled_by(size, i => i), rng = random.new(size)
  rng.shuffle(edit points)
  table_of(points)
}

// A table of up to `limit` records, in stretches that rise, fall, stay level or are shuffled.
pub fn patchwork(seed: Int, limit: Size) -> List<Standing> {
  var rng = random.new(seed), points = List<Int>()
  size = rng.below(limit + 1)
  spread = [2, 20, 2000][rng.below(3)]
  while points.size < size {
    var next = rng.below(spread)
    slope = rng.between(-3, 3)
    noise = [1, 1, 4, spread][rng.below(4)]
    for _ in 0..=rng.below(size - points.size) / rng.between(1, 4) {
      points.push(next + rng.below(noise))
      next += slope
    }
  }

  table_of(points)
}

// A table of up to `limit` records that was sorted, before some players scored, a few lost points,
// and newcomers were added.
pub fn after_a_round(seed: Int, limit: Size) -> List<Standing> {
  var rng = random.new(seed)
  size = rng.below(limit + 1)
  ties = [1, 3, 30][rng.below(3)]
  reach = 1 + size / ties / [1, 4, 40][rng.below(3)]
  gains = [0.01, 0.05, 0.3][rng.below(3)]
  losses = [0.0, 0.0, 0.01][rng.below(3)]
  var points = List.filled_by(size, place => {
    change = Int(rng.chance(gains)) - Int(rng.chance(losses))
    (size - place) / ties + change * rng.between(1, reach)
  })

  for edit newcomer in points.last_items(rng.below(size / 8 + 1)) { newcomer = rng.below(reach) }
  table_of(points)
}
