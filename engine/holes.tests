import random

test "any series of rotations gives what it does on a plain list" (seed: Int) {
  var rng = random.new(seed)
  var plain = List.filled_by(rng.between(1, 20), k => k)
  var holes = Holes.new(plain)
  for _ in 0..rng.below(40) {
    start = rng.below(plain.size)
    end = rng.between(start + 1, plain.size)
    count = rng.below(end - start)
    if rng.chance(0.5) {
      holes.rotate_left(start, end, count)
      plain[start..end].rotate_left(count)
    } else {
      holes.rotate_right(start, end, count)
      plain[start..end].rotate_right(count)
    }
  }

  expect holes.into_list() == plain
}
