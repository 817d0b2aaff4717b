// Why reversing a descent and inserting an item are both stable.

part of runs

proof fn reversing_sorts<T>(items: [T], reversed: [T], before: fn(T, T) -> Bool) {
  require is_order(before), every k in 1..items.size { before(items[k], items[k - 1]) }
  require reversed.size == items.size
  require every k in 0..items.size { identical(reversed[k], items[items.size - 1 - k]) }
  claim identical(reversed, simply_sorted(items, before))
  claim every k in 0..items.size - 1 { before(items[items.size - 1], items[k]) }

  if items.size == 0 { return }
  (rest, last) = (items[..items.size - 1], items[items.size - 1])
  reversing_sorts(rest, reversed[1..], before)
  prove every k in 0..rest.size { before(last, rest[k]) and not before(rest[k], last) } by {
    ranking.compare_three(last, rest[k], rest[rest.size - 1], before)
    ranking.compare_three(rest[k], last, rest[k], before)
  }

  ranking.passing_sorts_alike([], [last], rest, [], before)
  ranking.sorted_apart([last], rest, before)
  ranking.compare_three(last, last, last, before)
  ranking.run_stays([last], before)
  prove identical(items, rest + [last]) and identical(reversed, [last] + reversed[1..])
}

proof fn inserting_sorts<T>(now: [T], was: [T], at: Int, passed: Int, before: fn(T, T) -> Bool) {
  spec end = at + passed + 1

  require is_order(before),
    0 <= at,
    0 <= passed,
    end <= was.size,
    is_run(was, at + 1, was.size, before)
  require passed == 0 or before(was[end - 1], was[at])
  require end == was.size or not before(was[end], was[at])
  require keeping.differs_within(now, was, at, end),
    identical(now[at..end], was[at + 1..end] + [was[at]])

  claim is_run(now, at, now.size, before) and sorts_alike(now, was, before)

  item = was[at]
  prove every k in at + 1..end { before(was[k], item) and not before(item, was[k]) } by {
    ranking.compare_three(was[end - 1], was[k], item, before)
  }

  prove every k in end..was.size { not before(was[k], item) } by {
    ranking.compare_three(was[k], was[end], item, before)
  }

  ranking.passing_sorts_alike(was[..at], was[at + 1..end], [item], was[end..], before)
  prove identical(now, was[..at] + was[at + 1..end] + [item] + was[end..])
  prove identical(was, was[..at] + [item] + was[at + 1..end] + was[end..])
  prove every k in at..end - 1 { identical(now[k], was[k + 1]) }
}
