// Why sorting the indexes sorts the items, and why each item can be found after it's been swapped.

part of indexed

spec fn in_turn(size: Int) -> List<Index> {
  opaque

  require 0 <= size <= most_items
  claim result.size == size and every k in 0..size { result[k] == k }

  range_list(0, size).map(k => Index(k))
}

// Without the last item they're sorted, and it's just where the simple sort would add it.
proof fn ranked_is_sorted<T>(indexes: [Index], items: [T], before: fn(T, T) -> Bool) {
  require is_order(before), indexes.size == items.size, names_each_once(indexes, items.size)
  require every last in 0..indexes.size {
    every k in 0..last {
      (a, b) = (items[indexes[k]], items[indexes[last]])
      not before(b, a) and (before(a, b) or indexes[k] < indexes[last])
    }
  }

  claim identical(picked(items, indexes), simply_sorted(items, before))
  decreases items.size

  if items.size == 0 { return }
  last = items.size - 1
  pigeonhole_in_range(indexes, index => index, 0, items.size)
  at = indexes.find_where(index => index == last) else never
  ranked_is_sorted(indexes.without(at), items[..last], before)
  ranking.added_at(items[..last], items[last], at, before)
}

// Where the item that began at `place` is, once the places before `at` are filled.
spec fn led_to(sources: [Index], place: Int, at: Int) -> Int {
  decreases at - place

  if 0 <= place < min(at, sources.size) and sources[place] > place {
    led_to(sources, sources[place], at)
  } else {
    place
  }
}

proof fn one_more_is_followed(now: [Index], was: [Index], place: Int, at: Int) {
  spec earlier = led_to(was, place, at)

  require now.size == was.size, 0 <= at < now.size, now[at] >= at
  require every k in 0..at { now[k] == was[k] }

  claim led_to(now, place, at + 1) == if earlier == at { Int(now[at]) } else { earlier }

  decreases at - place

  if 0 <= place < at and was[place] > place { one_more_is_followed(now, was, was[place], at) }
}

// Says that the places before `at` are filled, and that each of the others can find its item.
spec fn is_gathering<T: Exact>(
  items: [T],
  sources: [Index],
  first: [T],
  wanted: [Index],
  at: Int,
) -> Bool {
  size = items.size
  first.size == size
    and sources.size == size
    and wanted.size == size
    and 0 <= at <= size
    and first_are_below(wanted, size, size)
    and (every k in 0..at { identical(items[k], first[wanted[k]]) })
    and every k in at..size {
      place = led_to(sources, wanted[k], at)
      sources[k] == wanted[k]
        and at <= place < size
        and identical(items[place], first[wanted[k]])
        and every j in at..k { led_to(sources, wanted[j], at) != place }
    }
}

proof fn one_more_is_gathered<T: Exact>(
  now: ([T], [Index]),
  was: ([T], [Index]),
  first: [T],
  wanted: [Index],
  at: Int,
) {
  spec source = led_to(was.1, wanted[at], at)

  require 0 <= at < first.size, is_gathering(was.0, was.1, first, wanted, at)
  require identical(now.0, was.0.swapped(at, source)), now.1.size == was.1.size
  require every k in 0..now.1.size {
    now.1[k] == if k == at { source } else { was.1[k] }
  }

  claim is_gathering(now.0, now.1, first, wanted, at + 1)

  prove every k in at + 1..first.size {
    earlier = led_to(was.1, wanted[k], at)
    led_to(now.1, wanted[k], at + 1) == if earlier == at { source } else { earlier }
  } by {
    one_more_is_followed(now.1, was.1, wanted[k], at)
  }
}
