// Why sorting the indexes keeps each of them and gives the simple sort's order, and why following
// their cycles ends.

part of order

// Says that `Order.apply` has dealt with the cycles before `start`, and has followed that one as
// far as `at`. An index that has been followed names its own place.
spec fn is_in_cycle<T: Exact>(
  items: [T],
  was: [T],
  indexes: Indexes,
  sources: Indexes,
  start: Int,
  at: Int,
) -> Bool {
  size = items.size
  size == was.size
    and first_are_below(sources, size, size)
    and 0 <= start <= at <= size
    and (every k in 0..start { indexes[k] == k })
    and (at == start or (at < size and indexes[start] == start and indexes[at] != at))
    and (at == start or identical(items[at], was[start]))
    and every k in 0..size {
      source = Int(sources[k])
      if indexes[k] == k {
        identical(items[k], was[source])
          and (indexes[source] == source or (source == at and at != start))
          and (source != start or at == start)
      } else {
        indexes[k] == source
          and ((k == at and at != start) or identical(items[k], was[k]))
          and (indexes[source] != source or (source == start and at != start))
          and (source != at or at == start)
      }
    }
}

spec fn Piece.end(self) -> Int { @start + @size }

// Says that the piece's run has its first `count` indexes, in some order.
spec fn Piece.has_taken(self, indexes: Indexes, count: Int) -> Bool {
  is_taken(@run, indexes, @start, count)
}

spec fn is_taken(run: [Index], indexes: Indexes, start: Place, count: Int) -> Bool {
  opaque

  claim if result { 0 <= count <= run.size and start + count <= lanes.capacity }
  claim if count == 0 { result }

  0 <= count <= run.size
    and start + count <= lanes.capacity
    and is_permutation(run[..count], indexes[start..start + count])
}

spec fn Piece.with_next(self, indexes: Indexes, done: Int) -> Piece {
  if done < @size and indexes.get(@start + done) is some(index) {
    Piece { ..self, index }
  } else {
    self
  }
}

// Says that the piece has a next index, which may go one place further on.
spec fn Piece.is_open(self, done: Int) -> Bool { done < @size and @place < done }

spec fn have_same_bounds(now: [Piece], was: [Piece]) -> Bool {
  now.size == was.size
    and every k in 0..now.size { now[k].start == was[k].start and now[k].size == was[k].size }
}

spec fn only_places_differ(now: [Piece], was: [Piece], done: Int) -> Bool {
  have_same_bounds(now, was) and every k in 0..now.size {
    now[k].run == was[k].run
      and now[k].index == was[k].index
      and (done < now[k].size or now[k].place == 0)
  }
}

spec fn is_inserted(now: [Index], was: [Index], index: Index, place: Int) -> Bool {
  now.size == was.size
    and 0 <= place < now.size
    and now[place] == index
    and (every k in 0..place { now[k] == was[k] })
    and every k in place + 1..now.size { now[k] == was[k - 1] }
}

proof fn taken_are_below(piece: Piece, indexes: Indexes, count: Int, limit: Int) {
  require piece.has_taken(indexes, count), first_are_below(indexes, piece.start + count, limit)
  claim first_are_below(piece.run, count, limit)

  unfold is_taken(piece.run, indexes, piece.start, count)
  permutation_all(
    piece.run[..count],
    indexes[piece.start..piece.start + count],
    index => index < limit,
  )
  prove every k in 0..count { piece.run[..count][k] < limit }
}

proof fn one_more_taken(now: Piece, was: Piece, indexes: Indexes, done: Int, place: Int) {
  spec next = was.start + done

  require was.has_taken(indexes, done), 0 <= place <= done < longest_piece, next < lanes.capacity
  require now.start == was.start, is_inserted(now.run, was.run, indexes[next], place)

  claim now.has_taken(indexes, done + 1)

  prove is_permutation(was.run[..done], indexes[was.start..next])
  prove now.run[..done + 1] == was.run[..place] + [indexes[next]] + was.run[place..done]
  prove was.run[..done] == was.run[..place] + was.run[place..done]
  prove indexes[was.start..next + 1] == indexes[was.start..next] + [indexes[next]]
  prove is_permutation(now.run[..done + 1], indexes[was.start..next + 1])
}

proof fn piece_is_written(piece: Piece, now: Indexes, was: Indexes, first: Indexes, size: Place) {
  spec start = piece.start
  spec end = piece.end()

  require piece.has_taken(first, piece.size), end <= size, is_same(was, first, start, end)
  require is_same(now, was, 0, start), is_same(now, was, end, lanes.capacity)
  require now[start..end] == piece.run[..piece.size]

  claim is_permutation(now[..size], was[..size])

  prove is_permutation(piece.run[..piece.size], first[start..end])
  prove now[..size][start..end] == piece.run[..piece.size]
  prove was[..size][start..end] == first[start..end]
  keeping.reordered_within(now[..size], was[..size], start, end)
}

// Says that the piece's next index goes from `low` to `high` in its run, judging by the items on
// each side of that.
spec fn Piece.goes_between<T>(
  self,
  low: Int,
  high: Int,
  done: Int,
  items: [T],
  before: fn(T, T) -> Bool,
) -> Bool {
  done >= @size
    or (0 <= low <= high <= done
      and @index < items.size
      and first_are_below(@run, done, items.size)
      and (low == 0 or not before(items[@index], items[@run[low - 1]]))
      and (high == done or before(items[@index], items[@run[high]])))
}

// Says that it goes in one of `count` places, from `place` on.
spec fn Piece.goes_within<T>(
  self,
  count: Int,
  done: Int,
  items: [T],
  before: fn(T, T) -> Bool,
) -> Bool {
  @goes_between(@place, @place + count - 1, done, items, before)
}

// Says that it goes in one of `count` groups of places, from number `place` on.
spec fn Piece.is_in_groups<T>(
  self,
  count: Int,
  pairs: Int,
  done: Int,
  items: [T],
  before: fn(T, T) -> Bool,
) -> Bool {
  end = @place + count
  @goes_between(@place + min(@place, pairs), end + min(end, pairs) - 1, done, items, before)
}

// Says that the piece's run has its first `count` indexes, in the order of the simple sort.
spec fn Piece.has_sorted<T>(
  self,
  indexes: Indexes,
  count: Int,
  items: [T],
  before: fn(T, T) -> Bool,
) -> Bool {
  is_sorted(@run, indexes, @start, count, items, before)
}

spec fn is_sorted<T>(
  run: [Index],
  indexes: Indexes,
  start: Place,
  count: Int,
  items: [T],
  before: fn(T, T) -> Bool,
) -> Bool {
  opaque

  claim if count == 0 { result }

  not is_order(before)
    or (0 <= count <= lanes.capacity - start
      and stand_for(
        run,
        items,
        simply_sorted(picked(items, indexes[start..start + count]), before),
        0,
        count,
      ))
}

proof fn one_more_sorted<T>(
  now: Piece,
  was: Piece,
  indexes: Indexes,
  done: Int,
  items: [T],
  before: fn(T, T) -> Bool,
) {
  spec next = was.start + done

  require 0 <= done < min(was.size, longest_piece), first_are_below(indexes, next + 1, items.size)
  require was.has_sorted(indexes, done, items, before), was.goes_within(1, done, items, before)
  require was.index == indexes[next],
    now.start == was.start,
    is_inserted(now.run, was.run, was.index, was.place)

  claim now.has_sorted(indexes, done + 1, items, before)

  unfold is_sorted(now.run, indexes, now.start, done + 1, items, before)
  if not is_order(before) { return }
  unfold is_sorted(was.run, indexes, was.start, done, items, before)
  (taken, item) = (picked(items, indexes[was.start..next]), items[was.index])
  prove first_are_below(indexes[was.start..next], done, items.size)
  prove first_are_below(indexes[was.start..next + 1], done + 1, items.size)
  prove identical(picked(items, indexes[was.start..next + 1]), taken + [item])
  ranking.added_at(taken, item, was.place, before)
}

// The arrays are the indexes, and what they were before this batch and before the first.
proof fn batch_is_right<T>(
  pieces: [Piece],
  first: Int,
  all: Bounds,
  arrays: (Indexes, Indexes, Indexes),
  items: [T],
  before: fn(T, T) -> Bool,
) {
  spec now = arrays.0
  spec was = arrays.1
  spec start = all.at(all.depth, first)
  spec seen = picked(items, arrays.2[..all.size])
  spec goal = each_sorted(seen, all.list(all.depth), before)

  require is_order(before),
    0 <= first <= (1 << all.depth) - pieces.size,
    first_are_below(arrays.2, all.size, items.size)
  require every k in 0..pieces.size {
    pieces[k].start == all.at(all.depth, first + k)
      and pieces[k].end() == all.at(all.depth, first + k + 1)
  }

  require every piece in pieces { piece.has_sorted(was, piece.size, items, before) }
  require every piece in pieces { is_copy(now, piece.start, piece.end(), piece.run, 0) }
  require is_same(was, arrays.2, start, lanes.capacity), is_same(now, was, 0, start)
  require stand_for(was, items, goal, 0, start)

  claim stand_for(now, items, goal, 0, all.at(all.depth, first + pieces.size))

  bounds.each_level_covers(all, all.depth)
  prove first_are_below(arrays.2[..all.size], all.size, items.size)
  prove every k in 0..pieces.size {
    stand_for(now, items, goal, pieces[k].start, pieces[k].end())
  } by {
    ranking.part_is_sorted(seen, all.list(all.depth), first + k, before)
    prove stand_for(was, items, seen, pieces[k].start, pieces[k].end())
    piece_is_right(pieces[k], now, was, items, seen, goal, before)
  }

  prove every k in 0..pieces.size + 1 {
    stand_for(now, items, goal, 0, all.at(all.depth, first + k))
  } by {
    if k > 0 {
      prove stand_for(now, items, goal, pieces[k - 1].start, pieces[k - 1].end())
    }
  }
}

proof fn piece_is_right<T>(
  piece: Piece,
  now: Indexes,
  was: Indexes,
  items: [T],
  seen: [T],
  goal: [T],
  before: fn(T, T) -> Bool,
) {
  spec start = piece.start
  spec end = piece.end()

  require is_order(before),
    piece.has_sorted(was, piece.size, items, before),
    is_copy(now, start, end, piece.run, 0)
  require stand_for(was, items, seen, start, end), goal.size == seen.size
  require identical(goal[start..end], simply_sorted(seen[start..end], before))

  claim stand_for(now, items, goal, start, end)

  unfold is_sorted(piece.run, was, start, piece.size, items, before)
  prove first_are_below(was[start..end], piece.size, items.size)
  prove identical(picked(items, was[start..end]), seen[start..end])
  prove every k in start..end { identical(goal[k], goal[start..end][k - start]) }
}

// Says that each of a level's parts is a run, and that sorting `now` would still sort `was`.
spec fn is_sorted_at<T>(
  now: [T],
  was: [T],
  pieces: Bounds,
  level: Depth,
  before: fn(T, T) -> Bool,
) -> Bool {
  are_all_runs(now, pieces.list(level), before) and sorts_alike(now, was, before)
}

proof fn level_is_sorted<T>(
  indexes: Indexes,
  items: [T],
  was: [T],
  pieces: Bounds,
  level: Depth,
  before: fn(T, T) -> Bool,
) {
  spec goal = each_sorted(was, pieces.list(level), before)
  spec now = picked(items, indexes[..pieces.size])

  require level <= pieces.depth, was.size == pieces.size

  claim if is_order(before) and stand_for(indexes, items, goal, 0, pieces.size) {
    is_sorted_at(now, was, pieces, level, before)
  }

  if not stand_for(indexes, items, goal, 0, pieces.size) { return }
  prove first_are_below(indexes[..pieces.size], pieces.size, items.size)
  prove identical(now, goal)
  bounds.each_level_covers(pieces, level)
  ranking.parts_are_runs(was, pieces.list(level), before)
}

proof fn top_is_sorted<T>(now: [T], was: [T], pieces: Bounds, before: fn(T, T) -> Bool) {
  require now.size == pieces.size
  claim if is_sorted_at(now, was, pieces, 0, before) { identical(now, simply_sorted(was, before)) }

  bounds.each_level_covers(pieces, 0)
  prove pieces.list(0)[0] == 0 and pieces.list(0)[1] == now.size
  ranking.run_stays(now, before)
}
