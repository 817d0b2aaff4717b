// Why sorting the indexes keeps each of them, and why following their cycles ends.

part of order

// Says that `Order.apply` has dealt with the cycles before `start`, and has followed that one as
// far as `at`. An index that has been followed names its own place.
spec fn is_in_cycle<T: Exact>(
  items: [T],
  was: [T],
  indexes: Indexes,
  sources: Indexes,
  start: Int,
  at: Int,
) -> Bool {
  size = items.size
  size == was.size
    and are_below(sources, size, size)
    and 0 <= start <= at <= size
    and (every k in 0..start { indexes[k] == k })
    and (at == start or (at < size and indexes[start] == start and indexes[at] != at))
    and (at == start or identical(items[at], was[start]))
    and every k in 0..size {
      source = Int(sources[k])
      if indexes[k] == k {
        identical(items[k], was[source])
          and (indexes[source] == source or (source == at and at != start))
          and (source != start or at == start)
      } else {
        indexes[k] == source
          and ((k == at and at != start) or identical(items[k], was[k]))
          and (indexes[source] != source or (source == start and at != start))
          and (source != at or at == start)
      }
    }
}

spec fn misplaced(indexes: [Index], size: Int) -> Int {
  opaque

  claim result >= 0

  range_list(0, size).count(k => indexes.get(k) is some(index) and index != k)
}

proof fn one_fewer_misplaced(indexes: Indexes, size: Place, at: Int) {
  spec placed = indexes.with_item_at(at, Index(at))

  require 0 <= at < size, indexes[at] != at

  claim misplaced(placed, size) < misplaced(indexes, size)

  count_differs_at(
    range_list(0, size),
    at,
    k => indexes.get(k) is some(index) and index != k,
    k => placed.get(k) is some(index) and index != k,
  )
}

spec fn Piece.end(self) -> Int { @start + @size }

// Says that the piece's run has its first `count` indexes, in some order.
spec fn Piece.has_taken(self, indexes: Indexes, count: Int) -> Bool {
  is_taken(@run, indexes, @start, count)
}

spec fn is_taken(run: [Index], indexes: Indexes, start: Place, count: Int) -> Bool {
  opaque

  claim if result { 0 <= count <= run.size and start + count <= lanes.capacity }
  claim if count == 0 { result }

  0 <= count <= run.size
    and start + count <= lanes.capacity
    and is_permutation(run[..count], indexes[start..start + count])
}

spec fn Piece.with_next(self, indexes: Indexes, done: Int) -> Piece {
  if done < @size and indexes.get(@start + done) is some(index) {
    Piece { ..self, index }
  } else {
    self
  }
}

// Says that the piece has a next index, which may go one place further on.
spec fn Piece.is_open(self, done: Int) -> Bool { done < @size and @place < done }

spec fn have_same_bounds(now: [Piece], was: [Piece]) -> Bool {
  now.size == was.size
    and every k in 0..now.size { now[k].start == was[k].start and now[k].size == was[k].size }
}

spec fn only_places_differ(now: [Piece], was: [Piece], done: Int) -> Bool {
  have_same_bounds(now, was) and every k in 0..now.size {
    now[k].run == was[k].run
      and now[k].index == was[k].index
      and (done < now[k].size or now[k].place == 0)
  }
}

spec fn is_inserted(now: [Index], was: [Index], index: Index, place: Int) -> Bool {
  now.size == was.size
    and 0 <= place < now.size
    and now[place] == index
    and (every k in 0..place { now[k] == was[k] })
    and every k in place + 1..now.size { now[k] == was[k - 1] }
}

proof fn taken_are_below(piece: Piece, indexes: Indexes, count: Int, limit: Int) {
  require piece.has_taken(indexes, count), are_below(indexes, piece.start + count, limit)
  claim are_below(piece.run, count, limit)

  unfold is_taken(piece.run, indexes, piece.start, count)
  permutation_all(
    piece.run[..count],
    indexes[piece.start..piece.start + count],
    index => index < limit,
  )
  prove every k in 0..count { piece.run[..count][k] < limit }
}

proof fn one_more_taken(now: Piece, was: Piece, indexes: Indexes, done: Int, place: Int) {
  spec next = was.start + done

  require was.has_taken(indexes, done), 0 <= place <= done < longest_piece, next < lanes.capacity
  require now.start == was.start, is_inserted(now.run, was.run, indexes[next], place)

  claim now.has_taken(indexes, done + 1)

  prove is_permutation(was.run[..done], indexes[was.start..next])
  prove now.run[..done + 1] == was.run[..place] + [indexes[next]] + was.run[place..done]
  prove was.run[..done] == was.run[..place] + was.run[place..done]
  prove indexes[was.start..next + 1] == indexes[was.start..next] + [indexes[next]]
  prove is_permutation(now.run[..done + 1], indexes[was.start..next + 1])
}

proof fn piece_is_written(piece: Piece, now: Indexes, was: Indexes, first: Indexes, size: Place) {
  spec start = piece.start
  spec end = piece.end()

  require piece.has_taken(first, piece.size), end <= size, is_same(was, first, start, end)
  require is_same(now, was, 0, start), is_same(now, was, end, lanes.capacity)
  require now[start..end] == piece.run[..piece.size]

  claim is_permutation(now[..size], was[..size])

  prove is_permutation(piece.run[..piece.size], first[start..end])
  prove now[..size][start..end] == piece.run[..piece.size]
  prove was[..size][start..end] == first[start..end]
  keeping.reordered_within(now[..size], was[..size], start, end)
}
