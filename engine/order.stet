// Works out the order of a few thousand items by sorting their indexes, so that each item only has
// to move once. No item moves while `before` is being asked, so none can be lost, whatever it does.
//
// On shuffled input the winner of a comparison can't be predicted, and the next comparison has to
// wait for it. So several searches or merges take turns, and use arithmetic in place of branches.
// The processor then works on all of them at once.

part proofs/order

import ./bounds { Bounds, Depth }
import ./keeping { is_copy, is_same }
import ./lanes { Index, Indexes, Place, picked, stand_for }
import ./numbers { fewer_are_misplaced, first_are_below, misplaced, names_each_once }
import ./ranking { are_all_runs, each_sorted, is_order, simply_sorted, sorts_alike }

pub data Order { indexes: Indexes = [0; lanes.capacity], spare: Indexes = [0; lanes.capacity] }

const longest_piece = 16
pub type PieceSize = Int where 1 <= it <= longest_piece

// Says that the first `count` indexes have only changed places, and that the rest are as they were.
pub spec fn are_reordered(now: Indexes, was: Indexes, count: Place) -> Bool {
  is_permutation(now[..count], was[..count]) and is_same(now, was, count, lanes.capacity)
}

pub proof fn still_below(now: Indexes, was: Indexes, count: Place, limit: Int) {
  require is_permutation(now[..count], was[..count]), first_are_below(was, count, limit)
  claim first_are_below(now, count, limit)

  permutation_all(now[..count], was[..count], index => index < limit)
  prove every k in 0..count { now[..count][k] < limit }
}

pub proof fn more_are_reordered(now: Indexes, was: Indexes, count: Place, total: Place) {
  require count <= total, are_reordered(now, was, count)
  claim are_reordered(now, was, total)

  prove now[..total][..count] == now[..count] and was[..total][..count] == was[..count]

  keeping.reordered_within(now[..total], was[..total], 0, count)
}

pub proof fn still_names_each_once(now: Indexes, was: Indexes, total: Place) {
  require is_permutation(now[..total], was[..total]), names_each_once(was, total)
  claim names_each_once(now, total)

  still_below(now, was, total, total)
  permutation_distinct(now[..total], was[..total], index => index)
  prove was[..total].all_distinct(index => index)
  prove every last in 0..total {
    every k in 0..last { now[..total][k] != now[..total][last] }
  }
}

// Sorts the first `size` indexes by their items, and those that tie keep their order.
pub fn Order.sort<T, E>(
  edit self,
  items: [T],
  size: Place,
  piece_size: PieceSize,
  before: fn(T, T) -> Bool fails E,
) fails E {
  spec seen = picked(items, (old @indexes)[..size])
  proved require first_are_below(@indexes, size, items.size)
  claim if succeeds { are_reordered(@indexes, old @indexes, size) }
  claim if succeeds and is_order(before) {
    identical(picked(items, @indexes[..size]), simply_sorted(seen, before))
  }

  claim terminates

  // The pieces are equal, and a power of two in number, so the powersort rule merges them in pairs.
  var depth: Depth = 0
  while size > piece_size << depth { depth += 1 }

  pieces = Bounds.even(size, depth)
  prove size.ceil_div(1 << depth) <= piece_size by { cases depth }
  insert_pieces(items, edit @indexes, pieces, before)
  proof still_below(@indexes, old @indexes, size, items.size)
  proof level_is_sorted(@indexes, items, seen, pieces, depth, before)
  @merge_pieces(items, pieces, before)
}

// Makes one run of some sorted pieces of the indexes.
pub fn Order.merge_pieces<T, E>(
  edit self,
  items: [T],
  pieces: Bounds,
  before: fn(T, T) -> Bool fails E,
) fails E {
  spec seen = picked(items, (old @indexes)[..pieces.size])
  spec has_runs = are_all_runs(seen, pieces.list(pieces.depth), before)
  proved require first_are_below(@indexes, pieces.size, items.size)
  claim if succeeds { are_reordered(@indexes, old @indexes, pieces.size) }
  claim if succeeds and has_runs {
    identical(picked(items, @indexes[..pieces.size]), simply_sorted(seen, before))
  }

  claim terminates

  // The passes go back and forth, and the last has to write to `indexes`.
  size = pieces.size
  if pieces.depth % 2 == 1 { @spare[..size].copy_from(@indexes[..size]) }
  for level in reverse 0..pieces.depth {
    spec latest = if level % 2 == 0 { @indexes } else { @spare }

    invariant is_permutation(latest[..size], (old @indexes)[..size])
    invariant is_same(@indexes, old @indexes, size, lanes.capacity)
    invariant if has_runs {
      is_sorted_at(picked(items, latest[..size]), seen, pieces, level, before)
    }

    if level % 2 == 0 {
      proof still_below(@spare, old @indexes, size, items.size)
      lanes.merge_pairs(items, @spare, edit @indexes, pieces, level + 1, before)
      proof level_is_sorted(@indexes, items, picked(items, @spare[..size]), pieces, level, before)
    } else {
      proof still_below(@indexes, old @indexes, size, items.size)
      lanes.merge_pairs(items, @indexes, edit @spare, pieces, level + 1, before)
      proof level_is_sorted(@spare, items, picked(items, @indexes[..size]), pieces, level, before)
    }
  }

  proof still_below(@indexes, old @indexes, size, items.size)
  proof top_is_sorted(picked(items, @indexes[..size]), seen, pieces, before)
}

// Puts `items[indexes[k]]` at k, for each k. The indexes have to name each item once.
pub fn Order.apply<T>(edit self, edit items: [T]) {
  spec sources = old @indexes
  require items.size <= lanes.capacity
  proved require names_each_once(@indexes, items.size)
  claim is_permutation(items, old items)
  claim identical(items, picked(old items, sources[..items.size]))
  claim terminates

  // Each swap puts one item in its place, and passes the cycle's first item along.
  for start in 0..items.size {
    invariant is_permutation(items, old items)
    invariant is_in_cycle(items, old items, @indexes, sources, start, start)

    // It's the `break` that ends this, since no cycle is longer than the slice. Keep the count,
    // which is how a release of a program that says `must terminate` sees that it ends.
    var at = start
    for swaps in 0..items.size + 1 {
      invariant is_permutation(items, old items) and start <= at < items.size
      invariant is_in_cycle(items, old items, @indexes, sources, start, at)
      invariant misplaced(@indexes, items.size) + swaps <= items.size

      spec was = @indexes
      next = Int(replace(edit @indexes[at], Index(at)))
      if next == start { break }
      proof fewer_are_misplaced(@indexes, was, at, items.size)
      items.swap(at, next)
      at = next
    }
  }

  prove first_are_below(sources[..items.size], items.size, items.size)
}

// A piece of the indexes that's being sorted by insertion. `run` has those that are done, and
// `index` is the next, whose `place` is being looked for.
data Piece {
  run: [Index; longest_piece] = [0; longest_piece],
  start: Place = 0,
  size: Place = 0,
  index: Index = 0,
  place: Place = 0,
}

const pieces_at_once = 16

// Sorts each of the pieces.
simd fn insert_pieces<T, E>(
  items: [T],
  edit indexes: Indexes,
  all: Bounds,
  before: fn(T, T) -> Bool fails E,
) fails E {
  spec most = all.size.ceil_div(1 << all.depth)
  spec goal = each_sorted(picked(items, (old indexes)[..all.size]), all.list(all.depth), before)
  proved require first_are_below(indexes, all.size, items.size), most <= longest_piece
  proved require every k in 0..1 << all.depth {
    all.at(all.depth, k + 1) - all.at(all.depth, k) <= most
  }

  claim if succeeds { are_reordered(indexes, old indexes, all.size) }
  claim if succeeds and is_order(before) { stand_for(indexes, items, goal, 0, all.size) }
  claim terminates

  (depth, count) = (all.depth, 1 << all.depth)
  longest = all.size.ceil_div(count)
  var pieces = [Piece {}; pieces_at_once], first = 0
  proof bounds.each_level_covers(all, depth)
  while first < count {
    invariant 0 <= first <= count and are_reordered(indexes, old indexes, all.size)
    invariant is_same(indexes, old indexes, all.at(depth, first), lanes.capacity)
    invariant if is_order(before) { stand_for(indexes, items, goal, 0, all.at(depth, first)) }

    at_once = min(pieces_at_once, count - first)
    for k in 0..at_once {
      invariant every j in 0..k { pieces[j].start == all.at(depth, first + j) }
      invariant every j in 0..k { pieces[j].end() == all.at(depth, first + j + 1) }
      invariant every j in 0..k { pieces[j].place == 0 and pieces[j].size <= longest }

      start = all.start(depth, first + k)
      pieces[k] = Piece { start, size: all.start(depth, first + k + 1) - start }
    }

    spec was = indexes
    proof still_below(indexes, old indexes, all.size, items.size)
    insert_all(items, indexes, edit pieces[..at_once], longest, before)
    write_back(pieces[..at_once], edit indexes, proof_only(all.size))
    proof if is_order(before) {
      batch_is_right(pieces[..at_once], first, all, (indexes, was, old indexes), items, before)
    }

    first += at_once
  }
}

// Fills each piece's run with its indexes, in order.
inline fn insert_all<T, E>(
  items: [T],
  indexes: Indexes,
  edit pieces: [Piece],
  longest: Size,
  before: fn(T, T) -> Bool fails E,
) fails E {
  proved require pieces.size <= pieces_at_once, longest <= longest_piece
  proved require every piece in pieces { piece.place == 0 and piece.size <= longest }
  proved require every piece in pieces { first_are_below(indexes, piece.end(), items.size) }
  claim if succeeds { have_same_bounds(pieces, old pieces) }
  claim if succeeds {
    every piece in pieces { piece.has_taken(indexes, piece.size) }
  }

  claim if succeeds and is_order(before) {
    every piece in pieces { piece.has_sorted(indexes, piece.size, items, before) }
  }

  for done in 0..longest {
    invariant have_same_bounds(pieces, old pieces)
    invariant every piece in pieces {
      piece.place == 0 and piece.has_taken(indexes, min(done, piece.size))
    }

    invariant every piece in pieces {
      piece.has_sorted(indexes, min(done, piece.size), items, before)
    }

    spec ready = pieces
    for k, edit piece in pieces {
      invariant every j in 0..k { pieces[j] == ready[j].with_next(indexes, done) }
      invariant is_same(pieces, ready, k, pieces.size)

      if done < piece.size { piece.index = indexes[piece.start + done] }
    }

    prove every k in 0..pieces.size {
      if done < pieces[k].size { first_are_below(pieces[k].run, done, items.size) }
    } by {
      taken_are_below(ready[k], indexes, done, items.size)
    }

    find_places(items, edit pieces, done, before)
    spec placed = pieces
    for k, edit piece in pieces {
      invariant have_same_bounds(pieces, old pieces) and is_same(pieces, placed, k, pieces.size)
      invariant every j in 0..k {
        pieces[j].place == 0 and pieces[j].has_taken(indexes, min(done + 1, pieces[j].size))
      }

      invariant every j in 0..k {
        pieces[j].has_sorted(indexes, min(done + 1, pieces[j].size), items, before)
      }

      if done < piece.size {
        piece.insert()
        proof one_more_sorted(piece, placed[k], indexes, done, items, before)
        proof one_more_taken(piece, ready[k], indexes, done, placed[k].place)
      }
    }
  }
}

inline fn write_back(pieces: [Piece], edit indexes: Indexes, size: ProofOnly<Place>) {
  proved require every piece in pieces {
    piece.has_taken(indexes, piece.size) and piece.end() <= size
  }

  proved require every k in 1..pieces.size { pieces[k - 1].end() == pieces[k].start }
  proved require pieces.size >= 1
  claim are_reordered(indexes, old indexes, size)
  claim every piece in pieces { is_copy(indexes, piece.start, piece.end(), piece.run, 0) }
  claim keeping.differs_within(indexes, old indexes, pieces[0].start, pieces[pieces.size - 1].end())

  for k, piece in pieces {
    spec end = if k == 0 { pieces[0].start } else { pieces[k - 1].end() }

    invariant are_reordered(indexes, old indexes, size)
    invariant keeping.differs_within(indexes, old indexes, pieces[0].start, end)
    invariant every j in 0..k {
      pieces[j].end() <= end
        and is_copy(indexes, pieces[j].start, pieces[j].end(), pieces[j].run, 0)
    }

    spec was = indexes
    indexes[piece.start..piece.start + piece.size].copy_from(piece.run[..piece.size])
    proof piece_is_written(piece, indexes, was, old indexes, size)
  }
}

// Finds where each piece's next index goes among the `done` before it, which is after its ties.
inline fn find_places<T, E>(
  items: [T],
  edit pieces: [Piece],
  done: Size,
  before: fn(T, T) -> Bool fails E,
) fails E {
  require done < longest_piece
  proved require pieces.size <= pieces_at_once, every piece in pieces { piece.place == 0 }
  proved require every piece in pieces {
    if done < piece.size {
      piece.index < items.size and first_are_below(piece.run, done, items.size)
    }
  }

  claim if succeeds { only_places_differ(pieces, old pieces, done) }
  claim if succeeds {
    every piece in pieces { piece.place <= done }
  }

  claim if succeeds {
    every piece in pieces { piece.goes_within(1, done, items, before) }
  }

  // All of the searches take the same steps to choose one of 2^steps groups of places. The first
  // `pairs` groups have two places, and the rest have one.
  steps = u64(done + 1).bit_width() - 1
  pairs = done + 1 - (1 << steps)
  prove 0 <= steps <= 4 and 0 <= pairs < 1 << steps by { cases done }
  for step in reverse 0..steps {
    invariant only_places_differ(pieces, old pieces, done)
    invariant every piece in pieces { piece.place + (1 << step) <= 1 << steps }
    invariant every piece in pieces { piece.is_in_groups(1 << step, pairs, done, items, before) }

    for k, edit piece in pieces {
      invariant only_places_differ(pieces, old pieces, done)
      invariant every j in 0..k { pieces[j].place + (1 << step) <= 1 << steps }
      invariant every j in k..pieces.size { pieces[j].place + (2 << step) <= 1 << steps }
      invariant every j in 0..k {
        pieces[j].is_in_groups(1 << step, pairs, done, items, before)
      }

      invariant every j in k..pieces.size {
        pieces[j].is_in_groups(2 << step, pairs, done, items, before)
      }

      if done >= piece.size { continue }
      group = piece.place + (1 << step)
      rival = piece.run[group + min(group, pairs) - 1]
      piece.place += Int(not before(items[piece.index], items[rival])) << step
    }
  }

  var unsettled = [0; pieces_at_once], count = 0
  for k, edit piece in pieces {
    invariant only_places_differ(pieces, old pieces, done) and 0 <= count <= k
    invariant every j in 0..k { pieces[j].place <= done }
    invariant every j in k..pieces.size { pieces[j].place < 1 << steps }
    invariant every j in k..pieces.size { pieces[j].is_in_groups(1, pairs, done, items, before) }
    invariant every n in 0..count {
      0 <= unsettled[n] < k and pieces[unsettled[n]].goes_within(2, done, items, before)
    }

    invariant every j in 0..k {
      pieces[j].goes_within(1, done, items, before) or any n in 0..count { unsettled[n] == j }
    }

    invariant every n in 0..count { 0 <= unsettled[n] < k and pieces[unsettled[n]].is_open(done) }
    invariant every n in 0..count {
      every m in 0..n { unsettled[m] < unsettled[n] }
    }

    unsettled[count] = k
    count += Int((piece.place < pairs) & (done < piece.size))
    piece.place += min(piece.place, pairs)
    prove piece.goes_within(1, done, items, before) or (count > 0 and unsettled[count - 1] == k)
  }

  for n, k in unsettled[..count] {
    invariant only_places_differ(pieces, old pieces, done)
    invariant every piece in pieces { piece.place <= done }
    invariant every m in n..count { pieces[unsettled[m]].is_open(done) }
    invariant every m in n..count { pieces[unsettled[m]].goes_within(2, done, items, before) }
    invariant every j in 0..pieces.size {
      pieces[j].goes_within(1, done, items, before) or any m in n..count { unsettled[m] == j }
    }

    edit piece = pieces[k]
    piece.place += Int(not before(items[piece.index], items[piece.run[piece.place]]))
  }
}

// This is written so that it compiles to a few vector instructions.
inline fn Piece.insert(edit self) {
  proved require @place < longest_piece
  claim @place == 0 and @start == old @start and @size == old @size
  claim is_inserted(@run, old @run, old @index, old @place)

  (earlier, place) = (copy @run, i16(@place))
  var run = [Index(0); longest_piece]
  for k in 0..longest_piece { run[k] = earlier[max(k - 1, 0)] }
  for k in 0..longest_piece {
    run[k] = if i16(k) < place { earlier[k] } else if i16(k) == place { @index } else { run[k] }
  }

  (@run, @place) = (run, 0)
}
