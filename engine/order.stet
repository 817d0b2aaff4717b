// Works out the order of a few thousand items by sorting their indexes, so that each item only has
// to move once. No item moves while `before` is being asked, so none can be lost, whatever it does.
//
// On shuffled input the winner of a comparison can't be predicted, and the next comparison has to
// wait for it. So several searches or merges take turns, and use arithmetic in place of branches.
// The processor then works on all of them at once.

import ./lanes { Index, Indexes, Place }

pub data Order { indexes: Indexes = [0; lanes.capacity], spare: Indexes = [0; lanes.capacity] }

const longest_piece = 16
pub type PieceSize = Int where 1 <= it <= longest_piece

// Sorts the first `size` indexes by their items, and those that tie keep their order.
pub fn Order.sort<T, E>(
  edit self,
  items: [T],
  size: Place,
  piece_size: PieceSize,
  before: fn(T, T) -> Bool fails E,
) fails E {
  // The pieces are equal, and a power of two in number, so the powersort rule merges them in pairs.
  var depth = 0
  while size > piece_size << depth { depth += 1 }

  insert_pieces(items, edit @indexes, size, depth, before)
  @merge_pieces(items, depth, piece => (piece * size) >> depth, before)
}

// Makes one run of 2^depth sorted pieces of the indexes. Piece k starts at `bound(k)`.
pub fn Order.merge_pieces<T, E>(
  edit self,
  items: [T],
  depth: Int,
  bound: fn(Int) -> Place,
  before: fn(T, T) -> Bool fails E,
) fails E {
  // The passes go back and forth, and the last has to write to `indexes`.
  size = bound(1 << depth)
  if depth % 2 == 1 { @spare[..size].copy_from(@indexes[..size]) }
  for level in reverse 0..depth {
    width = 1 << (depth - 1 - level)
    if level % 2 == 0 {
      lanes.merge_pairs(items, @spare, edit @indexes, 1 << level, run => bound(run * width), before)
    } else {
      lanes.merge_pairs(items, @indexes, edit @spare, 1 << level, run => bound(run * width), before)
    }
  }
}

// Puts `items[indexes[k]]` at k, for each k. The indexes have to name each item once.
pub fn Order.apply<T>(edit self, edit items: [T]) {
  require items.size <= lanes.capacity

  // Each swap puts one item in its place, and passes the cycle's first item along.
  for start in 0..items.size {
    var at = start
    loop {
      next = Int(replace(edit @indexes[at], Index(at)))
      if next == start { break }
      items.swap(at, next)
      at = next
    }
  }
}

// A piece of the indexes that's being sorted by insertion. `run` has those that are done, and
// `index` is the next, whose `place` is being looked for.
data Piece {
  run: [Index; longest_piece] = [0; longest_piece],
  start: Place = 0,
  size: Place = 0,
  index: Index = 0,
  place: Place = 0,
}

const pieces_at_once = 16

// Divides the first `size` indexes into 2^depth pieces, and sorts each.
simd fn insert_pieces<T, E>(
  items: [T],
  edit indexes: Indexes,
  size: Place,
  depth: Int,
  before: fn(T, T) -> Bool fails E,
) fails E {
  var all_pieces = [Piece {}; pieces_at_once]
  edit pieces = all_pieces[..min(pieces_at_once, 1 << depth)]
  for first in 0..1 << depth by pieces_at_once {
    for k, edit piece in pieces {
      start = ((first + k) * size) >> depth
      piece = Piece { start, size: (((first + k + 1) * size) >> depth) - start }
    }

    for done in 0..size.ceil_div(1 << depth) {
      for edit piece in pieces {
        if done < piece.size { piece.index = indexes[piece.start + done] }
      }

      find_places(items, edit pieces, done, before)
      for edit piece in pieces {
        if done < piece.size { piece.insert() }
      }
    }

    for piece in pieces {
      indexes[piece.start..piece.start + piece.size].copy_from(piece.run[..piece.size])
    }
  }
}

// Finds where each piece's next index goes among the `done` before it, which is after its ties.
inline fn find_places<T, E>(
  items: [T],
  edit pieces: [Piece],
  done: Size,
  before: fn(T, T) -> Bool fails E,
) fails E {
  require done < longest_piece

  // All of the searches take the same steps to choose one of 2^steps groups of places. The first
  // `pairs` groups have two places, and the rest have one.
  steps = u64(done + 1).bit_width() - 1
  pairs = done + 1 - (1 << steps)
  for step in reverse 0..steps {
    for edit piece in pieces {
      if done >= piece.size { continue }
      group = piece.place + (1 << step)
      rival = piece.run[group + min(group, pairs) - 1]
      piece.place += Int(not before(items[piece.index], items[rival])) << step
    }
  }

  var unsettled = [0; pieces_at_once], count = 0
  for k, edit piece in pieces {
    unsettled[count] = k
    count += Int((piece.place < pairs) & (done < piece.size))
    piece.place += min(piece.place, pairs)
  }

  for k in unsettled[..count] {
    edit piece = pieces[k]
    piece.place += Int(not before(items[piece.index], items[piece.run[piece.place]]))
  }
}

// This is written so that it compiles to a few vector instructions.
inline fn Piece.insert(edit self) {
  (earlier, place) = (copy @run, i16(@place))
  var run = [Index(0); longest_piece]
  for k in 0..longest_piece { run[k] = earlier[max(k - 1, 0)] }
  for k in 0..longest_piece {
    run[k] = if i16(k) < place { earlier[k] } else if i16(k) == place { @index } else { run[k] }
  }

  (@run, @place) = (run, 0)
}
