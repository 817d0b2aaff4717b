// Says where every row of a table goes, in three numbers for each listed row.
//
// The unlisted rows keep their order, and fill the positions that the listed ones don't take.
//
// All of the refresh's modules use these words:
// - A *row* is named by its position before the refresh, and its *record* is the item that's there.
// - The *listed* rows are those that changed or left, and the others are *unlisted*.
// - An unlisted row's *index* is how many unlisted rows are ahead of it, which never changes.
// - A listed row's *place* is how many unlisted rows are ahead of it. It has an *old place* before
//   the refresh, and a *new place* after it.
// - A listed row's *turn* is how many listed rows end up ahead of it.
// - Any row's *goal* is the position that it should end at. For a listed row, that's its new place
//   plus its turn. The claims define it, and the code works it out by itself as a *new position*.
//
// Say that in A B C D, only D is listed, and that it goes between A and B. Its old place is 3, its
// new place is 1, its turn is 0, and so its goal is 1.

part proofs/plan

import ./listing { below, count_below }
import ./numbers { are_below, is_rising, never_falls }

// `turns` has the turn of each of the `listed` rows, and `new_places` has each turn's new place.
pub data Plan { size: Size, listed: List<Int>, turns: List<Int>, new_places: List<Int> }

pub spec fn Plan.is_tidy(self) -> Bool {
  @turns.size == @listed.size
    and are_below(@turns, @listed.size)
    and @new_places.size == @listed.size
    and is_rising(@listed)
    and are_below(@listed, @size)
    and never_falls(@new_places)
    and are_below(@new_places, @size - @listed.size + 1)
}

pub spec fn Plan.goal(self, row: Int) -> Int {
  opaque

  ahead = below(@listed, row)
  if @listed.has(row) and @turns.get(ahead) is some(turn) and @new_places.get(turn) is some(place) {
    return place + turn
  }

  row - ahead + below(@new_places, row - ahead + 1)
}

pub spec fn Plan.goal_of_turn(self, turn: Int) -> Int {
  require 0 <= turn < @new_places.size

  @new_places[turn] + turn
}

// Says that each row has a position of its own, and that the unlisted ones keep their order.
pub spec fn Plan.is_sound(self) -> Bool {
  (every row in 0..@size { 0 <= @goal(row) < @size }) and every last in 0..@size {
    every row in 0..last {
      @goal(row) != @goal(last)
        and (@listed.has(row) or @listed.has(last) or @goal(row) < @goal(last))
    }
  }
}

// Says that `rows` has the listed rows in their new order.
pub spec fn Plan.follows(self, rows: [Int]) -> Bool {
  @is_tidy()
    and rows.size == @listed.size
    and is_permutation(rows, @listed)
    and every k in 0..rows.size { @goal(rows[k]) == @goal_of_turn(k) }
}

pub fn Plan.new(
  size: Size,
  take listed: List<Int>,
  rows: [Int],
  take new_places: List<Int>,
) -> Plan {
  proved require is_rising(listed), are_below(listed, size), is_permutation(rows, listed)
  proved require new_places.size == rows.size,
    never_falls(new_places),
    are_below(new_places, size - listed.size + 1)
  claim result.size == size and result.listed == old listed and result.new_places == old new_places
  claim result.follows(rows) and result.is_sound()

  plan = Plan { size, turns: turns_of(listed, rows), listed, new_places }
  proof no_goal_is_shared(plan, rows)
  plan
}

// Returns where each of the `listed` rows is in `rows`.
fn turns_of(listed: [Int], rows: [Int]) -> List<Int> {
  proved require is_rising(listed), is_permutation(rows, listed)
  claim result.size == rows.size and are_below(result, rows.size)
  claim every k in 0..rows.size { result[below(listed, rows[k])] == k }

  // The last rows need no search for as long as they're in order, as those that left are.
  var turns = List.filled(listed.size, 0), unmatched = rows.size
  for ahead, row in reverse listed {
    invariant 0 <= unmatched <= rows.size and are_below(turns, rows.size)
    invariant every k in unmatched..rows.size {
      below(listed, rows[k]) >= ahead and turns[below(listed, rows[k])] == k
    }

    if unmatched > 0 and rows[unmatched - 1] == row {
      unmatched -= 1
      turns[ahead] = unmatched
    }
  }

  for k, row in rows[..unmatched] {
    invariant are_below(turns, rows.size)
    invariant every j in 0..rows.size { k <= j < unmatched or turns[below(listed, rows[j])] == j }

    turns[count_below(listed, row)] = k
  }

  turns
}

// The new position of the listed row that has this turn.
pub fn Plan.new_position_of_turn(self, turn: Int) -> Int { @new_places[turn] + turn }

pub fn Plan.new_position(self, row: Int) -> Int {
  claim if @is_tidy() { result == @goal(row) }

  ahead = count_below(@listed, row)
  if ahead < @listed.size and @listed[ahead] == row { return @new_position_of_turn(@turns[ahead]) }
  index = row - ahead
  index + count_below(@new_places, index + 1)
}

// The rows of `start..end` move together, and the first goes to `to`. A listed row moves alone.
pub data Block { start: Int, end: Int, to: Int, is_listed: Bool }

pub spec fn Plan.has_block(self, block: Block) -> Bool {
  0 <= block.start < block.end <= @size
    and (not block.is_listed or block.end == block.start + 1)
    and every row in block.start..block.end {
      @goal(row) == block.to + row - block.start and @listed.has(row) == block.is_listed
    }
}

// Where the first `count` blocks end.
pub spec fn end_of(blocks: [Block], count: Int) -> Int {
  if 1 <= count <= blocks.size { blocks[count - 1].end } else { 0 }
}

// Says that the blocks cover the rows up to `end`, in order.
pub spec fn Plan.has_blocks(self, blocks: [Block], end: Int) -> Bool {
  end_of(blocks, blocks.size) == end and every k in 0..blocks.size {
    @has_block(blocks[k]) and blocks[k].start == end_of(blocks, k)
  }
}

// Cuts the whole table into blocks. Each listed row adds at most three.
pub fn Plan.blocks(self) -> List<Block> {
  proved require @is_tidy()
  claim @has_blocks(result, @size)

  // These count the listed rows that are ahead of `start`, before the refresh and after it.
  var old_ahead = 0, new_ahead = 0
  var blocks = List<Block>(), start = 0
  while start < @size {
    invariant 0 <= start <= @size and @has_blocks(blocks, start)
    invariant old_ahead == below(@listed, start)
      and 0 <= new_ahead <= below(@new_places, start - old_ahead + 1)
    decreases @size - start + @new_places.size - new_ahead

    next_listed = if old_ahead < @listed.size { @listed[old_ahead] } else { @size }

    // `start` never passes it, but with `==` a release couldn't see that the loop ends.
    if start >= next_listed {
      proof turns_give_goals(self)
      blocks.push(Block {
        start,
        end: start + 1,
        to: @new_position_of_turn(@turns[old_ahead]),
        is_listed: true,
      })

      (start, old_ahead) = (start + 1, old_ahead + 1)
    } else if new_ahead < @new_places.size and @new_places[new_ahead] <= start - old_ahead {
      new_ahead += 1
    } else {
      // The next listed row to arrive goes just ahead of this row.
      next_arrival = if new_ahead < @new_places.size {
        @new_places[new_ahead] + old_ahead
      } else {
        @size
      }

      end = min(next_listed, next_arrival)
      blocks.push(Block { start, end, to: start - old_ahead + new_ahead, is_listed: false })
      start = end
    }
  }

  blocks
}

// The positions from `first` to `last`, including both.
pub data Stretch { first: Int, last: Int }

pub spec fn covers(stretches: [Stretch], position: Int) -> Bool {
  any stretch in stretches { stretch.first <= position <= stretch.last }
}

// Says that the stretches are in order below `end`, that none is empty, and that no two touch.
pub spec fn never_touch(stretches: [Stretch], end: Int) -> Bool {
  (every stretch in stretches { 0 <= stretch.first <= stretch.last < end })
    and every k in 1..stretches.size { stretches[k - 1].last + 1 < stretches[k].first }
}

// Joins the blocks that move. Wherever a row has gone, another has come.
pub fn Plan.stretches(self, blocks: [Block]) -> List<Stretch> {
  proved require @has_blocks(blocks, @size)
  claim never_touch(result, @size)
  claim every row in 0..@size { covers(result, row) == (@goal(row) != row) }

  var joined = List<Stretch>()
  for k, block in blocks {
    invariant never_touch(joined, end_of(blocks, k))
    invariant every row in 0..end_of(blocks, k) { covers(joined, row) == (@goal(row) != row) }

    if block.to == block.start { continue }
    if edit joined.last() is some(stretch) and stretch.last + 1 == block.start {
      stretch.last = block.end - 1
    } else {
      joined.push(Stretch { first: block.start, last: block.end - 1 })
    }
  }

  joined
}
