// Merges runs of indexes, by the items that they stand for. Eight merges take turns, each in a lane
// of its own, so that the processor has others to work on while one waits for its comparison.

import ./gallop

pub const capacity = 16_384
pub type Index = u16
pub type Indexes = [Index; capacity]
pub type Place = Int where 0 <= it <= capacity

const lane_count = 8

// The lanes take this many turns each, and then gallop where one side has won them all.
const turns = 32

// It takes a search to share a merge between lanes, which isn't worth it for fewer items than this.
const least_share = 256

// Merges each of `pairs` pairs of runs in `from` into the same place in `to`. Run k starts at
// `bound(k)`. On a tie, the left one's index is first.
pub fn merge_pairs<T, E>(
  items: [T],
  from: Indexes,
  edit to: Indexes,
  pairs: Int,
  bound: fn(Int) -> Place,
  before: fn(T, T) -> Bool fails E,
) fails E {
  require pairs >= 1

  shares = max(min(bound(2 * pairs) / least_share, lane_count) / pairs, 1)
  var lanes = [Lane.of(0, 0, 0); lane_count], filled = 0
  for pair in 0..pairs {
    var rest = Lane.of(bound(2 * pair), bound(2 * pair + 1), bound(2 * pair + 2))
    for shares_left in reverse 1..=shares {
      lanes[filled] = rest.split_off(rest.size() / shares_left, items, from, before)
      filled += 1
      if filled == lane_count or (pair == pairs - 1 and shares_left == 1) {
        run(items, from, edit to, lanes[..filled], before)
        filled = 0
      }
    }
  }
}

// What's left of a merge of `from[left..left_end]` and `from[right..right_end]`, which is part of a
// merge of two runs that meet at `middle`.
data Lane { left: Place, left_end: Place, right: Place, right_end: Place, middle: Place }

fn Lane.of(start: Place, middle: Place, end: Place) -> Lane {
  Lane { left: start, left_end: middle, right: middle, right_end: end, middle }
}

fn Lane.size(self) -> Size { @left_end - @left + @right_end - @right }

fn Lane.is_busy(self) -> Bool { @left < @left_end and @right < @right_end }

// Where its next index goes.
fn Lane.out(self) -> Int { @left + @right - @middle }

// Returns a lane for the first `count` indexes of the merge, and keeps the rest.
fn Lane.split_off<T, E>(
  edit self,
  count: Size,
  items: [T],
  from: Indexes,
  before: fn(T, T) -> Bool fails E,
) -> Lane fails E {
  lefts = gallop.split(
    from[@left..@left_end],
    from[@right..@right_end],
    count,
    (a, b) => before(items[a], items[b]),
  )

  first = Lane { ..self, left_end: @left + lefts, right_end: @right + count - lefts }
  (@left, @right) = (first.left_end, first.right_end)
  first
}

fn run<T, E>(
  items: [T],
  from: Indexes,
  edit to: Indexes,
  merges: [Lane],
  before: fn(T, T) -> Bool fails E,
) fails E {
  require merges.size <= lane_count

  var lanes = [Lane.of(0, 0, 0); lane_count], marks = [0; lane_count], is_busy = true
  lanes[..merges.size].copy_from(merges)
  while is_busy {
    for k, lane in lanes { marks[k] = lane.left }
    for _ in 0..turns {
      is_busy = false
      for edit lane in lanes {
        if not lane.is_busy() { continue }

        // An `if` here can compile to a branch, which takes twice as long.
        (left, right) = (lane.left, lane.right)
        right_won = Int(before(items[from[right]], items[from[left]]))
        to[lane.out()] = from[left + (right - left) * right_won]
        (lane.left, lane.right) = (left + 1 - right_won, right + right_won)
        is_busy = true
      }

      if not is_busy { break }
    }

    for k, edit lane in lanes {
      left_wins = lane.left - marks[k]
      if lane.is_busy() and (left_wins == 0 or left_wins == turns) {
        lane.gallop(left_wins == turns, items, from, edit to, before)
      }
    }
  }

  for edit lane in lanes[..merges.size] {
    lane.take_lefts(lane.left_end - lane.left, from, edit to)
    lane.take_rights(lane.right_end - lane.right, from, edit to)
  }
}

// Takes the whole stretch that one side wins.
fn Lane.gallop<T, E>(
  edit self,
  is_left: Bool,
  items: [T],
  from: Indexes,
  edit to: Indexes,
  before: fn(T, T) -> Bool fails E,
) fails E {
  (lefts, rights) = (from[@left..@left_end], from[@right..@right_end])
  if is_left {
    count = gallop.from_start(lefts, left => not before(items[rights[0]], items[left]))
    @take_lefts(count, from, edit to)
  } else {
    count = gallop.from_start(rights, right => before(items[right], items[lefts[0]]))
    @take_rights(count, from, edit to)
  }
}

fn Lane.take_lefts(edit self, count: Size, from: Indexes, edit to: Indexes) {
  to[@out()..@out() + count].copy_from(from[@left..@left + count])
  @left += count
}

fn Lane.take_rights(edit self, count: Size, from: Indexes, edit to: Indexes) {
  to[@out()..@out() + count].copy_from(from[@right..@right + count])
  @right += count
}
