// Merges runs of indexes, by the items that they stand for. Eight merges take turns, each in a lane
// of its own, so that the processor has others to work on while one waits for its comparison.

part proofs/lanes

import ./bounds { Bounds, Depth }
import ./gallop
import ./keeping { Cut, Snapshot, cut, fills, is_same, is_stretch }
import ./numbers { first_are_below }
import ./ranking { are_all_runs, each_sorted }

// The most items that are sorted by their indexes at once. An Index has to reach twice this, for a
// block of strays and the run's head, and `bounds.Depth` has to reach its binary logarithm.
pub const capacity = 16_384
pub type Index = u16
pub type Indexes = [Index; capacity]
pub type Place = Int where 0 <= it <= capacity

const lane_count = 8

// The lanes take this many turns each, and then gallop where one side has won them all.
const turns = 32

// It takes a search to share a merge between lanes, which isn't worth it for fewer items than this.
const least_share = 256

// The items that these indexes stand for.
pub spec fn picked<T>(items: [T], indexes: [Index]) -> List<T> {
  opaque

  claim if first_are_below(indexes, indexes.size, items.size) {
    result.size == indexes.size and stand_for(indexes, items, result, 0, indexes.size)
  }

  if items.size == 0 { return [] }
  indexes.map(index => items[min(Int(index), items.size - 1)])
}

// Says that from `start` to `end`, the indexes stand for the items that `seen` has there.
pub spec fn stand_for<T>(indexes: [Index], items: [T], seen: [T], start: Int, end: Int) -> Bool {
  0 <= start and end <= indexes.size and end <= seen.size and every k in start..end {
    indexes[k] < items.size and identical(items[indexes[k]], seen[k])
  }
}

// Merges each pair of a level's runs in `from` into the same place in `to`. On a tie, the left
// one's index is first.
pub fn merge_pairs<T, E>(
  items: [T],
  from: Indexes,
  edit to: Indexes,
  runs: Bounds,
  level: Depth,
  before: fn(T, T) -> Bool fails E,
) fails E {
  spec size = runs.size
  spec seen = picked(items, from[..size])
  spec goal = each_sorted(seen, runs.list(level - 1), before)
  spec has_runs = are_all_runs(seen, runs.list(level), before)
  proved require 1 <= level <= runs.depth, first_are_below(from, size, items.size)
  claim if succeeds { is_permutation(to[..size], from[..size]) }
  claim if succeeds { is_same(to, old to, size, capacity) }
  claim if succeeds and has_runs { stand_for(to, items, goal, 0, size) }
  claim terminates

  pairs = 1 << (level - 1)
  shares = max(min(runs.size / least_share, lane_count) / pairs, 1)
  var lanes = [Lane.of(0, 0, 0); lane_count], filled = 0
  proof done_up_to(to, from, 0)
  proof bounds.each_level_covers(runs, level)
  for pair in 0..pairs {
    invariant 0 <= filled < lane_count and (pair < pairs or filled == 0)
    invariant are_waiting(lanes[..filled], to, from, point(0, 0, runs.at(level, 2 * pair)), size)
    invariant if has_runs {
      will_yield(lanes[..filled], runs.at(level, 2 * pair), to, items, seen, goal, before)
    }

    invariant is_same(to, old to, size, capacity)

    var rest = Lane.of(
      runs.start(level, 2 * pair),
      runs.start(level, 2 * pair + 1),
      runs.start(level, 2 * pair + 2),
    )
    proof pair_yields(rest, seen, runs, level, pair, before)
    for shares_left in reverse 1..shares + 1 {
      invariant 0 <= filled < lane_count
      invariant if shares_left == 1 { rest.size() == 0 and (pair < pairs - 1 or filled == 0) }
      invariant rest.left_end == rest.middle and rest.right_end == runs.at(level, 2 * pair + 2)
      invariant are_waiting(lanes[..filled], to, from, rest.start(), size)
      invariant if has_runs {
        will_yield(lanes[..filled], rest.out(), to, items, seen, goal, before)
          and rest.yields(goal, seen, before)
      }

      invariant is_same(to, old to, size, capacity)

      spec (earlier, whole) = (lanes[..filled], rest)
      lanes[filled] = rest.split_off(rest.size() / shares_left, items, from, before)
      filled += 1
      proof one_more_waits(lanes[..filled], earlier, to, from, size)
      proof if has_runs {
        both_yield(lanes[filled - 1], rest, whole, items, from, seen, goal, before)
      }

      if filled == lane_count or (pair == pairs - 1 and shares_left == 1) {
        prove every lane in lanes[..filled] { lane.right_end <= size }
        run(
          items,
          from,
          edit to,
          lanes[..filled],
          proof_only(Snapshot { items: seen }),
          proof_only(runs.list(level - 1)),
          before,
        )
        filled = 0
      }
    }
  }

  proof done_up_to(to, from, size)
}

// What's left of a merge of `from[left..left_end]` and `from[right..right_end]`, which is part of a
// merge of two runs that meet at `middle`.
type Lane { left: Place, left_end: Place, right: Place, right_end: Place, middle: Place }
  claim @left <= @left_end <= @middle <= @right <= @right_end

fn Lane.of(start: Place, middle: Place, end: Place) -> Lane {
  proved require start <= middle <= end

  Lane { left: start, left_end: middle, right: middle, right_end: end, middle }
}

fn Lane.size(self) -> Size { @left_end - @left + @right_end - @right }

fn Lane.is_busy(self) -> Bool { @left < @left_end and @right < @right_end }

// Where its next index goes.
fn Lane.out(self) -> Int { @left + @right - @middle }

// Returns a lane for the first `count` indexes of the merge, and keeps the rest.
fn Lane.split_off<T, E>(
  edit self,
  count: Size,
  items: [T],
  from: Indexes,
  before: fn(T, T) -> Bool fails E,
) -> Lane fails E {
  proved require count <= @size(), first_are_below(from, @right_end, items.size)
  claim if succeeds {
    result.start() == (old self).start() and result.end() == @start()
  }

  claim if succeeds {
    @size() == (old self).size() - count and result.right_end <= @right_end
  }

  claim if succeeds {
    result == Lane { ..old self, left_end: @left, right_end: @right }
  }

  claim if succeeds { @has_won(old self, items, from, before) }
  claim @left_end == old @left_end and @right_end == old @right_end and @middle == old @middle

  lefts = gallop.split(
    from[@left..@left_end],
    from[@right..@right_end],
    count,
    (a, b) => before(items[a], items[b]),
  )

  first = Lane { ..self, left_end: @left + lefts, right_end: @right + count - lefts }
  (@left, @right) = (first.left_end, first.right_end)
  first
}

fn run<T, E>(
  items: [T],
  from: Indexes,
  edit to: Indexes,
  merges: [Lane],
  snapshot: ProofOnly<Snapshot<T>>,
  pairs: ProofOnly<List<Int>>,
  before: fn(T, T) -> Bool fails E,
) fails E {
  spec seen = snapshot.items
  spec last = merges[merges.size - 1]
  spec goal = each_sorted(seen, pairs, before)
  require 1 <= merges.size <= lane_count
  proved require stand_for(from, items, seen, 0, seen.size)
  proved require is_chain(merges), is_done(to, from, merges[0].start())
  proved require every lane in merges { first_are_below(from, lane.right_end, items.size) }
  claim if succeeds { is_done(to, from, last.end()) }
  claim if succeeds { is_same(to, old to, 0, merges[0].out()) }
  claim if succeeds { is_same(to, old to, last.out_end(), capacity) }
  claim if succeeds and all_yield(merges, goal, seen, before) {
    stand_for(to, items, goal, merges[0].out(), last.out_end())
  }

  claim terminates

  var lanes = [Lane.of(0, 0, 0); lane_count]
  var marks: [Place; lane_count] = [0; lane_count]
  var is_busy = true
  lanes[..merges.size].copy_from(merges)
  proof lanes_start(lanes, merges, to, from)
  proof lanes_start_right(lanes, merges, to, items, seen, goal, before)

  // It's the `break` that ends this, since each round but the last takes an index. Keep the count,
  // which is how a release of a program that says `must terminate` sees that it ends.
  indexes = lanes.sum(lane => lane.size())
  for round in 0..indexes + 1 {
    invariant are_going(lanes, merges, to, old to, from)
    invariant are_right(lanes, merges, to, items, seen, goal, before)
    invariant is_busy or are_idle(lanes, lane_count)
    invariant if is_busy { work_in(lanes) + round <= indexes }

    if not is_busy { break }
    spec work = work_in(lanes)
    for k, lane in lanes { marks[k] = lane.left }
    for turn in 0..turns {
      invariant are_going(lanes, merges, to, old to, from)
      invariant are_right(lanes, merges, to, items, seen, goal, before)
      invariant work_in(lanes) + Int(is_busy and turn > 0) <= work
      invariant is_busy or are_idle(lanes, lane_count)

      is_busy = false
      for k, edit lane in lanes {
        invariant are_going(lanes, merges, to, old to, from)
        invariant are_right(lanes, merges, to, items, seen, goal, before)
        invariant work_in(lanes) + Int(is_busy) <= work
        invariant is_busy or are_idle(lanes, k)

        if not lane.is_busy() { continue }

        spec (earlier, was) = (lanes, to)
        lane.take_one(items, from, edit to, before)
        proof lane_moved(earlier, k, lane, merges, to, was, old to, from)
        proof lane_won(earlier, k, lane, merges, (to, was, old to, from), items, seen, goal, before)
        is_busy = true
      }

      if not is_busy { break }
    }

    for k, edit lane in lanes {
      invariant are_going(lanes, merges, to, old to, from)
      invariant are_right(lanes, merges, to, items, seen, goal, before)
      invariant work_in(lanes) + Int(is_busy) <= work
      invariant is_busy or are_idle(lanes, lane_count)

      left_wins = lane.left - marks[k]
      if lane.is_busy() and (left_wins == 0 or left_wins == turns) {
        spec (earlier, was) = (lanes, to)
        lane.gallop(left_wins == turns, items, from, edit to, before)
        proof lane_moved(earlier, k, lane, merges, to, was, old to, from)
        proof lane_won(earlier, k, lane, merges, (to, was, old to, from), items, seen, goal, before)
      }
    }
  }

  for k in 0..merges.size {
    invariant are_going(lanes, merges, to, old to, from)
    invariant are_right(lanes, merges, to, items, seen, goal, before)
    invariant are_idle(lanes, lane_count) and every done in 0..k { lanes[done].size() == 0 }

    spec (earlier, was) = (lanes, to)
    lanes[k].take_lefts(lanes[k].left_end - lanes[k].left, from, edit to)
    proof lane_moved(earlier, k, lanes[k], merges, to, was, old to, from)
    proof lane_won(earlier, k, lanes[k], merges, (to, was, old to, from), items, seen, goal, before)
    spec (later, with_lefts) = (lanes, to)
    lanes[k].take_rights(lanes[k].right_end - lanes[k].right, from, edit to)
    proof lane_moved(later, k, lanes[k], merges, to, with_lefts, old to, from)
    proof lane_won(
      later,
      k,
      lanes[k],
      merges,
      (to, with_lefts, old to, from),
      items,
      seen,
      goal,
      before,
    )
  }

  proof lanes_end(lanes, merges, to, old to, from)
  proof lanes_end_right(lanes, merges, to, items, seen, goal, before)
}

inline fn Lane.take_one<T, E>(
  edit self,
  items: [T],
  from: Indexes,
  edit to: Indexes,
  before: fn(T, T) -> Bool fails E,
) fails E {
  proved require @is_busy(), first_are_below(from, @right_end, items.size)
  claim if succeeds {
    @has_moved(old self, to, old to, from) and @size() < (old self).size()
  }

  claim if succeeds { @has_won(old self, items, from, before) }

  // An `if` here can compile to a branch, which takes twice as long.
  (left, right) = (@left, @right)
  right_won = Int(before(items[from[right]], items[from[left]]))
  to[@out()] = from[left + (right - left) * right_won]
  (@left, @right) = (left + 1 - right_won, right + right_won)
}

// Takes the whole stretch that one side wins.
fn Lane.gallop<T, E>(
  edit self,
  is_left: Bool,
  items: [T],
  from: Indexes,
  edit to: Indexes,
  before: fn(T, T) -> Bool fails E,
) fails E {
  proved require @is_busy(), first_are_below(from, @right_end, items.size)
  claim if succeeds { @has_moved(old self, to, old to, from) }
  claim if succeeds { @has_won(old self, items, from, before) }

  (lefts, rights) = (from[@left..@left_end], from[@right..@right_end])
  if is_left {
    count = gallop.from_start(lefts, left => not before(items[rights[0]], items[left]))
    @take_lefts(count, from, edit to)
  } else {
    count = gallop.from_start(rights, right => before(items[right], items[lefts[0]]))
    @take_rights(count, from, edit to)
  }
}

fn Lane.take_lefts(edit self, count: Size, from: Indexes, edit to: Indexes) {
  proved require @left + count <= @left_end
  claim @has_moved(old self, to, old to, from)
  claim @left == old @left + count and @right == old @right

  to[@out()..@out() + count].copy_from(from[@left..@left + count])
  @left += count
}

fn Lane.take_rights(edit self, count: Size, from: Indexes, edit to: Indexes) {
  proved require @right + count <= @right_end
  claim @has_moved(old self, to, old to, from)
  claim @left == old @left and @right == old @right + count

  to[@out()..@out() + count].copy_from(from[@right..@right + count])
  @right += count
}
