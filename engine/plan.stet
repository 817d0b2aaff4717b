// Says where every row of a table goes, in three numbers for each listed row.
//
// The unlisted rows keep their order, and fill the positions that the listed ones don't take.

import ./listing { count_below }

// `landings` has the new position of each of the `listed` rows. `places` has how many unlisted rows
// end up ahead of each, in their new order.
pub data Plan { size: Size, listed: List<Int>, landings: List<Int>, places: List<Int> }

// `rows` has the listed rows in their new order.
pub fn Plan.new(size: Size, take listed: List<Int>, rows: [Int], take places: List<Int>) -> Plan {
  var landings = List.filled(listed.size, 0)
  for k, row in rows { landings[count_below(listed, row)] = places[k] + k }
  Plan { size, listed, landings, places }
}

pub fn Plan.new_position(self, row: Int) -> Int {
  ahead = count_below(@listed, row)
  if ahead < @listed.size and @listed[ahead] == row { return @landings[ahead] }
  rank = row - ahead
  rank + count_below(@places, rank + 1)
}

// The rows of `start..end` move together, and the first goes to `to`. A listed row moves alone.
pub data Block { start: Int, end: Int, to: Int, is_listed: Bool }

// Cuts the whole table into blocks. Each listed row adds at most three.
pub fn Plan.blocks(self) -> List<Block> {
  // These count the listed rows that are ahead of `start`, before the refresh and after it.
  var ahead = 0, landed = 0
  var blocks = List<Block>(), start = 0
  while start < @size {
    next_listed = if ahead < @listed.size { @listed[ahead] } else { @size }
    if start == next_listed {
      blocks.push(Block { start, end: start + 1, to: @landings[ahead], is_listed: true })
      (start, ahead) = (start + 1, ahead + 1)
    } else if landed < @places.size and @places[landed] <= start - ahead {
      landed += 1
    } else {
      next_landing = if landed < @places.size { @places[landed] + ahead } else { @size }
      end = min(next_listed, next_landing)
      blocks.push(Block { start, end, to: start - ahead + landed, is_listed: false })
      start = end
    }
  }

  blocks
}

// The positions from `first` to `last`, including both.
pub data Stretch { first: Int, last: Int }

// Joins the blocks that move. Wherever a row has gone, another has come.
pub fn stretches(blocks: [Block]) -> List<Stretch> {
  var joined = List<Stretch>()
  for block in blocks {
    if block.to == block.start { continue }
    if edit joined.last() is some(stretch) and stretch.last + 1 == block.start {
      stretch.last = block.end - 1
    } else {
      joined.push(Stretch { first: block.start, last: block.end - 1 })
    }
  }

  joined
}
