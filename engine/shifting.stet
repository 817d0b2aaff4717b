// Moves the records as a plan says. It compares nothing, so it can't fail partway.

import ./moves { Swapping }
import ./plan { Block, Plan }

pub fn carry_out<T: Copy>(edit items: [T], plan: Plan, blocks: [Block]) {
  if 2 * plan.listed.size <= items.size {
    slide_around_listed(edit items, plan, blocks)
  } else {
    // Scratch space can't hold so many rows, but a number for every row now grows with the lists.
    follow_cycles(edit items, List.filled_by(items.size, row => plan.new_position(row)))
  }
}

// The listed rows wait in scratch space, while the others slide into the gaps that they leave.
fn slide_around_listed<T: Copy>(edit items: [T], plan: Plan, blocks: [Block]) {
  var scratch: List<T> = plan.listed.map(row => items[row])
  slide_down(edit items, blocks)
  slide_up(edit items, blocks)
  for k, landing in plan.landings { swap(edit items[landing], edit scratch[k]) }
}

fn slide_down<T: Copy>(edit items: [T], blocks: [Block]) {
  for block in blocks {
    if block.is_listed or block.to >= block.start { continue }
    Swapping<T> {}.slide_down(edit items[block.to..block.end], block.end - block.start)
  }
}

fn slide_up<T: Copy>(edit items: [T], blocks: [Block]) {
  for block in reverse blocks {
    if block.is_listed or block.to <= block.start { continue }
    count = block.end - block.start
    Swapping<T> {}.slide_up(edit items[block.start..block.to + count], count)
  }
}

// `goals` says where each item goes. Each swap sends one there.
fn follow_cycles<T>(edit items: [T], take goals: List<Int>) {
  for at in 0..items.size {
    while goals[at] != at {
      goal = goals[at]
      items.swap(at, goal)
      goals.swap(at, goal)
    }
  }
}
