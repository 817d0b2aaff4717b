// Sorts the 41 children at each level of a deep tree. One of them owns all of the levels below, so
// the time would grow with the square of the depth if it depended on what a record owns.

import powersort

const depth = 10_000

data Node { points: Int, children: List<Node> = [] }

fn main() {
  var top = Node { points: 0 }
  start = Clock.monotonic()
  for _ in 0..depth {
    var children = List<Node>()
    children.push(top)
    for k in 0..40 { children.push(Node { points: 17 * k % 41 }) }
    powersort.sort(edit children, (a, b) => a.points > b.points)
    top = Node { points: 0, children }
  }

  time = Clock.monotonic() - start
  Console.print("Sorting {depth} levels took {time}")
  if not top.children.is_sorted_by(child => -child.points) { panic("the order is wrong") }
  if top.children[39].children.size != 41 { panic("the level below isn't ahead of its tie") }
  if time >= 1s { panic("it took over a second") }
}
