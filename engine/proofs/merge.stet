// Why each step of a merge keeps every item, and why it takes the right ones.
//
// The runs are `a` and `b`. A lemma's `was` is the slice, the scratch space and the cut, as they
// were before the step.

part of merge

spec fn is_going_forward<T: Exact>(items: [T], aside: [T], at: Cut, a: [T], b: [T]) -> Bool {
  opaque

  claim if result { 0 <= at.left <= a.size and 0 <= at.right <= b.size }
  claim if result { items.size == a.size + b.size and aside.size == a.size }

  items.size == a.size + b.size
    and aside.size == a.size
    and fills(items, a, b, cut(0, 0), at)
    and is_same(aside, a, at.left, a.size)
    and is_copy(items, a.size + at.right, items.size, b, at.right)
}

spec fn is_going_backward<T: Exact>(items: [T], aside: [T], at: Cut, a: [T], b: [T]) -> Bool {
  opaque

  claim if result { 0 <= at.left <= a.size and 0 <= at.right <= b.size }
  claim if result { items.size == a.size + b.size and aside.size == b.size }

  items.size == a.size + b.size
    and aside.size == b.size
    and fills(items, a, b, at, cut(a.size, b.size))
    and is_same(items, a, 0, at.left)
    and is_same(aside, b, 0, at.right)
}

proof fn starts_forward<T: Exact>(items: [T], aside: [T]) {
  require aside.size <= items.size
  claim is_going_forward(items, aside, cut(0, 0), aside, items[aside.size..])
}

proof fn starts_backward<T: Exact>(items: [T], aside: [T]) {
  spec size = items.size - aside.size

  require size >= 0

  claim is_going_backward(items, aside, cut(size, aside.size), items[..size], aside)
}

proof fn steps_forward<T: Exact>(
  items: [T],
  aside: [T],
  to: Cut,
  was: ([T], [T], Cut),
  a: [T],
  b: [T],
) {
  spec via = was.2

  require is_going_forward(was.0, was.1, via, a, b), keeping.are_cuts(a, b, via, to)
  require items.size == was.0.size, is_same(items, was.0, 0, via.at())
  require is_same(items, was.0, a.size + to.right, items.size)
  require aside.size == a.size, is_same(aside, was.1, to.left, a.size)
  require (to.right == via.right and identical(items[via.at()..to.at()], was.1[via.left..to.left]))
    or (to.left == via.left
      and identical(items[via.at()..to.at()], was.0[a.size + via.right..a.size + to.right]))

  claim is_going_forward(items, aside, to, a, b)
  claim keeping.is_stretch(items, a, b, via, to)

  unfold is_going_forward(was.0, was.1, via, a, b)
  prove every k in via.at()..to.at() { identical(items[k], items[via.at()..to.at()][k - via.at()]) }
  keeping.fills_on(items, was.0, a, b, cut(0, 0), via, to)
  unfold is_going_forward(items, aside, to, a, b)
}

proof fn steps_backward<T: Exact>(
  items: [T],
  aside: [T],
  from: Cut,
  was: ([T], [T], Cut),
  a: [T],
  b: [T],
) {
  spec via = was.2

  require is_going_backward(was.0, was.1, via, a, b), keeping.are_cuts(a, b, from, via)
  require items.size == was.0.size, is_same(items, was.0, via.at(), items.size)
  require is_same(items, was.0, 0, from.left)
  require aside.size == b.size, is_same(aside, was.1, 0, from.right)
  require (from.left == via.left
      and identical(items[from.at()..via.at()], was.1[from.right..via.right]))
    or (from.right == via.right
      and identical(items[from.at()..via.at()], was.0[from.left..via.left]))

  claim is_going_backward(items, aside, from, a, b)
  claim keeping.is_stretch(items, a, b, from, via)

  unfold is_going_backward(was.0, was.1, via, a, b)
  prove every k in from.at()..via.at() {
    identical(items[k], items[from.at()..via.at()][k - from.at()])
  }

  keeping.fills_back(items, was.0, a, b, via, from)
  unfold is_going_backward(items, aside, from, a, b)
}

// A merge can stop anywhere, and fill the gap with what's left aside.
proof fn stops_forward<T: Exact>(items: [T], was: ([T], [T], Cut), a: [T], b: [T]) {
  spec via = was.2
  spec next = cut(a.size, via.right)

  require is_going_forward(was.0, was.1, via, a, b),
    keeping.differs_within(items, was.0, via.at(), next.at())
  require identical(items[via.at()..next.at()], was.1[via.left..])

  claim is_permutation(items, a + b)
  claim keeping.is_stretch(items, a, b, via, next)
    and keeping.is_stretch(items, a, b, next, cut(a.size, b.size))

  steps_forward(items, was.1, next, was, a, b)
  steps_forward(items, was.1, cut(a.size, b.size), (items, was.1, next), a, b)
  unfold is_going_forward(items, was.1, cut(a.size, b.size), a, b)
  keeping.fills_all(items, a, b)
}

proof fn stops_backward<T: Exact>(items: [T], was: ([T], [T], Cut), a: [T], b: [T]) {
  spec via = was.2
  spec next = cut(via.left, 0)

  require is_going_backward(was.0, was.1, via, a, b),
    keeping.differs_within(items, was.0, via.left, via.at())
  require identical(items[via.left..via.at()], was.1[..via.right])

  claim is_permutation(items, a + b)
  claim keeping.is_stretch(items, a, b, next, via)
    and keeping.is_stretch(items, a, b, cut(0, 0), next)

  steps_backward(items, was.1, next, was, a, b)
  steps_backward(items, was.1, cut(0, 0), (items, was.1, next), a, b)
  unfold is_going_backward(items, was.1, cut(0, 0), a, b)
  keeping.fills_all(items, a, b)
}

// Says that what's been written is the start of the sorted result, and that the rest will follow.
spec fn is_right_forward<T>(items: [T], at: Cut, a: [T], b: [T], before: fn(T, T) -> Bool) -> Bool {
  opaque

  goal = simply_sorted(a + b, before)
  not are_runs(a + b, a.size, before)
    or (is_same(items, goal, 0, at.at()) and yields(goal, a, b, at, cut(a.size, b.size), before))
}

spec fn is_right_backward<T>(
  items: [T],
  at: Cut,
  a: [T],
  b: [T],
  before: fn(T, T) -> Bool,
) -> Bool {
  opaque

  goal = simply_sorted(a + b, before)
  not are_runs(a + b, a.size, before)
    or (is_same(items, goal, at.at(), goal.size) and yields(goal, a, b, cut(0, 0), at, before))
}

proof fn starts_right<T>(items: [T], a: [T], b: [T], before: fn(T, T) -> Bool) {
  require items.size == a.size + b.size
  claim is_right_forward(items, cut(0, 0), a, b, before)
  claim is_right_backward(items, cut(a.size, b.size), a, b, before)

  ranking.yields_all(a, b, before)
}

// A stretch is the right one to take if its last item beats the other run's next.
proof fn wins_forward<T>(
  items: [T],
  to: Cut,
  was: ([T], [T], Cut),
  a: [T],
  b: [T],
  before: fn(T, T) -> Bool,
) {
  spec via = was.2

  require is_going_forward(was.0, was.1, via, a, b), is_right_forward(was.0, via, a, b, before)
  require keeping.is_stretch(items, a, b, via, to), is_same(items, was.0, 0, via.at())
  require to.left == via.left
    or to.right == b.size
    or not before(was.0[a.size + to.right], was.1[to.left - 1])
  require to.right == via.right
    or to.left == a.size
    or before(was.0[a.size + to.right - 1], was.1[to.left])

  claim is_right_forward(items, to, a, b, before)

  unfold is_right_forward(items, to, a, b, before)
  if not are_runs(a + b, a.size, before) { return }
  goal = simply_sorted(a + b, before)
  unfold is_going_forward(was.0, was.1, via, a, b)
  unfold is_right_forward(was.0, via, a, b, before)
  ranking.yields_each(goal, a, b, via, to, cut(a.size, b.size), before)
  ranking.yields_stretch(goal, a, b, via, to, before)
}

proof fn wins_backward<T>(
  items: [T],
  from: Cut,
  was: ([T], [T], Cut),
  a: [T],
  b: [T],
  before: fn(T, T) -> Bool,
) {
  spec via = was.2

  require is_going_backward(was.0, was.1, via, a, b), is_right_backward(was.0, via, a, b, before)
  require keeping.is_stretch(items, a, b, from, via),
    is_same(items, was.0, via.at(), a.size + b.size)
  require from.left == 0
    or from.right == via.right
    or not before(was.1[from.right], was.0[from.left - 1])
  require from.right == 0
    or from.left == via.left
    or before(was.1[from.right - 1], was.0[from.left])

  claim is_right_backward(items, from, a, b, before)

  unfold is_right_backward(items, from, a, b, before)
  if not are_runs(a + b, a.size, before) { return }
  goal = simply_sorted(a + b, before)
  unfold is_going_backward(was.0, was.1, via, a, b)
  unfold is_right_backward(was.0, via, a, b, before)
  ranking.yields_each(goal, a, b, cut(0, 0), from, via, before)
  ranking.yields_stretch(goal, a, b, from, via, before)
}

// Once one run is used up, the rest of the other is all that's left.
proof fn ends_forward<T>(
  items: [T],
  was: ([T], [T], Cut),
  a: [T],
  b: [T],
  before: fn(T, T) -> Bool,
) {
  spec via = was.2
  spec next = cut(a.size, via.right)
  spec end = cut(a.size, b.size)

  require is_right_forward(was.0, via, a, b, before), via.left == a.size or via.right == b.size
  require keeping.is_stretch(items, a, b, via, next), keeping.is_stretch(items, a, b, next, end)
  require items.size == end.at(), is_same(items, was.0, 0, via.at())

  claim if are_runs(a + b, a.size, before) { identical(items, simply_sorted(a + b, before)) }

  if not are_runs(a + b, a.size, before) { return }
  unfold is_right_forward(was.0, via, a, b, before)
  ranking.yields_stretch(simply_sorted(a + b, before), a, b, via, end, before)
}

proof fn ends_backward<T>(
  items: [T],
  was: ([T], [T], Cut),
  a: [T],
  b: [T],
  before: fn(T, T) -> Bool,
) {
  spec via = was.2
  spec next = cut(via.left, 0)

  require is_right_backward(was.0, via, a, b, before), via.left == 0 or via.right == 0
  require keeping.is_stretch(items, a, b, next, via),
    keeping.is_stretch(items, a, b, cut(0, 0), next)
  require items.size == a.size + b.size, is_same(items, was.0, via.at(), items.size)

  claim if are_runs(a + b, a.size, before) { identical(items, simply_sorted(a + b, before)) }

  if not are_runs(a + b, a.size, before) { return }
  unfold is_right_backward(was.0, via, a, b, before)
  ranking.yields_stretch(simply_sorted(a + b, before), a, b, cut(0, 0), via, before)
}
