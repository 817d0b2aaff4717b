// Lemmas for proving that no item is lost or duplicated. None of them mentions a comparison, so
// they hold whatever one says.

// Items that a proof remembers. In a bare proof-only list, a text or a list may be of any size. A
// program that sorts those couldn't be released, since they couldn't be passed to a comparison.
pub data Snapshot<T> { items: List<T> }

// Says that `now[start..end]` is just as it was.
pub spec fn is_same<T: Exact>(now: [T], was: [T], start: Int, end: Int) -> Bool {
  0 <= start
    and end <= now.size
    and end <= was.size
    and every k in start..end { identical(now[k], was[k]) }
}

// Says that `now[start..end]` is what `source` has from `from` on.
pub spec fn is_copy<T: Exact>(now: [T], start: Int, end: Int, source: [T], from: Int) -> Bool {
  0 <= start <= end <= now.size
    and 0 <= from
    and from + end - start <= source.size
    and every k in start..end { identical(now[k], source[from + k - start]) }
}

// Says that only `start..end` may have changed.
pub spec fn differs_within<T: Exact>(now: [T], was: [T], start: Int, end: Int) -> Bool {
  now.size == was.size
    and 0 <= start <= end <= now.size
    and is_same(now, was, 0, start)
    and is_same(now, was, end, now.size)
}

// Reordering a part of a list reorders the list.
pub proof fn reordered_within<T: Exact>(now: [T], was: [T], start: Int, end: Int) {
  require now.size == was.size, start <= end
  require is_same(now, was, 0, start), is_same(now, was, end, now.size), 0 <= start, end <= now.size
  require is_permutation(now[start..end], was[start..end])
  claim is_permutation(now, was)

  prove identical(now, was[..start] + now[start..end] + was[end..])
  prove identical(was, was[..start] + was[start..end] + was[end..])
}

// Says that the `count` items on each side of `middle` have changed places.
pub spec fn have_crossed<T: Exact>(now: [T], was: [T], middle: Int, count: Int) -> Bool {
  (low, high) = (middle - count, middle + count)
  now.size == was.size
    and is_same(now, was, 0, low)
    and is_same(now, was, high, now.size)
    and is_copy(now, low, middle, was, middle)
    and is_copy(now, middle, high, was, low)
}

pub proof fn crossing_reorders<T: Exact>(now: [T], was: [T], middle: Int, count: Int) {
  require have_crossed(now, was, middle, count)
  claim is_permutation(now, was)

  (low, high) = (middle - count, middle + count)
  prove identical(now, was[..low] + was[middle..high] + was[low..middle] + was[high..])
  prove identical(was, was[..low] + was[low..middle] + was[middle..high] + was[high..])
}

// A point in a merge, when this many items of each run lie before it.
pub spec data Cut { left: Int, right: Int }

pub spec fn cut(left: Int, right: Int) -> Cut { Cut { left, right } }

pub spec fn Cut.at(self) -> Int { @left + @right }

pub spec fn are_cuts<T: Exact>(a: [T], b: [T], from: Cut, to: Cut) -> Bool {
  0 <= from.left <= to.left <= a.size and 0 <= from.right <= to.right <= b.size
}

// Says that between two cuts, `out` has the items that the runs `a` and `b` have there.
pub spec fn fills<T: Exact>(out: [T], a: [T], b: [T], from: Cut, to: Cut) -> Bool {
  opaque

  claim if result { are_cuts(a, b, from, to) and to.at() <= out.size }
  claim if are_cuts(a, b, from, to) and to.at() <= out.size and from == to { result }

  are_cuts(a, b, from, to)
    and to.at() <= out.size
    and is_permutation(out[from.at()..to.at()], a[from.left..to.left] + b[from.right..to.right])
}

// Says that between two cuts, `out` has a stretch of one run and nothing of the other.
pub spec fn is_stretch<T: Exact>(out: [T], a: [T], b: [T], from: Cut, to: Cut) -> Bool {
  are_cuts(a, b, from, to)
    and ((from.right == to.right and is_copy(out, from.at(), to.at(), a, from.left))
      or (from.left == to.left and is_copy(out, from.at(), to.at(), b, from.right)))
}

pub proof fn stretch_fills<T: Exact>(out: [T], a: [T], b: [T], from: Cut, to: Cut) {
  require is_stretch(out, a, b, from, to)
  claim fills(out, a, b, from, to)

  prove identical(out[from.at()..to.at()], a[from.left..to.left] + b[from.right..to.right])
}

pub proof fn still_fills<T: Exact>(now: [T], was: [T], a: [T], b: [T], from: Cut, to: Cut) {
  require fills(was, a, b, from, to), is_same(now, was, from.at(), to.at())
  claim fills(now, a, b, from, to)

  prove identical(now[from.at()..to.at()], was[from.at()..to.at()])
}

pub proof fn fills_both<T: Exact>(out: [T], a: [T], b: [T], from: Cut, via: Cut, to: Cut) {
  require fills(out, a, b, from, via), fills(out, a, b, via, to)
  claim fills(out, a, b, from, to)

  prove identical(out[from.at()..to.at()], out[from.at()..via.at()] + out[via.at()..to.at()])
  prove identical(a[from.left..to.left], a[from.left..via.left] + a[via.left..to.left])
  prove identical(b[from.right..to.right], b[from.right..via.right] + b[via.right..to.right])
}

// One step of a merge that goes forward, from `via` to `to`.
pub proof fn fills_on<T: Exact>(now: [T], was: [T], a: [T], b: [T], from: Cut, via: Cut, to: Cut) {
  require fills(was, a, b, from, via), is_same(now, was, from.at(), via.at())
  require is_stretch(now, a, b, via, to)
  claim fills(now, a, b, from, to)

  still_fills(now, was, a, b, from, via)
  stretch_fills(now, a, b, via, to)
  fills_both(now, a, b, from, via, to)
}

// One step of a merge that goes backward, from `via` to `from`.
pub proof fn fills_back<T: Exact>(now: [T], was: [T], a: [T], b: [T], via: Cut, from: Cut) {
  spec to = cut(a.size, b.size)

  require fills(was, a, b, via, to), is_same(now, was, via.at(), to.at())
  require is_stretch(now, a, b, from, via)

  claim fills(now, a, b, from, to)

  still_fills(now, was, a, b, via, to)
  stretch_fills(now, a, b, from, via)
  fills_both(now, a, b, from, via, to)
}

pub proof fn fills_all<T: Exact>(out: [T], a: [T], b: [T]) {
  require out.size == a.size + b.size, fills(out, a, b, cut(0, 0), cut(a.size, b.size))
  claim is_permutation(out, a + b)
}

// A merge that goes backward can stop anywhere, and leave the rest of each run in turn.
pub proof fn stops_backward<T: Exact>(now: [T], was: [T], a: [T], b: [T], via: Cut) {
  require fills(was, a, b, via, cut(a.size, b.size)), is_same(now, was, via.at(), now.size)
  require now.size == a.size + b.size, is_copy(now, via.left, via.at(), b, 0)
  require is_same(now, a, 0, via.left)
  claim is_permutation(now, a + b)

  fills_back(now, was, a, b, via, cut(via.left, 0))
  fills_back(now, now, a, b, cut(via.left, 0), cut(0, 0))
}
