// An ordinary merge sort, to compare with. It always splits in the middle, whatever the order.

pub fn merge_sort<T: Plain>(edit items: [T], before: fn(T, T) -> Bool) {
  var scratch = copy items[..items.size / 2]
  sort_halves(edit items, edit scratch, before)
}

fn sort_halves<T: Plain>(edit items: [T], edit scratch: [T], before: fn(T, T) -> Bool) {
  if items.size < 2 { return }

  middle = items.size / 2
  sort_halves(edit items[..middle], edit scratch, before)
  sort_halves(edit items[middle..], edit scratch, before)

  scratch[..middle].copy_from(items[..middle])
  var left = 0, right = middle
  while left < middle {
    out = left + right - middle
    if right < items.size and before(items[right], scratch[left]) {
      items[out] = items[right]
      right += 1
    } else {
      items[out] = scratch[left]
      left += 1
    }
  }
}
