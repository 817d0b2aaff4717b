// Hints that keep a long pass from waiting for memory. They never change a result.

// Call it for each `at` of a pass toward the slice's start, and it asks for the item that's about
// `distance` further on. It goes through each 1,024 items as four streams that take turns, since
// the processor fetches those about a third faster than it does one.
pub inline fn look_ahead<T>(items: [T], at: Size, distance: Size) {
  offset = at % 1024
  items.prefetch(at - offset + offset % 4 * 256 + offset / 4 - distance)
}
