// Facts about sorted lists of positions.

part of listing

// `rows[k] - k` counts the unlisted rows that are ahead of a listed one.
pub proof fn rising_rows_spread(rows: [Int], size: Int) {
  require is_rising(rows), are_below(rows, size), size >= 0
  claim rows.size <= size and every k in 0..rows.size { 0 <= rows[k] - k <= size - rows.size }
  claim every last in 0..rows.size {
    every k in 0..last { rows[k] - k <= rows[last] - last }
  }

  decreases rows.size

  if rows.size > 0 {
    rising_rows_spread(rows[..rows.size - 1], rows[rows.size - 1])
  }
}
