// Small statistics that several stages share.

// Returns the smallest value that at least this percentage of the values are at or below.
pub fn percentile<T: Copy>(sorted: [T], percent: Int) -> T {
  require not sorted.is_empty(), 1 <= percent <= 100

  at_share(sorted, percent, 100)
}

// Returns the smallest value that at least `part` in every `whole` of the values are at or below.
pub fn at_share<T: Copy>(sorted: [T], part: Int, whole: Int) -> T {
  require not sorted.is_empty(), 1 <= part <= whole

  sorted[(sorted.size * part).ceil_div(whole) - 1]
}

expect percentile([7], 1) == 7
expect [25, 50, 51, 100].map(percent => percentile([1, 2, 3, 4], percent)) == [1, 2, 3, 4]
