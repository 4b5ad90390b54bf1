// A slow, plain way to count typos, which calls none of the package's code.

// The fewest letters to add, drop, change or swap with a neighbor.
pub fn typo_count(typed: Str, meant: Str) -> Int {
  (a, b) = (typed.char_list(), meant.char_list())
  var counts = List.filled_by(a.size + 1, i => List.filled_by(b.size + 1, j => i + j))
  for i in 1..=a.size {
    for j in 1..=b.size {
      changed = counts[i - 1][j - 1] + if a[i - 1] == b[j - 1] { 0 } else { 1 }
      counts[i][j] = min(changed, min(counts[i - 1][j], counts[i][j - 1]) + 1)
      if i > 1 and j > 1 and a[i - 1] == b[j - 2] and a[i - 2] == b[j - 1] {
        counts[i][j] = min(counts[i][j], counts[i - 2][j - 2] + 1)
      }
    }
  }

  counts[a.size][b.size]
}
