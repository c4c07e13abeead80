// of_square only starts from the districts that the square has buildings in. This shows that it
// still scores each pair once.
part of impact

// What of_square adds for `b` when it's at district `a`.
spec fn cell(held: [Int], ranges: [Range], a: Int, b: Int) -> Int {
  if a == b or (held.get(a) else 0) <= 0 or (b < a and (held.get(b) else 0) > 0) {
    0
  } else {
    pair_score(held, ranges, a, b)
  }
}

spec fn row(held: [Int], ranges: [Range], a: Int, end: Int) -> Int {
  range_list(0, end).sum(b => cell(held, ranges, a, b))
}

spec fn scored(held: [Int], ranges: [Range], rows: Int, end: Int) -> Int {
  range_list(0, rows).sum(a => row(held, ranges, a, end))
}

proof fn adds_a_column(held: [Int], ranges: [Range], rows: Int, last: Int) {
  require 0 <= rows <= last < held.size, held.size == ranges.size, held.all(count => count >= 0)
  claim scored(held, ranges, rows, last + 1) + row(held, ranges, last, rows)
    == scored(held, ranges, rows, last)
      + range_list(0, rows).sum(b => pair_score(held, ranges, last, b))

  if rows > 0 {
    adds_a_column(held, ranges, rows - 1, last)

    // Just one of a pair's two cells has its score.
    prove cell(held, ranges, last, rows - 1) + cell(held, ranges, rows - 1, last)
      == pair_score(held, ranges, last, rows - 1)
    prove row(held, ranges, rows - 1, last + 1)
      == row(held, ranges, rows - 1, last) + cell(held, ranges, rows - 1, last)
  }
}

proof fn each_pair_is_scored_once(held: [Int], ranges: [Range], end: Int) {
  require 0 <= end <= held.size, held.size == ranges.size, held.all(count => count >= 0)
  claim scored(held, ranges, end, end) == sum_over_pairs(held, ranges, end)

  if end > 0 {
    each_pair_is_scored_once(held, ranges, end - 1)
    adds_a_column(held, ranges, end - 1, end - 1)
    prove row(held, ranges, end - 1, end) == row(held, ranges, end - 1, end - 1)
  }
}
