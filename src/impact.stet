// How much a square's uncertain buildings matter to the ranking. Two districts whose ranges overlap
// need some number of buildings to be settled before either can be declared worse. A square scores
// the share of that number which it holds, for each such pair.
part proofs/impact

import ./tally { Range }

// 1 is the whole of one pair's comparison.
pub type Impact = Decimal(6)

const whole = 1_000_000

// The fewest buildings that would have to be settled to part two ranges, or 0 if they're apart.
fn needed_to_part(a: Range, b: Range) -> Int {
  claim result >= 0 and (result > 0) == overlap(a, b)

  // That many are enough if one district's all turn out destroyed, and none of the other's do.
  claim every in_a: Size, in_b: Size {
    (in_a + in_b >= result) == (a.low + in_a > b.high - in_b or b.low + in_b > a.high - in_a)
  }

  max(min(a.high - b.low, b.high - a.low) + 1, 0)
}

spec fn overlap(a: Range, b: Range) -> Bool { a.low <= b.high and b.low <= a.high }

// The millionths of a pair's comparison that settling this many of their buildings could do. It's
// rounded up, so that a square which matters at all comes before those that don't.
fn share(a: Range, b: Range, uncertain: Size) -> Int {
  claim 0 <= result <= whole
  claim (result > 0) == (uncertain > 0 and overlap(a, b))
  claim if overlap(a, b) and uncertain >= needed_to_part(a, b) { result == whole }
  claim result == exact_share(a, b, uncertain)

  needed = needed_to_part(a, b)
  if needed == 0 { return 0 }
  (min(uncertain, needed) * whole).ceil_div(needed)
}

// Both lists have an item for each district: its range, and how many of its uncertain buildings are
// in this square.
pub fn of_square(uncertain: [Size], ranges: [Range]) -> Impact {
  require uncertain.size == ranges.size
  claim result.units == sum_over_pairs(uncertain, ranges, ranges.size)

  // The harm: validators are sent to a square that can't affect the ranking, or past one that can.
  claim result.units >= 0
  claim (result.units > 0) == any district in 0..ranges.size {
    uncertain[district] > 0 and is_contested(district, ranges, ranges.size)
  }

  var total = 0
  for district, here in uncertain {
    invariant total == scored(uncertain, ranges, district, ranges.size)
    invariant total >= 0
    invariant (total > 0) == any done in 0..district {
      uncertain[done] > 0 and is_contested(done, ranges, ranges.size)
    }

    if here == 0 { continue }
    spec before = total
    for other, range in ranges {
      invariant total == before + row(uncertain, ranges, district, other)

      // A pair that has buildings here on both sides is scored once, from its earlier district.
      if other == district or (other < district and uncertain[other] > 0) { continue }
      total += share(ranges[district], range, here + uncertain[other])
    }
  }

  proof each_pair_is_scored_once(uncertain, ranges, ranges.size)
  Impact.units(total)
}

// Whether the district's range overlaps that of another, among the first `end`.
spec fn is_contested(district: Int, ranges: [Range], end: Int) -> Bool {
  any other in 0..end {
    other != district and overlap(ranges[district], ranges[other])
  }
}

// ## The size of an impact, as README.md defines it

spec fn exact_share(a: Range, b: Range, held: Int) -> Int {
  if not overlap(a, b) or held <= 0 { return 0 }
  needed = 1 + min(a.high - b.low, b.high - a.low)
  if held >= needed { 1_000_000 } else { (held * 1_000_000).ceil_div(needed) }
}

spec fn pair_score(held: [Int], ranges: [Range], a: Int, b: Int) -> Int {
  opaque
  if 0 <= a < held.size and 0 <= b < held.size and held.size == ranges.size {
    exact_share(ranges[a], ranges[b], held[a] + held[b])
  } else {
    0
  }
}

// Adds up the pairs among the first `end` districts.
pub spec fn sum_over_pairs(held: [Int], ranges: [Range], end: Int) -> Int {
  range_list(0, end).sum(a => range_list(0, a).sum(b => pair_score(held, ranges, a, b)))
}
