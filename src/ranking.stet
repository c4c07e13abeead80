// What the districts' ranges allow us to say about which is worse.
import json { Json }
import ./tally { Range }

pub fn is_worse(a: Range, b: Range) -> Bool {
  // Exactly when it has more destroyed buildings, however the uncertain ones turn out.
  claim result == every in_a: Int, in_b: Int {
    if holds(a, in_a) and holds(b, in_b) { in_a > in_b }
  }

  prove holds(a, a.low) and holds(b, b.high)

  a.low > b.high
}

pub spec fn holds(range: Range, count: Int) -> Bool { range.low <= count <= range.high }

// The positions that a district could take, where 1 has the most destroyed buildings.
pub data Rank is Json { first: Int, last: Int }

// `all` has every district's range, including this one's.
pub fn rank(own: Range, all: [Range]) -> Rank {
  claim result.first == 1 + all.count(other => other.low > own.high)
  claim result.last == all.count(other => other.high >= own.low)

  Rank {
    first: 1 + all.count(other => is_worse(other, own)),
    last: all.size - all.count(other => is_worse(own, other)),
  }
}

// The harm: a district turns out to be higher or lower in the ranking than was said to be possible.
// That's so whichever way its ties are broken.
pub proof fn the_true_position_is_in_rank(all: [Range], destroyed: [Int], own: Size) {
  require own < all.size, destroyed.size == all.size
  require every at in 0..all.size { holds(all[at], destroyed[at]) }
  claim rank(all[own], all).first <= 1 + destroyed.count(count => count > destroyed[own])
  claim destroyed.count(count => count >= destroyed[own]) <= rank(all[own], all).last
}
