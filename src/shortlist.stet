// Keeps the most pressing squares, as their totals are read one by one.
part proofs/shortlist

import json { Json }
import ./contest { Contest, Entry, Part, describes, exact_impact, with_uncertain }
import ./places { Place, has_distinct_codes }

pub type Limit = Int where 1 <= it <= 500
pub data PressingSquares is Json { items: List<Entry> }

// The most pressing of the squares that have been added. Only proofs see the others.
type Shortlist {
  contest: Contest,
  limit: Limit,
  items: List<Entry> = [],
  parts: ProofOnly<List<Part>> = proof_only([]),
  entries: ProofOnly<List<Entry>> = proof_only([]),
}
  claim are_entries_for(@entries, @parts, @contest.districts)
  claim are_most_pressing(@items, @entries, @limit)

fn Shortlist.add(edit self, square: [Part]) {
  proved require is_next_square(square, @parts)
  claim @parts == old @parts + square
  claim @limit == old @limit and @contest.districts == old @contest.districts

  found = @contest.entry_for(square)
  proof one_more_square(@entries, @parts, @contest.districts, square, found)
  @parts = proof_only(@parts + square)
  entry = found else return

  at = @items.partition_point(shown => shown.key() <= entry.key())
  proof one_more_entry(@items, @entries, @limit, entry, at)
  @entries = proof_only(@entries + [entry])
  @items.insert(at, entry)
  @items.truncate(@limit)
}

// Takes the parts one at a time, with those of each square next to each other. It holds one square
// and the shortlist, however large the map is.
pub type Sweep { shortlist: Shortlist, square: List<Part> }
  claim is_next_square(@square, @shortlist.parts)
  claim if @square.is_empty() { @shortlist.parts.is_empty() }

spec fn Sweep.parts(self) -> [Part] { @shortlist.parts + @square }

pub fn Sweep.new(all: [Place], limit: Limit) -> Sweep {
  claim result.parts().is_empty()
  claim result.shortlist.limit == limit and result.shortlist.contest.districts == all

  Sweep { shortlist: Shortlist { contest: Contest(all), limit }, square: [] }
}

pub fn Sweep.add(edit self, take part: Part) {
  claim @parts() == (old self).parts() + [part]
  claim @shortlist.limit == old @shortlist.limit
  claim @shortlist.contest.districts == old @shortlist.contest.districts

  if @square.first() is some(first) and first.square != part.square {
    @shortlist.add(@square)
    @square.clear()
  }

  @square.push(part)
}

pub fn Sweep.finish(take self) -> PressingSquares {
  spec parts = (old self).parts()
  spec all = (old @shortlist).contest.districts
  spec limit = (old @shortlist).limit
  claim result.items.size <= limit and is_in_order(result.items)

  claim if has_distinct_codes(all) and is_by_square(parts) {
    every entry in result.items { describes(entry, parts_of(entry.square, parts), all) }
  }

  // A square that's left out has no more impact than any that's shown.
  claim every part in parts {
    if has_distinct_codes(all) and is_by_square(parts) and part.has_uncertain() {
      result.items.any(entry => entry.square == part.square) or every shown in result.items {
        shown.impact.units >= exact_impact(with_uncertain(parts_of(part.square, parts)), all)
      }
    }
  }

  // The harm: validators are sent to a square that can't affect the ranking, while one that can is
  // further down or left out.
  claim every at, entry in result.items {
    if has_distinct_codes(all) and not can_affect(entry.square, parts, all) {
      every part in parts {
        if part.matters(all) {
          any earlier in 0..at { result.items[earlier].square == part.square }
        }
      }
    }
  }

  // A square with an uncertain building is only left out of a full list, and no other is in it.
  claim every part in parts {
    if has_distinct_codes(all) and part.has_uncertain() and result.items.size < limit {
      any entry in result.items { entry.square == part.square }
    }
  }

  claim every entry in result.items {
    if has_distinct_codes(all) {
      any part in parts { part.square == entry.square and part.has_uncertain() }
    }
  }

  var shortlist = take @shortlist
  shortlist.add(@square)
  PressingSquares { items: shortlist.items }
}

// ## What a list says, in terms of the totals that were read

// This is true of what queue.load reads, which SQL has sorted.
spec fn is_by_square(parts: [Part]) -> Bool {
  every at in 0..parts.size {
    every earlier in 0..at { parts[earlier].square <= parts[at].square }
  }
}

spec fn parts_of(square: Text, parts: [Part]) -> [Part] {
  parts.filter(part => part.square == square)
}

spec fn can_affect(square: Text, parts: [Part], all: [Place]) -> Bool {
  any part in parts { part.square == square and part.matters(all) }
}

spec fn is_as_pressing(a: Entry, b: Entry) -> Bool {
  if a.impact.units != b.impact.units { return a.impact.units > b.impact.units }
  if a.uncertain != b.uncertain { return a.uncertain > b.uncertain }
  a.square <= b.square
}

spec fn is_in_order(entries: [Entry]) -> Bool {
  every at in 0..entries.size {
    every earlier in 0..at { is_as_pressing(entries[earlier], entries[at]) }
  }
}
