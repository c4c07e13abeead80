// What a Shortlist keeps true, and why that still holds once it has been given another square.
part of shortlist

// The square has an uncertain building, and only has an impact if it can affect the ranking.
spec fn is_backed(entry: Entry, parts: [Part], all: [Place]) -> Bool {
  entry.impact.units >= 0
    and (entry.impact.units == 0 or can_affect(entry.square, parts, all))
    and any part in parts { part.square == entry.square and part.has_uncertain() }
}

// A part with an uncertain building has an entry, and one that matters has an impact.
spec fn is_covered(part: Part, entries: [Entry], all: [Place]) -> Bool {
  not part.has_uncertain() or any entry in entries {
    entry.square == part.square and (entry.impact.units > 0 or not part.matters(all))
  }
}

// The parts are all of one square. If everything is sorted, that square is new.
spec fn is_next_square(square: [Part], before: [Part]) -> Bool {
  every part in square {
    part.square == square[0].square
      and (not is_by_square(before + square)
        or every earlier in before { earlier.square != part.square })
  }
}

// There's an entry for each square that has an uncertain building.
spec fn are_entries_for(entries: [Entry], parts: [Part], all: [Place]) -> Bool {
  if not has_distinct_codes(all) { return true }
  (every entry in entries { is_backed(entry, parts, all) })
    and (every part in parts { is_covered(part, entries, all) })
    and (not is_by_square(parts)
      or every entry in entries { describes(entry, parts_of(entry.square, parts), all) })
}

spec fn are_most_pressing(items: [Entry], entries: [Entry], limit: Int) -> Bool {
  items.size == min(limit, entries.size)
    and is_in_order(items)
    and (every entry in items { entries.has(entry) })
    and every entry in entries {
      items.has(entry)
        or (items.size == limit and every shown in items { is_as_pressing(shown, entry) })
    }
}

proof fn one_more_square(
  entries: [Entry],
  parts: [Part],
  all: [Place],
  square: [Part],
  found: Entry?,
) {
  require are_entries_for(entries, parts, all), is_next_square(square, parts)
  require (found is not none) == any part in square { part.has_uncertain() }
  require if found is some(entry) and has_distinct_codes(all) {
    entry.impact.units >= 0
      and (any part in square { part.has_uncertain() and part.square == entry.square })
      and (entry.impact.units > 0) == (any part in square { part.matters(all) })
      and describes(entry, square, all)
  }

  claim if found is none { are_entries_for(entries, parts + square, all) }
  claim if found is some(entry) { are_entries_for(entries + [entry], parts + square, all) }

  if is_by_square(parts + square) and has_distinct_codes(all) {
    prove is_by_square(parts)

    // The new square has none of the earlier squares' parts, and all of its own.
    prove every entry in entries {
      parts_of(entry.square, parts + square) == parts_of(entry.square, parts)
    } by {
      prove parts_of(entry.square, square).is_empty()
    }

    if found is some(entry) {
      prove parts_of(entry.square, parts).is_empty()
      prove parts_of(entry.square, square) == square
      prove parts_of(entry.square, parts + square) == square
    }
  }
}

proof fn one_more_entry(items: [Entry], entries: [Entry], limit: Int, entry: Entry, at: Int) {
  require are_most_pressing(items, entries, limit), 0 <= at <= items.size, limit >= 1
  require at == 0 or is_as_pressing(items[at - 1], entry)
  require at == items.size or is_as_pressing(entry, items[at])

  spec longer = items[..at] + [entry] + items[at..]
  claim are_most_pressing(longer[..min(limit, longer.size)], entries + [entry], limit)
}
