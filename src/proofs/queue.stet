// A Shortlist's claims still hold once it has been given another square.
part of queue

proof fn one_more_square(
  entries: [Entry],
  parts: [Part],
  all: [Place],
  square: [Part],
  found: Entry?,
) {
  require are_entries_for(entries, parts, all), is_next_square(square, parts)
  require (found is not none) == any part in square { part.has_uncertain() }
  require if found is some(entry) and has_distinct_codes(all) {
    entry.impact.units >= 0
      and (any part in square { part.has_uncertain() and part.square == entry.square })
      and (entry.impact.units > 0) == (any part in square { part.matters(all) })
      and describes(entry, square, all)
  }

  claim if found is none { are_entries_for(entries, parts + square, all) }
  claim if found is some(entry) { are_entries_for(entries + [entry], parts + square, all) }

  if is_by_square(parts + square) and has_distinct_codes(all) {
    prove is_by_square(parts)

    // The new square has none of the earlier squares' parts, and all of its own.
    prove every entry in entries {
      parts_of(entry.square, parts + square) == parts_of(entry.square, parts)
    } by {
      prove parts_of(entry.square, square).is_empty()
    }

    if found is some(entry) {
      prove parts_of(entry.square, parts).is_empty()
      prove parts_of(entry.square, square) == square
      prove parts_of(entry.square, parts + square) == square
    }
  }
}

proof fn one_more_entry(items: [Entry], entries: [Entry], limit: Int, entry: Entry, at: Int) {
  require are_most_pressing(items, entries, limit), 0 <= at <= items.size, limit >= 1
  require at == 0 or is_as_pressing(items[at - 1], entry)
  require at == items.size or is_as_pressing(entry, items[at])

  spec longer = items[..at] + [entry] + items[at..]
  claim are_most_pressing(longer[..min(limit, longer.size)], entries + [entry], limit)
}
