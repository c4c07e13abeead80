// Lists the squares whose uncertain buildings matter most to the ranking: a queue for validators,
// and the retakes, where a new picture would help.
part proofs/queue

import json { Json }
import sql { Row }
import server/db
import server/http
import server/verbs { Verbs }
import ./access { Analyst }
import ./impact { Impact }
import ./places { Place, has_distinct_codes, tally_columns }
import ./tally { Range, Tally }
import ./turns { in_turn }

pub fn add_routes(edit router: http.Router<access.Identity>) {
  router.read("GET /queue", show_queue)
  router.read("GET /retakes", show_retakes)
}

// The buildings that one square has in one district, of those that count for this list.
data Part { square: Text, district: Text, tally: Tally }

data Entry is Json {
  square: Text,
  impact: Impact,
  uncertain: Int,
  districts: List<Text>,  // those that the uncertain buildings are in
}

// A list is in the order of these.
fn Entry.key(self) -> (Impact, Int, Str) { (-@impact, -@uncertain, @square) }

// The districts' ranges, laid out as impact.of_square takes them.
type Contest { districts: List<Place>, ranges: List<Range>, positions: Map<Text, Size> }
  claim @ranges == ranges_of(@districts)
  claim @ranges.size == @districts.size
  claim every at, district in @districts {
    @ranges.get(at) is some(range)
      and range.low == district.lowest()
      and range.high == district.highest()
  }
  claim every code, at in @positions { at < @districts.size and @districts[at].code == code }

fn Contest.new(all: [Place]) -> Contest {
  claim result.districts == all
  claim every district in all { result.positions.has(district.code) }

  var positions = Map<Text, Size>()
  for at, district in all { positions[district.code] = at }
  Contest { districts: copy all, ranges: all.map(district => district.tally.range()), positions }
}

fn Contest.impact_of(self, parts: [Part]) -> Impact {
  proved require every part in parts { part.has_uncertain() }
  claim result.units >= 0
  claim if has_distinct_codes(@districts) {
    (result.units > 0) == any part in parts { is_contested(part.district, @districts) }
  }

  claim if has_distinct_codes(@districts) { result.units == exact_impact(parts, @districts) }

  var held = List.filled(@ranges.size, Size(0))
  for done, part in parts {
    invariant held.size == @ranges.size
    invariant every at in 0..held.size {
      (held[at] > 0)
        == any earlier in parts[..done] { @positions.get(earlier.district) == some(at) }
    }

    invariant if has_distinct_codes(@districts) {
      every at in 0..held.size { held[at] == held_in(@districts[at].code, parts[..done]) }
    }

    invariant every earlier in parts[..done] { @positions.has(earlier.district) }

    at = @positions.get(part.district) else panic("the districts and the squares are read together")
    held[at] += part.tally.uncertain()
  }

  prove if has_distinct_codes(@districts) {
    held == @districts.map(district => held_in(district.code, parts))
  }

  impact.of_square(held, @ranges)
}

// Returns none if no part has an uncertain building.
fn Contest.entry_for(self, square: [Part]) -> Entry? {
  claim (result is not none) == any part in square { part.has_uncertain() }
  claim if result is some(entry) {
    entry.impact.units >= 0
      and any part in square { part.has_uncertain() and part.square == entry.square }
  }

  claim if result is some(entry) and has_distinct_codes(@districts) {
    (entry.impact.units > 0) == any part in square { part.matters(@districts) }
  }

  claim if result is some(entry) and has_distinct_codes(@districts) {
    describes(entry, square, @districts)
  }

  uncertain_parts = square.filter(part => part.tally.uncertain() > 0)
  first = try uncertain_parts.first()
  Entry {
    square: first.square,
    impact: @impact_of(uncertain_parts),
    uncertain: uncertain_parts.sum(part => part.tally.uncertain()),
    districts: uncertain_parts.map(part => part.district),
  }
}

// The most pressing of the squares that have been added. Only proofs see the others.
type Shortlist {
  contest: Contest,
  limit: Limit,
  items: List<Entry> = [],
  parts: ProofOnly<List<Part>> = proof_only([]),
  entries: ProofOnly<List<Entry>> = proof_only([]),
}
  claim are_entries_for(@entries, @parts, @contest.districts)
  claim are_most_pressing(@items, @entries, @limit)

fn Shortlist.add(edit self, square: [Part]) {
  proved require is_next_square(square, @parts)
  claim @parts == old @parts + square
  claim @limit == old @limit and @contest.districts == old @contest.districts

  found = @contest.entry_for(square)
  proof one_more_square(@entries, @parts, @contest.districts, square, found)
  @parts = proof_only(@parts + square)
  entry = found else return

  at = @items.partition_point(shown => shown.key() <= entry.key())
  proof one_more_entry(@items, @entries, @limit, entry, at)
  @entries = proof_only(@entries + [entry])
  @items.insert(at, entry)
  @items.truncate(@limit)
}

// Takes the parts one at a time, with those of each square next to each other. It holds one square
// and the shortlist, however large the map is.
type Sweep { shortlist: Shortlist, square: List<Part> }
  claim is_next_square(@square, @shortlist.parts)
  claim if @square.is_empty() { @shortlist.parts.is_empty() }

spec fn Sweep.parts(self) -> [Part] { @shortlist.parts + @square }

fn Sweep.new(all: [Place], limit: Limit) -> Sweep {
  claim result.parts().is_empty()
  claim result.shortlist.limit == limit and result.shortlist.contest.districts == all

  Sweep { shortlist: Shortlist { contest: Contest(all), limit }, square: [] }
}

fn Sweep.add(edit self, take part: Part) {
  claim @parts() == (old self).parts() + [part]
  claim @shortlist.limit == old @shortlist.limit
  claim @shortlist.contest.districts == old @shortlist.contest.districts

  if @square.first() is some(first) and first.square != part.square {
    @shortlist.add(@square)
    @square.clear()
  }

  @square.push(part)
}

fn Sweep.finish(take self) -> PressingSquares {
  spec parts = (old self).parts()
  spec all = (old @shortlist).contest.districts
  spec limit = (old @shortlist).limit
  claim result.items.size <= limit and is_in_order(result.items)

  claim if has_distinct_codes(all) and is_by_square(parts) {
    every entry in result.items { describes(entry, parts_of(entry.square, parts), all) }
  }

  // A square that's left out has no more impact than any that's shown.
  claim every part in parts {
    if has_distinct_codes(all) and is_by_square(parts) and part.has_uncertain() {
      result.items.any(entry => entry.square == part.square) or every shown in result.items {
        shown.impact.units >= exact_impact(with_uncertain(parts_of(part.square, parts)), all)
      }
    }
  }

  // The harm: validators are sent to a square that can't affect the ranking, while one that can is
  // further down or left out.
  claim every at, entry in result.items {
    if has_distinct_codes(all) and not can_affect(entry.square, parts, all) {
      every part in parts {
        if part.matters(all) {
          any earlier in 0..at { result.items[earlier].square == part.square }
        }
      }
    }
  }

  // A square with an uncertain building is only left out of a full list, and no other is in it.
  claim every part in parts {
    if has_distinct_codes(all) and part.has_uncertain() and result.items.size < limit {
      any entry in result.items { entry.square == part.square }
    }
  }

  claim every entry in result.items {
    if has_distinct_codes(all) {
      any part in parts { part.square == entry.square and part.has_uncertain() }
    }
  }

  var shortlist = take @shortlist
  shortlist.add(@square)
  PressingSquares { items: shortlist.items }
}

type Limit = Int where 1 <= it <= 500
data Wanted is http.Query { limit: Limit = 50 }
data PressingSquares is Json { items: List<Entry> }

// A Part, or a whole district if it has no square.
data Total is Row { square: Text?, district: Text, tally: Tally }

// There's no second page, since the order changes with each verdict.
fn show_queue(_: Analyst, wanted: Wanted) -> PressingSquares {
  // Validators can do no more for a building that's ruled obscured.
  counted: sql.Where<access.Buildings> = """
    not exists (
      select 1 from {access.rulings()} where ruling.building = building.code and answer = 'obscured')
    """

  in_turn(:queue, () => load(counted, wanted.limit))
}

fn show_retakes(_: Analyst, wanted: Wanted) -> PressingSquares {
  in_turn(:queue, () => load("verdict = 'obscured'", wanted.limit))
}

// A square only has the buildings that are `counted`, while a district's range has all of its own.
fn load(counted: sql.Where<access.Buildings>, limit: Limit) -> PressingSquares {
  // It's one statement, so that the districts and the squares are from the same moment.
  totals: sql.Statement<Total> = """
    select null as square, district, {tally_columns} from {access.buildings()} group by district
    union all
    select square, district, {tally_columns} from {access.buildings().where(counted)}
    group by square, district
    order by square nulls first, district
    """

  var reading = Reading.districts([])
  db.each_batch(totals, rows => for row in take rows { reading.add(row, limit) })
  match take reading {
    :districts(_) => PressingSquares { items: [] }
    :squares(sweep) => sweep.finish()
  }
}

// All of the districts are read first, since a square is scored against every one of their ranges.
type Reading = districts(List<Place>) | squares(Sweep)

fn Reading.add(edit self, take row: Total, limit: Limit) {
  Total { square, district, tally } = take row
  if square is not none and self is :districts(all) { self = :squares(Sweep(all, limit)) }

  match edit self {
    :districts(all) => all.push(Place { code: district, tally })
    :squares(sweep) => sweep.add(Part {
      square: square else panic("SQL sorts the districts first"),
      district,
      tally,
    })
  }
}

// ## What a list says, in terms of the totals that were read

// This is true of what `load` reads, which SQL has sorted.
spec fn is_by_square(parts: [Part]) -> Bool {
  every at in 0..parts.size {
    every earlier in 0..at { parts[earlier].square <= parts[at].square }
  }
}

spec fn parts_of(square: Text, parts: [Part]) -> [Part] {
  parts.filter(part => part.square == square)
}

spec fn Part.uncertain(self) -> Int { @tally.unseen + @tally.obscured + @tally.disputed }

spec fn Part.has_uncertain(self) -> Bool { @uncertain() > 0 }

spec fn with_uncertain(parts: [Part]) -> [Part] { parts.filter(part => part.has_uncertain()) }

spec fn held_in(district: Text, square: [Part]) -> Int {
  square.sum(part => if part.district == district { part.uncertain() } else { 0 })
}

spec fn ranges_of(all: [Place]) -> [Range] { all.map(district => district.tally.range()) }

spec fn exact_impact(square: [Part], all: [Place]) -> Int {
  impact.sum_over_pairs(
    all.map(district => held_in(district.code, square)),
    ranges_of(all),
    all.size,
  )
}

spec fn describes(entry: Entry, square: [Part], all: [Place]) -> Bool {
  uncertain_parts = with_uncertain(square)
  entry.impact.units == exact_impact(uncertain_parts, all)
    and entry.uncertain == uncertain_parts.sum(part => part.uncertain())
    and entry.districts == uncertain_parts.map(part => part.district)
}

spec fn is_contested(district: Text, all: [Place]) -> Bool {
  any own in all {
    own.code == district and any other in all { other.code != district and own.overlaps(other) }
  }
}

spec fn Part.matters(self, all: [Place]) -> Bool {
  @has_uncertain() and is_contested(@district, all)
}

spec fn can_affect(square: Text, parts: [Part], all: [Place]) -> Bool {
  any part in parts { part.square == square and part.matters(all) }
}

// The square has an uncertain building, and only has an impact if it can affect the ranking.
spec fn is_backed(entry: Entry, parts: [Part], all: [Place]) -> Bool {
  entry.impact.units >= 0
    and (entry.impact.units == 0 or can_affect(entry.square, parts, all))
    and any part in parts { part.square == entry.square and part.has_uncertain() }
}

// A part with an uncertain building has an entry, and one that matters has an impact.
spec fn is_covered(part: Part, entries: [Entry], all: [Place]) -> Bool {
  not part.has_uncertain() or any entry in entries {
    entry.square == part.square and (entry.impact.units > 0 or not part.matters(all))
  }
}

spec fn is_as_pressing(a: Entry, b: Entry) -> Bool {
  if a.impact.units != b.impact.units { return a.impact.units > b.impact.units }
  if a.uncertain != b.uncertain { return a.uncertain > b.uncertain }
  a.square <= b.square
}

spec fn is_in_order(entries: [Entry]) -> Bool {
  every at in 0..entries.size {
    every earlier in 0..at { is_as_pressing(entries[earlier], entries[at]) }
  }
}

// The parts are all of one square. If everything is sorted, that square is new.
spec fn is_next_square(square: [Part], before: [Part]) -> Bool {
  every part in square {
    part.square == square[0].square
      and (not is_by_square(before + square)
        or every earlier in before { earlier.square != part.square })
  }
}

// There's an entry for each square that has an uncertain building.
spec fn are_entries_for(entries: [Entry], parts: [Part], all: [Place]) -> Bool {
  if not has_distinct_codes(all) { return true }
  (every entry in entries { is_backed(entry, parts, all) })
    and (every part in parts { is_covered(part, entries, all) })
    and (not is_by_square(parts)
      or every entry in entries { describes(entry, parts_of(entry.square, parts), all) })
}

spec fn are_most_pressing(items: [Entry], entries: [Entry], limit: Int) -> Bool {
  items.size == min(limit, entries.size)
    and is_in_order(items)
    and (every entry in items { entries.has(entry) })
    and every entry in entries {
      items.has(entry)
        or (items.size == limit and every shown in items { is_as_pressing(shown, entry) })
    }
}
