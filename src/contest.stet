// Scores one square against the districts' ranges, for the queue or the retakes.
import json { Json }
import ./impact { Impact }
import ./places { Place, has_distinct_codes }
import ./tally { Range, Tally }

// The buildings that one square has in one district, of those that count for this list.
pub data Part { square: Text, district: Text, tally: Tally }

pub data Entry is Json {
  square: Text,
  impact: Impact,
  uncertain: Int,
  districts: List<Text>,  // those that the uncertain buildings are in
}

// A list is in the order of these.
pub fn Entry.key(self) -> (Impact, Int, Str) { (-@impact, -@uncertain, @square) }

// The districts' ranges, laid out as impact.of_square takes them.
pub type Contest {
  pub readonly districts: List<Place>,
  ranges: List<Range>,
  positions: Map<Text, Size>,
}
  claim @ranges == ranges_of(@districts)
  claim @ranges.size == @districts.size
  claim every at, district in @districts {
    @ranges.get(at) is some(range)
      and range.low == district.lowest()
      and range.high == district.highest()
  }
  claim every code, at in @positions { at < @districts.size and @districts[at].code == code }

pub fn Contest.new(all: [Place]) -> Contest {
  claim result.districts == all
  claim every district in all { result.positions.has(district.code) }

  var positions = Map<Text, Size>()
  for at, district in all { positions[district.code] = at }
  Contest { districts: copy all, ranges: all.map(district => district.tally.range()), positions }
}

fn Contest.impact_of(self, parts: [Part]) -> Impact {
  proved require every part in parts { part.has_uncertain() }
  claim result.units >= 0
  claim if has_distinct_codes(@districts) {
    (result.units > 0) == any part in parts { is_contested(part.district, @districts) }
  }

  claim if has_distinct_codes(@districts) { result.units == exact_impact(parts, @districts) }

  var held = List.filled(@ranges.size, Size(0))
  for done, part in parts {
    invariant held.size == @ranges.size
    invariant every at in 0..held.size {
      (held[at] > 0)
        == any earlier in parts[..done] { @positions.get(earlier.district) == some(at) }
    }

    invariant if has_distinct_codes(@districts) {
      every at in 0..held.size { held[at] == held_in(@districts[at].code, parts[..done]) }
    }

    invariant every earlier in parts[..done] { @positions.has(earlier.district) }

    at = @positions.get(part.district) else panic("the districts and the squares are read together")
    held[at] += part.tally.uncertain()
  }

  prove if has_distinct_codes(@districts) {
    held == @districts.map(district => held_in(district.code, parts))
  }

  impact.of_square(held, @ranges)
}

// Returns none if no part has an uncertain building.
pub fn Contest.entry_for(self, square: [Part]) -> Entry? {
  claim (result is not none) == any part in square { part.has_uncertain() }
  claim if result is some(entry) {
    entry.impact.units >= 0
      and any part in square { part.has_uncertain() and part.square == entry.square }
  }

  claim if result is some(entry) and has_distinct_codes(@districts) {
    (entry.impact.units > 0) == any part in square { part.matters(@districts) }
  }

  claim if result is some(entry) and has_distinct_codes(@districts) {
    describes(entry, square, @districts)
  }

  uncertain_parts = square.filter(part => part.tally.uncertain() > 0)
  first = try uncertain_parts.first()
  Entry {
    square: first.square,
    impact: @impact_of(uncertain_parts),
    uncertain: uncertain_parts.sum(part => part.tally.uncertain()),
    districts: uncertain_parts.map(part => part.district),
  }
}

// ## What an entry says, in terms of the totals that were read

spec fn Part.uncertain(self) -> Int { @tally.unseen + @tally.obscured + @tally.disputed }

pub spec fn Part.has_uncertain(self) -> Bool { @uncertain() > 0 }

pub spec fn with_uncertain(parts: [Part]) -> [Part] { parts.filter(part => part.has_uncertain()) }

spec fn held_in(district: Text, square: [Part]) -> Int {
  square.sum(part => if part.district == district { part.uncertain() } else { 0 })
}

spec fn ranges_of(all: [Place]) -> [Range] { all.map(district => district.tally.range()) }

pub spec fn exact_impact(square: [Part], all: [Place]) -> Int {
  impact.sum_over_pairs(
    all.map(district => held_in(district.code, square)),
    ranges_of(all),
    all.size,
  )
}

pub spec fn describes(entry: Entry, square: [Part], all: [Place]) -> Bool {
  uncertain_parts = with_uncertain(square)
  entry.impact.units == exact_impact(uncertain_parts, all)
    and entry.uncertain == uncertain_parts.sum(part => part.uncertain())
    and entry.districts == uncertain_parts.map(part => part.district)
}

spec fn is_contested(district: Text, all: [Place]) -> Bool {
  any own in all {
    own.code == district and any other in all { other.code != district and own.overlaps(other) }
  }
}

pub spec fn Part.matters(self, all: [Place]) -> Bool {
  @has_uncertain() and is_contested(@district, all)
}
