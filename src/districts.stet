// Totals the verdicts by district, and ranks the districts for relief coordinators.
import error
import json { Json }
import sql
import server/db
import server/http
import server/verbs { Verbs }
import ./access { Analyst }
import ./code { Code }
import ./places { Place, tally_columns }
import ./ranking { Rank, is_worse }
import ./tally { Range, Tally }
import ./turns { in_turn }

pub fn add_routes(edit router: http.Router<access.Identity>) {
  router.read("GET /districts", list_districts)
  router.read("GET /districts/:district", show_district)
}

fn totals() -> sql.Rows<Place> {
  "select district as code, {tally_columns} from {access.buildings()} group by district"
}

// Those that could be worst come first, so that an unseen district isn't left at the bottom.
fn load() -> List<Place> {
  claim if succeeds {
    last db.all<Place> returned rows and is_permutation(result, rows)
  }

  claim if succeeds {
    every at in 1..result.size { is_listed_before(result[at - 1], result[at]) }
  }

  var districts = in_turn(:totals, () => db.all<Place>("select * from {totals()}"))
  districts.sort_by(place => (-place.tally.range().high, -place.tally.range().low, place.code[..]))
  districts
}

pub data Standing is Json {
  code: Text,
  buildings: Int,
  destroyed: Range,
  verdicts: Tally,
  rank: Rank,
}

fn standing(district: Place, all: [Range]) -> Standing {
  Standing {
    code: district.code,
    buildings: district.tally.size(),
    destroyed: district.tally.range(),
    verdicts: district.tally,
    rank: ranking.rank(district.tally.range(), all),
  }
}

data Standings is Json { items: List<Standing> }

fn list_districts(_: Analyst, request: http.Request) -> Standings {
  districts = load()
  request.compute(() => standings(districts))
}

fn standings(districts: [Place]) -> Standings {
  claim result.items.size == districts.size
  claim every at, shown in result.items { describes(shown, districts[at], districts) }

  ranges = districts.map(district => district.tally.range())
  Standings { items: districts.map(district => standing(district, ranges)) }
}

// Each of the other districts is in one of the three lists.
pub data Comparison is Json {
  district: Standing,
  worse_than: List<Text> = [],
  better_than: List<Text> = [],
  overlaps: List<Text> = [],
}

fn show_district(_: Analyst, district: Code) -> Comparison {
  claim if succeeds { load returned _ }

  // A district that was read is never refused, and the reply is about the one that was asked for.
  claim if last load returned all {
    if all.first_where(place => place.code == district) is some(own) {
      succeeds and compares(result, own, all)
    } else {
      fails
    }
  }

  districts = load()
  compare(error.found(districts.first_where(place => place.code == district)), districts)
}

fn compare(own: Place, districts: [Place]) -> Comparison {
  claim compares(result, own, districts)

  var comparison = Comparison {
    district: standing(own, districts.map(place => place.tally.range())),
  }

  for other in districts {
    if other.code == own.code { continue }
    if is_worse(own.tally.range(), other.tally.range()) {
      comparison.worse_than.push(other.code)
    } else if is_worse(other.tally.range(), own.tally.range()) {
      comparison.better_than.push(other.code)
    } else {
      comparison.overlaps.push(other.code)
    }
  }

  comparison
}

// ## What the replies say, in terms of the totals that were read

spec fn is_listed_before(a: Place, b: Place) -> Bool {
  if a.highest() != b.highest() { return a.highest() > b.highest() }
  if a.lowest() != b.lowest() { return a.lowest() > b.lowest() }
  a.code <= b.code
}

spec fn describes(shown: Standing, own: Place, all: [Place]) -> Bool {
  shown.code == own.code
    and shown.verdicts == own.tally
    and shown.destroyed.low == own.lowest()
    and shown.destroyed.high == own.highest()
    and shown.rank.first == 1 + all.count(other => other.lowest() > own.highest())
    and shown.rank.last == all.count(other => other.highest() >= own.lowest())
}

spec fn compares(shown: Comparison, own: Place, all: [Place]) -> Bool {
  describes(shown.district, own, all)
    and shown.worse_than == others(own, all, other => own.lowest() > other.highest())
    and shown.better_than == others(own, all, other => other.lowest() > own.highest())
    and shown.overlaps == others(own, all, other => own.overlaps(other))
}

spec fn others(own: Place, all: [Place], fits: fn(Place) -> Bool) -> [Text] {
  all.filter(other => other.code != own.code and fits(other)).map(other => other.code)
}

// The harm: a district is declared worse than one that turns out to have lost as many buildings.
pub proof fn a_declared_district_has_lost_more(
  shown: Comparison,
  all: [Place],
  own: Place,
  other: Place,
  lost: Int,
  other_lost: Int,
) {
  require compares(shown, own, all), places.has_distinct_codes(all), all.has(other)
  require own.lowest() <= lost <= own.highest(), other.lowest() <= other_lost <= other.highest()
  claim if shown.worse_than.has(other.code) { lost > other_lost }
  claim if shown.better_than.has(other.code) { lost < other_lost }
}
