// Totals the verdicts by district, and ranks the districts for relief coordinators.
import error
import json { Json }
import sql
import server/db
import server/http
import server/verbs { Verbs }
import ./access { Analyst }
import ./code { Code }
import ./places { Place, tally_columns }
import ./ranking { Rank, is_worse }
import ./tally { Range, Tally }

pub fn add_routes(edit router: http.Router<Text>) {
  router.read("GET /districts", list_districts)
  router.read("GET /districts/:district", show_district)
}

pub fn totals() -> sql.Rows<Place> {
  "select district as code, {tally_columns} from {access.buildings()} group by district"
}

// Those that could be worst come first, so that an unseen district isn't left at the bottom.
fn load() -> List<Place> {
  var districts = db.all<Place>("select * from {totals()}")
  districts.sort_by(place => (-place.tally.range().high, -place.tally.range().low, place.code[..]))
  districts
}

data Standing is Json { code: Text, buildings: Int, destroyed: Range, verdicts: Tally, rank: Rank }

fn standing(district: Place, all: [Range]) -> Standing {
  Standing {
    code: district.code,
    buildings: district.tally.size(),
    destroyed: district.tally.range(),
    verdicts: district.tally,
    rank: ranking.rank(district.tally.range(), all),
  }
}

data Standings is Json { items: List<Standing> }

fn list_districts(_: Analyst, request: http.Request) -> Standings {
  districts = load()
  request.compute(() => {
    ranges = districts.map(district => district.tally.range())
    Standings { items: districts.map(district => standing(district, ranges)) }
  })
}

// Each of the other districts is in one of the three lists.
data Comparison is Json {
  district: Standing,
  worse_than: List<Text> = [],
  better_than: List<Text> = [],
  overlaps: List<Text> = [],
}

fn show_district(_: Analyst, district: Code) -> Comparison {
  districts = load()
  own = error.found(districts.first_where(place => place.code == district))
  var comparison = Comparison {
    district: standing(own, districts.map(place => place.tally.range())),
  }

  for other in districts {
    if other.code == district { continue }
    if is_worse(own.tally.range(), other.tally.range()) {
      comparison.worse_than.push(other.code)
    } else if is_worse(other.tally.range(), own.tally.range()) {
      comparison.better_than.push(other.code)
    } else {
      comparison.overlaps.push(other.code)
    }
  }

  comparison
}
