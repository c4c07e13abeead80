// Gives validators the squares whose uncertain buildings matter most to the ranking.
import json { Json }
import sql { Row }
import server/db
import server/http
import server/verbs { Verbs }
import ./access { Analyst }
import ./districts
import ./impact { Impact }
import ./places { Place, tally_columns }
import ./tally { Tally }

pub fn add_routes(edit router: http.Router<Text>) { router.read("GET /queue", show_queue) }

// The buildings that one square has in one district.
data Part is Row { square: Text, district: Text, tally: Tally }

data Entry is Json {
  square: Text,
  impact: Impact,
  uncertain: Int,
  districts: List<Text>,  // those that the uncertain buildings are in
}

// Returns each square that has an uncertain building, with the most pressing first. The parts of
// one square are next to each other.
fn prioritize(parts: [Part], all_districts: [Place]) -> List<Entry> {
  ranges = all_districts.map(district => district.tally.range())
  var positions = Map<Text, Size>()
  for at, district in all_districts { positions[district.code] = at }

  var entries = List<Entry>()
  for square in parts.chunks_by(part => part.square[..]) {
    open = square.filter(part => part.tally.uncertain() > 0)
    first = open.first() else continue
    var uncertain = List.filled(ranges.size, Size(0))
    for part in open {
      at = positions.get(part.district) else panic("both lists are read from one snapshot")
      uncertain[at] = part.tally.uncertain()
    }

    entries.push(Entry {
      square: first.square,
      impact: impact.of_square(uncertain, ranges),
      uncertain: open.sum(part => part.tally.uncertain()),
      districts: open.map(part => part.district),
    })
  }

  entries.sort_by(entry => (-entry.impact, -entry.uncertain, entry.square[..]))
  entries
}

type Limit = Int where 1 <= it <= 500
data Wanted is http.Query { limit: Limit = 50 }
data Queue is Json { items: List<Entry> }

// There's no second page, since the order changes with each verdict.
fn show_queue(_: Analyst, request: http.Request, wanted: Wanted) -> Queue {
  (parts, all_districts) = db.snapshot(tx => {
    found = tx.all<Part>("""
      select square, district, {tally_columns} from {access.buildings()}
      group by square, district order by square, district
      """)
    (found, tx.all<Place>("select * from {districts.totals()}"))
  })

  request.compute(() => {
    Queue { items: copy prioritize(parts, all_districts).first_items(wanted.limit) }
  })
}
