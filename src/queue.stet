// Lists the squares whose uncertain buildings matter most to the ranking: a queue for validators,
// and the retakes, where a new picture would help. This file reads the totals, contest.stet scores
// each square, and shortlist.stet keeps the most pressing.
import sql { Row }
import server/db
import server/http
import server/verbs { Verbs }
import ./access { Analyst }
import ./contest { Part }
import ./places { Place, tally_columns }
import ./shortlist { Limit, PressingSquares, Sweep }
import ./tally { Tally }
import ./turns { in_turn }

pub fn add_routes(edit router: http.Router<access.Identity>) {
  router.read("GET /queue", show_queue)
  router.read("GET /retakes", show_retakes)
}

data Wanted is http.Query { limit: Limit = 50 }

// There's no second page, since the order changes with each verdict.
fn show_queue(_: Analyst, wanted: Wanted) -> PressingSquares {
  // Validators can do no more for a building that's ruled obscured.
  counted: sql.Where<access.Buildings> = """
    not exists (
      select 1 from {access.rulings()} where ruling.building = building.code and answer = 'obscured')
    """

  in_turn(:queue, () => load(counted, wanted.limit))
}

fn show_retakes(_: Analyst, wanted: Wanted) -> PressingSquares {
  in_turn(:queue, () => load("verdict = 'obscured'", wanted.limit))
}

// A Part, or a whole district if it has no square.
data Total is Row { square: Text?, district: Text, tally: Tally }

// A square only has the buildings that are `counted`, while a district's range has all of its own.
fn load(counted: sql.Where<access.Buildings>, limit: Limit) -> PressingSquares {
  // It's one statement, so that the districts and the squares are from the same moment.
  totals: sql.Statement<Total> = """
    select null as square, district, {tally_columns} from {access.buildings()} group by district
    union all
    select square, district, {tally_columns} from {access.buildings().where(counted)}
    group by square, district
    order by square nulls first, district
    """

  var reading = Reading.districts([])
  db.each_batch(totals, rows => for row in take rows { reading.add(row, limit) })
  match take reading {
    :districts(_) => PressingSquares { items: [] }
    :squares(sweep) => sweep.finish()
  }
}

// All of the districts are read first, since a square is scored against every one of their ranges.
type Reading = districts(List<Place>) | squares(Sweep)

fn Reading.add(edit self, take row: Total, limit: Limit) {
  Total { square, district, tally } = take row
  if square is not none and self is :districts(all) { self = :squares(Sweep(all, limit)) }

  match edit self {
    :districts(all) => all.push(Place { code: district, tally })
    :squares(sweep) => sweep.add(Part {
      square: square else panic("SQL sorts the districts first"),
      district,
      tally,
    })
  }
}
