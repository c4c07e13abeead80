// Lists the buildings. A square, a village or a district exists only through the buildings in it,
// so there's no empty place that could be reported as having none destroyed.
import error
import json { Json }
import sql { Row }
import server/db { Page, Tx }
import server/http { SignedIn }
import server/owned
import server/verbs { Verbs }
import ./access
import ./code { Code }
import ./turns { in_turn }
import ./verdict { Verdict }

pub fn add_routes(edit router: http.Router<access.Identity>) {
  router.read("GET /buildings", list_buildings)
}

pub type Latitude = F64 where -90.0 <= it <= 90.0
pub type Longitude = F64 where -180.0 <= it <= 180.0

// What a building is graded from until a recorded picture reaches it.
pub const first_picture: Code = "first"

pub data Building is Json {
  code: Code,
  district: Code,
  village: Code,
  square: Code,
  latitude: Latitude,
  longitude: Longitude,
  verdict: Verdict,
  picture: Code,
}

pub Building is Row { keyed_by = ["code"] }

data Filter is http.Query {
  district: Code? = none,
  village: Code? = none,
  square: Code? = none,
  verdict: Verdict? = none,
}

// This is apart from Filter so that an empty name is refused, and doesn't list every building.
data WorkList { not_voted_by: Code? = none }
WorkList is http.Query { null_is_none = false }

fn list_buildings(
  caller: SignedIn<access.Identity>,
  filter: Filter,
  work: WorkList,
  paging: owned.Wanted<500>,
) -> Page<Building> {
  // The harm: someone is sent a list for another account, and learns what that has voted on.
  claim if succeeds and work.not_voted_by is some(name) { name == caller.id.name }

  var voted: sql.Rows<access.Votes>? = none
  if work.not_voted_by is some(name) { voted = access.votes_of(caller, name) }

  in_turn(:list, () => db.snapshot(tx => {
    // A page starts after a code, so a vote on an earlier building doesn't shift it.
    page = tx.page<Building>(matching(filter, voted), "code", paging.page())

    // An empty list of an unknown place could be taken for one with no damage, or no work left.
    if page.items.is_empty() {
      refuse_if_empty(edit tx, Filter { district: filter.district, village: filter.village })
      refuse_if_empty(edit tx, Filter { square: filter.square })
    }

    page
  }))
}

// Fails with 404 if no building passes the filter, unless that names nothing.
fn refuse_if_empty(edit tx: Tx, filter: Filter) {
  if filter == Filter {} { return }
  _ = error.found(tx.one<Code>("select code from {matching(filter, none)} limit 1"))
}

fn matching(filter: Filter, voted: sql.Rows<access.Votes>?) -> sql.Rows<access.Buildings> {
  var rows = access.buildings()
  if filter.district is some(district) { rows = rows.where("district = {district}") }
  if filter.village is some(village) { rows = rows.where("village = {village}") }
  if filter.square is some(square) { rows = rows.where("square = {square}") }
  if filter.verdict is some(wanted) { rows = rows.where("verdict = {wanted}") }

  // A vote that's withdrawn or set aside is deleted, so every one that's stored counts. The
  // `offset 0` makes Postgres look up each building's vote by its key. Left to plan a join, it may
  // take a busy volunteer for a new one, and go through all of their votes for every building.
  if voted is some(votes) {
    rows = rows.where(
      "not exists (select 1 from {votes} vote where vote.building = building.code offset 0)"
    )
  }

  rows
}
