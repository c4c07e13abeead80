// The register of buildings. A square, a village or a district exists only through the buildings
// in it, so there's no empty place that could be reported as having none destroyed.
import error
import json { Json }
import sql { Row }
import server/db { Page, Tx }
import server/http { SignedIn }
import server/owned
import server/verbs { Verbs }
import ./access { Admin }
import ./code { Code }
import ./turns { in_turn }
import ./verdict { Verdict }

pub fn add_routes(edit router: http.Router<access.Identity>) {
  router.with(http.Options { max_body: 4_000_000 }, group => {
    group.change("POST /buildings", register_batch)
  })

  router.read("GET /buildings", list_buildings)
}

type Latitude = F64 where -90.0 <= it <= 90.0
type Longitude = F64 where -180.0 <= it <= 180.0

// A village's code only has to be unique in its district. A square may cross any border.
data Site is Json, Row {
  code: Code,
  district: Code,
  village: Code,
  square: Code,
  latitude: Latitude,
  longitude: Longitude,
}

type Sites = List<Site> where it.size <= 5000, "can have at most 5000 buildings"
data Batch is Json { buildings: Sites }
data Registered is Json { registered: Int }

// A building that's registered again is moved, and keeps its verdict.
fn register_batch(admin: Admin, edit tx: Tx, batch: Batch) -> Registered {
  // Rows are locked in this order, so two batches can't deadlock.
  sites = batch.buildings.sorted_by(site => site.code[..])
  for at in 1..sites.size {
    if sites[at - 1].code == sites[at].code {
      fail error.bad_request("two buildings have the same code", code: "repeated_code")
    }
  }

  Registered {
    registered: tx.insert_all(access.buildings_to_register(admin), sites, on_conflict: """
      (code) do update set district = excluded.district, village = excluded.village,
        square = excluded.square, latitude = excluded.latitude, longitude = excluded.longitude
      """),
  }
}

pub data Building is Json {
  code: Code,
  district: Code,
  village: Code,
  square: Code,
  latitude: Latitude,
  longitude: Longitude,
  verdict: Verdict,
}

pub Building is Row { keyed_by = ["code"] }

data Filter is http.Query {
  district: Code? = none,
  village: Code? = none,
  square: Code? = none,
  verdict: Verdict? = none,
}

fn list_buildings(
  _: SignedIn<access.Identity>,
  filter: Filter,
  paging: owned.Wanted<500>,
) -> Page<Building> {
  in_turn(:list, () => db.page<Building>(matching(filter), "code", paging.page()))
}

fn matching(filter: Filter) -> sql.Rows<access.Buildings> {
  var rows = access.buildings()
  if filter.district is some(district) { rows = rows.where("district = {district}") }
  if filter.village is some(village) { rows = rows.where("village = {village}") }
  if filter.square is some(square) { rows = rows.where("square = {square}") }
  if filter.verdict is some(wanted) { rows = rows.where("verdict = {wanted}") }
  rows
}
