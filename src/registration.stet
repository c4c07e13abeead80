// The admin registers buildings in batches, and may move those that are known.
import error
import json { Json }
import sql { Row }
import server/db { Tx }
import server/http
import server/row
import server/verbs { Verbs }
import ./access { Admin }
import ./buildings { Latitude, Longitude, first_picture }
import ./code { Code }
import ./gates
import ./pictures

pub fn add_routes(edit router: http.Router<access.Identity>) {
  router.with(http.Options { max_body: 4_000_000 }, group => {
    group.change("POST /buildings", register_batch)
  })
}

// A village's code only has to be unique in its district. A square may cross any border.
data Site is Json, Row {
  code: Code,
  district: Code,
  village: Code,
  square: Code,
  latitude: Latitude,
  longitude: Longitude,
}

type Sites = List<Site> where it.size <= 5000, "can have at most 5000 buildings"
data Batch is Json { buildings: Sites, move: Bool = false }
data Registered is Json { registered: Int }

fn register_batch(admin: Admin, edit tx: Tx, batch: Batch) -> Registered {
  // Rows are locked in this order, so two batches can't deadlock.
  sites = batch.buildings.sorted_by(site => site.code[..])
  for at in 1..sites.size {
    if sites[at - 1].code == sites[at].code {
      fail error.bad_request("two buildings have the same code", code: "repeated_code")
    }
  }

  gates.pass(edit tx, gates.register())
  if batch.move { add_or_move(admin, edit tx, sites) } else { add_new(admin, edit tx, sites) }
  Registered { registered: sites.size }
}

data NewBuilding is Row { site: Site, picture: Code }

// The sites as rows, in the same order, each with the picture that it takes if it's new.
fn as_new(sites: [Site]) -> sql.Rows<NewBuilding> {
  """
    select sent.*, coalesce(
      (select picture from {access.latest_pictures()} where latest_picture.square = sent.square),
      {first_picture}) as picture
    from unnest(
      {sites.map(site => site.code)}::text[], {sites.map(site => site.district)}::text[],
      {sites.map(site => site.village)}::text[], {sites.map(site => site.square)}::text[],
      {sites.map(site => site.latitude)}::float8[], {sites.map(site => site.longitude)}::float8[]
    ) as sent (code, district, village, square, latitude, longitude)
    """
}

// A building that's moved keeps its verdict and its picture, unless an aftershock has named its new
// square and not the one that it leaves.
fn add_or_move(admin: Admin, edit tx: Tx, sites: [Site]) {
  // This locks the others too, so that no batch changes their squares before they're looked at.
  if place(admin, edit tx, sites, "building.square = excluded.square") == sites.size { return }

  shaken = row.required(tx.one<List<Code>>("""
    select array(
      select code from {access.buildings_to_register(admin)} join {as_new(sites)} sent using (code)
      where building.code = any({sites.map(site => site.code)}) and exists (
        select picture from {access.aftershocks()} entered where entered.square = sent.square
        except select picture from {access.aftershocks()} felt where felt.square = building.square))
    """))
  _ = place(admin, edit tx, sites, "building.square <> excluded.square")
  if not shaken.is_empty() { pictures.shake(admin, edit tx, shaken) }
}

// Adds the new buildings, and moves the known ones that pass `only`. Returns how many that makes.
fn place(admin: Admin, edit tx: Tx, sites: [Site], only: sql.Fragment<Site>) -> Int {
  tx.execute_and_count("""
    insert into {access.buildings_to_register(admin)}
      (code, district, village, square, latitude, longitude, picture)
    select * from {as_new(sites)} sent
    on conflict (code) do update set district = excluded.district, village = excluded.village,
      square = excluded.square, latitude = excluded.latitude, longitude = excluded.longitude
    where {only}
    """)
}

// Fails if a known code is sent with another place. The insert comes first because it waits for any
// batch that's adding the same code, whose building a look beforehand would miss.
fn add_new(admin: Admin, edit tx: Tx, sites: [Site]) {
  (rows, sent) = (access.buildings_to_register(admin), as_new(sites))
  added = tx.execute_and_count("""
    insert into {rows} (code, district, village, square, latitude, longitude, picture)
    select * from {sent} sent
    on conflict (code) do nothing
    """)
  if added == sites.size { return }

  // The `any` keeps Postgres from walking through all of the buildings in order.
  elsewhere = tx.one<Code>("""
    select code from {rows} join {sent} sent using (code)
    where building.code = any({sites.map(site => site.code)})
      and (building.district, building.village, building.square, building.latitude, building.longitude)
        <> (sent.district, sent.village, sent.square, sent.latitude, sent.longitude)
    order by code limit 1
    """)

  if elsewhere is some(code) {
    // A Code has only plain characters, so it's safe in a reply and in the log.
    fail error.conflict(
      error.any_text("building {code} is registered at another place, and no move was asked for"),
      code: "known_code",
    )
  }
}
