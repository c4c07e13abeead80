// The admin registers buildings in batches, and may move those that are known.
import error
import json { Json }
import sql { Row }
import server/db { Tx }
import server/http
import server/row
import server/verbs { Verbs }
import ./access { Admin, Registrar }
import ./buildings { Latitude, Longitude, first_picture }
import ./code { Code }
import ./pictures

pub fn add_routes(edit router: http.Router<access.Identity>) {
  router.with(http.Options { max_body: 4_000_000 }, group => {
    group.change("POST /buildings", register_batch)
  })
}

// A village's code only has to be unique in its district. A square may cross any border.
data Site is Json, Row {
  code: Code,
  district: Code,
  village: Code,
  square: Code,
  latitude: Latitude,
  longitude: Longitude,
}

type Sites = List<Site> where it.size <= 5000, "can have at most 5000 buildings"
data Batch is Json { buildings: Sites, move: Bool = false }
data Registered is Json { registered: Int }

fn register_batch(admin: Admin, edit tx: Tx, batch: Batch) -> Registered {
  // Rows are locked in this order, so two batches can't deadlock.
  sites = batch.buildings.sorted_by(site => site.code[..])
  for at in 1..sites.size {
    if sites[at - 1].code == sites[at].code {
      fail error.bad_request("two buildings have the same code", code: "repeated_code")
    }
  }

  by = access.registrar(admin, edit tx)
  if batch.move { add_or_move(by, edit tx, sites) } else { add_new(by, edit tx, sites) }
  Registered { registered: sites.size }
}

// Fails if a known code is sent with another location. The insert comes first because it waits for
// any batch that's adding the same code, whose building a look beforehand would miss.
fn add_new(by: Registrar, edit tx: Tx, sites: [Site]) {
  if insert(by, edit tx, sites, :leave) == sites.size { return }

  // The `any` keeps Postgres from walking through all of the buildings in order.
  elsewhere = tx.one<Code>("""
    select code from {access.buildings_to_register(by)} join {as_new(sites)} sent using (code)
    where building.code = any({sites.map(site => site.code)})
      and (building.district, building.village, building.square, building.latitude, building.longitude)
        <> (sent.district, sent.village, sent.square, sent.latitude, sent.longitude)
    order by code limit 1
    """)

  if elsewhere is some(code) {
    // A Code has only plain characters, so it's safe in a reply and in the log.
    fail error.conflict(
      error.any_text("building {code} is registered at another place, and no move was asked for"),
      code: "known_code",
    )
  }
}

// A building that's moved keeps its verdict and its picture, unless it enters an aftershock. That
// depends on the square that it leaves, so squares change last, once every building is locked.
fn add_or_move(by: Registrar, edit tx: Tx, sites: [Site]) {
  changing_square = sites.size - insert(by, edit tx, sites, :lock_and_move_within_square)
  if changing_square == 0 { return }

  shaken = entering_an_aftershock(by, edit tx, sites)
  _ = insert(by, edit tx, sites, :move_to_another_square)
  if not shaken.is_empty() { pictures.shake(by, edit tx, shaken) }
}

// Returns those for which an aftershock has named the square that's sent, and not the one that's
// saved.
fn entering_an_aftershock(by: Registrar, edit tx: Tx, sites: [Site]) -> List<Code> {
  row.required(tx.one<List<Code>>("""
    select array(
      select code from {access.buildings_to_register(by)} join {as_new(sites)} sent using (code)
      where building.code = any({sites.map(site => site.code)}) and exists (
        select picture from {access.aftershocks()} entered where entered.square = sent.square
        except select picture from {access.aftershocks()} felt where felt.square = building.square))
    """))
}

// ## The one statement that writes a batch

// What happens to a building whose code is already registered.
type IfKnown =
  | leave
  | lock_and_move_within_square  // One that's sent with another square is only locked.
  | move_to_another_square

// Postgres locks every row that a `do update` meets, whether or not its `where` is true. So locking
// takes no statement of its own, and a batch that changes no square takes just one.
fn IfKnown.clause(self) -> sql.Fragment<IfKnown> {
  match self {
    :leave => "do nothing"
    :lock_and_move_within_square => """
      do update set {sent_within_square} where building.square = excluded.square
      """
    :move_to_another_square => """
      do update set {sent_within_square}, square = excluded.square
      where building.square <> excluded.square
      """
  }
}

const sent_within_square: Sql = """
  district = excluded.district, village = excluded.village,
  latitude = excluded.latitude, longitude = excluded.longitude
  """

// Adds the buildings that are new. Returns how many it has added or moved.
fn insert(by: Registrar, edit tx: Tx, sites: [Site], if_known: IfKnown) -> Int {
  tx.execute_and_count("""
    insert into {access.buildings_to_register(by)}
      (code, district, village, square, latitude, longitude, picture)
    select * from {as_new(sites)} sent
    on conflict (code) {if_known.clause()}
    """)
}

data NewBuilding is Row { site: Site, picture: Code }

// The sites as rows, in the same order, each with the picture that it takes if it's new.
fn as_new(sites: [Site]) -> sql.Rows<NewBuilding> {
  """
    select sent.*, coalesce(
      (select picture from {access.latest_pictures()} where latest_picture.square = sent.square),
      {first_picture}) as picture
    from unnest(
      {sites.map(site => site.code)}::text[], {sites.map(site => site.district)}::text[],
      {sites.map(site => site.village)}::text[], {sites.map(site => site.square)}::text[],
      {sites.map(site => site.latitude)}::float8[], {sites.map(site => site.longitude)}::float8[]
    ) as sent (code, district, village, square, latitude, longitude)
    """
}
