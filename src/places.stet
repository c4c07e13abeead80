// Totals the verdicts by map square and by village. Nothing is cached, so each total is of the
// verdicts as they are now.
import error
import json { Json }
import sql { Row }
import server/db { Page }
import server/http
import server/owned
import server/verbs { Verbs }
import ./access { Analyst }
import ./code { Code }
import ./tally { Range, Tally }
import ./turns { in_turn }

pub fn add_routes(edit router: http.Router<access.Identity>) {
  router.read("GET /squares", list_squares)
  router.read("GET /squares/:square", show_square)
  router.read("GET /districts/:district/villages", list_villages)
  router.read("GET /districts/:district/villages/:village", show_village)
}

// Counts a group of buildings into a Tally's columns.
pub const tally_columns: Sql = """
  count(*) filter (where verdict = 'unseen') as unseen,
  count(*) filter (where verdict = 'obscured') as obscured,
  count(*) filter (where verdict = 'disputed') as disputed,
  count(*) filter (where verdict = 'undamaged') as undamaged,
  count(*) filter (where verdict = 'minor') as minor,
  count(*) filter (where verdict = 'major') as major,
  count(*) filter (where verdict = 'destroyed') as destroyed
  """

// A square, a village or a district, with its buildings counted by verdict.
pub data Place { code: Text, tally: Tally }
pub Place is Row { keyed_by = ["code"] }

// These spell a place's range out, so that claims about replies don't rest on Tally.range.
pub spec fn Place.lowest(self) -> Int { @tally.destroyed }

pub spec fn Place.highest(self) -> Int {
  @tally.destroyed + @tally.unseen + @tally.obscured + @tally.disputed
}

pub spec fn Place.overlaps(self, other: Place) -> Bool {
  @lowest() <= other.highest() and other.lowest() <= @highest()
}

// This is true of what a `group by` returns.
pub spec fn has_distinct_codes(all: [Place]) -> Bool {
  every at in 0..all.size {
    every earlier in 0..at { all[earlier].code != all[at].code }
  }
}

pub data Report is Json { code: Text, buildings: Int, destroyed: Range, verdicts: Tally }

pub fn Place.report(self) -> Report {
  claim result.code == @code and result.verdicts == @tally
  claim result.destroyed.low == @lowest() and result.destroyed.high == @highest()

  Report { code: @code, buildings: @tally.size(), destroyed: @tally.range(), verdicts: @tally }
}

fn squares() -> sql.Rows<Place> {
  "select square as code, {tally_columns} from {access.buildings()} group by square"
}

fn villages(district: Code) -> sql.Rows<Place> {
  """
    select village as code, {tally_columns} from {access.buildings()}
    where district = {district} group by village
    """
}

type Paging = owned.Wanted<500>

fn reports(page: Page<Place>) -> Page<Report> {
  Page { items: page.items.map(place => place.report()), next: page.next }
}

fn list_squares(_: Analyst, paging: Paging) -> Page<Report> {
  reports(in_turn(:totals, () => db.page<Place>(squares(), "code", paging.page())))
}

fn show_square(_: Analyst, square: Code) -> Report {
  in_turn(:totals, () => error.found(db.find<Place>(squares(), square))).report()
}

// An unknown district gets 404, since an empty list could be taken for one with no damage.
fn list_villages(_: Analyst, district: Code, paging: Paging) -> Page<Report> {
  reports(in_turn(:totals, () => db.snapshot(tx => {
    _ = error.found(
      tx.one<Text>("select code from {access.buildings()} where district = {district} limit 1")
    )
    tx.page<Place>(villages(district), "code", paging.page())
  })))
}

fn show_village(_: Analyst, district: Code, village: Code) -> Report {
  in_turn(:totals, () => error.found(db.find<Place>(villages(district), village))).report()
}
