// Records new pictures of map squares, and reopens the buildings in them.
import error
import json { Json }
import sql { Row }
import server/db { Tx }
import server/http
import server/row
import server/verbs { Verbs }
import ./access { Coordinator, Registrar, Reopener, SignedInCoordinator }
import ./buildings { first_picture }
import ./code { Code }
import ./reopening { Reason, reopens, sets_aside }
import ./verdict { Answer, Verdict }

pub fn add_routes(edit router: http.Router<access.Identity>) {
  // 1,000 of the longest codes don't fit in the usual body, and a million buildings take minutes.
  router.with(http.Options { max_body: 1_000_000, time_limit: 10m }, group => {
    group.change("POST /pictures", record_picture)
  })
}

type Squares = List<Code> where 1 <= it.size <= 1000, "must have 1 to 1000 squares"
data Picture is Json, Row { code: Code, reason: Reason, squares: Squares }
data Outcome is Json, Row { reopened: Int }

// Its squares are sorted.
data Recorded { picture: Picture, outcome: Outcome }
Recorded is Row { keyed_by = ["code"] }

fn record_picture(caller: SignedInCoordinator, edit tx: Tx, sent: Picture) -> Outcome {
  if Set.of(sent.squares).size < sent.squares.size {
    fail error.bad_request("a square is named twice", code: "repeated_square")
  }

  picture = Picture { code: sent.code, reason: sent.reason, squares: sent.squares.sorted() }
  by = access.coordinator(caller, edit tx)
  known = tx.find<Recorded>(access.pictures_to_record(by), picture.code)
  if known is some(recorded) and recorded.picture == picture { return recorded.outcome }
  if known is not none or picture.code == first_picture {
    fail error.conflict("another picture has that code", code: "known_picture")
  }

  reopener = access.reopener_for_picture(by, edit tx, picture.squares)
  rows = access.buildings_to_reopen(reopener).where("square = any({picture.squares})")
  outcome = lock_and_count(edit tx, rows, picture)
  save(by, edit tx, Recorded { picture, outcome })
  take_latest_picture(reopener, edit tx, rows, picture.reason)
  outcome
}

type Buildings = sql.Writable<access.Buildings, sql.Everyone>
data Reached is Row { squares: Int, outcome: Outcome }

// This is the lock that a vote or a ruling takes, so each comes wholly before or wholly after.
fn lock_and_count(edit tx: Tx, rows: Buildings, picture: Picture) -> Outcome {
  reached = row.required(tx.one<Reached>("""
    select count(distinct square) as squares,
      count(*) filter (where verdict = any({reopened_by(picture.reason)}::text[])) as reopened
    from (select square, verdict from {rows} order by code for no key update) locked
    """))
  if reached.squares < picture.squares.size { fail error.not_found("a square has no building") }
  reached.outcome
}

fn reopened_by(reason: Reason) -> List<Verdict> {
  Verdict.all.filter(before => reopens(reason, before))
}

fn save(by: Coordinator, edit tx: Tx, recorded: Recorded) {
  picture = recorded.picture
  tx.insert(access.pictures_to_record(by), recorded)
  tx.execute("""
    insert into {access.latest_pictures_to_set(by)} (square, picture)
    select unnest({picture.squares}::text[]), {picture.code}
    on conflict (square) do update set picture = excluded.picture
    """)

  if picture.reason == :aftershock {
    tx.execute("""
      insert into {access.aftershocks_to_add(by)} (square, picture)
      select unnest({picture.squares}::text[]), {picture.code}
      """)
  }
}

// Does what an aftershock does to buildings that have just been moved into one, and are locked.
pub fn shake(by: Registrar, edit tx: Tx, codes: [Code]) {
  reopener = access.reopener_for_move(by)
  rows = access.buildings_to_reopen(reopener).where("code = any({codes})")
  take_latest_picture(reopener, edit tx, rows, :aftershock)
}

// Gives each building its square's latest picture, and sets aside what `reason` calls for. A square
// may have any number of buildings, so they're changed in SQL, and never read.
fn take_latest_picture(by: Reopener, edit tx: Tx, rows: Buildings, reason: Reason) {
  // The votes are sorted, since the order that they're found in can follow the voters' names.
  tx.execute("""
    insert into {access.earlier_to_add(by)}
      (building, picture, verdict, votes, answer, validator, ruled_at)
    select code, picture, verdict,
      array(select answer from {access.anonymous_votes()} vote
        where vote.building = building.code order by answer),
      ruling.answer, ruling.validator, ruling.ruled_at
    from {rows} left join {access.rulings()} on ruling.building = building.code
    """)

  for before in Verdict.all {
    answers = Answer.all.filter(answer => sets_aside(reason, before, answer))
    access.set_aside(by, edit tx, rows.read_only().where("verdict = {before}"), answers)
  }

  tx.execute("""
    update {rows} set
      picture = (select latest.picture from {access.latest_pictures()} latest
        where latest.square = building.square),
      verdict = case when verdict = any({reopened_by(reason)}::text[]) then 'unseen' else verdict end
    """)
}
