// Volunteers' votes, validators' rulings, and the verdicts that follow from them.
import error
import json { Json }
import sql { Row }
import server/db { Tx }
import server/http { SignedIn }
import server/verbs { Verbs }
import ./access { Validator, Volunteer, Writer }
import ./buildings { Building, first_picture }
import ./code { Code }
import ./verdict { Answer, Verdict }

pub fn add_routes(edit router: http.Router<access.Identity>) {
  router.query("GET /buildings/:code", show_building)
  router.change("PUT /buildings/:code/vote", cast_vote)
  router.change("DELETE /buildings/:code/vote", withdraw_vote)
  router.change("PUT /buildings/:code/ruling", give_ruling)
  router.change("DELETE /buildings/:code/ruling", lift_ruling)
}

data Submission is Json { answer: Answer, picture: Code = first_picture }
data Outcome is Json { verdict: Verdict }

fn cast_vote(volunteer: Volunteer, edit tx: Tx, code: Code, sent: Submission) -> Outcome {
  reconsider(edit tx, code, sent.picture, same => {
    same.execute("""
      insert into {access.votes_to_cast(volunteer.writer)} (building, answer)
      values ({code}, {sent.answer})
      on conflict (building, volunteer) do update set answer = excluded.answer
      """)
  })
}

// Anyone may withdraw their own, since a volunteer may have been given another role since.
fn withdraw_vote(writer: Writer, edit tx: Tx, code: Code) -> Outcome {
  reconsider(edit tx, code, none, same => {
    same.execute("delete from {access.votes_to_cast(writer)} where building = {code}")
  })
}

// A building has one ruling, so this replaces any other validator's.
fn give_ruling(validator: Validator, edit tx: Tx, code: Code, sent: Submission) -> Outcome {
  reconsider(edit tx, code, sent.picture, same => {
    same.execute("""
      insert into {access.rulings_to_give(validator)} (building, answer, validator, ruled_at)
      values ({code}, {sent.answer}, {validator.name}, now())
      on conflict (building) do update
      set answer = excluded.answer, validator = excluded.validator, ruled_at = excluded.ruled_at
      """)
  })
}

// An empty picture is refused, and isn't taken for `first`.
data Lift { picture: Code = first_picture }
Lift is http.Query { null_is_none = false }

fn lift_ruling(validator: Validator, edit tx: Tx, code: Code, sent: Lift) -> Outcome {
  reconsider(edit tx, code, sent.picture, same => {
    same.execute("delete from {access.rulings_to_give(validator)} where building = {code}")
  })
}

// Makes a change to a building's evidence, and saves the verdict that follows. The building is
// locked first, so that those who grade it take turns, and each sees what the last one saved.
// `made_from` is the picture that the request names, and is none only when a vote is withdrawn.
fn reconsider(
  edit tx: Tx,
  code: Code,
  made_from: Code?,
  change: fn(edit Tx) fails error.Error,
) -> Outcome {
  // The evidence is read under a lock, and the verdict that's returned follows from it.
  claim before votes_on(_, asked) { asked == code and holds_a_lock() }
  claim before ruling_on(_, asked) { asked == code and holds_a_lock() }
  claim if succeeds {
    last votes_on returned votes
      and last ruling_on returned ruling
      and result.verdict == verdict.reach(votes, ruling?.answer)
  }

  // The harm: a building is graded from a picture other than the one that it had when it was
  // locked.
  claim if succeeds and made_from is some(picture) {
    last Tx.find_for_update<Building> returned found and found?.picture == some(picture)
  }

  rows = access.buildings_to_judge()
  before = error.found(tx.find_for_update<Building>(rows, code))
  if made_from is some(picture) { check_picture(before, picture) }

  change(edit tx)
  after = verdict.reach(votes_on(edit tx, code), ruling_on(edit tx, code)?.answer)
  tx.save(rows, before, Building { ..copy before, verdict: after })
  Outcome { verdict: after }
}

fn check_picture(building: Building, named: Code) {
  if named != building.picture {
    fail error.conflict("that isn't this building's picture", code: "stale_picture")
  }
}

// A claim can't read which row it was, so that's left to the tests.
spec fn holds_a_lock() -> Bool {
  any Tx.find_for_update<Building>(_, _, _) returned found { found is not none }
}

fn votes_on(edit tx: Tx, code: Code) -> List<Answer> {
  tx.all<Answer>("select answer from {access.anonymous_votes()} where building = {code}")
}

data Ruling is Json, Row { answer: Answer, validator: Text, ruled_at: Moment }

fn ruling_on(edit tx: Tx, code: Code) -> Ruling? {
  tx.one<Ruling>("select * from {access.rulings()} where building = {code}")
}

// How a building stood when one of its pictures was replaced.
data Earlier { picture: Code, verdict: Verdict, votes: Map<Text, Int>, ruling: Ruling? }
Earlier is Json { writes_null = true }

// The last three are all there, or all null.
data EarlierRow is Row {
  picture: Code,
  verdict: Verdict,
  votes: List<Answer>,
  answer: Answer?,
  validator: Text?,
  ruled_at: Moment?,
}

fn EarlierRow.ruling(self) -> Ruling? {
  Ruling { answer: try @answer, validator: try @validator, ruled_at: try @ruled_at }
}

fn earlier_of(edit tx: Tx, code: Code) -> List<Earlier> {
  tx.all<EarlierRow>("select * from {access.earlier(code)} order by number desc").map(row => {
    Earlier {
      picture: row.picture,
      verdict: row.verdict,
      votes: counts(row.votes),
      ruling: row.ruling(),
    }
  })
}

data Evidence {
  building: Building,
  votes: Map<Text, Int>,
  my_vote: Answer?,
  ruling: Ruling?,
  earlier: List<Earlier>,
}

Evidence is Json { writes_null = true }

fn show_building(caller: SignedIn<access.Identity>, edit tx: Tx, code: Code) -> Evidence {
  claim if succeeds {
    last votes_on returned votes and identical(result.votes, counts(votes))
  }

  building = error.found(tx.one<Building>("select * from {access.one_building(code)}"))
  votes = votes_on(edit tx, code)
  mine = access.own_votes(caller)
  Evidence {
    building,
    votes: counts(votes),
    my_vote: tx.one<Answer>("select answer from {mine} where building = {code}"),
    ruling: ruling_on(edit tx, code),
    earlier: earlier_of(edit tx, code),
  }
}

fn counts(votes: [Answer]) -> Map<Text, Int> {
  Map.of(Answer.all, answer => (copy answer.name, votes.count(vote => vote == answer)))
}

// The votes are read without names, but their order can follow the names. So it mustn't show.
pub proof fn the_order_of_votes_is_hidden(votes: [Answer], reordered: [Answer], ruling: Answer?) {
  require is_permutation(votes, reordered)
  claim identical(counts(votes), counts(reordered))
  claim verdict.reach(votes, ruling) == verdict.reach(reordered, ruling)

  maps_go_by_entries()
  prove every answer: Answer {
    votes.count(vote => vote == answer) == reordered.count(vote => vote == answer)
  }
}
