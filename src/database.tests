import keys
import sql
import server/scenarios { becomes_true, start }
import server/test_db
import ./main
import ./scene { admin, column, join, range, record, register, rule, vote, with_server }

with scenarios, Keys, keys.KeyChecks = scene.fake_keys()

fn is_refused(statement: sql.Statement) -> Bool {
  with db.Pool = db.new_pool(), db.Db = test_db.of_scene() {
    _ = db.execute(statement) catch _ { return true }
    false
  }
}

test "the database refuses a second vote, and a verdict that doesn't follow" {
  with_server(() => {
    register(["b1 d v s", "b2 d v s", "lone d v s"])
    (ann, cy) = (join("ann", :volunteer), join("cy", :volunteer))
    for voter in [ann, cy] { _ = vote(voter, "b1", :major) }
    _ = vote(ann, "lone", :major)
    _ = join("bo", :volunteer)
    expect is_refused("insert into vote values ('b1', 'ann', 'major')")
    expect is_refused("insert into vote values ('lone', 'bo', 'minor')")
    expect is_refused("insert into vote values ('lone', 'bo', 'major')")
    expect is_refused("delete from vote")
    expect is_refused("delete from vote where volunteer = 'cy'")
    expect is_refused("insert into ruling values ('b1', 'minor', 'bo', now())")
    expect is_refused("update building set verdict = 'undamaged' where code = 'b2'")
    expect is_refused("update building set verdict = 'major' where code = 'lone'")
    expect is_refused("update building set verdict = 'disputed' where code = 'lone'")
    expect is_refused("update vote set answer = 'minor'")
    expect is_refused("update vote set building = 'b2' where building = 'b1'")
    expect is_refused("insert into building values ('b3', 'd', 'v', 's', 0, 0, 'undamaged')")

    // This one leaves the verdict true.
    expect not is_refused("insert into vote values ('b1', 'bo', 'major')")

    _ = rule(join("val", :validator), "b1", :destroyed)
    expect is_refused("update ruling set answer = 'minor'")
    expect is_refused("delete from ruling")
    expect is_refused("update building set verdict = 'major' where code = 'b1'")
    expect is_refused("update ruling set building = 'b2'")
    expect is_refused("truncate vote")
    expect is_refused("truncate ruling")
  })
}

test "the database refuses any change to a building's earlier pictures" {
  with_server(() => {
    register(["b1 d v s"])
    _ = record(admin(), "p", :clearer, ["s"])
    expect is_refused("update earlier set verdict = 'minor'")
    expect is_refused("delete from earlier")
  })
}

// Gives the building a new picture, with no votes but one ruling or none.
fn is_picture_refused(building: Str, ruling: Text?) -> Bool {
  is_refused("""
    with set_aside as (delete from vote where building = {building}),
    ruled as (
      insert into ruling select {building}, {ruling}, 'ann', now() where {ruling}::text is not null)
    update building set picture = 'p', verdict = coalesce({ruling}, 'unseen') where code = {building}
    """)
}

test "the database refuses a picture that would narrow a range, or change its low end" {
  with_server(() => {
    register(["fallen d v s", "standing d v s", "new d v s"])
    for voter in [join("ann", :volunteer), join("bo", :volunteer)] {
      _ = vote(voter, "fallen", :destroyed)
      _ = vote(voter, "standing", :minor)
    }

    expect is_picture_refused("fallen", none)
    expect is_picture_refused("standing", "destroyed")
    expect is_picture_refused("new", "minor")

    expect not is_picture_refused("fallen", "destroyed")
    expect not is_picture_refused("standing", none)
    expect not is_picture_refused("new", none)
  })
}

// ## Upgrades

// The database as an older build left it, which had run the first `steps` of today's.
data OldDatabase { steps: Int, rows: Sql }

// Counts the steps before the first one that has this text. The library doesn't show their names.
fn steps_before(text: Str) -> Int {
  Migrations.steps.find_where(step => step.statement().with_placeholders().contains(text))
    else panic("no step has that text")
}

// The server hasn't started, though an upgrade may have got as far as `steps_run`.
fn with_old_database(saved: OldDatabase, steps_run: Int? = none, scene: fn()) {
  all = Migrations.steps
  since = all[saved.steps..(steps_run else saved.steps)]
  steps = all[..saved.steps] + [db.step("old_rows", saved.rows)] + since
  test_db.run(main.main, steps, autostart: false, scene)
}

fn upgrade() {
  start([])
  expect becomes_true(1m, () => admin().get("/healthz").end is :status(200))
}

// ### From when one vote was enough

// The rows are one statement, since the verdicts have to be committed with their evidence.
fn graded_by_one_vote() -> OldDatabase {
  OldDatabase {
    steps: steps_before("create function grading_is_paused"),
    rows: """
      with accounts as (
        insert into account values ('ann', 'volunteer'), ('bob', 'volunteer'), ('val', 'validator')),
      buildings as (
        insert into building values
          ('p', 'd', 'v', 's', 0, 0, 'undamaged'), ('q', 'd', 'v', 's', 0, 0, 'obscured'),
          ('r', 'd', 'v', 's', 0, 0, 'destroyed'), ('s', 'd', 'v', 's', 0, 0, 'destroyed'),
          ('t', 'other', 'v', 's', 0, 0, 'disputed'), ('u', 'other', 'v', 's', 0, 0, 'unseen')),
      votes as (
        insert into vote values
          ('p', 'ann', 'undamaged'), ('q', 'ann', 'obscured'), ('r', 'ann', 'destroyed'),
          ('r', 'bob', 'destroyed'), ('s', 'ann', 'minor'), ('t', 'ann', 'minor'), ('t', 'bob', 'major'))
      insert into ruling values ('s', 'destroyed', 'val', now())
      """,
  }
}

fn evidence() -> List<List<Text?>> {
  test_db.rows("select vote::text from vote union all select ruling::text from ruling order by 1")
}

test "a building that was saved with one vote is unseen once the server starts, and keeps it" {
  with_old_database(graded_by_one_vote(), () => {
    before = evidence()
    upgrade()
    expect column(admin().get("/buildings"), "verdict")
      == "unseen unseen destroyed destroyed disputed unseen"
    expect range(admin().get("/districts/d"), "district.") == "2..4"
    expect column(admin().get("/buildings"), "picture") == "first first first first first first"
    expect admin().get("/buildings/s").json_at("earlier") == "[]"
    expect before.size == 8 and evidence() == before

    expect vote(join("bob", :volunteer), "p", :undamaged).text_at("verdict") == "undamaged"
    expect range(admin().get("/districts/d"), "district.") == "2..3"
  })
}

test "the upgrade finishes, whenever a copy of the older build saves a grade from one vote" {
  saved = graded_by_one_vote()
  with_old_database(saved, each(saved.steps..=Migrations.steps.size), () => {
    // It casts a first vote, withdraws a second one, and lifts a ruling.
    _ = is_refused("""
      with voted as (insert into vote values ('u', 'ann', 'minor'))
      update building set verdict = 'minor' where code = 'u'
      """)
    has_second_vote = is_refused("delete from vote where building = 'r' and volunteer = 'bob'")
    has_ruling = is_refused("""
      with lifted as (delete from ruling where building = 's')
      update building set verdict = 'minor' where code = 's'
      """)

    upgrade()
    r = if has_second_vote { "destroyed" } else { "unseen" }
    s = if has_ruling { "destroyed" } else { "unseen" }
    expect column(admin().get("/buildings"), "verdict") == "unseen unseen {r} {s} disputed unseen"
    expect vote(join("bob", :volunteer), "p", :undamaged).text_at("verdict") == "undamaged"
  })
}

// ### From when a move never reopened a building

// Building `moved` was moved into s1 after its aftershock.
fn moved_without_reopening() -> OldDatabase {
  OldDatabase {
    steps: steps_before("create table aftershock"),
    rows: """
      with accounts as (insert into account values ('val', 'validator')),
      pictures as (
        insert into picture values ('p1', 'aftershock', array['s1', 's2'], 0), ('p2', 'clearer', array['s3'], 0)),
      latest as (insert into latest_picture values ('s1', 'p1'), ('s2', 'p1'), ('s3', 'p2')),
      buildings as (
        insert into building values
          ('a', 'd', 'v', 's9', 0, 0, 'minor', 'first'), ('b', 'd', 'v', 's9', 0, 0, 'minor', 'first'),
          ('c', 'd', 'v', 's1', 0, 0, 'minor', 'p1'), ('moved', 'd', 'v', 's1', 0, 0, 'minor', 'first')
        returning code)
      insert into ruling select code, 'minor', 'val', now() from buildings
      """,
  }
}

test "an aftershock from before the upgrade counts for a new move, and not for one that's saved" {
  with_old_database(moved_without_reopening(), () => {
    upgrade()
    scene.move(["a d v s2", "b d v s3", "c d v s2", "moved d v s1"])
    expect column(admin().get("/buildings"), "verdict") == "unseen minor minor minor"
    expect column(admin().get("/buildings"), "picture") == "p1 first p1 first"

    // README.md says how to reopen it.
    scene.move(["moved d v s2"])
    expect scene.state("moved") == "minor first: ruled minor"
    for square in ["s9", "s1"] { scene.move(["moved d v {square}"]) }
    expect scene.state("moved") == "unseen p1:"
  })
}
