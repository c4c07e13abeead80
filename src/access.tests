// These tests call every route, including any that's added later, as every kind of caller.
import keys
import server/access_test { Customer }
import server/scenarios { TestClient, anonymous }
import server/test_db
import server/two_worlds
import ./scene { admin, join, register, rule, vote, with_server }

with scenarios, Keys, keys.KeyChecks = scene.fake_keys()

// Everyone who isn't in on the secret. The volunteer has a vote on the same building.
fn outsiders() -> List<TestClient> {
  cy = join("cy", :volunteer)
  expect vote(cy, "b1", :major).status() == 200
  [cy, join("val", :validator), join("cora", :coordinator), admin(), anonymous()]
}

test "nobody else can tell which volunteer cast a vote" {
  set_time_limit(5m)
  two_worlds.run(with_server, worlds => {
    register(["b1 d v s", "b2 d v s"])
    (ann, zed) = (join("ann", :volunteer), join("zed", :volunteer))
    _ = worlds.secretly_either(
      owner: ann,
      outsiders: outsiders(),
      () => vote(ann, "b1", :destroyed),
      () => vote(zed, "b1", :destroyed),
    )
  })
}

// The database returns these votes in a different order in each world, whether it goes by name or
// by when they were cast.
test "nobody else can tell which of two volunteers gave which answer, even under a ruling" {
  set_time_limit(5m)
  two_worlds.run(with_server, worlds => {
    register(["b1 d v s", "b2 d v s"])
    (ann, zed) = (join("ann", :volunteer), join("zed", :volunteer))
    _ = worlds.secretly_either(
      owner: ann,
      outsiders: outsiders(),
      () => {
        _ = vote(ann, "b1", :destroyed)
        vote(zed, "b1", :minor)
      },
      () => {
        _ = vote(ann, "b1", :minor)
        vote(zed, "b1", :destroyed)
      },
    )

    expect rule(join("wen", :validator), "b1", :undamaged).status() == 200
  })
}

fn set_up_team(name: Str) -> Customer {
  building = "{name}-house"
  register(["{building} {name}-district {name}-village {name}-square"])
  (ann, bo) = (join("{name}-ann", :volunteer), join("{name}-bo", :volunteer))
  (val, cora) = (join("{name}-val", :validator), join("{name}-cora", :coordinator))
  expect vote(ann, building, :destroyed).status() == 200
  expect vote(bo, building, :minor).status() == 200
  expect rule(val, building, :obscured).status() == 200
  Customer {
    people: [val, cora, ann, bo],
    staff: [admin()],
    staff_only: ["/accounts/*", "POST /buildings"],
    refused: [(bo, "/* except /buildings/* /healthz")],
    never_changes: [
      ([bo, val, cora, admin()], "select * from vote where volunteer like '%-ann'"),
      ([val, cora, admin()], "select * from vote"),
      ([ann, cora, admin()], "select * from ruling"),
      ([ann, val, cora], "select name, role, token_hash::text from account"),
      (
        [ann, val, cora],
        "select code, district, village, square, latitude, longitude from building",
      ),
    ],
  }
}

// Everyone works on the same buildings, so only their roles keep them apart.
test "no route lets anyone change another's vote, or do what their role may not" {
  set_time_limit(5m)
  access_test.run(with_server, set_up_team, [:shared("/*")], read_rows: test_db.rows)
}
