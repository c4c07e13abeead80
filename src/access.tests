// The first four tests call every route, including any that's added later, as every kind of
// caller.
import keys
import tasks
import server/access_test { Customer }
import server/scenarios { TestClient, anonymous, wait }
import server/test_db
import server/two_worlds
import ./scene { admin, join, lift, record, register, rule, set_role, vote, with_server }

with scenarios, Keys, keys.KeyChecks = scene.fake_keys()

// Everyone who isn't in on the secret. The volunteer has a vote on the same building.
fn outsiders() -> List<TestClient> {
  cy = join("cy", :volunteer)
  expect vote(cy, "b1", :major).status() == 200
  [cy, join("val", :validator), join("cora", :coordinator), admin(), anonymous()]
}

// A query string isn't tried unless it's listed. These name both voters, and then two outsiders.
fn work_lists() -> List<Text> {
  ["ann", "zed", "cy", "val"].map(name => "/buildings?not_voted_by={name}")
}

test "nobody else can tell which volunteer cast a vote" {
  set_time_limit(5m)
  two_worlds.run(with_server, worlds => {
    register(["b1 d v s", "b2 d v s"])
    (ann, zed) = (join("ann", :volunteer), join("zed", :volunteer))
    worlds.also_get(work_lists())
    _ = worlds.secretly_either(
      owner: ann,
      outsiders: outsiders(),
      () => vote(ann, "b1", :destroyed),
      () => vote(zed, "b1", :destroyed),
    )
  })
}

// The database returns these votes in a different order in each world, whether it goes by name or
// by when they were cast.
test "nobody else can tell which of two volunteers gave which answer, even under a ruling" {
  set_time_limit(5m)
  two_worlds.run(with_server, worlds => {
    register(["b1 d v s", "b2 d v s"])
    (ann, zed) = (join("ann", :volunteer), join("zed", :volunteer))
    worlds.also_get(work_lists())
    _ = worlds.secretly_either(
      owner: ann,
      outsiders: outsiders(),
      () => {
        _ = vote(ann, "b1", :destroyed)
        vote(zed, "b1", :minor)
      },
      () => {
        _ = vote(ann, "b1", :minor)
        vote(zed, "b1", :destroyed)
      },
    )

    expect rule(join("wen", :validator), "b1", :undamaged).status() == 200
  })
}

test "nobody else can tell who cast a vote that a picture has set aside" {
  set_time_limit(5m)
  two_worlds.run(with_server, worlds => {
    register(["b1 d v s"])
    (ann, zed) = (join("ann", :volunteer), join("zed", :volunteer))
    others = outsiders()
    worlds.also_get(work_lists())
    _ = worlds.secretly_either(
      owner: ann,
      outsiders: others,
      () => {
        _ = vote(ann, "b1", :destroyed)
        vote(zed, "b1", :minor)
      },
      () => {
        _ = vote(ann, "b1", :minor)
        vote(zed, "b1", :destroyed)
      },
    )

    // The building stays destroyed, so that one of the two still has a vote.
    expect rule(join("wen", :validator), "b1", :destroyed).status() == 200
    expect record(admin(), "p", :aftershock, ["s"]).status() == 200

    // A lift's building and picture have to agree, so it can't be made up.
    expect lift(others[1], "b1", "p").status() == 200
    expect rule(others[1], "b1", :destroyed, "p").status() == 200
  })
}

fn set_up_team(name: Str) -> Customer {
  building = "{name}-house"
  register(["{building} {name}-district {name}-village {name}-square"])
  (ann, bo) = (join("{name}-ann", :volunteer), join("{name}-bo", :volunteer))
  (val, cora) = (join("{name}-val", :validator), join("{name}-cora", :coordinator))
  expect vote(ann, building, :destroyed).status() == 200
  expect vote(bo, building, :minor).status() == 200
  expect rule(val, building, :obscured).status() == 200

  // The picture is of a square with no votes or ruling, since it's allowed to end those.
  register(["{name}-barn {name}-district {name}-village {name}-field"])
  expect record(cora, "{name}-picture", :clearer, ["{name}-field"]).status() == 200
  Customer {
    people: [val, cora, ann, bo],
    staff: [admin()],
    staff_only: ["/accounts/*", "POST /buildings"],
    refused: [(bo, "/* except /buildings/* /healthz"), (val, "POST /pictures")],
    never_changes: [
      ([bo, val, cora, admin()], "select * from vote where volunteer like '%-ann'"),
      ([val, cora, admin()], "select * from vote"),
      ([ann, cora, admin()], "select * from ruling"),
      ([ann, val, cora], "select name, role, token_hash::text from account"),
      ([ann, val], "select code, picture from building"),
      ([ann, val], "select building, picture from earlier"),
      (
        [ann, val, cora],
        "select code, district, village, square, latitude, longitude from building",
      ),
    ],
  }
}

// Everyone works on the same buildings, so only their roles keep them apart.
test "no route lets anyone change another's vote, or do what their role may not" {
  set_time_limit(5m)
  access_test.run(with_server, set_up_team, [:shared("/*")], read_rows: test_db.rows)
}

// ## Losing access partway through a request

table Write | method: Str | path: Str              | role: Role {
  cast      | "PUT"       | "/buildings/b1/vote"   | :volunteer
  withdraw  | "DELETE"    | "/buildings/b1/vote"   | :volunteer
  give      | "PUT"       | "/buildings/b1/ruling" | :validator
  lift      | "DELETE"    | "/buildings/b1/ruling" | :validator
  record    | "POST"      | "/pictures"            | :coordinator
}

// Returns a client with the role for this write, who has left something for it to change. Another
// volunteer has voted already, so that one more vote can settle the building.
fn ready_for(write: Write) -> TestClient {
  register(["b1 d v s"])
  expect vote(join("bo", :volunteer), "b1", :undamaged).status() == 200
  ann = join("ann", write.role)
  if write != :record {
    expect ann.put(write.path, `{"answer":"destroyed"}`).status() == 200
  }

  ann
}

fn send(client: TestClient, write: Write) -> Int {
  if write == :record { return record(client, "p", :aftershock, ["s"]).status() }
  client.call(write.method, write.path, `{"answer":"undamaged"}`).status()
}

// Gives the account another role, or else a new token. Returns the building as it is just after.
fn change_account(role: Role?) -> Text {
  if role is some(new) {
    set_role("ann", new)
  } else {
    expect admin().post("/accounts/ann/token", "").status() == 201
  }

  admin().get("/buildings/b1").body
}

// What a request would get if it began after that change.
fn status_after(write: Write, role: Role?) -> Int {
  new = role else return 401
  if new == write.role or write == :withdraw { 200 } else { 403 }
}

test "a write that's still arriving is judged by its account as that is now" {
  set_time_limit(5m)
  (write, role) = (each(Write.all), each([none] + Role.all.map(role => some(role))))
  with_server(() => {
    ann = ready_for(write)
    (status, shown) = tasks.all(
      () => send(ann.with_slow_body(800ms), write),
      () => {
        wait(200ms)
        change_account(role)
      },
    )

    expect status == status_after(write, role)
    expect (admin().get("/buildings/b1").body != shown) == (status == 200)
  })
}

test "once the admin is told that someone has lost access, no write of theirs is saved" {
  set_time_limit(5m)
  (write, role) = each<(Write, Role?)>((:cast, none), (:give, :coordinator), (:record, :validator))
  with_server(() => {
    ann = ready_for(write)
    (status, shown) = simulate(only: [], () => {
      tasks.all(() => send(ann, write), () => change_account(role))
    })

    expect status == 200 or status == status_after(write, role)
    expect admin().get("/buildings/b1").body == shown
    saved = if write == :record { `"picture":"p"` } else { `"verdict":"undamaged"` }
    expect shown.contains(saved) == (status == 200)
  })
}
