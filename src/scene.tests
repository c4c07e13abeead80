// Helpers for the tests that run the real server beside an empty database, on a simulated network
// and clock.
import json
import keys { FakeKeys }
import server/db { Schema }
import server/scenarios { Reply, TestClient, as_user }
import server/test_db
import ./access { Role }
import ./database
import ./main
import ./reopening { Reason }
import ./verdict { Answer }

const admin_token: Str = "the admin's token for tests"

// The test database accepts any client, so its password is empty.
pub fn fake_keys() -> FakeKeys {
  FakeKeys.with_keys([("DATABASE_URL", "".bytes), ("ADMIN_TOKEN", admin_token.bytes)])
}

pub fn with_server(scene: fn()) { test_db.run(main.main, database.Migrations.steps, scene) }

fn with_token(name: Str, token: Str) -> TestClient {
  as_user(name).with_header("authorization", "Bearer {token}")
}

pub fn admin() -> TestClient { with_token("admin", admin_token) }

pub fn set_role(name: Str, role: Role) {
  expect admin().put("/accounts/{name}", json.object().put("role", role).finish()).status() == 200
}

pub fn with_new_token(name: Str) -> TestClient {
  with_token(name, admin().post("/accounts/{name}/token", "").text_at("token"))
}

// Adds an account, and returns a client who is signed in to it.
pub fn join(name: Str, role: Role) -> TestClient {
  set_role(name, role)
  with_new_token(name)
}

// Returns a building's JSON, from a line such as "b1 gorkha barpak s1", which has its code, its
// district, its village and its square.
pub fn site(line: Str) -> Text {
  [code, district, village, square] = line.words().list() else panic("a site has four words")
  json.object()
    .put("code", code)
    .put("district", district)
    .put("village", village)
    .put("square", square)
    .put("latitude", 28.2)
    .put("longitude", 84.75)
    .finish()
}

pub fn batch(lines: [Str]) -> Text { `{"buildings":[` + lines.map(site).join(",") + "]}" }

pub fn register(lines: [Str]) {
  expect admin().post("/buildings", batch(lines)).int_at("registered") == lines.size
}

// Adds `"move"` to a batch's JSON.
pub fn with_move(body: Str, move: Bool = true) -> Text {
  `{"move":` + "{move}," + body.trim_prefix(`{`)
}

pub fn move(lines: [Str]) {
  expect admin().post("/buildings", with_move(batch(lines))).int_at("registered") == lines.size
}

// Returns one field of each item in a reply's list, with spaces between them.
pub fn column(reply: Reply, field: Str) -> Text {
  List.filled_by(reply.int_at("items.size"), at => reply.text_at("items.{at}.{field}")).join(" ")
}

fn submission(answer: Answer, picture: Str?) -> Text {
  body = json.object().put("answer", answer)
  if picture is some(code) { body.put("picture", code).finish() } else { body.finish() }
}

pub fn vote(client: TestClient, building: Str, answer: Answer, picture: Str? = none) -> Reply {
  client.put("/buildings/{building}/vote", submission(answer, picture))
}

pub fn rule(client: TestClient, building: Str, answer: Answer, picture: Str? = none) -> Reply {
  client.put("/buildings/{building}/ruling", submission(answer, picture))
}

pub fn lift(client: TestClient, building: Str, picture: Str? = none) -> Reply {
  query = if picture is some(code) { "?picture={code}" } else { "" }
  client.delete("/buildings/{building}/ruling{query}")
}

pub fn record(client: TestClient, picture: Str, reason: Reason, squares: [Str]) -> Reply {
  body = json.object().put("code", picture).put("reason", reason).put("squares", squares)
  client.post("/pictures", body.finish())
}

// Returns a refusal's status and code, as in "409 stale_picture".
pub fn refusal(reply: Reply) -> Text { "{reply.status()} {reply.text_at("code")}" }

// Returns the range in a report, or in the one at `path`, as "2..5".
pub fn range(reply: Reply, path: Str = "") -> Text {
  "{reply.int_at("{path}destroyed.low")}..{reply.int_at("{path}destroyed.high")}"
}

pub fn range_of(district: Str) -> Text { range(admin().get("/districts/{district}"), "district.") }

pub fn range_of_square(square: Str) -> Text { range(admin().get("/squares/{square}")) }

// Returns each square in the queue or the retakes, with its impact and its `uncertain`.
pub fn listed(path: Str = "/queue") -> List<Text> {
  queue = admin().get(path)
  List.filled_by(queue.int_at("items.size"), at => {
    ["square", "impact", "uncertain"].map(field => queue.text_at("items.{at}.{field}")).join(" ")
  })
}

// Returns a verdict and its picture, then each vote and any ruling, from the fields at these two
// paths of a reply.
fn describe(shown: Reply, building: Str, evidence: Str) -> Text {
  var line = "{shown.text_at("{building}verdict")} {shown.text_at("{building}picture")}:"
  for answer in Answer.all {
    line.add(" {answer.name}".repeat(shown.int_at("{evidence}votes.{answer.name}")))
  }

  if shown.json_at("{evidence}ruling") != "null" {
    line.add(" ruled {shown.text_at("{evidence}ruling.answer")}")
  }

  line
}

// Returns how the building in a reply stands, as in "major p2: minor minor ruled major", and then
// how it stood under each earlier picture.
pub fn states_in(shown: Reply) -> List<Text> {
  earlier = List.filled_by(shown.int_at("earlier.size"), at => "earlier.{at}.")
  [describe(shown, "building.", "")] + earlier.map(path => describe(shown, path, path))
}

pub fn states(building: Str) -> List<Text> { states_in(admin().get("/buildings/{building}")) }

pub fn state(building: Str) -> Text { states(building)[0] }

pub fn history(building: Str) -> List<Text> { states(building)[1..] }

// Takes two requests through a model, in each order. `apply` takes request 0 or 1, and returns its
// reply. For each order, this returns the replies to 0 and 1, and what `saved` then finds.
pub fn both_orders<Model: Copy + Owned, R: Copy + Owned, Saved: Owned>(
  before: Model,
  apply: fn(edit Model, Int) -> R,
  saved: fn(edit Model) -> Saved,
) -> List<(List<R>, Saved)> {
  [0, 1].map(first => {
    var after = copy before
    replies = [first, 1 - first].map(at => apply(edit after, at))
    (if first == 0 { replies } else { replies.reversed() }, saved(edit after))
  })
}

// Three volunteers, a validator and a coordinator.
pub data Team {
  ann: TestClient,
  bob: TestClient,
  cy: TestClient,
  val: TestClient,
  cora: TestClient,
}

pub fn Team.new() -> Team {
  Team {
    ann: join("ann", :volunteer),
    bob: join("bob", :volunteer),
    cy: join("cy", :volunteer),
    val: join("val", :validator),
    cora: join("cora", :coordinator),
  }
}

pub fn Team.agree(self, building: Str, answer: Answer, picture: Str? = none) {
  for voter in [@ann, @bob] {
    expect vote(voter, building, answer, picture).status() == 200
  }
}
