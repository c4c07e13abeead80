import keys
import server/scenarios { Reply, anonymous }
import ./scene { admin, column, join, record, refusal, register, rule, vote, with_server }

with scenarios, Keys, keys.KeyChecks = scene.fake_keys()

// Returns a verdict and its picture, and then each vote, as in "minor p2: minor minor".
fn describe(shown: Reply, building: Str, evidence: Str) -> Text {
  var line = "{shown.text_at("{building}verdict")} {shown.text_at("{building}picture")}:"
  for answer in Answer.all {
    line.add(" {answer.name}".repeat(shown.int_at("{evidence}votes.{answer.name}")))
  }

  if shown.json_at("{evidence}ruling") != "null" {
    line.add(" ruled {shown.text_at("{evidence}ruling.answer")}")
  }

  line
}

fn state(building: Str) -> Text {
  describe(admin().get("/buildings/{building}"), "building.", "")
}

fn history(building: Str) -> List<Text> {
  shown = admin().get("/buildings/{building}")
  List.filled_by(
    shown.int_at("earlier.size"),
    at => describe(shown, "earlier.{at}.", "earlier.{at}."),
  )
}

const graded: [Str] = ["lone", "split", "cloud", "standing", "fallen", "condemned", "elsewhere"]

// Gives square s1 a building of each kind, most with evidence against their verdict.
fn survey() {
  for building in graded {
    register(["{building} d v {if building == "elsewhere" { "s2" } else { "s1" }}"])
  }

  (ann, bob, cy) = (join("ann", :volunteer), join("bob", :volunteer), join("cy", :volunteer))
  for building in graded { _ = vote(ann, building, :destroyed) }
  for building in ["cloud", "standing", "fallen"] { _ = vote(bob, building, :destroyed) }
  for building in ["split", "fallen", "condemned"] { _ = vote(cy, building, :minor) }
  val = join("val", :validator)
  _ = rule(val, "cloud", :obscured)
  _ = rule(val, "standing", :major)
  _ = rule(val, "condemned", :destroyed)
}

test "a clearer picture reopens what's uncertain, and every other building keeps all that it has" {
  with_server(() => {
    survey()
    expect record(admin(), "p", :clearer, ["s1"]).body == `{"reopened":3}`
    expect graded.map(state) == [
      "unseen p:",
      "unseen p:",
      "unseen p:",
      "major p: destroyed destroyed ruled major",
      "destroyed p: minor destroyed destroyed",
      "destroyed p: minor destroyed ruled destroyed",
      "unseen first: destroyed",
    ]
  })
}

test "an aftershock leaves only the word that a destroyed building is destroyed" {
  with_server(() => {
    survey()
    expect record(admin(), "p", :aftershock, ["s1"]).body == `{"reopened":4}`
    expect graded.map(state) == [
      "unseen p:",
      "unseen p:",
      "unseen p:",
      "unseen p:",
      "destroyed p: destroyed destroyed",
      "destroyed p: destroyed ruled destroyed",
      "unseen first: destroyed",
    ]
  })
}

test "a picture that's sent again gets its first reply, and no other may have its code" {
  with_server(() => {
    register(["b1 d v s1", "b2 d v s2", "b3 d v s3"])
    expect record(admin(), "p", :clearer, ["s2", "s1"]).int_at("reopened") == 2
    _ = rule(join("val", :validator), "b1", :obscured, "p")
    scene.move(["b2 d v s3"])
    for squares in [["s1", "s2"], ["s2", "s1"]] {
      expect record(join("cora", :coordinator), "p", :clearer, squares).int_at("reopened") == 2
    }

    expect refusal(record(admin(), "p", :aftershock, ["s1", "s2"])) == "409 known_picture"
    for squares in ["s1", "s1 s2 s3", "s1 s3", "nowhere"] {
      expect refusal(record(admin(), "p", :clearer, squares.words().list())) == "409 known_picture"
    }

    expect ["b1", "b2", "b3"].map(state)
      == ["obscured p: ruled obscured", "unseen p:", "unseen first:"]
  })
}

test "a picture that's refused reaches none of its squares, and leaves its code free" {
  with_server(() => {
    register(["b1 d v s1", "b2 d v s1", "b3 d v s2"])
    expect record(admin(), "p", :clearer, ["s1", "nowhere"]).status() == 404
    expect record(admin(), "p", :clearer, ["s1", "s2", "s1"]).status() == 400
    expect record(admin(), "p", :clearer, []).status() == 400
    expect record(admin(), "p", :clearer, ["S1"]).status() == 400
    expect record(admin(), "May 12", :clearer, ["s1"]).status() == 400
    expect admin().post("/pictures", `{"code":"p","reason":"rain","squares":["s1"]}`).status()
      == 400
    expect refusal(record(admin(), "first", :clearer, ["s1"])) == "409 known_picture"
    clients = [anonymous(), join("ann", :volunteer), join("val", :validator)]
    expect clients.map(client => record(client, "p", :clearer, ["s1"]).status()) == [401, 403, 403]
    expect column(admin().get("/buildings"), "picture") == "first first first"

    expect record(admin(), "p", :aftershock, ["s2"]).int_at("reopened") == 1
    expect column(admin().get("/buildings"), "picture") == "first first p"
  })
}

test "a picture may have 1,000 squares with the longest codes, and no more" {
  with_server(() => {
    codes = List.filled_by(1001, at => at.zero_pad(64))
    lines = codes.map(code => "{code} d v {code}")
    register(lines.map(line => line[..]))
    squares = codes.map(code => code[..])
    expect record(admin(), "p", :clearer, squares).status() == 400
    expect record(admin(), "p", :clearer, squares[..1000]).int_at("reopened") == 1000
  })
}

test "a new building takes its square's latest picture, and a known one keeps its own" {
  may_move = each(false, true)
  with_server(() => {
    register(["a d v s1", "b d v s2"])
    _ = record(admin(), "z", :aftershock, ["s1", "s2"])
    _ = record(admin(), "y", :clearer, ["s1"])
    _ = record(admin(), "z", :aftershock, ["s1", "s2"])

    // This empties s2 for a while.
    scene.move(["b d v s1"])
    sent = scene.batch(["b d v s1", "c d v s1", "d d v s2", "e d v s3"])
    expect admin().post("/buildings", scene.with_move(sent, may_move)).status() == 200
    expect column(admin().get("/buildings"), "picture") == "y z y z first"
  })
}

test "every building that a picture reaches keeps a record of how it stood, newest first" {
  reason = each(Reason.all)
  with_server(() => {
    survey()
    at_first = graded.map(state)
    _ = record(admin(), "z", reason, ["s1"])
    _ = vote(join("dee", :volunteer), "fallen", :major, "z")
    at_z = graded.map(state)
    _ = record(admin(), "a", reason, ["s1"])
    _ = record(admin(), "z", reason, ["s1"])
    _ = join("wen", :validator).delete("/buildings/condemned/ruling")

    for at, building in graded {
      expect history(building)
        == if building == "elsewhere" { [] } else { [at_z[at], at_first[at]] }
    }
  })
}
