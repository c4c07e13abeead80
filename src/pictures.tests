import keys
import tasks
import server/scenarios { anonymous, wait }
import ./driver { before_a_picture, line, of_two_squares, saved_states, send }
import ./model { Step, in_square }
import ./scene {
  Team, admin, both_orders, column, history, join, lift, listed, range_of, range_of_square, record,
  refusal, register, rule, state, vote, with_server,
}

with scenarios, Keys, keys.KeyChecks = scene.fake_keys()

const graded: [Str] = ["lone", "split", "cloud", "standing", "fallen", "condemned", "elsewhere"]

// Gives square s1 a building of each kind, most with evidence against their verdict.
fn survey() {
  for building in graded {
    register(["{building} d v {if building == "elsewhere" { "s2" } else { "s1" }}"])
  }

  (ann, bob, cy) = (join("ann", :volunteer), join("bob", :volunteer), join("cy", :volunteer))
  for building in graded { _ = vote(ann, building, :destroyed) }
  for building in ["cloud", "standing", "fallen"] { _ = vote(bob, building, :destroyed) }
  for building in ["split", "fallen", "condemned"] { _ = vote(cy, building, :minor) }
  val = join("val", :validator)
  _ = rule(val, "cloud", :obscured)
  _ = rule(val, "standing", :major)
  _ = rule(val, "condemned", :destroyed)
}

test "a clearer picture reopens what's uncertain, and every other building keeps all that it has" {
  with_server(() => {
    survey()
    expect record(admin(), "p", :clearer, ["s1"]).body == `{"reopened":3}`
    expect graded.map(state) == [
      "unseen p:",
      "unseen p:",
      "unseen p:",
      "major p: destroyed destroyed ruled major",
      "destroyed p: minor destroyed destroyed",
      "destroyed p: minor destroyed ruled destroyed",
      "unseen first: destroyed",
    ]
  })
}

test "an aftershock leaves only the word that a destroyed building is destroyed" {
  with_server(() => {
    survey()
    expect record(admin(), "p", :aftershock, ["s1"]).body == `{"reopened":4}`
    expect graded.map(state) == [
      "unseen p:",
      "unseen p:",
      "unseen p:",
      "unseen p:",
      "destroyed p: destroyed destroyed",
      "destroyed p: destroyed ruled destroyed",
      "unseen first: destroyed",
    ]
  })
}

test "a picture that's sent again gets its first reply, and no other may have its code" {
  with_server(() => {
    register(["b1 d v s1", "b2 d v s2", "b3 d v s3"])
    expect record(admin(), "p", :clearer, ["s2", "s1"]).int_at("reopened") == 2
    _ = rule(join("val", :validator), "b1", :obscured, "p")
    scene.move(["b2 d v s3"])
    for squares in [["s1", "s2"], ["s2", "s1"]] {
      expect record(join("cora", :coordinator), "p", :clearer, squares).int_at("reopened") == 2
    }

    expect refusal(record(admin(), "p", :aftershock, ["s1", "s2"])) == "409 known_picture"
    for squares in ["s1", "s1 s2 s3", "s1 s3", "nowhere"] {
      expect refusal(record(admin(), "p", :clearer, squares.words().list())) == "409 known_picture"
    }

    expect ["b1", "b2", "b3"].map(state)
      == ["obscured p: ruled obscured", "unseen p:", "unseen first:"]
  })
}

test "a picture that's refused reaches none of its squares, and leaves its code free" {
  with_server(() => {
    register(["b1 d v s1", "b2 d v s1", "b3 d v s2"])
    expect record(admin(), "p", :clearer, ["s1", "nowhere"]).status() == 404
    expect record(admin(), "p", :clearer, ["s1", "s2", "s1"]).status() == 400
    expect record(admin(), "p", :clearer, []).status() == 400
    expect record(admin(), "p", :clearer, ["S1"]).status() == 400
    expect record(admin(), "May 12", :clearer, ["s1"]).status() == 400
    expect admin().post("/pictures", `{"code":"p","reason":"rain","squares":["s1"]}`).status()
      == 400
    expect refusal(record(admin(), "first", :clearer, ["s1"])) == "409 known_picture"
    clients = [anonymous(), join("ann", :volunteer), join("val", :validator)]
    expect clients.map(client => record(client, "p", :clearer, ["s1"]).status()) == [401, 403, 403]
    expect column(admin().get("/buildings"), "picture") == "first first first"

    expect record(admin(), "p", :aftershock, ["s2"]).int_at("reopened") == 1
    expect column(admin().get("/buildings"), "picture") == "first first p"
  })
}

test "a picture may have 1,000 squares with the longest codes, and no more" {
  with_server(() => {
    codes = List.filled_by(1001, at => at.zero_pad(64))
    lines = codes.map(code => "{code} d v {code}")
    register(lines.map(line => line[..]))
    squares = codes.map(code => code[..])
    expect record(admin(), "p", :clearer, squares).status() == 400
    expect record(admin(), "p", :clearer, squares[..1000]).int_at("reopened") == 1000
  })
}

test "a new building takes its square's latest picture, and a known one keeps its own" {
  may_move = each(false, true)
  with_server(() => {
    register(["a d v s1", "b d v s2"])
    _ = record(admin(), "z", :aftershock, ["s1", "s2"])
    _ = record(admin(), "y", :clearer, ["s1"])
    _ = record(admin(), "z", :aftershock, ["s1", "s2"])

    // This empties s2 for a while.
    scene.move(["b d v s1"])
    sent = scene.batch(["b d v s1", "c d v s1", "d d v s2", "e d v s3"])
    expect admin().post("/buildings", scene.with_move(sent, may_move)).status() == 200
    expect column(admin().get("/buildings"), "picture") == "y z y z first"
  })
}

test "every building that a picture reaches keeps a record of how it stood, newest first" {
  reason = each(Reason.all)
  with_server(() => {
    survey()
    at_first = graded.map(state)
    _ = record(admin(), "z", reason, ["s1"])
    _ = vote(join("dee", :volunteer), "fallen", :major, "z")
    at_z = graded.map(state)
    _ = record(admin(), "a", reason, ["s1"])
    _ = record(admin(), "z", reason, ["s1"])
    expect lift(join("wen", :validator), "condemned", "a").status() == 200

    for at, building in graded {
      expect history(building)
        == if building == "elsewhere" { [] } else { [at_z[at], at_first[at]] }
    }
  })
}

// ## Pictures that overlap other requests

const rivals: List<Step> = [
  :cast_from(:first, :bob, :h0, :undamaged),
  :cast_from(:p1, :bob, :h0, :undamaged),
  :give_from(:first, :h1, :major),
  :withdraw(:ann, :h0),
  :lift_from(:first, :h1),
  :lift_from(:p1, :h1),
  :add(in_square(:s1)),
  :move(:h2, in_square(:s1)),
  :move(:h0, in_square(:s3)),
  :record(:p1, of_two_squares),
  :record(:p1, model.Picture { reason: :aftershock, squares: [false, false, true, false] }),
  :record(:p2, model.Picture { reason: :clearer, squares: [true, true, true, false] }),
]

test "a picture and a request that overlaps it are saved or refused as if one came first" {
  set_time_limit(5m)
  steps: List<Step> = [:record(:p1, of_two_squares), each(rivals)]
  with_server(() => {
    team = Team()
    world = before_a_picture(team)

    // The building that's added last shows which picture is s1's latest.
    possible = both_orders(
      world,
      (after, at) => after.apply(steps[at]),
      after => {
        _ = after.apply(:add(in_square(:s1)))
        after.states()
      },
    )

    // One account's writes take turns anyway, so a second picture is the admin's.
    teams = [copy team, Team { ..copy team, cora: admin() }]
    replies = simulate(only: [], () => {
      tasks.map_index(2, at => send(teams[at], steps[at], world.plots))
    })

    register([line("z", in_square(:s1))])
    expect possible.has((replies, saved_states()))
  })
}

test "whatever fails, a picture is recorded once, for all of its squares or for none" {
  set_time_limit(5m)
  with_server(() => {
    team = Team()
    before = before_a_picture(team)
    var after = copy before
    expected = after.record(:p1, of_two_squares)

    reply = simulate(() => record(team.cora, "p1", :aftershock, ["s1", "s2"]))
    saved = saved_states()
    expect saved == after.states() or (saved == before.states() and reply.end is not :status(200))

    expect send(team, :record(:p1, of_two_squares), before.plots) == expected
    expect saved_states() == after.states()
  })
}

// ## One relief effort, from cloud to aftershock

fn Team.grade_under_cloud(self) {
  register(["a1 a v s1", "a2 a v s1", "a3 a v s1", "a4 a v s1", "b1 b v s2", "b2 b v s2"])
  @agree("a1", :undamaged)
  for building in ["a2", "b1"] { @agree(building, :destroyed) }
  for building in ["a3", "b2"] { @agree(building, :obscured) }
  _ = rule(@val, "a4", :obscured)
  expect range_of("a") == "1..3" and range_of("b") == "1..2"
  expect listed("/retakes") == ["s1 1.000000 2", "s2 0.500000 1"]
  expect listed() == ["s1 0.500000 1", "s2 0.500000 1"]
  expect column(admin().get("/buildings"), "picture") == "first first first first first first"
  for building in ["a1", "a2", "a3", "a4", "b1", "b2"] { expect history(building).is_empty() }
}

fn Team.clear_the_cloud(self) {
  ruling = admin().get("/buildings/a4").json_at("ruling")
  wait(1h)
  expect record(@cora, "p2", :clearer, ["s1"]).int_at("reopened") == 2
  expect ["a1", "a2", "a3", "a4"].map(state) == [
    "undamaged p2: undamaged undamaged",
    "destroyed p2: destroyed destroyed",
    "unseen p2:",
    "unseen p2:",
  ]
  expect range_of("a") == "1..3"
  expect listed("/retakes") == ["s2 0.500000 1"]
  expect listed() == ["s1 1.000000 2", "s2 0.500000 1"]
  expect admin().get("/buildings/a4").json_at("earlier")
    == `[{"picture":"first","verdict":"obscured",`
      + `"votes":{"obscured":0,"undamaged":0,"minor":0,"major":0,"destroyed":0},`
      + `"ruling":`
      + ruling
      + "}]"
}

fn Team.grade_afresh(self) {
  expect refusal(vote(@ann, "a3", :minor)) == "409 stale_picture"
  expect refusal(rule(@val, "a3", :minor, "first")) == "409 stale_picture"
  expect vote(@ann, "a3", :minor, "p2").text_at("verdict") == "unseen"
  expect vote(@bob, "a3", :minor, "p2").text_at("verdict") == "minor"
  expect range_of("a") == "1..2"
  expect record(@cora, "p2", :clearer, ["s1"]).int_at("reopened") == 2
  expect state("a3") == "minor p2: minor minor"
  expect refusal(record(@cora, "p2", :aftershock, ["s1"])) == "409 known_picture"
}

fn Team.meet_an_aftershock(self) {
  expect vote(@cy, "a2", :minor, "p2").text_at("verdict") == "destroyed"
  expect record(admin(), "p3", :aftershock, ["s1"]).int_at("reopened") == 3
  expect range_of("a") == "1..4"
  expect state("a2") == "destroyed p3: destroyed destroyed"
  expect @ann.get("/buildings/a2").text_at("my_vote") == "destroyed"
  expect @cy.get("/buildings/a2").json_at("my_vote") == "null"
  expect history("a3") == ["minor p2: minor minor", "obscured first: obscured obscured"]
  expect record(@cora, "p2", :clearer, ["s1"]).int_at("reopened") == 2
  expect state("a3") == "unseen p3:"
}

fn Team.be_refused(self) {
  expect record(@cora, "p4", :clearer, ["s2", "nowhere"]).status() == 404
  expect record(@cora, "p4", :clearer, ["s2", "s2"]).status() == 400
  expect record(@cora, "p4", :clearer, []).status() == 400
  expect refusal(record(@cora, "first", :clearer, ["s2"])) == "409 known_picture"
  for other in [@ann, @val] { expect record(other, "p4", :clearer, ["s2"]).status() == 403 }
  expect @ann.get("/retakes").status() == 403
  expect state("b2") == "obscured first: obscured obscured"
}

fn Team.lift_a_ruling_that_was_kept(self) {
  register(["c1 c v s3"])
  @agree("c1", :undamaged)
  _ = rule(@val, "c1", :destroyed)
  ruling = admin().get("/buildings/c1").json_at("ruling")
  expect record(@cora, "p4", :aftershock, ["s3"]).int_at("reopened") == 0
  expect state("c1") == "destroyed p4: ruled destroyed" and range_of("c") == "1..1"
  expect admin().get("/buildings/c1").json_at("ruling") == ruling

  expect lift(@val, "c1", "p4").text_at("verdict") == "unseen"
  expect range_of("c") == "0..1"
  expect history("c1") == ["destroyed first: undamaged undamaged ruled destroyed"]
  expect admin().get("/buildings/c1").json_at("earlier.0.ruling") == ruling
}

fn Team.add_and_move(self) {
  register(["a5 a v s1"])
  expect state("a5") == "unseen p3:" and history("a5").is_empty()
  scene.move(["b1 b v s1"])
  expect state("b1") == "destroyed p3: destroyed destroyed"
  expect refusal(vote(@cy, "b1", :minor, "first")) == "409 stale_picture"
}

fn Team.vote_during_an_aftershock(self) {
  register(["d1 d v s4"])
  _ = vote(@ann, "d1", :undamaged)
  (voted, recorded) = simulate(
    only: [],
    () => tasks.all(
      () => vote(@bob, "d1", :undamaged),
      () => record(@cora, "p5", :aftershock, ["s4"]),
    ),
  )

  expect recorded.int_at("reopened") == 1 and state("d1") == "unseen p5:"
  if voted.status() == 200 {
    expect history("d1") == ["undamaged first: undamaged undamaged"]
  } else {
    expect refusal(voted) == "409 stale_picture" and history("d1") == ["unseen first: undamaged"]
  }
}

test "squares are reopened after cloud and after an aftershock" {
  set_time_limit(5m)
  with_server(() => {
    team = Team()
    team.grade_under_cloud()
    team.clear_the_cloud()
    team.grade_afresh()
    team.meet_an_aftershock()
    team.be_refused()
    team.lift_a_ruling_that_was_kept()
    team.add_and_move()
    team.vote_during_an_aftershock()
  })
}

// ## A relief effort with mistakes in it

fn Team.move_into_a_shaken_square(self) {
  register(["a1 a v s9", "a2 a v s1", "a3 a v s9"])
  for building in ["a1", "a2"] { @agree(building, :undamaged) }
  _ = vote(@ann, "a3", :minor)
  _ = rule(@val, "a3", :destroyed)
  expect record(@cora, "p1", :aftershock, ["s1"]).status() == 200

  // The second time changes nothing.
  for _ in 0..2 {
    scene.move(["a1 a v s1", "a3 a v s1"])
    expect state("a1") == "unseen p1:" and history("a1") == ["undamaged first: undamaged undamaged"]
    expect state("a3") == "destroyed p1: ruled destroyed"
    expect history("a3") == ["destroyed first: minor ruled destroyed"]
    expect range_of_square("s1") == "1..3"
    expect column(@ann.get("/buildings?not_voted_by=ann"), "code") == "a1 a2 a3"
  }
}

fn Team.move_on_to_calmer_ground(self) {
  expect refusal(vote(@ann, "a1", :minor)) == "409 stale_picture"
  @agree("a1", :minor, "p1")
  expect range_of_square("s1") == "1..2"
  for line in ["a1 a w s1", "a1 a w s8"] {
    scene.move([line])
    expect state("a1") == "minor p1: minor minor" and history("a1").size == 1
  }
}

fn Team.move_between_pictured_squares(self) {
  register(["b1 b v s2", "b2 b v s3", "b3 b v s4"])
  expect record(@cora, "p2", :aftershock, ["s2", "s3"]).status() == 200
  @agree("b1", :major, "p2")
  @agree("b3", :major, "first")
  expect record(@cora, "p3", :clearer, ["s3", "s4"]).status() == 200
  expect state("b3") == "major p3: major major"

  scene.move(["b1 b v s3", "b3 b v s3"])
  expect state("b1") == "major p2: major major" and state("b3") == "unseen p3:"
  expect history("b3") == ["major p3: major major", "major first: major major"]
  expect range_of_square("s3") == "0..2"
}

fn Team.lift_too_late(self) {
  register(["c1 c v s5"])
  _ = rule(@val, "c1", :minor)
  expect record(@cora, "p4", :aftershock, ["s5"]).status() == 200
  expect rule(join("vic", :validator), "c1", :destroyed, "p4").status() == 200

  expect refusal(lift(@val, "c1")) == "409 stale_picture"
  expect refusal(lift(@val, "c1", "first")) == "409 stale_picture"
  expect lift(@val, "c1", "P4").status() == 400
  expect range_of("c") == "1..1"
  expect lift(@val, "c1", "p4").text_at("verdict") == "unseen"
  expect range_of("c") == "0..1"
}

fn Team.misspell_a_place(self) {
  unknown = [
    "district=d9&verdict=destroyed",
    "square=s99&not_voted_by=ann",
    "square=s9",
    "district=b&village=w",
  ]
  for query in unknown { expect @ann.get("/buildings?{query}").status() == 404 }
  expect column(@ann.get("/buildings?village=w"), "code") == "a1"
  for query in ["district=c&verdict=destroyed", "district=a&square=s3"] {
    expect @ann.get("/buildings?{query}").json_at("items") == "[]"
  }

  expect @ann.get("/buildings?square=s99&not_voted_by=bob").status() == 403
}

test "misplaced buildings, a late lift and a misspelled place hide no damage" {
  with_server(() => {
    team = Team()
    team.move_into_a_shaken_square()
    team.move_on_to_calmer_ground()
    team.move_between_pictured_squares()
    team.lift_too_late()
    team.misspell_a_place()
  })
}
