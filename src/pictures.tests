import keys
import tasks
import server/scenarios { anonymous, wait }
import ./driver { before_a_picture, line, of_two_squares, saved_states, send }
import ./model { Step, in_square }
import ./scene {
  Team, admin, both_orders, column, history, join, lift, listed, range_of, record, refusal,
  register, rule, state, vote, with_server,
}

with scenarios, Keys, keys.KeyChecks = scene.fake_keys()

const graded: [Str] = ["lone", "split", "cloud", "standing", "fallen", "condemned", "elsewhere"]

// Gives square s1 a building of each kind, most with evidence against their verdict.
fn survey() {
  for building in graded {
    register(["{building} d v {if building == "elsewhere" { "s2" } else { "s1" }}"])
  }

  (ann, bob, cy) = (join("ann", :volunteer), join("bob", :volunteer), join("cy", :volunteer))
  for building in graded { _ = vote(ann, building, :destroyed) }
  for building in ["cloud", "standing", "fallen"] { _ = vote(bob, building, :destroyed) }
  for building in ["split", "fallen", "condemned"] { _ = vote(cy, building, :minor) }
  val = join("val", :validator)
  _ = rule(val, "cloud", :obscured)
  _ = rule(val, "standing", :major)
  _ = rule(val, "condemned", :destroyed)
}

test "a clearer picture reopens what's uncertain, and every other building keeps all that it has" {
  with_server(() => {
    survey()
    expect record(admin(), "p", :clearer, ["s1"]).body == `{"reopened":3}`
    expect graded.map(state) == [
      "unseen p:",
      "unseen p:",
      "unseen p:",
      "major p: destroyed destroyed ruled major",
      "destroyed p: minor destroyed destroyed",
      "destroyed p: minor destroyed ruled destroyed",
      "unseen first: destroyed",
    ]
  })
}

test "an aftershock leaves only the word that a destroyed building is destroyed" {
  with_server(() => {
    survey()
    expect record(admin(), "p", :aftershock, ["s1"]).body == `{"reopened":4}`
    expect graded.map(state) == [
      "unseen p:",
      "unseen p:",
      "unseen p:",
      "unseen p:",
      "destroyed p: destroyed destroyed",
      "destroyed p: destroyed ruled destroyed",
      "unseen first: destroyed",
    ]
  })
}

test "a picture that's sent again gets its first reply, and no other may have its code" {
  with_server(() => {
    register(["b1 d v s1", "b2 d v s2", "b3 d v s3"])
    expect record(admin(), "p", :clearer, ["s2", "s1"]).int_at("reopened") == 2
    _ = rule(join("val", :validator), "b1", :obscured, "p")
    scene.move(["b2 d v s3"])
    for squares in [["s1", "s2"], ["s2", "s1"]] {
      expect record(join("cora", :coordinator), "p", :clearer, squares).int_at("reopened") == 2
    }

    expect refusal(record(admin(), "p", :aftershock, ["s1", "s2"])) == "409 known_picture"
    for squares in ["s1", "s1 s2 s3", "s1 s3", "nowhere"] {
      expect refusal(record(admin(), "p", :clearer, squares.words().list())) == "409 known_picture"
    }

    expect ["b1", "b2", "b3"].map(state)
      == ["obscured p: ruled obscured", "unseen p:", "unseen first:"]
  })
}

test "a picture that's refused reaches none of its squares, and leaves its code free" {
  is_from_admin = each(true, false)
  with_server(() => {
    team = Team()
    sender = if is_from_admin { admin() } else { team.cora }
    register(["b1 d v s1", "b2 d v s1", "b3 d v s2"])
    team.agree("b1", :obscured)
    expect record(sender, "p", :clearer, ["s1", "nowhere"]).status() == 404
    for squares in ["s1 s2 s1", "s1 s1", "", "S1"] {
      expect record(sender, "p", :clearer, squares.words().list()).status() == 400
    }

    expect record(sender, "May 12", :clearer, ["s1"]).status() == 400
    expect sender.post("/pictures", `{"code":"p","reason":"rain","squares":["s1"]}`).status() == 400
    expect refusal(record(sender, "first", :clearer, ["s1"])) == "409 known_picture"
    others = [anonymous(), team.ann, team.val]
    expect others.map(other => record(other, "p", :clearer, ["s1"]).status()) == [401, 403, 403]
    expect column(admin().get("/buildings"), "picture") == "first first first"
    expect state("b1") == "obscured first: obscured obscured"

    expect record(sender, "p", :aftershock, ["s2"]).int_at("reopened") == 1
    expect column(admin().get("/buildings"), "picture") == "first first p"
  })
}

test "a picture may have 1,000 squares with the longest codes, and no more" {
  with_server(() => {
    codes = List.filled_by(1001, at => at.zero_pad(64))
    lines = codes.map(code => "{code} d v {code}")
    register(lines.map(line => line[..]))
    squares = codes.map(code => code[..])
    expect record(admin(), "p", :clearer, squares).status() == 400
    expect record(admin(), "p", :clearer, squares[..1000]).int_at("reopened") == 1000
  })
}

test "a new building takes its square's latest picture, and a known one keeps its own" {
  may_move = each(false, true)
  with_server(() => {
    register(["a d v s1", "b d v s2"])
    _ = record(admin(), "z", :aftershock, ["s1", "s2"])
    _ = record(admin(), "y", :clearer, ["s1"])
    _ = record(admin(), "z", :aftershock, ["s1", "s2"])

    // This empties s2 for a while.
    scene.move(["b d v s1"])
    sent = scene.batch(["b d v s1", "c d v s1", "d d v s2", "e d v s3"])
    expect admin().post("/buildings", scene.with_move(sent, may_move)).status() == 200
    expect column(admin().get("/buildings"), "picture") == "y z y z first"
  })
}

test "every building that a picture reaches keeps a record of how it stood, newest first" {
  reason = each(Reason.all)
  with_server(() => {
    survey()
    at_first = graded.map(state)
    _ = record(admin(), "z", reason, ["s1"])
    _ = vote(join("dee", :volunteer), "fallen", :major, "z")
    at_z = graded.map(state)
    _ = record(admin(), "a", reason, ["s1"])
    _ = record(admin(), "z", reason, ["s1"])
    expect lift(join("wen", :validator), "condemned", "a").status() == 200

    for at, building in graded {
      expect history(building)
        == if building == "elsewhere" { [] } else { [at_z[at], at_first[at]] }
    }
  })
}

// ## From cloud to aftershock

// Leaves a3, a4 and b2 obscured. Only a4 is by a ruling.
fn graded_under_cloud() -> Team {
  team = Team()
  register(["a1 a v s1", "a2 a v s1", "a3 a v s1", "a4 a v s1", "b1 b v s2", "b2 b v s2"])
  team.agree("a1", :undamaged)
  for building in ["a2", "b1"] { team.agree(building, :destroyed) }
  for building in ["a3", "b2"] { team.agree(building, :obscured) }
  _ = rule(team.val, "a4", :obscured)
  team
}

test "a clearer picture takes its square out of the retakes, and puts it ahead in the queue" {
  with_server(() => {
    team = graded_under_cloud()
    expect range_of("a") == "1..3" and range_of("b") == "1..2"
    expect listed("/retakes") == ["s1 1.000000 2", "s2 0.500000 1"]
    expect listed() == ["s1 0.500000 1", "s2 0.500000 1"]
    expect column(admin().get("/buildings"), "picture") == "first first first first first first"
    for building in ["a1", "a2", "a3", "a4", "b1", "b2"] { expect history(building).is_empty() }

    ruling = admin().get("/buildings/a4").json_at("ruling")
    wait(1h)
    expect record(team.cora, "p2", :clearer, ["s1"]).int_at("reopened") == 2
    expect ["a1", "a2", "a3", "a4"].map(state) == [
      "undamaged p2: undamaged undamaged",
      "destroyed p2: destroyed destroyed",
      "unseen p2:",
      "unseen p2:",
    ]
    expect range_of("a") == "1..3"
    expect listed("/retakes") == ["s2 0.500000 1"]
    expect listed() == ["s1 1.000000 2", "s2 0.500000 1"]
    expect admin().get("/buildings/a4").json_at("earlier")
      == `[{"picture":"first","verdict":"obscured",`
        + `"votes":{"obscured":0,"undamaged":0,"minor":0,"major":0,"destroyed":0},`
        + `"ruling":`
        + ruling
        + "}]"
  })
}

test "a reopened building is graded afresh, and the same picture doesn't reopen it again" {
  with_server(() => {
    team = graded_under_cloud()
    expect record(team.cora, "p2", :clearer, ["s1"]).int_at("reopened") == 2
    expect refusal(vote(team.ann, "a3", :minor)) == "409 stale_picture"
    expect refusal(rule(team.val, "a3", :minor, "first")) == "409 stale_picture"
    expect vote(team.ann, "a3", :minor, "p2").text_at("verdict") == "unseen"
    expect vote(team.bob, "a3", :minor, "p2").text_at("verdict") == "minor"
    expect range_of("a") == "1..2"
    expect record(team.cora, "p2", :clearer, ["s1"]).int_at("reopened") == 2
    expect state("a3") == "minor p2: minor minor"
    expect refusal(record(team.cora, "p2", :aftershock, ["s1"])) == "409 known_picture"
  })
}

test "an aftershock reopens what was graded from a clearer picture, which can't then come back" {
  with_server(() => {
    team = graded_under_cloud()
    expect record(team.cora, "p2", :clearer, ["s1"]).int_at("reopened") == 2
    team.agree("a3", :minor, "p2")
    expect vote(team.cy, "a2", :minor, "p2").text_at("verdict") == "destroyed"
    expect record(admin(), "p3", :aftershock, ["s1"]).int_at("reopened") == 3
    expect range_of("a") == "1..4"
    expect state("a2") == "destroyed p3: destroyed destroyed"
    expect team.ann.get("/buildings/a2").text_at("my_vote") == "destroyed"
    expect team.cy.get("/buildings/a2").json_at("my_vote") == "null"
    expect history("a3") == ["minor p2: minor minor", "obscured first: obscured obscured"]
    expect record(team.cora, "p2", :clearer, ["s1"]).int_at("reopened") == 2
    expect state("a3") == "unseen p3:"

    register(["a5 a v s1"])
    expect state("a5") == "unseen p3:" and history("a5").is_empty()
  })
}

// ## Pictures that overlap other requests

const rivals: List<Step> = [
  :cast_from(:first, :bob, :h0, :undamaged),
  :cast_from(:p1, :bob, :h0, :undamaged),
  :give_from(:first, :h1, :major),
  :withdraw(:ann, :h0),
  :lift_from(:first, :h1),
  :lift_from(:p1, :h1),
  :add(in_square(:s1)),
  :move(:h2, in_square(:s1)),
  :move(:h0, in_square(:s3)),
  :record(:p1, of_two_squares),
  :record(:p1, model.Picture { reason: :aftershock, squares: [false, false, true, false] }),
  :record(:p2, model.Picture { reason: :clearer, squares: [true, true, true, false] }),
]

test "a picture and a request that overlaps it are saved or refused as if one came first" {
  set_time_limit(5m)
  steps: List<Step> = [:record(:p1, of_two_squares), each(rivals)]
  with_server(() => {
    team = Team()
    world = before_a_picture(team)

    // The building that's added last shows which picture is s1's latest.
    possible = both_orders(
      world,
      (after, at) => after.apply(steps[at]),
      after => {
        _ = after.apply(:add(in_square(:s1)))
        after.states()
      },
    )

    // One account's writes take turns anyway, so a second picture is the admin's.
    teams = [copy team, Team { ..copy team, cora: admin() }]
    replies = simulate(only: [], () => {
      tasks.map_index(2, at => send(teams[at], steps[at], world.plots))
    })

    register([line("z", in_square(:s1))])
    expect possible.has((replies, saved_states()))
  })
}

test "a vote that overlaps an aftershock is set aside or refused" {
  set_time_limit(5m)
  with_server(() => {
    team = Team()
    register(["d1 d v s4"])
    _ = vote(team.ann, "d1", :undamaged)
    (voted, recorded) = simulate(
      only: [],
      () => tasks.all(
        () => vote(team.bob, "d1", :undamaged),
        () => record(team.cora, "p5", :aftershock, ["s4"]),
      ),
    )

    expect recorded.int_at("reopened") == 1 and state("d1") == "unseen p5:"
    if voted.status() == 200 {
      expect history("d1") == ["undamaged first: undamaged undamaged"]
    } else {
      expect refusal(voted) == "409 stale_picture" and history("d1") == ["unseen first: undamaged"]
    }
  })
}

test "whatever fails, a picture is recorded once, for all of its squares or for none" {
  set_time_limit(5m)
  with_server(() => {
    team = Team()
    before = before_a_picture(team)
    var after = copy before
    expected = after.record(:p1, of_two_squares)

    reply = simulate(() => record(team.cora, "p1", :aftershock, ["s1", "s2"]))
    saved = saved_states()
    expect saved == after.states() or (saved == before.states() and reply.end is not :status(200))

    expect send(team, :record(:p1, of_two_squares), before.plots) == expected
    expect saved_states() == after.states()
  })
}
