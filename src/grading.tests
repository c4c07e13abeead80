import keys
import tasks
import server/scenarios { anonymous, wait }
import ./scene {
  Team, admin, history, join, lift, range_of, record, refusal, register, rule, set_role, state,
  vote, with_server,
}

with scenarios, Keys, keys.KeyChecks = scene.fake_keys()

fn with_building(run: fn()) {
  with_server(() => {
    register(["b1 gorkha barpak s1"])
    run()
  })
}

fn saved_verdict() -> Text { admin().get("/buildings/b1").text_at("building.verdict") }

test "the verdict follows the votes as they're cast and withdrawn" {
  with_building(() => {
    (ann, bo, cy) = (join("ann", :volunteer), join("bo", :volunteer), join("cy", :volunteer))
    expect vote(ann, "b1", :destroyed).text_at("verdict") == "unseen"
    expect vote(bo, "b1", :obscured).text_at("verdict") == "disputed"
    expect vote(cy, "b1", :obscured).text_at("verdict") == "obscured"
    expect saved_verdict() == "obscured"

    expect cy.delete("/buildings/b1/vote").text_at("verdict") == "disputed"
    expect cy.delete("/buildings/b1/vote").text_at("verdict") == "disputed"
    expect bo.delete("/buildings/b1/vote").text_at("verdict") == "unseen"
    expect ann.delete("/buildings/b1/vote").text_at("verdict") == "unseen"
    expect saved_verdict() == "unseen"
  })
}

// Returns b1's verdict, and the range of its district.
fn standing() -> Text {
  "{saved_verdict()} {scene.range(admin().get("/districts/gorkha"), "district.")}"
}

test "a lone vote is kept and shown, but it takes two votes or a ruling to settle a building" {
  with_building(() => {
    (ann, bob, cy) = (join("ann", :volunteer), join("bob", :volunteer), join("cy", :volunteer))
    _ = vote(ann, "b1", :destroyed)
    expect standing() == "unseen 0..1"
    shown = ann.get("/buildings/b1")
    expect shown.int_at("votes.destroyed") == 1 and shown.text_at("my_vote") == "destroyed"

    _ = vote(bob, "b1", :destroyed)
    expect standing() == "destroyed 1..1"
    _ = vote(cy, "b1", :minor)
    expect standing() == "destroyed 1..1"
    _ = bob.delete("/buildings/b1/vote")
    expect standing() == "disputed 0..1"
    _ = cy.delete("/buildings/b1/vote")
    expect standing() == "unseen 0..1"

    val = join("val", :validator)
    _ = rule(val, "b1", :major)
    expect standing() == "major 0..0"
    _ = val.delete("/buildings/b1/ruling")
    expect standing() == "unseen 0..1"
  })
}

test "a volunteer's second vote replaces their first, and nobody else's" {
  with_building(() => {
    (ann, bo) = (join("ann", :volunteer), join("bo", :volunteer))
    _ = vote(bo, "b1", :minor)
    for answer in [Answer.major, :destroyed, :destroyed] {
      expect vote(ann, "b1", answer).text_at("verdict") == "disputed"
    }

    shown = ann.get("/buildings/b1")
    expect shown.json_at("votes")
      == `{"obscured":0,"undamaged":0,"minor":1,"major":0,"destroyed":1}`
    expect shown.text_at("my_vote") == "destroyed"
    expect bo.get("/buildings/b1").text_at("my_vote") == "minor"
    expect admin().get("/buildings/b1").json_at("my_vote") == "null"
  })
}

test "only a volunteer votes, with a known answer on a known building" {
  with_building(() => {
    ann = join("ann", :volunteer)
    expect vote(anonymous(), "b1", :minor).status() == 401
    for other in [join("val", :validator), join("cora", :coordinator), admin()] {
      expect vote(other, "b1", :minor).status() == 403
    }

    expect vote(ann, "b2", :minor).status() == 404 and ann.get("/buildings/b2").status() == 404
    expect ann.put("/buildings/b1/vote", `{"answer":"disputed"}`).status() == 400
    expect saved_verdict() == "unseen"
    expect ann.get("/buildings/b1").json_at("votes")
      == `{"obscured":0,"undamaged":0,"minor":0,"major":0,"destroyed":0}`
  })
}

test "a vote or a ruling is only saved if it names the building's picture" {
  with_building(() => {
    (ann, val) = (join("ann", :volunteer), join("val", :validator))
    before = ann.get("/buildings/b1")
    expect before.text_at("building.picture") == "first"
    expect refusal(vote(ann, "b1", :minor, "may12")) == "409 stale_picture"
    expect refusal(rule(val, "b1", :minor, "may12")) == "409 stale_picture"
    expect vote(ann, "b1", :minor, "May 12").status() == 400
    expect ann.put("/buildings/b1/vote", `{"answer":"minor","picture":null}`).status() == 400
    expect vote(ann, "b2", :minor, "may12").status() == 404
    expect ann.get("/buildings/b1").body == before.body

    expect vote(ann, "b1", :minor, "first").text_at("verdict") == "unseen"
    expect rule(val, "b1", :major, "first").text_at("verdict") == "major"
  })
}

test "a vote outlasts a change of role and a move, and can still be withdrawn" {
  with_building(() => {
    ann = join("ann", :volunteer)
    for voter in [ann, join("bo", :volunteer)] { _ = vote(voter, "b1", :major) }
    set_role("ann", :validator)
    scene.move(["b1 gorkha laprak s2"])
    expect saved_verdict() == "major"
    expect ann.delete("/buildings/b1/vote").text_at("verdict") == "unseen"
  })
}

test "votes that are cast at once all count, and each volunteer's only once" {
  with_building(() => {
    (ann, bo) = (join("ann", :volunteer), join("bo", :volunteer))
    sent = [
      (ann, Answer.destroyed),
      (ann, Answer.destroyed),
      (bo, Answer.minor),
      (ann, Answer.destroyed),
    ]
    statuses = tasks.map_index(4, at => vote(sent[at].0, "b1", sent[at].1).status())
    expect statuses == [200, 200, 200, 200]
    expect saved_verdict() == "disputed"
    expect ann.get("/buildings/b1").int_at("votes.destroyed") == 1
  })
}

test "a vote that's sent again after a lost reply counts once" {
  with_building(() => {
    ann = join("ann", :volunteer)
    _ = simulate(only: [:lost_reply], () => vote(ann, "b1", :destroyed))
    expect vote(ann, "b1", :destroyed).text_at("verdict") == "unseen"
    expect ann.get("/buildings/b1").int_at("votes.destroyed") == 1
    expect vote(join("bo", :volunteer), "b1", :destroyed).text_at("verdict") == "destroyed"
  })
}

test "whatever fails, a vote is saved with its verdict or not at all" {
  set_time_limit(5m)
  with_server(() => {
    register(["b1 d v s"])
    voters = [join("ann", :volunteer), join("bob", :volunteer)]
    answers = [Answer.destroyed, Answer.minor]

    // Each answer has a vote already, so that either new one would decide the verdict.
    for answer in answers { _ = vote(join(answer.name, :volunteer), "b1", answer) }
    replies = simulate(() => tasks.map_index(2, at => vote(voters[at], "b1", answers[at])))

    shown = admin().get("/buildings/b1")
    saved = answers.map(answer => shown.int_at("votes.{answer.name}") - 1)
    for at in 0..2 {
      if replies[at].end is :status(200) { expect saved[at] == 1 }
    }

    expect shown.text_at("building.verdict") == match saved {
      [0, 0] => "disputed"
      [1, 0] => "destroyed"
      [0, 1] => "minor"
      [1, 1] => "disputed"
      else => panic("a vote was counted twice")
    }
  })
}

test "a ruling overrides earlier and later votes, until it's lifted" {
  with_building(() => {
    (ann, bo, val) = (join("ann", :volunteer), join("bo", :volunteer), join("val", :validator))
    _ = vote(ann, "b1", :undamaged)
    expect rule(val, "b1", :destroyed).text_at("verdict") == "destroyed"
    expect vote(bo, "b1", :minor).text_at("verdict") == "destroyed"
    expect saved_verdict() == "destroyed"

    expect val.delete("/buildings/b1/ruling").text_at("verdict") == "disputed"
    expect ann.get("/buildings/b1").json_at("ruling") == "null"
  })
}

test "the latest ruling stands, and says who gave it" {
  with_building(() => {
    (val, wen) = (join("val", :validator), join("wen", :validator))
    _ = rule(val, "b1", :undamaged)
    expect rule(wen, "b1", :obscured).text_at("verdict") == "obscured"
    expect val.get("/buildings/b1").text_at("ruling.validator") == "wen"

    // Any validator may lift it, and the one that it replaced doesn't come back.
    expect val.delete("/buildings/b1/ruling").text_at("verdict") == "unseen"
  })
}

test "a ruling that replaces another has its own time, even if it says the same" {
  with_building(() => {
    val = join("val", :validator)
    for answer in [Answer.minor, :major, :major] {
      wait(1h)
      sent_at = Clock.now()
      _ = rule(val, "b1", answer)
      replied_at = Clock.now()
      wait(1h)
      ruled_at = json.decode<Moment>(val.get("/buildings/b1").json_at("ruling.ruled_at"))
      expect sent_at <= ruled_at <= replied_at
    }
  })
}

test "only a validator gives or lifts a ruling" {
  with_building(() => {
    val = join("val", :validator)
    expect rule(val, "b2", :major).status() == 404
    _ = rule(val, "b1", :major)
    set_role("val", :volunteer)
    for other in [val, join("cora", :coordinator), admin()] {
      expect rule(other, "b1", :minor).status() == 403
      expect other.delete("/buildings/b1/ruling").status() == 403
    }

    expect saved_verdict() == "major"
  })
}

test "a ruling wins over votes that are cast at the same time" {
  with_building(() => {
    (ann, val) = (join("ann", :volunteer), join("val", :validator))
    statuses = tasks.map_index(3, at => {
      if at == 1 { rule(val, "b1", :destroyed).status() } else { vote(ann, "b1", :minor).status() }
    })

    expect statuses == [200, 200, 200]
    expect saved_verdict() == "destroyed"
  })
}

test "a ruling that's still arriving when its validator is made a coordinator isn't saved" {
  with_building(() => {
    val = join("val", :validator)
    (status, _) = tasks.all(
      () => rule(val.with_slow_body(20s), "b1", :undamaged).status(),
      () => {
        wait(1s)
        set_role("val", :coordinator)
      },
    )

    expect saved_verdict() == "unseen" and status == 403
  })
}

// ## Lifting and withdrawing after a picture

test "a lift has to name the building's picture, whether or not there's a ruling" {
  has_ruling = each(false, true)
  with_building(() => {
    val = join("val", :validator)
    _ = record(admin(), "p", :clearer, ["s1"])
    if has_ruling { _ = rule(val, "b1", :major, "p") }
    before = val.get("/buildings/b1").body
    for picture in [none, some("first"), some("never")] {
      expect refusal(lift(val, "b1", picture)) == "409 stale_picture"
    }

    for query in ["picture", "picture=", "picture=P", "picture=p%20", "picture=first&picture=p"] {
      expect val.delete("/buildings/b1/ruling?{query}").status() == 400
    }

    expect lift(val, "b2", "p").status() == 404 and lift(admin(), "b1", "P").status() == 403
    expect val.get("/buildings/b1").body == before
    expect lift(join("wen", :validator), "b1", "p").text_at("verdict") == "unseen"
  })
}

test "a lift from an earlier picture leaves a newer ruling alone" {
  with_server(() => {
    team = Team()
    register(["c1 c v s5"])
    _ = rule(team.val, "c1", :minor)
    expect record(team.cora, "p", :aftershock, ["s5"]).status() == 200
    expect rule(join("vic", :validator), "c1", :destroyed, "p").status() == 200

    expect refusal(lift(team.val, "c1")) == "409 stale_picture"
    expect refusal(lift(team.val, "c1", "first")) == "409 stale_picture"
    expect lift(team.val, "c1", "P").status() == 400
    expect range_of("c") == "1..1"
    expect lift(team.val, "c1", "p").text_at("verdict") == "unseen"
    expect range_of("c") == "0..1"
  })
}

test "lifting a ruling that an aftershock kept doesn't bring back the votes that it set aside" {
  with_server(() => {
    team = Team()
    register(["c1 c v s3"])
    team.agree("c1", :undamaged)
    _ = rule(team.val, "c1", :destroyed)
    ruling = admin().get("/buildings/c1").json_at("ruling")
    expect record(team.cora, "p", :aftershock, ["s3"]).int_at("reopened") == 0
    expect state("c1") == "destroyed p: ruled destroyed" and range_of("c") == "1..1"
    expect admin().get("/buildings/c1").json_at("ruling") == ruling

    expect lift(team.val, "c1", "p").text_at("verdict") == "unseen"
    expect range_of("c") == "0..1"
    expect history("c1") == ["destroyed first: undamaged undamaged ruled destroyed"]
    expect admin().get("/buildings/c1").json_at("earlier.0.ruling") == ruling
  })
}

test "votes that pictures have kept count again after a lift, and a withdrawal is never stale" {
  with_server(() => {
    team = Team()
    register(["b1 b v s4"])
    team.agree("b1", :destroyed)
    _ = rule(team.val, "b1", :minor)
    expect record(team.cora, "p3", :clearer, ["s4"]).int_at("reopened") == 0
    expect range_of("b") == "0..0"
    expect lift(team.val, "b1", "p3").text_at("verdict") == "destroyed"
    expect range_of("b") == "1..1"

    expect record(team.cora, "p4", :aftershock, ["s4"]).int_at("reopened") == 0
    withdrawn = team.ann.delete("/buildings/b1/vote?picture=first")
    expect withdrawn.status() == 200 and withdrawn.text_at("verdict") == "unseen"
    expect range_of("b") == "0..1"
    expect history("b1")
      == ["destroyed p3: destroyed destroyed", "minor first: destroyed destroyed ruled minor"]
  })
}
