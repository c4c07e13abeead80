import keys
import tasks
import server/scenarios { TestClient, anonymous }
import ./scene { admin, column, join, record, register, rule, vote, with_server }

with scenarios, Keys, keys.KeyChecks = scene.fake_keys()

test "new buildings are unseen, and can be listed by place" {
  with_server(() => {
    register(["b3 dhading tipling s2", "b1 gorkha barpak s1", "b2 gorkha laprak s2"])
    ann = join("ann", :volunteer)
    expect column(ann.get("/buildings"), "verdict") == "unseen unseen unseen"
    expect ann.get("/buildings").json_at("items.0.longitude") == "84.75"
    expect column(ann.get("/buildings?district=gorkha"), "code") == "b1 b2"
    expect column(ann.get("/buildings?district=gorkha&village=laprak"), "code") == "b2"
    expect column(ann.get("/buildings?square=s2&verdict=unseen"), "code") == "b2 b3"
    expect column(ann.get("/buildings?verdict=undamaged"), "code") == ""

    next = ann.get("/buildings?limit=2").text_at("next")
    expect column(ann.get("/buildings?after={next}"), "code") == "b3"
  })
}

test "a list's other refusals come before a 404, and a page past a place's last building isn't one" {
  with_server(() => {
    expect column(admin().get("/buildings?district=&village=&square=&verdict=minor"), "code") == ""
    register(["a east v s", "b west v s", "c west v s"])
    for bad in ["verdict=gone", "square=S", "limit=0", "after=nonsense", "not_voted_by="] {
      expect admin().get("/buildings?district=nowhere&{bad}").status() == 400
    }

    expect admin().get("/buildings?district=nowhere&not_voted_by=ann").status() == 403
    expect anonymous().get("/buildings?district=nowhere").status() == 401

    next = admin().get("/buildings?district=west&limit=1").text_at("next")
    scene.move(["c east v s"])
    expect column(admin().get("/buildings?district=west&limit=1&after={next}"), "code") == ""
    scene.move(["b east v s"])
    expect admin().get("/buildings?district=west&limit=1&after={next}").status() == 404
  })
}

test "a place that's registered while it's listed is either unknown, or has its building" {
  with_server(() => {
    (_, listed) = simulate(only: [], () => {
      tasks.all(() => register(["b d v s"]), () => admin().get("/buildings?district=d"))
    })

    expect listed.status() == 404 or column(listed, "code") == "b"
  })
}

// ## The work list

// Returns the codes on a page of the work list of `name`, as that's sent to `client`.
fn work(client: TestClient, name: Str, more: Str = "") -> Text {
  column(client.get("/buildings?not_voted_by={name}{more}"), "code")
}

test "a work list follows its volunteer's votes, withdrawals and new pictures" {
  with_server(() => {
    (ann, bob) = (join("ann", :volunteer), join("bob", :volunteer))
    (val, cora) = (join("val", :validator), join("cora", :coordinator))
    all_five = "a1 a2 a3 a4 b1"

    // Nobody has voted.
    register(["a1 a v s1", "a2 a v s1", "a3 a v s1", "a4 a v s1", "b1 b v s2"])
    expect work(ann, "ann") == all_five
    expect ann.get("/buildings?not_voted_by=ann").body == ann.get("/buildings").body

    // Any answer is a vote, though one leaves a building unseen.
    expect vote(ann, "a1", :minor).status() == 200
    expect vote(ann, "a2", :obscured).status() == 200
    expect work(ann, "ann") == "a3 a4 b1"
    expect work(ann, "ann", "&verdict=unseen") == "a3 a4 b1"
    expect column(ann.get("/buildings?verdict=unseen"), "code") == all_five
    expect work(bob, "bob") == all_five

    // A vote under a ruling counts, and the ruling itself doesn't.
    expect vote(bob, "a1", :minor).status() == 200
    expect rule(val, "a3", :destroyed).status() == 200
    expect vote(bob, "a3", :major).status() == 200
    expect work(bob, "bob") == "a2 a4 b1"
    expect work(bob, "bob", "&square=s1") == "a2 a4"
    expect work(ann, "ann") == "a3 a4 b1"
    expect work(ann, "ann", "&verdict=unseen") == "a4 b1"
    expect work(val, "val") == all_five

    // A vote is changed, withdrawn and cast again.
    expect vote(ann, "a2", :major).status() == 200
    expect work(ann, "ann") == "a3 a4 b1"
    expect ann.delete("/buildings/a2/vote").status() == 200
    expect work(ann, "ann") == "a2 a3 a4 b1"
    expect vote(ann, "a2", :destroyed).status() == 200
    expect work(ann, "ann") == "a3 a4 b1"

    // Pictures bring back the buildings whose votes they set aside.
    expect record(cora, "p2", :clearer, ["s1"]).int_at("reopened") == 2
    expect work(ann, "ann") == "a2 a3 a4 b1"
    expect work(bob, "bob") == "a2 a4 b1"
    expect record(cora, "p3", :aftershock, ["s1"]).status() == 200
    expect work(ann, "ann") == all_five and work(bob, "bob") == all_five
    expect ann.get("/buildings/a3").text_at("building.verdict") == "destroyed"

    // Votes on one page don't shift the next.
    register(List.filled_by(7, at => "c{at + 1} c v s3").map(line => line[..]))
    for building in ["c1", "c2", "c4"] { expect vote(ann, building, :minor).status() == 200 }
    first = ann.get("/buildings?not_voted_by=ann&district=c&limit=2")
    expect column(first, "code") == "c3 c5"
    for building in ["c3", "c5"] { expect vote(ann, building, :minor).status() == 200 }
    expect work(ann, "ann", "&district=c&limit=2&after={first.text_at("next")}") == "c6 c7"

    expect ann.get("/buildings?not_voted_by=Ann").status() == 400
    expect anonymous().get("/buildings?not_voted_by=ann").status() == 401
  })
}

test "a malformed name is refused, even an empty one, which other filters ignore" {
  with_server(() => {
    register(["b1 d v s"])
    ann = join("ann", :volunteer)
    for name in ["", "=", "=ann%20", "=ann,bob", "=(admin)", "=%00", "={"a".repeat(65)}"] {
      for client in [ann, admin()] {
        expect client.get("/buildings?not_voted_by{name}").status() == 400
      }
    }

    expect ann.get("/buildings?not_voted_by=bob&not_voted_by=ann").status() == 400
    expect work(ann, "ann", "&district=&village=&square=&verdict=&after=") == "b1"
  })
}

test "any name but the caller's own gets one refusal, whether it has votes, has none or is a typo" {
  with_server(() => {
    register(["b1 d v s"])
    expect vote(join("ann", :volunteer), "b1", :minor).status() == 200
    _ = join("bob", :volunteer)
    for client in [admin()] + access.Role.all.map(role => join(role.name, role)) {
      typo = client.get("/buildings?not_voted_by=anm")
      expect scene.refusal(typo) == "403 not_your_account"
      for name in ["ann", "bob", "admin"] {
        refused = client.get("/buildings?not_voted_by={name}")
        expect refused.status() == 403 and refused.body == typo.body
      }
    }
  })
}

test "an account keeps its work list under a new token, in any role" {
  with_server(() => {
    register(["b1 d v s", "b2 d v s"])
    expect vote(join("ann", :volunteer), "b1", :minor).status() == 200
    for role in access.Role.all { expect work(join("ann", role), "ann") == "b2" }
  })
}
