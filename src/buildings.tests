import keys
import tasks
import server/scenarios { TestClient, anonymous }
import ./driver { before_a_picture, line, of_two_squares, send, world_of }
import ./expected { read_work, work_of }
import ./model { District, House, Plot, Spot, Square, Step, Village, in_square }
import ./scene { Team, admin, column, join, record, register, rule, vote, with_server }

with scenarios, Keys, keys.KeyChecks = scene.fake_keys()

test "new buildings are unseen, and can be listed by place" {
  with_server(() => {
    register(["b3 dhading tipling s2", "b1 gorkha barpak s1", "b2 gorkha laprak s2"])
    ann = join("ann", :volunteer)
    expect column(ann.get("/buildings"), "verdict") == "unseen unseen unseen"
    expect ann.get("/buildings").json_at("items.0.longitude") == "84.75"
    expect column(ann.get("/buildings?district=gorkha"), "code") == "b1 b2"
    expect column(ann.get("/buildings?district=gorkha&village=laprak"), "code") == "b2"
    expect column(ann.get("/buildings?square=s2&verdict=unseen"), "code") == "b2 b3"
    expect column(ann.get("/buildings?verdict=undamaged"), "code") == ""

    next = ann.get("/buildings?limit=2").text_at("next")
    expect column(ann.get("/buildings?after={next}"), "code") == "b3"
  })
}

// ## Places that may not exist

test "a misspelled or emptied place gets 404, and one that exists gets a list, even an empty one" {
  with_server(() => {
    (ann, _) = (join("ann", :volunteer), join("bob", :volunteer))
    register(["a1 a v s9", "b1 b v s3", "c1 c v s5"])
    scene.move(["a1 a w s8"])
    unknown = [
      "district=d9&verdict=destroyed",
      "square=s99&not_voted_by=ann",
      "square=s9",
      "district=b&village=w",
    ]
    for query in unknown { expect ann.get("/buildings?{query}").status() == 404 }
    expect column(ann.get("/buildings?village=w"), "code") == "a1"
    for query in ["district=c&verdict=destroyed", "district=a&square=s3"] {
      expect ann.get("/buildings?{query}").json_at("items") == "[]"
    }

    expect ann.get("/buildings?square=s99&not_voted_by=bob").status() == 403
  })
}

test "a list's other refusals come before a 404, and a page past a place's last building isn't one" {
  with_server(() => {
    expect column(admin().get("/buildings?district=&village=&square=&verdict=minor"), "code") == ""
    register(["a east v s", "b west v s", "c west v s"])
    for bad in ["verdict=gone", "square=S", "limit=0", "after=nonsense", "not_voted_by="] {
      expect admin().get("/buildings?district=nowhere&{bad}").status() == 400
    }

    expect admin().get("/buildings?district=nowhere&not_voted_by=ann").status() == 403
    expect anonymous().get("/buildings?district=nowhere").status() == 401

    next = admin().get("/buildings?district=west&limit=1").text_at("next")
    scene.move(["c east v s"])
    expect column(admin().get("/buildings?district=west&limit=1&after={next}"), "code") == ""
    scene.move(["b east v s"])
    expect admin().get("/buildings?district=west&limit=1&after={next}").status() == 404
  })
}

test "a place that's registered while it's listed is either unknown, or has its building" {
  with_server(() => {
    (_, listed) = simulate(only: [], () => {
      tasks.all(() => register(["b d v s"]), () => admin().get("/buildings?district=d"))
    })

    expect listed.status() == 404 or column(listed, "code") == "b"
  })
}

type FewSpots = List<Spot> where it.size <= 4

fn Plot.passes(self, filters: [Text]) -> Bool {
  filters.all(filter => filter.is_empty() or @filters().has(filter))
}

// No filter, and then one for each of the names.
fn choices(field: Str, names: [Str]) -> List<Text> {
  [Text("")] + names.map(name => "&{field}={name}")
}

// The harm: a place that doesn't exist is listed as if it had no damage, or no work left.
test "a list gets 404 exactly when it names a place that has no building" (spots: FewSpots) {
  set_time_limit(5m)
  with_server(() => {
    plots = world_of(spots).plots
    ann = join("ann", :volunteer)
    for district in choices("district", District.all.map(place => place.name)) {
      for village in choices("village", Village.all.map(place => place.name)) {
        for square in choices("square", Square.all.map(place => place.name)) {
          path = "/buildings?limit=9{district}{village}{square}"
          replies = [ann.get("{path}&not_voted_by=ann"), ann.get("{path}&verdict=destroyed")]
          named: List<List<Text>> = [[district, village], [square]]
          if named.all(place => place.join("") == "" or plots.any(plot => plot.passes(place))) {
            work = work_of(plots, :ann, plot => plot.passes([district, village, square]))
            expect replies.map(reply => column(reply, "code")) == [work.join(" "), ""]
          } else {
            expect replies.map(reply => reply.status()) == [404, 404]
          }
        }
      }
    }
  })
}

// ## The work list

// Returns the codes on a page of the work list of `name`, as that's sent to `client`.
fn work(client: TestClient, name: Str, more: Str = "") -> Text {
  column(client.get("/buildings?not_voted_by={name}{more}"), "code")
}

test "a work list follows its volunteer's votes, withdrawals and new pictures" {
  with_server(() => {
    (ann, bob) = (join("ann", :volunteer), join("bob", :volunteer))
    (val, cora) = (join("val", :validator), join("cora", :coordinator))
    all_five = "a1 a2 a3 a4 b1"

    // Nobody has voted.
    register(["a1 a v s1", "a2 a v s1", "a3 a v s1", "a4 a v s1", "b1 b v s2"])
    expect work(ann, "ann") == all_five
    expect ann.get("/buildings?not_voted_by=ann").body == ann.get("/buildings").body

    // Any answer is a vote, though one leaves a building unseen.
    expect vote(ann, "a1", :minor).status() == 200
    expect vote(ann, "a2", :obscured).status() == 200
    expect work(ann, "ann") == "a3 a4 b1"
    expect work(ann, "ann", "&verdict=unseen") == "a3 a4 b1"
    expect column(ann.get("/buildings?verdict=unseen"), "code") == all_five
    expect work(bob, "bob") == all_five

    // A vote under a ruling counts, and the ruling itself doesn't.
    expect vote(bob, "a1", :minor).status() == 200
    expect rule(val, "a3", :destroyed).status() == 200
    expect vote(bob, "a3", :major).status() == 200
    expect work(bob, "bob") == "a2 a4 b1"
    expect work(bob, "bob", "&square=s1") == "a2 a4"
    expect work(ann, "ann") == "a3 a4 b1"
    expect work(ann, "ann", "&verdict=unseen") == "a4 b1"
    expect work(val, "val") == all_five

    // A vote is changed, withdrawn and cast again.
    expect vote(ann, "a2", :major).status() == 200
    expect work(ann, "ann") == "a3 a4 b1"
    expect ann.delete("/buildings/a2/vote").status() == 200
    expect work(ann, "ann") == "a2 a3 a4 b1"
    expect vote(ann, "a2", :destroyed).status() == 200
    expect work(ann, "ann") == "a3 a4 b1"

    // Pictures bring back the buildings whose votes they set aside.
    expect record(cora, "p2", :clearer, ["s1"]).int_at("reopened") == 2
    expect work(ann, "ann") == "a2 a3 a4 b1"
    expect work(bob, "bob") == "a2 a4 b1"
    expect record(cora, "p3", :aftershock, ["s1"]).status() == 200
    expect work(ann, "ann") == all_five and work(bob, "bob") == all_five
    expect ann.get("/buildings/a3").text_at("building.verdict") == "destroyed"

    // Votes on one page don't shift the next.
    register(List.filled_by(7, at => "c{at + 1} c v s3").map(line => line[..]))
    for building in ["c1", "c2", "c4"] { expect vote(ann, building, :minor).status() == 200 }
    first = ann.get("/buildings?not_voted_by=ann&district=c&limit=2")
    expect column(first, "code") == "c3 c5"
    for building in ["c3", "c5"] { expect vote(ann, building, :minor).status() == 200 }
    expect work(ann, "ann", "&district=c&limit=2&after={first.text_at("next")}") == "c6 c7"

    expect ann.get("/buildings?not_voted_by=Ann").status() == 400
    expect anonymous().get("/buildings?not_voted_by=ann").status() == 401
  })
}

test "a malformed name is refused, even an empty one, which other filters ignore" {
  with_server(() => {
    register(["b1 d v s"])
    ann = join("ann", :volunteer)
    for name in ["", "=", "=ann%20", "=ann,bob", "=(admin)", "=%00", "={"a".repeat(65)}"] {
      for client in [ann, admin()] {
        expect client.get("/buildings?not_voted_by{name}").status() == 400
      }
    }

    expect ann.get("/buildings?not_voted_by=bob&not_voted_by=ann").status() == 400
    expect work(ann, "ann", "&district=&village=&square=&verdict=&after=") == "b1"
  })
}

test "any name but the caller's own gets one refusal, whether it has votes, has none or is a typo" {
  with_server(() => {
    register(["b1 d v s"])
    expect vote(join("ann", :volunteer), "b1", :minor).status() == 200
    _ = join("bob", :volunteer)
    for client in [admin()] + access.Role.all.map(role => join(role.name, role)) {
      typo = client.get("/buildings?not_voted_by=anm")
      expect scene.refusal(typo) == "403 not_your_account"
      for name in ["ann", "bob", "admin"] {
        refused = client.get("/buildings?not_voted_by={name}")
        expect refused.status() == 403 and refused.body == typo.body
      }
    }
  })
}

test "an account keeps its work list under a new token, in any role" {
  with_server(() => {
    register(["b1 d v s", "b2 d v s"])
    expect vote(join("ann", :volunteer), "b1", :minor).status() == 200
    for role in access.Role.all { expect work(join("ann", role), "ann") == "b2" }
  })
}

// ## Work lists that are read while their volunteer works

// For each page, the volunteer votes on some of its buildings, and maybe on one that's anywhere.
data Visit { on_page: [Bool; 2], elsewhere: House? }

test "a volunteer who votes between pages misses no building, and gets none twice" (
  visits: [Visit; 5],
) {
  with_server(() => {
    for house in House.all { register([line(house.name, in_square(:s1))]) }
    ann = join("ann", :volunteer)
    var voted = Set<Text>(), pages = 0
    shown = read_work(ann, :ann, "", page => {
      expect page.all(code => not voted.has(code))
      var chosen = List<Text>()
      for at, code in page {
        if visits[pages].on_page[at] { chosen.push(code) }
      }

      if visits[pages].elsewhere is some(house) { chosen.push(house.name) }
      for code in chosen { expect vote(ann, code, :minor).status() == 200 }
      voted.extend(chosen)
      pages += 1
    })

    expect Set.of(shown).size == shown.size
    expect House.all.all(house => shown.has(house.name) or voted.has(house.name))
  })
}

// The picture brings back h0 and h1 together, and the vote takes out h2.
test "a work list that's read while a vote and a picture are saved is the list of one moment" {
  set_time_limit(5m)
  with_server(() => {
    team = Team()
    world = before_a_picture(team)
    steps: List<Step> = [:cast(:ann, :h2, :minor), :record(:p1, of_two_squares)]
    possible = [steps[..0], steps[..1], steps[1..], steps[..]].map(saved => {
      var after = copy world
      for step in saved { _ = after.apply(step) }
      work_of(after.plots, :ann, _ => true).join(" ")
    })

    ann = team.ann
    lists = simulate(only: [], () => tasks.map_index(3, task => {
      if steps.get(task) is some(step) { _ = send(team, step, world.plots) }
      column(ann.get("/buildings?not_voted_by=ann"), "code")
    }))

    // Each of the first two was read after its own write had been answered.
    expect lists[0] == possible[1] or lists[0] == possible[3]
    expect lists[1] == possible[2] or lists[1] == possible[3]
    expect possible.has(lists[2])
  })
}
