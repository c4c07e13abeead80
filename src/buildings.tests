import keys
import tasks
import server/scenarios { Reply, TestClient, anonymous }
import ./scene {
  admin, batch, column, join, range, record, register, rule, vote, with_move, with_server,
}

with scenarios, Keys, keys.KeyChecks = scene.fake_keys()

test "new buildings are unseen, and can be listed by place" {
  with_server(() => {
    register(["b3 dhading tipling s2", "b1 gorkha barpak s1", "b2 gorkha laprak s2"])
    ann = join("ann", :volunteer)
    expect column(ann.get("/buildings"), "verdict") == "unseen unseen unseen"
    expect ann.get("/buildings").json_at("items.0.longitude") == "84.75"
    expect column(ann.get("/buildings?district=gorkha"), "code") == "b1 b2"
    expect column(ann.get("/buildings?district=gorkha&village=laprak"), "code") == "b2"
    expect column(ann.get("/buildings?square=s2&verdict=unseen"), "code") == "b2 b3"
    expect column(ann.get("/buildings?verdict=undamaged"), "code") == ""

    next = ann.get("/buildings?limit=2").text_at("next")
    expect column(ann.get("/buildings?after={next}"), "code") == "b3"
  })
}

test "a list's other refusals come before a 404, and a page past a place's last building isn't one" {
  with_server(() => {
    expect column(admin().get("/buildings?district=&village=&square=&verdict=minor"), "code") == ""
    register(["a east v s", "b west v s", "c west v s"])
    for bad in ["verdict=gone", "square=S", "limit=0", "after=nonsense", "not_voted_by="] {
      expect admin().get("/buildings?district=nowhere&{bad}").status() == 400
    }

    expect admin().get("/buildings?district=nowhere&not_voted_by=ann").status() == 403
    expect anonymous().get("/buildings?district=nowhere").status() == 401

    next = admin().get("/buildings?district=west&limit=1").text_at("next")
    scene.move(["c east v s"])
    expect column(admin().get("/buildings?district=west&limit=1&after={next}"), "code") == ""
    scene.move(["b east v s"])
    expect admin().get("/buildings?district=west&limit=1&after={next}").status() == 404
  })
}

test "a place that's registered while it's listed is either unknown, or has its building" {
  with_server(() => {
    (_, listed) = simulate(only: [], () => {
      tasks.all(() => register(["b d v s"]), () => admin().get("/buildings?district=d"))
    })

    expect listed.status() == 404 or column(listed, "code") == "b"
  })
}

test "a building that's moved has all of its new place, and isn't counted twice" {
  with_server(() => {
    register(["b1 gorkha barpak s1"])
    moved = batch(["b1 dhading tipling s2"]).replace("28.2", "-12.5").replace("84.75", "130.25")
    expect admin().post("/buildings", with_move(moved)).int_at("registered") == 1
    listed = admin().get("/buildings")
    expect ["district", "village", "square"].map(field => column(listed, field))
      == ["dhading", "tipling", "s2"]
    expect listed.json_at("items.0.latitude") == "-12.5"
    expect listed.json_at("items.0.longitude") == "130.25"
  })
}

test "a batch with one bad building registers none" {
  with_server(() => {
    good = batch(["b1 gorkha barpak s1", "b2 gorkha laprak s2"])
    for (from, to) in [("b2", "b1"), ("laprak", "Laprak"), ("28.2", "90.1"), ("84.75", "-181")] {
      expect admin().post("/buildings", good.replace(from, to)).status() == 400
    }

    apart = batch(["b1 d v s", "b2 d v s", "b1 d v s"])
    expect admin().post("/buildings", apart).text_at("code") == "repeated_code"
    expect column(admin().get("/buildings"), "code") == ""
  })
}

test "a building can be anywhere on the globe, and nowhere else" {
  with_server(() => {
    for (from, edge) in [("28.2", "90"), ("28.2", "-90"), ("84.75", "180"), ("84.75", "-180")] {
      one = batch(["b{edge} d v s"])
      expect admin().post("/buildings", one.replace(from, edge)).status() == 200
      expect admin().post("/buildings", one.replace(from, "{edge}.01")).status() == 400
    }
  })
}

test "only the admin registers buildings" {
  with_server(() => {
    for role in access.Role.all {
      expect join(role.name, role).post("/buildings", batch(["b1 d v s"])).status() == 403
    }
  })
}

test "two batches of the same buildings can be sent at once" {
  with_server(() => {
    batches = [batch(["b1 d v s", "b2 d v s"]), batch(["b2 d v s", "b1 d v s"])]
    expect tasks.map_index(2, at => admin().post("/buildings", batches[at]).status()) == [200, 200]
    expect column(admin().get("/buildings"), "code") == "b1 b2"
  })
}

// Registers two buildings, which volunteers then find undamaged.
fn survey_gorkha() {
  register(["1 gorkha barpak s1", "2 gorkha barpak s1"])
  for voter in [join("ann", :volunteer), join("bob", :volunteer)] {
    for building in ["1", "2"] { expect vote(voter, building, :undamaged).status() == 200 }
  }
}

const rasuwa: [Str] = ["1 rasuwa langtang s9", "2 rasuwa langtang s9", "3 rasuwa langtang s9"]

test "a district that reuses another's codes doesn't take its buildings" {
  with_server(() => {
    survey_gorkha()
    refused = admin().post("/buildings", batch(rasuwa))
    expect refused.status() == 409 and refused.text_at("code") == "known_code"

    gorkha = admin().get("/districts/gorkha")
    expect gorkha.int_at("district.buildings") == 2 and range(gorkha, "district.") == "0..0"
    expect admin().get("/districts/rasuwa").status() == 404
    expect admin().get("/buildings/3").status() == 404
  })
}

test "a known building may be sent again unchanged, and is only moved when that's asked for" {
  with_server(() => {
    survey_gorkha()
    register(["1 gorkha barpak s1", "2 gorkha barpak s1", "4 gorkha barpak s1"])
    expect range(admin().get("/districts/gorkha"), "district.") == "0..1"

    nudged = with_move(batch(["1 gorkha barpak s1"]).replace("28.2", "28.3"), false)
    expect admin().post("/buildings", nudged).status() == 409
    expect admin().get("/buildings/1").json_at("building.latitude") == "28.2"

    scene.move(rasuwa)
    expect column(admin().get("/buildings?district=rasuwa"), "verdict")
      == "undamaged undamaged unseen"
    expect range(admin().get("/districts/rasuwa"), "district.") == "0..1"
    expect column(admin().get("/buildings?district=gorkha"), "code") == "4"
  })
}

test "of two districts that are sent at once with the same code, only one is registered" {
  with_server(() => {
    districts = ["east", "west"]
    batches = [batch(["x east v s", "x1 east v s"]), batch(["x west v s", "x2 west v s"])]
    statuses = tasks.map_index(2, at => admin().post("/buildings", batches[at]).status())
    expect statuses.sorted() == [200, 409]

    (accepted, refused) = if statuses[0] == 200 { (0, 1) } else { (1, 0) }
    expect admin().get("/buildings/x").text_at("building.district") == districts[accepted]
    expect admin().get("/districts/{districts[refused]}").status() == 404
  })
}

test "a refusal names the whole of a long code" {
  with_server(() => {
    long = "x".repeat(64)
    register(["a d v s", "{long} d v s"])
    refused = admin().post("/buildings", batch(["a d v s", "{long} d v other"]))
    expect refused.text_at("error").contains(long)
  })
}

// ## The work list

// Returns the codes on a page of the work list of `name`, as that's sent to `client`.
fn work(client: TestClient, name: Str, more: Str = "") -> Text {
  column(client.get("/buildings?not_voted_by={name}{more}"), "code")
}

test "a work list follows its volunteer's votes, withdrawals and new pictures" {
  with_server(() => {
    (ann, bob) = (join("ann", :volunteer), join("bob", :volunteer))
    (val, cora) = (join("val", :validator), join("cora", :coordinator))
    all_five = "a1 a2 a3 a4 b1"

    // Nobody has voted.
    register(["a1 a v s1", "a2 a v s1", "a3 a v s1", "a4 a v s1", "b1 b v s2"])
    expect work(ann, "ann") == all_five
    expect ann.get("/buildings?not_voted_by=ann").body == ann.get("/buildings").body

    // Any answer is a vote, though one leaves a building unseen.
    expect vote(ann, "a1", :minor).status() == 200
    expect vote(ann, "a2", :obscured).status() == 200
    expect work(ann, "ann") == "a3 a4 b1"
    expect work(ann, "ann", "&verdict=unseen") == "a3 a4 b1"
    expect column(ann.get("/buildings?verdict=unseen"), "code") == all_five
    expect work(bob, "bob") == all_five

    // A vote under a ruling counts, and the ruling itself doesn't.
    expect vote(bob, "a1", :minor).status() == 200
    expect rule(val, "a3", :destroyed).status() == 200
    expect vote(bob, "a3", :major).status() == 200
    expect work(bob, "bob") == "a2 a4 b1"
    expect work(bob, "bob", "&square=s1") == "a2 a4"
    expect work(ann, "ann") == "a3 a4 b1"
    expect work(ann, "ann", "&verdict=unseen") == "a4 b1"
    expect work(val, "val") == all_five

    // A vote is changed, withdrawn and cast again.
    expect vote(ann, "a2", :major).status() == 200
    expect work(ann, "ann") == "a3 a4 b1"
    expect ann.delete("/buildings/a2/vote").status() == 200
    expect work(ann, "ann") == "a2 a3 a4 b1"
    expect vote(ann, "a2", :destroyed).status() == 200
    expect work(ann, "ann") == "a3 a4 b1"

    // Pictures bring back the buildings whose votes they set aside.
    expect record(cora, "p2", :clearer, ["s1"]).int_at("reopened") == 2
    expect work(ann, "ann") == "a2 a3 a4 b1"
    expect work(bob, "bob") == "a2 a4 b1"
    expect record(cora, "p3", :aftershock, ["s1"]).status() == 200
    expect work(ann, "ann") == all_five and work(bob, "bob") == all_five
    expect ann.get("/buildings/a3").text_at("building.verdict") == "destroyed"

    // Votes on one page don't shift the next.
    register(List.filled_by(7, at => "c{at + 1} c v s3").map(line => line[..]))
    for building in ["c1", "c2", "c4"] { expect vote(ann, building, :minor).status() == 200 }
    first = ann.get("/buildings?not_voted_by=ann&district=c&limit=2")
    expect column(first, "code") == "c3 c5"
    for building in ["c3", "c5"] { expect vote(ann, building, :minor).status() == 200 }
    expect work(ann, "ann", "&district=c&limit=2&after={first.text_at("next")}") == "c6 c7"

    expect ann.get("/buildings?not_voted_by=Ann").status() == 400
    expect anonymous().get("/buildings?not_voted_by=ann").status() == 401
  })
}

test "a malformed name is refused, even an empty one, which other filters ignore" {
  with_server(() => {
    register(["b1 d v s"])
    ann = join("ann", :volunteer)
    for name in ["", "=", "=ann%20", "=ann,bob", "=(admin)", "=%00", "={"a".repeat(65)}"] {
      for client in [ann, admin()] {
        expect client.get("/buildings?not_voted_by{name}").status() == 400
      }
    }

    expect ann.get("/buildings?not_voted_by=bob&not_voted_by=ann").status() == 400
    expect work(ann, "ann", "&district=&village=&square=&verdict=&after=") == "b1"
  })
}

test "any name but the caller's own gets one refusal, whether it has votes, has none or is a typo" {
  with_server(() => {
    register(["b1 d v s"])
    expect vote(join("ann", :volunteer), "b1", :minor).status() == 200
    _ = join("bob", :volunteer)
    for client in [admin()] + access.Role.all.map(role => join(role.name, role)) {
      typo = client.get("/buildings?not_voted_by=anm")
      expect scene.refusal(typo) == "403 not_your_account"
      for name in ["ann", "bob", "admin"] {
        refused = client.get("/buildings?not_voted_by={name}")
        expect refused.status() == 403 and refused.body == typo.body
      }
    }
  })
}

test "an account keeps its work list under a new token, in any role" {
  with_server(() => {
    register(["b1 d v s", "b2 d v s"])
    expect vote(join("ann", :volunteer), "b1", :minor).status() == 200
    for role in access.Role.all { expect work(join("ann", role), "ann") == "b2" }
  })
}

// ## Any batches, against a model of the register

// A building is sent with the usual place, or with one that differs from that in a single field.
type Place = usual | district | village | square | latitude | longitude
type House = h0 | h1 | h2

data Sent { places: [Place?; 3], move: Bool? }
type Series = List<Sent> where it.size <= 6
type Register = [Place?; 3]

fn site_at(house: House, place: Place) -> Site {
  Site {
    code: house.name,
    district: if place == :district { "west" } else { "east" },
    village: if place == :village { "ridge" } else { "bazar" },
    square: if place == :square { "s2" } else { "s1" },
    latitude: if place == :latitude { 28.200000000000003 } else { 28.2 },
    longitude: if place == :longitude { 84.75000000000001 } else { 84.75 },
  }
}

fn sites_at(places: Register) -> List<Site> {
  House.all.filter_map(house => places[Int(house)].map(place => site_at(house, place)))
}

data Body is Json { buildings: List<Site>, move: Bool? }

fn send(sent: Sent) -> Reply {
  admin()
    .post("/buildings", json.encode(Body { buildings: sites_at(sent.places), move: sent.move }))
}

fn saved_sites() -> List<Site> {
  json.decode<List<Site>>(admin().get("/buildings").json_at("items"))
}

// Returns the buildings that the batch would move unasked. It's only saved if there are none.
fn apply(edit places: Register, sent: Sent) -> List<House> {
  var after = places, unasked = List<House>()
  for at, house in House.all {
    place = sent.places[at] else continue
    if places[at] is some(known) and known != place and sent.move != true { unasked.push(house) }
    after[at] = place
  }

  if unasked.is_empty() { places = after }
  unasked
}

fn expect_same_as_model(series: [Sent]) {
  var places: Register = [none, none, none]
  for sent in series {
    (reply, unasked) = (send(sent), apply(edit places, sent))
    if unasked.is_empty() {
      expect reply.int_at("registered") == sites_at(sent.places).size
    } else {
      expect reply.status() == 409 and reply.text_at("code") == "known_code"
      named = House.all.filter(house => reply.text_at("error").contains(house.name))
      expect named is [house] and unasked.has(house)
    }

    expect saved_sites() == sites_at(places)
  }
}

test "a building keeps every part of its place, unless a move is asked for" {
  (place, move) = (each(Place.all), each([none, some(false), some(true)]))
  with_server(() => expect_same_as_model([
    Sent { places: [:usual, :usual, none], move: none },
    Sent { places: [:usual, place, :usual], move },
  ]))
}

test "any series of batches is saved or refused as the model says" (series: Series) {
  set_time_limit(5m)
  with_server(() => expect_same_as_model(series))
}

test "batches that arrive together are saved or refused as if one came first" {
  set_time_limit(5m)
  (is_known, move) = (each(false, true), each([none, some(true)]))
  with_server(() => {
    start: Register = [none, if is_known { :usual } else { none }, none]
    expect send(Sent { places: start, move: none }).status() == 200
    batches = [
      Sent { places: [:usual, :usual, none], move: none },
      Sent { places: [none, :district, :district], move },
    ]

    possible = scene.both_orders(
      start,
      (places, at) => if apply(edit places, batches[at]).is_empty() { 200 } else { 409 },
      places => sites_at(places),
    )

    statuses = simulate(only: [], () => tasks.map_index(2, at => send(batches[at]).status()))
    expect possible.has((statuses, saved_sites()))
  })
}
