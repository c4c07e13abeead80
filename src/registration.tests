import keys
import tasks
import server/scenarios { Reply }
import ./scene { admin, batch, column, join, range, register, vote, with_move, with_server }

with scenarios, Keys, keys.KeyChecks = scene.fake_keys()

test "a building that's moved has all of its new place, and isn't counted twice" {
  with_server(() => {
    register(["b1 gorkha barpak s1"])
    moved = batch(["b1 dhading tipling s2"]).replace("28.2", "-12.5").replace("84.75", "130.25")
    expect admin().post("/buildings", with_move(moved)).int_at("registered") == 1
    listed = admin().get("/buildings")
    expect ["district", "village", "square"].map(field => column(listed, field))
      == ["dhading", "tipling", "s2"]
    expect listed.json_at("items.0.latitude") == "-12.5"
    expect listed.json_at("items.0.longitude") == "130.25"
  })
}

test "a batch with one bad building registers none" {
  with_server(() => {
    good = batch(["b1 gorkha barpak s1", "b2 gorkha laprak s2"])
    for (from, to) in [("b2", "b1"), ("laprak", "Laprak"), ("28.2", "90.1"), ("84.75", "-181")] {
      expect admin().post("/buildings", good.replace(from, to)).status() == 400
    }

    apart = batch(["b1 d v s", "b2 d v s", "b1 d v s"])
    expect admin().post("/buildings", apart).text_at("code") == "repeated_code"
    expect column(admin().get("/buildings"), "code") == ""
  })
}

test "a building can be anywhere on the globe, and nowhere else" {
  with_server(() => {
    for (from, edge) in [("28.2", "90"), ("28.2", "-90"), ("84.75", "180"), ("84.75", "-180")] {
      one = batch(["b{edge} d v s"])
      expect admin().post("/buildings", one.replace(from, edge)).status() == 200
      expect admin().post("/buildings", one.replace(from, "{edge}.01")).status() == 400
    }
  })
}

test "only the admin registers buildings" {
  with_server(() => {
    for role in access.Role.all {
      expect join(role.name, role).post("/buildings", batch(["b1 d v s"])).status() == 403
    }
  })
}

test "two batches of the same buildings can be sent at once" {
  with_server(() => {
    batches = [batch(["b1 d v s", "b2 d v s"]), batch(["b2 d v s", "b1 d v s"])]
    expect tasks.map_index(2, at => admin().post("/buildings", batches[at]).status()) == [200, 200]
    expect column(admin().get("/buildings"), "code") == "b1 b2"
  })
}

// Registers two buildings, which volunteers then find undamaged.
fn survey_gorkha() {
  register(["1 gorkha barpak s1", "2 gorkha barpak s1"])
  for voter in [join("ann", :volunteer), join("bob", :volunteer)] {
    for building in ["1", "2"] { expect vote(voter, building, :undamaged).status() == 200 }
  }
}

const rasuwa: [Str] = ["1 rasuwa langtang s9", "2 rasuwa langtang s9", "3 rasuwa langtang s9"]

test "a district that reuses another's codes doesn't take its buildings" {
  with_server(() => {
    survey_gorkha()
    refused = admin().post("/buildings", batch(rasuwa))
    expect refused.status() == 409 and refused.text_at("code") == "known_code"

    gorkha = admin().get("/districts/gorkha")
    expect gorkha.int_at("district.buildings") == 2 and range(gorkha, "district.") == "0..0"
    expect admin().get("/districts/rasuwa").status() == 404
    expect admin().get("/buildings/3").status() == 404
  })
}

test "a known building may be sent again unchanged, and is only moved when that's asked for" {
  with_server(() => {
    survey_gorkha()
    register(["1 gorkha barpak s1", "2 gorkha barpak s1", "4 gorkha barpak s1"])
    expect range(admin().get("/districts/gorkha"), "district.") == "0..1"

    nudged = with_move(batch(["1 gorkha barpak s1"]).replace("28.2", "28.3"), false)
    expect admin().post("/buildings", nudged).status() == 409
    expect admin().get("/buildings/1").json_at("building.latitude") == "28.2"

    scene.move(rasuwa)
    expect column(admin().get("/buildings?district=rasuwa"), "verdict")
      == "undamaged undamaged unseen"
    expect range(admin().get("/districts/rasuwa"), "district.") == "0..1"
    expect column(admin().get("/buildings?district=gorkha"), "code") == "4"
  })
}

test "of two districts that are sent at once with the same code, only one is registered" {
  with_server(() => {
    districts = ["east", "west"]
    batches = [batch(["x east v s", "x1 east v s"]), batch(["x west v s", "x2 west v s"])]
    statuses = tasks.map_index(2, at => admin().post("/buildings", batches[at]).status())
    expect statuses.sorted() == [200, 409]

    (accepted, refused) = if statuses[0] == 200 { (0, 1) } else { (1, 0) }
    expect admin().get("/buildings/x").text_at("building.district") == districts[accepted]
    expect admin().get("/districts/{districts[refused]}").status() == 404
  })
}

test "a refusal names the whole of a long code" {
  with_server(() => {
    long = "x".repeat(64)
    register(["a d v s", "{long} d v s"])
    refused = admin().post("/buildings", batch(["a d v s", "{long} d v other"]))
    expect refused.text_at("error").contains(long)
  })
}

// ## Any batches, against a model of the register

// A building is sent with the usual place, or with one that differs from that in a single field.
type Location = usual | district | village | square | latitude | longitude
type House = h0 | h1 | h2

data Sent { places: [Location?; 3], move: Bool? }
type Series = List<Sent> where it.size <= 6
type Register = [Location?; 3]

fn site_at(house: House, place: Location) -> Site {
  Site {
    code: house.name,
    district: if place == :district { "west" } else { "east" },
    village: if place == :village { "ridge" } else { "bazar" },
    square: if place == :square { "s2" } else { "s1" },
    latitude: if place == :latitude { 28.200000000000003 } else { 28.2 },
    longitude: if place == :longitude { 84.75000000000001 } else { 84.75 },
  }
}

fn sites_at(places: Register) -> List<Site> {
  House.all.filter_map(house => places[Int(house)].map(place => site_at(house, place)))
}

data Body is Json { buildings: List<Site>, move: Bool? }

fn send(sent: Sent) -> Reply {
  admin()
    .post("/buildings", json.encode(Body { buildings: sites_at(sent.places), move: sent.move }))
}

fn saved_sites() -> List<Site> {
  json.decode<List<Site>>(admin().get("/buildings").json_at("items"))
}

// Returns the buildings that the batch would move unasked. It's only saved if there are none.
fn apply(edit places: Register, sent: Sent) -> List<House> {
  var after = places, unasked = List<House>()
  for at, house in House.all {
    place = sent.places[at] else continue
    if places[at] is some(known) and known != place and sent.move != true { unasked.push(house) }
    after[at] = place
  }

  if unasked.is_empty() { places = after }
  unasked
}

fn expect_same_as_model(series: [Sent]) {
  var places: Register = [none, none, none]
  for sent in series {
    (reply, unasked) = (send(sent), apply(edit places, sent))
    if unasked.is_empty() {
      expect reply.int_at("registered") == sites_at(sent.places).size
    } else {
      expect reply.status() == 409 and reply.text_at("code") == "known_code"
      named = House.all.filter(house => reply.text_at("error").contains(house.name))
      expect named is [house] and unasked.has(house)
    }

    expect saved_sites() == sites_at(places)
  }
}

test "a building keeps every part of its place, unless a move is asked for" {
  (place, move) = (each(Location.all), each([none, some(false), some(true)]))
  with_server(() => expect_same_as_model([
    Sent { places: [:usual, :usual, none], move: none },
    Sent { places: [:usual, place, :usual], move },
  ]))
}

test "any series of batches is saved or refused as the model says" (series: Series) {
  set_time_limit(5m)
  with_server(() => expect_same_as_model(series))
}

test "batches that arrive together are saved or refused as if one came first" {
  set_time_limit(5m)
  (is_known, move) = (each(false, true), each([none, some(true)]))
  with_server(() => {
    start: Register = [none, if is_known { :usual } else { none }, none]
    expect send(Sent { places: start, move: none }).status() == 200
    batches = [
      Sent { places: [:usual, :usual, none], move: none },
      Sent { places: [none, :district, :district], move },
    ]

    possible = scene.both_orders(
      start,
      (places, at) => if apply(edit places, batches[at]).is_empty() { 200 } else { 409 },
      places => sites_at(places),
    )

    statuses = simulate(only: [], () => tasks.map_index(2, at => send(batches[at]).status()))
    expect possible.has((statuses, saved_sites()))
  })
}
