import keys
import server/scenarios { anonymous }
import ./scene { admin, column, join, range, register, rule, vote, with_server }

with scenarios, Keys, keys.KeyChecks = scene.fake_keys()

// Returns the districts that this one is worse than, is better than, and overlaps.
fn compared(district: Str) -> Text {
  reply = admin().get("/districts/{district}")
  ["worse_than", "better_than", "overlaps"].map(list => reply.json_at(list)).join(" ")
}

test "a district is declared worse only once the ranges part" {
  with_server(() => {
    register(["e1 east v s", "e2 east v s", "w1 west v s", "w2 west v s"])
    val = join("val", :validator)
    _ = rule(val, "e1", :destroyed)
    _ = rule(val, "w1", :major)
    expect range(val.get("/districts/east"), "district.") == "1..2"
    expect range(val.get("/districts/west"), "district.") == "0..1"
    expect compared("east") == `[] [] ["west"]`
    expect column(val.get("/districts"), "rank.first") == "1 1"

    _ = rule(val, "w2", :minor)
    expect compared("east") == `["west"] [] []` and compared("west") == `[] ["east"] []`
    expect column(val.get("/districts"), "rank.first") == "1 2"
    expect column(val.get("/districts"), "rank.last") == "1 2"
  })
}

test "an unseen district is listed above one that's known to be damaged, if it could be worse" {
  with_server(() => {
    register(["s1 seen v s", "u1 unseen v s", "u2 unseen v s"])
    _ = rule(join("val", :validator), "s1", :destroyed)
    listed = admin().get("/districts")
    expect column(listed, "code") == "unseen seen" and range(listed, "items.0.") == "0..2"
    expect compared("seen") == `[] [] ["unseen"]`
  })
}

test "one volunteer can't clear a district, or take it out of the queue" {
  with_server(() => {
    register(["e1 east v s", "e2 east v s"])
    ann = join("ann", :volunteer)
    for building in ["e1", "e2"] { expect vote(ann, building, :undamaged).status() == 200 }
    expect range(admin().get("/districts/east"), "district.") == "0..2"
    expect column(admin().get("/queue"), "uncertain") == "2"
  })
}

test "each district is ranked against all the others, and listed by high, then low, then code" {
  with_server(() => {
    val = join("val", :validator)
    ranges = [("a", 0, 0), ("b", 0, 4), ("c", 1, 1), ("d", 3, 4), ("e", 5, 5), ("f", 1, 1)]
    for (district, low, high) in ranges {
      register(["{district} {district} v s"])
      _ = rule(val, district, :minor)
      for number in 0..high {
        register(["{district}{number} {district} v s"])
        if number < low { _ = rule(val, "{district}{number}", :destroyed) }
      }
    }

    listed = val.get("/districts")
    expect column(listed, "code") == "e d b c f a"
    expect column(listed, "rank.first") == "1 2 2 3 3 5"
    expect column(listed, "rank.last") == "1 3 6 5 5 6"
    expect compared("c") == `["a"] ["e","d"] ["b","f"]`
    expect compared("b") == `[] ["e"] ["d","c","f","a"]`
  })
}

test "no district is left out of the ranking, even if there are more than a page would hold" {
  with_server(() => {
    lines = List.filled_by(501, at => "b{at} d{at} v s")
    register(lines.map(line => line[..]))
    listed = admin().get("/districts")
    expect listed.int_at("items.size") == 501 and listed.int_at("items.500.rank.last") == 501
    expect admin().get("/districts/d0").int_at("overlaps.size") == 500
  })
}

test "the ranking is for validators and coordinators, and has only registered districts" {
  with_server(() => {
    expect admin().get("/districts").json_at("items") == "[]"
    expect admin().get("/districts/d").status() == 404
    register(["b1 d v s"])
    clients = [anonymous(), join("ann", :volunteer), join("cora", :coordinator)]
    for path in ["/districts", "/districts/d"] {
      expect clients.map(client => client.get(path).status()) == [401, 403, 200]
    }
  })
}

test "a district is no longer declared worse once the other gains an unseen building" {
  with_server(() => {
    team = scene.Team()
    register(["a1 a v s1", "a2 a v s1", "b1 b v s4", "c1 c v s5", "d1 d v s6"])
    team.agree("c1", :destroyed)
    team.agree("d1", :minor)
    expect compared("c") == `["d"] [] ["a","b"]`

    register([])
    expect compared("c") == `["d"] [] ["a","b"]`

    register(["d2 d v s6"])
    expect scene.range_of("d") == "0..1" and compared("c") == `[] [] ["a","b","d"]`
  })
}
