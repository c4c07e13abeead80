import keys
import tasks
import server/scenarios { TestClient, anonymous }
import ./driver { line, world_of }
import ./expected { queue_of }
import ./model { Plot, Spot }
import ./scene { admin, column, join, listed, range, register, rule, vote, with_server }
import ./verdict { Answer }

with scenarios, Keys, keys.KeyChecks = scene.fake_keys()

test "a small square that could change the ranking comes before a large one that can't" {
  with_server(() => {
    val = join("val", :validator)
    for number in 0..3 {
      register(["h{number} hill v fallen", "u{number} hill v large"])
      _ = rule(val, "h{number}", :destroyed)
    }

    // hill is 3..6, and is worse than east and west, which are each 0..1.
    register(["e1 east v small", "w1 west v tiny"])
    queue = val.get("/queue")
    expect column(queue, "square") == "small tiny large"
    expect column(queue, "uncertain") == "1 1 3"
    expect queue.json_at("items.0.impact") == "0.500000"
    expect queue.json_at("items.2.impact") == "0.000000"
    expect column(val.get("/queue?limit=1"), "square") == "small"

    // Now tiny is all that it takes to part them.
    _ = rule(val, "e1", :destroyed)
    expect column(val.get("/queue"), "square") == "tiny large"
    expect val.get("/queue").json_at("items.0.impact") == "1.000000"
  })
}

test "a square on a border is listed once" {
  with_server(() => {
    register(["e1 east v border", "e2 east v inland", "w1 west v border", "w2 west v far"])
    queue = admin().get("/queue")
    expect column(queue, "square") == "border far inland"
    expect queue.json_at("items.0.districts") == `["east","west"]`
    expect queue.json_at("items.0.impact") == "0.666667"
  })
}

test "a square names only the districts where it still has an uncertain building" {
  with_server(() => {
    register(["e1 east v border", "h1 hill v border", "w1 west v border"])
    val = join("val", :validator)
    _ = rule(val, "e1", :minor)
    for name in ["ann", "bob"] { _ = vote(join(name, :volunteer), "h1", :obscured) }
    expect val.get("/queue").json_at("items.0.districts") == `["hill","west"]`

    _ = rule(val, "w1", :destroyed)
    expect val.get("/queue").json_at("items.0.districts") == `["hill"]`
  })
}

test "the queue has 50 squares unless it's asked for up to 500, and keeps the most pressing" {
  with_server(() => {
    // Each square has one building, except the one that's last by code.
    lines = List.filled_by(501, at => "e{at} east v s{at.zero_pad(3)}") + ["w west v s500"]
    register(lines.map(line => line[..]))
    squares = ["s500"] + List.filled_by(500, at => "s{at.zero_pad(3)}")
    for (query, size) in [("", 50), ("?limit=51", 51), ("?limit=500", 500)] {
      expect column(admin().get("/queue{query}"), "square") == squares[..size].join(" ")
    }

    expect admin().get("/queue?limit=501").status() == 400
  })
}

test "the queue and the retakes are for validators and coordinators" {
  path = each("/queue", "/retakes")
  with_server(() => {
    clients = [anonymous(), join("ann", :volunteer), join("cora", :coordinator)]
    expect clients.map(client => client.get(path).status()) == [401, 403, 200]
    expect admin().get(path).json_at("items") == "[]"
    for limit in [0, 501] { expect admin().get("{path}?limit={limit}").status() == 400 }
  })
}

fn rule_obscured(val: TestClient, buildings: [Str]) {
  for building in buildings { expect rule(val, building, :obscured).status() == 200 }
}

test "a building that's ruled obscured leaves the queue, and still widens its ranges" {
  with_server(() => {
    register(["a1 a v cloud", "a2 a v cloud", "a3 a v cloud", "b1 b v clear"])
    for voter in [join("ann", :volunteer), join("bob", :volunteer)] {
      for building in ["a1", "a2", "a3"] { _ = vote(voter, building, :obscured) }
    }

    expect listed() == ["cloud 1.000000 3", "clear 0.500000 1"]
    val = join("val", :validator)
    rule_obscured(val, ["a1", "a2"])
    expect listed() == ["clear 0.500000 1", "cloud 0.500000 1"]

    rule_obscured(val, ["a3"])
    expect listed() == ["clear 0.500000 1"]
    expect range(val.get("/districts/a"), "district.") == "0..3"
    for path in ["/squares/cloud", "/districts/a/villages/v"] {
      expect range(val.get(path)) == "0..3"
    }

    _ = val.delete("/buildings/a3/ruling")
    expect listed() == ["clear 0.500000 1", "cloud 0.500000 1"]

    // On a border, it doesn't count toward the square's districts either.
    register(["a4 a v edge", "b2 b v edge"])
    rule_obscured(val, ["a4"])
    expect range(val.get("/districts/a"), "district.") == "0..4"
    expect range(val.get("/districts/b"), "district.") == "0..2"
    expect listed() == ["clear 0.333334 1", "cloud 0.333334 1", "edge 0.333334 1"]
    expect val.get("/queue").json_at("items.2.districts") == `["b"]`
  })
}

test "the queue is empty if every uncertain building is ruled obscured" {
  with_server(() => {
    register(["a1 a v cloud", "b1 b v cloud"])
    rule_obscured(join("val", :validator), ["a1", "b1"])
    expect listed().is_empty()
  })
}

test "the retakes count just the obscured buildings, against the districts' whole ranges" {
  with_server(() => {
    register(["voted a v cloud", "ruled a v cloud", "split a v cloud", "b1 b v cloud"])
    register(["overruled b v clear", "b2 b v edge", "b3 b v clear"])
    (ann, bob, val) = (join("ann", :volunteer), join("bob", :volunteer), join("val", :validator))
    for building in ["voted", "overruled", "split", "b1"] { _ = vote(ann, building, :obscured) }
    for building in ["voted", "overruled"] { _ = vote(bob, building, :obscured) }
    _ = vote(bob, "split", :minor)
    _ = rule(val, "overruled", :minor)
    rule_obscured(val, ["ruled", "b2"])

    // Each district is 0 to 3, so it takes four buildings to part them.
    expect listed("/retakes") == ["cloud 0.500000 2", "edge 0.250000 1"]
    expect val.get("/retakes").json_at("items.0.districts") == `["a"]`
    expect listed("/retakes?limit=1") == ["cloud 0.500000 2"]
  })
}

// The queue reads the districts and the squares. Here the move empties one district and starts
// another, and the vote changes a range, so reads from two moments would panic or fit no state.
test "a queue that's read while a vote and a move are saved is the queue of one moment" {
  set_time_limit(5m)
  with_server(() => {
    at = Spot { district: :east, village: :bazar, square: :s1 }
    spots = [Spot { ..at, district: :hill }, at, Spot { ..at, square: :s2 }]
    spots_after = [Spot { ..at, district: :north, square: :s3 }, spots[1], spots[2]]
    _ = world_of(spots)
    ann = join("ann", :volunteer)
    expect vote(join("bob", :volunteer), "h1", :destroyed).status() == 200

    var possible = List<Text>()
    for layout in [spots, spots_after] {
      for cast in [none, some(Answer.destroyed)] {
        var plots = layout.map(spot => Plot { spot })
        plots[1].votes = [cast, :destroyed, none]
        possible.push(queue_of(plots))
      }
    }

    replies = simulate(only: [], () => tasks.map_index(4, task => match task {
      0 => vote(ann, "h1", :destroyed)
      1 => admin().post("/buildings", scene.with_move(scene.batch([line("h0", spots_after[0])])))
      else => admin().get("/queue")
    }))

    expect replies.map(reply => reply.status()) == [200, 200, 200, 200]
    for reply in replies[2..] { expect possible.has(reply.json_at("items")) }
    expect admin().get("/queue").json_at("items") == possible[3]
  })
}
