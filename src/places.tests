import keys
import server/scenarios { anonymous }
import ./scene { admin, column, join, range, register, vote, with_server }
import ./verdict { Answer }

with scenarios, Keys, keys.KeyChecks = scene.fake_keys()

test "each verdict is counted, and only the uncertain ones widen the range" {
  with_server(() => {
    (ann, bo) = (join("ann", :volunteer), join("bo", :volunteer))
    register(["unseen d v s", "disputed d v s"])
    _ = vote(ann, "disputed", :minor)
    _ = vote(bo, "disputed", :major)
    for at, answer in Answer.all {
      for number in 0..at + 2 {
        register(["{answer.name}{number} d v s"])
        for voter in [ann, bo] { _ = vote(voter, "{answer.name}{number}", answer) }
      }
    }

    for path in ["/squares/s", "/districts/d/villages/v"] {
      report = admin().get(path)
      expect range(report) == "6..10" and report.int_at("buildings") == 22
      expect report.json_at("verdicts")
        == `{"unseen":1,"obscured":2,"disputed":1,"undamaged":3,"minor":4,"major":5,"destroyed":6}`
    }
  })
}

test "a square may cross a border, and two districts may use one village code" {
  with_server(() => {
    register(["b1 east bazar s1", "b2 east bazar s2", "b3 west bazar s2", "b4 west ridge s2"])
    for name in ["ann", "bo"] { _ = vote(join(name, :volunteer), "b2", :destroyed) }
    cora = join("cora", :coordinator)
    expect range(cora.get("/squares/s2")) == "1..3"
    expect range(cora.get("/districts/east/villages/bazar")) == "1..2"
    expect range(cora.get("/districts/west/villages/bazar")) == "0..1"
    expect column(cora.get("/districts/west/villages"), "code") == "bazar ridge"

    first = cora.get("/squares?limit=1")
    expect column(first, "code") == "s1" and range(first, "items.0.") == "0..1"
    second = cora.get("/squares?after={first.text_at("next")}")
    expect column(second, "code") == "s2" and range(second, "items.0.") == "1..3"
  })
}

test "a place with no buildings isn't found, and so never looks undamaged" {
  with_server(() => {
    register(["b1 east bazar s1"])
    scene.move(["b1 west ridge s2"])
    for path in ["/squares/s1", "/districts/east/villages", "/districts/west/villages/bazar"] {
      expect admin().get(path).status() == 404
    }
  })
}

test "the totals are for validators and coordinators" {
  with_server(() => {
    register(["b1 d v s"])
    clients = [
      anonymous(),
      join("ann", :volunteer),
      join("val", :validator),
      join("cora", :coordinator),
    ]
    for path in ["/squares", "/squares/s", "/districts/d/villages", "/districts/d/villages/v"] {
      expect clients.map(client => client.get(path).status()) == [401, 403, 200, 200]
    }
  })
}
