// Compares the whole server with the slow model in model.tests, and checks how it starts.
import keys
import random
import server/scenarios { becomes_true, checkpoint, start }
import server/test_db
import ./driver { line, send }
import ./expected {
  expect_same_evidence, expect_same_queues, expect_same_reports, expect_same_work, work_of,
}
import ./model { District, House, Plot, Spot, Square, Step, Village, Voter, World, code_at }
import ./scene { Team, register, rule, vote, with_server }
import ./verdict { Answer }

with scenarios, Keys, keys.KeyChecks = scene.fake_keys()

type Steps = List<Step> where it.size <= 24

// Most houses begin with two votes that agree, or few ranges would ever part, and some with a
// ruling. The reports are read before the steps too, so that one which is kept from then would
// show.
test "the server agrees with a plain model" (seed: u32, steps: Steps) {
  set_time_limit(5m)
  with_server(() => {
    team = Team()
    (voters, val) = ([team.ann, team.bob, team.cy], team.val)
    var rng = random.new(seed), plots = List<Plot>()
    for house in House.all {
      spot = Spot {
        district: District.all[rng.below(District.all.size)],
        village: Village.all[rng.below(Village.all.size)],
        square: Square.all[rng.below(Square.all.size)],
      }

      register([line(house.name, spot)])
      answers: [Answer?; 6] = [none, :obscured, :undamaged, :major, :destroyed, :destroyed]
      first = answers[rng.below(answers.size)]
      votes = [first, if rng.below(6) == 0 { none } else { first }, none]
      for at, cast in votes {
        if cast is some(answer) { expect vote(voters[at], house.name, answer).status() == 200 }
      }

      rulings: [Answer?; 8] = [none, none, none, none, none, :obscured, :obscured, :destroyed]
      ruling = rulings[rng.below(rulings.size)]
      if ruling is some(answer) { expect rule(val, house.name, answer).status() == 200 }
      plots.push(Plot { spot, votes, ruling })
    }

    expect_same_reports(plots)
    var world = World { plots }
    for step in steps {
      replied = send(team, step, world.plots)
      expect replied == world.apply(step)

      listed = val.get("/buildings")
      expect scene.column(listed, "verdict") == world.plots.map(plot => plot.verdict()).join(" ")
      expect scene.column(listed, "picture") == world.plots.map(plot => plot.picture.name).join(" ")
      expect_same_queues(val, world.plots)
      for voter in Voter.all {
        work = voters[Int(voter)].get("/buildings?not_voted_by={voter.name}")
        expect scene.column(work, "code") == work_of(world.plots, voter, _ => true).join(" ")
      }
    }

    expect_same_reports(world.plots)
    expect_same_work(voters[Int(Voter.bob)], :bob, world.plots)
    for at, plot in world.plots { expect_same_evidence(voters, code_at(at), plot) }
  })
}

fn expect_refusal_to_start() {
  test_db.run(main, database.Migrations.steps, autostart: false, () => {
    since = checkpoint()
    start([])
    expect becomes_true(1m, () => since.exit_codes() == [2])
    expect since.was_logged("ADMIN_TOKEN")
  })
}

test "the server doesn't start without an admin's token"
    with Keys, keys.KeyChecks = keys.FakeKeys.with_keys([("DATABASE_URL", "".bytes)]) {
  expect_refusal_to_start()
}

test "the server doesn't start with an admin's token of 15 bytes"
    with Keys, keys.KeyChecks = keys.FakeKeys.with_keys([
      ("DATABASE_URL", "".bytes),
      ("ADMIN_TOKEN", "fifteen-bytes-x".bytes),
    ]) {
  expect_refusal_to_start()
}
