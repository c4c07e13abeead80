// What becomes of a building's grade when it's moved among squares that have had pictures.
import keys
import tasks
import server/scenarios
import ./driver { before_a_picture, line, of_two_squares, play, saved_states, send, world_of }
import ./model { House, Picture, PictureCode, Square, Step, code_at, in_square }
import ./scene {
  Team, admin, both_orders, column, history, range_of_square, record, refusal, register, rule,
  state, vote, with_server,
}
import ./verdict { Answer }

with scenarios, Keys, keys.KeyChecks = scene.fake_keys()

test "a move into a shaken square reopens a building once, and later moves keep its new grade" {
  with_server(() => {
    team = Team()
    register(["a1 a v s9", "a2 a v s1", "a3 a v s9"])
    for building in ["a1", "a2"] { team.agree(building, :undamaged) }
    _ = vote(team.ann, "a3", :minor)
    _ = rule(team.val, "a3", :destroyed)
    expect record(team.cora, "p1", :aftershock, ["s1"]).status() == 200

    // The second time changes nothing.
    for _ in 0..2 {
      scene.move(["a1 a v s1", "a3 a v s1"])
      expect state("a1") == "unseen p1:"
        and history("a1") == ["undamaged first: undamaged undamaged"]
      expect state("a3") == "destroyed p1: ruled destroyed"
      expect history("a3") == ["destroyed first: minor ruled destroyed"]
      expect range_of_square("s1") == "1..3"
      expect column(team.ann.get("/buildings?not_voted_by=ann"), "code") == "a1 a2 a3"
    }

    expect refusal(vote(team.ann, "a1", :minor)) == "409 stale_picture"
    team.agree("a1", :minor, "p1")
    expect range_of_square("s1") == "1..2"
    for line in ["a1 a w s1", "a1 a w s8"] {
      scene.move([line])
      expect state("a1") == "minor p1: minor minor" and history("a1").size == 1
    }
  })
}

test "a move between pictured squares only reopens a building that missed an aftershock" {
  with_server(() => {
    team = Team()
    register(["b1 b v s2", "b2 b v s3", "b3 b v s4"])
    expect record(team.cora, "p2", :aftershock, ["s2", "s3"]).status() == 200
    team.agree("b1", :major, "p2")
    team.agree("b3", :major, "first")
    expect record(team.cora, "p3", :clearer, ["s3", "s4"]).status() == 200
    expect state("b3") == "major p3: major major"

    scene.move(["b1 b v s3", "b3 b v s3"])
    expect state("b1") == "major p2: major major" and state("b3") == "unseen p3:"
    expect history("b3") == ["major p3: major major", "major first: major major"]
    expect range_of_square("s3") == "0..2"
  })
}

test "a destroyed building that's moved into a shaken square keeps its votes, under that picture" {
  with_server(() => {
    team = Team()
    register(["a1 a v s1", "b1 b v s2"])
    team.agree("b1", :destroyed)
    expect record(team.cora, "p2", :clearer, ["s1"]).status() == 200
    expect record(team.cora, "p3", :aftershock, ["s1"]).status() == 200
    scene.move(["b1 b v s1"])
    expect state("b1") == "destroyed p3: destroyed destroyed"
    expect refusal(vote(team.cy, "b1", :minor, "first")) == "409 stale_picture"
  })
}

test "a building that enters a shaken square takes its picture, even an older one, each time" {
  with_server(() => {
    team = Team()
    register(["a1 a v s1", "a2 a v s2"])
    expect record(team.cora, "p1", :aftershock, ["s1"]).status() == 200
    expect record(team.cora, "p2", :clearer, ["s2"]).status() == 200
    team.agree("a2", :minor, "p2")
    scene.move(["a2 a v s1"])
    expect state("a2") == "unseen p1:"
    expect history("a2") == ["minor p2: minor minor", "unseen first:"]
    expect refusal(vote(team.ann, "a2", :minor, "p2")) == "409 stale_picture"

    team.agree("a2", :major, "p1")
    scene.move(["a2 a v s3"])
    expect state("a2") == "major p1: major major"
    scene.move(["a2 a v s1"])
    expect state("a2") == "unseen p1:"
    expect history("a2") == ["major p1: major major", "minor p2: minor minor", "unseen first:"]
    expect scene.range_of("a") == "0..2"
  })
}

// ## Any moves, against the model

// In each round, two houses may be graded, then a picture is taken, and then one batch moves both.
data Round { agreed: [Answer?; 2], ruled: [Answer?; 2], picture: Picture, moved_to: [Square; 2] }

// The harm is judged by when things were sent, and not by the model's rule for moves.
test "no move leaves a building standing on a word from before its new square's aftershock" (
  rounds: [Round; 4],
) {
  set_time_limit(5m)
  with_server(() => {
    team = Team()

    // The last four stay put, so that every square can be pictured.
    var world = world_of([Square.s1, :s2, :s1, :s2, :s3, :s4].map(in_square))
    var voted_in = [-1; 2], ruled_in = [-1; 2], shaken_in = [-1; 4]
    for now, round in rounds {
      var steps = List<Step>()
      for at, house in House.all[..2] {
        if round.agreed[at] is some(answer) {
          steps.extend([Step.cast(:ann, house, answer), :cast(:bob, house, answer)])
          voted_in[at] = now
        }

        if round.ruled[at] is some(answer) {
          steps.push(:give(house, answer))
          ruled_in[at] = now
        }
      }

      steps.push(:record(PictureCode.all[now + 1], round.picture))
      if round.picture.reason == :aftershock {
        for square in round.picture.named() { shaken_in[Int(square)] = now }
      }

      play(team, steps, edit world)
      lines = [0, 1].map(at => line(code_at(at), in_square(round.moved_to[at])))
      scene.move(lines.map(text => text[..]))
      for at, square in round.moved_to {
        shown = admin().get("/buildings/{code_at(at)}")
        if shown.text_at("building.verdict") is "undamaged" | "minor" | "major" {
          graded_in = if shown.json_at("ruling") == "null" { voted_in[at] } else { ruled_in[at] }
          expect graded_in > shaken_in[Int(square)]
        }

        world.move(House.all[at], in_square(square))
      }
    }

    expect saved_states() == world.states()
  })
}

const rivals_of_a_move: List<Step> = [
  :cast_from(:first, :bob, :h2, :undamaged),
  :give_from(:first, :h2, :major),
  :give_from(:p1, :h2, :major),
  :move(:h2, in_square(:s1)),
  :move(:h2, in_square(:s2)),
  :move(:h2, in_square(:s4)),
  :record(:p2, Picture { reason: :aftershock, squares: [true, false, false, false] }),
]

test "a move into a shaken square and a request that overlaps it act as if one came first" {
  set_time_limit(5m)
  steps: List<Step> = [:move(:h2, in_square(:s1)), each(rivals_of_a_move)]
  with_server(() => {
    team = Team()
    var world = before_a_picture(team)
    play(team, [:cast(:ann, :h2, :undamaged), :record(:p1, of_two_squares)], edit world)
    possible = both_orders(world, (after, at) => after.apply(steps[at]), after => after.states())

    replies = simulate(only: [], () => tasks.map_index(2, at => send(team, steps[at], world.plots)))
    expect possible.has((replies, saved_states()))
  })
}
