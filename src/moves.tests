// What becomes of a building's grade when it's moved among squares that have had pictures.
import keys
import tasks
import server/scenarios
import ./driver { before_a_picture, line, of_two_squares, play, saved_states, send, world_of }
import ./model { House, Picture, PictureCode, Square, Step, code_at, in_square }
import ./scene { Team, admin, both_orders, with_server }
import ./verdict { Answer }

with scenarios, Keys, keys.KeyChecks = scene.fake_keys()

// ## Any moves, against the model

// In each round, two houses may be graded, then a picture is taken, and then one batch moves both.
data Round { agreed: [Answer?; 2], ruled: [Answer?; 2], picture: Picture, moved_to: [Square; 2] }

// The harm is judged by when things were sent, and not by the model's rule for moves.
test "no move leaves a building standing on a word from before its new square's aftershock" (
  rounds: [Round; 4],
) {
  set_time_limit(5m)
  with_server(() => {
    team = Team()

    // The last four stay put, so that every square can be pictured.
    var world = world_of([Square.s1, :s2, :s1, :s2, :s3, :s4].map(in_square))
    var voted_in = [-1; 2], ruled_in = [-1; 2], shaken_in = [-1; 4]
    for now, round in rounds {
      var steps = List<Step>()
      for at, house in House.all[..2] {
        if round.agreed[at] is some(answer) {
          steps.extend([Step.cast(:ann, house, answer), :cast(:bob, house, answer)])
          voted_in[at] = now
        }

        if round.ruled[at] is some(answer) {
          steps.push(:give(house, answer))
          ruled_in[at] = now
        }
      }

      steps.push(:record(PictureCode.all[now + 1], round.picture))
      if round.picture.reason == :aftershock {
        for square in round.picture.named() { shaken_in[Int(square)] = now }
      }

      play(team, steps, edit world)
      lines = [0, 1].map(at => line(code_at(at), in_square(round.moved_to[at])))
      scene.move(lines.map(text => text[..]))
      for at, square in round.moved_to {
        shown = admin().get("/buildings/{code_at(at)}")
        if shown.text_at("building.verdict") is "undamaged" | "minor" | "major" {
          graded_in = if shown.json_at("ruling") == "null" { voted_in[at] } else { ruled_in[at] }
          expect graded_in > shaken_in[Int(square)]
        }

        world.move(House.all[at], in_square(square))
      }
    }

    expect saved_states() == world.states()
  })
}

const rivals_of_a_move: List<Step> = [
  :cast_from(:first, :bob, :h2, :undamaged),
  :give_from(:first, :h2, :major),
  :give_from(:p1, :h2, :major),
  :move(:h2, in_square(:s1)),
  :move(:h2, in_square(:s2)),
  :move(:h2, in_square(:s4)),
  :record(:p2, Picture { reason: :aftershock, squares: [true, false, false, false] }),
]

test "a move into a shaken square and a request that overlaps it act as if one came first" {
  set_time_limit(5m)
  steps: List<Step> = [:move(:h2, in_square(:s1)), each(rivals_of_a_move)]
  with_server(() => {
    team = Team()
    var world = before_a_picture(team)
    play(team, [:cast(:ann, :h2, :undamaged), :record(:p1, of_two_squares)], edit world)
    possible = both_orders(world, (after, at) => after.apply(steps[at]), after => after.states())

    replies = simulate(only: [], () => tasks.map_index(2, at => send(team, steps[at], world.plots)))
    expect possible.has((replies, saved_states()))
  })
}
