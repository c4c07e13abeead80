// Compares the whole server with the slow model in model.tests.
import keys
import random
import tasks
import server/scenarios
import ./driver { before_a_picture, line, of_two_squares, play, saved_states, send, world_of }
import ./expected {
  expect_same_evidence, expect_same_queues, expect_same_reports, expect_same_work, queue_of,
  read_work, work_of,
}
import ./model {
  District, House, Picture, PictureCode, Plot, Spot, Square, Step, Village, Voter, World, code_at,
  in_square,
}
import ./scene { Team, admin, both_orders, join, record, register, rule, vote, with_server }
import ./verdict { Answer }

with scenarios, Keys, keys.KeyChecks = scene.fake_keys()

type Steps = List<Step> where it.size <= 24

// Most houses begin with two votes that agree, or few ranges would ever part, and some with a
// ruling. The reports are read before the steps too, so that one which is kept from then would
// show.
test "the server agrees with a plain model" (seed: u32, steps: Steps) {
  set_time_limit(5m)
  with_server(() => {
    team = Team()
    (voters, val) = ([team.ann, team.bob, team.cy], team.val)
    var rng = random.new(seed), plots = List<Plot>()
    for house in House.all {
      spot = Spot {
        district: District.all[rng.below(District.all.size)],
        village: Village.all[rng.below(Village.all.size)],
        square: Square.all[rng.below(Square.all.size)],
      }

      register([line(house.name, spot)])
      answers: [Answer?; 6] = [none, :obscured, :undamaged, :major, :destroyed, :destroyed]
      first = answers[rng.below(answers.size)]
      votes = [first, if rng.below(6) == 0 { none } else { first }, none]
      for at, cast in votes {
        if cast is some(answer) { expect vote(voters[at], house.name, answer).status() == 200 }
      }

      rulings: [Answer?; 8] = [none, none, none, none, none, :obscured, :obscured, :destroyed]
      ruling = rulings[rng.below(rulings.size)]
      if ruling is some(answer) { expect rule(val, house.name, answer).status() == 200 }
      plots.push(Plot { spot, votes, ruling })
    }

    expect_same_reports(plots)
    var world = World { plots }
    for step in steps {
      replied = send(team, step, world.plots)
      expect replied == world.apply(step)

      listed = val.get("/buildings")
      expect scene.column(listed, "verdict") == world.plots.map(plot => plot.verdict()).join(" ")
      expect scene.column(listed, "picture") == world.plots.map(plot => plot.picture.name).join(" ")
      expect_same_queues(val, world.plots)
      for voter in Voter.all {
        work = voters[Int(voter)].get("/buildings?not_voted_by={voter.name}")
        expect scene.column(work, "code") == work_of(world.plots, voter, _ => true).join(" ")
      }
    }

    expect_same_reports(world.plots)
    expect_same_work(voters[Int(Voter.bob)], :bob, world.plots)
    for at, plot in world.plots { expect_same_evidence(voters, code_at(at), plot) }
  })
}

test "whatever fails, a vote is saved with its verdict or not at all" {
  set_time_limit(5m)
  with_server(() => {
    register(["b1 d v s"])
    voters = [join("ann", :volunteer), join("bob", :volunteer)]
    answers = [Answer.destroyed, Answer.minor]

    // Each answer has a vote already, so that either new one would decide the verdict.
    for answer in answers { _ = vote(join(answer.name, :volunteer), "b1", answer) }
    replies = simulate(() => tasks.map_index(2, at => vote(voters[at], "b1", answers[at])))

    shown = admin().get("/buildings/b1")
    saved = answers.map(answer => shown.int_at("votes.{answer.name}") - 1)
    for at in 0..2 {
      if replies[at].end is :status(200) { expect saved[at] == 1 }
    }

    expect shown.text_at("building.verdict") == match saved {
      [0, 0] => "disputed"
      [1, 0] => "destroyed"
      [0, 1] => "minor"
      [1, 1] => "disputed"
      else => panic("a vote was counted twice")
    }
  })
}

// The queue reads the districts and the squares. Here the move empties one district and starts
// another, and the vote changes a range, so reads from two moments would panic or fit no state.
test "a queue that's read while a vote and a move are saved is the queue of one moment" {
  set_time_limit(5m)
  with_server(() => {
    at = Spot { district: :east, village: :bazar, square: :s1 }
    spots = [Spot { ..at, district: :hill }, at, Spot { ..at, square: :s2 }]
    spots_after = [Spot { ..at, district: :north, square: :s3 }, spots[1], spots[2]]
    _ = world_of(spots)
    ann = join("ann", :volunteer)
    expect vote(join("bob", :volunteer), "h1", :destroyed).status() == 200

    var possible = List<Text>()
    for layout in [spots, spots_after] {
      for cast in [none, some(Answer.destroyed)] {
        var plots = layout.map(spot => Plot { spot })
        plots[1].votes = [cast, :destroyed, none]
        possible.push(queue_of(plots))
      }
    }

    replies = simulate(only: [], () => tasks.map_index(4, task => match task {
      0 => vote(ann, "h1", :destroyed)
      1 => admin().post("/buildings", scene.with_move(scene.batch([line("h0", spots_after[0])])))
      else => admin().get("/queue")
    }))

    expect replies.map(reply => reply.status()) == [200, 200, 200, 200]
    for reply in replies[2..] { expect possible.has(reply.json_at("items")) }
    expect admin().get("/queue").json_at("items") == possible[3]
  })
}

// ## Pictures that overlap other requests

const rivals: List<Step> = [
  :cast_from(:first, :bob, :h0, :undamaged),
  :cast_from(:p1, :bob, :h0, :undamaged),
  :give_from(:first, :h1, :major),
  :withdraw(:ann, :h0),
  :lift_from(:first, :h1),
  :lift_from(:p1, :h1),
  :add(in_square(:s1)),
  :move(:h2, in_square(:s1)),
  :move(:h0, in_square(:s3)),
  :record(:p1, of_two_squares),
  :record(:p1, Picture { reason: :aftershock, squares: [false, false, true, false] }),
  :record(:p2, Picture { reason: :clearer, squares: [true, true, true, false] }),
]

test "a picture and a request that overlaps it are saved or refused as if one came first" {
  set_time_limit(5m)
  steps: List<Step> = [:record(:p1, of_two_squares), each(rivals)]
  with_server(() => {
    team = Team()
    world = before_a_picture(team)

    // The building that's added last shows which picture is s1's latest.
    possible = both_orders(
      world,
      (after, at) => after.apply(steps[at]),
      after => {
        _ = after.apply(:add(in_square(:s1)))
        after.states()
      },
    )

    // One account's writes take turns anyway, so a second picture is the admin's.
    teams = [copy team, Team { ..copy team, cora: admin() }]
    replies = simulate(only: [], () => {
      tasks.map_index(2, at => send(teams[at], steps[at], world.plots))
    })

    register([line("z", in_square(:s1))])
    expect possible.has((replies, saved_states()))
  })
}

test "whatever fails, a picture is recorded once, for all of its squares or for none" {
  set_time_limit(5m)
  with_server(() => {
    team = Team()
    before = before_a_picture(team)
    var after = copy before
    expected = after.record(:p1, of_two_squares)

    reply = simulate(() => record(team.cora, "p1", :aftershock, ["s1", "s2"]))
    saved = saved_states()
    expect saved == after.states() or (saved == before.states() and reply.end is not :status(200))

    expect send(team, :record(:p1, of_two_squares), before.plots) == expected
    expect saved_states() == after.states()
  })
}

// ## Moves among aftershocks

// In each round, two houses may be graded, then a picture is taken, and then one batch moves both.
data Round { agreed: [Answer?; 2], ruled: [Answer?; 2], picture: Picture, moved_to: [Square; 2] }

// The harm is judged by when things were sent, and not by the model's rule for moves.
test "no move leaves a building standing on a word from before its new square's aftershock" (
  rounds: [Round; 4],
) {
  set_time_limit(5m)
  with_server(() => {
    team = Team()

    // The last four stay put, so that every square can be pictured.
    var world = world_of([Square.s1, :s2, :s1, :s2, :s3, :s4].map(in_square))
    var voted_in = [-1; 2], ruled_in = [-1; 2], shaken_in = [-1; 4]
    for now, round in rounds {
      var steps = List<Step>()
      for at, house in House.all[..2] {
        if round.agreed[at] is some(answer) {
          steps.extend([Step.cast(:ann, house, answer), :cast(:bob, house, answer)])
          voted_in[at] = now
        }

        if round.ruled[at] is some(answer) {
          steps.push(:give(house, answer))
          ruled_in[at] = now
        }
      }

      steps.push(:record(PictureCode.all[now + 1], round.picture))
      if round.picture.reason == :aftershock {
        for square in round.picture.named() { shaken_in[Int(square)] = now }
      }

      play(team, steps, edit world)
      lines = [0, 1].map(at => line(code_at(at), in_square(round.moved_to[at])))
      scene.move(lines.map(text => text[..]))
      for at, square in round.moved_to {
        shown = admin().get("/buildings/{code_at(at)}")
        if shown.text_at("building.verdict") is "undamaged" | "minor" | "major" {
          graded_in = if shown.json_at("ruling") == "null" { voted_in[at] } else { ruled_in[at] }
          expect graded_in > shaken_in[Int(square)]
        }

        world.move(House.all[at], in_square(square))
      }
    }

    expect saved_states() == world.states()
  })
}

const rivals_of_a_move: List<Step> = [
  :cast_from(:first, :bob, :h2, :undamaged),
  :give_from(:first, :h2, :major),
  :give_from(:p1, :h2, :major),
  :move(:h2, in_square(:s1)),
  :move(:h2, in_square(:s2)),
  :move(:h2, in_square(:s4)),
  :record(:p2, Picture { reason: :aftershock, squares: [true, false, false, false] }),
]

test "a move into a shaken square and a request that overlaps it act as if one came first" {
  set_time_limit(5m)
  steps: List<Step> = [:move(:h2, in_square(:s1)), each(rivals_of_a_move)]
  with_server(() => {
    team = Team()
    var world = before_a_picture(team)
    play(team, [:cast(:ann, :h2, :undamaged), :record(:p1, of_two_squares)], edit world)
    possible = both_orders(world, (after, at) => after.apply(steps[at]), after => after.states())

    replies = simulate(only: [], () => tasks.map_index(2, at => send(team, steps[at], world.plots)))
    expect possible.has((replies, saved_states()))
  })
}

// ## Places that may not exist

type FewSpots = List<Spot> where it.size <= 4

fn Plot.passes(self, filters: [Text]) -> Bool {
  filters.all(filter => filter.is_empty() or @filters().has(filter))
}

// No filter, and then one for each of the names.
fn choices(field: Str, names: [Str]) -> List<Text> {
  [Text("")] + names.map(name => "&{field}={name}")
}

// The harm: a place that doesn't exist is listed as if it had no damage, or no work left.
test "a list gets 404 exactly when it names a place that has no building" (spots: FewSpots) {
  set_time_limit(5m)
  with_server(() => {
    plots = world_of(spots).plots
    ann = join("ann", :volunteer)
    for district in choices("district", District.all.map(place => place.name)) {
      for village in choices("village", Village.all.map(place => place.name)) {
        for square in choices("square", Square.all.map(place => place.name)) {
          path = "/buildings?limit=9{district}{village}{square}"
          replies = [ann.get("{path}&not_voted_by=ann"), ann.get("{path}&verdict=destroyed")]
          named: List<List<Text>> = [[district, village], [square]]
          if named.all(place => place.join("") == "" or plots.any(plot => plot.passes(place))) {
            work = work_of(plots, :ann, plot => plot.passes([district, village, square]))
            expect replies.map(reply => scene.column(reply, "code")) == [work.join(" "), ""]
          } else {
            expect replies.map(reply => reply.status()) == [404, 404]
          }
        }
      }
    }
  })
}

// ## Work lists that are read while their volunteer works

// For each page, the volunteer votes on some of its buildings, and maybe on one that's anywhere.
data Visit { on_page: [Bool; 2], elsewhere: House? }

test "a volunteer who votes between pages misses no building, and gets none twice" (
  visits: [Visit; 5],
) {
  with_server(() => {
    for house in House.all { register([line(house.name, in_square(:s1))]) }
    ann = join("ann", :volunteer)
    var voted = Set<Text>(), pages = 0
    shown = read_work(ann, :ann, "", page => {
      expect page.all(code => not voted.has(code))
      var chosen = List<Text>()
      for at, code in page {
        if visits[pages].on_page[at] { chosen.push(code) }
      }

      if visits[pages].elsewhere is some(house) { chosen.push(house.name) }
      for code in chosen { expect vote(ann, code, :minor).status() == 200 }
      voted.extend(chosen)
      pages += 1
    })

    expect Set.of(shown).size == shown.size
    expect House.all.all(house => shown.has(house.name) or voted.has(house.name))
  })
}

// The picture brings back h0 and h1 together, and the vote takes out h2.
test "a work list that's read while a vote and a picture are saved is the list of one moment" {
  set_time_limit(5m)
  with_server(() => {
    team = Team()
    world = before_a_picture(team)
    steps: List<Step> = [:cast(:ann, :h2, :minor), :record(:p1, of_two_squares)]
    possible = [steps[..0], steps[..1], steps[1..], steps[..]].map(saved => {
      var after = copy world
      for step in saved { _ = after.apply(step) }
      work_of(after.plots, :ann, _ => true).join(" ")
    })

    ann = team.ann
    lists = simulate(only: [], () => tasks.map_index(3, task => {
      if steps.get(task) is some(step) { _ = send(team, step, world.plots) }
      scene.column(ann.get("/buildings?not_voted_by=ann"), "code")
    }))

    // Each of the first two was read after its own write had been answered.
    expect lists[0] == possible[1] or lists[0] == possible[3]
    expect lists[1] == possible[2] or lists[1] == possible[3]
    expect possible.has(lists[2])
  })
}
