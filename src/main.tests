// Compares the whole server with a slow model, which is written from SPEC.md and NOTES.md, and
// calls none of the server's code. Whole replies are compared, so one with an extra field fails.
import json { Json }
import keys
import random
import tasks
import server/scenarios { TestClient, kill, start }
import ./scene { admin, join, register, rule, vote, with_server }
import ./verdict { Answer }

with scenarios, Keys, keys.KeyChecks = scene.fake_keys()

// The cases of each are in the order of their names, as a reply's list is.
type Voter = ann | bo | cy
type House = h0 | h1 | h2 | h3 | h4 | h5 | h6 | h7 | h8 | h9
type District = east | hill | north | south | west
type Village = bazar | ridge
type Square = s1 | s2 | s3 | s4

data Spot { district: District, village: Village, square: Square }

type Step =
  | cast(Voter, House, Answer)
  | withdraw(Voter, House)
  | give(House, Answer)
  | lift(House)
  | move(House, Spot)
  | crash

type Steps = List<Step> where it.size <= 24
type Score = Decimal(6)

data Plot { spot: Spot, votes: [Answer?; 3] = [none, none, none], ruling: Answer? = none }

fn Plot.verdict(self) -> Text {
  if @ruling is some(answer) { return answer.name }
  cast = @votes.filter_map(each_vote => each_vote)
  if cast is [] | [_] { return "unseen" }
  winner = cast.first_where(a => cast.count(b => a == b) > cast.count(b => a != b))
  winner?.name else "disputed"
}

fn Plot.is_open(self) -> Bool { @verdict() is "unseen" | "obscured" | "disputed" }

// Whether a validator could still do something about it.
fn Plot.needs_a_validator(self) -> Bool { @is_open() and @ruling != :obscured }

data Bounds is Json { low: Int, high: Int }

fn bounds(plots: [Plot]) -> Bounds {
  Bounds {
    low: plots.count(plot => plot.verdict() == "destroyed"),
    high: plots.count(plot => plot.verdict() is not "undamaged" | "minor" | "major"),
  }
}

fn inside(plots: [Plot], district: District) -> List<Plot> {
  plots.filter(plot => plot.spot.district == district)
}

fn districts_of(plots: [Plot]) -> List<District> {
  District.all.filter(district => not inside(plots, district).is_empty())
}

// In millionths. It finds what a pair needs by counting the values that their ranges would have to
// give up.
fn impact_of(plots: [Plot], square: Square, counts: fn(Plot) -> Bool) -> Int {
  var total = 0
  for at, a in districts_of(plots) {
    for b in districts_of(plots)[..at] {
      (in_a, in_b) = (bounds(inside(plots, a)), bounds(inside(plots, b)))
      var needed = 0
      while in_a.low + needed <= in_b.high and in_b.low + needed <= in_a.high { needed += 1 }
      held = (inside(plots, a) + inside(plots, b)).count(
        plot => counts(plot) and plot.spot.square == square
      )
      if needed > 0 { total += (min(held, needed) * 1_000_000).ceil_div(needed) }
    }
  }

  total
}

// ## The replies that the model expects

data Positions is Json { first: Int, last: Int }

data Total is Json {
  code: Text,
  buildings: Int,
  destroyed: Bounds,
  verdicts: Map<Text, Int>,
  rank: Positions? = none,
}

fn total(code: Str, plots: [Plot]) -> Total {
  names = ["unseen", "obscured", "disputed", "undamaged", "minor", "major", "destroyed"]
  Total {
    code,
    buildings: plots.size,
    destroyed: bounds(plots),
    verdicts: Map.of(names, name => (Text(name), plots.count(plot => plot.verdict() == name))),
  }
}

// A place with no buildings isn't listed, and isn't found.
fn expect_totals(path: Str, totals: [Total]) {
  for expected in totals {
    shown = admin().get("{path}/{expected.code}")
    if expected.buildings == 0 {
      expect shown.status() == 404
    } else {
      expect shown.body == json.encode(expected)
    }
  }

  listed = totals.filter(expected => expected.buildings > 0)
  if listed.is_empty() {
    expect admin().get(path).status() == 404
  } else {
    expect admin().get(path).json_at("items") == json.encode(listed)
  }
}

fn expect_same_places(plots: [Plot]) {
  expect_totals("/squares", Square.all.map(square => {
    total(square.name, plots.filter(plot => plot.spot.square == square))
  }))

  for district in District.all {
    expect_totals("/districts/{district.name}/villages", Village.all.map(village => {
      total(village.name, inside(plots, district).filter(plot => plot.spot.village == village))
    }))
  }
}

data Compared is Json {
  district: Total,
  worse_than: List<Text>,
  better_than: List<Text>,
  overlaps: List<Text>,
}

fn expect_same_districts(plots: [Plot]) {
  all = districts_of(plots)
    .map(district => total(district.name, inside(plots, district)))
    .sorted_by(other => (-other.destroyed.high, -other.destroyed.low))

  var listed = List<Total>()
  for own in all {
    below = all.filter(other => other.destroyed.high < own.destroyed.low).map(other => other.code)
    above = all.filter(other => other.destroyed.low > own.destroyed.high).map(other => other.code)
    rest = all.map(other => other.code).filter(code => not (below + above + [own.code]).has(code))
    ranked = Total { ..own, rank: Positions { first: above.size + 1, last: all.size - below.size } }
    expect admin().get("/districts/{own.code}").body == json.encode(Compared {
      district: ranked,
      worse_than: below,
      better_than: above,
      overlaps: rest,
    })

    listed.push(ranked)
  }

  expect admin().get("/districts").json_at("items") == json.encode(listed)
  for district in District.all.filter(district => not districts_of(plots).has(district)) {
    expect admin().get("/districts/{district.name}").status() == 404
  }
}

data Pressing is Json { square: Text, impact: Score, uncertain: Int, districts: List<Text> }

fn most_pressing(plots: [Plot], counts: fn(Plot) -> Bool) -> Text {
  squares = Square.all.map(square => {
    open = plots.filter(plot => plot.spot.square == square and counts(plot))
    Pressing {
      square: square.name,
      impact: Score.units(impact_of(plots, square, counts)),
      uncertain: open.size,
      districts: districts_of(open).map(district => Text(district.name)),
    }
  })

  waiting = squares.filter(square => square.uncertain > 0)
  json.encode(waiting.sorted_by(square => (-square.impact, -square.uncertain)))
}

fn queue_of(plots: [Plot]) -> Text { most_pressing(plots, plot => plot.needs_a_validator()) }

fn expect_same_queues(client: TestClient, plots: [Plot]) {
  expect client.get("/queue").json_at("items") == queue_of(plots)
  expect client.get("/retakes").json_at("items")
    == most_pressing(plots, plot => plot.verdict() == "obscured")
}

fn expect_same_reports(plots: [Plot]) {
  expect_same_places(plots)
  expect_same_districts(plots)
  expect_same_queues(admin(), plots)
}

fn expect_same_evidence(voters: [TestClient], house: House, plot: Plot) {
  for at, voter in voters {
    shown = voter.get("/buildings/{house.name}")
    expect shown.json_at("my_vote") == json.encode(plot.votes[at])
    for answer in Answer.all {
      expect shown.int_at("votes.{answer.name}") == plot.votes.count(cast => cast == answer)
    }

    if plot.ruling is some(answer) {
      expect shown.text_at("ruling.answer") == answer.name
    } else {
      expect shown.json_at("ruling") == "null"
    }
  }
}

// ## The tests

fn line(house: House, spot: Spot) -> Text {
  "{house.name} {spot.district.name} {spot.village.name} {spot.square.name}"
}

// Most houses begin with two votes that agree, or few ranges would ever part, and some with a
// ruling. The reports are read before the steps too, so that one which is kept from then would
// show.
test "the server agrees with a plain model" (seed: u32, steps: Steps) {
  set_time_limit(5m)
  with_server(() => {
    voters = Voter.all.map(voter => join(voter.name, :volunteer))
    val = join("val", :validator)
    var rng = random.new(seed), plots = List<Plot>()
    for house in House.all {
      spot = Spot {
        district: District.all[rng.below(District.all.size)],
        village: Village.all[rng.below(Village.all.size)],
        square: Square.all[rng.below(Square.all.size)],
      }

      register([line(house, spot)])
      answers: [Answer?; 6] = [none, :obscured, :undamaged, :major, :destroyed, :destroyed]
      first = answers[rng.below(answers.size)]
      votes = [first, if rng.below(6) == 0 { none } else { first }, none]
      for at, cast in votes {
        if cast is some(answer) { expect vote(voters[at], house.name, answer).status() == 200 }
      }

      rulings: [Answer?; 8] = [none, none, none, none, none, :obscured, :obscured, :destroyed]
      ruling = rulings[rng.below(rulings.size)]
      if ruling is some(answer) { expect rule(val, house.name, answer).status() == 200 }
      plots.push(Plot { spot, votes, ruling })
    }

    expect_same_reports(plots)
    for step in steps {
      match step {
        :cast(voter, house, answer) => {
          plots[Int(house)].votes[Int(voter)] = answer
          expect vote(voters[Int(voter)], house.name, answer).status() == 200
        }
        :withdraw(voter, house) => {
          plots[Int(house)].votes[Int(voter)] = none
          expect voters[Int(voter)].delete("/buildings/{house.name}/vote").status() == 200
        }
        :give(house, answer) => {
          plots[Int(house)].ruling = answer
          expect rule(val, house.name, answer).status() == 200
        }
        :lift(house) => {
          plots[Int(house)].ruling = none
          expect val.delete("/buildings/{house.name}/ruling").status() == 200
        }
        :move(house, spot) => {
          plots[Int(house)].spot = spot
          scene.move([line(house, spot)])
        }
        :crash => {
          kill()
          start([])
        }
      }

      expect scene.column(val.get("/buildings"), "verdict")
        == plots.map(plot => plot.verdict()).join(" ")
      expect_same_queues(val, plots)
    }

    expect_same_reports(plots)
    for house in House.all { expect_same_evidence(voters, house, plots[Int(house)]) }
  })
}

test "whatever fails, a vote is saved with its verdict or not at all" {
  set_time_limit(5m)
  with_server(() => {
    register(["b1 d v s"])
    voters = [join("ann", :volunteer), join("bo", :volunteer)]
    answers = [Answer.destroyed, Answer.minor]

    // Each answer has a vote already, so that either new one would decide the verdict.
    for answer in answers { _ = vote(join(answer.name, :volunteer), "b1", answer) }
    replies = simulate(() => tasks.map_index(2, at => vote(voters[at], "b1", answers[at])))

    shown = admin().get("/buildings/b1")
    saved = answers.map(answer => shown.int_at("votes.{answer.name}") - 1)
    for at in 0..2 {
      if replies[at].end is :status(200) { expect saved[at] == 1 }
    }

    expect shown.text_at("building.verdict") == match saved {
      [0, 0] => "disputed"
      [1, 0] => "destroyed"
      [0, 1] => "minor"
      [1, 1] => "disputed"
      else => panic("a vote was counted twice")
    }
  })
}

// The queue reads the districts and the squares. Here the move empties one district and starts
// another, and the vote changes a range, so reads from two moments would panic or fit no state.
test "a queue that's read while a vote and a move are saved is the queue of one moment" {
  set_time_limit(5m)
  with_server(() => {
    at = Spot { district: :east, village: :bazar, square: :s1 }
    spots = [Spot { ..at, district: :hill }, at, Spot { ..at, square: :s2 }]
    spots_after = [Spot { ..at, district: :north, square: :s3 }, spots[1], spots[2]]
    for number, spot in spots { register([line(House.all[number], spot)]) }
    ann = join("ann", :volunteer)
    expect vote(join("bo", :volunteer), "h1", :destroyed).status() == 200

    var possible = List<Text>()
    for layout in [spots, spots_after] {
      for cast in [none, some(Answer.destroyed)] {
        var plots = layout.map(spot => Plot { spot })
        plots[1].votes = [cast, :destroyed, none]
        possible.push(queue_of(plots))
      }
    }

    replies = simulate(only: [], () => tasks.map_index(4, task => match task {
      0 => vote(ann, "h1", :destroyed)
      1 => admin().post("/buildings", scene.with_move(scene.batch([line(:h0, spots_after[0])])))
      else => admin().get("/queue")
    }))

    expect replies.map(reply => reply.status()) == [200, 200, 200, 200]
    for reply in replies[2..] { expect possible.has(reply.json_at("items")) }
    expect admin().get("/queue").json_at("items") == possible[3]
  })
}
