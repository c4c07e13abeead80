// Compares the whole server with a slow model, which is written from SPEC.md and NOTES.md, and
// calls none of the server's code. Whole replies are compared, so one with an extra field fails.
import json { Json }
import keys
import random
import tasks
import server/scenarios { Reply, TestClient, kill, start }
import ./reopening { Reason }
import ./scene { Team, admin, join, lift, record, register, rule, vote, with_server }
import ./verdict { Answer }

with scenarios, Keys, keys.KeyChecks = scene.fake_keys()

// The cases of each are in the order of their names, as a reply's list is.
type Voter = ann | bob | cy
type House = h0 | h1 | h2 | h3 | h4 | h5 | h6 | h7 | h8 | h9
type District = east | hill | north | south | west
type Village = bazar | ridge
type Square = s1 | s2 | s3 | s4
type Picture = first | p1 | p2 | p3 | p4

data Survey { reason: Reason, squares: [Bool; 4] }
data Spot { district: District, village: Village, square: Square }

// `cast`, `give` and `lift` name the building's picture, whichever that is.
type Step =
  | cast(Voter, House, Answer)
  | cast_from(Picture, Voter, House, Answer)
  | withdraw(Voter, House)
  | give(House, Answer)
  | give_from(Picture, House, Answer)
  | lift(House)
  | lift_from(Picture?, House)
  | move(House, Spot)
  | add(Spot)
  | record(Picture, Survey)
  | crash

type Steps = List<Step> where it.size <= 24
type Score = Decimal(6)

data Plot {
  spot: Spot,
  votes: [Answer?; 3] = [none, none, none],
  ruling: Answer? = none,
  picture: Picture = :first,
  earlier: List<Text> = [],  // each a `state`
}

fn Plot.verdict(self) -> Text {
  if @ruling is some(answer) { return answer.name }
  cast = @votes.filter_map(each_vote => each_vote)
  if cast is [] | [_] { return "unseen" }
  winner = cast.first_where(a => cast.count(b => a == b) > cast.count(b => a != b))
  winner?.name else "disputed"
}

fn Plot.is_open(self) -> Bool { @verdict() is "unseen" | "obscured" | "disputed" }

// Whether a validator could still do something about it.
fn Plot.needs_a_validator(self) -> Bool { @is_open() and @ruling != :obscured }

// This is in the form that scene.state gives.
fn Plot.state(self) -> Text {
  votes = Answer.all.map(answer => " {answer.name}".repeat(@votes.count(cast => cast == answer)))
  ruling = if @ruling is some(answer) { " ruled {answer.name}" } else { "" }
  "{@verdict()} {@picture.name}:{votes.join("")}{ruling}"
}

fn Plot.states(self) -> List<Text> { [@state()] + @earlier }

// The filters that it passes, as they're written in a query.
fn Plot.filters(self) -> List<Text> {
  [
    "&district={@spot.district.name}",
    "&village={@spot.village.name}",
    "&square={@spot.square.name}",
    "&verdict={@verdict()}",
  ]
}

// Returns whether it's reopened.
fn Plot.take_picture(edit self, picture: Picture, reason: Reason) -> Bool {
  @earlier.insert(0, @state())
  @picture = picture
  if reason == :clearer and not @is_open() { return false }
  if reason == :aftershock and @verdict() == "destroyed" {
    for edit cast in @votes {
      if cast != :destroyed { cast = none }
    }

    return false
  }

  @votes = [none, none, none]
  @ruling = none
  true
}

// The houses come first in `plots`, and then any buildings that were added.
data World {
  plots: List<Plot>,
  recorded: Map<Picture, (Survey, Text)> = Map(),
  latest: [Picture; 4] = [:first, :first, :first, :first],
}

fn Survey.named(self) -> List<Square> { Square.all.filter(square => @squares[Int(square)]) }

fn World.record(edit self, picture: Picture, survey: Survey) -> Text {
  if survey.named().is_empty() { return "400" }
  if @recorded.get(picture) is some((known, reply)) and known == survey { return reply }
  if @recorded.has(picture) or picture == :first { return "409 known_picture" }
  if survey.named().any(square => @plots.all(plot => plot.spot.square != square)) { return "404" }

  var reopened = 0
  for edit plot in @plots {
    if not survey.named().has(plot.spot.square) { continue }
    if plot.take_picture(picture, survey.reason) { reopened += 1 }
  }

  for square in survey.named() { @latest[Int(square)] = picture }
  reply = json.object().put("reopened", reopened).finish()
  @recorded[picture] = (survey, reply)
  reply
}

fn World.move(edit self, house: House, spot: Spot) {
  edit plot = @plots[Int(house)]
  for _, (survey, _) in @recorded {
    missed = survey.named().has(spot.square) and not survey.named().has(plot.spot.square)
    if missed and survey.reason == :aftershock {
      _ = plot.take_picture(@latest[Int(spot.square)], :aftershock)
      break
    }
  }

  plot.spot = spot
}

fn World.grade(edit self, house: House, from: Picture?, change: fn(edit Plot)) -> Text {
  edit plot = @plots[Int(house)]
  if from is some(picture) and picture != plot.picture { return "409 stale_picture" }
  change(edit plot)
  json.object().put("verdict", plot.verdict()).finish()
}

// Returns the step's reply, in the form that `outcome` gives.
fn World.apply(edit self, step: Step) -> Text {
  match step {
    :cast(voter, house, answer) => @grade(house, none, plot => plot.votes[Int(voter)] = answer)
    :cast_from(picture, voter, house, answer) =>
      @grade(house, picture, plot => plot.votes[Int(voter)] = answer)
    :withdraw(voter, house) => @grade(house, none, plot => plot.votes[Int(voter)] = none)
    :give(house, answer) => @grade(house, none, plot => plot.ruling = answer)
    :give_from(picture, house, answer) => @grade(house, picture, plot => plot.ruling = answer)
    :lift(house) => @grade(house, none, plot => plot.ruling = none)
    :lift_from(picture, house) => @grade(house, picture else :first, plot => plot.ruling = none)
    :move(house, spot) => {
      @move(house, spot)
      `{"registered":1}`
    }
    :add(spot) => {
      @plots.push(Plot { spot, picture: @latest[Int(spot.square)] })
      `{"registered":1}`
    }
    :record(picture, survey) => @record(picture, survey)
    :crash => "restarted"
  }
}

data Bounds is Json { low: Int, high: Int }

fn bounds(plots: [Plot]) -> Bounds {
  Bounds {
    low: plots.count(plot => plot.verdict() == "destroyed"),
    high: plots.count(plot => plot.verdict() is not "undamaged" | "minor" | "major"),
  }
}

fn inside(plots: [Plot], district: District) -> List<Plot> {
  plots.filter(plot => plot.spot.district == district)
}

fn districts_of(plots: [Plot]) -> List<District> {
  District.all.filter(district => not inside(plots, district).is_empty())
}

// In millionths. It finds what a pair needs by counting the values that their ranges would have to
// give up.
fn impact_of(plots: [Plot], square: Square, counts: fn(Plot) -> Bool) -> Int {
  var total = 0
  for at, a in districts_of(plots) {
    for b in districts_of(plots)[..at] {
      (in_a, in_b) = (bounds(inside(plots, a)), bounds(inside(plots, b)))
      var needed = 0
      while in_a.low + needed <= in_b.high and in_b.low + needed <= in_a.high { needed += 1 }
      held = (inside(plots, a) + inside(plots, b)).count(
        plot => counts(plot) and plot.spot.square == square
      )
      if needed > 0 { total += (min(held, needed) * 1_000_000).ceil_div(needed) }
    }
  }

  total
}

// ## The replies that the model expects

data Positions is Json { first: Int, last: Int }

data Total is Json {
  code: Text,
  buildings: Int,
  destroyed: Bounds,
  verdicts: Map<Text, Int>,
  rank: Positions? = none,
}

fn total(code: Str, plots: [Plot]) -> Total {
  names = ["unseen", "obscured", "disputed", "undamaged", "minor", "major", "destroyed"]
  Total {
    code,
    buildings: plots.size,
    destroyed: bounds(plots),
    verdicts: Map.of(names, name => (Text(name), plots.count(plot => plot.verdict() == name))),
  }
}

// A place with no buildings isn't listed, and isn't found.
fn expect_totals(path: Str, totals: [Total]) {
  for expected in totals {
    shown = admin().get("{path}/{expected.code}")
    if expected.buildings == 0 {
      expect shown.status() == 404
    } else {
      expect shown.body == json.encode(expected)
    }
  }

  listed = totals.filter(expected => expected.buildings > 0)
  if listed.is_empty() {
    expect admin().get(path).status() == 404
  } else {
    expect admin().get(path).json_at("items") == json.encode(listed)
  }
}

fn expect_same_places(plots: [Plot]) {
  expect_totals("/squares", Square.all.map(square => {
    total(square.name, plots.filter(plot => plot.spot.square == square))
  }))

  for district in District.all {
    expect_totals("/districts/{district.name}/villages", Village.all.map(village => {
      total(village.name, inside(plots, district).filter(plot => plot.spot.village == village))
    }))
  }
}

data Compared is Json {
  district: Total,
  worse_than: List<Text>,
  better_than: List<Text>,
  overlaps: List<Text>,
}

fn expect_same_districts(plots: [Plot]) {
  all = districts_of(plots)
    .map(district => total(district.name, inside(plots, district)))
    .sorted_by(other => (-other.destroyed.high, -other.destroyed.low))

  var listed = List<Total>()
  for own in all {
    below = all.filter(other => other.destroyed.high < own.destroyed.low).map(other => other.code)
    above = all.filter(other => other.destroyed.low > own.destroyed.high).map(other => other.code)
    rest = all.map(other => other.code).filter(code => not (below + above + [own.code]).has(code))
    ranked = Total { ..own, rank: Positions { first: above.size + 1, last: all.size - below.size } }
    expect admin().get("/districts/{own.code}").body == json.encode(Compared {
      district: ranked,
      worse_than: below,
      better_than: above,
      overlaps: rest,
    })

    listed.push(ranked)
  }

  expect admin().get("/districts").json_at("items") == json.encode(listed)
  for district in District.all.filter(district => not districts_of(plots).has(district)) {
    expect admin().get("/districts/{district.name}").status() == 404
  }
}

data Pressing is Json { square: Text, impact: Score, uncertain: Int, districts: List<Text> }

fn most_pressing(plots: [Plot], counts: fn(Plot) -> Bool) -> Text {
  squares = Square.all.map(square => {
    open = plots.filter(plot => plot.spot.square == square and counts(plot))
    Pressing {
      square: square.name,
      impact: Score.units(impact_of(plots, square, counts)),
      uncertain: open.size,
      districts: districts_of(open).map(district => Text(district.name)),
    }
  })

  waiting = squares.filter(square => square.uncertain > 0)
  json.encode(waiting.sorted_by(square => (-square.impact, -square.uncertain)))
}

fn queue_of(plots: [Plot]) -> Text { most_pressing(plots, plot => plot.needs_a_validator()) }

fn expect_same_queues(client: TestClient, plots: [Plot]) {
  expect client.get("/queue").json_at("items") == queue_of(plots)
  expect client.get("/retakes").json_at("items")
    == most_pressing(plots, plot => plot.verdict() == "obscured")
}

fn expect_same_reports(plots: [Plot]) {
  expect_same_places(plots)
  expect_same_districts(plots)
  expect_same_queues(admin(), plots)
}

// The buildings that are added come after the houses, by code as well.
fn code_at(at: Size) -> Text {
  if at < House.all.size { House.all[at].name } else { "n{at}" }
}

fn expect_same_evidence(voters: [TestClient], code: Str, plot: Plot) {
  for at, voter in voters {
    shown = voter.get("/buildings/{code}")
    expect shown.json_at("my_vote") == json.encode(plot.votes[at])
    expect scene.states_in(shown) == plot.states()
  }
}

fn work_of(plots: [Plot], voter: Voter, passes: fn(Plot) -> Bool) -> List<Text> {
  var codes = List<Text>()
  for at, plot in plots {
    if plot.votes[Int(voter)] is none and passes(plot) { codes.push(code_at(at)) }
  }

  codes
}

// Returns the codes on every page of a work list, two at a time, and calls `on_page` with each
// page's before it asks for the next.
fn read_work(client: TestClient, voter: Voter, filters: Str, on_page: fn([Text])) -> List<Text> {
  var codes = List<Text>(), after = ""
  loop {
    page = client.get("/buildings?not_voted_by={voter.name}{filters}&limit=2&after={after}")
    shown = scene.column(page, "code").words().map(code => Text(code))
    on_page(shown)
    codes.extend(shown)
    after = json.parse(page.body).at("next").opt_text() else return codes
    expect shown.size == 2
  }
}

// Each building's place and verdict are tried as filters, first one at a time and then together.
fn expect_same_work(client: TestClient, voter: Voter, plots: [Plot]) {
  var tried = Set<List<Text>>()
  for plot in plots {
    for filters in plot.filters().map(filter => List.filled(1, filter)) + [plot.filters()] {
      if not tried.add(filters) { continue }
      expect read_work(client, voter, filters.join(""), _ => {})
        == work_of(plots, voter, other => filters.all(filter => other.filters().has(filter)))
    }
  }
}

// ## The tests

fn line(code: Str, spot: Spot) -> Text {
  "{code} {spot.district.name} {spot.village.name} {spot.square.name}"
}

fn outcome(reply: Reply) -> Text {
  match reply.status() {
    200 => reply.body
    409 => scene.refusal(reply)
    else => "{reply.status()}"
  }
}

fn Team.voter(self, voter: Voter) -> TestClient {
  match voter {
    :ann => @ann
    :bob => @bob
    :cy => @cy
  }
}

// `plots` are as they were before the step.
fn Team.send(self, step: Step, plots: [Plot]) -> Text {
  outcome(match step {
    :cast(voter, house, answer) =>
      vote(@voter(voter), house.name, answer, plots[Int(house)].picture.name)
    :cast_from(picture, voter, house, answer) =>
      vote(@voter(voter), house.name, answer, picture.name)
    :withdraw(voter, house) => @voter(voter).delete("/buildings/{house.name}/vote")
    :give(house, answer) => rule(@val, house.name, answer, plots[Int(house)].picture.name)
    :give_from(picture, house, answer) => rule(@val, house.name, answer, picture.name)
    :lift(house) => lift(@val, house.name, plots[Int(house)].picture.name)
    :lift_from(picture, house) => lift(@val, house.name, picture?.name)
    :move(house, spot) =>
      admin().post("/buildings", scene.with_move(scene.batch([line(house.name, spot)])))
    :add(spot) => admin().post("/buildings", scene.batch([line(code_at(plots.size), spot)]))
    :record(picture, survey) =>
      record(@cora, picture.name, survey.reason, survey.named().map(square => square.name))
    :crash => {
      kill()
      start([])
      return "restarted"
    }
  })
}

// Takes each step on the server and in the model, and expects the same reply.
fn Team.play(self, steps: [Step], edit world: World) {
  for step in steps {
    replied = @send(step, world.plots)
    expect replied == world.apply(step)
  }
}

// Most houses begin with two votes that agree, or few ranges would ever part, and some with a
// ruling. The reports are read before the steps too, so that one which is kept from then would
// show.
test "the server agrees with a plain model" (seed: u32, steps: Steps) {
  set_time_limit(5m)
  with_server(() => {
    team = Team()
    (voters, val) = ([team.ann, team.bob, team.cy], team.val)
    var rng = random.new(seed), plots = List<Plot>()
    for house in House.all {
      spot = Spot {
        district: District.all[rng.below(District.all.size)],
        village: Village.all[rng.below(Village.all.size)],
        square: Square.all[rng.below(Square.all.size)],
      }

      register([line(house.name, spot)])
      answers: [Answer?; 6] = [none, :obscured, :undamaged, :major, :destroyed, :destroyed]
      first = answers[rng.below(answers.size)]
      votes = [first, if rng.below(6) == 0 { none } else { first }, none]
      for at, cast in votes {
        if cast is some(answer) { expect vote(voters[at], house.name, answer).status() == 200 }
      }

      rulings: [Answer?; 8] = [none, none, none, none, none, :obscured, :obscured, :destroyed]
      ruling = rulings[rng.below(rulings.size)]
      if ruling is some(answer) { expect rule(val, house.name, answer).status() == 200 }
      plots.push(Plot { spot, votes, ruling })
    }

    expect_same_reports(plots)
    var world = World { plots }
    for step in steps {
      replied = team.send(step, world.plots)
      expect replied == world.apply(step)

      listed = val.get("/buildings")
      expect scene.column(listed, "verdict") == world.plots.map(plot => plot.verdict()).join(" ")
      expect scene.column(listed, "picture") == world.plots.map(plot => plot.picture.name).join(" ")
      expect_same_queues(val, world.plots)
      for voter in Voter.all {
        work = voters[Int(voter)].get("/buildings?not_voted_by={voter.name}")
        expect scene.column(work, "code") == work_of(world.plots, voter, _ => true).join(" ")
      }
    }

    expect_same_reports(world.plots)
    expect_same_work(voters[Int(Voter.bob)], :bob, world.plots)
    for at, plot in world.plots { expect_same_evidence(voters, code_at(at), plot) }
  })
}

test "whatever fails, a vote is saved with its verdict or not at all" {
  set_time_limit(5m)
  with_server(() => {
    register(["b1 d v s"])
    voters = [join("ann", :volunteer), join("bob", :volunteer)]
    answers = [Answer.destroyed, Answer.minor]

    // Each answer has a vote already, so that either new one would decide the verdict.
    for answer in answers { _ = vote(join(answer.name, :volunteer), "b1", answer) }
    replies = simulate(() => tasks.map_index(2, at => vote(voters[at], "b1", answers[at])))

    shown = admin().get("/buildings/b1")
    saved = answers.map(answer => shown.int_at("votes.{answer.name}") - 1)
    for at in 0..2 {
      if replies[at].end is :status(200) { expect saved[at] == 1 }
    }

    expect shown.text_at("building.verdict") == match saved {
      [0, 0] => "disputed"
      [1, 0] => "destroyed"
      [0, 1] => "minor"
      [1, 1] => "disputed"
      else => panic("a vote was counted twice")
    }
  })
}

// The queue reads the districts and the squares. Here the move empties one district and starts
// another, and the vote changes a range, so reads from two moments would panic or fit no state.
test "a queue that's read while a vote and a move are saved is the queue of one moment" {
  set_time_limit(5m)
  with_server(() => {
    at = Spot { district: :east, village: :bazar, square: :s1 }
    spots = [Spot { ..at, district: :hill }, at, Spot { ..at, square: :s2 }]
    spots_after = [Spot { ..at, district: :north, square: :s3 }, spots[1], spots[2]]
    for number, spot in spots { register([line(code_at(number), spot)]) }
    ann = join("ann", :volunteer)
    expect vote(join("bob", :volunteer), "h1", :destroyed).status() == 200

    var possible = List<Text>()
    for layout in [spots, spots_after] {
      for cast in [none, some(Answer.destroyed)] {
        var plots = layout.map(spot => Plot { spot })
        plots[1].votes = [cast, :destroyed, none]
        possible.push(queue_of(plots))
      }
    }

    replies = simulate(only: [], () => tasks.map_index(4, task => match task {
      0 => vote(ann, "h1", :destroyed)
      1 => admin().post("/buildings", scene.with_move(scene.batch([line("h0", spots_after[0])])))
      else => admin().get("/queue")
    }))

    expect replies.map(reply => reply.status()) == [200, 200, 200, 200]
    for reply in replies[2..] { expect possible.has(reply.json_at("items")) }
    expect admin().get("/queue").json_at("items") == possible[3]
  })
}

// ## Pictures that overlap other requests

fn in_square(square: Square) -> Spot { Spot { district: :east, village: :bazar, square } }

const of_two_squares = Survey { reason: :aftershock, squares: [true, true, false, false] }

// h0 and h1 are in the two squares, and h2 is outside. One more vote would grade h0, and h1 is
// destroyed only by its ruling.
fn before_a_picture(team: Team) -> World {
  var world = World { plots: [Square.s1, :s2, :s3].map(square => Plot { spot: in_square(square) }) }
  for at, plot in world.plots { register([line(code_at(at), plot.spot)]) }
  steps: List<Step> = [
    :cast(:ann, :h0, :undamaged),
    :cast(:ann, :h1, :minor),
    :cast(:bob, :h1, :minor),
    :give(:h1, :destroyed),
  ]
  team.play(steps, edit world)
  world
}

// Returns each building's states, in the order of their codes.
fn World.states(self) -> List<List<Text>> { @plots.map(plot => plot.states()) }

fn saved_states() -> List<List<Text>> {
  scene.column(admin().get("/buildings"), "code").words().map(code => scene.states(code))
}

const rivals: List<Step> = [
  :cast_from(:first, :bob, :h0, :undamaged),
  :cast_from(:p1, :bob, :h0, :undamaged),
  :give_from(:first, :h1, :major),
  :withdraw(:ann, :h0),
  :lift_from(:first, :h1),
  :lift_from(:p1, :h1),
  :add(in_square(:s1)),
  :move(:h2, in_square(:s1)),
  :move(:h0, in_square(:s3)),
  :record(:p1, of_two_squares),
  :record(:p1, Survey { reason: :aftershock, squares: [false, false, true, false] }),
  :record(:p2, Survey { reason: :clearer, squares: [true, true, true, false] }),
]

test "a picture and a request that overlaps it are saved or refused as if one came first" {
  set_time_limit(5m)
  steps: List<Step> = [:record(:p1, of_two_squares), each(rivals)]
  with_server(() => {
    team = Team()
    world = before_a_picture(team)

    // The building that's added last shows which picture is s1's latest.
    last = Step.add(in_square(:s1))
    possible = [[0, 1], [1, 0]].map(order => {
      var after = copy world, replies: List<Text> = ["", ""]
      for at in order { replies[at] = after.apply(steps[at]) }
      _ = after.apply(last)
      (replies, after.states())
    })

    // One account's writes take turns anyway, so a second picture is the admin's.
    teams = [copy team, Team { ..copy team, cora: admin() }]
    replies = simulate(only: [], () => {
      tasks.map_index(2, at => teams[at].send(steps[at], world.plots))
    })

    register([line("z", in_square(:s1))])
    expect possible.has((replies, saved_states()))
  })
}

test "whatever fails, a picture is recorded once, for all of its squares or for none" {
  set_time_limit(5m)
  with_server(() => {
    team = Team()
    before = before_a_picture(team)
    var after = copy before
    expected = after.record(:p1, of_two_squares)

    reply = simulate(() => record(team.cora, "p1", :aftershock, ["s1", "s2"]))
    saved = saved_states()
    expect saved == after.states() or (saved == before.states() and reply.end is not :status(200))

    expect team.send(:record(:p1, of_two_squares), before.plots) == expected
    expect saved_states() == after.states()
  })
}

// ## Moves among aftershocks

// In each round, two houses may be graded, then a picture is taken, and then one batch moves both.
data Round { agreed: [Answer?; 2], ruled: [Answer?; 2], survey: Survey, moved_to: [Square; 2] }

// The harm is judged by when things were sent, and not by the model's rule for moves.
test "no move leaves a building standing on a word from before its new square's aftershock" (
  rounds: [Round; 4],
) {
  set_time_limit(5m)
  with_server(() => {
    team = Team()

    // The last four stay put, so that every square can be pictured.
    var world = World {
      plots: [Square.s1, :s2, :s1, :s2, :s3, :s4].map(square => Plot { spot: in_square(square) }),
    }

    for at, plot in world.plots { register([line(code_at(at), plot.spot)]) }
    var voted_in = [-1; 2], ruled_in = [-1; 2], shaken_in = [-1; 4]
    for now, round in rounds {
      var steps = List<Step>()
      for at, house in House.all[..2] {
        if round.agreed[at] is some(answer) {
          steps.extend([Step.cast(:ann, house, answer), :cast(:bob, house, answer)])
          voted_in[at] = now
        }

        if round.ruled[at] is some(answer) {
          steps.push(:give(house, answer))
          ruled_in[at] = now
        }
      }

      steps.push(:record(Picture.all[now + 1], round.survey))
      if round.survey.reason == :aftershock {
        for square in round.survey.named() { shaken_in[Int(square)] = now }
      }

      team.play(steps, edit world)
      lines = [0, 1].map(at => line(code_at(at), in_square(round.moved_to[at])))
      scene.move(lines.map(text => text[..]))
      for at, square in round.moved_to {
        shown = admin().get("/buildings/{code_at(at)}")
        if shown.text_at("building.verdict") is "undamaged" | "minor" | "major" {
          graded_in = if shown.json_at("ruling") == "null" { voted_in[at] } else { ruled_in[at] }
          expect graded_in > shaken_in[Int(square)]
        }

        world.move(House.all[at], in_square(square))
      }
    }

    expect saved_states() == world.states()
  })
}

const rivals_of_a_move: List<Step> = [
  :cast_from(:first, :bob, :h2, :undamaged),
  :give_from(:first, :h2, :major),
  :give_from(:p1, :h2, :major),
  :move(:h2, in_square(:s1)),
  :move(:h2, in_square(:s2)),
  :move(:h2, in_square(:s4)),
  :record(:p2, Survey { reason: :aftershock, squares: [true, false, false, false] }),
]

test "a move into a shaken square and a request that overlaps it act as if one came first" {
  set_time_limit(5m)
  steps: List<Step> = [:move(:h2, in_square(:s1)), each(rivals_of_a_move)]
  with_server(() => {
    team = Team()
    var world = before_a_picture(team)
    team.play([:cast(:ann, :h2, :undamaged), :record(:p1, of_two_squares)], edit world)
    possible = [[0, 1], [1, 0]].map(order => {
      var after = copy world, replies: List<Text> = ["", ""]
      for at in order { replies[at] = after.apply(steps[at]) }
      (replies, after.states())
    })

    replies = simulate(only: [], () => tasks.map_index(2, at => team.send(steps[at], world.plots)))
    expect possible.has((replies, saved_states()))
  })
}

// ## Places that may not exist

type FewSpots = List<Spot> where it.size <= 4

fn Plot.passes(self, filters: [Text]) -> Bool {
  filters.all(filter => filter.is_empty() or @filters().has(filter))
}

// No filter, and then one for each of the names.
fn choices(field: Str, names: [Str]) -> List<Text> {
  [Text("")] + names.map(name => "&{field}={name}")
}

// The harm: a place that doesn't exist is listed as if it had no damage, or no work left.
test "a list gets 404 exactly when it names a place that has no building" (spots: FewSpots) {
  set_time_limit(5m)
  with_server(() => {
    plots = spots.map(spot => Plot { spot })
    for at, plot in plots { register([line(code_at(at), plot.spot)]) }
    ann = join("ann", :volunteer)
    for district in choices("district", District.all.map(place => place.name)) {
      for village in choices("village", Village.all.map(place => place.name)) {
        for square in choices("square", Square.all.map(place => place.name)) {
          path = "/buildings?limit=9{district}{village}{square}"
          replies = [ann.get("{path}&not_voted_by=ann"), ann.get("{path}&verdict=destroyed")]
          named: List<List<Text>> = [[district, village], [square]]
          if named.all(place => place.join("") == "" or plots.any(plot => plot.passes(place))) {
            work = work_of(plots, :ann, plot => plot.passes([district, village, square]))
            expect replies.map(reply => scene.column(reply, "code")) == [work.join(" "), ""]
          } else {
            expect replies.map(reply => reply.status()) == [404, 404]
          }
        }
      }
    }
  })
}

// ## Work lists that are read while their volunteer works

// For each page, the volunteer votes on some of its buildings, and maybe on one that's anywhere.
data Visit { on_page: [Bool; 2], elsewhere: House? }

test "a volunteer who votes between pages misses no building, and gets none twice" (
  visits: [Visit; 5],
) {
  with_server(() => {
    for house in House.all { register([line(house.name, in_square(:s1))]) }
    ann = join("ann", :volunteer)
    var voted = Set<Text>(), pages = 0
    shown = read_work(ann, :ann, "", page => {
      expect page.all(code => not voted.has(code))
      var chosen = List<Text>()
      for at, code in page {
        if visits[pages].on_page[at] { chosen.push(code) }
      }

      if visits[pages].elsewhere is some(house) { chosen.push(house.name) }
      for code in chosen { expect vote(ann, code, :minor).status() == 200 }
      voted.extend(chosen)
      pages += 1
    })

    expect Set.of(shown).size == shown.size
    expect House.all.all(house => shown.has(house.name) or voted.has(house.name))
  })
}

// The picture brings back h0 and h1 together, and the vote takes out h2.
test "a work list that's read while a vote and a picture are saved is the list of one moment" {
  set_time_limit(5m)
  with_server(() => {
    team = Team()
    world = before_a_picture(team)
    steps: List<Step> = [:cast(:ann, :h2, :minor), :record(:p1, of_two_squares)]
    possible = [steps[..0], steps[..1], steps[1..], steps[..]].map(saved => {
      var after = copy world
      for step in saved { _ = after.apply(step) }
      work_of(after.plots, :ann, _ => true).join(" ")
    })

    ann = team.ann
    lists = simulate(only: [], () => tasks.map_index(3, task => {
      if steps.get(task) is some(step) { _ = team.send(step, world.plots) }
      scene.column(ann.get("/buildings?not_voted_by=ann"), "code")
    }))

    // Each of the first two was read after its own write had been answered.
    expect lists[0] == possible[1] or lists[0] == possible[3]
    expect lists[1] == possible[2] or lists[1] == possible[3]
    expect possible.has(lists[2])
  })
}
