// Compares the whole server with a slow model, which is written from SPEC.md and NOTES.md, and
// calls none of the server's code.
import json
import keys
import tasks
import server/scenarios { kill, start }
import ./scene { admin, join, range, register, rule, vote, with_server }
import ./verdict { Answer }

with scenarios, Keys, keys.KeyChecks = scene.fake_keys()

type Voter = ann | bo | cy
type House = h1 | h2 | h3 | h4 | h5 | h6
type District = east | hill | west
type Square = s1 | s2 | s3

type Step =
  | cast(Voter, House, Answer)
  | withdraw(Voter, House)
  | give(House, Answer)
  | lift(House)
  | move(House, District, Square)
  | crash

type Steps = List<Step> where it.size <= 24
type Score = Decimal(6)

data Plot {
  district: District,
  square: Square,
  votes: [Answer?; 3] = [none, none, none],
  ruling: Answer? = none,
}

fn Plot.verdict(self) -> Text {
  if @ruling is some(answer) { return answer.name }
  cast = @votes.filter_map(each_vote => each_vote)
  if cast.is_empty() { return "unseen" }
  winner = cast.first_where(a => cast.count(b => a == b) > cast.count(b => a != b))
  winner?.name else "disputed"
}

fn Plot.is_open(self) -> Bool { @verdict() is "unseen" | "obscured" | "disputed" }

fn bounds(plots: [Plot]) -> (Int, Int) {
  (
    plots.count(plot => plot.verdict() == "destroyed"),
    plots.count(plot => plot.verdict() is not "undamaged" | "minor" | "major"),
  )
}

fn range_of(plots: [Plot]) -> Text { "{bounds(plots).0}..{bounds(plots).1}" }

fn bounds_of(plots: [Plot], district: District) -> (Int, Int) {
  bounds(plots.filter(plot => plot.district == district))
}

fn districts_of(plots: [Plot]) -> List<District> {
  District.all.filter(district => plots.any(plot => plot.district == district))
}

// In millionths. It finds what a pair needs by counting the values that their ranges would have to
// give up.
fn impact_of(plots: [Plot], square: Square) -> Int {
  var total = 0
  for at, a in districts_of(plots) {
    for b in districts_of(plots)[..at] {
      ((a_low, a_high), (b_low, b_high)) = (bounds_of(plots, a), bounds_of(plots, b))
      var needed = 0
      while a_low + needed <= b_high and b_low + needed <= a_high { needed += 1 }
      held =
        plots.count(plot => plot.is_open() and plot.square == square and [a, b].has(plot.district))
      if needed > 0 { total += (min(held, needed) * 1_000_000).ceil_div(needed) }
    }
  }

  total
}

fn expect_same_districts(plots: [Plot]) {
  all = districts_of(plots)
  for own in all {
    shown = admin().get("/districts/{own.name}")
    expected = range_of(plots.filter(plot => plot.district == own))
    expect range(shown, "district.") == expected
    expect range(admin().get("/districts/{own.name}/villages/v")) == expected

    below = all.filter(other => bounds_of(plots, other).1 < bounds_of(plots, own).0)
    above = all.filter(other => bounds_of(plots, other).0 > bounds_of(plots, own).1)
    expect json.decode<List<Text>>(shown.json_at("worse_than")).sorted()
      == below.map(d => Text(d.name))
    expect json.decode<List<Text>>(shown.json_at("better_than")).sorted()
      == above.map(d => Text(d.name))
    expect shown.int_at("district.rank.first") == above.size + 1
    expect shown.int_at("district.rank.last") == all.size - below.size
  }
}

fn expect_same_squares(plots: [Plot]) {
  var expected = List<(Int, Int, Text)>()
  for square in Square.all {
    inside = plots.filter(plot => plot.square == square)
    if inside.is_empty() { continue }
    expect range(admin().get("/squares/{square.name}")) == range_of(inside)
    open = inside.count(plot => plot.is_open())
    if open > 0 {
      expected.push((-impact_of(plots, square), -open, square.name))
    }
  }

  queue = admin().get("/queue")
  expect expected.sorted() == List.filled_by(queue.int_at("items.size"), at => {
    score = json.decode<Score>(queue.json_at("items.{at}.impact"))
    (-score.units, -queue.int_at("items.{at}.uncertain"), queue.text_at("items.{at}.square"))
  })
}

fn place(house: House, plot: Plot) {
  register(["{house.name} {plot.district.name} v {plot.square.name}"])
}

test "the server agrees with a plain model" (steps: Steps) {
  set_time_limit(5m)
  with_server(() => {
    voters = Voter.all.map(voter => join(voter.name, :volunteer))
    val = join("val", :validator)
    var plots =
      List.filled_by(6, at => Plot { district: District.all[at / 2], square: Square.all[at % 3] })
    for house in House.all { place(house, plots[Int(house)]) }

    for step in steps {
      match step {
        :cast(voter, house, answer) => {
          plots[Int(house)].votes[Int(voter)] = answer
          expect vote(voters[Int(voter)], house.name, answer).status() == 200
        }
        :withdraw(voter, house) => {
          plots[Int(house)].votes[Int(voter)] = none
          expect voters[Int(voter)].delete("/buildings/{house.name}/vote").status() == 200
        }
        :give(house, answer) => {
          plots[Int(house)].ruling = answer
          expect rule(val, house.name, answer).status() == 200
        }
        :lift(house) => {
          plots[Int(house)].ruling = none
          expect val.delete("/buildings/{house.name}/ruling").status() == 200
        }
        :move(house, district, square) => {
          plots[Int(house)].district = district
          plots[Int(house)].square = square
          place(house, plots[Int(house)])
        }
        :crash => {
          kill()
          start([])
        }
      }

      expect scene.column(val.get("/buildings"), "verdict")
        == plots.map(plot => plot.verdict()).join(" ")
    }

    expect_same_districts(plots)
    expect_same_squares(plots)
  })
}

test "whatever fails, a vote is saved with its verdict or not at all" {
  set_time_limit(5m)
  with_server(() => {
    register(["b1 d v s"])
    voters = [join("ann", :volunteer), join("bo", :volunteer)]
    answers = [Answer.destroyed, Answer.minor]
    replies = simulate(() => tasks.map_index(2, at => vote(voters[at], "b1", answers[at])))

    shown = admin().get("/buildings/b1")
    saved = answers.map(answer => shown.int_at("votes.{answer.name}"))
    for at in 0..2 {
      if replies[at].end is :status(200) { expect saved[at] == 1 }
    }

    expect shown.text_at("building.verdict") == match saved {
      [0, 0] => "unseen"
      [1, 0] => "destroyed"
      [0, 1] => "minor"
      [1, 1] => "disputed"
      else => panic("a vote was counted twice")
    }
  })
}
