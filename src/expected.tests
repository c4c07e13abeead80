// The replies that follow from the model's buildings. Like the model, this calls none of the
// server's code. Whole replies are compared, so one with an extra field fails.
import json { Json }
import server/scenarios { TestClient }
import ./model { District, Plot, Square, Village, Voter, code_at }
import ./scene { admin }

// ## Ranges and impacts

type Score = Decimal(6)

data Bounds is Json { low: Int, high: Int }

fn bounds(plots: [Plot]) -> Bounds {
  Bounds {
    low: plots.count(plot => plot.verdict() == "destroyed"),
    high: plots.count(plot => plot.verdict() is not "undamaged" | "minor" | "major"),
  }
}

fn inside(plots: [Plot], district: District) -> List<Plot> {
  plots.filter(plot => plot.spot.district == district)
}

fn districts_of(plots: [Plot]) -> List<District> {
  District.all.filter(district => not inside(plots, district).is_empty())
}

// In millionths. It finds what a pair needs by counting the values that their ranges would have to
// give up.
fn impact_of(plots: [Plot], square: Square, counts: fn(Plot) -> Bool) -> Int {
  var total = 0
  for at, a in districts_of(plots) {
    for b in districts_of(plots)[..at] {
      (in_a, in_b) = (bounds(inside(plots, a)), bounds(inside(plots, b)))
      var needed = 0
      while in_a.low + needed <= in_b.high and in_b.low + needed <= in_a.high { needed += 1 }
      held = (inside(plots, a) + inside(plots, b)).count(
        plot => counts(plot) and plot.spot.square == square
      )
      if needed > 0 { total += (min(held, needed) * 1_000_000).ceil_div(needed) }
    }
  }

  total
}

// ## Reports

data Positions is Json { first: Int, last: Int }

data Total is Json {
  code: Text,
  buildings: Int,
  destroyed: Bounds,
  verdicts: Map<Text, Int>,
  rank: Positions? = none,
}

fn total(code: Str, plots: [Plot]) -> Total {
  names = ["unseen", "obscured", "disputed", "undamaged", "minor", "major", "destroyed"]
  Total {
    code,
    buildings: plots.size,
    destroyed: bounds(plots),
    verdicts: Map.of(names, name => (Text(name), plots.count(plot => plot.verdict() == name))),
  }
}

// A place with no buildings isn't listed, and isn't found.
fn expect_totals(path: Str, totals: [Total]) {
  for expected in totals {
    shown = admin().get("{path}/{expected.code}")
    if expected.buildings == 0 {
      expect shown.status() == 404
    } else {
      expect shown.body == json.encode(expected)
    }
  }

  listed = totals.filter(expected => expected.buildings > 0)
  if listed.is_empty() {
    expect admin().get(path).status() == 404
  } else {
    expect admin().get(path).json_at("items") == json.encode(listed)
  }
}

fn expect_same_places(plots: [Plot]) {
  expect_totals("/squares", Square.all.map(square => {
    total(square.name, plots.filter(plot => plot.spot.square == square))
  }))

  for district in District.all {
    expect_totals("/districts/{district.name}/villages", Village.all.map(village => {
      total(village.name, inside(plots, district).filter(plot => plot.spot.village == village))
    }))
  }
}

data Compared is Json {
  district: Total,
  worse_than: List<Text>,
  better_than: List<Text>,
  overlaps: List<Text>,
}

fn expect_same_districts(plots: [Plot]) {
  all = districts_of(plots)
    .map(district => total(district.name, inside(plots, district)))
    .sorted_by(other => (-other.destroyed.high, -other.destroyed.low))

  var listed = List<Total>()
  for own in all {
    below = all.filter(other => other.destroyed.high < own.destroyed.low).map(other => other.code)
    above = all.filter(other => other.destroyed.low > own.destroyed.high).map(other => other.code)
    rest = all.map(other => other.code).filter(code => not (below + above + [own.code]).has(code))
    ranked = Total { ..own, rank: Positions { first: above.size + 1, last: all.size - below.size } }
    expect admin().get("/districts/{own.code}").body == json.encode(Compared {
      district: ranked,
      worse_than: below,
      better_than: above,
      overlaps: rest,
    })

    listed.push(ranked)
  }

  expect admin().get("/districts").json_at("items") == json.encode(listed)
  for district in District.all.filter(district => not districts_of(plots).has(district)) {
    expect admin().get("/districts/{district.name}").status() == 404
  }
}

data Pressing is Json { square: Text, impact: Score, uncertain: Int, districts: List<Text> }

fn most_pressing(plots: [Plot], counts: fn(Plot) -> Bool) -> Text {
  squares = Square.all.map(square => {
    counted = plots.filter(plot => plot.spot.square == square and counts(plot))
    Pressing {
      square: square.name,
      impact: Score.units(impact_of(plots, square, counts)),
      uncertain: counted.size,
      districts: districts_of(counted).map(district => Text(district.name)),
    }
  })

  waiting = squares.filter(square => square.uncertain > 0)
  json.encode(waiting.sorted_by(square => (-square.impact, -square.uncertain)))
}

pub fn queue_of(plots: [Plot]) -> Text { most_pressing(plots, plot => plot.needs_a_validator()) }

pub fn expect_same_queues(client: TestClient, plots: [Plot]) {
  expect client.get("/queue").json_at("items") == queue_of(plots)
  expect client.get("/retakes").json_at("items")
    == most_pressing(plots, plot => plot.verdict() == "obscured")
}

pub fn expect_same_reports(plots: [Plot]) {
  expect_same_places(plots)
  expect_same_districts(plots)
  expect_same_queues(admin(), plots)
}

// ## Buildings and work lists

pub fn expect_same_evidence(voters: [TestClient], code: Str, plot: Plot) {
  for at, voter in voters {
    shown = voter.get("/buildings/{code}")
    expect shown.json_at("my_vote") == json.encode(plot.votes[at])
    expect scene.states_in(shown) == plot.states()
  }
}

pub fn work_of(plots: [Plot], voter: Voter, passes: fn(Plot) -> Bool) -> List<Text> {
  var codes = List<Text>()
  for at, plot in plots {
    if plot.votes[Int(voter)] is none and passes(plot) { codes.push(code_at(at)) }
  }

  codes
}

// Returns the codes on every page of a work list, two at a time, and calls `on_page` with each
// page's before it asks for the next.
pub fn read_work(
  client: TestClient,
  voter: Voter,
  filters: Str,
  on_page: fn([Text]),
) -> List<Text> {
  var codes = List<Text>(), after = ""
  loop {
    page = client.get("/buildings?not_voted_by={voter.name}{filters}&limit=2&after={after}")
    shown = scene.column(page, "code").words().map(code => Text(code))
    on_page(shown)
    codes.extend(shown)
    after = json.parse(page.body).at("next").opt_text() else return codes
    expect shown.size == 2
  }
}

// Each building's place and verdict are tried as filters, first one at a time and then together.
pub fn expect_same_work(client: TestClient, voter: Voter, plots: [Plot]) {
  var tried = Set<List<Text>>()
  for plot in plots {
    for filters in plot.filters().map(filter => List.filled(1, filter)) + [plot.filters()] {
      if not tried.add(filters) { continue }
      expect read_work(client, voter, filters.join(""), _ => {})
        == work_of(plots, voter, other => filters.all(filter => other.filters().has(filter)))
    }
  }
}
