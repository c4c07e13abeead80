// A slow model of the register, the votes, the rulings and the pictures. It's written from SPEC.md,
// README.md and NOTES.md, and calls none of the server's code. expected.tests works out its
// reports, and driver.tests takes its steps on the real server.
import json
import ./reopening { Reason }
import ./verdict { Answer }

// The cases of each are in the order of their names, as a reply's list is.
pub type Voter = ann | bob | cy
pub type House = h0 | h1 | h2 | h3 | h4 | h5 | h6 | h7 | h8 | h9
pub type District = east | hill | north | south | west
pub type Village = bazar | ridge
pub type Square = s1 | s2 | s3 | s4
pub type PictureCode = first | p1 | p2 | p3 | p4

pub data Picture { reason: Reason, squares: [Bool; 4] }

pub fn Picture.named(self) -> List<Square> { Square.all.filter(square => @squares[Int(square)]) }

pub data Spot { district: District, village: Village, square: Square }

pub fn in_square(square: Square) -> Spot { Spot { district: :east, village: :bazar, square } }

// `cast`, `give` and `lift` name the building's picture, whichever that is.
pub type Step =
  | cast(Voter, House, Answer)
  | cast_from(PictureCode, Voter, House, Answer)
  | withdraw(Voter, House)
  | give(House, Answer)
  | give_from(PictureCode, House, Answer)
  | lift(House)
  | lift_from(PictureCode?, House)
  | move(House, Spot)
  | add(Spot)
  | record(PictureCode, Picture)
  | crash

pub data Plot {
  spot: Spot,
  votes: [Answer?; 3] = [none, none, none],
  ruling: Answer? = none,
  picture: PictureCode = :first,
  earlier: List<Text> = [],  // each a `state`
}

pub fn Plot.verdict(self) -> Text {
  if @ruling is some(answer) { return answer.name }
  cast = @votes.filter_map(each_vote => each_vote)
  if cast is [] | [_] { return "unseen" }
  winner = cast.first_where(a => cast.count(b => a == b) > cast.count(b => a != b))
  winner?.name else "disputed"
}

fn Plot.is_uncertain(self) -> Bool { @verdict() is "unseen" | "obscured" | "disputed" }

// Whether a validator could still do something about it.
pub fn Plot.needs_a_validator(self) -> Bool { @is_uncertain() and @ruling != :obscured }

// This is in the form that scene.state gives.
fn Plot.state(self) -> Text {
  votes = Answer.all.map(answer => " {answer.name}".repeat(@votes.count(cast => cast == answer)))
  ruling = if @ruling is some(answer) { " ruled {answer.name}" } else { "" }
  "{@verdict()} {@picture.name}:{votes.join("")}{ruling}"
}

pub fn Plot.states(self) -> List<Text> { [@state()] + @earlier }

// The filters that it passes, as they're written in a query.
pub fn Plot.filters(self) -> List<Text> {
  [
    "&district={@spot.district.name}",
    "&village={@spot.village.name}",
    "&square={@spot.square.name}",
    "&verdict={@verdict()}",
  ]
}

// Returns whether it's reopened.
fn Plot.take_picture(edit self, picture: PictureCode, reason: Reason) -> Bool {
  @earlier.insert(0, @state())
  @picture = picture
  if reason == :clearer and not @is_uncertain() { return false }
  if reason == :aftershock and @verdict() == "destroyed" {
    for edit cast in @votes {
      if cast != :destroyed { cast = none }
    }

    return false
  }

  @votes = [none, none, none]
  @ruling = none
  true
}

// The houses come first in `plots`, and then any buildings that were added.
pub data World {
  plots: List<Plot>,
  recorded: Map<PictureCode, (Picture, Text)> = Map(),
  latest: [PictureCode; 4] = [:first, :first, :first, :first],
}

// The buildings that are added come after the houses, by code as well.
pub fn code_at(at: Size) -> Text {
  if at < House.all.size { House.all[at].name } else { "n{at}" }
}

// Returns each building's states, in the order of their codes.
pub fn World.states(self) -> List<List<Text>> { @plots.map(plot => plot.states()) }

pub fn World.record(edit self, code: PictureCode, picture: Picture) -> Text {
  if picture.named().is_empty() { return "400" }
  if @recorded.get(code) is some((known, reply)) and known == picture { return reply }
  if @recorded.has(code) or code == :first { return "409 known_picture" }
  if picture.named().any(square => @plots.all(plot => plot.spot.square != square)) { return "404" }

  var reopened = 0
  for edit plot in @plots {
    if not picture.named().has(plot.spot.square) { continue }
    if plot.take_picture(code, picture.reason) { reopened += 1 }
  }

  for square in picture.named() { @latest[Int(square)] = code }
  reply = json.object().put("reopened", reopened).finish()
  @recorded[code] = (picture, reply)
  reply
}

pub fn World.move(edit self, house: House, spot: Spot) {
  edit plot = @plots[Int(house)]
  for _, (picture, _) in @recorded {
    missed = picture.named().has(spot.square) and not picture.named().has(plot.spot.square)
    if missed and picture.reason == :aftershock {
      _ = plot.take_picture(@latest[Int(spot.square)], :aftershock)
      break
    }
  }

  plot.spot = spot
}

fn World.grade(edit self, house: House, from: PictureCode?, change: fn(edit Plot)) -> Text {
  edit plot = @plots[Int(house)]
  if from is some(picture) and picture != plot.picture { return "409 stale_picture" }
  change(edit plot)
  json.object().put("verdict", plot.verdict()).finish()
}

// Returns the step's reply, in the form that driver.send gives.
pub fn World.apply(edit self, step: Step) -> Text {
  match step {
    :cast(voter, house, answer) => @grade(house, none, plot => plot.votes[Int(voter)] = answer)
    :cast_from(picture, voter, house, answer) =>
      @grade(house, picture, plot => plot.votes[Int(voter)] = answer)
    :withdraw(voter, house) => @grade(house, none, plot => plot.votes[Int(voter)] = none)
    :give(house, answer) => @grade(house, none, plot => plot.ruling = answer)
    :give_from(picture, house, answer) => @grade(house, picture, plot => plot.ruling = answer)
    :lift(house) => @grade(house, none, plot => plot.ruling = none)
    :lift_from(picture, house) => @grade(house, picture else :first, plot => plot.ruling = none)
    :move(house, spot) => {
      @move(house, spot)
      `{"registered":1}`
    }
    :add(spot) => {
      @plots.push(Plot { spot, picture: @latest[Int(spot.square)] })
      `{"registered":1}`
    }
    :record(code, picture) => @record(code, picture)
    :crash => "restarted"
  }
}
