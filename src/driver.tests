// Takes the model's steps on the real server.
import server/scenarios { Reply, TestClient, kill, start }
import ./model { Picture, Plot, Spot, Square, Step, Voter, World, code_at, in_square }
import ./scene { Team, admin, lift, record, register, rule, vote }

pub fn line(code: Str, spot: Spot) -> Text {
  "{code} {spot.district.name} {spot.village.name} {spot.square.name}"
}

// Registers the buildings, which have no votes yet, and returns a model that has them.
pub fn world_of(spots: [Spot]) -> World {
  for at, spot in spots { register([line(code_at(at), spot)]) }
  World { plots: spots.map(spot => Plot { spot }) }
}

fn outcome(reply: Reply) -> Text {
  match reply.status() {
    200 => reply.body
    409 => scene.refusal(reply)
    else => "{reply.status()}"
  }
}

fn client_of(team: Team, voter: Voter) -> TestClient {
  match voter {
    :ann => team.ann
    :bob => team.bob
    :cy => team.cy
  }
}

// `plots` are as they were before the step.
pub fn send(team: Team, step: Step, plots: [Plot]) -> Text {
  outcome(match step {
    :cast(voter, house, answer) =>
      vote(client_of(team, voter), house.name, answer, plots[Int(house)].picture.name)
    :cast_from(picture, voter, house, answer) =>
      vote(client_of(team, voter), house.name, answer, picture.name)
    :withdraw(voter, house) => client_of(team, voter).delete("/buildings/{house.name}/vote")
    :give(house, answer) => rule(team.val, house.name, answer, plots[Int(house)].picture.name)
    :give_from(picture, house, answer) => rule(team.val, house.name, answer, picture.name)
    :lift(house) => lift(team.val, house.name, plots[Int(house)].picture.name)
    :lift_from(picture, house) => lift(team.val, house.name, picture?.name)
    :move(house, spot) =>
      admin().post("/buildings", scene.with_move(scene.batch([line(house.name, spot)])))
    :add(spot) => admin().post("/buildings", scene.batch([line(code_at(plots.size), spot)]))
    :record(code, picture) =>
      record(team.cora, code.name, picture.reason, picture.named().map(square => square.name))
    :crash => {
      kill()
      start([])
      return "restarted"
    }
  })
}

// Takes each step on the server and in the model, and expects the same reply.
pub fn play(team: Team, steps: [Step], edit world: World) {
  for step in steps {
    replied = send(team, step, world.plots)
    expect replied == world.apply(step)
  }
}

pub fn saved_states() -> List<List<Text>> {
  scene.column(admin().get("/buildings"), "code").words().map(code => scene.states(code))
}

// ## A start for the tests that race a picture

pub const of_two_squares = Picture { reason: :aftershock, squares: [true, true, false, false] }

// h0 and h1 are in the two squares, and h2 is outside. One more vote would grade h0, and h1 is
// destroyed only by its ruling.
pub fn before_a_picture(team: Team) -> World {
  var world = world_of([Square.s1, :s2, :s3].map(in_square))
  steps: List<Step> = [
    :cast(:ann, :h0, :undamaged),
    :cast(:ann, :h1, :minor),
    :cast(:bob, :h1, :minor),
    :give(:h1, :destroyed),
  ]
  play(team, steps, edit world)
  world
}
