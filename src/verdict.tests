test "a building with fewer than two votes is unseen, and two that agree settle it" {
  expect reach([], none) == :unseen
  answer = each(Answer.all)
  expect reach([answer], none) == :unseen
  expect reach([answer, answer], none).name == answer.name
}

test "an answer needs more than half of the votes" {
  expect reach([:destroyed, :minor, :destroyed], none) == :destroyed
  expect reach([:destroyed, :minor], none) == :disputed
  expect reach([:destroyed, :destroyed, :minor, :major], none) == :disputed
  expect reach([:undamaged, :minor, :major], none) == :disputed
}

test "those who couldn't see the building count against a grade" {
  expect reach([:undamaged, :obscured], none) == :disputed
  expect reach([:undamaged, :obscured, :obscured], none) == :obscured
}

test "a ruling overrides any votes" (votes: List<Answer>, ruling: Answer) {
  expect reach(votes, ruling).name == ruling.name
}

test "the order of the votes doesn't matter" (votes: List<Answer>) {
  expect reach(votes, none) == reach(votes.sorted_by(vote => vote.name), none)
}
