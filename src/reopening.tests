fn reopened_by(reason: Reason) -> List<Verdict> {
  Verdict.all.filter(before => reopens(reason, before))
}

fn kept(reason: Reason, before: Verdict) -> List<Answer> {
  Answer.all.filter(answer => not sets_aside(reason, before, answer))
}

test "a clearer picture reopens the uncertain buildings, and leaves the others alone" {
  expect reopened_by(:clearer) == [:unseen, :disputed, :obscured]
  expect kept(:clearer, each(Verdict.unseen, :disputed, :obscured)).is_empty()
  expect kept(:clearer, each(Verdict.undamaged, :minor, :major, :destroyed)) == Answer.all
}

test "an aftershock reopens all but the destroyed, which keep only that answer" {
  expect reopened_by(:aftershock) == [:unseen, :disputed, :obscured, :undamaged, :minor, :major]
  expect kept(:aftershock, each(reopened_by(:aftershock))).is_empty()
  expect kept(:aftershock, :destroyed) == [:destroyed]
}
