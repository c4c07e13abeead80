fn between(low: Size, high: Size) -> Range { Range { low, high } }

test "ranges that overlap, even at one count, decide nothing" {
  expect is_worse(between(6, 9), between(0, 5))
  expect not is_worse(between(0, 5), between(6, 9))
  expect not is_worse(between(5, 9), between(0, 5))
  expect not is_worse(between(5, 5), between(5, 5))
}

test "a district that nobody has seen could take any position" {
  all = [between(0, 100), between(50, 60), between(10, 10), between(10, 10)]
  expect all.map(own => (rank(own, all).first, rank(own, all).last))
    == [(1, 4), (1, 2), (2, 4), (2, 4)]
}
