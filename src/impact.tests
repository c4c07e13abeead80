fn between(low: Size, high: Size) -> Range { Range { low, high } }

test "a square scores the share that it holds of what a pair needs" {
  ranges = [between(10, 20), between(5, 13)]  // Settling four buildings could part these.
  expect of_square([0, 0], ranges) == 0
  expect of_square([1, 0], ranges) == 0.25
  expect of_square([0, 3], ranges) == 0.75
  expect of_square([9, 0], ranges) == 1
}

test "a square on a border scores its pair once, with the buildings on both sides" {
  ranges = [between(10, 20), between(5, 13)]
  expect of_square([1, 2], ranges) == 0.75
  expect of_square([4, 4], ranges) == 1
}

test "each overlapping pair adds to the score, and one that's decided adds nothing" {
  ranges = [between(0, 10), between(10, 10), between(9, 30), between(100, 900)]
  expect of_square([1, 0, 0, 0], ranges) == 1.5
  expect of_square([0, 0, 0, 800], ranges) == 0
}

test "one building among millions still counts" {
  expect of_square([1, 0], [between(0, 5_000_000), between(0, 5_000_000)]) == 0.000001
}
