const mixed = Tally {
  unseen: 1,
  obscured: 2,
  disputed: 4,
  undamaged: 8,
  minor: 16,
  major: 32,
  destroyed: 64,
}

expect mixed.range() == Range { low: 64, high: 71 }
expect mixed.size() == 127

test "a place that nobody has seen may be wholly destroyed" (unseen: Count) {
  tally = Tally { unseen, obscured: 0, disputed: 0, undamaged: 0, minor: 0, major: 0, destroyed: 0 }
  expect tally.range() == Range { low: 0, high: unseen }
}
