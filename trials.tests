fn all_trials(sizes: [Size?], swept_items: Size) -> List<Trial> {
  var trials = Trials(sizes, swept_items), all = List<Trial>()
  while trials.current is some(trial) {
    all.push(trial)
    trials.advance()
  }

  all
}

fn all_lengths(sizes: [Size?], swept_items: Size) -> List<List<Size?>> {
  var lengths = all_trials(sizes, swept_items).map(trial => trial.lengths)
  lengths.dedup()
  lengths
}

test "a source is cut at each length up to the limit that's below its own, and is tried whole" {
  expect all_lengths([0], 2) == [[0]]
  expect all_lengths([2], 2) == [[0], [1], [2]]
  expect all_lengths([3], 2) == [[0], [1], [2], [3]]
  expect all_lengths([9], 2) == [[0], [1], [2], [9]]
  expect all_lengths([none], 2) == [[0], [1], [2], [none]]
}

test "the fewest endless sources come first, then the fewest items, then the shorter source 0" {
  expect all_lengths([none, 5], 1)
    == [[0, 0], [0, 1], [1, 0], [1, 1], [0, 5], [1, 5], [none, 0], [none, 1], [none, 5]]
  expect all_lengths([none, none], 1)[4..]
    == [[0, none], [none, 0], [1, none], [none, 1], [none, none]]
}

test "source 0's hints change last, and an endless source has none" {
  expect all_trials([0, none, 0], 0)[27..].map(trial => trial.hints) == [
    [:exact, :absent, :exact],
    [:exact, :absent, :loose],
    [:exact, :absent, :absent],
    [:loose, :absent, :exact],
    [:loose, :absent, :loose],
    [:loose, :absent, :absent],
    [:absent, :absent, :exact],
    [:absent, :absent, :loose],
    [:absent, :absent, :absent],
  ]
}

test "with no sources there's one trial" {
  expect all_trials([], 8) == [Trial { lengths: [], hints: [] }]
}
