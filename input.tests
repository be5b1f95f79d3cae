fn square(position: Size) -> Int { position * position }

test "each source is read in order, at its own pace" {
  var input = Input([Source.finite([7], [0]), Source.endless(square, [0])], 9)
  expect input.pull(1) == 0 and input.pull(1) == 1
  expect input.pull() == 7
  expect input.pull(1) == 4
  expect input.pull() is none and input.pull() is none
  expect input.close_request().map(pull => pull.source) == [1, 1, 0, 1, 0, 0]
}

test "each source's hint says what that source has left" {
  var input = Input([Source.finite([1, 2], [0]), Source.finite([3, 4, 5, 6], [0])], 9)
  for source in [1, 1, 1, 0] { _ = input.pull(source) }
  expect input.size_hint(0) == SizeHint.exactly(1) and input.size_hint(1) == SizeHint.exactly(1)
  for source in [0, 0, 0] { _ = input.pull(source) }
  expect input.hints() == [SizeHint.exactly(0), SizeHint.exactly(1)]
}

test "the pull that goes over the limit fails" {
  var input = Input([Source.endless(square, [0])], 1)
  expect input.pull() == 0
  expect input.pull() fails CutOff { pull_limit: 1 }
}

fn first_over<S: Iterator of Int>(edit numbers: S, floor: Int) -> Int? {
  while numbers.next() is some(number) {
    if number > floor { return number }
  }

  none
}

test "code that is written for any iterator has its pulls recorded" {
  var input = Input([Source.endless(square, [0])], 9)
  expect first_over(edit input, 5) == 9
  expect input.close_request().size == 4
}
