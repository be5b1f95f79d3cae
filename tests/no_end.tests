// Adaptors that use up their requests without saying that they're done.

import laziness { Adaptor, CutOff, Input, check }
import ./samples { wide_numbers }

// Gives chunks of two, but forgets to stop, and so goes on with empty ones.
data EndlessChunks { has_ended: Bool = false }

EndlessChunks is Adaptor {
  fn next(edit self, edit input: Input<Int>) -> List<Int>? fails CutOff {
    var chunk = List<Int>()
    while not @has_ended and chunk.size < 2 {
      if input.pull() is some(item) { chunk.push(item) } else { @has_ended = true }
    }

    chunk
  }
}

test "a chunker that forgets to stop doesn't pass" {
  report = check(EndlessChunks {}, [wide_numbers([1, 2, 3])])
  expect report.outputs()[..4] == [[1, 2], [3], [], []]
  expect not report.passed()
}

// Gives each item twice. It may forget that its source has ended.
data Twice { is_forgetful: Bool, held: Int? = none, is_done: Bool = false }

Twice is Adaptor {
  fn next(edit self, edit input: Input<Int>) -> Int? fails CutOff {
    if @held.take() is some(item) { return item }
    if @is_done and not @is_forgetful { return none }
    @held = input.pull()
    @is_done = @held is none
    @held
  }
}

test "a fault at the end isn't hidden by running out of requests" {
  source = wide_numbers(List.filled_by(100, index => index + 1))
  expect not check(Twice { is_forgetful: true }, [source]).passed()
}
