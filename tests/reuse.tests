// Whether a source's own items are served again in other places.

import laziness { Adaptor, CutOff, Finding, Input, Limits, Source, check, sweep }
import ./samples { wide_numbers }

const no_reuse = Limits { reuse_items: false }

// Gives each timestamp less the one before, through a buffer of three. A 0 leaves the time alone.
data Gaps { time: Int = 0, waiting: Deque<Int> = Deque(), has_ended: Bool = false }

Gaps is Adaptor {
  fn next(edit self, edit input: Input<Int>) -> Int? fails CutOff {
    while not @has_ended and @waiting.size < 3 {
      if input.pull() is some(time) {
        if time != 0 and time < @time { panic("time went backward") }
        @waiting.push_back(if time == 0 { 0 } else { time - replace(edit @time, time) })
      } else {
        @has_ended = true
      }
    }

    @waiting.pop_front()
  }
}

test "an adaptor that needs its items in order can be checked without reuse" {
  times = Source.finite([10, 20, 30, 40], [0])
  expect check(Gaps {}, [times], 2, no_reuse).findings == []
  expect sweep(Gaps {}, [times], 2, no_reuse).chart() == "Passed 15 trials."
  expect check(Gaps {}, [times], 1, no_reuse).findings
    == List.filled_by(3, request => Finding { request, fault: :overread(0, 2) })
}

// Gives the value and the length of each run of equal items.
data Runs { held: Int? = none, has_started: Bool = false }

Runs is Adaptor {
  fn next(edit self, edit input: Input<Int>) -> (Int, Int)? fails CutOff {
    if not replace(edit @has_started, true) { @held = input.pull() }
    value = try @held
    var length = 0
    while @held == value {
      @held = input.pull()
      length += 1
    }

    (value, length)
  }
}

test "a need that only a reused item shows is found by default, and missed without reuse" {
  source = wide_numbers([5, 5, 6])
  expect check(Runs {}, [source]).findings == []
  expect check(Runs {}, [source], 0, no_reuse).findings
    == List.filled_by(2, request => Finding { request, fault: :overread(0, 1) })
}
