// Checks adaptors on long sources, in a built program.

import laziness { Adaptor, CutOff, Finding, Input, Limits, Source, check, sweep }

// Passes its input on through a buffer, which it fills before each answer.
data Buffered { room: Size, waiting: Deque<Int> = Deque(), has_ended: Bool = false }

Buffered is Adaptor {
  fn next(edit self, edit input: Input<Int>) -> Int? fails CutOff {
    while not @has_ended and @waiting.size < @room {
      if input.pull() is some(item) { @waiting.push_back(item) } else { @has_ended = true }
    }

    @waiting.pop_front()
  }
}

fn position_itself(position: Size) -> Int { position }

fn numbers(count: Size) -> Source<Int> {
  Source.finite(List.filled_by(count, position_itself), [-1])
}

fn main() {
  lazy = check(Buffered { room: 2 }, [numbers(100_000)], lookahead: 1)
  if not lazy.passed() or not lazy.reached_end() { panic("the lazy adaptor didn't pass") }
  if lazy.chart().lines().size < 100_000 { panic("the chart is missing some requests") }

  stopped = check(Buffered { room: 2 }, [numbers(100_000)], 1, Limits { requests: 100_000 })
  if stopped.findings != [Finding { request: 99_999, fault: :no_end }] {
    panic("the run that stopped one request short wasn't reported")
  }

  eager = check(Buffered { room: 1 << 40 }, [numbers(1000)])
  if eager.findings != [Finding { request: 0, fault: :overread(0, 1000) }] {
    panic("the eager adaptor's overread wasn't found")
  }

  if not check(Buffered { room: 1 << 40 }, [numbers(1000).free_to_read()]).passed() {
    panic("the eager adaptor didn't pass on a source that's free to read")
  }

  if not sweep(Buffered { room: 4 }, [numbers(100_000).free_to_read()]).passed() {
    panic("the buffer didn't pass its sweep of a source that's free to read")
  }

  limits = Limits { pulls_per_request: 1_000_000 }
  endless = check(Buffered { room: 1 << 40 }, [Source.endless(position_itself, [-1])], 0, limits)
  if endless.findings != [Finding { request: 0, fault: :cut_off(1_000_000) }] {
    panic("the eager adaptor wasn't cut off")
  }

  if sweep(Buffered { room: 2 }, [numbers(100_000)], lookahead: 1).chart() != "Passed 30 trials." {
    panic("the lazy adaptor didn't pass its sweep")
  }

  wide = sweep(Buffered { room: 2 }, List.filled(3, numbers(20)), lookahead: 1)
  if wide.chart() != "Passed 27,000 trials." { panic("the sweep of three sources didn't pass") }
}
