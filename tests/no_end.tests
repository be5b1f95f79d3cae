// Adaptors that use up their requests without saying that they're done.

import laziness { Adaptor, CutOff, Finding, Input, Limits, check }
import ./samples { Chain, EndlessChunks, Take, counting_from, numbers }

fn no_end(request: Size) -> List<Finding> { [Finding { request, fault: :no_end }] }

test "a chunker that forgets to stop doesn't pass" {
  report = check(EndlessChunks {}, [numbers([1, 2, 3])])
  expect report.outputs()[..4] == [[1, 2], [3], [], []]
  expect report.findings == no_end(102)
}

test "more requests don't clear an adaptor that never ends" {
  limits = Limits { requests: 1000 }
  expect check(EndlessChunks {}, [numbers([1, 2, 3])], 0, limits).findings == no_end(999)
}

test "a source that hides its size is still finite" {
  expect check(EndlessChunks {}, [numbers([1, 2, 3]).without_hints()]).findings == no_end(102)
}

// Gives each item twice. It may forget that its source has ended.
data Twice { is_forgetful: Bool, held: Int? = none, is_done: Bool = false }

Twice is Adaptor {
  fn next(edit self, edit input: Input<Int>) -> Int? fails CutOff {
    if @held.take() is some(item) { return item }
    if @is_done and not @is_forgetful { return none }
    @held = input.pull()
    @is_done = @held is none
    @held
  }
}

test "a fault at the end isn't hidden by running out of requests" {
  source = numbers(List.filled_by(100, index => index + 1))
  expect check(Twice { is_forgetful: each(true, false) }, [source]).findings == no_end(199)

  enough = Limits { requests: 201 }
  expect check(Twice { is_forgetful: false }, [source], 0, enough).passed()
  expect check(Twice { is_forgetful: true }, [source], 0, enough).findings == [
    Finding { request: 201, fault: :pull_after_end(0, 1) },
    Finding { request: 202, fault: :pull_after_end(0, 1) },
  ]
}

// Gives its source's items, and then repeats them forever.
data Cycle { seen: Deque<Int> = Deque(), has_ended: Bool = false }

Cycle is Adaptor {
  fn next(edit self, edit input: Input<Int>) -> Int? fails CutOff {
    pulled = if @has_ended { none } else { input.pull() }
    @has_ended = pulled is none
    item = try (pulled else @seen.pop_front())
    @seen.push_back(item)
    item
  }
}

test "a cycle only passes if it needn't end" {
  source = numbers([1, 2, 3])
  expect check(Cycle {}, [source]).findings == no_end(102)

  report = check(Cycle {}, [source], limits: Limits { must_end: false })
  expect report.passed() and report.outputs()[..7] == [1, 2, 3, 1, 2, 3, 1]
  expect report.chart().lines().last() == "Passed. The run stopped before the adaptor's end."
}

test "one endless source lets an adaptor off, even if it's never read" {
  expect check(Cycle {}, [numbers([1, 2, 3]), counting_from(0)]).passed()
}

test "a chain that goes on into an endless source needn't end" {
  report = check(Chain {}, [numbers([1, 2]), counting_from(0)])
  expect report.passed() and not report.reached_end()
}

fn take_three(requests: Size) -> List<Finding> {
  check(Take { left: 3 }, [numbers([1, 2, 3])], limits: Limits { requests }).findings
}

test "saying that it's done takes a request of its own" {
  expect take_three(requests: 3) == no_end(2)
  expect take_three(requests: 4) == []
}

test "a run of no requests isn't blamed for not ending" { expect take_three(requests: 0) == [] }

test "with no sources, none is endless" {
  cycle = Cycle { seen: Deque.of([7]), has_ended: true }
  expect check(cycle, []).findings == no_end(99)
}
