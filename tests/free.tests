// Sources that are marked as free to read.

import laziness { Adaptor, CutOff, Finding, Input, Limits, Request, SizeHint, Source, check, sweep }
import ./samples { Eager, Forward, counting_from, needs, numbers, one_to, read_all }

// Reads all of source 1, and pairs each item of source 0 with each of those. If it's greedy, it
// reads all of source 0 at the start too.
data Product {
  is_greedy: Bool = false,
  rights: List<Int>? = none,
  waiting: Deque<(Int, Int)> = Deque(),
  has_ended: Bool = false,
}

Product is Adaptor {
  fn next(edit self, edit input: Input<Int>) -> (Int, Int)? fails CutOff {
    rights = copy @rights else read_all(edit input, 1)
    @rights = rights
    while not rights.is_empty() and not @has_ended and (@is_greedy or @waiting.is_empty()) {
      if input.pull(0) is some(left) {
        for right in rights { @waiting.push_back((left, right)) }
      } else {
        @has_ended = true
      }
    }

    @waiting.pop_front()
  }
}

const greedy_product = Product { is_greedy: true }

// The sources [1, 2] and [7, 8, 9], of which these are marked.
fn marking(marked: [Int]) -> List<Source<Int>> {
  var sources = [numbers([1, 2]), numbers([7, 8, 9])].list()
  for at in marked { sources[at] = sources[at].free_to_read() }
  sources
}

test "a product passes if the source that it reads in full is marked" {
  report = check(Product {}, marking([1]))
  expect report.passed() and report.free_sources == [1]
  expect report.outputs() == [(1, 7), (1, 8), (1, 9), (2, 7), (2, 8), (2, 9)]
  expect report.requests[0].demands[1].read == 4 and needs(report, 1)[0] == 1
  expect report.requests == check(Product {}, marking([])).requests
}

test "a product fails if the other source is marked, or neither" {
  expect check(Product {}, each(marking([0]), marking([]))).findings
    == [Finding { request: 0, fault: :overread(1, 3) }]
}

test "the lookahead still applies to the source that isn't marked" {
  expect check(greedy_product, marking([1])).findings
    == [Finding { request: 0, fault: :overread(0, 2) }]
  expect not check(greedy_product, marking([1]), lookahead: 1).passed()
  expect check(greedy_product, marking([1]), lookahead: 2).passed()
  expect check(greedy_product, marking([0, 1])).passed()
}

// Fills up to 8 items before each answer. It may pass its source's hint on, which leaves those out.
data Buffer { passes_hint_on: Bool = false, waiting: Deque<Int> = Deque(), has_ended: Bool = false }

Buffer is Adaptor {
  fn next(edit self, edit input: Input<Int>) -> Int? fails CutOff {
    while not @has_ended and @waiting.size < 8 {
      if input.pull() is some(item) { @waiting.push_back(item) } else { @has_ended = true }
    }

    @waiting.pop_front()
  }

  fn size_hint(self, sources: [SizeHint]) -> SizeHint {
    if @passes_hint_on { sources[0] } else { SizeHint {} }
  }
}

test "marking a source twice is the same as once" {
  once = one_to(6).free_to_read()
  expect check(Buffer {}, [once]).passed()
  expect check(Buffer {}, [once.free_to_read()]) == check(Buffer {}, [once])
}

test "hints are still judged" {
  expect check(Buffer { passes_hint_on: true }, [numbers([1, 2, 3]).free_to_read()]).findings == [
    Finding { request: 1, fault: :false_hint(SizeHint.exactly(0), :exactly(2)) },
    Finding { request: 2, fault: :false_hint(SizeHint.exactly(0), :exactly(1)) },
  ]
}

test "a source keeps its mark when its hints are changed, and its hints when it's marked" {
  (buffer, source) = (Buffer { passes_hint_on: true }, numbers([1, 2, 3]))
  loose = each(source.free_to_read().with_loose_hints(), source.with_loose_hints().free_to_read())
  expect check(buffer, [loose]).findings
    == [Finding { request: 1, fault: :false_hint(SizeHint { at_most: 1 }, :exactly(2)) }]

  hidden = each(source.free_to_read().without_hints(), source.without_hints().free_to_read())
  expect check(buffer, [hidden]).passed()
}

test "a pull after a free source's end is still reported" {
  expect check(Forward {}, [numbers([]).free_to_read()]).findings == [
    Finding { request: 1, fault: :pull_after_end(0, 1) },
    Finding { request: 2, fault: :pull_after_end(0, 1) },
  ]
}

test "an endless source may be marked, but the pull limit still applies" {
  endless = counting_from(1).free_to_read()
  source = each(endless, endless.with_loose_hints(), endless.without_hints())
  expect check(Buffer {}, [source]).passed()
  expect check(Eager {}, [source]).findings == [Finding { request: 0, fault: :cut_off(1000) }]
}

test "a free source's pulls past the need are drawn as lookahead, with no advice" {
  limits = Limits { requests: 1, must_end: false }
  expect check(Product {}, marking([1]), limits: limits).chart() == """
    request  hint       answer  source  read  needed  pulls
          0  0 or more  (1, 7)       0     1       1  #
                                     1     4       1  #+++
    # needed   + lookahead

    Passed. The run stopped before the adaptor's end.
    """
  expect check(Product {}, marking([1])).chart().lines().last_items(3)
    == ["# needed   + lookahead", "", "Passed."]
  expect check(Buffer {}, [one_to(6).free_to_read()], each(0, 2, 9))
    .chart()
    .lines()[1]
    .ends_with(" #++++++")
}

test "an overread of the other source is still drawn, with its advice" {
  lines = check(greedy_product, marking([1])).chart().lines().map(line => "{line}")
  expect lines[1].ends_with(" #!!") and lines[2].ends_with(" #+++")
  expect lines.last_items(5) == [
    "# needed   + lookahead   ! overread",
    "",
    "Request 0 read 2 more of source 0 than was shown to be needed.",
    "If the pulls marked ! were needed, give the source an alternative that shows it.",
    "Failed, with 1 finding.",
  ]
}

test "a free source's other pulls are drawn as they were" {
  (empty, endless) = (numbers([]), counting_from(1))
  expect check(Forward {}, [empty.free_to_read()]).chart() == check(Forward {}, [empty]).chart()
  expect check(Eager {}, [endless.free_to_read()]).chart() == check(Eager {}, [endless]).chart()
}

test "a source keeps its mark in every trial of a sweep" {
  rights = one_to(6).free_to_read()
  expect sweep(Product {}, [one_to(6), rights]).chart() == "Passed 441 trials."
  expect sweep(Product {}, [counting_from(1), rights]).chart() == "Passed 588 trials."
  expect sweep(Buffer {}, [counting_from(1).free_to_read()]).chart() == "Passed 28 trials."
}

test "a sweep finds a product that swallows both sources, and its sources can be checked again" {
  swept = sweep(greedy_product, marking([1]))
  expect swept.chart().lines()[..3] == [
    "Failed after 37 trials.",
    "Source 0: 1 item, exact hints.",
    "Source 1: 1 item, exact hints.",
  ]

  failure = swept.failure else panic("it passed")
  expect failure.report.findings == [Finding { request: 0, fault: :overread(0, 1) }]
  expect check(greedy_product, failure.sources) == failure.report
}
