// Needs that only show when the sources stop soon after the pull.

import laziness { Adaptor, CutOff, Finding, Input, Limits, Source, check, sweep }
import ./samples { Zip, counting_from, needs, numbers, one_to }

// Gives one output, which says whether both of its sources are empty.
data BothEmpty { is_done: Bool = false }

BothEmpty is Adaptor {
  fn next(edit self, edit input: Input<Int>) -> Bool? fails CutOff {
    if replace(edit @is_done, true) { return none }
    input.pull(0) is none and input.pull(1) is none
  }
}

test "a source that was never touched might have been empty" {
  expect check(BothEmpty {}, [numbers([5]), numbers([6])]).findings == []
}

// Gives one output, which says whether either of its sources has an item.
data HasAny { is_done: Bool = false }

HasAny is Adaptor {
  fn next(edit self, edit input: Input<Int>) -> Bool? fails CutOff {
    if replace(edit @is_done, true) { return none }
    input.pull(0) is not none or input.pull(1) is not none
  }
}

test "a first item is needed, though a source that was never touched has one too" {
  sources = [numbers([1]), numbers([2])]
  expect check(HasAny {}, sources, limits: Limits { varied_items: each(0, 100) }).findings == []
}

// Gives one output, which says whether any source has a 1. It stops at the first.
data Search { is_done: Bool = false }

Search is Adaptor {
  fn next(edit self, edit input: Input<Int>) -> Bool? fails CutOff {
    if replace(edit @is_done, true) { return none }
    for source in 0..input.source_count() {
      while input.pull(source) is some(item) {
        if item == 1 { return true }
      }
    }

    false
  }
}

test "a search needs its first match, though a source that it never touched has one too" {
  report = check(Search {}, [numbers([0, 0, 1]), numbers([0, 1])])
  expect report.findings == [] and needs(report, 0)[0] == 3
  expect check(Search {}, List.filled(3, numbers([1]))).findings == []
}

test "a search overreads if the match that it read in another source settled the answer" {
  expect check(Search {}, [numbers([0, 0, 0]), numbers([1])]).findings
    == [Finding { request: 0, fault: :overread(0, 4) }]
}

// Drops as many items of source 0 as source 1 has, and gives the rest.
data Surplus { is_dropping: Bool = true, is_done: Bool = false }

Surplus is Adaptor {
  fn next(edit self, edit input: Input<Int>) -> Int? fails CutOff {
    while not @is_done {
      item = input.pull(0) else break
      @is_dropping = @is_dropping and input.pull(1) is not none
      if not @is_dropping { return item }
    }

    @is_done = true
    none
  }
}

test "a long source might have ended where it had been read to" {
  expect check(Surplus {}, [numbers([5, 6]), one_to(200)]).findings == []
}

// Gives as many items of its second source as the first says, or one if that has ended.
data SizedChunks {}

SizedChunks is Adaptor {
  fn next(edit self, edit input: Input<Int>) -> List<Int>? fails CutOff {
    var chunk = List<Int>()
    for _ in 0..(input.pull(0) else 1) { chunk.push(try input.pull(1)) }
    chunk
  }
}

test "an endless source might have ended where it had been read to" {
  limits = Limits { requests: 1, pulls_per_request: 1 }
  expect check(SizedChunks {}, [Source.finite([1], [2]), counting_from(0)], 0, limits).passed()
}

test "another source might have had one more item, even if the limits ask for none" {
  sources = [numbers([1]), numbers([2])]
  expect check(Zip {}, sources, limits: Limits { varied_items: 0 }).findings == []
}

// Gives one output. That's 0 if its first source has an item, and otherwise the least that the
// second promises.
data HintIfEmpty { is_done: Bool = false }

HintIfEmpty is Adaptor {
  fn next(edit self, edit input: Input<Int>) -> Int? fails CutOff {
    if replace(edit @is_done, true) { return none }
    if input.pull(0) is none { input.size_hint(1).at_least } else { 0 }
  }
}

test "one more item in another source may only show in its hint" {
  report = check(HintIfEmpty {}, [numbers([1]), numbers([])])
  expect report.findings == []
  expect report.requests[0].demands[0].needed == 1
}

// Gives the items of source 0, until the flag that goes with one in source 1 is 0.
data Gate { is_done: Bool = false }

Gate is Adaptor {
  fn next(edit self, edit input: Input<Int>) -> Int? fails CutOff {
    if not @is_done and input.pull(0) is some(item) and input.pull(1) is some(flag) and flag != 0 {
      return item
    }

    @is_done = true
    none
  }
}

test "another source might have gone on with any of its alternatives" {
  flags = each(Source.finite([1, 1], [0, 1]), Source.finite([1, 1], [1, 0]))
  expect check(Gate {}, [numbers([5, 6]), flags]).findings == []
}

test "a gate overreads if the end of its flags settled the answer" {
  expect check(Gate {}, [numbers([5]), numbers([])]).findings
    == [Finding { request: 0, fault: :overread(0, 1) }]
}

// Gives each line that ends in 13, 10, and drops an unfinished one.
data Splitter { is_done: Bool = false }

Splitter is Adaptor {
  fn next(edit self, edit input: Input<Int>) -> List<Int>? fails CutOff {
    var line = List<Int>()
    while not @is_done {
      item = input.pull() else break
      if item == 10 and line.last() == 13 { return line[..line.size - 1] }
      line.push(item)
    }

    @is_done = true
    none
  }
}

test "two alternatives show a need in whatever order they're listed" {
  order = each([10, 13, 97], [10, 97, 13], [13, 10, 97], [13, 97, 10], [97, 10, 13], [97, 13, 10])
  expect check(Splitter {}, [Source.finite([97, 98], order)]).findings == []
  expect sweep(Splitter {}, [Source.finite([97, 13, 10, 98, 13, 10], order)]).chart()
    == "Passed 21 trials."
}
