// Needs that only show when the sources stop soon after the pull.

import laziness { Adaptor, CutOff, Finding, Input, Source, check }
import ./samples { needs, one_to, wide_numbers }

// Gives one output, which says whether both of its sources are empty.
data BothEmpty { is_done: Bool = false }

BothEmpty is Adaptor {
  fn next(edit self, edit input: Input<Int>) -> Bool? fails CutOff {
    if replace(edit @is_done, true) { return none }
    input.pull(0) is none and input.pull(1) is none
  }
}

test "a source that was never touched might have been empty" {
  expect check(BothEmpty {}, [wide_numbers([5]), wide_numbers([6])]).findings == []
}

// Gives one output, which says whether any source has a 1. It stops at the first.
data Search { is_done: Bool = false }

Search is Adaptor {
  fn next(edit self, edit input: Input<Int>) -> Bool? fails CutOff {
    if replace(edit @is_done, true) { return none }
    for source in 0..input.source_count() {
      while input.pull(source) is some(item) {
        if item == 1 { return true }
      }
    }

    false
  }
}

test "a search needs its first match, though a source that it never touched has one too" {
  report = check(Search {}, [wide_numbers([0, 0, 1]), wide_numbers([0, 1])])
  expect report.findings == [] and needs(report, 0)[0] == 3
  expect check(Search {}, List.filled(3, wide_numbers([1]))).findings == []
}

test "a search overreads if the match that it read in another source settled the answer" {
  expect check(Search {}, [wide_numbers([0, 0, 0]), wide_numbers([1])]).findings
    == [Finding { request: 0, fault: :overread(0, 4) }]
}

// Drops as many items of source 0 as source 1 has, and gives the rest.
data Surplus { is_dropping: Bool = true, is_done: Bool = false }

Surplus is Adaptor {
  fn next(edit self, edit input: Input<Int>) -> Int? fails CutOff {
    while not @is_done {
      item = input.pull(0) else break
      @is_dropping = @is_dropping and input.pull(1) is not none
      if not @is_dropping { return item }
    }

    @is_done = true
    none
  }
}

test "a long source might have ended where it had been read to" {
  expect check(Surplus {}, [wide_numbers([5, 6]), one_to(200)]).findings == []
}
