// Size hints, set against the items that followed them.

import laziness { Adaptor, CutOff, Finding, Input, Limits, Report, SizeHint, Source, check }
import ./samples { Chain, Identity, Multiples, counting_from, numbers }

// Keeps the multiples of a number, and always gives the same hint.
data Promising { hint: SizeHint, multiples: Multiples = Multiples { of: 1 } }

Promising is Adaptor {
  fn next(edit self, edit input: Input<Int>) -> Int? fails CutOff { @multiples.next(edit input) }
  fn size_hint(self, _sources: [SizeHint]) -> SizeHint { @hint }
}

// Keeps the even numbers, but passes its source's hint on as if it kept them all.
data Boastful { evens: Multiples = Multiples { of: 2 } }

Boastful is Adaptor {
  fn next(edit self, edit input: Input<Int>) -> Int? fails CutOff { @evens.next(edit input) }
  fn size_hint(self, sources: [SizeHint]) -> SizeHint { sources[0] }
}

fn false_hints(report: Report<Int>) -> List<Size> {
  report.findings
    .filter(finding => finding.fault is :false_hint(_, _))
    .map(finding => finding.request)
}

test "each hint is set against the items that followed it" {
  report = check(Boastful {}, [numbers([1, 2, 4])])
  expect report.requests.map(request => "{request.hint}") == ["3", "1", "0", "0", "0"]
  expect report.requests.map(request => "{request.followed}") == ["2", "1", "0", "0", "0"]
  expect report.findings
    == [Finding { request: 0, fault: :false_hint(SizeHint.exactly(3), :exactly(2)) }]
}

test "a source can keep its size to itself" {
  report = check(Boastful {}, [numbers([1, 2, 4]).without_hints()])
  expect report.passed() and report.requests.all(request => request.hint == SizeHint {})
}

test "a loose hint is one out on each side, and never below 0" {
  report = check(Identity {}, [numbers([1, 2, 3]).with_loose_hints()])
  expect report.passed()
  expect report.requests.map(request => "{request.hint}")
    == ["2 to 4", "1 to 3", "0 to 2", "0 to 1", "0 to 1", "0 to 1"]
}

test "an adaptor's hint is worked out from each source's own" {
  report = check(Chain {}, [numbers([1, 2]), numbers([3, 4, 5])])
  expect report.passed()
  expect report.requests.map(request => request.hint)
    == [5, 4, 3, 2, 1, 0, 0, 0].map(left => SizeHint.exactly(left))

  partly = check(Chain {}, [numbers([1]).without_hints(), numbers([2, 3])])
  expect partly.passed()
  expect partly.requests.map(request => request.hint)
    == [2, 2, 1, 0, 0, 0].map(at_least => SizeHint { at_least })
}

fn first_hint(source: Source<Int>) -> Text { "{check(Identity {}, [source]).requests[0].hint}" }

test "the last kind of hints that a finite source was given decides" {
  expect first_hint(numbers([1, 2]).without_hints().with_loose_hints()) == "1 to 3"
  expect first_hint(numbers([1, 2]).with_loose_hints().without_hints()) == "0 or more"
}

test "an endless source can't be given loose hints" {
  expect first_hint(counting_from(0).with_loose_hints()) == "0 or more"
}

test "hints are checked at the end and after it" {
  expect false_hints(check(Promising { hint: SizeHint { at_least: 1 } }, [numbers([5])]))
    == [1, 2, 3]
  expect false_hints(check(Promising { hint: SizeHint { at_most: -1 } }, [numbers([])]))
    == [0, 1, 2]
}

fn false_hints_in_four_requests(hint: SizeHint) -> List<Size> {
  false_hints(check(Promising { hint }, [counting_from(0)], limits: Limits { requests: 4 }))
}

test "with no end in sight, a hint is only false if no count could fit it" {
  expect false_hints_in_four_requests(SizeHint { at_least: Int.max_value() }).is_empty()
  expect false_hints_in_four_requests(SizeHint { at_most: 2 }) == [0, 1]
  expect false_hints_in_four_requests(SizeHint { at_least: 9, at_most: 8 }) == [0, 1, 2, 3]
}

test "a cut-off isn't taken for the end" {
  adaptor = Promising { hint: SizeHint { at_least: 7 }, multiples: Multiples { of: 5000 } }
  report = check(adaptor, [counting_from(0)])
  expect report.requests.map(request => request.followed) == [:at_least(1), :at_least(0)]
  expect false_hints(report).is_empty()
}

test "the false hints are just those that miss the count" (items: List<u8>, low: u8, high: u8?) {
  hint = SizeHint { at_least: low, at_most: high.map(Int) }
  report = check(Promising { hint }, [numbers(items.map(Int))])
  var missed = List<Size>()
  for index in 0..report.requests.size {
    left = max(items.size - index, 0)
    if left < low or (high is some(most) and left > most) { missed.push(index) }
  }

  expect false_hints(report) == missed
}
