// Answers that depend on input that was never pulled.

import laziness { Adaptor, CutOff, Finding, Input, Limits, check }
import ./samples { numbers }

const no_more_requests = Limits { requests_after_end: 0 }

// Marks the last item. It looks ahead by the size hint, and not by a pull.
data MarkLast { is_done: Bool = false }

MarkLast is Adaptor {
  fn next(edit self, edit input: Input<Int>) -> (Int, Bool)? fails CutOff {
    if @is_done { return none }
    item = input.pull()
    @is_done = item is none
    (try item, input.size_hint().at_most == 0)
  }
}

test "an answer that was taken from a hint depends on unread input" {
  expect check(MarkLast {}, [numbers([5, 6])], limits: no_more_requests).findings == [
    Finding { request: 0, fault: :depends_on_unread(0) },
    Finding { request: 1, fault: :depends_on_unread(0) },
  ]
}

test "a source is made longer by one item, even if the limits ask for none" {
  expect check(MarkLast {}, [numbers([5])], limits: Limits { varied_items: 0 }).findings
    == [Finding { request: 0, fault: :depends_on_unread(0) }]
}

// Pairs each item with the least that its source then promises.
data WithCountLeft { is_done: Bool = false }

WithCountLeft is Adaptor {
  fn next(edit self, edit input: Input<Int>) -> (Int, Int)? fails CutOff {
    if @is_done { return none }
    item = input.pull()
    @is_done = item is none
    (try item, input.size_hint().at_least)
  }
}

test "only the first answer that a size changes is reported" {
  expect check(WithCountLeft {}, [numbers([5, 6, 7])]).findings
    == [Finding { request: 0, fault: :depends_on_unread(0) }]
}

// Drops the last item of its second source, which it finds by the hint.
data DropLast {}

DropLast is Adaptor {
  fn next(edit self, edit input: Input<Int>) -> Int? fails CutOff {
    if input.size_hint(1).at_most == 1 { none } else { input.pull(1) }
  }
}

test "a dependence is found even if the varied run pulls less" {
  report = check(DropLast {}, [numbers([]), numbers([5, 6])], limits: no_more_requests)
  expect report.findings == [
    Finding { request: 0, fault: :depends_on_unread(1) },
    // With a third item it would have given the 6, and still not have read the third.
    Finding { request: 1, fault: :depends_on_unread(1) },
  ]
}

// Passes its input on, and never pulls on a source that says that it's empty.
data Thrifty {}

Thrifty is Adaptor {
  fn next(edit self, edit input: Input<Int>) -> Int? fails CutOff {
    if input.size_hint().at_most == 0 { none } else { input.pull() }
  }
}

// Each varied run of an adaptor that reads hints starts from the top, so a long list would be slow.
type ShortList = List<Int> where it.size <= 40

test "using a hint to save a pull isn't a dependence" (items: ShortList) {
  report = check(Thrifty {}, [numbers(items)])
  expect report.passed() and report.outputs() == items
}

// Marks the last item, by a count that it took from the hint at the start.
data CountDown { left: Int? = none }

CountDown is Adaptor {
  fn next(edit self, edit input: Input<Int>) -> Bool? fails CutOff {
    left = @left else input.size_hint().at_least
    @left = left - 1
    _ = try input.pull()
    left == 1
  }
}

test "a hint that was seen in an earlier request counts" {
  report = check(CountDown {}, [numbers([5, 6, 7])], limits: no_more_requests)
  expect report.findings.map(finding => finding.request) == [0, 1, 2]
  expect report.findings.all(finding => finding.fault == :depends_on_unread(0))
}

// Gives the first of the pairs that are counted from the end, which is short if there's an odd one.
data FirstPair { is_done: Bool = false }

FirstPair is Adaptor {
  fn next(edit self, edit input: Input<Int>) -> List<Int>? fails CutOff {
    if replace(edit @is_done, true) { return none }
    var pair = List<Int>()
    for _ in 0..2 - input.size_hint().at_least % 2 { pair.push(try input.pull()) }
    pair
  }
}

test "an answer that goes by whether the source's size is even depends on unread input" {
  expect check(FirstPair {}, [numbers([5, 6, 7, 8])]).findings
    == [Finding { request: 0, fault: :depends_on_unread(0) }]
}

// Says whether its source is long, without reading any of it.
data IsLong { is_done: Bool = false }

IsLong is Adaptor {
  fn next(edit self, edit input: Input<Int>) -> Bool? fails CutOff {
    if replace(edit @is_done, true) { none } else { input.size_hint().at_least >= 250 }
  }
}

test "a source is made longer than it was, however little of it was read" {
  source = numbers(List.filled(150, 5))
  expect check(IsLong {}, [source]).findings
    == [Finding { request: 0, fault: :depends_on_unread(0) }]
  expect check(IsLong {}, [source], limits: Limits { varied_items: 99 }).passed()
}

test "a source with loose hints is tried at the same sizes, with loose hints for each" {
  source = numbers(List.filled(150, 5)).with_loose_hints()
  expect check(IsLong {}, [source], limits: Limits { varied_items: 101 }).findings
    == [Finding { request: 0, fault: :depends_on_unread(0) }]
  expect check(IsLong {}, [source], limits: Limits { varied_items: 100 }).passed()
}
