// What each answer needed, set against what was read.

import laziness { Adaptor, CutOff, Finding, Input, Limits, Source, check }
import ./samples {
  ChunkSums, Chunks, Eager, Multiples, Pulling, Runs, Zip, counting_from, needs, numbers, one_to,
  read_all,
}

test "the items that a filter skips aren't lookahead" (items: List<Int>) {
  expect check(Multiples { of: 3 }, [numbers(items)]).passed()
}

test "the right items, from a source that was read first, are an overread" {
  report = check(Eager {}, [numbers([5, 6, 7])])
  expect report.outputs() == [5, 6, 7]
  expect needs(report) == [1, 2, 3, 4, 4, 4]
  expect report.findings == [Finding { request: 0, fault: :overread(0, 3) }]
  expect not check(Eager {}, [numbers([5, 6, 7])], lookahead: 2).passed()
  expect check(Eager {}, [numbers([5, 6, 7])], lookahead: 3).passed()
}

test "a request that was cut off has no known need" {
  expect needs(check(Multiples { of: 5000 }, [counting_from(0)])) == [1, none]
}

// Gives the smallest item, once.
data Smallest { is_done: Bool = false }

Smallest is Adaptor {
  fn next(edit self, edit input: Input<Int>) -> Int? fails CutOff {
    if replace(edit @is_done, true) { none } else { read_all(edit input).min() }
  }
}

test "reading everything is fine if the answer needs it, and the alternatives show that" {
  expect check(Smallest {}, [Source.finite([1, 2, 3], [0])]).passed()
  expect check(Smallest {}, [Source.finite([1, 2, 3], [9])]).findings
    == [Finding { request: 0, fault: :overread(0, 3) }]
}

// Gives the first few items, but pulls before it looks at how many are left to give.
data LateTake { left: Size }

LateTake is Adaptor {
  fn next(edit self, edit input: Input<Int>) -> Int? fails CutOff {
    item = try input.pull()
    if @left == 0 { return none }
    @left -= 1
    item
  }
}

test "an item that's pulled and thrown away is an overread, after the last output too" {
  expect check(LateTake { left: 2 }, [counting_from(0)], lookahead: 1).findings == [
    Finding { request: 3, fault: :overread(0, 2) },
    Finding { request: 4, fault: :overread(0, 3) },
  ]
}

test "an end is needed even if it takes many more items to change the answer" {
  expect check(Chunks { size: 50 }, [numbers([1, 2])]).passed()
  expect check(Chunks { size: 500 }, [numbers([1, 2])], limits: Limits { varied_items: 500 })
    .passed()
}

test "a chunk that's longer than varied_items needs that raised" {
  (sums, source) = (ChunkSums(128), one_to(256))
  expect check(sums, [source], limits: Limits { varied_items: 127 }).findings
    == [Finding { request: 2, fault: :overread(0, 1) }]
  expect check(sums, [source], limits: Limits { varied_items: 128 }).findings == []
}

test "the item that ends a run is needed" {
  report = check(Runs {}, [numbers([7, 7, 8])])
  expect report.passed() and report.outputs() == [(7, 2), (8, 1)]
  expect needs(report) == [3, 4, 4, 4, 4]
}

test "a zip only overreads when it loses an item of its first source" {
  expect check(Zip {}, [numbers([1]), numbers([2])]).passed()
  expect check(Zip {}, [numbers([1]), counting_from(0)]).passed()
  report = check(Zip {}, [counting_from(0), numbers([2])])
  expect report.findings == [Finding { request: 1, fault: :overread(0, 1) }]
  expect needs(report, 0) == [1, 1, 1, 1] and needs(report, 1) == [1, 2, 2, 2]
}

test "each source's overread is measured and reported by itself" {
  sources = [counting_from(0), counting_from(0), counting_from(0)]
  one_request = Limits { requests: 1 }
  adaptor = Pulling { sources: [0, 2, 1, 2, 0, 2, 1] }
  expect check(adaptor, sources, 0, one_request).findings.map(finding => finding.fault)
    == [:overread(0, 1), :overread(1, 2), :overread(2, 3)]
  expect check(adaptor, sources, 2, one_request).findings.map(finding => finding.fault)
    == [:overread(2, 3)]
  expect check(adaptor, sources, 3, one_request).passed()
}

// Reads one item more than it needs, and gives a NaN for each pair.
data Undefined {}

Undefined is Adaptor {
  fn next(edit self, edit input: Input<Int>) -> F64? fails CutOff {
    _ = try input.pull()
    _ = input.pull()
    0.0 / 0.0
  }
}

test "a NaN isn't taken for a changed answer" {
  expect check(Undefined {}, [counting_from(0)], limits: Limits { requests: 1 }).findings
    == [Finding { request: 0, fault: :overread(0, 1) }]
}

test "there may be no requests, or no sources" {
  expect check(Eager {}, [counting_from(0)], limits: Limits { requests: 0 }).requests.is_empty()
  expect check(Eager { waiting: [4] }, []).outputs() == [4]
}

test "a lazy adaptor is checked on a long source without starting again for each item" {
  expect check(Multiples { of: 1 }, [numbers(List.filled(20_000, 1))]).passed()
}

// Takes its source's word for how many items there are, and panics if that's wrong.
data Trusting { left: Int? = none }

Trusting is Adaptor {
  fn next(edit self, edit input: Input<Int>) -> Int? fails CutOff {
    left = @left else input.size_hint().at_least
    if left == 0 { return none }
    @left = left - 1
    input.pull() else panic("the source's hint was false")
  }
}

test "a source isn't swapped for a shorter one after the adaptor has seen its hint" {
  expect needs(check(Trusting {}, [numbers([5, 6, 7])])) == [1, 2, 3, 3, 3, 3]
}
