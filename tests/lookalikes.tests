// While one source is varied, the others may be any that the adaptor couldn't have told from them.

import laziness { Adaptor, CutOff, Finding, Input, Limits, Source, check }
import ./samples { HintedZip, Zip, counting_from, needs, numbers }

test "reading on is an overread once another source's hint has settled the answer" {
  sources = [numbers([1, 2, 3, 4, 5, 6]), numbers([7])]
  report = check(HintedZip { is_wasteful: true }, sources)
  expect needs(report, 0) == [1, 1, 1, 1]
  expect report.findings == [Finding { request: 1, fault: :overread(0, 6) }]
  expect check(HintedZip { is_wasteful: false }, sources).passed()
}

test "a zip that goes by a hint overreads by just what it wastes" {
  left = each(0..5)
  right = each(0..5)
  sources = [numbers(List.filled(left, 7)), numbers(List.filled(right, 8))]
  wasted = Finding { request: right, fault: :overread(0, max(left + 1 - right, 0)) }
  expect check(HintedZip { is_wasteful: true }, sources).findings
    == if left < right { [] } else { [wasted].list() }
  expect check(HintedZip { is_wasteful: false }, sources).passed()
}

// A zip that looks at one source's hint, and then ignores it.
data CuriousZip { source: Size, zip: Zip = Zip {} }

CuriousZip is Adaptor {
  fn next(edit self, edit input: Input<Int>) -> (Int, Int)? fails CutOff {
    _ = input.size_hint(@source)
    @zip.next(edit input)
  }
}

test "a zip needs the first source's end, unless it was told that the second had none left" {
  (first, second) = (numbers([1]), numbers([2]))
  expect check(CuriousZip { source: 0 }, [first, second]).passed()
  expect check(CuriousZip { source: 2 }, [first, second, numbers([])]).passed()
  expect check(CuriousZip { source: 1 }, [first, second.without_hints()]).passed()
  expect check(CuriousZip { source: 1 }, [first, second]).findings
    == [Finding { request: 1, fault: :overread(0, 1) }]
}

// Pairs the items of two sources until it meets a 9 in the second, whose hint it has seen.
data ZipUntilNine { curious: CuriousZip = CuriousZip { source: 1 } }

ZipUntilNine is Adaptor {
  fn next(edit self, edit input: Input<Int>) -> (Int, Int)? fails CutOff {
    pair = try @curious.next(edit input)
    @curious.zip.is_done = pair.1 == 9
    if pair.1 == 9 { none } else { pair }
  }
}

test "a hint gives away a source's size, but not its unread items" {
  expect check(ZipUntilNine {}, [numbers([1]), numbers([2, 9])]).passed()
}

// Gives all the pairs of a zip in one list. If the first source was the one that ended, it then
// gives a list with the next item of the second, if there is one.
data PairsThenRest { has_paired: Bool = false, is_done: Bool = false }

PairsThenRest is Adaptor {
  fn next(edit self, edit input: Input<Int>) -> List<Int>? fails CutOff {
    if replace(edit @has_paired, true) {
      if replace(edit @is_done, true) { return none }
      return [input.pull(1)].filter_map(item => item)
    }

    var pairs = List<Int>()
    while not @is_done and input.pull(0) is some(left) {
      if input.pull(1) is some(right) { pairs.extend([left, right]) } else { @is_done = true }
    }

    pairs
  }
}

test "a pull stays needed if a later request finds that the other source had ended too" {
  report = check(PairsThenRest {}, [numbers([1]), numbers([2])])
  expect report.outputs() == [[1, 2], []]
  expect report.findings == []
}

// A zip that only asks for its second source's hint once it has said that it's done.
data LateCuriousZip { zip: Zip = Zip {} }

LateCuriousZip is Adaptor {
  fn next(edit self, edit input: Input<Int>) -> (Int, Int)? fails CutOff {
    if @zip.is_done { _ = input.size_hint(1) }
    @zip.next(edit input)
  }
}

test "a pull stays needed if a later request asks for the other source's hint" {
  expect check(LateCuriousZip {}, [numbers([1]), numbers([2])]).findings == []
}

// A short input adds at most one item to the other sources, and never reuses one. The tests below
// each take more than that, so that only a lookalike can satisfy them.

// Gives one output, which says whether its first source is empty and its second promises two items.
data PromisesTwo { is_done: Bool = false }

PromisesTwo is Adaptor {
  fn next(edit self, edit input: Input<Int>) -> Bool? fails CutOff {
    if replace(edit @is_done, true) { return none }
    input.pull(0) is none and input.size_hint(1).at_least >= 2
  }
}

test "a source whose hint hadn't been asked for may change its size while another is varied" {
  expect check(PromisesTwo {}, [numbers([1]), numbers([])]).findings == []
}

// Takes a count from its first source, and says whether the second has that many items. A count of
// 0 gets false.
data HasCount {}

HasCount is Adaptor {
  fn next(edit self, edit input: Input<Int>) -> Bool? fails CutOff {
    count = input.pull(0) else 0
    for _ in 0..count { _ = input.pull(1) else return false }
    count > 0
  }
}

test "a need is found even if showing it takes more of an endless source than the limit allows" {
  limits = Limits { requests: 1, pulls_per_request: 1 }
  expect check(HasCount {}, [Source.finite([0], [2]), counting_from(1)], 0, limits).findings == []
}

// Pulls on three sources in order, and is done at the first end.
data ZipOfThree { zip: Zip = Zip {} }

ZipOfThree is Adaptor {
  fn next(edit self, edit input: Input<Int>) -> (Int, Int, Int)? fails CutOff {
    (first, second) = try @zip.next(edit input)
    third = input.pull(2)
    @zip.is_done = third is none
    (first, second, try third)
  }
}

const no_more_items = Limits { varied_items: 0 }

test "the other sources may each be one item longer, even if the limits ask for none" {
  sources = [numbers([1]), numbers([2]), numbers([3])]
  expect check(ZipOfThree {}, sources, limits: no_more_items).findings == []
}

// Gives one output, which says whether its first source begins with a tie and its second is empty.
data TieAndEmpty { is_done: Bool = false }

TieAndEmpty is Adaptor {
  fn next(edit self, edit input: Input<Int>) -> Bool? fails CutOff {
    if replace(edit @is_done, true) { return none }
    input.pull(0) is some(first) and input.pull(0) == first and input.pull(1) is none
  }
}

test "if the limits ask for no more items, the other sources may also end where they were read to" {
  sources = [numbers([5, 6]), numbers([2])]
  expect check(TieAndEmpty {}, sources, limits: no_more_items).findings == []
}
