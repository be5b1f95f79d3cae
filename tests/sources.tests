// Adaptors that read several sources.

import laziness { Adaptor, CutOff, Finding, Input, Limits, SizeHint, Source, check }
import ./samples { Chain, Zip, counting_from, needs, numbers, read_all }

// A zip that stops once its second source says that it's empty. It may first read the rest of the
// other one, for nothing.
data HintedZip { is_wasteful: Bool, zip: Zip = Zip {} }

HintedZip is Adaptor {
  fn next(edit self, edit input: Input<Int>) -> (Int, Int)? fails CutOff {
    if not @zip.is_done and input.size_hint(1).at_most == 0 {
      if @is_wasteful { _ = read_all(edit input) }
      @zip.is_done = true
    }

    @zip.next(edit input)
  }
}

test "reading on is an overread once another source's hint has settled the answer" {
  sources = [numbers([1, 2, 3, 4, 5, 6]), numbers([7])]
  report = check(HintedZip { is_wasteful: true }, sources)
  expect needs(report, 0) == [1, 1, 1, 1]
  expect report.findings == [Finding { request: 1, fault: :overread(0, 6) }]
  expect check(HintedZip { is_wasteful: false }, sources).passed()
}

test "a zip that goes by a hint overreads by just what it wastes" {
  left = each(0..5)
  right = each(0..5)
  sources = [numbers(List.filled(left, 7)), numbers(List.filled(right, 8))]
  wasted = Finding { request: right, fault: :overread(0, max(left + 1 - right, 0)) }
  expect check(HintedZip { is_wasteful: true }, sources).findings
    == if left < right { [] } else { [wasted].list() }
  expect check(HintedZip { is_wasteful: false }, sources).passed()
}

// A zip that looks at one source's hint, and then ignores it.
data CuriousZip { source: Size, zip: Zip = Zip {} }

CuriousZip is Adaptor {
  fn next(edit self, edit input: Input<Int>) -> (Int, Int)? fails CutOff {
    _ = input.size_hint(@source)
    @zip.next(edit input)
  }
}

test "a zip needs the first source's end, unless it was told that the second had none left" {
  (first, second) = (numbers([1]), numbers([2]))
  expect check(CuriousZip { source: 0 }, [first, second]).passed()
  expect check(CuriousZip { source: 2 }, [first, second, numbers([])]).passed()
  expect check(CuriousZip { source: 1 }, [first, second.without_hints()]).passed()
  expect check(CuriousZip { source: 1 }, [first, second]).findings
    == [Finding { request: 1, fault: :overread(0, 1) }]
}

// Pairs the items of two sources until it meets a 9 in the second, whose hint it has seen.
data ZipUntilNine { curious: CuriousZip = CuriousZip { source: 1 } }

ZipUntilNine is Adaptor {
  fn next(edit self, edit input: Input<Int>) -> (Int, Int)? fails CutOff {
    pair = try @curious.next(edit input)
    @curious.zip.is_done = pair.1 == 9
    if pair.1 == 9 { none } else { pair }
  }
}

test "a hint gives away a source's size, but not its unread items" {
  expect check(ZipUntilNine {}, [numbers([1]), numbers([2, 9])]).passed()
}

// Makes the same pulls for every request, and gives what the first of them got.
data Pulling { sources: List<Size> }

Pulling is Adaptor {
  fn next(edit self, edit input: Input<Int>) -> Int? fails CutOff {
    @sources.map(source => input.pull(source))[0]
  }
}

const one_request = Limits { requests: 1 }

test "each source's overread is measured and reported by itself" {
  sources = [counting_from(0), counting_from(0), counting_from(0)]
  adaptor = Pulling { sources: [0, 2, 1, 2, 0, 2, 1] }
  expect check(adaptor, sources, 0, one_request).findings.map(finding => finding.fault)
    == [:overread(0, 1), :overread(1, 2), :overread(2, 3)]
  expect check(adaptor, sources, 2, one_request).findings.map(finding => finding.fault)
    == [:overread(2, 3)]
  expect check(adaptor, sources, 3, one_request).passed()
}

test "pulls after an end are counted, and blamed on the source that they were made on" {
  sources = [numbers([5]), numbers([]), numbers([])]
  expect check(Pulling { sources: [0, 1, 2, 2, 1, 2, 1, 2, 2] }, sources, 1, one_request).findings
    == [
      Finding { request: 0, fault: :pull_after_end(1, 2) },
      Finding { request: 0, fault: :pull_after_end(2, 4) },
      Finding { request: 0, fault: :no_end },
    ]
}

test "several sources share one pull limit" {
  sources = [counting_from(0), counting_from(0), numbers([])]
  limits = Limits { requests: 1, pulls_per_request: 3 }
  expect check(Pulling { sources: [0, 1, 2, 0] }, sources, 9, limits).passed()
  expect check(Pulling { sources: [0, 1, 2, 0, 2] }, sources, 9, limits).findings
    == [Finding { request: 0, fault: :cut_off(3) }]
}

test "an adaptor's hint is worked out from each source's own" {
  report = check(Chain {}, [numbers([1, 2]), numbers([3, 4, 5])])
  expect report.passed()
  expect report.requests.map(request => request.hint)
    == [5, 4, 3, 2, 1, 0, 0, 0].map(left => SizeHint.exactly(left))

  partly = check(Chain {}, [numbers([1]).without_hints(), numbers([2, 3])])
  expect partly.passed()
  expect partly.requests.map(request => request.hint)
    == [2, 2, 1, 0, 0, 0].map(at_least => SizeHint { at_least })
}

test "by default there are 100 more requests than all the finite sources have items" {
  finite = [numbers([1]), numbers(List.filled(150, 2)).without_hints()]
  expect check(Chain {}, finite).reached_end()
  expect check(Chain {}, finite.list() + [counting_from(0), numbers([3, 4])]).requests.size == 253
}

test "a chain that goes on into an endless source needn't end" {
  report = check(Chain {}, [numbers([1, 2]), counting_from(0)])
  expect report.passed() and not report.reached_end()
}

// Gives all the pairs of a zip in one list. If the first source was the one that ended, it then
// gives a list with the next item of the second, if there is one.
data PairsThenRest { has_paired: Bool = false, is_done: Bool = false }

PairsThenRest is Adaptor {
  fn next(edit self, edit input: Input<Int>) -> List<Int>? fails CutOff {
    if replace(edit @has_paired, true) {
      if replace(edit @is_done, true) { return none }
      return [input.pull(1)].filter_map(item => item)
    }

    var pairs = List<Int>()
    while not @is_done and input.pull(0) is some(left) {
      if input.pull(1) is some(right) { pairs.extend([left, right]) } else { @is_done = true }
    }

    pairs
  }
}

test "a pull stays needed if a later request finds that the other source had ended too" {
  report = check(PairsThenRest {}, [numbers([1]), numbers([2])])
  expect report.outputs() == [[1, 2], []]
  expect report.findings == []
}

// A zip that only asks for its second source's hint once it has said that it's done.
data LateCuriousZip { zip: Zip = Zip {} }

LateCuriousZip is Adaptor {
  fn next(edit self, edit input: Input<Int>) -> (Int, Int)? fails CutOff {
    if @zip.is_done { _ = input.size_hint(1) }
    @zip.next(edit input)
  }
}

test "a pull stays needed if a later request asks for the other source's hint" {
  expect check(LateCuriousZip {}, [numbers([1]), numbers([2])]).findings == []
}

// Gives one output. That's 0 if its first source has an item, and otherwise the least that the
// second promises.
data HintIfEmpty { is_done: Bool = false }

HintIfEmpty is Adaptor {
  fn next(edit self, edit input: Input<Int>) -> Int? fails CutOff {
    if replace(edit @is_done, true) { return none }
    if input.pull(0) is none { input.size_hint(1).at_least } else { 0 }
  }
}

test "a source whose hint hadn't been asked for may change its size while another is varied" {
  report = check(HintIfEmpty {}, [numbers([1]), numbers([])])
  expect report.findings == []
  expect report.requests[0].demands[0].needed == 1
}

// Gives as many items of its second source as the first says, or one if that has ended.
data SizedChunks {}

SizedChunks is Adaptor {
  fn next(edit self, edit input: Input<Int>) -> List<Int>? fails CutOff {
    var chunk = List<Int>()
    for _ in 0..(input.pull(0) else 1) { chunk.push(try input.pull(1)) }
    chunk
  }
}

test "a need is found even if showing it takes more of an endless source than the limit allows" {
  limits = Limits { requests: 1, pulls_per_request: 1 }
  expect check(SizedChunks {}, [Source.finite([1], [2]), counting_from(0)], 0, limits).passed()
}

test "the other sources may be one item longer, even if the limits ask for none" {
  sources = [numbers([1]), numbers([2])]
  expect check(Zip {}, sources, limits: Limits { varied_items: 0 }).findings == []
}

// Gives one output, which says whether either of its sources has an item.
data HasAny { is_done: Bool = false }

HasAny is Adaptor {
  fn next(edit self, edit input: Input<Int>) -> Bool? fails CutOff {
    if replace(edit @is_done, true) { return none }
    input.pull(0) is not none or input.pull(1) is not none
  }
}

test "if the limits ask for no more items, the other sources may also end where they were read to" {
  sources = [numbers([1]), numbers([2])]
  expect check(HasAny {}, sources, limits: Limits { varied_items: 0 }).findings == []
}

fn loose(items: [Int]) -> Source<Int> { numbers(items).with_loose_hints() }

test "a loose hint doesn't settle that a source is empty" {
  report = check(HintedZip { is_wasteful: false }, [numbers([]), loose([])])
  expect report.passed() and report.requests[0].demands[0].needed == 1
}

// Asks for every hint, and gives one output. That says whether its first source is empty, and the
// others have just these sizes.
data HasSizes { sizes: List<Size>, is_done: Bool = false }

HasSizes is Adaptor {
  fn next(edit self, edit input: Input<Int>) -> Bool? fails CutOff {
    if replace(edit @is_done, true) { return none }
    for source in 0..input.source_count() { _ = input.size_hint(source) }
    if input.pull(0) is not none { return false }
    for index, size in @sizes {
      var count = 0
      while input.pull(index + 1) is not none { count += 1 }
      if count != size { return false }
    }

    true
  }
}

test "sources with loose hints may have any sizes that those allow, and no others" {
  sizes: List<Size> = [each(0..5), each(0..5), each(0..5)]
  sources = [numbers([1]), loose([7, 8]), loose([7, 8]), loose([7, 8])]
  expect check(HasSizes { sizes }, sources).passed() == sizes.all(size => 1 <= size <= 3)
}

// Gives one output. That's what its second source promises once it's been read to its end, if the
// first is empty. Otherwise it's what a loose hint says of a source that has ended.
data HintAtEnd { is_done: Bool = false }

HintAtEnd is Adaptor {
  fn next(edit self, edit input: Input<Int>) -> (SizeHint, SizeHint)? fails CutOff {
    if replace(edit @is_done, true) { return none }
    first = input.size_hint(1)
    if input.pull(0) is not none { return (first, SizeHint { at_most: 1 }) }
    while input.pull(1) is not none {}
    (first, input.size_hint(1))
  }
}

test "a source keeps its loose hints while it's tried at other sizes" {
  expect needs(check(HintAtEnd {}, [numbers([1]), loose([7, 8])]), 0)[0] == 0
}

// A zip that has seen its second source's hint, and skips the numbers in it that are below 2.
data PickyZip { is_done: Bool = false }

PickyZip is Adaptor {
  fn next(edit self, edit input: Input<Int>) -> (Int, Int)? fails CutOff {
    _ = input.size_hint(1)
    if not @is_done and input.pull(0) is some(left) {
      while input.pull(1) is some(right) {
        if right >= 2 { return (left, right) }
      }
    }

    @is_done = true
    none
  }
}

test "the item that a loose hint leaves room for may be any of the alternatives" {
  expect check(PickyZip {}, [numbers([1]), loose([2])]).findings == []
}

test "sizes that a run can't tell apart aren't all tried" {
  sources = [numbers([1])].list() + List.filled(40, loose([7, 8]))
  expect check(HasSizes { sizes: List.filled(39, 2) + [9] }, sources).findings
    == [Finding { request: 0, fault: :overread(0, 1) }]
}
