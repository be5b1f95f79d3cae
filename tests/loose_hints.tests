// A loose hint doesn't settle a source's size, so a need may only show at another that it allows.

import laziness { Adaptor, CutOff, Finding, Input, SizeHint, Source, check }
import ./samples { HintedZip, needs, numbers }

fn loose(items: [Int]) -> Source<Int> { numbers(items).with_loose_hints() }

test "a loose hint doesn't settle that a source is empty" {
  report = check(HintedZip { is_wasteful: false }, [numbers([]), loose([])])
  expect report.passed() and report.requests[0].demands[0].needed == 1
}

// Asks for every hint, and gives one output. That says whether its first source is empty, and the
// others have just these sizes.
data HasSizes { sizes: List<Size>, is_done: Bool = false }

HasSizes is Adaptor {
  fn next(edit self, edit input: Input<Int>) -> Bool? fails CutOff {
    if replace(edit @is_done, true) { return none }
    for source in 0..input.source_count() { _ = input.size_hint(source) }
    if input.pull(0) is not none { return false }
    for index, size in @sizes {
      var count = 0
      while input.pull(index + 1) is not none { count += 1 }
      if count != size { return false }
    }

    true
  }
}

test "sources with loose hints may have any sizes that those allow, and no others" {
  sizes: List<Size> = [each(0..5), each(0..5), each(0..5)]
  sources = [numbers([1]), loose([7, 8]), loose([7, 8]), loose([7, 8])]
  expect check(HasSizes { sizes }, sources).passed() == sizes.all(size => 1 <= size <= 3)
}

// Gives one output. That's what its second source promises once it's been read to its end, if the
// first is empty. Otherwise it's what a loose hint says of a source that has ended.
data HintAtEnd { is_done: Bool = false }

HintAtEnd is Adaptor {
  fn next(edit self, edit input: Input<Int>) -> (SizeHint, SizeHint)? fails CutOff {
    if replace(edit @is_done, true) { return none }
    first = input.size_hint(1)
    if input.pull(0) is not none { return (first, SizeHint { at_most: 1 }) }
    while input.pull(1) is not none {}
    (first, input.size_hint(1))
  }
}

test "a source keeps its loose hints while it's tried at other sizes" {
  expect needs(check(HintAtEnd {}, [numbers([1]), loose([7, 8])]), 0)[0] == 0
}

// A zip that has seen its second source's hint, and skips the numbers in it that are below 2.
data PickyZip { is_done: Bool = false }

PickyZip is Adaptor {
  fn next(edit self, edit input: Input<Int>) -> (Int, Int)? fails CutOff {
    _ = input.size_hint(1)
    if not @is_done and input.pull(0) is some(left) {
      while input.pull(1) is some(right) {
        if right >= 2 { return (left, right) }
      }
    }

    @is_done = true
    none
  }
}

test "the item that a loose hint leaves room for may be any of the alternatives" {
  expect check(PickyZip {}, [numbers([1]), loose([2])]).findings == []
}

test "sizes that a run can't tell apart aren't all tried" {
  sources = [numbers([1])].list() + List.filled(40, loose([7, 8]))
  expect check(HasSizes { sizes: List.filled(39, 2) + [9] }, sources).findings
    == [Finding { request: 0, fault: :overread(0, 1) }]
}
