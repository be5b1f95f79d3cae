// Adaptors that read several sources.

import laziness { Adaptor, CutOff, Finding, Input, Source, check }
import ./samples { Zip, needs, numbers, read_all }

// A zip that stops once its second source says that it's empty. It may first read the rest of the
// other one, for nothing.
data HintedZip { is_wasteful: Bool, zip: Zip = Zip {} }

HintedZip is Adaptor {
  fn next(edit self, edit input: Input<Int>) -> (Int, Int)? fails CutOff {
    if not @zip.is_done and input.size_hint(1).at_most == 0 {
      if @is_wasteful { _ = read_all(edit input) }
      @zip.is_done = true
    }

    @zip.next(edit input)
  }
}

test "reading on is an overread once another source's hint has settled the answer" {
  sources = [numbers([1, 2, 3, 4, 5, 6]), numbers([7])]
  report = check(HintedZip { is_wasteful: true }, sources)
  expect needs(report, 0) == [1, 1, 1, 1]
  expect report.findings == [Finding { request: 1, fault: :overread(0, 6) }]
  expect check(HintedZip { is_wasteful: false }, sources).passed()
}

test "a zip that goes by a hint overreads by just what it wastes" {
  left = each(0..5)
  right = each(0..5)
  sources = [numbers(List.filled(left, 7)), numbers(List.filled(right, 8))]
  wasted = Finding { request: right, fault: :overread(0, max(left + 1 - right, 0)) }
  expect check(HintedZip { is_wasteful: true }, sources).findings
    == if left < right { [] } else { [wasted].list() }
  expect check(HintedZip { is_wasteful: false }, sources).passed()
}

// A zip that looks at one source's hint, and then ignores it.
data CuriousZip { source: Size, zip: Zip = Zip {} }

CuriousZip is Adaptor {
  fn next(edit self, edit input: Input<Int>) -> (Int, Int)? fails CutOff {
    _ = input.size_hint(@source)
    @zip.next(edit input)
  }
}

test "a zip needs the first source's end, unless it was told that the second had none left" {
  (first, second) = (numbers([1]), numbers([2]))
  expect check(CuriousZip { source: 0 }, [first, second]).passed()
  expect check(CuriousZip { source: 2 }, [first, second, numbers([])]).passed()
  expect check(CuriousZip { source: 1 }, [first, second.without_hints()]).passed()
  expect check(CuriousZip { source: 1 }, [first, second]).findings
    == [Finding { request: 1, fault: :overread(0, 1) }]
}

// Pairs the items of two sources until it meets a 9 in the second, whose hint it has seen.
data ZipUntilNine { curious: CuriousZip = CuriousZip { source: 1 } }

ZipUntilNine is Adaptor {
  fn next(edit self, edit input: Input<Int>) -> (Int, Int)? fails CutOff {
    pair = try @curious.next(edit input)
    @curious.zip.is_done = pair.1 == 9
    if pair.1 == 9 { none } else { pair }
  }
}

test "a hint gives away a source's size, but not its unread items" {
  expect check(ZipUntilNine {}, [numbers([1]), numbers([2, 9])]).passed()
}
