// Adaptors and sources that several test files use.

import laziness { Adaptor, CutOff, Input, Report, SizeHint, Source }

// The three sources below share these. A test that's about the alternatives builds its own source.
const alternatives: List<Int> = [0, 1, -5, 1000]

// A finite source, for a test that cares which items it has.
pub fn numbers(items: [Int]) -> Source<Int> { Source.finite(items, alternatives) }

// A finite source, for a test that cares how long it is.
pub fn one_to(last: Size) -> Source<Int> { numbers(List.filled_by(last, at => count_up(1, at))) }

// An endless source.
pub fn counting_from(first: Int) -> Source<Int> { Source.endless(count_up(first, _), alternatives) }

fn count_up(first: Int, position: Size) -> Int { first + position }

pub fn needs<Out: Owned>(report: Report<Out>, source: Size = 0) -> List<Size?> {
  report.requests.map(request => request.demands[source].needed)
}

// Keeps the multiples of a number. It has no faults.
pub data Multiples { of: Int, is_done: Bool = false }

pub Multiples is Adaptor {
  fn next(edit self, edit input: Input<Int>) -> Int? fails CutOff {
    while not @is_done {
      number = input.pull() else break
      if number % @of == 0 { return number }
    }

    @is_done = true
    none
  }

  fn size_hint(self, sources: [SizeHint]) -> SizeHint { SizeHint { at_most: sources[0].at_most } }
}

// Gives its input unchanged, but reads all of it first.
pub data Eager { waiting: List<Int>? = none }

pub Eager is Adaptor {
  fn next(edit self, edit input: Input<Int>) -> Int? fails CutOff {
    if @waiting is none { @waiting = read_all(edit input).reversed() }
    edit waiting = try @waiting
    waiting.pop()
  }
}

pub fn read_all(edit input: Input<Int>, source: Size = 0) -> List<Int> {
  var items = List<Int>()
  while input.pull(source) is some(item) { items.push(item) }
  items
}

// Passes every request on, even after the end.
pub data Forward {}

pub Forward is Adaptor {
  fn next(edit self, edit input: Input<Int>) -> Int? fails CutOff { input.pull() }
}

// Gives its input unchanged, and passes its source's hint on. It has no faults.
pub data Identity { all: Multiples = Multiples { of: 1 } }

pub Identity is Adaptor {
  fn next(edit self, edit input: Input<Int>) -> Int? fails CutOff { @all.next(edit input) }
  fn size_hint(self, sources: [SizeHint]) -> SizeHint { sources[0] }
}

// Gives the first few items. It has no faults.
pub data Take { left: Size }

pub Take is Adaptor {
  fn next(edit self, edit input: Input<Int>) -> Int? fails CutOff {
    if @left == 0 { return none }
    item = input.pull()
    @left = if item is none { 0 } else { @left - 1 }
    item
  }
}

// Gives whole chunks, and drops what's left over.
pub data Chunks { size: Size, is_done: Bool = false }

pub Chunks is Adaptor {
  fn next(edit self, edit input: Input<Int>) -> List<Int>? fails CutOff {
    var chunk = List<Int>()
    while not @is_done and chunk.size < @size {
      if input.pull() is some(item) { chunk.push(item) } else { @is_done = true }
    }

    if @is_done { none } else { chunk }
  }
}

// Gives the sum of each whole chunk.
pub data ChunkSums { chunks: Chunks }

pub fn ChunkSums.new(size: Size) -> ChunkSums { ChunkSums { chunks: Chunks { size } } }

pub ChunkSums is Adaptor {
  fn next(edit self, edit input: Input<Int>) -> Int? fails CutOff {
    @chunks.next(edit input)?.sum()
  }
}

// Gives chunks of two, but forgets to stop, and so goes on with empty ones.
pub data EndlessChunks { has_ended: Bool = false }

pub EndlessChunks is Adaptor {
  fn next(edit self, edit input: Input<Int>) -> List<Int>? fails CutOff {
    var chunk = List<Int>()
    while not @has_ended and chunk.size < 2 {
      if input.pull() is some(item) { chunk.push(item) } else { @has_ended = true }
    }

    chunk
  }
}

// Pairs the items of two sources.
pub data Zip { is_done: Bool = false }

pub Zip is Adaptor {
  fn next(edit self, edit input: Input<Int>) -> (Int, Int)? fails CutOff {
    if not @is_done and input.pull(0) is some(left) and input.pull(1) is some(right) {
      return (left, right)
    }

    @is_done = true
    none
  }
}

// A zip that stops once its second source says that it's empty. It may first read the rest of the
// other one, for nothing.
pub data HintedZip { is_wasteful: Bool, zip: Zip = Zip {} }

pub HintedZip is Adaptor {
  fn next(edit self, edit input: Input<Int>) -> (Int, Int)? fails CutOff {
    if not @zip.is_done and input.size_hint(1).at_most == 0 {
      if @is_wasteful { _ = read_all(edit input) }
      @zip.is_done = true
    }

    @zip.next(edit input)
  }
}

// Gives all of each source in turn. It promises what they have left between them.
pub data Chain { current: Size = 0 }

pub Chain is Adaptor {
  fn next(edit self, edit input: Input<Int>) -> Int? fails CutOff {
    while @current < input.source_count() {
      if input.pull(@current) is some(item) { return item }
      @current += 1
    }

    none
  }

  fn size_hint(self, sources: [SizeHint]) -> SizeHint {
    at_least = sources.sum(hint => hint.at_least)
    is_bounded = sources.all(hint => hint.at_most is not none)
    if is_bounded { SizeHint.exactly(at_least) } else { SizeHint { at_least } }
  }
}

// Gives the value and the length of each run of equal items.
pub data Runs { held: Int? = none, has_started: Bool = false }

pub Runs is Adaptor {
  fn next(edit self, edit input: Input<Int>) -> (Int, Int)? fails CutOff {
    if not replace(edit @has_started, true) { @held = input.pull() }
    value = try @held
    var length = 0
    while @held == value {
      @held = input.pull()
      length += 1
    }

    (value, length)
  }
}

// Makes the same pulls for every request, and gives what the first of them got.
pub data Pulling { sources: List<Size> }

pub Pulling is Adaptor {
  fn next(edit self, edit input: Input<Int>) -> Int? fails CutOff {
    @sources.map(source => input.pull(source))[0]
  }
}
