// Times checks of lazy adaptors on two long sources, in a built program.

import laziness { Adaptor, CutOff, Input, Source, check, sweep }

// The next few items of one source.
data Buffer { source: Size, room: Size, waiting: Deque<Int> = Deque(), has_ended: Bool = false }

fn Buffer.fill(edit self, edit input: Input<Int>) {
  while not @has_ended and @waiting.size < @room {
    if input.pull(@source) is some(item) { @waiting.push_back(item) } else { @has_ended = true }
  }
}

// Gives the smaller of its sources' next items, and uses up both on a tie.
data Union { buffers: List<Buffer> }

fn Union.new(room: Size) -> Union {
  Union { buffers: List.filled_by(2, source => Buffer { source, room }) }
}

Union is Adaptor {
  fn next(edit self, edit input: Input<Int>) -> Int? fails CutOff {
    for edit buffer in @buffers { buffer.fill(edit input) }
    least = try @buffers.filter_map(buffer => buffer.waiting.first()).min()
    for edit buffer in @buffers {
      if buffer.waiting.first() == least { _ = buffer.waiting.pop_front() }
    }

    least
  }
}

// Gives the items of source 0 until source 1 signals a 1. It goes on if the signals end.
data TakeUntil { signals: Buffer, is_done: Bool = false }

fn TakeUntil.new(room: Size) -> TakeUntil { TakeUntil { signals: Buffer { source: 1, room } } }

TakeUntil is Adaptor {
  fn next(edit self, edit input: Input<Int>) -> Int? fails CutOff {
    if @is_done { return none }
    @signals.fill(edit input)
    if @signals.waiting.pop_front() != 1 and input.pull(0) is some(item) { return item }
    @is_done = true
    none
  }
}

// Loads all of source 1, and gives the items of source 0 that aren't in it.
data Difference { unwanted: Set<Int> = Set(), has_loaded: Bool = false, is_done: Bool = false }

Difference is Adaptor {
  fn next(edit self, edit input: Input<Int>) -> Int? fails CutOff {
    if not replace(edit @has_loaded, true) {
      while input.pull(1) is some(item) { @unwanted.add(item) }
    }

    while not @is_done {
      item = input.pull(0) else break
      if not @unwanted.has(item) { return item }
    }

    @is_done = true
    none
  }
}

const alternatives: List<Int> = [0, 1, -5, 1000]

fn numbers(first: Int, step: Int, count: Size, more_alternatives: [Int] = []) -> Source<Int> {
  Source.finite(List.filled_by(count, at => first + at * step), alternatives + more_alternatives)
}

// The best of three times counts, since other tests may be running.
fn passes_within<A: Adaptor of Int>(
  limit: Duration,
  name: Str,
  adaptor: A,
  sources: [Source<Int>],
  lookahead: Size = 0,
) {
  for _ in 0..3 {
    start = Clock.monotonic()
    if not check(adaptor, sources, lookahead).passed() { panic("{name} didn't pass") }
    if Clock.monotonic() - start < limit { return }
  }

  panic("{name} took more than {limit}")
}

fn main() {
  ties = List.filled(2, numbers(1, 1, 100_000))
  passes_within(1s, "the union", Union(1), ties)
  passes_within(10s, "the buffered union", Union(2), ties, lookahead: 1)
  if sweep(Union(2), List.filled(2, numbers(1, 1, 2000)), 1).chart() != "Passed 900 trials." {
    panic("the buffered union didn't pass its sweep")
  }

  signaled = [numbers(1, 2, 100_000), numbers(2, 2, 99_999)]
  passes_within(1s, "the take-until", TakeUntil(1), signaled)
  passes_within(10s, "the buffered take-until", TakeUntil(2), signaled, lookahead: 1)

  unwanted = numbers(2, 2, 3000, more_alternatives: [3]).free_to_read()
  passes_within(1s, "the set difference", Difference {}, [numbers(3, 2, 100_000), unwanted])
}
