// Whether a source's own items are served again in other places.

import laziness { Adaptor, CutOff, Finding, Input, Limits, SizeHint, Source, check, sweep }
import random
import ./machines { Machine, Tape, random_machine, random_mixed_tape }
import ./samples { Runs, numbers }

const no_reuse = Limits { reuse_items: false }

// Gives each timestamp less the one before, through a buffer of three. A 0 leaves the time alone.
data Gaps { time: Int = 0, waiting: Deque<Int> = Deque(), has_ended: Bool = false }

Gaps is Adaptor {
  fn next(edit self, edit input: Input<Int>) -> Int? fails CutOff {
    while not @has_ended and @waiting.size < 3 {
      if input.pull() is some(time) {
        if time != 0 and time < @time { panic("time went backward") }
        @waiting.push_back(if time == 0 { 0 } else { time - replace(edit @time, time) })
      } else {
        @has_ended = true
      }
    }

    @waiting.pop_front()
  }
}

test "an adaptor that needs its items in order can be checked without reuse" {
  times = Source.finite([10, 20, 30, 40], [0])
  expect check(Gaps {}, [times], 2, no_reuse).findings == []
  expect sweep(Gaps {}, [times], 2, no_reuse).chart() == "Passed 15 trials."
  expect check(Gaps {}, [times], 1, no_reuse).findings
    == List.filled_by(3, request => Finding { request, fault: :overread(0, 2) })
}

test "a need that only a reused item shows is found by default, and missed without reuse" {
  source = numbers([5, 5, 6])
  expect check(Runs {}, [source]).findings == []
  expect check(Runs {}, [source], 0, no_reuse).findings
    == List.filled_by(2, request => Finding { request, fault: :overread(0, 1) })
}

// A bit that says where it belongs. An alternative has no position.
data Labeled { bit: Int, source: Size, position: Size? }

fn labeled_item(position: Size, tape: Tape, source: Size) -> Labeled {
  Labeled { bit: tape.get(position) else panic("it ended"), source, position }
}

fn labeled_source(tape: Tape, source: Size) -> Source<Labeled> {
  alternatives = tape.alternatives.map(bit => Labeled { bit, source, position: none })
  if tape.is_endless {
    return Source.endless(labeled_item(_, tape, source), alternatives)
  }

  items = List.filled_by(tape.items.size, position => labeled_item(position, tape, source))
  finite = Source.finite(items, alternatives)
  match tape.hints {
    :exact => finite
    :loose => finite.with_loose_hints()
    :absent => finite.without_hints()
  }
}

// Acts as its machine does, and panics if it's given an item that belongs somewhere else.
data Strict { machine: Machine, read: List<Size> }

Strict is Adaptor {
  fn next(edit self, edit input: Input<Labeled>) -> Int? fails CutOff {
    @machine.answer(edit input, (source, pulled) => {
      item = try pulled
      if item.source != source or (item.position is some(at) and at != @read[source]) {
        panic("an item is out of place")
      }

      @read[source] += 1
      item.bit
    })
  }

  fn size_hint(self, sources: [SizeHint]) -> SizeHint { @machine.size_hint(sources) }
}

test "without reuse, every item is in its own place or is one of its source's alternatives" {
  count = each(1..=3)
  var rng = random.new(each(0..10))
  for _ in 0..100 {
    tapes = List.filled_by(count, _ => random_mixed_tape(edit rng, loose_odds: 2))
    var machine = random_machine(edit rng, count)
    if rng.below(3) == 0 { machine = machine.asking_for_hints(count) }
    strict = Strict { machine, read: List.filled(count, 0) }
    labeled = List.filled_by(count, source => labeled_source(tapes[source], source))
    plain = tapes.map(tape => tape.source())
    limits = Limits {
      ..no_reuse,
      requests: 6,
      pulls_per_request: 3,
      varied_items: rng.below(8),
      swept_items: 1,
    }

    expect check(strict, labeled, 0, limits) == check(machine, plain, 0, limits)
    expect sweep(strict, labeled, 9, limits).trials == sweep(machine, plain, 9, limits).trials
  }
}
