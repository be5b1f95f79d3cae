// Made-up adaptors, as small state machines over bits, and made-up sources to run them on.

import laziness { Adaptor, CutOff, HintKind, Input, SizeHint, Source }
import random

pub const longest_input = 4

// Each `on_` or `then` is the state to go to.
pub type Action =
  | pull(source: Size, on_zero: Size, on_one: Size, on_end: Size)
  // Asks for a source's hint, and acts on whether it says that just this many items are left.
  | peek(source: Size, left: Size, on_equal: Size, on_other: Size)
  | give(item: Int, then: Size)
  | give_last_pulled(then: Size)
  | give_hint(source: Size, then: Size)
  | finish(then: Size)

pub data Machine {
  actions: List<Action>,
  // The source whose hint it passes on as its own.
  promises: Size,
  state: Size = 0,
  last_pulled: Int = 0,
}

pub Machine is Adaptor {
  fn next(edit self, edit input: Input<Int>) -> Int? fails CutOff {
    @answer(edit input, (_, bit) => bit)
  }

  fn size_hint(self, sources: [SizeHint]) -> SizeHint { sources[@promises] }
}

// Answers one request. `to_bit` sees each pull's source and what it got, so a test can watch those.
// A machine that doesn't ask for hints acts as if they promised nothing.
pub fn Machine.answer<Item: Owned + Copy>(
  edit self,
  edit input: Input<Item>,
  to_bit: fn(Size, Item?) -> Int?,
  asks_for_hints: Bool = true,
) -> Int? fails CutOff {
  loop {
    action = copy @actions[@state]
    var hint = SizeHint {}
    if asks_for_hints and action is :peek(source, _, _, _) | :give_hint(source, _) {
      hint = input.size_hint(source)
    }

    match action {
      :pull(source, _, _, _) => @receive(to_bit(source, input.pull(source)))
      :peek(_, _, _, _) => @receive_hint(hint)
      else => return @respond(hint)
    }
  }
}

pub fn Machine.receive(edit self, item: Int?) {
  :pull(_, on_zero, on_one, on_end) = copy @actions[@state] else panic("it isn't pulling")
  @state = if item is none { on_end } else if item == 0 { on_zero } else { on_one }
  @last_pulled = item else -1
}

pub fn Machine.receive_hint(edit self, hint: SizeHint) {
  :peek(_, left, on_equal, on_other) = copy @actions[@state] else panic("it isn't peeking")
  @state = if hint.at_most == left { on_equal } else { on_other }
}

pub fn Machine.respond(edit self, hint: SizeHint) -> Int? {
  (output, then): (Int?, Size) = match @actions[@state] {
    :give(item, then) => (item, then)
    :give_last_pulled(then) => (@last_pulled, then)
    :give_hint(_, then) => (hint.at_least, then)
    :finish(then) => (none, then)
    :pull(_, _, _, _) | :peek(_, _, _, _) => panic("it's still reading")
  }

  @state = then
  output
}

// A peek only leads to later states, since a loop of them would never pull and never end.
pub fn random_machine(edit rng: random.Rng, sources: Size) -> Machine {
  size = 2 + rng.below(5)
  actions = List<Action>.filled_by(size, state => {
    source = rng.below(sources)
    later = size - state - 1
    match rng.below(14) {
      0..=5 => :pull(source, rng.below(size), rng.below(size), rng.below(size))
      6 | 7 => :give(rng.below(2), rng.below(size))
      8 | 9 => :give_last_pulled(rng.below(size))
      10 => :give_hint(source, rng.below(size))
      11 | 12 if later > 0 => {
        left = if rng.below(2) == 0 { 0 } else { rng.below(2 * longest_input + 1) }
        :peek(source, left, state + 1 + rng.below(later), state + 1 + rng.below(later))
      }
      else => :finish(rng.below(size))
    }
  })

  Machine { actions, promises: rng.below(sources) }
}

// A machine that reads on for a few steps, and then gives 0 unless it has taken one rare branch.
// Few inputs change its answers, so a search that skips one of those misses a need.
pub fn random_picky_machine(edit rng: random.Rng, sources: Size) -> Machine {
  size = 3 + rng.below(6)
  (rare_state, rare_branch) = (rng.below(size), rng.below(3))
  reads = List<Action>.filled_by(size, state => {
    next = List<Size>.filled_by(3, branch => {
      is_rare = state == rare_state and branch == rare_branch
      if is_rare { size + 1 } else { min(state + 1 + rng.below(3), size) }
    })

    if rng.below(5) == 0 {
      :peek(rng.below(sources), rng.below(4), next[0], next[1])
    } else {
      :pull(rng.below(sources), next[0], next[1], next[2])
    }
  })

  Machine { actions: reads + [:give(0, rng.below(size)), :give(1, 0)], promises: 0 }
}

// The same machine, which begins by asking for each source's hint and ignoring it.
pub fn Machine.asking_for_hints(self, sources: Size) -> Machine {
  peeks = List<Action>.filled_by(sources, source => {
    then = if source + 1 < sources { @actions.size + source + 1 } else { @state }
    :peek(source, 0, then, then)
  })

  Machine { ..self, actions: @actions + peeks, state: @actions.size }
}

// A source as plain data. If it's endless, its items are followed by bits that alternate.
pub data Tape {
  items: List<Int>,
  alternatives: List<Int> = [0, 1],
  is_endless: Bool = false,
  hints: HintKind = :exact,
  is_free: Bool = false,
  // The size that its hints go by, if the model has changed its own and kept them.
  hinted_size: Int? = none,
}

pub fn Tape.get(self, position: Int) -> Int? {
  @items.get(position) else if @is_endless { some(position % 2) } else { none }
}

pub fn Tape.source(self) -> Source<Int> {
  if @is_free { @unmarked_source().free_to_read() } else { @unmarked_source() }
}

fn Tape.unmarked_source(self) -> Source<Int> {
  if @is_endless { return Source.endless(endless_item(_, self), @alternatives) }
  finite = Source.finite(@items, @alternatives)
  match @hints {
    :exact => finite
    :loose => finite.with_loose_hints()
    :absent => finite.without_hints()
  }
}

fn endless_item(position: Size, tape: Tape) -> Int { tape.get(position) else panic("it ended") }

pub fn random_tape(edit rng: random.Rng) -> Tape {
  items = List<Int>.filled_by(rng.below(longest_input + 1), _ => rng.below(2))
  match rng.below(4) {
    0 => Tape { items, is_endless: true, hints: :absent }
    1 => Tape { items, hints: :absent }
    else => Tape { items }
  }
}

// Most finite ones have loose hints.
pub fn random_loose_tape(edit rng: random.Rng) -> Tape {
  tape = random_tape(edit rng)
  if tape.is_endless or rng.below(4) == 0 { tape } else { Tape { ..tape, hints: :loose } }
}

// One in `loose_odds` comes from random_loose_tape, and the rest from random_tape.
pub fn random_mixed_tape(edit rng: random.Rng, loose_odds: Size = 3) -> Tape {
  if rng.below(loose_odds) == 0 { random_loose_tape(edit rng) } else { random_tape(edit rng) }
}

// The same tapes, about half of which are free to read.
pub fn with_random_marks(edit rng: random.Rng, tapes: [Tape]) -> List<Tape> {
  tapes.map(tape => Tape { ..tape, is_free: rng.below(2) == 0 })
}

pub const bit_lists = bit_lists_up_to(longest_input)
pub const longer_bit_lists = bit_lists_up_to(longest_input + 1)

fn bit_lists_up_to(longest: Int) -> List<List<Int>> {
  var lists = List<List<Int>>()
  for size in 0..=longest {
    for bits in 0..(1 << size) { lists.push(List.filled_by(size, at => (bits >> at) & 1)) }
  }

  lists
}
