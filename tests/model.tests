// Compares the reports on made-up adaptors with a plain model. The model shares no code with the
// package. It always starts from the top, and tries every way that the input could have gone on.

import laziness {
  Answer, Demand, Fault, Finding, Followed, HintKind, Limits, Pull, SizeHint, check,
}
import random
import ./machines {
  Machine, Tape, bit_lists, longer_bit_lists, longest_input, random_loose_tape, random_machine,
  random_mixed_tape, random_picky_machine, random_tape, with_random_marks,
}

const request_limit = 6
const pull_limit = 3

const small_limits = Limits {
  requests: request_limit,
  pulls_per_request: pull_limit,
  varied_items: longest_input,
}

// Something that a machine was told about its input.
type Sight = item(Int?) | hint(SizeHint)

// One request in the model. `read` counts each source's end as a position.
data Turn {
  hint: SizeHint,
  read: List<Int>,
  answer: Answer<Int> = :cut_off,
  pulls: List<Pull> = [],
  seen: List<Sight> = [],
  // The sources whose hints it asked for.
  asked: List<Int> = [],
}

fn Tape.hint(self, read: Int) -> SizeHint {
  left = max((@hinted_size else @items.size) - read, 0)
  match @hints {
    :exact => SizeHint { at_least: left, at_most: left }
    :loose => SizeHint { at_least: if left == 0 { 0 } else { left - 1 }, at_most: left + 1 }
    :absent => SizeHint {}
  }
}

fn take_turn(edit machine: Machine, tapes: [Tape], read: [Int]) -> Turn {
  var turn = Turn { hint: tapes[machine.promises].hint(read[machine.promises]), read }
  var pulls_left = pull_limit
  loop {
    action = copy machine.actions[machine.state]
    if action is :pull(source, _, _, _) {
      (tape, at) = (tapes[source], turn.read[source])
      is_late = not tape.is_endless and at > tape.items.size
      if is_late or tape.is_endless { pulls_left -= 1 }
      if pulls_left < 0 {
        turn.pulls.push(Pull { source, outcome: :refused })
        return turn
      }

      item = tape.get(at)
      turn.pulls.push(Pull {
        source,
        outcome: if is_late { :after_end } else if item is none { :end } else { :item(at) },
      })

      if not is_late { turn.read[source] += 1 }
      turn.seen.push(:item(item))
      machine.receive(item)
      continue
    }

    var hint = SizeHint {}
    if action is :peek(source, _, _, _) | :give_hint(source, _) {
      hint = tapes[source].hint(turn.read[source])
      turn.seen.push(:hint(hint))
      turn.asked.push(source)
    }

    if action is not :peek(_, _, _, _) {
      turn.answer = if machine.respond(hint) is some(item) { :item(item) } else { :done }
      return turn
    }

    machine.receive_hint(hint)
  }
}

fn play(start: Machine, tapes: [Tape], requests: Int) -> List<Turn> {
  var machine = copy start, turns = List<Turn>()
  while turns.size < requests and turns.last()?.answer != :cut_off {
    turns.push(take_turn(edit machine, tapes, turns.last()?.read else tapes.map(_ => 0)))
  }

  turns
}

// The first request that's answered differently on other tapes, and how it went.
fn first_difference(machine: Machine, turns: [Turn], tapes: [Tape]) -> (Int, Turn)? {
  for request, turn in play(machine, tapes, turns.size) {
    if turn.answer is :cut_off or turns[request].answer is :cut_off { return none }
    if turn.answer != turns[request].answer { return (request, turn) }
  }

  none
}

fn Tape.first_items(self, count: Int) -> List<Int> {
  List.filled_by(count, at => @get(at) else panic("it's too short"))
}

fn Tape.reaches(self, position: Int) -> Bool { @is_endless or position <= @items.size }

fn Tape.continued(self, position: Int, tail: [Int]) -> Tape {
  Tape { items: @first_items(position) + tail, hints: @hints }
}

// What README.md promises to try. The source ends, has one item changed, or goes on with one item.
fn Tape.promised_variations(self, position: Int) -> List<Tape> {
  rest = @items[min(position + 1, @items.size)..]
  var varied = [@continued(position, [])].list()
  for bit in [0, 1] {
    varied.push(Tape { ..self, items: @first_items(position) + [bit] + rest })
    varied.push(@continued(position, List.filled(longest_input, bit)))
  }

  varied
}

fn Tape.all_variations(self, position: Int) -> List<Tape> {
  @promised_variations(position) + bit_lists.map(tail => @continued(position, tail))
}

fn with_tape(tapes: [Tape], source: Int, tape: Tape) -> List<Tape> {
  List.filled_by(tapes.size, at => if at == source { tape } else { tapes[at] })
}

// Whether loose hints that went by one size would be honest at another.
fn loosely_allows(hinted_size: Int, size: Int) -> Bool {
  hinted_size - 1 <= size <= hinted_size + 1
}

// Every short way that the tapes other than `source` could go on from where they were read to.
fn other_worlds(tapes: [Tape], source: Int, read: [Int]) -> List<List<Tape>> {
  var worlds = [copy tapes].list()
  for other, tape in tapes {
    if other == source or not tape.reaches(read[other]) { continue }
    var endings = bit_lists.map(tail => tape.continued(read[other], tail))
    if tape.hints is :loose {
      endings += longer_bit_lists
        .filter(tail => loosely_allows(tape.items.size, read[other] + tail.size))
        .map(tail => Tape { ..tape.continued(read[other], tail), hinted_size: tape.items.size })
    }

    worlds += worlds.flat_map(world => endings.map(ending => with_tape(world, other, ending)))
  }

  worlds
}

// What README.md promises to try of the other tapes. Each whose loose hint was asked for keeps its
// hints, and may lose an unread item or gain one.
fn promised_worlds(tapes: [Tape], source: Int, turns: [Turn], added: Int) -> List<List<Tape>> {
  var worlds = [copy tapes].list()
  for other, tape in tapes {
    if other == source or tape.hints is not :loose { continue }
    if not turns.any(turn => turn.asked.has(other)) { continue }
    (size, read) = (tape.items.size, turns[turns.size - 1].read[other])
    var resized = List<Tape>()
    if read < size {
      resized.push(Tape { ..tape, items: tape.items[..size - 1], hinted_size: size })
    }

    if read <= size {
      resized.push(Tape { ..tape, items: tape.items + [added], hinted_size: size })
    }

    worlds += worlds.flat_map(world => resized.map(each => with_tape(world, other, each)))
  }

  worlds
}

// The inputs that README.md says are always tried, for a pull in the last of these turns.
fn short_inputs(tapes: [Tape], turns: [Turn], source: Int, position: Int) -> List<List<Tape>> {
  pulls = turns.flat_map(turn => turn.pulls)
  var ended = copy tapes, others = List<Int>()
  for other, tape in tapes {
    is_known = pulls.any(pull => pull.source == other and pull.outcome is :end)
      or turns.any(turn => turn.asked.has(other))
    if other == source or is_known { continue }
    ended[other] = tape.continued(pulls.count(pull => pull.source == other), [])
    others.push(other)
  }

  var tails: List<List<Int>> = [[]]
  for first in tapes[source].alternatives {
    tails.push([first])
    for second in tapes[source].alternatives { tails.push([first, second]) }
  }

  var inputs = List<List<Tape>>()
  for tail in tails {
    input = with_tape(ended, source, tapes[source].continued(position, tail))
    inputs.push(input)
    if tail.size == 2 { continue }
    for other in others {
      for item in tapes[other].alternatives {
        longer = Tape { ..ended[other], items: ended[other].items + [item] }
        inputs.push(with_tape(input, other, longer))
      }
    }
  }

  inputs
}

// Whether varying one source from a position on, and nothing else, changes an answer. That has to
// be in a world where the machine is told just what it was told in this one.
fn is_needed(machine: Machine, turns: [Turn], world: [Tape], source: Int, position: Int) -> Bool {
  play(machine, world, turns.size).map(turn => turn.seen) == turns.map(turn => turn.seen)
    and changes_answer(machine, turns, world, source, world[source].all_variations(position))
}

// Whether a position that had been read was needed at some turn, given what was known by then.
fn was_ever_needed(machine: Machine, turns: [Turn], tapes: [Tape], source: Int, at: Int) -> Bool {
  for index, turn in turns {
    if turn.read[source] <= at { continue }
    worlds = other_worlds(tapes, source, turn.read)
    if worlds.any(world => is_needed(machine, turns[..index + 1], world, source, at)) {
      return true
    }
  }

  false
}

fn changes_answer(machine: Machine, turns: [Turn], tapes: [Tape], source: Int, by: [Tape]) -> Bool {
  by.any(tape => first_difference(machine, turns, with_tape(tapes, source, tape)) is not none)
}

// Whether a change to a part of a source that neither run reads changes the last of these turns,
// and none before it.
fn depends_on_unread(machine: Machine, turns: [Turn], tapes: [Tape], source: Int) -> Bool {
  (tape, read) = (tapes[source], turns[turns.size - 1].read[source])
  for position in read..=if tape.is_endless { read } else { tape.items.size } {
    for varied in tape.all_variations(position) {
      if first_difference(machine, turns, with_tape(tapes, source, varied)) is some((request, turn))
          and request == turns.size - 1
          and turn.read[source] <= position {
        return true
      }
    }
  }

  false
}

// The need after the last of these turns has to be real, and has to cover each of that turn's pulls
// that a short input shows to be needed.
fn expect_true_need(machine: Machine, tapes: [Tape], turns: [Turn], source: Int, needed: Int) {
  read = turns[turns.size - 1].read[source]
  expect needed <= read
  expect needed == 0
    or is_needed(machine, turns, tapes, source, needed - 1)
    or was_ever_needed(machine, turns, tapes, source, needed - 1)

  read_before = turns.get(turns.size - 2)?.read[source] else 0
  for position in max(needed, read_before)..read {
    for input in short_inputs(tapes, turns, source, position) {
      expect first_difference(machine, turns, input) is none
    }
  }
}

// The package has to find every dependence. It only tries some variations for a need, so each that
// it finds has to be real, and it has to find all that the promised ones show.
fn expect_true_demand(
  machine: Machine,
  tapes: [Tape],
  run: [Turn],
  request: Int,
  source: Int,
  demand: Demand,
) {
  (turns, tape, read) = (run[..request + 1], tapes[source], run[request].read[source])
  expect demand.read == read
  expect (demand.needed is none) == (run[request].answer is :cut_off)
  if demand.needed is some(needed) {
    expect_true_need(machine, tapes, turns, source, needed)
    for position in needed..read {
      for world in [0, 1].flat_map(added => promised_worlds(tapes, source, turns, added)) {
        expect not changes_answer(machine, turns, world, source, tape.promised_variations(position))
      }
    }
  }

  expect demand.depends_on_unread == depends_on_unread(machine, turns, tapes, source)
}

fn expected_faults(
  tapes: [Tape],
  run: [Turn],
  request: Int,
  demands: [Demand],
  lookahead: Size,
) -> List<Fault> {
  turn = run[request]
  count = run[request..].find_where(later => later.answer is not :item(_)) else (run.size - request)
  is_exact = run.get(request + count)?.answer == :done
  followed: Followed = if is_exact { :exactly(count) } else { :at_least(count) }

  var faults = List<Fault>()
  if (turn.hint.at_most is some(most) and count > most)
      or (is_exact and count < turn.hint.at_least) {
    faults.push(:false_hint(turn.hint, followed))
  }

  if turn.answer is :cut_off { faults.push(:cut_off(pull_limit)) }
  if turn.answer is :item(_) and run[..request].any(earlier => earlier.answer is :done) {
    faults.push(:item_after_end)
  }

  for source, demand in demands {
    has_moved = turn.read[source] > (run.get(request - 1)?.read[source] else 0)
    ahead = demand.read - (demand.needed else demand.read)
    if has_moved and ahead > lookahead and not tapes[source].is_free {
      faults.push(:overread(source, ahead))
    }

    if demand.depends_on_unread { faults.push(:depends_on_unread(source)) }
    late = turn.pulls.count(pull => pull.source == source and pull.outcome is :after_end)
    if late > 0 { faults.push(:pull_after_end(source, late)) }
  }

  faults
}

fn expect_same_as_model(machine: Machine, tapes: [Tape], lookahead: Size, must_end: Bool) {
  limits = Limits { ..small_limits, must_end }
  report = check(machine, tapes.map(tape => tape.source()), lookahead, limits)
  end = play(machine, tapes, request_limit).find_where(turn => turn.answer is :done)
  run = play(machine, tapes, if end is some(at) { at + 3 } else { request_limit })
  expect report.requests.map(request => (request.hint, request.answer, request.pulls))
    == run.map(turn => (turn.hint, turn.answer, turn.pulls))

  var most_ahead = 0, findings = List<Finding>()
  for index, request in report.requests {
    expect request.demands.size == tapes.size
    for source, demand in request.demands {
      expect_true_demand(machine, tapes, run, index, source, demand)
      if tapes[source].is_free { continue }
      most_ahead = max(most_ahead, demand.read - (demand.needed else demand.read))
    }

    faults = expected_faults(tapes, run, index, request.demands, lookahead)
    findings += faults.map(fault => Finding { request: index, fault })
  }

  is_used_up = end is none and not run.any(turn => turn.answer is :cut_off)
  if must_end and is_used_up and not tapes.any(tape => tape.is_endless) {
    findings.push(Finding { request: request_limit - 1, fault: :no_end })
  }

  expect report.findings == findings
  expect report.findings.any(finding => finding.fault is :overread(_, _))
    == (most_ahead > lookahead)
}

test "the reports on one finite source agree with the model" {
  hints = each(HintKind.exact, HintKind.loose)
  var rng = random.new(each(0..10))
  for _ in 0..300 {
    tape = Tape { items: bit_lists[rng.below(bit_lists.size)], hints }
    (machine, lookahead) = (random_machine(edit rng, 1), rng.below(3))
    for must_end in [true, false] { expect_same_as_model(machine, [tape], lookahead, must_end) }
  }
}

test "the reports on up to three sources of any kind agree with the model" {
  sources = each(1..=3)
  var rng = random.new(each(0..10))
  for _ in 0..300 {
    tapes = List.filled_by(sources, _ => random_tape(edit rng))
    (machine, lookahead) = (random_machine(edit rng, sources), rng.below(3))
    for must_end in [true, false] { expect_same_as_model(machine, tapes, lookahead, must_end) }
  }
}

test "the reports on several sources with loose hints agree with the model" {
  sources = each(2..=3)
  var rng = random.new(each(0..10))
  for _ in 0..300 {
    tapes = List.filled_by(sources, _ => random_loose_tape(edit rng))
    machine = random_machine(edit rng, sources).asking_for_hints(sources)
    expect_same_as_model(machine, tapes, rng.below(3), must_end: true)
  }
}

const alternative_lists: List<List<Int>> = [[0, 1], [1, 0], [0], [1]]

test "a need that a short input shows is found, whatever the alternatives and the limits" {
  sources = each(1..=3)
  var rng = random.new(each(0..10))
  for _ in 0..400 {
    tapes = List.filled_by(sources, _ => {
      tape = random_mixed_tape(edit rng)
      Tape { ..tape, alternatives: alternative_lists[rng.below(alternative_lists.size)] }
    })

    machine = random_picky_machine(edit rng, sources)
    limits = Limits { ..small_limits, requests: 3, varied_items: rng.below(longest_input + 1) }
    report = check(machine, tapes.map(tape => tape.source()), 0, limits)
    for index, request in report.requests {
      turns = play(machine, tapes, index + 1)
      for source, demand in request.demands {
        if demand.needed is some(needed) { expect_true_need(machine, tapes, turns, source, needed) }
      }
    }
  }
}

test "marks take away the overreads of their own sources, and change nothing else" {
  sources = each(1..=3)
  var rng = random.new(each(0..10))
  for _ in 0..200 {
    plain = List.filled_by(sources, _ => random_mixed_tape(edit rng))
    marked = with_random_marks(edit rng, plain)
    (machine, lookahead) = (random_machine(edit rng, sources), rng.below(2))
    expect_same_as_model(machine, marked, lookahead, must_end: true)

    before = check(machine, plain.map(tape => tape.source()), lookahead, small_limits)
    after = check(machine, marked.map(tape => tape.source()), lookahead, small_limits)
    expect after.requests == before.requests
    expect after.findings == before.findings.filter(finding => {
      finding.fault is not :overread(source, _) or not marked[source].is_free
    })
  }
}

test "what a request is found to need or depend on doesn't change with the requests after it" {
  (sources, is_loose) = (each(1..=3), each(false, true))
  var rng = random.new(each(0..10))
  for _ in 0..300 {
    machine = random_machine(edit rng, sources)
    inputs = List.filled_by(sources, _ => {
      (if is_loose { random_loose_tape(edit rng) } else { random_tape(edit rng) }).source()
    })

    whole = check(machine, inputs, 0, small_limits).requests.map(request => request.demands)
    for requests in 1..=request_limit {
      limits = Limits { ..small_limits, requests, requests_after_end: rng.below(2) }
      part = check(machine, inputs, 0, limits).requests.map(request => request.demands)
      expect part == whole[..part.size]
    }
  }
}
