// Makes up adaptors, as small state machines over bits, and compares each report with a plain
// model. The model shares no code with the package. It always starts from the top, and tries every
// way that the input could have gone on.

import laziness { Adaptor, Answer, CutOff, Input, Limits, Report, Source, check }
import random

const request_limit = 6
const pull_limit = 3
const longest_input = 4

// Each number is the state to go to, apart from the item that `give` gives.
type Action =
  | pull(on_zero: Size, on_one: Size, on_end: Size)
  | give(item: Int, then: Size)
  | give_last_pulled(then: Size)
  | give_hint(then: Size)
  | finish(then: Size)

data Machine { actions: List<Action>, state: Size = 0, last_pulled: Int = 0 }

Machine is Adaptor {
  fn next(edit self, edit input: Input<Int>) -> Int? fails CutOff {
    while @actions[@state] is :pull(_, _, _) { @receive(input.pull()) }
    hint = if @actions[@state] is :give_hint(_) { input.size_hint().at_least } else { 0 }
    @respond(hint)
  }
}

fn Machine.receive(edit self, item: Int?) {
  :pull(on_zero, on_one, on_end) = copy @actions[@state] else panic("it isn't pulling")
  @state = if item is none { on_end } else if item == 0 { on_zero } else { on_one }
  @last_pulled = item else -1
}

fn Machine.respond(edit self, hint: Int) -> Int? {
  (output, then): (Int?, Size) = match @actions[@state] {
    :give(item, then) => (item, then)
    :give_last_pulled(then) => (@last_pulled, then)
    :give_hint(then) => (hint, then)
    :finish(then) => (none, then)
    :pull(_, _, _) => panic("it's still pulling")
  }

  @state = then
  output
}

fn random_machine(edit rng: random.Rng) -> Machine {
  size = 2 + rng.below(5)
  actions = List<Action>.filled_by(size, _ => match rng.below(12) {
    0..=5 => :pull(rng.below(size), rng.below(size), rng.below(size))
    6 | 7 => :give(rng.below(2), rng.below(size))
    8 | 9 => :give_last_pulled(rng.below(size))
    10 => :give_hint(rng.below(size))
    else => :finish(rng.below(size))
  })

  Machine { actions }
}

// One request in the model. `pulled` counts every pull so far that wasn't refused.
data Turn { answer: Answer<Int>, pulled: Int, late_pulls: Int }

fn play(start: Machine, items: [Int], requests: Int) -> List<Turn> {
  var machine = copy start, turns = List<Turn>(), pulled = 0
  for _ in 0..requests {
    var late_pulls = 0
    while machine.actions[machine.state] is :pull(_, _, _) {
      if pulled > items.size {
        if late_pulls == pull_limit {
          return turns + [Turn { answer: :cut_off, pulled, late_pulls }]
        }

        late_pulls += 1
      }

      machine.receive(items.get(pulled))
      pulled += 1
    }

    output = machine.respond(max(items.size - pulled, 0))
    turns.push(Turn {
      answer: if output is some(item) { :item(item) } else { :done },
      pulled,
      late_pulls,
    })
  }

  turns
}

fn bit_lists(longest: Int) -> List<List<Int>> {
  var lists = List<List<Int>>()
  for size in 0..=longest {
    for bits in 0..(1 << size) { lists.push(List.filled_by(size, at => (bits >> at) & 1)) }
  }

  lists
}

const continuations = bit_lists(longest_input)

// The first request that's answered differently on other items, and how it went.
fn first_difference(machine: Machine, turns: [Turn], items: [Int]) -> (Int, Turn)? {
  for request, turn in play(machine, items, turns.size) {
    if turn.answer is :cut_off or turns[request].answer is :cut_off { return none }
    if turn.answer != turns[request].answer { return (request, turn) }
  }

  none
}

// How many of the positions that were read are shown to be needed, if these may follow a position.
fn need(
  machine: Machine,
  items: [Int],
  turns: [Turn],
  tails_at: fn(Int) -> List<List<Int>>,
) -> Int {
  for position in reverse 0..min(turns[turns.size - 1].pulled, items.size + 1) {
    for tail in tails_at(position) {
      if first_difference(machine, turns, items[..position] + tail) is not none {
        return position + 1
      }
    }
  }

  0
}

// The source ends, has one item changed, or goes on with the same item.
fn promised_tails(items: [Int], position: Int) -> List<List<Int>> {
  rest = items[min(position + 1, items.size)..]
  [
    [],
    [0].list() + rest,
    [1].list() + rest,
    List.filled(longest_input, 0),
    List.filled(longest_input, 1),
  ]
}

fn expect_same_as_model(machine: Machine, items: [Int], lookahead: Size) {
  limits = Limits {
    requests: request_limit,
    pulls_per_request: pull_limit,
    varied_items: longest_input,
  }

  report = check(machine, [Source.finite(items, [0, 1])], lookahead, limits)
  turns = play(machine, items, request_limit + 2)
  end = turns.first_items(request_limit).find_where(turn => turn.answer is :done)
  expect report.requests.size
    == min(turns.size, if end is some(at) { at + 3 } else { request_limit })

  var charged = 0, most_ahead = 0
  for index, request in report.requests {
    turn = turns[index]
    so_far = turns[..index + 1]
    faults =
      report.findings.filter(finding => finding.request == index).map(finding => finding.fault)
    expect request.answer == turn.answer
    charged += request.pulls.count(pull => pull.outcome is not :refused)
    expect charged == turn.pulled
    expect faults.has(:pull_after_end(0, turn.late_pulls)) == (turn.late_pulls > 0)
    expect faults.has(:cut_off(pull_limit)) == (turn.answer is :cut_off)

    demand = request.demands[0]
    expect demand.read == min(turn.pulled, items.size + 1)
    expect (demand.needed is none) == (turn.answer is :cut_off)
    needed = demand.needed else continue
    expect needed <= need(machine, items, so_far, _ => continuations)
    expect needed >= need(machine, items, so_far, position => promised_tails(items, position))
    most_ahead = max(most_ahead, demand.read - needed)

    if faults.has(:depends_on_unread(0)) {
      expect continuations.any(tail => changes_unread(machine, so_far, items[..demand.read], tail))
    } else if demand.read <= items.size {
      expect not promised_tails(items, demand.read)
        .any(tail => changes_unread(machine, so_far, items[..demand.read], tail))
    }
  }

  expect report.findings.any(finding => finding.fault is :overread(_, _))
    == (most_ahead > lookahead)
}

// Whether a tail changes the last of these turns, and none before it, without being read.
fn changes_unread(machine: Machine, turns: [Turn], read: [Int], tail: [Int]) -> Bool {
  first_difference(machine, turns, read + tail) is some((request, turn))
    and request == turns.size - 1
    and turn.pulled <= read.size
}

test "the reports on made-up adaptors agree with the model" {
  var rng = random.new(each(0..10))
  for _ in 0..300 {
    machine = random_machine(edit rng)
    expect_same_as_model(machine, continuations[rng.below(continuations.size)], rng.below(3))
  }
}
