// Compares sweeps with a plain model, which builds every trial's sources by hand and sorts them.

import laziness { Adaptor, CutOff, HintKind, Input, Limits, check, sweep }
import random
import ./machines { Tape, longest_input, random_machine, random_mixed_tape, with_random_marks }

const hint_kinds: List<HintKind> = [:exact, :loose, :absent]

fn Tape.length(self) -> Size? {
  if @is_endless { none } else { @items.size }
}

fn Tape.all_forms(self, swept_items: Size) -> List<Tape> {
  var lists = List<List<Int>>()
  for length in 0..=swept_items {
    if @is_endless or length < @items.size {
      lists.push(List.filled_by(length, at => @get(at) else panic("it's too short")))
    }
  }

  if not @is_endless { lists.push(@items) }
  var forms =
    lists.flat_map(items => hint_kinds.map(hints => Tape { items, hints, is_free: @is_free }))
  if @is_endless { forms.push(self) }
  forms
}

fn all_trials(tapes: [Tape], swept_items: Size) -> List<List<Tape>> {
  var trials: List<List<Tape>> = [[]]
  for tape in tapes {
    trials = trials.flat_map(trial => tape.all_forms(swept_items).map(form => trial + [form]))
  }

  // Sorts are stable, so the rule that counts for most goes last.
  for at in reverse 0..tapes.size {
    trials.sort_by(trial => hint_kinds.find(trial[at].hints) else 0)
  }

  for at in reverse 0..tapes.size { trials.sort_by(trial => trial[at].length() else 1000) }
  trials.sort_by(trial => trial.sum(tape => tape.length() else 0))
  trials.sort_by(trial => trial.count(tape => tape.is_endless))
  trials
}

fn expect_same_as_model<A: Adaptor of Int>(
  adaptor: A,
  tapes: [Tape],
  lookahead: Size,
  limits: Limits,
) {
  swept = sweep(adaptor, tapes.map(tape => tape.source()), lookahead, limits)
  trials = all_trials(tapes, limits.swept_items)
  for index, trial in trials {
    report = check(adaptor, trial.map(tape => tape.source()), lookahead, limits)
    if report.passed() { continue }

    failure = swept.failure else panic("the sweep missed a trial that fails")
    expect swept.trials == index + 1 and failure.report == report
    expect failure.lengths == trial.map(tape => tape.length())
    expect failure.hints == trial.map(tape => tape.hints)
    expect check(adaptor, failure.sources, lookahead, limits) == report
    return
  }

  expect swept.passed() and swept.trials == trials.size
  expect check(adaptor, tapes.map(tape => tape.source()), lookahead, limits).passed()
}

fn random_tapes(edit rng: random.Rng, count: Size) -> List<Tape> {
  List.filled_by(count, _ => random_mixed_tape(edit rng))
}

test "sweeps of made-up adaptors agree with the model" {
  (sources, has_marks) = (each(1..=2), each(false, true))
  var rng = random.new(each(0..5))
  for _ in 0..100 {
    limits = Limits {
      requests: 1 + rng.below(6),
      requests_after_end: rng.below(2),
      pulls_per_request: 3,
      varied_items: rng.below(3),
      must_end: rng.below(2) == 0,
      swept_items: rng.below(longest_input + 1),
    }

    machine = random_machine(edit rng, sources)
    var tapes = random_tapes(edit rng, sources)
    if has_marks { tapes = with_random_marks(edit rng, tapes) }
    expect_same_as_model(machine, tapes, rng.below(3), limits)
  }
}

const most_pulls = longest_input + 2

// A made-up adaptor usually fails early. This one reads all that it can tell about its sources, and
// gives an item after its end for about one input in `odds`.
data Fussy { mixed: Int, odds: Size, has_read: Bool = false }

Fussy is Adaptor {
  fn next(edit self, edit input: Input<Int>) -> Int? fails CutOff {
    if replace(edit @has_read, true) {
      return if @mixed % @odds == 0 { 0 } else { none }
    }

    for source in 0..input.source_count() {
      @mix(input.size_hint(source).at_most else 9)
      for _ in 0..most_pulls { @mix(input.pull(source) else break) }
    }

    none
  }
}

fn Fussy.mix(edit self, number: Int) { @mixed = (@mixed * 48_271 + number + 1) % 2_147_483_647 }

test "sweeps that fail late, or not at all, agree with the model" {
  sources = each(0..=3)
  var rng = random.new(each(0..5))
  for _ in 0..10 {
    limits = Limits { varied_items: 1, swept_items: rng.below(longest_input) }
    tapes = random_tapes(edit rng, sources)
    fussy = Fussy { mixed: rng.below(1000), odds: all_trials(tapes, limits.swept_items).size }
    expect_same_as_model(fussy, tapes, most_pulls, limits)
  }
}
