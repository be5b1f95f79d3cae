// Sweeps that find what a check of the given sources misses.

import laziness { Adaptor, CutOff, Finding, Input, Limits, SizeHint, Source, Sweep, check, sweep }
import ./samples {
  Chain, EndlessChunks, Identity, Take, Zip, counting_from, numbers, one_to, read_all,
}

fn two_pairs() -> List<Source<Int>> { [numbers([1, 2]), numbers([7, 8])] }

fn trials_passed<Out: Owned>(swept: Sweep<Int, Out>) -> Size? {
  if swept.passed() { swept.trials } else { none }
}

test "a correct take passes at each length, with each kind of hints" {
  expect trials_passed(sweep(Take { left: 3 }, [one_to(6)])) == 21
  expect trials_passed(sweep(Take { left: 3 }, [counting_from(1)])) == 28
  expect trials_passed(sweep(Take { left: 3 }, [one_to(100_000)])) == 30
  expect trials_passed(sweep(Take { left: 3 }, [one_to(6)], 0, Limits { swept_items: 0 })) == 6
  expect trials_passed(sweep(Take { left: 0 }, [])) == 1
}

// A take that promises its whole count.
data BoldTake { steps: Take = Take { left: 3 } }

BoldTake is Adaptor {
  fn next(edit self, edit input: Input<Int>) -> Int? fails CutOff { @steps.next(edit input) }
  fn size_hint(self, _sources: [SizeHint]) -> SizeHint { SizeHint.exactly(@steps.left) }
}

test "a take that promises its whole count fails on an empty source" {
  expect check(BoldTake {}, [one_to(6)]).passed()
  swept = sweep(BoldTake {}, [one_to(6)])
  failure = swept.failure else panic("it passed")
  expect swept.trials == 1 and failure.lengths == [0] and failure.hints == [:exact]
  expect failure.report.findings
    == [Finding { request: 0, fault: :false_hint(SizeHint.exactly(3), :exactly(0)) }]
}

test "an early failure comes at once, however many trials there could have been" {
  limits = Limits { swept_items: each(8, 1 << 56) }
  swept =
    sweep(BoldTake {}, List.filled(each(20, 60), each(one_to(6), counting_from(1))), 0, limits)
  expect not swept.passed() and swept.trials == 1
}

// Gives its input unchanged, and takes its source's upper bound for an exact size.
data Credulous { steps: Identity = Identity {} }

Credulous is Adaptor {
  fn next(edit self, edit input: Input<Int>) -> Int? fails CutOff { @steps.next(edit input) }

  fn size_hint(self, sources: [SizeHint]) -> SizeHint {
    if sources[0].at_most is some(count) { SizeHint.exactly(count) } else { SizeHint {} }
  }
}

test "taking an upper bound for an exact size fails on loose hints, whichever the source had" {
  source = each(one_to(6), one_to(6).with_loose_hints(), one_to(6).without_hints())
  swept = sweep(Credulous {}, [source])
  failure = swept.failure else panic("it passed")
  expect swept.trials == 2 and failure.lengths == [0] and failure.hints == [:loose]
  expect failure.report.findings == List.filled_by(3, request => Finding {
    request,
    fault: :false_hint(SizeHint.exactly(1), :exactly(0)),
  })
}

// Gives chunks of three, but forgets an end that comes partway through one.
data ForgetfulChunks { is_done: Bool = false }

ForgetfulChunks is Adaptor {
  fn next(edit self, edit input: Input<Int>) -> List<Int>? fails CutOff {
    var chunk = List<Int>()
    while not @is_done and chunk.size < 3 and input.pull() is some(item) { chunk.push(item) }
    @is_done = chunk.is_empty()
    if @is_done { none } else { chunk }
  }
}

test "a chunker that mishandles a remainder fails on one item, which can be checked again" {
  expect check(ForgetfulChunks {}, [one_to(6)]).passed()
  swept = sweep(ForgetfulChunks {}, [one_to(6)])
  failure = swept.failure else panic("it passed")
  expect swept.trials == 4 and failure.lengths == [1] and failure.hints == [:exact]
  expect failure.report.findings == [Finding { request: 1, fault: :pull_after_end(0, 1) }]
  expect failure.report.outputs() == [[1]]
  expect check(ForgetfulChunks {}, failure.sources) == failure.report
}

// A chain that takes a missing upper bound for 0.
data HastyChain { steps: Chain = Chain {} }

HastyChain is Adaptor {
  fn next(edit self, edit input: Input<Int>) -> Int? fails CutOff { @steps.next(edit input) }

  fn size_hint(self, sources: [SizeHint]) -> SizeHint {
    SizeHint { at_most: sources.sum(hint => hint.at_most else 0) }
  }
}

test "each source has its own length and kind of hints" {
  swept = sweep(HastyChain {}, two_pairs())
  failure = swept.failure else panic("it passed")
  expect swept.trials == 12 and failure.lengths == [0, 1] and failure.hints == [:exact, :absent]
}

test "each trial has the sweep's lookahead" {
  swept = sweep(Zip {}, two_pairs())
  failure = swept.failure else panic("it passed")
  expect swept.trials == 19 and failure.lengths == [1, 0] and failure.hints == [:exact, :exact]
  expect failure.report.findings == [Finding { request: 0, fault: :overread(0, 1) }]
  expect trials_passed(sweep(Zip {}, two_pairs(), lookahead: 1)) == 81
}

test "an endless source that's cut short is finite, so the adaptor has to end" {
  expect check(EndlessChunks {}, [counting_from(1)]).passed()
  swept = sweep(EndlessChunks {}, [counting_from(1)])
  expect swept.trials == 1
  expect swept.failure?.report.findings == [Finding { request: 99, fault: :no_end }]
}

// Passes its input on, and promises nothing.
data PassOn { steps: Identity = Identity {} }

PassOn is Adaptor {
  fn next(edit self, edit input: Input<Int>) -> Int? fails CutOff { @steps.next(edit input) }
}

test "there have to be enough requests to end on the longest cut of an endless source" {
  expect trials_passed(sweep(PassOn {}, [counting_from(1)], 0, Limits { requests: 9 })) == 28

  swept = sweep(PassOn {}, [counting_from(1)], 0, Limits { requests: 8 })
  failure = swept.failure else panic("it passed")
  expect swept.trials == 25 and failure.lengths == [8] and failure.hints == [:exact]
  expect failure.report.findings == [Finding { request: 7, fault: :no_end }]
}

// Gives its input in order. It has no faults.
data Sort { waiting: List<Int>? = none }

Sort is Adaptor {
  fn next(edit self, edit input: Input<Int>) -> Int? fails CutOff {
    if @waiting is none { @waiting = read_all(edit input).sorted().reversed() }
    edit waiting = try @waiting
    waiting.pop()
  }
}

test "an endless source is tried whole, last of all" {
  swept = sweep(Sort {}, [counting_from(1)])
  failure = swept.failure else panic("it passed")
  expect swept.trials == 28 and failure.lengths == [none] and failure.hints == [:absent]
  expect failure.report.findings == [Finding { request: 0, fault: :cut_off(1000) }]
}

// Passes items on until its source's lower bound is 0.
data WhilePromised {}

WhilePromised is Adaptor {
  fn next(edit self, edit input: Input<Int>) -> Int? fails CutOff {
    if input.size_hint().at_least == 0 { none } else { input.pull() }
  }
}

test "taking a lower bound of 0 for the end depends on unread input" {
  swept = sweep(WhilePromised {}, [one_to(6)])
  failure = swept.failure else panic("it passed")
  expect swept.trials == 5 and failure.lengths == [1] and failure.hints == [:loose]
  expect failure.report.findings == [Finding { request: 0, fault: :depends_on_unread(0) }]
}

// Passes items on until its source's upper bound is 0 or missing.
data WhileBounded { steps: Identity = Identity {} }

WhileBounded is Adaptor {
  fn next(edit self, edit input: Input<Int>) -> Int? fails CutOff {
    if (input.size_hint().at_most else 0) == 0 { none } else { @steps.next(edit input) }
  }
}

test "outputs aren't compared between trials" {
  expect check(WhileBounded {}, [one_to(3)]).outputs() == [1, 2, 3]
  expect check(WhileBounded {}, [one_to(3).without_hints()]).outputs() == []
  expect trials_passed(sweep(WhileBounded {}, [one_to(3)])) == 12
}

// Loads source 1, and gives the items of source 0 that are in it. It's done if source 1 is empty.
data Join { keys: List<Int>? = none, is_done: Bool = false }

Join is Adaptor {
  fn next(edit self, edit input: Input<Int>) -> Int? fails CutOff {
    keys = copy @keys else read_all(edit input, 1)
    @keys = keys
    while not @is_done and not keys.is_empty() {
      item = input.pull(0) else break
      if keys.has(item) { return item }
    }

    @is_done = true
    none
  }
}

test "the alternatives have to suit every trial" {
  keys = numbers([7, 8, 9]).free_to_read()
  expect trials_passed(sweep(Join {}, [Source.finite([7, 1, 2], [0, 7]), keys])) == 144

  swept = sweep(Join {}, [Source.finite([7, 1, 2], [0, 9]), keys])
  failure = swept.failure else panic("it passed")
  expect swept.trials == 10 and failure.lengths == [0, 1] and failure.hints == [:exact, :exact]
  expect failure.report.findings == [Finding { request: 0, fault: :overread(0, 1) }]
}

test "a passing sweep's chart is one line" {
  expect sweep(Take { left: 3 }, [one_to(6)]).chart() == "Passed 21 trials."
  expect sweep(Take { left: 0 }, []).chart() == "Passed 1 trial."
  expect sweep(Take { left: 0 }, List.filled(7, one_to(0))).chart() == "Passed 2,187 trials."
}

test "a failing sweep's chart gives the trial's sources, and then its chart" {
  expect sweep(BoldTake {}, [one_to(6)]).chart() == """
    Failed after 1 trial.
    Source 0: 0 items, exact hints.

    request  hint  answer  source  read  needed  pulls
          0  3     (done)       0     1       1  #
          1  0     (done)       0     1       1
          2  0     (done)       0     1       1
    # needed

    Request 0 came after a size hint of 3, but 0 followed.
    Failed, with 1 finding.
    """
}

test "a failing sweep's chart has a line for each source" {
  expect sweep(HastyChain {}, two_pairs()).chart().lines()[..4] == [
    "Failed after 12 trials.",
    "Source 0: 0 items, exact hints.",
    "Source 1: 1 item, no hints.",
    "",
  ]
  expect sweep(WhilePromised {}, [one_to(6)]).chart().lines()[1] == "Source 0: 1 item, loose hints."
  expect sweep(Sort {}, [counting_from(1)]).chart().lines()[1] == "Source 0: endless, no hints."
  expect sweep(EndlessChunks { has_ended: true }, []).chart().lines()[..2]
    == ["Failed after 1 trial.", ""]
}
