// Asks an adaptor for one output at a time, and records what each request pulled.

import ./hints { Followed, SizeHint }
import ./input { CutOff, Input, keeps_limit }
import ./ledger { Pull }
import ./limits { Limits }
import ./source { Source }

// The steps of a sequence adaptor. Its value is its state, and is copied to start each run. The
// steps can't use ports, so the same input always gets the same answers.
pub trait Adaptor: Owned + Copy {
  type In: Owned + Copy
  type Out: Owned + Copy + Equal

  // Returns the next output, or none if there are no more.
  next(edit self, edit input: Input<Self.In>) -> Self.Out? fails CutOff uses nothing

  // Says how many more outputs there will be, given what each source says that it has left. It's
  // asked before every request.
  size_hint(self, _sources: [SizeHint]) -> SizeHint uses nothing { SizeHint {} }
}

pub type Answer<Out: Owned> = item(Out) | done | cut_off

// One request, as it happened, and how many positions of each source had been read after it.
pub data Step<Out: Owned> {
  hint: SizeHint,
  answer: Answer<Out>,
  pulls: List<Pull>,
  read: List<Size>,
  // The sources that this request, or an earlier one, asked for a size hint.
  hints_seen: List<Size>,
}

// An adaptor that is partway through its input.
pub type Run<A: Adaptor> {
  adaptor: A,
  internal readonly input: Input<A.In>,
  pub readonly requests_made: Size = 0,
}
  // No pull is left over between requests.
  claim @input.ledger.charged.is_empty()

pub fn Run.new(adaptor: A, sources: [Source<A.In>], limits: Limits) -> Run<A> {
  Run { adaptor, input: Input(sources, limits.pulls_per_request) }
}

// A run that carries on from here in other sources, which agree with these on what's been read.
pub fn Run.fork(self, sources: [Source<A.In>]) -> Run<A> {
  claim identical(result.adaptor, @adaptor) and result.requests_made == @requests_made
  claim identical(result.input.sources, sources)
  claim result.input.positions_read() == @input.positions_read()

  Run { adaptor: @adaptor, input: @input.fork(sources), requests_made: @requests_made }
}

pub fn Run.request(edit self) -> Step<A.Out> {
  // The adaptor's hint is asked for first, and it's told what each source has left.
  claim result.hint == (old @adaptor).size_hint((old @input).hints())

  // The step has every pull that was charged, and those are all that moved the sources on.
  claim Input<A.In>.close_request.calls.size == 1
  claim last Input<A.In>.close_request returned pulls and result.pulls == pulls
  claim result.read.size == @input.sources.size
  claim every pull in result.pulls { pull.source < @input.sources.size }
  claim every source, read in result.read {
    read == @input.ledger.meters[source].read
      and read
        == (old @input.ledger.meters)[source].read + result.pulls.count(pull => pull.reads(source))
  }

  claim keeps_limit(
    result.pulls,
    result.answer is :cut_off,
    @input.sources,
    @input.ledger.pull_limit,
  )

  // No look at a hint is forgotten.
  claim result.hints_seen == @input.hints_seen
  claim every source in old @input.hints_seen { result.hints_seen.has(source) }

  claim @requests_made == old @requests_made + 1
  claim identical(@input.sources, old @input.sources)
  claim @input.ledger.pull_limit == old @input.ledger.pull_limit

  @requests_made += 1
  hint = @adaptor.size_hint(@input.hints())
  output = @adaptor.next(edit @input) catch _ { none }

  // The adaptor may have caught the failure, so it's the ledger that says whether it was cut off.
  answer: Answer<A.Out> = if @input.is_cut_off() {
    :cut_off
  } else if output is some(item) {
    :item(item)
  } else {
    :done
  }

  Step {
    hint,
    answer,
    pulls: @input.close_request(),
    read: @input.positions_read(),
    hints_seen: @input.hints_seen,
  }
}

// Makes the requests that come before this one.
pub fn Run.advance_to(edit self, request: Size) {
  claim @requests_made == max(request, old @requests_made)

  while @requests_made < request { _ = @request() }
}

// Makes requests until the adaptor has ended and been asked again, has been cut off, or has been
// asked as often as the limits allow.
pub fn record<A: Adaptor>(
  adaptor: A,
  sources: [Source<A.In>],
  limits: Limits,
) -> List<Step<A.Out>> {
  // The steps are the requests that were made, in order.
  claim identical(result.map(step => some(step)), Run<A>.request.calls.map(call => call.result))

  claim is_faithful(result, sources, limits.pulls_per_request)
  claim only_learns(result)

  // The run stops at a cut-off, and otherwise makes just the requests that the limits ask for.
  spec planned = planned_requests(result, sources, limits)
  claim every index in 0..result.size - 1 { result[index].answer is not :cut_off }
  claim if result.last()?.answer is some(:cut_off) {
    result.size <= planned
  } else {
    result.size == planned
  }

  var run = Run(adaptor, sources, limits), steps = List<Step<A.Out>>(), has_ended = false
  var left = limits.requests else (100 + sources.sum(source => source.size() else 0))
  while left > 0 {
    invariant is_faithful(steps, sources, limits.pulls_per_request)
    invariant every source, meter in run.input.ledger.meters {
      meter.read == read_before(steps, steps.size, source)
    }

    invariant every step in steps {
      every source in step.hints_seen { run.input.hints_seen.has(source) }
        and every source, read in step.read { read <= run.input.ledger.meters[source].read }
    }

    invariant has_ended == steps.any(step => step.answer is :done)
    invariant if steps.last()?.answer is some(:cut_off) {
      left == 0 and steps.size <= planned_requests(steps, sources, limits)
    } else {
      steps.size + left == planned_requests(steps, sources, limits)
    }

    step = run.request()
    left -= 1
    if step.answer is :cut_off {
      left = 0
    } else if step.answer is :done and not has_ended {
      has_ended = true
      left = limits.requests_after_end
    }

    steps.push(step)
  }

  steps
}

// For each step, how many items came from there on, before the next step that gave none.
pub fn items_followed<Out: Owned>(steps: [Step<Out>]) -> List<Followed> {
  claim result.size == steps.size
  claim every from in 0..steps.size {
    is_count_from(steps.map(step => step.answer), from, result[from])
  }

  var counts = List<Followed>.filled(steps.size, :at_least(0)), stop = steps.size
  for at, step in reverse steps {
    invariant every index in at..stop { steps[index].answer is :item(_) }
    invariant stop == steps.size or steps[stop].answer is not :item(_)

    if step.answer is not :item(_) { stop = at }
    has_ended = stop < steps.size and steps[stop].answer is :done
    counts[at] = if has_ended { :exactly(stop - at) } else { :at_least(stop - at) }
  }

  counts
}

internal spec fn is_count_from<Out: Owned>(
  answers: [Answer<Out>],
  from: Int,
  followed: Followed,
) -> Bool {
  match followed {
    :exactly(count) => are_items(answers, from, from + count)
      and from + count < answers.size
      and answers[from + count] is :done
    :at_least(count) => are_items(answers, from, from + count)
      and (from + count == answers.size or answers[from + count] is :cut_off)
  }
}

spec fn are_items<Out: Owned>(answers: [Answer<Out>], from: Int, to: Int) -> Bool {
  0 <= from <= to <= answers.size and every index in from..to { answers[index] is :item(_) }
}

// How many requests the limits ask for, given where the adaptor first said that it was done.
spec fn planned_requests<Out: Owned, Item: Owned + Copy>(
  steps: [Step<Out>],
  sources: [Source<Item>],
  limits: Limits,
) -> Int {
  if steps.find_where(step => step.answer is :done) is some(end) {
    return end + 1 + limits.requests_after_end
  }

  limits.requests else (100 + sources.sum(source => source.length() else 0))
}

// Whether each step's pulls are all that moved the sources on since the step before, and keep to
// the limit.
internal spec fn is_faithful<Out: Owned, Item: Owned + Copy>(
  steps: [Step<Out>],
  sources: [Source<Item>],
  pull_limit: Int,
) -> Bool {
  every index, step in steps {
    step.read.size == sources.size
      and every pull in step.pulls { pull.source < sources.size }
      and every source, read in step.read {
        read == read_before(steps, index, source) + step.pulls.count(pull => pull.reads(source))
      }
      and keeps_limit(step.pulls, step.answer is :cut_off, sources, pull_limit)
  }
}

// Whether each step has read as far as the earlier ones, and has seen the hints that they had.
internal spec fn only_learns<Out: Owned>(steps: [Step<Out>]) -> Bool {
  every index, later in steps {
    every earlier in 0..index {
      every source, read in steps[earlier].read { read <= (later.read.get(source) else 0) }
        and every source in steps[earlier].hints_seen { later.hints_seen.has(source) }
    }
  }
}

internal spec fn read_before<Out: Owned>(steps: [Step<Out>], index: Int, source: Int) -> Int {
  steps.get(index - 1)?.read.get(source) else 0
}
