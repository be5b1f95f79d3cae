// Checks that a sequence adaptor pulls no more input than it claims, keeps its size hints honest
// and behaves properly once its source runs out.
//
// Give your type a line for Adaptor, and pass it to `check` or `sweep`.

pub module

import ./experiment { Experiment }
import ./hints
import ./input
import ./ledger
import ./limits
import ./report { Rules }
import ./run
import ./source
import ./sweeps
import ./trials { Trial, Trials, comes_before, is_trial }

// What you write an adaptor with.
pub trait Adaptor = run.Adaptor
pub type Input<Item: Owned + Copy> = input.Input<Item>
pub type CutOff = input.CutOff
pub type SizeHint = hints.SizeHint

// What you check it on.
pub type Source<Item: Owned + Copy> = source.Source<Item>
pub type HintKind = hints.HintKind
pub type Limits = limits.Limits

// What you get back.
pub type Report<Out: Owned> = report.Report<Out>
pub type Request<Out: Owned> = report.Request<Out>
pub type Answer<Out: Owned> = run.Answer<Out>
pub type Followed = hints.Followed
pub type Demand = report.Demand
pub type Pull = ledger.Pull
pub type Outcome = ledger.Outcome
pub type Finding = report.Finding
pub type Fault = report.Fault
pub type Sweep<In: Owned + Copy, Out: Owned> = sweeps.Sweep<In, Out>
pub type FailedTrial<In: Owned + Copy, Out: Owned> = sweeps.FailedTrial<In, Out>

// Requests the adaptor's outputs one at a time, and reports what each one pulled.
//
// The lookahead is how far the adaptor may read each source past what its answers so far needed.
// Seeing the end of a source counts as reading one more item. A source that's marked by
// `free_to_read` may be read any distance ahead.
pub fn check<A: Adaptor>(
  adaptor: A,
  sources: [Source<A.In>],
  lookahead: Size = 0,
  limits: Limits = Limits {},
) -> Report<A.Out> {
  // The report is of the recorded run, and of what varying each source showed.
  spec unmarked = sources.map(source => source.unmarked())
  spec tried = Experiment(adaptor, unmarked, limits)
  claim result.requests.size == tried.steps.size
  claim every index, request in result.requests {
    step = tried.steps[index]
    request.hint == step.hint
      and identical(request.answer, step.answer)
      and request.pulls == step.pulls
      and every at, demand in request.demands {
        demand.needed == tried.needs(at).get(index)
          and result.has(index, :depends_on_unread(at)) == tried.dependent_requests(at).has(index)
      }
  }

  // Marks make no difference to what's observed, and the free sources are just the marked ones.
  claim identical(result.requests, observe(adaptor, unmarked, limits))
  claim every at: Size {
    result.free_sources.has(at) == (at < sources.size and sources[at].is_free)
  }

  // Nothing is reported that didn't happen.
  spec has_to_end = limits.must_end and every source in sources { source.length() is not none }
  spec rules = Rules {
    lookahead,
    free_sources: result.free_sources,
    pull_limit: limits.pulls_per_request,
    has_to_end,
  }

  claim every finding in result.findings {
    stage = report.stage_of(result.requests, finding.request, rules)
    result.requests.get(finding.request) is some(request)
      and report.has_fault(request, stage, rules, finding.fault)
  }

  // Nor is any fault left out.
  claim every index, request in result.requests {
    stage = report.stage_of(result.requests, index, rules)
    every fault: Fault {
      if report.has_fault(request, stage, rules, fault) { result.has(index, fault) }
    }
  }

  // Each source is only moved on by the pulls that are charged to the request.
  claim report.pulls_add_up(result.requests, sources.size)

  // A cut-off is reported exactly when a request pulled again after it had used up the limit.
  claim every index, request in result.requests {
    is_reported = result.has(index, :cut_off(limits.pulls_per_request))
    input.keeps_limit(request.pulls, is_reported, sources, limits.pulls_per_request)
  } by {
    prove every at, source in sources { unmarked[at].length() == source.length() }
    spec is_cut_off = request.answer is :cut_off
    prove input.keeps_limit(request.pulls, is_cut_off, unmarked, limits.pulls_per_request)
    prove input.keeps_limit(request.pulls, is_cut_off, sources, limits.pulls_per_request)
  }

  // Every hint is set against the items that followed it, and is reported exactly when it's false.
  claim every index, request in result.requests {
    run.is_count_from(result.requests.map(each => each.answer), index, request.followed)
  }

  claim every index, request in result.requests {
    result.has(index, :false_hint(request.hint, request.followed))
      == request.hint.is_false(request.followed)
  }

  // Every pull after an end is reported, on its own request and source.
  claim every index, request in result.requests {
    every at in 0..sources.size {
      count = request.pulls.count(pull => pull.source == at and pull.outcome is :after_end)
      count == 0 or result.has(index, :pull_after_end(at, count))
    }
  } by {
    prove every each in 0..sources.size {
      request.pulls.count(pull => pull.source == each and pull.outcome is :after_end)
        == request.pulls.count_of(Pull { source: each, outcome: :after_end })
    }
  }

  // So is every item after the adaptor's own end.
  claim every index, request in result.requests {
    result.has(index, :item_after_end)
      == (request.answer is :item(_) and report.has_ended(result.requests, index))
  }

  // Not ending is reported on the last request, exactly when every request gave an item.
  claim every index in 0..result.requests.size {
    result.has(index, :no_end)
      == (has_to_end
        and index == result.requests.size - 1
        and every request in result.requests { request.answer is :item(_) })
  }

  // On finite sources, an adaptor only passes if it said that it was done.
  claim if has_to_end and limits.requests != 0 and result.passed() { result.reached_end() } by {
    prove not result.requests.is_empty()
    prove every index, request in result.requests {
      not result.has(index, :cut_off(limits.pulls_per_request))
    }

    prove every request in result.requests { request.answer is not :cut_off }
    prove not result.has(result.requests.size - 1, :no_end)
  }

  // An adaptor that said that it was done is never reported for not ending.
  claim if result.reached_end() {
    every finding in result.findings { finding.fault is not :no_end }
  }

  // In a report that passes, only a marked source is ever further ahead of its need than the
  // lookahead.
  claim if result.passed() {
    every request in result.requests {
      every at, demand in request.demands {
        demand.needed is some(needed) and (sources[at].is_free or demand.read - needed <= lookahead)
      }
    }
  } by {
    prove every index, request in result.requests {
      not result.has(index, :cut_off(limits.pulls_per_request))
    }

    prove every request in result.requests { request.answer is not :cut_off }
    prove every index, request in result.requests {
      every source, demand in request.demands {
        demand.needed is some(needed)
          and (demand.read <= needed
            or not result.has(index, :overread(source, demand.read - needed)))
      }
    }

    report.never_too_far_ahead(
      result.requests, sources.size, lookahead, result.free_sources, result.requests.size,
    )
  }

  // The runs never see a mark, so it can only change how they're judged.
  requests = observe(adaptor, sources.map(source => source.unmarked()), limits)
  var free_sources = List<Size>()
  for at, source in sources {
    if source.is_free { free_sources.push(at) }
  }

  are_finite = sources.all(source => source.size() is not none)
  Report(requests, Rules {
    lookahead,
    free_sources,
    pull_limit: limits.pulls_per_request,
    has_to_end: limits.must_end and are_finite,
  })
}

// Records a run, and varies each source to see what the answers needed.
fn observe<A: Adaptor>(
  adaptor: A,
  take sources: List<Source<A.In>>,
  limits: Limits,
) -> List<Request<A.Out>> {
  count = sources.size
  experiment = Experiment(adaptor, sources, limits)
  needs = List.filled_by(count, index => experiment.needs(index))
  dependent = List.filled_by(count, index => experiment.dependent_requests(index))
  steps = experiment.steps
  followed = run.items_followed(steps)
  List.filled_by(steps.size, index => Request {
    hint: steps[index].hint,
    followed: followed[index],
    answer: steps[index].answer,
    pulls: steps[index].pulls,
    demands: List.filled_by(count, at => Demand {
      read: steps[index].read[at],
      needed: needs[at].get(index),
      depends_on_unread: dependent[at].has(index),
    }),
  })
}

// Checks the adaptor on its sources cut short and whole, with exact hints, loose hints and none.
// The smallest trials come first, and it stops at the first that fails.
pub fn sweep<A: Adaptor>(
  adaptor: A,
  sources: [Source<A.In>],
  lookahead: Size = 0,
  limits: Limits = Limits {},
) -> Sweep<A.In, A.Out> {
  spec sizes = sources.map(source => source.size())

  // A sweep only passes if a check passes on every one of its trials.
  claim if result.passed() {
    every trial: Trial {
      if is_trial(trial, sizes, limits.swept_items) {
        check(adaptor, trial.sources_from(sources), lookahead, limits).passed()
      }
    }
  }

  // So it never passes an adaptor that fails on the sources as they were given.
  claim if result.passed() { check(adaptor, sources, lookahead, limits).passed() }

  // A failure is one of the trials, and all those before it pass.
  claim if result.failure is some(failure) {
    failed = Trial { lengths: failure.lengths, hints: failure.hints }
    is_trial(failed, sizes, limits.swept_items)
      and identical(failure.sources, failed.sources_from(sources))
      and every trial: Trial {
        if is_trial(trial, sizes, limits.swept_items) and comes_before(trial, failed) {
          check(adaptor, trial.sources_from(sources), lookahead, limits).passed()
        }
      }
  }

  // Its sources fail again, with the same report.
  claim if result.failure is some(failure) {
    identical(check(adaptor, failure.sources, lookahead, limits), failure.report)
      and not failure.report.passed()
  }

  claim result.trials == check<A>.calls.size

  spec given = Trial { lengths: sizes, hints: sources.map(source => source.hint_kind) }
  var order = Trials(sources.map(source => source.size()), limits.swept_items), made = 0
  while order.current is some(trial) {
    invariant every earlier: Trial {
      if is_trial(earlier, sizes, limits.swept_items)
          and (order.current is not some(next) or comes_before(earlier, next)) {
        check(adaptor, earlier.sources_from(sources), lookahead, limits).passed()
      }
    }

    invariant is_trial(given, sizes, limits.swept_items)
    invariant if order.current is not some(next) or comes_before(given, next) {
      check(adaptor, sources, lookahead, limits).passed()
    }

    made += 1
    tried = trial.sources_from(sources)
    prove if trial == given { identical(tried, sources) }
    checked = check(adaptor, tried, lookahead, limits)
    if not checked.passed() {
      failure = FailedTrial {
        lengths: trial.lengths,
        hints: trial.hints,
        sources: tried,
        report: checked,
      }

      return Sweep { trials: made, failure }
    }

    order.advance()
  }

  Sweep { trials: made, failure: none }
}
