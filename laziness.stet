// Checks that a sequence adaptor pulls no more input than it claims, keeps its size hints honest
// and behaves properly once its source runs out.
//
// Give your type a line for Adaptor, and pass it to `check`.

pub module

import ./experiment { Experiment }
import ./hints
import ./input
import ./ledger
import ./report
import ./run
import ./source

// What you write an adaptor with.
pub trait Adaptor = run.Adaptor
pub type Input<Item: Owned + Copy> = input.Input<Item>
pub type CutOff = input.CutOff
pub type SizeHint = hints.SizeHint

// What you check it on.
pub type Source<Item: Owned + Copy> = source.Source<Item>
pub type Limits = run.Limits

// What you get back.
pub type Report<Out: Owned> = report.Report<Out>
pub type Request<Out: Owned> = report.Request<Out>
pub type Answer<Out: Owned> = run.Answer<Out>
pub type Followed = hints.Followed
pub type Demand = report.Demand
pub type Pull = ledger.Pull
pub type Outcome = ledger.Outcome
pub type Finding = report.Finding
pub type Fault = report.Fault

// Requests the adaptor's outputs one at a time, and reports what each one pulled.
//
// The lookahead is how far the adaptor may read each source past what its answers so far needed.
// Seeing the end of a source counts as reading one more item.
pub fn check<A: Adaptor>(
  adaptor: A,
  sources: [Source<A.In>],
  lookahead: Size = 0,
  limits: Limits = Limits {},
) -> Report<A.Out> {
  experiment = Experiment(adaptor, sources, limits)
  needs = List.filled_by(sources.size, index => experiment.needs(index))
  dependent = List.filled_by(sources.size, index => experiment.dependent_requests(index))
  steps = experiment.steps
  followed = run.items_followed(steps)
  requests = List.filled_by(steps.size, index => Request {
    hint: steps[index].hint,
    followed: followed[index],
    answer: steps[index].answer,
    pulls: steps[index].pulls,
    demands: List.filled_by(sources.size, at => Demand {
      read: steps[index].read[at],
      needed: needs[at].get(index),
      depends_on_unread: dependent[at].has(index),
    }),
  })

  Report(requests, lookahead, limits.pulls_per_request)
}
