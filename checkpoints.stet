// Keeps copies of one run, so that a search can go back through its requests. A run can't be
// undone, and repeating it from the top for each request would take the square of its length.

import ./limits { Limits }
import ./run { Adaptor, Run }
import ./source { Source }

// The runs are in order of how many requests they've made, and the first has made none.
pub type Checkpoints<A: Adaptor> { sources: List<Source<A.In>>, runs: List<Run<A>> }

pub fn Checkpoints.new(adaptor: A, sources: [Source<A.In>], limits: Limits) -> Checkpoints<A> {
  Checkpoints { sources, runs: [Run(adaptor, sources, limits)] }
}

pub fn Checkpoints.current(self) -> read Run<A> { @runs[@runs.size - 1] }

// Makes the current run one that's about to make this request. Copies are left at half the way,
// three quarters and so on, for the earlier requests to start from.
pub fn Checkpoints.go_to(edit self, request: Size) {
  claim @current().requests_made == request

  while @current().requests_made > request { _ = @runs.pop() }
  while @current().requests_made < request {
    invariant @current().requests_made <= request

    var run = @current().fork(@sources)
    run.advance_to((run.requests_made + request + 1) / 2)
    @runs.push(run)
  }
}
