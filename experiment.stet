// Runs an adaptor again on varied input, to find out what its answers depend on.
//
// This file records the run, and compares a varied one with it. What to vary is up to the two
// searches, in search/needs.stet and search/dependence.stet.

import ./checkpoints { Checkpoints }
import ./ledger { Pull }
import ./limits { Limits }
import ./run { Adaptor, Answer, Run, Step, is_faithful, only_learns, record }
import ./source { Source, Tail }

part search/needs, search/short_inputs, search/variations, search/other_sizes
part search/dependence

// A recorded run, with all that it takes to repeat it.
pub type Experiment<A: Adaptor> {
  adaptor: A,
  sources: List<Source<A.In>>,
  limits: Limits,
  pub readonly steps: List<Step<A.Out>>,
  // How many requests were made before the first that asked for a source's hint.
  before_hints: Size,
}
  claim is_faithful(@steps, @sources, @limits.pulls_per_request) and only_learns(@steps)
  claim @before_hints <= @steps.size
  claim every index in 0..@before_hints { @steps[index].hints_seen.is_empty() }

// A request that a varied run answered differently, and how far that run had read each source.
type Difference { request: Size, read: List<Size> }

pub fn Experiment.new(
  adaptor: A,
  take sources: List<Source<A.In>>,
  limits: Limits,
) -> Experiment<A> {
  claim identical(result.sources, old sources)
    and result.limits == limits
    and identical(result.steps, record(adaptor, old sources, limits))

  steps = record(adaptor, sources, limits)
  before_hints = steps.find_where(step => not step.hints_seen.is_empty()) else steps.size
  Experiment { adaptor, sources, limits, steps, before_hints }
}

// The steps, apart from a last one that was cut off.
fn Experiment.answered(self) -> [Step<A.Out>] {
  @steps[..@steps.find_where(step => step.answer is :cut_off) else @steps.size]
}

// Where to fork a run that varies input which this request is the first to read. Forking saves
// repeating the earlier requests, but a hint tells of unread input, so it can't come after one.
fn Experiment.fork_point(self, request: Size) -> Size { min(request, @before_hints) }

// Carries a varied run on until it has made `count` requests, and finds the first that's answered
// differently. Being cut off isn't an answer, so it stops the run and shows nothing.
//
// `watch` sees each request's number and step, apart from one that differs. So a caller can learn
// what else is worth trying without making the run again.
fn Experiment.first_difference(
  self,
  start: Run<A>,
  tried: [Source<A.In>],
  count: Size,
  watch: fn(Size, Step<A.Out>) = ignore_step,
) -> Difference? {
  claim before Run<A>.request(run) { identical(run.input.sources, tried) }
  claim if result is some(difference) {
    start.requests_made <= difference.request < count
      and Run<A>.request.calls.size == difference.request - start.requests_made + 1
      and last Run<A>.request returned step
      and step.answer is not :cut_off
      and step.answer != @steps[difference.request].answer
      and step.read == difference.read
  }

  var run = start.fork(tried)
  for request in run.requests_made..count {
    step = run.request()
    is_cut_off = step.answer is :cut_off
    if not is_cut_off and differs(step.answer, @steps[request].answer) {
      return Difference { request, read: step.read }
    }

    watch(request, step)
    if is_cut_off { break }
  }

  none
}

fn ignore_step<Out: Owned>(_request: Size, _step: Step<Out>) {}

// An output that holds a NaN isn't equal to itself, so two of those can't be told apart.
fn differs<Out: Owned + Equal>(a: Answer<Out>, b: Answer<Out>) -> Bool {
  a != b and (a == a or b == b)
}

fn with_source<Item: Owned + Copy>(
  sources: [Source<Item>],
  index: Size,
  source: Source<Item>,
) -> List<Source<Item>> {
  var changed = copy sources
  changed[index] = source
  changed
}

// Whether the limits let the adaptor be run on these sources.
spec fn Experiment.may_serve(self, sources: [Source<A.In>]) -> Bool {
  sources.size == @sources.size and every index, source in sources {
    @limits.reuse_items or source.keeps_places(@sources[index])
  }
}

// Whether a source agrees with all that the adaptor learned about the one at this index, up to the
// end of a request.
spec fn Experiment.is_lookalike(self, source: Source<A.In>, index: Int, request: Int) -> Bool {
  real = @sources.get(index) else return false
  every at, step in @steps {
    if at <= request {
      source.starts_like(real, step.read.get(index) else 0)
        and (source.hints_like(real) or not step.hints_seen.any(seen => seen == index))
    }
  }
}

// Whether a run has yet to learn anything about a source from a position on.
spec fn Experiment.is_before(self, run: Run<A>, source: Int, position: Int) -> Bool {
  run.requests_made <= @steps.size and every index in 0..run.requests_made {
    @steps[index].hints_seen.is_empty() and (@steps[index].read.get(source) else 0) <= position
  }
}

// Whether all that the adaptor could notice about these sources, up to the end of a request, is a
// change to one of them from a position on.
spec fn Experiment.only_varies(
  self,
  tried: [Source<A.In>],
  source: Int,
  position: Int,
  request: Int,
) -> Bool {
  tried.size == @sources.size and every index, each in tried {
    if index == source {
      Size.of(position) is some(count) and each.starts_like(@sources[index], count)
    } else {
      @is_lookalike(each, index, request)
    }
  }
}

// Whether these are lookalikes of the real sources up to the end of a request, apart from one.
spec fn Experiment.only_swaps(
  self,
  tried: [Source<A.In>],
  source: Int,
  varied: Source<A.In>,
  request: Int,
) -> Bool {
  tried.size == @sources.size and every index, each in tried {
    if index == source { identical(each, varied) } else { @is_lookalike(each, index, request) }
  }
}
