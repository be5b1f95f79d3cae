// Runs an adaptor again on varied input, to find out what its answers depend on.

import ./run { Adaptor, Answer, Limits, Run, Step, is_faithful, record }
import ./source { Source }

// A recorded run, with all that it takes to repeat it.
pub type Experiment<A: Adaptor> {
  adaptor: A,
  sources: List<Source<A.In>>,
  limits: Limits,
  pub readonly steps: List<Step<A.Out>>,
}

// A request that a varied run answered differently, and how far that run had read each source.
type Change { request: Size, read: List<Size> }

pub fn Experiment.new(adaptor: A, sources: [Source<A.In>], limits: Limits) -> Experiment<A> {
  claim is_faithful(result.steps, sources, limits.pulls_per_request)

  Experiment { adaptor, sources, limits, steps: record(adaptor, sources, limits) }
}

// For each request that was answered, how many positions of a source the answers up to it needed.
// A position is only counted once varying the source from there on has changed one of those
// answers, so a need can be missed, but is never made up.
pub fn Experiment.needs(self, source: Size) -> List<Size> {
  // Every request before a cut-off has a need, and what was once needed stays needed.
  claim result.size == @answered().size
  claim every request in 1..result.size { result[request - 1] <= result[request] }

  answered = @answered()
  surroundings = @surroundings()
  var needs = List<Size>.filled(answered.size, 0), start = Run(@adaptor, @sources, @limits)
  var read_before = 0
  for reader, step in answered {
    // Going backward, a position only matters if it's needed sooner than the ones after it.
    var soonest = answered.size
    for position in reverse read_before..step.read[source] {
      @advance(edit start, reader)
      first = @first_to_need(start, surroundings, source, position, reader, soonest)
      if first < soonest { needs[first] = position + 1 }
      soonest = first
      if soonest == reader { break }
    }

    read_before = step.read[source]
  }

  for request in 1..needs.size { needs[request] = max(needs[request], needs[request - 1]) }
  needs
}

// Takes a run as close to a request as it can go without learning anything about input that the
// request is the first to read. Varied runs are forked from there, which saves repeating the rest.
fn Experiment.advance(self, edit run: Run<A>, request: Size) {
  while run.requests_made < request and @steps[run.requests_made].hints_seen.is_empty() {
    _ = run.request()
  }
}

// The first of the requests in from..to that is shown to need a position, or `to` if none is.
fn Experiment.first_to_need(
  self,
  start: Run<A>,
  surroundings: [List<Source<A.In>>],
  source: Size,
  position: Size,
  from: Size,
  to: Size,
) -> Size {
  var first = to
  for varied in @sources[source].variations(position, @limits.varied_items) {
    for others in surroundings {
      if @first_change(start.fork(with_source(others, source, varied)), first) is some(change) {
        if change.request <= from { return from }
        first = change.request
      }
    }
  }

  first
}

// What the other sources may be while one is varied: as they are, or others that the adaptor
// couldn't have told from them. Without the second, a zip of two equal lengths would seem to have
// had no need to look for the end of the first, though it couldn't have known that the other had
// ended too. If it could tell them apart, a changed answer might be their doing and prove nothing.
fn Experiment.surroundings(self) -> List<List<Source<A.In>>> {
  if @sources.size == 1 or @steps.is_empty() { return [@sources] }
  last = @steps[@steps.size - 1]
  lookalikes = List.filled_by(@sources.size, index => {
    @sources[index].lookalike(last.read[index], last.hints_seen.has(index), @limits.varied_items)
  })

  [@sources, lookalikes]
}

// The requests whose answers change with a part of a source that hasn't been read. The only way to
// learn about that part is from a size hint, so the requests before the first look at one are safe.
pub fn Experiment.dependent_requests(self, source: Size) -> Set<Size> {
  claim every request in result { request < @answered().size }

  answered = @answered()
  var dependent = Set<Size>(), start = Run(@adaptor, @sources, @limits)
  for request, step in answered {
    if step.hints_seen.is_empty() { continue }

    // One run covers all the requests that leave the source at the same position.
    unread = step.read[source]
    if answered.get(request + 1)?.read[source] == unread { continue }
    if not @sources[source].reaches(unread) { continue }

    @advance(edit start, request)
    for varied in @sources[source].variations(unread, @limits.varied_items) {
      change =
        @first_change(start.fork(with_source(@sources, source, varied)), request + 1) else continue

      // If the second run went on to read the varied part, it had a fair reason to differ. So it's
      // fine to skip the last pull on a source whose hint says that it's empty.
      if change.read[source] <= unread { dependent.add(change.request) }
    }
  }

  dependent
}

// Carries a varied run on until it has made `count` requests, and finds the first that's answered
// differently. Being cut off isn't an answer, so it shows nothing.
fn Experiment.first_change(self, take run: Run<A>, count: Size) -> Change? {
  for request in run.requests_made..count {
    step = run.request()
    if step.answer is :cut_off { return none }
    if differs(step.answer, @steps[request].answer) { return Change { request, read: step.read } }
  }

  none
}

// The steps, apart from a last one that was cut off.
fn Experiment.answered(self) -> [Step<A.Out>] {
  @steps[..@steps.find_where(step => step.answer is :cut_off) else @steps.size]
}

fn with_source<Item: Owned + Copy>(
  sources: [Source<Item>],
  index: Size,
  source: Source<Item>,
) -> List<Source<Item>> {
  var changed = copy sources
  changed[index] = source
  changed
}

// An output that holds a NaN isn't equal to itself, so two of those can't be told apart.
fn differs<Out: Owned + Equal>(a: Answer<Out>, b: Answer<Out>) -> Bool {
  a != b and (a == a or b == b)
}
