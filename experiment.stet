// Runs an adaptor again on varied input, to find out what its answers depend on.

import ./checkpoints { Checkpoints }
import ./ledger { Pull }
import ./limits { Limits }
import ./run { Adaptor, Answer, Run, Step, is_faithful, only_learns, record }
import ./source { Source, Tail }

// A recorded run, with all that it takes to repeat it.
pub type Experiment<A: Adaptor> {
  adaptor: A,
  sources: List<Source<A.In>>,
  limits: Limits,
  pub readonly steps: List<Step<A.Out>>,
  // How many requests were made before the first that asked for a source's hint.
  before_hints: Size,
}
  claim is_faithful(@steps, @sources, @limits.pulls_per_request) and only_learns(@steps)
  claim @before_hints <= @steps.size
  claim every index in 0..@before_hints { @steps[index].hints_seen.is_empty() }

// A request that a varied run answered differently, and how far that run had read each source.
type Difference { request: Size, read: List<Size> }

pub fn Experiment.new(
  adaptor: A,
  take sources: List<Source<A.In>>,
  limits: Limits,
) -> Experiment<A> {
  claim identical(result.sources, old sources)
    and result.limits == limits
    and identical(result.steps, record(adaptor, old sources, limits))

  steps = record(adaptor, sources, limits)
  before_hints = steps.find_where(step => not step.hints_seen.is_empty()) else steps.size
  Experiment { adaptor, sources, limits, steps, before_hints }
}

// Where to fork a run that varies input which this request is the first to read. Forking saves
// repeating the earlier requests, but a hint tells of unread input, so it can't come after one.
fn Experiment.fork_point(self, request: Size) -> Size { min(request, @before_hints) }

// For each request that was answered, how many positions of a source the answers up to it needed.
// A position is only counted once varying the source from there on has changed one of those
// answers, so a need can be missed, but is never made up.
pub fn Experiment.needs(self, source: Size) -> List<Size> {
  // Every request before a cut-off has a need, and what was once needed stays needed.
  claim result.size == @answered().size
  claim every request in 1..result.size { result[request - 1] <= result[request] }

  // A need is never made up.
  claim every request, need in result { @is_shown(source, request, need) }

  // No run gets an item out of its place, unless the limits allow that.
  claim before Run<A>.new(_, sources, _) { @may_serve(sources) }
  claim before Run<A>.fork(_, sources) { @may_serve(sources) }

  // Going backward, a position only matters if it's needed sooner than the ones after it. So for a
  // lazy adaptor, even a variation that changes no answer is only run for a few requests.
  var needs = @immediate_needs(source), soonest = @answered().size
  var checkpoints = Checkpoints(Run(@adaptor, @sources, @limits))
  for reader, step in reverse @answered() {
    invariant every request, need in needs { @is_shown(source, request, need) }

    if needs[reader] > 0 { soonest = reader }
    read = step.read[source]
    for position in reverse @read_before(reader, source)..read {
      invariant every request, need in needs { @is_shown(source, request, need) }

      if soonest == reader { break }
      checkpoints.go_to(@fork_point(reader))
      start = checkpoints.current()

      // The last position's short inputs have been tried already.
      is_immediate =
        position + 1 < read and @differs_on_short_input(start, source, position, reader)
      first = if is_immediate {
        reader
      } else {
        @first_to_need(start, source, position, reader, soonest)
      }

      if first < soonest { needs[first] = position + 1 }
      soonest = first
    }
  }

  for request in 1..needs.size { needs[request] = max(needs[request], needs[request - 1]) }
  needs
}

// For each request that was answered, how far it had read a source, if a short input shows that its
// own last pull there was needed, and otherwise 0. That settles most requests in one pass forward.
fn Experiment.immediate_needs(self, source: Size) -> List<Size> {
  claim result.size == @answered().size
  claim every request, need in result { @is_shown(source, request, need) }

  answered = @answered()
  var needs = List<Size>.filled(answered.size, 0), start = Run(@adaptor, @sources, @limits)
  for reader, step in answered {
    invariant start.requests_made <= @fork_point(reader)

    read = step.read[source]
    if read == @read_before(reader, source) { continue }
    start.advance_to(@fork_point(reader))
    if @differs_on_short_input(start, source, read - 1, reader) { needs[reader] = read }
  }

  needs
}

fn Experiment.read_before(self, request: Size, source: Size) -> Size {
  if request == 0 { 0 } else { @steps[request - 1].read[source] }
}

// The first of the requests in from..to that is shown to need a position, or `to` if none is.
fn Experiment.first_to_need(
  self,
  start: Run<A>,
  source: Size,
  position: Size,
  from: Size,
  to: Size,
) -> Size {
  proved require @is_before(start, source, position)

  claim result >= to
    or any Experiment<A>.first_difference(_, forked, tried, _) returned some(difference) {
      difference.request <= result
        and @is_before(forked, source, position)
        and @only_varies(tried, source, position, difference.request)
    }

  var first = to
  for varied in @sources[source].variations(position, @limits.varied_tail()) {
    tried = with_source(@sources, source, varied)
    var strays = List<Size>()
    found = @first_difference(start, tried, first, (request, step) => {
      if tried.size == 1 { return }
      if step.answer is :cut_off {
        // A lookalike is never endless, so among those it might have answered all the rest.
        for later in max(request, from)..first { strays.push(later) }
      } else if request >= from and knows_more(step, @steps[request], source) {
        strays.push(request)
      }
    })

    if found is some(difference) { first = difference.request }
    if first <= from { return from }

    // The answers may only have stayed the same because of what the other sources happened to hold.
    for tail in @limits.lookalike_tails() {
      first = @first_among_lookalikes(start, source, varied, strays, tail, first)
    }

    // A loose hint doesn't settle a size, whether the items are the real ones or a lookalike's.
    for request in strays {
      if request >= first { break }
      if @differs_at_other_sizes(start, source, varied, request) { first = request }
    }

    if first == from { break }
  }

  first
}

// Whether an answer up to a request changes on a short input. In one of those, a source stops at a
// position and the open ones stop where they had been read to. Then up to two alternatives are
// added, of which at most one goes to another source.
fn Experiment.differs_on_short_input(
  self,
  start: Run<A>,
  source: Size,
  position: Size,
  request: Size,
) -> Bool {
  claim if result {
    any Experiment<A>.first_difference(_, forked, tried, _) returned some(difference) {
      difference.request <= request
        and identical(forked, start)
        and @only_varies(tried, source, position, request)
    }
  }

  (read, own) = (@steps[request].read, @sources[source])
  var short = @ended_where_read(request)
  for items in [List<A.In>()].list() + own.alternatives.map(item => [item].list()) {
    short[source] = own.ending_with(position, items)
    var measured = List<Size>()
    found = @first_difference(start, short, request + 1, (at, step) => {
      if at == request or step.answer is :cut_off { measured = sources_measured(step, short) }
    })

    if found is not none { return true }

    // One more item only matters in a source whose size the run could tell.
    for index in measured {
      can_grow = if index == source { not items.is_empty() } else { @is_open(index, request) }
      if not can_grow { continue }
      for item in @sources[index].alternatives.value {
        longer = if index == source {
          own.ending_with(position, items + [item])
        } else {
          @sources[index].ending_with(read[index], [item])
        }

        tried = with_source(short, index, longer)
        if @first_difference(start, tried, request + 1) is not none { return true }
      }
    }
  }

  false
}

// Whether the adaptor had neither seen a source's end nor asked for its hint, after a request.
fn Experiment.is_open(self, source: Size, request: Size) -> Bool {
  step = @steps[request]
  @sources[source].reaches(step.read[source]) and not step.hints_seen.has(source)
}

// The sources, with each one that's open after a request ended where it had been read to.
fn Experiment.ended_where_read(self, request: Size) -> List<Source<A.In>> {
  claim result.size == @sources.size
  claim every index, source in result { @is_lookalike(source, index, request) }

  read = @steps[request].read
  List.filled_by(@sources.size, index => {
    source = @sources[index]
    if @is_open(index, request) { source.ending_with(read[index], []) } else { source }
  })
}

// The sources whose ends or hints a run had seen by this step.
fn sources_measured<Out: Owned, Item: Owned + Copy>(
  step: Step<Out>,
  tried: [Source<Item>],
) -> List<Size> {
  var measured = List<Size>()
  for index, read in step.read {
    if not tried[index].reaches(read) or step.hints_seen.has(index) { measured.push(index) }
  }

  measured
}

// The first of these requests before `to` by which a varied source has changed an answer among
// lookalikes of the others, or `to` if there's none.
fn Experiment.first_among_lookalikes(
  self,
  start: Run<A>,
  source: Size,
  varied: Source<A.In>,
  requests: [Size],
  tail: Tail,
  to: Size,
) -> Size {
  claim result <= to
  claim result == to
    or any Experiment<A>.first_difference(_, forked, tried, _) returned some(difference) {
      difference.request <= result
        and identical(forked, start)
        and @only_swaps(tried, source, varied, result)
    }

  var next_to_try = 0
  for request in requests {
    if request < next_to_try or request >= to { continue }
    tried = with_source(@lookalikes(request, tail), source, varied)
    difference = @first_difference(start, tried, to) else break
    if difference.request <= request { return request }

    // The adaptor may have told these lookalikes from the real sources by then, so this
    // difference proves nothing. But it says which request is worth trying next.
    next_to_try = difference.request
  }

  to
}

// Whether a varied source changes an answer by a request, if the others whose loose hints had been
// asked for have any sizes that those allow.
fn Experiment.differs_at_other_sizes(
  self,
  start: Run<A>,
  source: Size,
  varied: Source<A.In>,
  request: Size,
) -> Bool {
  proved require source < @sources.size
  proved require @limits.reuse_items or varied.keeps_places(@sources[source])

  claim if result {
    any Experiment<A>.first_difference(_, forked, tried, _) returned some(difference) {
      difference.request <= request
        and identical(forked, start)
        and @only_swaps(tried, source, varied, request)
    }
  }

  step = @steps[request]
  unsettled = step.hints_seen.filter(index => {
    index != source
      and @sources[index].hint_kind is :loose
      and @sources[index].reaches(step.read[index])
  })

  choices = unsettled.map(index => @sources[index].alternatives.size).max() else return false
  for others in [@sources].list()
      + @limits.lookalike_tails().map(tail => @lookalikes(request, tail)) {
    tried = with_source(others, source, varied)
    for choice in 0..choices {
      if @differs_when_stretched(start, tried, unsettled, choice, request) { return true }
    }
  }

  false
}

// Tries some sources at every combination of sizes that a run could tell apart. They start at their
// longest, and each item that a run gets where one might have ended leads to a run in which it did.
fn Experiment.differs_when_stretched(
  self,
  start: Run<A>,
  sources: [Source<A.In>],
  unsettled: [Size],
  choice: Size,
  request: Size,
) -> Bool {
  proved require @may_serve(sources)

  claim before Run<A>.fork(_, tried) { @may_serve(tried) }
  claim if result {
    any Experiment<A>.first_difference(_, forked, tried, _) returned some(difference) {
      difference.request <= request
        and identical(forked, start)
        and @only_stretches(tried, sources, unsettled, request)
    }
  }

  read = @steps[request].read
  var longest = copy sources
  for index in unsettled {
    invariant @only_stretches(longest, sources, unsettled, request) and @may_serve(longest)

    if sources[index].size() is some(size)
        and sources[index].stretched(read[index], size + 1, choice) is some(longer) {
      longest[index] = longer
    }
  }

  // Each run comes with how many of its first pulls have already been tried both ways.
  var waiting: List<(List<Source<A.In>>, Size)> = [(longest, 0)]
  while waiting.pop() is some((stretched, settled)) {
    var pulls = List<Pull>()
    found = @first_difference(start, stretched, request + 1, (_, step) => pulls.extend(step.pulls))
    if found is not none { return true }
    for at, pull in pulls {
      invariant every entry in waiting { @only_stretches(entry.0, sources, unsettled, request) }
      invariant every entry in waiting { @may_serve(entry.0) }

      :item(position) = pull.outcome else continue
      if at < settled or not unsettled.has(pull.source) { continue }
      shorter = sources[pull.source].stretched(read[pull.source], position, choice) else continue
      waiting.push((with_source(stretched, pull.source, shorter), at + 1))
    }
  }

  false
}

// Sources that the adaptor couldn't have told from the real ones, up to the end of a request.
// Without them, a zip of two equal lengths would seem to have had no need to look for the end of
// the first, though it couldn't have known that the other had ended too. If it could tell them
// apart, a changed answer might be their doing and prove nothing.
fn Experiment.lookalikes(self, request: Size, tail: Tail) -> List<Source<A.In>> {
  claim result.size == @sources.size and @may_serve(result)
  claim every index, source in result { @is_lookalike(source, index, request) }

  step = @steps[request]
  List.filled_by(@sources.size, index => {
    is_hint_seen = step.hints_seen.has(index)
    @sources[index].lookalike(step.read[index], is_hint_seen, tail)
  })
}

// The requests whose answers change with a part of a source that hasn't been read. All that an
// adaptor can learn about that part is its size, from a hint. So each other size is tried, up to
// the most that the limits allow.
pub fn Experiment.dependent_requests(self, source: Size) -> Set<Size> {
  // A dependence is only reported if a second run shows it, without reading what was changed.
  claim every request in result {
    request < @answered().size
      and any Experiment<A>.first_difference(_, start, tried, _) returned some(difference) {
        difference.request == request and @is_unread_change(start, tried, source, difference)
      }
  }

  // No run gets an item out of its place, unless the limits allow that.
  claim before Run<A>.new(_, sources, _) { @may_serve(sources) }
  claim before Run<A>.fork(_, sources) { @may_serve(sources) }

  answered = @answered()
  var dependent = Set<Size>(), start = Run(@adaptor, @sources, @limits)
  real_size = @sources[source].size() else return dependent
  if @sources[source].hint_kind is :absent { return dependent }
  if not answered.any(step => step.hints_seen.has(source)) { return dependent }

  // The first `count` requests read only what the real source shares with the resized one.
  var count = 0
  for size in 0..=real_size + @limits.longest_tail() {
    invariant start.requests_made <= count <= answered.size
    invariant start.requests_made <= @before_hints
    invariant every index in 0..count {
      (@steps[index].read.get(source) else 0) <= min(size, real_size)
    }

    shared = min(size, real_size)
    while count < answered.size and answered[count].read[source] <= shared {
      invariant start.requests_made <= count
      invariant every index in 0..count { (@steps[index].read.get(source) else 0) <= shared }

      count += 1
    }

    if count == 0 or not answered[count - 1].hints_seen.has(source) { continue }

    start.advance_to(@fork_point(count - 1))
    tried = with_source(@sources, source, @sources[source].resized(size))
    difference = @first_difference(start, tried, count) else continue

    // If the second run went on to read the varied part, it had a fair reason to differ. So it's
    // fine to skip the last pull on a source whose hint says that it's empty.
    if difference.read[source] <= shared {
      prove @is_before(start, source, shared)
      prove @only_varies(tried, source, shared, difference.request)
      prove @steps[difference.request].read[source] <= shared
      prove @is_unread_change(start, tried, source, difference)
      dependent.add(difference.request)
    }
  }

  dependent
}

// Carries a varied run on until it has made `count` requests, and finds the first that's answered
// differently. Being cut off isn't an answer, so it stops the run and shows nothing.
//
// `watch` sees each request's number and step, apart from one that differs. So a caller can learn
// what else is worth trying without making the run again.
fn Experiment.first_difference(
  self,
  start: Run<A>,
  tried: [Source<A.In>],
  count: Size,
  watch: fn(Size, Step<A.Out>) = ignore_step,
) -> Difference? {
  claim before Run<A>.request(run) { identical(run.input.sources, tried) }
  claim if result is some(difference) {
    start.requests_made <= difference.request < count
      and Run<A>.request.calls.size == difference.request - start.requests_made + 1
      and last Run<A>.request returned step
      and step.answer is not :cut_off
      and step.answer != @steps[difference.request].answer
      and step.read == difference.read
  }

  var run = start.fork(tried)
  for request in run.requests_made..count {
    step = run.request()
    is_cut_off = step.answer is :cut_off
    if not is_cut_off and differs(step.answer, @steps[request].answer) {
      return Difference { request, read: step.read }
    }

    watch(request, step)
    if is_cut_off { break }
  }

  none
}

fn ignore_step<Out: Owned>(_request: Size, _step: Step<Out>) {}

// Whether the limits let the adaptor be run on these sources.
spec fn Experiment.may_serve(self, sources: [Source<A.In>]) -> Bool {
  sources.size == @sources.size and every index, source in sources {
    @limits.reuse_items or source.keeps_places(@sources[index])
  }
}

// Whether a source agrees with all that the adaptor learned about the one at this index, up to the
// end of a request.
spec fn Experiment.is_lookalike(self, source: Source<A.In>, index: Int, request: Int) -> Bool {
  real = @sources.get(index) else return false
  every at, step in @steps {
    if at <= request {
      source.starts_like(real, step.read.get(index) else 0)
        and (source.hints_like(real) or not step.hints_seen.any(seen => seen == index))
    }
  }
}

// Whether a need is 0, or a run that was only varied from its last position on has changed one of
// the answers up to a request.
spec fn Experiment.is_shown(self, source: Int, request: Int, need: Int) -> Bool {
  need == 0
    or any Experiment<A>.first_difference(_, start, tried, _) returned some(difference) {
      difference.request <= request
        and @is_before(start, source, need - 1)
        and @only_varies(tried, source, need - 1, difference.request)
    }
}

// Whether a run has yet to learn anything about a source from a position on.
spec fn Experiment.is_before(self, run: Run<A>, source: Int, position: Int) -> Bool {
  run.requests_made <= @steps.size and every index in 0..run.requests_made {
    @steps[index].hints_seen.is_empty() and (@steps[index].read.get(source) else 0) <= position
  }
}

// Whether all that the adaptor could notice about these sources, up to the end of a request, is a
// change to one of them from a position on.
spec fn Experiment.only_varies(
  self,
  tried: [Source<A.In>],
  source: Int,
  position: Int,
  request: Int,
) -> Bool {
  tried.size == @sources.size and every index, each in tried {
    if index == source {
      Size.of(position) is some(count) and each.starts_like(@sources[index], count)
    } else {
      @is_lookalike(each, index, request)
    }
  }
}

// Whether these are lookalikes of the real sources up to the end of a request, apart from one.
spec fn Experiment.only_swaps(
  self,
  tried: [Source<A.In>],
  source: Int,
  varied: Source<A.In>,
  request: Int,
) -> Bool {
  tried.size == @sources.size and every index, each in tried {
    if index == source { identical(each, varied) } else { @is_lookalike(each, index, request) }
  }
}

// Whether only some sources were changed, and those kept their hints and what a request had read.
spec fn Experiment.only_stretches(
  self,
  stretched: [Source<A.In>],
  sources: [Source<A.In>],
  unsettled: [Size],
  request: Int,
) -> Bool {
  stretched.size == sources.size and every index, source in stretched {
    identical(source, sources[index])
      or (unsettled.any(each => each == index)
        and source.hints_like(sources[index])
        and source.starts_like(sources[index], @steps.get(request)?.read.get(index) else 0))
  }
}

// Whether a varied run only differs in input that neither it nor the recorded run had read by the
// time that their answers differed.
spec fn Experiment.is_unread_change(
  self,
  start: Run<A>,
  sources: [Source<A.In>],
  source: Int,
  difference: Difference,
) -> Bool {
  recorded = @steps.get(difference.request)?.read.get(source) else return false
  read = difference.read.get(source) else return false
  any position: Size {
    recorded <= position
      and read <= position
      and @is_before(start, source, position)
      and @only_varies(sources, source, position, difference.request)
  }
}

// The steps, apart from a last one that was cut off.
fn Experiment.answered(self) -> [Step<A.Out>] {
  @steps[..@steps.find_where(step => step.answer is :cut_off) else @steps.size]
}

fn with_source<Item: Owned + Copy>(
  sources: [Source<Item>],
  index: Size,
  source: Source<Item>,
) -> List<Source<Item>> {
  var changed = copy sources
  changed[index] = source
  changed
}

// Whether one step has learned something that another hasn't, about any source but one.
fn knows_more<Out: Owned>(step: Step<Out>, than: Step<Out>, apart_from: Size) -> Bool {
  for source, read in step.read {
    has_new_hint = step.hints_seen.has(source) and not than.hints_seen.has(source)
    if source != apart_from and (read > than.read[source] or has_new_hint) { return true }
  }

  false
}

// An output that holds a NaN isn't equal to itself, so two of those can't be told apart.
fn differs<Out: Owned + Equal>(a: Answer<Out>, b: Answer<Out>) -> Bool {
  a != b and (a == a or b == b)
}
