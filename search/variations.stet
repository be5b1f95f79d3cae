// Looks for a need by varying one source, among the real others and then among their lookalikes.

part of experiment

// The first of the requests in from..to that is shown to need a position, which `from` read.
fn Experiment.first_to_need(
  self,
  start: Run<A>,
  source: Size,
  position: Size,
  from: Size,
  to: Size,
) -> Size? {
  proved require @is_before(start, source, position)

  claim before Run<A>.fork(_, tried) { @may_serve(tried) }
  claim if result is some(request) {
    any Experiment<A>.first_difference(_, forked, tried, _) returned some(difference) {
      difference.request <= request
        and @is_before(forked, source, position)
        and @only_varies(tried, source, position, difference.request)
    }
  }

  var first = to
  for varied in @sources[source].variations(position, @limits.varied_tail()) {
    first = @first_changed_by(start, source, varied, from, first)
    if first <= from { break }
  }

  // A hint can change an earlier answer, but a position isn't needed before it's read.
  if first < to { max(first, from) } else { none }
}

// The first request before `to` whose answer a varied source changes, or `to` if there's none.
// `from` is the request that reads the varied part, so nothing sooner is worth looking for.
fn Experiment.first_changed_by(
  self,
  start: Run<A>,
  source: Size,
  varied: Source<A.In>,
  from: Size,
  to: Size,
) -> Size {
  proved require source < @sources.size
  proved require @limits.reuse_items or varied.keeps_places(@sources[source])

  claim result <= to
  claim result == to
    or any Experiment<A>.first_difference(_, forked, tried, _) returned some(difference) {
      difference.request <= result
        and identical(forked, start)
        and @only_swaps(tried, source, varied, result)
    }

  // A run has strayed once it knows more of another source than the recorded one did. Its answer
  // may then only be the same because of what that source happened to hold.
  var strays = List<Size>()
  has_others = @sources.size > 1
  found = @first_difference(start, with_source(@sources, source, varied), to, (request, step) => {
    if not has_others { return }
    if step.answer is :cut_off {
      // A lookalike is never endless, so among those it might have answered all the rest.
      for later in max(request, from)..to { strays.push(later) }
    } else if request >= from and knows_more(step, @steps[request], source) {
      strays.push(request)
    }
  })

  var first = found?.request else to
  if strays.is_empty() { return first }
  for tail in @limits.lookalike_tails() {
    first = @first_among_lookalikes(start, source, varied, strays, tail, first)
  }

  for request in strays {
    if request >= first { break }
    if @differs_at_other_sizes(start, source, varied, request) { return request }
  }

  first
}

// The first of these requests before `to` by which a varied source has changed an answer among
// lookalikes of the others, or `to` if there's none.
fn Experiment.first_among_lookalikes(
  self,
  start: Run<A>,
  source: Size,
  varied: Source<A.In>,
  requests: [Size],
  tail: Tail,
  to: Size,
) -> Size {
  proved require tail.reuse_items == @limits.reuse_items

  claim result <= to
  claim result == to
    or any Experiment<A>.first_difference(_, forked, tried, _) returned some(difference) {
      difference.request <= result
        and identical(forked, start)
        and @only_swaps(tried, source, varied, result)
    }

  var next_to_try = 0
  for request in requests {
    if request < next_to_try or request >= to { continue }
    tried = with_source(@lookalikes(request, tail), source, varied)
    difference = @first_difference(start, tried, to) else break
    if difference.request <= request { return request }

    // The adaptor may have told these lookalikes from the real sources by then, so this
    // difference proves nothing. But it says which request is worth trying next.
    next_to_try = difference.request
  }

  to
}

// Sources that the adaptor couldn't have told from the real ones, up to the end of a request.
// If it could tell them apart, a changed answer might be their doing and prove nothing.
fn Experiment.lookalikes(self, request: Size, tail: Tail) -> List<Source<A.In>> {
  proved require tail.reuse_items == @limits.reuse_items

  claim result.size == @sources.size and @may_serve(result)
  claim every index, source in result { @is_lookalike(source, index, request) }

  step = @steps[request]
  List.filled_by(@sources.size, index => {
    is_hint_seen = step.hints_seen.has(index)
    @sources[index].lookalike(step.read[index], is_hint_seen, tail)
  })
}

// Whether one step has learned something that another hasn't, about any source but one.
fn knows_more<Out: Owned>(step: Step<Out>, than: Step<Out>, apart_from: Size) -> Bool {
  for source, read in step.read {
    has_new_hint = step.hints_seen.has(source) and not than.hints_seen.has(source)
    if source != apart_from and (read > than.read[source] or has_new_hint) { return true }
  }

  false
}
