// Looks for a need with the other sources at each size that their loose hints allow.

part of experiment

// Whether a varied source changes an answer by a request, if the others whose loose hints had been
// asked for have any sizes that those allow.
fn Experiment.differs_at_other_sizes(
  self,
  start: Run<A>,
  source: Size,
  varied: Source<A.In>,
  request: Size,
) -> Bool {
  proved require source < @sources.size
  proved require @limits.reuse_items or varied.keeps_places(@sources[source])

  claim before Run<A>.fork(_, tried) { @may_serve(tried) }
  claim if result {
    any Experiment<A>.first_difference(_, forked, tried, _) returned some(difference) {
      difference.request <= request
        and identical(forked, start)
        and @only_swaps(tried, source, varied, request)
    }
  }

  step = @steps[request]
  unsettled = step.hints_seen.filter(index => {
    index != source
      and @sources[index].hint_kind is :loose
      and @sources[index].reaches(step.read[index])
  })

  choices = unsettled.map(index => @sources[index].alternatives.size).max() else return false

  // A loose hint doesn't settle a size, whether the items are the real ones or a lookalike's.
  for others in [@sources].list()
      + @limits.lookalike_tails().map(tail => @lookalikes(request, tail)) {
    tried = with_source(others, source, varied)
    for choice in 0..choices {
      if @differs_when_stretched(start, tried, unsettled, choice, request) { return true }
    }
  }

  false
}

// Tries some sources at every combination of sizes that a run could tell apart. They start at their
// longest, and each item that a run gets where one might have ended leads to a run in which it did.
fn Experiment.differs_when_stretched(
  self,
  start: Run<A>,
  sources: [Source<A.In>],
  unsettled: [Size],
  choice: Size,
  request: Size,
) -> Bool {
  proved require @may_serve(sources)

  claim before Run<A>.fork(_, tried) { @may_serve(tried) }
  claim if result {
    any Experiment<A>.first_difference(_, forked, tried, _) returned some(difference) {
      difference.request <= request
        and identical(forked, start)
        and @only_stretches(tried, sources, unsettled, request)
    }
  }

  read = @steps[request].read
  var longest = copy sources
  for index in unsettled {
    invariant @only_stretches(longest, sources, unsettled, request) and @may_serve(longest)

    if sources[index].size() is some(size)
        and sources[index].stretched(read[index], size + 1, choice) is some(longer) {
      longest[index] = longer
    }
  }

  // Each run comes with how many of its first pulls have already been tried both ways.
  var waiting: List<(List<Source<A.In>>, Size)> = [(longest, 0)]
  while waiting.pop() is some((stretched, settled)) {
    var pulls = List<Pull>()
    found = @first_difference(start, stretched, request + 1, (_, step) => pulls.extend(step.pulls))
    if found is not none { return true }
    for at, pull in pulls {
      invariant every entry in waiting { @only_stretches(entry.0, sources, unsettled, request) }
      invariant every entry in waiting { @may_serve(entry.0) }

      :item(position) = pull.outcome else continue
      if at < settled or not unsettled.has(pull.source) { continue }
      shorter = sources[pull.source].stretched(read[pull.source], position, choice) else continue
      waiting.push((with_source(stretched, pull.source, shorter), at + 1))
    }
  }

  false
}

// Whether only some sources were changed, and those kept their hints and what a request had read.
spec fn Experiment.only_stretches(
  self,
  stretched: [Source<A.In>],
  sources: [Source<A.In>],
  unsettled: [Size],
  request: Int,
) -> Bool {
  stretched.size == sources.size and every index, source in stretched {
    identical(source, sources[index])
      or (unsettled.any(each => each == index)
        and source.hints_like(sources[index])
        and source.starts_like(sources[index], @steps.get(request)?.read.get(index) else 0))
  }
}
