// Looks for a need on inputs that stop soon after the pull.

part of experiment

// Whether an answer up to a request changes on a short input. In one of those, a source stops at a
// position and the open ones stop where they had been read to. Then up to two alternatives are
// added, of which at most one goes to another source.
fn Experiment.differs_on_short_input(
  self,
  start: Run<A>,
  source: Size,
  position: Size,
  request: Size,
) -> Bool {
  claim before Run<A>.fork(_, tried) { @may_serve(tried) }
  claim if result {
    any Experiment<A>.first_difference(_, forked, tried, _) returned some(difference) {
      difference.request <= request
        and identical(forked, start)
        and @only_varies(tried, source, position, request)
    }
  }

  (read, own) = (@steps[request].read, @sources[source])
  var short = @ended_where_read(request)
  for items in [List<A.In>()].list() + own.alternatives.map(item => [item].list()) {
    short[source] = own.ending_with(position, items)
    var measured = List<Size>()
    found = @first_difference(start, short, request + 1, (at, step) => {
      if at == request or step.answer is :cut_off { measured = sources_measured(step, short) }
    })

    if found is not none { return true }

    // One more item only matters in a source whose size the run could tell.
    for index in measured {
      can_grow = if index == source { not items.is_empty() } else { @is_open(index, request) }
      if not can_grow { continue }
      for item in @sources[index].alternatives.value {
        longer = if index == source {
          own.ending_with(position, items + [item])
        } else {
          @sources[index].ending_with(read[index], [item])
        }

        tried = with_source(short, index, longer)
        if @first_difference(start, tried, request + 1) is not none { return true }
      }
    }
  }

  false
}

// Whether the adaptor had neither seen a source's end nor asked for its hint, after a request.
fn Experiment.is_open(self, source: Size, request: Size) -> Bool {
  step = @steps[request]
  @sources[source].reaches(step.read[source]) and not step.hints_seen.has(source)
}

// The sources, with each one that's open after a request ended where it had been read to.
fn Experiment.ended_where_read(self, request: Size) -> List<Source<A.In>> {
  claim result.size == @sources.size
  claim every index, source in result { @is_lookalike(source, index, request) }

  read = @steps[request].read
  List.filled_by(@sources.size, index => {
    source = @sources[index]
    if @is_open(index, request) { source.ending_with(read[index], []) } else { source }
  })
}

// The sources whose ends or hints a run had seen by this step.
fn sources_measured<Out: Owned, Item: Owned + Copy>(
  step: Step<Out>,
  tried: [Source<Item>],
) -> List<Size> {
  var measured = List<Size>()
  for index, read in step.read {
    if not tried[index].reaches(read) or step.hints_seen.has(index) { measured.push(index) }
  }

  measured
}
