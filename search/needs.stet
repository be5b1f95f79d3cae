// The search for needs.

part of experiment

// For each request that was answered, how many positions of a source the answers up to it needed.
// A position is only counted once varying the source from there on has changed one of those
// answers, so a need can be missed, but is never made up.
pub fn Experiment.needs(self, source: Size) -> List<Size> {
  // Every request before a cut-off has a need, and what was once needed stays needed.
  claim result.size == @answered().size
  claim every request in 1..result.size { result[request - 1] <= result[request] }

  // A need is never made up.
  claim every request, need in result { @is_shown(source, request, need) }

  // No run gets an item out of its place, unless the limits allow that.
  claim before Run<A>.new(_, sources, _) { @may_serve(sources) }
  claim before Run<A>.fork(_, sources) { @may_serve(sources) }

  // Going backward, a position only matters if it's needed sooner than the ones after it. So for a
  // lazy adaptor, even a variation that changes no answer is only run for a few requests.
  var needs = @immediate_needs(source), soonest = @answered().size
  var checkpoints = Checkpoints(Run(@adaptor, @sources, @limits))
  for reader, step in reverse @answered() {
    invariant every request, need in needs { @is_shown(source, request, need) }

    if needs[reader] > 0 { soonest = reader }
    read = step.read[source]
    for position in reverse @read_before(reader, source)..read {
      invariant every request, need in needs { @is_shown(source, request, need) }

      if soonest == reader { break }
      checkpoints.go_to(@fork_point(reader))
      start = checkpoints.current()

      // The last position's short inputs have been tried already.
      is_immediate =
        position + 1 < read and @differs_on_short_input(start, source, position, reader)
      first = if is_immediate {
        reader
      } else {
        @first_to_need(start, source, position, reader, soonest)
      }

      if first < soonest { needs[first] = position + 1 }
      soonest = first
    }
  }

  for request in 1..needs.size { needs[request] = max(needs[request], needs[request - 1]) }
  needs
}

// For each request that was answered, how far it had read a source, if a short input shows that its
// own last pull there was needed, and otherwise 0. That settles most requests in one pass forward.
fn Experiment.immediate_needs(self, source: Size) -> List<Size> {
  claim result.size == @answered().size
  claim every request, need in result { @is_shown(source, request, need) }

  answered = @answered()
  var needs = List<Size>.filled(answered.size, 0), start = Run(@adaptor, @sources, @limits)
  for reader, step in answered {
    invariant start.requests_made <= @fork_point(reader)

    read = step.read[source]
    if read == @read_before(reader, source) { continue }
    start.advance_to(@fork_point(reader))
    if @differs_on_short_input(start, source, read - 1, reader) { needs[reader] = read }
  }

  needs
}

fn Experiment.read_before(self, request: Size, source: Size) -> Size {
  if request == 0 { 0 } else { @steps[request - 1].read[source] }
}

// Whether a need is 0, or a run that was only varied from its last position on has changed one of
// the answers up to a request.
spec fn Experiment.is_shown(self, source: Int, request: Int, need: Int) -> Bool {
  need == 0
    or any Experiment<A>.first_difference(_, start, tried, _) returned some(difference) {
      difference.request <= request
        and @is_before(start, source, need - 1)
        and @only_varies(tried, source, need - 1, difference.request)
    }
}
