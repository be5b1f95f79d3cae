// The search for needs. A position is tried in four layers, in this order, until one shows that the
// request which read it needed it.
//
// 1. Short inputs (short_inputs.stet) end every source that they can, and add up to two
//    alternatives. They settle most pulls cheaply. No other layer tries every pair of alternatives,
//    or always takes away the unread items of the other sources, which can hide a need.
// 2. Variations (variations.stet) change the one source, and leave the others as they are. They
//    find a need that takes a long tail, a reused item or the real items that follow. From here on,
//    later answers count too, which shows when a buffered item is needed.
// 3. Lookalikes (variations.stet) have the other sources go on with other items. They find a need
//    that takes more of those than a short input adds, as in a zip of three equal lengths, or other
//    items in one whose hint has settled its size.
// 4. Other sizes (other_sizes.stet) add or drop an item of another source whose loose hint had been
//    asked for. Every other layer leaves such a source its size.
//
// Layers 3 and 4 follow each variation in turn, if its run strayed into input that they'd change.

part of experiment

// For each request that was answered, how many positions of a source the answers up to it needed.
// A position is only counted once varying the source from there on has changed one of those
// answers, so a need can be missed, but is never made up.
pub fn Experiment.needs(self, source: Size) -> List<Size> {
  // Every request before a cut-off has a need, and what was once needed stays needed.
  claim result.size == @answered().size
  claim every request in 1..result.size { result[request - 1] <= result[request] }

  // A need is never made up.
  claim every request, need in result { @is_shown(source, request, need) }

  // No run gets an item out of its place, unless the limits allow that.
  claim before Run<A>.new(_, sources, _) { @may_serve(sources) }
  claim before Run<A>.fork(_, sources) { @may_serve(sources) }

  var needs = @immediate_needs(source)
  @add_remaining_needs(source, edit needs)
  for request in 1..needs.size { needs[request] = max(needs[request], needs[request - 1]) }
  needs
}

// The first pass, which tries the short inputs for each request's last pull. That settles most
// requests, and going forward takes no checkpoints. It leaves the others with a need of 0.
fn Experiment.immediate_needs(self, source: Size) -> List<Size> {
  claim result.size == @answered().size
  claim every request, need in result { @is_shown(source, request, need) }

  answered = @answered()
  var needs = List<Size>.filled(answered.size, 0), start = Run(@adaptor, @sources, @limits)
  for reader, step in answered {
    invariant start.requests_made <= @fork_point(reader)

    if step.read[source] == @read_before(reader, source) { continue }
    start.advance_to(@fork_point(reader))
    needs[reader] = @immediate_need(start, source, reader, step.read[source])
  }

  needs
}

// The second pass, which works down through the pulls of each request that has no need yet. Once a
// pull has failed every layer, the one before it takes its place as the request's last.
//
// It goes backward, since a pull only matters if it's needed sooner than those after it. So for a
// lazy adaptor, even a variation that changes no answer is only run for a few requests.
fn Experiment.add_remaining_needs(self, source: Size, edit needs: List<Size>) {
  claim @only_adds_shown(source, old needs, needs)

  var checkpoints = Checkpoints(@adaptor, @sources, @limits), deadline = needs.size
  for reader in reverse 0..needs.size {
    invariant @only_adds_shown(source, old needs, needs)

    for position in reverse @read_before(reader, source)..@steps[reader].read[source] {
      invariant @only_adds_shown(source, old needs, needs)

      if needs[reader] > 0 { break }
      checkpoints.go_to(@fork_point(reader))
      start = checkpoints.current()
      if @first_to_need(start, source, position, reader, deadline) is some(request) {
        needs[request] = position + 1
        deadline = request
      }

      if needs[reader] == 0 {
        needs[reader] = @immediate_need(start, source, reader, position)
      }
    }

    if needs[reader] > 0 { deadline = reader }
  }
}

// `read`, if a short input shows that a request needed its own pull that took a source that far,
// and otherwise 0.
fn Experiment.immediate_need(self, start: Run<A>, source: Size, reader: Size, read: Size) -> Size {
  is_own = read > @read_before(reader, source)
  if is_own and @differs_on_short_input(start, source, read - 1, reader) { read } else { 0 }
}

fn Experiment.read_before(self, request: Size, source: Size) -> Size {
  if request == 0 { 0 } else { @steps[request - 1].read[source] }
}

// Whether a need is 0, or a run that was only varied from its last position on has changed one of
// the answers up to a request.
spec fn Experiment.is_shown(self, source: Int, request: Int, need: Int) -> Bool {
  need == 0
    or any Experiment<A>.first_difference(_, start, tried, _) returned some(difference) {
      difference.request <= request
        and @is_before(start, source, need - 1)
        and @only_varies(tried, source, need - 1, difference.request)
    }
}

// Whether each need is as it was, or has been shown.
spec fn Experiment.only_adds_shown(self, source: Int, known: [Size], needs: [Size]) -> Bool {
  needs.size == known.size
    and every request, need in needs { need == known[request] or @is_shown(source, request, need) }
}
