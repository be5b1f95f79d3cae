// The search for answers that depend on unread input.

part of experiment

// The requests whose answers change with a part of a source that hasn't been read. All that an
// adaptor can learn about that part is its size, from a hint. So each other size is tried, up to
// the most that the limits allow.
pub fn Experiment.dependent_requests(self, source: Size) -> Set<Size> {
  // A dependence is only reported if a second run shows it, without reading what was changed.
  claim every request in result {
    request < @answered().size
      and any Experiment<A>.first_difference(_, start, tried, _) returned some(difference) {
        difference.request == request and @is_unread_change(start, tried, source, difference)
      }
  }

  // No run gets an item out of its place, unless the limits allow that.
  claim before Run<A>.new(_, sources, _) { @may_serve(sources) }
  claim before Run<A>.fork(_, sources) { @may_serve(sources) }

  answered = @answered()
  var dependent = Set<Size>(), start = Run(@adaptor, @sources, @limits)
  real_size = @sources[source].size() else return dependent
  if @sources[source].hint_kind is :absent { return dependent }
  if not answered.any(step => step.hints_seen.has(source)) { return dependent }

  // The first `count` requests read only what the real source shares with the resized one.
  var count = 0
  for size in 0..=real_size + @limits.longest_tail() {
    invariant start.requests_made <= count <= answered.size
    invariant start.requests_made <= @before_hints
    invariant every index in 0..count {
      (@steps[index].read.get(source) else 0) <= min(size, real_size)
    }

    shared = min(size, real_size)
    while count < answered.size and answered[count].read[source] <= shared {
      invariant start.requests_made <= count
      invariant every index in 0..count { (@steps[index].read.get(source) else 0) <= shared }

      count += 1
    }

    if count == 0 or not answered[count - 1].hints_seen.has(source) { continue }

    start.advance_to(@fork_point(count - 1))
    tried = with_source(@sources, source, @sources[source].resized(size))
    difference = @first_difference(start, tried, count) else continue

    // If the second run went on to read the varied part, it had a fair reason to differ. So it's
    // fine to skip the last pull on a source whose hint says that it's empty.
    if difference.read[source] <= shared {
      prove @is_before(start, source, shared)
      prove @only_varies(tried, source, shared, difference.request)
      prove @steps[difference.request].read[source] <= shared
      prove @is_unread_change(start, tried, source, difference)
      dependent.add(difference.request)
    }
  }

  dependent
}

// Whether a varied run only differs in input that neither it nor the recorded run had read by the
// time that their answers differed.
spec fn Experiment.is_unread_change(
  self,
  start: Run<A>,
  sources: [Source<A.In>],
  source: Int,
  difference: Difference,
) -> Bool {
  recorded = @steps.get(difference.request)?.read.get(source) else return false
  read = difference.read.get(source) else return false
  any position: Size {
    recorded <= position
      and read <= position
      and @is_before(start, source, position)
      and @only_varies(sources, source, position, difference.request)
  }
}
