// A generic function is only proved for the types that it's given. So this gives `check` and
// `sweep` an adaptor that can act as any other does, and its claims don't rest on how the demo's
// adaptors behave.

import ./laziness { Adaptor, CutOff, Input, Limits, Report, SizeHint, Source, Sweep, check, sweep }

// Something that an adaptor has been told, or has said.
pub type Event = pulled(Int?) | refused | hinted(SizeHint) | answered

pub type Move = pull(Size) | pull_and_catch(Size) | ask_for_hint(Size) | answer(Int?)

// Its moves and its hints may be any functions of all that has happened so far.
pub data AnyAdaptor {
  choose: fn([Event]) -> Move,
  promise: fn([Event], [SizeHint]) -> SizeHint,
  events: List<Event>,
}

pub AnyAdaptor is Adaptor {
  fn next(edit self, edit input: Input<Int>) -> Int? fails CutOff {
    loop {
      match @choose(@events) {
        :pull(source) => @events.push(:pulled(input.pull(source)))
        :pull_and_catch(source) =>
          @events.push(Event.pulled(input.pull(source)) catch _ { Event.refused })
        :ask_for_hint(source) => @events.push(:hinted(input.size_hint(source)))
        :answer(output) => {
          @events.push(:answered)
          return output
        }
      }
    }
  }

  fn size_hint(self, sources: [SizeHint]) -> SizeHint { @promise(@events, sources) }
}

pub fn check_any(
  adaptor: AnyAdaptor,
  sources: [Source<Int>],
  lookahead: Size,
  limits: Limits,
) -> Report<Int> {
  check(adaptor, sources, lookahead, limits)
}

pub fn sweep_any(
  adaptor: AnyAdaptor,
  sources: [Source<Int>],
  lookahead: Size,
  limits: Limits,
) -> Sweep<Int, Int> {
  sweep(adaptor, sources, lookahead, limits)
}

// What comes of marking any of the sources as free to read.
pub proof fn marks_only_excuse_their_own_sources(
  adaptor: AnyAdaptor,
  sources: [Source<Int>],
  marked: [Source<Int>],
  lookahead: Size,
  limits: Limits,
) {
  require marked.size == sources.size
  require every at, source in sources {
    identical(marked[at], source) or identical(marked[at], source.free_to_read())
  }

  // No answer, pull or need changes, and no finding is added.
  claim if check(adaptor, sources, lookahead, limits) returns before
      and check(adaptor, marked, lookahead, limits) returns after {
    identical(after.requests, before.requests)
      and every finding in after.findings { before.findings.has(finding) }
  }

  // The findings that go are just the marked sources' own overreads.
  claim if check(adaptor, sources, lookahead, limits) returns before
      and check(adaptor, marked, lookahead, limits) returns after {
    every finding in before.findings {
      after.findings.has(finding)
        == (finding.fault is not :overread(at, _) or not after.free_sources.has(at))
    }
  }

  prove identical(marked.map(source => source.unmarked()), sources.map(source => source.unmarked()))
  prove every at, source in sources { marked[at].length() == source.length() }
}
