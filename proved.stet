// A generic function is only proved for the types that it's given. So this gives `check` and
// `sweep` an adaptor that can act as any other does, and its claims don't rest on how the demo's
// adaptors behave.

import ./laziness { Adaptor, CutOff, Input, Limits, Report, SizeHint, Source, Sweep, check, sweep }

// Something that an adaptor has been told, or has said.
pub type Event = pulled(Int?) | refused | hinted(SizeHint) | answered

pub type Move = pull(Size) | pull_and_catch(Size) | ask_for_hint(Size) | answer(Int?)

// Its moves and its hints may be any functions of all that has happened so far.
pub data AnyAdaptor {
  choose: fn([Event]) -> Move,
  promise: fn([Event], [SizeHint]) -> SizeHint,
  events: List<Event>,
}

pub AnyAdaptor is Adaptor {
  fn next(edit self, edit input: Input<Int>) -> Int? fails CutOff {
    loop {
      match @choose(@events) {
        :pull(source) => @events.push(:pulled(input.pull(source)))
        :pull_and_catch(source) =>
          @events.push(Event.pulled(input.pull(source)) catch _ { Event.refused })
        :ask_for_hint(source) => @events.push(:hinted(input.size_hint(source)))
        :answer(output) => {
          @events.push(:answered)
          return output
        }
      }
    }
  }

  fn size_hint(self, sources: [SizeHint]) -> SizeHint { @promise(@events, sources) }
}

pub fn check_any(
  adaptor: AnyAdaptor,
  sources: [Source<Int>],
  lookahead: Size,
  limits: Limits,
) -> Report<Int> {
  check(adaptor, sources, lookahead, limits)
}

pub fn sweep_any(
  adaptor: AnyAdaptor,
  sources: [Source<Int>],
  lookahead: Size,
  limits: Limits,
) -> Sweep<Int, Int> {
  sweep(adaptor, sources, lookahead, limits)
}
