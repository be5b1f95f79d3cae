// Asks an adaptor for one output at a time, and records what each request pulled.

import ./hints { Followed, SizeHint }
import ./input { CutOff, Input }
import ./ledger { Pull }
import ./source { Source }

// The steps of a sequence adaptor. Its value is its state, and is copied to start each run. The
// steps can't use ports, so the same input always gets the same answers.
pub trait Adaptor: Owned + Copy {
  type In: Owned + Copy
  type Out: Owned + Copy + Equal

  // Returns the next output, or none if there are no more.
  next(edit self, edit input: Input<Self.In>) -> Self.Out? fails CutOff uses nothing

  // Says how many more outputs there will be. It's asked before every request.
  size_hint(self, _input: Input<Self.In>) -> SizeHint uses nothing { SizeHint {} }
}

pub data Limits {
  // How many times to ask an adaptor that hasn't ended. If it's none, that's 100 more than the
  // number of items in the finite sources.
  requests: Size? = none,
  // How many more times to ask once the adaptor has said that it's done.
  requests_after_end: Size = 2,
  // How many times one request may pull on endless sources, or on those that have ended.
  pulls_per_request: Size = 1000,
  // How many items to add when a source is made longer, to see whether that changes an answer.
  varied_items: Size = 100,
}

pub type Answer<Out: Owned> = item(Out) | done | cut_off

// One request, as it happened, and how many positions of each source had been read after it.
pub data Step<Out: Owned> {
  hint: SizeHint,
  answer: Answer<Out>,
  pulls: List<Pull>,
  read: List<Size>,
}

// An adaptor that is partway through its input.
pub type Run<A: Adaptor> { adaptor: A, input: Input<A.In> }

pub fn Run.new(adaptor: A, sources: [Source<A.In>], limits: Limits) -> Run<A> {
  Run { adaptor, input: Input(sources, limits.pulls_per_request) }
}

pub fn Run.request(edit self) -> Step<A.Out> {
  hint = @adaptor.size_hint(@input)
  output = @adaptor.next(edit @input) catch _ { none }

  // The adaptor may have caught the failure, so it's the ledger that says whether it was cut off.
  answer: Answer<A.Out> = if @input.is_cut_off() {
    :cut_off
  } else if output is some(item) {
    :item(item)
  } else {
    :done
  }

  Step { hint, answer, pulls: @input.close_request(), read: @input.positions_read() }
}

// Makes requests until the adaptor has ended and been asked again, has been cut off, or has been
// asked as often as the limits allow.
pub fn record<A: Adaptor>(
  adaptor: A,
  sources: [Source<A.In>],
  limits: Limits,
) -> List<Step<A.Out>> {
  var run = Run(adaptor, sources, limits), steps = List<Step<A.Out>>(), has_ended = false
  var left = limits.requests else (100 + sources.sum(source => source.size() else 0))
  while left > 0 {
    step = run.request()
    left -= 1
    if step.answer is :cut_off {
      left = 0
    } else if step.answer is :done and not has_ended {
      has_ended = true
      left = limits.requests_after_end
    }

    steps.push(step)
  }

  steps
}

// Counts the items that these steps gave before the first that gave none.
pub fn items_followed<Out: Owned>(steps: [Step<Out>]) -> Followed {
  claim match result {
    :exactly(count) => count < steps.size and steps[count].answer is :done
    :at_least(count) =>
      count == steps.size or (count < steps.size and steps[count].answer is :cut_off)
  }

  claim if result is :exactly(count) | :at_least(count) {
    every index in 0..count { steps[index].answer is :item(_) }
  }

  count = steps.find_where(step => step.answer is not :item(_)) else return :at_least(steps.size)
  if steps[count].answer is :done { :exactly(count) } else { :at_least(count) }
}
