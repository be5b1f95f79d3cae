// Judges a recorded run.

import ./hints { Followed, SizeHint }
import ./ledger { Pull }
import ./run { Answer }

pub type Fault =
  // The request went over the pull limit.
  | cut_off(pull_limit: Size)
  // It read on in a source, to a point that's further past the need than the lookahead allows.
  | overread(source: Size, ahead: Size)
  // Its answer changed when input that hadn't been pulled was varied.
  | depends_on_unread(source: Size)
  // It pulled on a source that had already said that it had ended.
  | pull_after_end(source: Size, count: Size)
  // It gave an item, though an earlier request had said that there were no more.
  | item_after_end
  // The hint that came before it doesn't fit the number of items that followed.
  | false_hint(hint: SizeHint, followed: Followed)

// A fault, and the position of the request that it belongs to.
pub data Finding { request: Size, fault: Fault }

// How many positions of a source had been read after a request, and how many of those the answers
// so far were shown to need. The end is a position too. A request that was cut off has no answer,
// so its need isn't known.
pub data Demand { read: Size, needed: Size?, depends_on_unread: Bool }

// One request for an output, with the pulls that are charged to it.
pub data Request<Out: Owned> {
  // What the adaptor promised just before the request, and how many items came from there on.
  hint: SizeHint,
  followed: Followed,
  answer: Answer<Out>,
  pulls: List<Pull>,
  // One for each source.
  demands: List<Demand>,
}

pub data Report<Out: Owned> {
  lookahead: Size,
  requests: List<Request<Out>>,
  findings: List<Finding>,
}

pub fn Report.passed(self) -> Bool { @findings.is_empty() }

// Whether the adaptor said that it was done. If it didn't, its behavior at the end wasn't checked.
pub fn Report.reached_end(self) -> Bool { @requests.any(request => request.answer is :done) }

pub fn Report.outputs<Out: Owned + Copy>(self) -> List<Out> {
  @requests.filter_map(request => if request.answer is :item(item) { some(item) } else { none })
}

internal fn Report.new(
  take requests: List<Request<Out>>,
  lookahead: Size,
  pull_limit: Size,
) -> Report<Out> {
  var findings = List<Finding>(), has_ended = false
  for index, request in requests {
    var faults = List<Fault>()
    if request.hint.is_false(request.followed) {
      faults.push(:false_hint(request.hint, request.followed))
    }

    match request.answer {
      :item(_) => if has_ended { faults.push(:item_after_end) }
      :done => has_ended = true
      :cut_off => faults.push(:cut_off(pull_limit))
    }

    for source, demand in request.demands {
      // An overread belongs to the request that made it, and not to the later ones that use it up.
      before = if index == 0 { 0 } else { requests[index - 1].demands[source].read }
      if demand.read > before
          and demand.needed is some(needed)
          and demand.read - needed > lookahead {
        faults.push(:overread(source, demand.read - needed))
      }

      if demand.depends_on_unread { faults.push(:depends_on_unread(source)) }
      count = request.pulls.count(pull => pull == Pull { source, outcome: :after_end })
      if count > 0 { faults.push(:pull_after_end(source, count)) }
    }

    for fault in faults { findings.push(Finding { request: index, fault }) }
  }

  Report { lookahead, requests, findings }
}
