// Judges a recorded run.

import ./chart
import ./hints { Followed, SizeHint }
import ./ledger { Pull }
import ./run { Answer }

pub type Fault =
  // The request went over the pull limit.
  | cut_off(pull_limit: Size)
  // It read on in a source, to a point that's further past the need than the lookahead allows.
  | overread(source: Size, ahead: Size)
  // Its answer changed when input that hadn't been pulled was varied.
  | depends_on_unread(source: Size)
  // It pulled on a source that had already said that it had ended.
  | pull_after_end(source: Size, count: Size)
  // It gave an item, though an earlier request had said that there were no more.
  | item_after_end
  // The hint that came before it doesn't fit the number of items that followed.
  | false_hint(hint: SizeHint, followed: Followed)

// A fault, and the position of the request that it belongs to.
pub data Finding { request: Size, fault: Fault }

Finding is Shown {
  fn text(self) -> Text {
    what = match @fault {
      :cut_off(pull_limit) => "was cut off at the limit of {pull_limit.with_noun("pull", "pulls")}"
      :overread(source, ahead) => "read {ahead} more of source {source} than was shown to be needed"
      :depends_on_unread(source) => "gave an answer that depends on unread input in source {source}"
      :pull_after_end(source, count) =>
        "made {count.with_noun("pull", "pulls")} on source {source} after its end"
      :item_after_end => "gave an item after the adaptor had said that it was done"
      :false_hint(hint, followed) => "came after a size hint of {hint}, but {followed} followed"
    }

    "Request {@request} {what}."
  }
}

// How many positions of a source had been read after a request, and how many of those the answers
// so far were shown to need. The end is a position too. A request that was cut off has no answer,
// so its need isn't known.
pub data Demand { read: Size, needed: Size?, depends_on_unread: Bool }

// One request for an output, with the pulls that are charged to it.
pub data Request<Out: Owned> {
  // What the adaptor promised just before the request, and how many items came from there on.
  hint: SizeHint,
  followed: Followed,
  answer: Answer<Out>,
  pulls: List<Pull>,
  // One for each source.
  demands: List<Demand>,
}

pub data Report<Out: Owned> {
  lookahead: Size,
  requests: List<Request<Out>>,
  findings: List<Finding>,
}

pub fn Report.passed(self) -> Bool { @findings.is_empty() }

// Whether the adaptor said that it was done. If it didn't, its behavior at the end wasn't checked.
pub fn Report.reached_end(self) -> Bool { @requests.any(request => request.answer is :done) }

pub fn Report.outputs<Out: Owned + Copy>(self) -> List<Out> {
  @requests.filter_map(request => if request.answer is :item(item) { some(item) } else { none })
}

// A chart of the demand for each output, followed by the findings and a verdict.
pub fn Report.chart<Out: Owned + Shown>(self) -> Text { chart.draw(self) }

internal fn Report.new(
  take requests: List<Request<Out>>,
  lookahead: Size,
  pull_limit: Size,
) -> Report<Out> {
  // A request has a finding exactly when it has that fault.
  claim identical(result.requests, old requests)
  claim every index, request in old requests {
    result.findings.has(Finding { request: index, fault: :cut_off(pull_limit) })
      == (request.answer is :cut_off)
  }

  claim every index, request in old requests {
    result.findings.has(Finding {
      request: index,
      fault: :false_hint(request.hint, request.followed),
    }) == request.hint.is_false(request.followed)
  }

  claim every index, request in old requests {
    result.findings.has(Finding { request: index, fault: :item_after_end })
      == (request.answer is :item(_)
        and any earlier in 0..index { (old requests)[earlier].answer is :done })
  }

  // No report passes with a pull after the end.
  claim if result.passed() {
    every request in old requests {
      every pull in request.pulls {
        pull.source >= request.demands.size or pull.outcome is not :after_end
      }
    }
  }

  var findings = List<Finding>()
  end = requests.find_where(request => request.answer is :done) else requests.size
  for index, request in requests {
    invariant every finding in findings { finding.request < index }

    faults = request.faults(index > end, lookahead, pull_limit)
    findings.append(faults.map(fault => Finding { request: index, fault }))
  }

  Report { lookahead, requests, findings }
}

fn Request.faults(self, is_after_end: Bool, lookahead: Size, pull_limit: Size) -> List<Fault> {
  claim result.has(:cut_off(pull_limit)) == (@answer is :cut_off)
  claim result.has(:false_hint(@hint, @followed)) == @hint.is_false(@followed)
  claim result.has(:item_after_end) == (is_after_end and @answer is :item(_))
  claim if result.is_empty() {
    every pull in @pulls {
      pull.source >= @demands.size or pull.outcome is not :after_end
    }
  }

  var faults = List<Fault>()
  if @hint.is_false(@followed) { faults.push(:false_hint(@hint, @followed)) }
  if @answer is :cut_off { faults.push(:cut_off(pull_limit)) }
  if @answer is :item(_) and is_after_end { faults.push(:item_after_end) }
  for source, demand in @demands {
    // An overread belongs to the request that made it, and not to the later ones that use it up.
    has_read = @pulls.any(pull => pull.source == source and pull.outcome is :item(_) | :end)
    if has_read and demand.needed is some(needed) and demand.read - needed > lookahead {
      faults.push(:overread(source, demand.read - needed))
    }

    if demand.depends_on_unread { faults.push(:depends_on_unread(source)) }
    count = @pulls.count(pull => pull == Pull { source, outcome: :after_end })
    if count > 0 { faults.push(:pull_after_end(source, count)) }
  }

  faults
}
