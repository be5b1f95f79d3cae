// Judges a recorded run.

import ./chart
import ./hints { Followed, SizeHint }
import ./ledger { Pull }
import ./run { Answer }

pub type Fault =
  // The request went over the pull limit.
  | cut_off(pull_limit: Size)
  // It read on in a source, to a point that's further past the need than the lookahead allows.
  | overread(source: Size, ahead: Size)
  // Its answer changed when input that hadn't been pulled was varied.
  | depends_on_unread(source: Size)
  // It pulled on a source that had already said that it had ended.
  | pull_after_end(source: Size, count: Size)
  // It gave an item, though an earlier request had said that there were no more.
  | item_after_end
  // The hint that came before it doesn't fit the number of items that followed.
  | false_hint(hint: SizeHint, followed: Followed)
  // It was the last one allowed, and the adaptor hadn't ended, though it had to.
  | no_end

// A fault, and the position of the request that it belongs to.
pub data Finding { request: Size, fault: Fault }

Finding is Shown {
  fn text(self) -> Text {
    what = match @fault {
      :cut_off(pull_limit) => "was cut off at the limit of {pull_limit.with_noun("pull", "pulls")}"
      :overread(source, ahead) => "read {ahead} more of source {source} than was shown to be needed"
      :depends_on_unread(source) => "gave an answer that depends on unread input in source {source}"
      :pull_after_end(source, count) =>
        "made {count.with_noun("pull", "pulls")} on source {source} after its end"
      :item_after_end => "gave an item after the adaptor had said that it was done"
      :false_hint(hint, followed) => "came after a size hint of {hint}, but {followed} followed"
      :no_end => "was the last one allowed, and the adaptor hadn't ended"
    }

    "Request {@request} {what}."
  }
}

// How many positions of a source had been read after a request, and how many of those the answers
// so far were shown to need. The end is a position too. A request that was cut off has no answer,
// so its need isn't known.
pub data Demand { read: Size, needed: Size?, depends_on_unread: Bool }

// One request for an output, with the pulls that are charged to it.
pub data Request<Out: Owned> {
  // What the adaptor promised just before the request, and how many items came from there on.
  hint: SizeHint,
  followed: Followed,
  answer: Answer<Out>,
  pulls: List<Pull>,
  // One for each source.
  demands: List<Demand>,
}

pub data Report<Out: Owned> {
  lookahead: Size,
  // The sources that were marked as free to read, which the lookahead doesn't apply to.
  free_sources: List<Size> = [],
  requests: List<Request<Out>>,
  findings: List<Finding>,
}

pub fn Report.passed(self) -> Bool { @findings.is_empty() }

// Whether the adaptor said that it was done. If it didn't, its behavior at the end wasn't checked.
pub fn Report.reached_end(self) -> Bool { @requests.any(request => request.answer is :done) }

pub fn Report.outputs<Out: Owned + Copy>(self) -> List<Out> {
  @requests.filter_map(request => if request.answer is :item(item) { some(item) } else { none })
}

// A chart of the demand for each output, followed by the findings and a verdict.
pub fn Report.chart<Out: Owned + Shown>(self) -> Text { chart.draw(self) }

// What a run is judged by.
internal data Rules {
  lookahead: Size,
  free_sources: List<Size>,
  pull_limit: Size,
  has_to_end: Bool,
}

// Where a request stands in relation to the adaptor's own end.
internal type Stage =
  | running      // The adaptor may go on.
  | last_chance  // It has to say now that it's done.
  | ended        // It has said so already.

internal fn Report.new(take requests: List<Request<Out>>, rules: Rules) -> Report<Out> {
  claim identical(result.requests, old requests) and result.lookahead == rules.lookahead
  claim result.free_sources == rules.free_sources

  // The findings are exactly the faults that the requests have.
  claim every finding in result.findings { finding.request < (old requests).size }
  claim every index, request in old requests {
    every fault: Fault {
      result.has(index, fault)
        == has_fault(request, stage_of(old requests, index, rules), rules, fault)
    }
  }

  var findings = List<Finding>()
  end = requests.find_where(request => request.answer is :done) else requests.size
  for index, request in requests {
    invariant every finding in findings { finding.request < index }

    stage: Stage = if index > end {
      :ended
    } else if rules.has_to_end and index == requests.size - 1 {
      :last_chance
    } else {
      :running
    }

    findings.append(request.faults(stage, rules).map(fault => Finding { request: index, fault }))
  }

  Report { lookahead: rules.lookahead, free_sources: rules.free_sources, requests, findings }
}

fn Request.faults(self, stage: Stage, rules: Rules) -> List<Fault> {
  claim every fault: Fault { result.has(fault) == has_fault(self, stage, rules, fault) }

  var faults = List<Fault>()
  if @hint.is_false(@followed) { faults.push(:false_hint(@hint, @followed)) }
  if @answer is :cut_off { faults.push(:cut_off(rules.pull_limit)) }
  if @answer is :item(_) and stage is :ended { faults.push(:item_after_end) }
  for source, demand in @demands {
    // An overread belongs to the request that made it, and not to the later ones that use it up.
    has_read = @pulls.any(pull => pull.source == source and pull.outcome is :item(_) | :end)
    if has_read
        and demand.needed is some(needed)
        and demand.read - needed > rules.lookahead
        and not rules.free_sources.has(source) {
      faults.push(:overread(source, demand.read - needed))
    }

    if demand.depends_on_unread { faults.push(:depends_on_unread(source)) }
    count = @pulls.count(pull => pull == Pull { source, outcome: :after_end })
    if count > 0 { faults.push(:pull_after_end(source, count)) }
  }

  if @answer is :item(_) and stage is :last_chance { faults.push(:no_end) }
  faults
}

internal spec fn Report.has(self, request: Size, fault: Fault) -> Bool {
  @findings.has(Finding { request, fault })
}

// Whether the adaptor had said that it was done before this request.
internal spec fn has_ended<Out: Owned>(requests: [Request<Out>], index: Int) -> Bool {
  any earlier in 0..min(index, requests.size) { requests[earlier].answer is :done }
}

internal spec fn stage_of<Out: Owned>(requests: [Request<Out>], index: Int, rules: Rules) -> Stage {
  if has_ended(requests, index) { return :ended }
  if rules.has_to_end and index == requests.size - 1 { :last_chance } else { :running }
}

// What each fault means.
internal spec fn has_fault<Out: Owned>(
  request: Request<Out>,
  stage: Stage,
  rules: Rules,
  fault: Fault,
) -> Bool {
  match fault {
    :cut_off(limit) => request.answer is :cut_off and limit == rules.pull_limit
    :overread(source, ahead) => request.demands.get(source) is some(demand)
      and demand.needed is some(needed)
      and ahead == demand.read - needed
      and ahead > rules.lookahead
      and not rules.free_sources.has(source)
      and any pull in request.pulls { pull.source == source and pull.outcome is :item(_) | :end }
    :depends_on_unread(source) =>
      request.demands.get(source) is some(demand) and demand.depends_on_unread
    :pull_after_end(source, count) => source < request.demands.size
      and count > 0
      and count == request.pulls.count_of(Pull { source, outcome: :after_end })
    :item_after_end => stage is :ended and request.answer is :item(_)
    :false_hint(hint, followed) =>
      hint == request.hint and followed == request.followed and hint.is_false(followed)
    :no_end => stage is :last_chance and request.answer is :item(_)
  }
}

// Whether every pull is on one of the sources, and each request's pulls are all that moved them on.
internal spec fn pulls_add_up<Out: Owned>(requests: [Request<Out>], source_count: Int) -> Bool {
  every request in requests { request.demands.size == source_count }
    and every index, request in requests {
      every pull in request.pulls { pull.source < source_count }
        and every source, demand in request.demands {
          before = if index == 0 { 0 } else { requests[index - 1].demands[source].read }
          demand.read == before + request.pulls.count(pull => pull.reads(source))
        }
    }
}

// Only a request that reads on is judged for an overread. That's enough, since needs never shrink.
internal proof fn never_too_far_ahead<Out: Owned>(
  requests: [Request<Out>],
  source_count: Int,
  lookahead: Size,
  free_sources: [Size],
  count: Int,
) {
  require 0 <= count <= requests.size and pulls_add_up(requests, source_count)
  require every request in requests {
    every source, demand in request.demands {
      demand.needed is some(needed)
        and (free_sources.has(source)
          or demand.read - needed <= lookahead
          or not request.pulls.any(pull => pull.reads(source)))
    }
  }

  require every index in 1..requests.size {
    every source in 0..source_count {
      (requests[index - 1].demands[source].needed else 0)
        <= (requests[index].demands[source].needed else 0)
    }
  }

  claim every index in 0..count {
    every source, demand in requests[index].demands {
      demand.needed is some(needed)
        and (free_sources.has(source) or demand.read - needed <= lookahead)
    }
  }

  if count > 0 {
    never_too_far_ahead(requests, source_count, lookahead, free_sources, count - 1)
  }
}
