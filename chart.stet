// Draws a report as text, with a bar for each request that has a mark for each of its pulls.

import unicode
import ./hints { HintKind }
import ./report { Report, Request }
import ./sweeps { Sweep }

// A longer run of one mark is cut to this, and followed by its real length.
const longest_run = 20

table Mark  | symbol: Str | meaning: Str {
  needed    | "#"         | "needed"
  allowed   | "+"         | "lookahead"
  overread  | "!"         | "overread"
  after_end | "x"         | "after the end"
  unjudged  | "?"         | "need unknown"
  refused   | "/"         | "refused"
}

pub fn draw<Out: Owned + Shown>(report: Report<Out>) -> Text {
  var rows: List<List<Text>> = [["request", "hint", "answer", "source", "read", "needed", "pulls"]]
  var used = Set<Mark>()
  for index, request in report.requests {
    heading: List<Text> = ["{index}", "{request.hint}", answer_text(request)]
    if request.demands.is_empty() { rows.push(heading) }
    for source, demand in request.demands {
      lookahead: Size? = if report.free_sources.has(source) { none } else { report.lookahead }
      marks = pull_marks(request, source, lookahead)
      used.extend(marks)
      needed = if demand.needed is some(count) { "{count}" } else { "?" }
      var row: List<Text> = if source == 0 { heading } else { ["", "", ""] }
      row.append(["{source}", "{demand.read}", needed, bar(marks)])
      rows.push(row)
    }
  }

  var text = unicode.format_table(rows, [:right, :left, :left, :right, :right, :right])
  legend = Mark.all.filter(mark => used.has(mark)).map(mark => "{mark.symbol} {mark.meaning}")
  if not legend.is_empty() { text.add("{legend.join("   ")}\n") }
  text.add("\n")
  for finding in report.findings { text.add("{finding}\n") }
  if report.findings.any(finding => finding.fault is :no_end) {
    text.add("If it has more to give, raise `requests`. ")
    text.add("If it needn't end, set `must_end` to false.\n")
  }

  if used.has(:overread) {
    text.add("If the pulls marked ! were needed, give the source an alternative that shows it.\n")
  }

  text + verdict(report)
}

pub fn draw_sweep<In: Owned + Copy, Out: Owned + Shown>(sweep: Sweep<In, Out>) -> Text {
  trials = sweep.trials.with_noun("trial", "trials")
  failure = sweep.failure else return "Passed {trials}."
  var text = "Failed after {trials}.\n"
  for source, length in failure.lengths {
    items = if length is some(count) { count.with_noun("item", "items") } else { "endless" }
    text.add("Source {source}: {items}, {hints_text(failure.hints[source])}.\n")
  }

  "{text}\n{draw(failure.report)}"
}

table hints_text(kind: HintKind) -> Str {
  :exact  => "exact hints"
  :loose  => "loose hints"
  :absent => "no hints"
}

fn answer_text<Out: Owned + Shown>(request: Request<Out>) -> Text {
  match request.answer {
    :item(item) => "{item}"
    :done => "(done)"
    :cut_off => "(cut off)"
  }
}

// The lookahead is none if the source is free to read.
fn pull_marks<Out: Owned>(request: Request<Out>, source: Size, lookahead: Size?) -> List<Mark> {
  demand = request.demands[source]
  request.pulls.filter(pull => pull.source == source).map(pull => match pull.outcome {
    :item(position) => position_mark(position, demand.needed, lookahead)
    :end => position_mark(demand.read - 1, demand.needed, lookahead)
    :after_end => :after_end
    :refused => :refused
  })
}

fn position_mark(position: Int, need: Size?, lookahead: Size?) -> Mark {
  needed = need else return :unjudged
  if position < needed {
    :needed
  } else if lookahead is not some(most) or position - needed < most {
    :allowed
  } else {
    :overread
  }
}

fn bar(marks: [Mark]) -> Text {
  var text = ""
  for run in marks.chunks_by(mark => mark) {
    text.add(run[0].symbol.repeat(min(run.size, longest_run)))
    if run.size > longest_run { text.add("({run.size})") }
  }

  text
}

fn verdict<Out: Owned>(report: Report<Out>) -> Text {
  outcome = if report.passed() {
    "Passed"
  } else {
    "Failed, with {report.findings.size.with_noun("finding", "findings")}"
  }

  caveat = if report.reached_end() { "" } else { " The run stopped before the adaptor's end." }
  "{outcome}.{caveat}"
}
