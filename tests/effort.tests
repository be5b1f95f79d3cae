// How long a varied run may go on. If each went to the end, the time would grow with the square of
// the input, even for a lazy adaptor.

import laziness { Adaptor, CutOff, Input, Limits, Report, check }
import random
import ./machines { Machine, Tape, random_machine, random_picky_machine }

// Acts as its machine does. The first request that gets anything but the real input sets a
// deadline, and it panics if it's still being asked after that.
data Impatient {
  machine: Machine,
  tapes: List<Tape>,
  read: List<Size>,
  // The deadline that each request would set. With none, it never panics.
  deadlines: List<Size> = [],
  deadline: Size? = none,
  requests_made: Size = 0,
}

Impatient is Adaptor {
  fn next(edit self, edit input: Input<Int>) -> Int? fails CutOff {
    request = replace(edit @requests_made, @requests_made + 1)
    if @deadline is some(last) and request > last { panic("a varied run went on for too long") }
    @machine.answer(edit input, (source, item) => {
      if @deadline is none and item != @tapes[source].get(@read[source]) {
        @deadline = @deadlines.get(request)
      }

      @read[source] += 1
      item
    }, asks_for_hints: false)
  }
}

// For each request, the first whose needs have gone past all that it had read. Nothing that a
// varied run does from then on could change the report.
fn deadlines(report: Report<Int>) -> List<Size> {
  report.requests.map(request => {
    overtaken = report.requests.find_where(later => {
      for source, demand in request.demands {
        if demand.read > 0 and (later.demands[source].needed else 0) <= demand.read { return false }
      }

      true
    })

    overtaken else report.requests.size
  })
}

test "a varied run stops once later input has been shown to be needed" {
  (count, is_picky) = (each(1..=3), each(false, true))
  var rng = random.new(each(0..5))
  for _ in 0..100 {
    tapes = List.filled_by(count, _ => Tape { items: List.filled_by(20, _ => rng.below(2)) })
    machine = if is_picky {
      random_picky_machine(edit rng, count)
    } else {
      random_machine(edit rng, count)
    }

    sources = tapes.map(tape => tape.source())
    limits = Limits { requests: 12, pulls_per_request: 5, varied_items: 4 }
    patient = Impatient { machine, tapes, read: List.filled(count, 0) }
    report = check(patient, sources, 0, limits)
    impatient = Impatient { ..patient, deadlines: deadlines(report) }
    expect check(impatient, sources, 0, limits) == report
  }
}
