// How a run ends, and what an adaptor may do once it has.

import laziness { Adaptor, CutOff, Finding, Input, Limits, check }
import sim
import tasks
import ./samples { Chain, Eager, Forward, Multiples, Pulling, counting_from, numbers }

test "each request is charged with its own pulls" {
  report = check(Multiples { of: 2 }, [numbers([1, 2, 4, 5, 7])])
  expect report.passed() and report.reached_end()
  expect report.outputs() == [2, 4]
  expect report.requests.map(request => request.pulls.map(pull => pull.outcome))
    == [[:item(0), :item(1)], [:item(2)], [:item(3), :item(4), :end], [], []]
}

test "a lazy adaptor on an endless source stops at the request limit" {
  report = check(Multiples { of: 3 }, [counting_from(0)], limits: Limits { requests: 3 })
  expect report.passed() and not report.reached_end()
  expect report.outputs() == [0, 3, 6]
  expect check(Multiples { of: 3 }, [counting_from(0)]).requests.size == 100
}

test "by default a long finite source is followed to its end" {
  expect check(Multiples { of: 1 }, [numbers(List.filled(300, 1))]).reached_end()
}

test "by default there are 100 more requests than all the finite sources have items" {
  finite = [numbers([1]), numbers(List.filled(150, 2)).without_hints()]
  expect check(Chain {}, finite).reached_end()
  expect check(Chain {}, finite.list() + [counting_from(0), numbers([3, 4])]).requests.size == 253
}

test "reading all of an endless source is cut off and reported" {
  report = check(Eager {}, [counting_from(0)])
  expect report.findings == [Finding { request: 0, fault: :cut_off(1000) }]
  expect report.requests.size == 1 and report.requests[0].pulls.size == 1001
}

test "a request may use exactly its limit" {
  limits = Limits { pulls_per_request: 5 }
  expect check(Multiples { of: 5 }, [counting_from(0)], limits: limits).passed()
  expect check(Multiples { of: 6 }, [counting_from(0)], limits: limits).findings
    == [Finding { request: 1, fault: :cut_off(5) }]
}

test "several sources share one pull limit" {
  sources = [counting_from(0), counting_from(0), numbers([])]
  limits = Limits { requests: 1, pulls_per_request: 3 }
  expect check(Pulling { sources: [0, 1, 2, 0] }, sources, 9, limits).passed()
  expect check(Pulling { sources: [0, 1, 2, 0, 2] }, sources, 9, limits).findings
    == [Finding { request: 0, fault: :cut_off(3) }]
}

test "a finite source may be longer than the pull limit" {
  limits = Limits { pulls_per_request: 0 }
  expect check(Multiples { of: 2 }, [numbers([1, 1, 2])], limits: limits).passed()
}

// Counts its input, and treats a failure as the end.
data QuietCount {}

QuietCount is Adaptor {
  fn next(edit self, edit input: Input<Int>) -> Int? fails CutOff {
    var count = 0
    while (input.pull() catch _ { none }) is not none { count += 1 }
    count
  }
}

test "catching the cut-off doesn't hide it" {
  report = check(QuietCount {}, [counting_from(0)])
  expect report.findings == [Finding { request: 0, fault: :cut_off(1000) }]
  expect report.outputs().is_empty()
}

// Waits for an item, however often it's told that there are no more.
data Stubborn {}

Stubborn is Adaptor {
  fn next(edit self, edit input: Input<Int>) -> Int? fails CutOff {
    loop {
      if input.pull() is some(item) { return item }
    }
  }
}

test "pulling forever on a source that has ended is cut off too" {
  expect check(Stubborn {}, [numbers([1])], limits: Limits { pulls_per_request: 3 }).findings == [
    Finding { request: 1, fault: :cut_off(3) },
    Finding { request: 1, fault: :pull_after_end(0, 3) },
  ]
}

test "a run that was cut off isn't also blamed for not ending" {
  expect check(Stubborn {}, [numbers([1])]).findings == [
    Finding { request: 1, fault: :cut_off(1000) },
    Finding { request: 1, fault: :pull_after_end(0, 1000) },
  ]
}

test "passing a request on to a source that has ended is reported" {
  expect check(Forward {}, [numbers([1])]).findings == [
    Finding { request: 2, fault: :pull_after_end(0, 1) },
    Finding { request: 3, fault: :pull_after_end(0, 1) },
  ]
  expect check(Forward {}, [numbers([1])], limits: Limits { requests_after_end: 0 }).passed()
}

test "pulls after an end are counted, and blamed on the source that they were made on" {
  sources = [numbers([5]), numbers([]), numbers([])]
  one_request = Limits { requests: 1 }
  expect check(Pulling { sources: [0, 1, 2, 2, 1, 2, 1, 2, 2] }, sources, 1, one_request).findings
    == [
      Finding { request: 0, fault: :pull_after_end(1, 2) },
      Finding { request: 0, fault: :pull_after_end(2, 4) },
      Finding { request: 0, fault: :no_end },
    ]
}

// Stops at a zero, but forgets that it has.
data UntilZero {}

UntilZero is Adaptor {
  fn next(edit self, edit input: Input<Int>) -> Int? fails CutOff {
    number = try input.pull()
    if number == 0 { none } else { number }
  }
}

test "an item after the adaptor's own end is reported" {
  expect check(UntilZero {}, [numbers([1, 0, 0, 2, 3])]).findings
    == [Finding { request: 3, fault: :item_after_end }]
}

// Makes this many pulls for each request, and catches every cut-off.
data Persistent { pulls: Size }

Persistent is Adaptor {
  fn next(edit self, edit input: Input<Int>) -> Int? fails CutOff {
    for _ in 0..@pulls {
      _ = input.pull() catch _ { continue }
    }

    0
  }
}

test "an adaptor that catches fewer than 10,000 cut-offs in a request is reported" {
  expect check(Persistent { pulls: 1000 + each(5000, 9999) }, [counting_from(0)]).findings
    == [Finding { request: 0, fault: :cut_off(1000) }]
}

test "an adaptor that pulls again after catching 10,000 cut-offs causes a panic" {
  sim.allow_panics(1)
  adaptor = Persistent { pulls: 1000 + 10_001 }
  expect tasks.isolated(() => check(adaptor, [counting_from(0)]).passed()) fails tasks.StopReport {
    ..,
  }
}

// Tries again whenever a pull fails.
data Retrying {}

Retrying is Adaptor {
  fn next(edit self, edit input: Input<Int>) -> Int? fails CutOff {
    loop {
      _ = input.pull() catch _ { continue }
    }
  }
}

test "an adaptor that won't be cut off causes a panic, and not a hang" {
  sim.allow_panics(1)
  expect tasks.isolated(
    () => check(Retrying {}, [counting_from(0)]).passed()
  ) fails tasks.StopReport { .. }
}
