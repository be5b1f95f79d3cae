import laziness { Finding, Limits, Request, SizeHint, check }
import ./samples { ChunkSums, Eager, Forward, Multiples, Zip, counting_from, numbers }

test "a lazy adaptor's pulls are all marked as needed" {
  expect check(Multiples { of: 2 }, [numbers([1, 2, 4, 5])]).chart() == """
    request  hint    answer  source  read  needed  pulls
          0  0 to 4  2            0     2       2  ##
          1  0 to 2  4            0     3       3  #
          2  0 to 1  (done)       0     5       5  ##
          3  0       (done)       0     5       5
          4  0       (done)       0     5       5
    # needed

    Passed.
    """
}

test "the lookahead that was claimed is told apart from the overread" {
  limits = Limits { requests: 2, must_end: false }
  report = check(Eager {}, [numbers([5, 6, 7, 8])], lookahead: 2, limits: limits)
  expect report.chart() == """
    request  hint       answer  source  read  needed  pulls
          0  0 or more  5            0     5       1  #++!!
          1  0 or more  6            0     5       2
    # needed   + lookahead   ! overread

    Request 0 read 4 more of source 0 than was shown to be needed.
    If the pulls marked ! were needed, give the source an alternative that shows it.
    Failed, with 1 finding. The run stopped before the adaptor's end.
    """
}

test "an adaptor that hasn't ended is told which limits to change" {
  expect check(Forward {}, [numbers([5, 6])], limits: Limits { requests: 2 }).chart() == """
    request  hint       answer  source  read  needed  pulls
          0  0 or more  5            0     1       1  #
          1  0 or more  6            0     2       2  #
    # needed

    Request 1 was the last one allowed, and the adaptor hadn't ended.
    If it has more to give, raise `requests`. If it needn't end, set `must_end` to false.
    Failed, with 1 finding. The run stopped before the adaptor's end.
    """
}

test "the advice on not ending comes straight after its finding" {
  chart = check(Eager {}, [numbers([5, 6])], limits: Limits { requests: 1 }).chart()
  expect chart.lines().last_items(5) == [
    "Request 0 read 2 more of source 0 than was shown to be needed.",
    "Request 0 was the last one allowed, and the adaptor hadn't ended.",
    "If it has more to give, raise `requests`. If it needn't end, set `must_end` to false.",
    "If the pulls marked ! were needed, give the source an alternative that shows it.",
    "Failed, with 2 findings. The run stopped before the adaptor's end.",
  ]
}

test "a long bar is shortened, and says how long it was" {
  expect check(Eager {}, [counting_from(0)]).chart() == """
    request  hint       answer     source  read  needed  pulls
          0  0 or more  (cut off)       0  1000       ?  ????????????????????(1000)/
    ? need unknown   / refused

    Request 0 was cut off at the limit of 1,000 pulls.
    Failed, with 1 finding. The run stopped before the adaptor's end.
    """
}

fn first_row(chunk_size: Size) -> Text {
  check(ChunkSums(chunk_size), [counting_from(1)]).chart().lines()[1]
}

test "a bar of 20 is the longest that's drawn in full" {
  expect first_row(chunk_size: 20).ends_with(" ####################")
  expect first_row(chunk_size: 21).ends_with(" ####################(21)")
}

test "pulls after the end have their own mark" {
  expect check(Forward {}, [numbers([])]).chart() == """
    request  hint       answer  source  read  needed  pulls
          0  0 or more  (done)       0     1       1  #
          1  0 or more  (done)       0     1       1  x
          2  0 or more  (done)       0     1       1  x
    # needed   x after the end

    Request 1 made 1 pull on source 0 after its end.
    Request 2 made 1 pull on source 0 after its end.
    Failed, with 2 findings.
    """
}

test "each source has a line of its own" {
  report = check(Zip {}, [counting_from(0), numbers([9])], 1, Limits { requests_after_end: 0 })
  expect report.chart() == """
    request  hint       answer  source  read  needed  pulls
          0  0 or more  (0, 9)       0     1       1  #
                                     1     1       1  #
          1  0 or more  (done)       0     2       1  +
                                     1     2       2  #
    # needed   + lookahead

    Passed.
    """
}

test "the other findings say what happened" {
  expect "{Finding { request: 1, fault: :false_hint(SizeHint { at_most: 2 }, :at_least(3)) }}"
    == "Request 1 came after a size hint of 0 to 2, but 3 or more followed."
  expect "{Finding { request: 2, fault: :depends_on_unread(1) }}"
    == "Request 2 gave an answer that depends on unread input in source 1."
  expect "{Finding { request: 3, fault: :item_after_end }}"
    == "Request 3 gave an item after the adaptor had said that it was done."
}
