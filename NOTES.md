# Notes

## Open questions about the spec
None.

## Rules that must always hold
1. Each pull is charged to exactly one output request.
2. An adaptor that exceeds its pull limit on an endless source is cut off and reported, and one that keeps within it never is.
3. Every size hint is checked against the number of items that followed, wherever that's known, and an honest hint is never called false.
4. An adaptor that reads further ahead than it claims, in a source that isn't marked as free to read, never passes.
5. Every pull after a source's end is reported, and so is every item after the adaptor's own end.
6. An adaptor is only said to depend on unread input if two runs show it.
7. If no source is endless and at least one request is made, a report only passes if the adaptor said that it was done, unless `must_end` is false.
8. An adaptor that said that it was done is never reported for not ending.
9. A sweep passes only if a check passes on every one of its trials, and so on the sources as they were given.
10. A sweep that fails gives the first failing trial in its order, and checking those sources again gives the same report.
11. A source's own hints are always honest, whether or not they're loose or it's varied.
12. Marking one source as free to read never excuses reading ahead in another.
13. Marking a source never adds a finding, and never changes an answer, a pull or a need.
14. A need that one of README.md's short inputs shows is always found, and no need is ever made up.
15. With `reuse_items` false, an adaptor only ever gets a source's own item in its own place, or one of that source's alternatives. That holds in a sweep too.

## Other rules
- Lookahead is the input that has been read, less the input that the answers so far needed. The need is found by varying the input, so a filter that skips ten items has no lookahead.
- A pull isn't needed if another source's hint had already settled the answer. So a zip that has seen that its second source is empty, and still looks for the end of its first, needs a lookahead of 1.
- The pull limit is for one request, so asking for more outputs never gets a lazy adaptor cut off.
- It's a fault to pass a request on to a source that has ended, even if the adaptor has already said that it's done. `requests_after_end: 0` turns those requests off.
- Any two outputs that hold a NaN count as the same.
- The check panics if an adaptor catches `CutOff` 10,000 times in a request and pulls again. One that stops before that is reported as cut off.
- Requests and sources are numbered from 0, in the chart as in the report.
- An overread is reported on a request that reads on, and not on the later ones that only use up what was read.
- With no sources, none is endless, so the adaptor has to end.
- In the chart, the advice on `:no_end` comes straight after the findings, and before any advice on an overread.
- The pull that goes over the limit is recorded as refused. Whatever that request then returns is ignored, and its need isn't judged.
- Several sources share one pull limit.
- While one source is varied, the others keep all that the adaptor had learned of them by the answer in question: what it read, and the hints of each whose hint it asked for. An exact hint settles the size, and a loose one leaves any size that it allows. The rest may change, and later requests make no difference. So a plain zip that asks for no hints needs a lookahead of 1 only if it loses an item.
- A varied run that is cut off shows neither a need nor a dependence. So an adaptor that would pull forever on an ended source can be blamed for an overread on an endless one.
- Using a source's hint to skip a pull isn't a dependence on unread input, as long as one of the two runs reads the part where their sources differ.
- If `varied_items` is 0, each variation of a source is tried with the others both ending where they had been read to, and going on for one more item.
- The source that's being varied has loose hints for its new size, if it had loose hints. Dependence is looked for at the same sizes as with exact hints.
- Of `with_loose_hints()` and `without_hints()`, the last one called decides. Neither changes an endless source.
- If `requests` isn't set, each trial of a sweep works it out from its own sources.
- A sweep's count of trials includes the one that failed. Its chart writes large counts with commas, as in "Passed 9,261 trials."
- Reading ahead in a source that's free to read is no finding, whatever the lookahead. A source keeps that mark when its kind of hints is changed, and in every trial of a sweep.
- The pull limit still covers an endless source that's free to read, by rules 2 and 13. So an adaptor that tries to read all of one is cut off and reported.
- In the chart, a free source's pulls past the need are `+`. In a request that was cut off they're `?`, since the need isn't known.
