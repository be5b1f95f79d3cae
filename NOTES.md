# Notes

## Open questions about the spec
None.

## Rules that must always hold
1. Each pull is charged to exactly one output request.
2. An adaptor that exceeds its pull limit on an endless source is cut off and reported, and one that keeps within it never is.
3. Every size hint is checked against the number of items that followed, wherever that's known, and an honest hint is never called false.
4. An adaptor that reads further ahead than it claims never passes, unless that very source is marked as free to read. A mark changes no answer, pull, need or other finding.
5. Every pull after a source's end is reported, and so is every item after the adaptor's own end.
6. No need or dependence is ever made up: two runs have to show it. A need that one of README.md's short inputs shows is always found.
7. If `must_end` is true, no source is endless and a request is made, a report only passes if the adaptor said that it was done. One that said so is never reported for not ending.
8. A sweep passes only if a check passes on every trial, and so on the sources as they were given. Otherwise it gives the first trial that fails, and checking those sources again gives the same report.
9. A source's own hints are always honest, whether or not they're loose or it's varied.
10. With `reuse_items` false, in a check or a sweep, an adaptor only ever gets a source's own item in its own place, or one of that source's alternatives.

## Other rules
- An overread is reported on a request that reads on, and not on the later ones that only use up what was read.
- Several sources share one pull limit.
- The pull that goes over the limit is recorded as refused, and whatever that request then returns is ignored. Its need isn't judged, so the chart draws what it read as `?`, even in a source that's free to read.
- `:no_end` is a report's last finding. In the chart, the advice on it comes before any advice on an overread.
- In a bar, a run of more than 20 of one mark is cut to 20, and followed by its length, as in `(21)`.
- Using a source's hint to skip a pull isn't a dependence on unread input, as long as one of the two runs reads the part where their sources differ.
- What a request needs or depends on doesn't change with the requests after it.
- If `varied_items` is 0, each variation of a source is tried with the others both ending where they had been read to, and going on for one more item.
- The source that's being varied has loose hints for its new size, if it had loose hints.
- Of `with_loose_hints()` and `without_hints()`, the last one called decides. Neither changes an endless source.
- If `requests` isn't set, each trial of a sweep works it out from its own sources.
- A sweep's chart writes large counts with commas, as in "Passed 9,261 trials."
