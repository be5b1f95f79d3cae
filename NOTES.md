# Notes

## Open questions about the spec
- **What is lookahead measured from?** We take it to be the input that has been read, less the input that the answers so far needed. The need is found by varying the input, so a filter that skips ten items has no lookahead, and the user doesn't have to write a formula for it.
- **Is a pull needed if another source's hint had already settled the answer?** We say no. So a zip that has seen that its second source is empty, and still looks for the end of its first, needs a lookahead of 1.
- **Is the pull limit for one request, or for a whole run?** We take it to be for one request, so that asking for more outputs never gets a lazy adaptor cut off.
- **Is it a fault to pass a request on to a source that has ended, if the adaptor itself has already said that it's done?** We say yes, and the user can turn those requests off.
- **Should outputs that hold a NaN be told apart by their other parts?** Today they aren't, since `==` can't do it. So a correct (count, sum) of `[1.0, NaN, 2.0]` is blamed for an overread, and a (NaN, is last) that was taken from a hint passes. Telling them apart would take a comparison from the user, or a narrower type of output.
- **Should an adaptor that catches `CutOff` 10,000 times in a request be reported?** Today the check panics, even if the adaptor would have stopped after 20,000 pulls. Without that limit, one that never stops would hang the check.

## Rules that must always hold
1. Each pull is charged to exactly one output request.
2. An adaptor that exceeds its pull limit on an endless source is cut off and reported, and one that keeps within it never is.
3. Every size hint is checked against the number of items that followed, wherever that's known, and an honest hint is never called false.
4. An adaptor that reads further ahead than it claims never passes.
5. Every pull after a source's end is reported, and so is every item after the adaptor's own end.
6. An adaptor is only said to depend on unread input if two runs show it.
7. If no source is endless and at least one request is made, a report only passes if the adaptor said that it was done, unless `must_end` is false.
8. An adaptor that said that it was done is never reported for not ending.

## Other rules
- Requests and sources are numbered from 0, in the chart as in the report.
- An overread is reported on a request that reads on, and not on the later ones that only use up what was read.
- In the chart, the advice on `:no_end` comes straight after the findings, and before any advice on an overread.
- The pull that goes over the limit is recorded as refused. Whatever that request then returns is ignored, and its need isn't judged.
- Several sources share one pull limit.
- While one source is varied, the others keep all that the adaptor had learned of them by the answer in question: what it read, and the size of each whose hint it asked for. The rest may change, and later requests make no difference. So a plain zip that asks for no hints needs a lookahead of 1 only if it loses an item.
- A varied run that is cut off shows neither a need nor a dependence. So an adaptor that would pull forever on an ended source can be blamed for an overread on an endless one.
- Using a source's hint to skip a pull isn't a dependence on unread input, as long as one of the two runs reads the part where their sources differ.
- A source is made longer by at least one item, even if `varied_items` is 0.
