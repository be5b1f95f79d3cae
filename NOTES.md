# Notes

## Open questions about the spec
- **What is lookahead measured from?** We take it to be the input that has been read, less the input that the answers so far needed. The need is found by varying the input, so a filter that skips ten items has no lookahead, and the user doesn't have to write a formula for it.
- **Is the pull limit for one request, or for a whole run?** We take it to be for one request, so that asking for more outputs never gets a lazy adaptor cut off.
- **Is it a fault to pass a request on to a source that has ended, if the adaptor itself has already said that it's done?** We say yes, and the user can turn those requests off.

## Rules that must always hold
1. Each pull is charged to exactly one output request.
2. An adaptor that exceeds its pull limit on an endless source is cut off and reported, and one that keeps within it never is.
3. Every size hint is checked against the number of items that followed, wherever that's known, and an honest hint is never called false.
4. An adaptor that reads further ahead than it claims never passes.
5. Every pull after a source's end is reported, and so is every item after the adaptor's own end.
6. An adaptor is only said to depend on unread input if two runs show it.
