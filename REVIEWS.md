# Reviews

## 2027-01-07, at 7a4496d
Two bugs were found. Neither lets a faulty adaptor pass, and neither has to do with marks.

**Tried,** through a built caller: checks and sweeps of a merge, a union, a difference, an intersection, zips, a chain, an interleave, a join, products, chunks and a line splitter. That covered marked, endless and loosely hinted sources, ties, alternatives in different orders, limits of 0 and of 2^56, optional items, NaNs, control characters in a chart, and times on up to 100,000 items.

Below, the lookahead is 0 and the limits are the defaults. The adaptors in the two bugs ask for no hints, promise nothing, and never pull after they're done.

### Bug 1: a lazy adaptor is blamed for an overread, or not, by the order of the alternatives
**Input.** A gate pulls an item from source 0, and then a flag from source 1. It gives the item if the flag isn't 0. It's done at a flag of 0, or as soon as either source ends. Source 0 is `Source.finite([5, 6], [0, 1, -5, 1000])`, and source 1 is `Source.finite([1, 1], [0, 1])`.

**Right answer.** It passes. Request 2 had to look for the end of source 0, since a third item with a flag of 1 would have been given. README.md says that the other sources may go on differently past what had been read of them, and each source has an alternative of every kind that the gate tells apart.

**What it did.** It failed: "Request 2 read 1 more of source 0 than was shown to be needed." The chart advises giving the source another alternative, though no alternative of source 0 could help. The check passes if source 1's alternatives are written `[1, 0]`. It also passes if source 1 is `[1, 1, 1]`, whose third flag is never read.

**With one source.** A splitter gives each line that ends in 13, 10 (CR LF), and drops an unfinished one. It can't be done before it has seen the end, so it should pass on any source.

| Call | With alternatives `[10, 13, 97]` or `[97, 10, 13]` | With `[13, 10, 97]` |
|-|-|-|
| `check` on `[97, 98]` | "Request 0 read 3 more of source 0 than was shown to be needed." | "Passed." |
| `sweep` on `[97, 13, 10, 98, 13, 10]` | "Failed after 1 trial.", with an overread of 1 | "Passed 21 trials." |

README.md says that a need can be missed with too few alternatives, or when several other sources gain an item at once. Neither is so here.

### Bug 2: a lazy adaptor that holds two items takes seven minutes on 100,000
**Input.** A union of two sorted sources holds the next item of each, gives the smaller, and uses up both on a tie. Both sources are 1 to 100,000, with the alternatives `[0, 1, -5, 1000, 100000000]`.

**Right answer.** It passes in under a second, as README.md says of "a lazy adaptor that holds only a few items". It's none of the slow kinds that are listed there: it doesn't overread, remember what it has seen or ask for a hint, and no source is marked.

**What it did.** It passed after 437 s. It took 4.5 s on 10,000 items and 19 s on 20,000. The same union of 100,000 odd and 100,000 even numbers took 0.14 s.

A take-until is as slow. It pulls a signal from source 1, is done if that's 1, and otherwise gives the next item of source 0. With 100,000 odd numbers as items and 100,000 even ones as signals, it took 481 s. It's never more than one pull ahead.

### Gaps for the owner to decide
README.md allows each of these, but a user could be hurt by them.

**Faulty adaptors that pass.**
- One that answers "are there at least 256 items?" from a hint, and never pulls, passes its sweep on two sources of `[1, 2, 3]`. So does one that answers "do both have more than 3?" from their hints.
- One that marks its last item by the hint passes on `[5, 6]` if each output also holds a NaN. With 1.0 in place of the NaN, both dependences are reported.

**Lazy adaptors that fail.**
- One that sums whole chunks of 128, on 1 to 256, is blamed for looking for the end. The chart advises another alternative, but what it takes is `varied_items: 128`.
- A streaming difference of sorted sources holds one item of each. On `[1, 3, 5]` less `[2, 4, 6]`, with bug 2's alternatives, it gets 2 overreads of source 1, and on 1,000 such items 999. Every item of source 0 is a kind of its own, so no short list of alternatives will do.
- A join loads source 1, is done if that's empty, and keeps the items of source 0 that are in it. It's swept on `[7, 1, 2]`, with `[7, 8, 9]` marked. With `[0, 9]` as source 0's alternatives, one that's dropped and one that's kept, it fails at trial 10, where the 9 has been cut from source 1. With `[0, 7]` it passes. README.md doesn't say that the alternatives have to suit every trial.
- One that passes its input on fails a sweep of an endless source with `requests: 5`. It gets `:no_end` when the source is cut to 5 items.

## 2027-01-07, second review, at 3b1d2da
Three more bugs were found, and are numbered on from those above. None lets a faulty adaptor pass.

**Tried,** from a separate project that added the package: searches and emptiness tests over several sources, adaptors that panic on input in the wrong order, adaptors that go by a hint, a set difference with a large free source, filters with large tables, a merge of 100 sources, text items, 256 alternatives, `varied_items` from 0 to 100,000, an `Input` as an iterator, and a sweep of no sources.

Below, the lookahead is 0 and the limits are the defaults, unless they're given. The adaptors in the three bugs ask for no hints, promise nothing, and never pull after they're done.

### Bug 3: a search that stops at its first match fails, because of a source that it never touched
**Input.** An adaptor gives one answer: whether there's a 1 in source 0 or, failing that, in source 1. It stops pulling at the first 1. The sources are `Source.finite([0, 0, 1], [0, 1])` and `Source.finite([0, 1], [0, 1])`.

**Right answer.** It passes, with 3 of source 0 needed. Without that 1, and with source 1 empty or all 0s, the answer would be false. README.md says that the other sources may go on differently past what had been read of them, and nothing of source 1 was read.

**What it did.** It failed, with a need of 0 and the bar `!!!`: "Request 0 read 3 more of source 0 than was shown to be needed." Unlike bug 1, it fails with the alternatives in either order. The chart advises another alternative, but the check passes when it's given less to try: with `varied_items: 0`, or with only `[0]` as source 1's alternatives. It also passes if source 1 is `[0, 0]`.

**Two more that fail in this way,** with the alternatives `[0, 1, -5, 1000]`. Neither tells any items apart, so no alternative could help.
- "Are both empty?" answers `input.pull(0) is none and input.pull(1) is none`. On `[5]` and `[6]`, its only pull is called an overread. It passes with `varied_items: 0`, or if source 1 is `[]`.
- An adaptor pulls on source 0 and source 1 in turn, and gives what's left of source 0 once source 1 has ended. On `[5, 6]` it passes if source 1 is 1 to 50, but gets an overread of 3 if it's 1 to 200. It reads two items of source 1 either way.

### Bug 4: the check panics on an adaptor that accepts its alternatives at any position
**Input.** An adaptor gives the gap between each timestamp and the one before, and panics if time goes backward. A 0 is a heartbeat, which is allowed anywhere, gives 0 and leaves the time alone. It works out its gaps as it fills a buffer of three, before each answer. It's checked on `Source.finite([10, 20, 30, 40], [0])`, with a lookahead of 2.

**Right answer.** It passes. README.md only asks that the adaptor "accept the alternatives at any position", and this one accepts an end, or any number of 0s, at any position.

**What it did.** It gave the adaptor a 10 after the 20, though 10 isn't an alternative. The adaptor panicked, and there was no report. With a buffer of one or two it passes. Neither README.md nor NOTES.md says that a source's own items are served again, out of order, and no limit is said to turn that off.

### Bug 5: a set difference with 3,000 items that are free to read takes three minutes
**Input.** A set difference loads all of source 1 into a set, and then lazily gives the items of source 0 that aren't in it. Source 0 is the 100,000 odd numbers from 3. Source 1 is the 3,000 even numbers from 2, marked as free to read. Both have the alternatives `[0, 1, -5, 1000]`.

**Right answer.** It passes in seconds. README.md names a set difference as a use for the mark. It says that the time goes by the square of the free source's length, and that a product with 3,000 items there takes a few seconds. It doesn't say that the two sources' lengths multiply.

**What it did.** It passed after 192 s. With the odd numbers starting at 1, it took 0.3 s.

| Items in source 0 | Items in source 1 | Time |
|-|-|-|
| 3,000 | 3,000 | 8 s |
| 10,000 | 1,000 | 7 s, and 81 s for a sweep |
| 100,000 | 100 | 7 s |
| 100,000 | 1,000 | 65 s |

### More gaps for the owner to decide
**Faulty adaptors that pass.**
- One passes its input on, but is done as soon as `input.size_hint().at_most else 0` is 0. It gives `[1, 2, 3]` with exact hints, and nothing at all with no hints or on an endless source. Its sweeps say "Passed 12 trials." and "Passed 28 trials.", since outputs aren't compared between kinds of hints.
- A take of 150 promises exactly 150 before every request, and never counts down. It passes on an endless source, where the run stops after 100 requests. The count isn't known there, but no two of those hints can both be true.

**Others.**
- Bug 3's search gets an overread of 4 on `[0, 0, 0]` and `[1]`. That fits README.md's meaning of a need, since the 1 would have settled the answer by itself, but the adaptor couldn't have known that. So it fails a sweep of bug 3's sources too, at trial 28, where source 0 is empty.
- One that pairs each item with the number left, from the hint, is only reported on request 0 of `[5, 6, 7]`. Requests 1 and 2 depend on unread input as well. README.md doesn't list this among the dependences that are missed.
- A lazy filter with a fixed set of stop words takes 5 s on 100,000 words if the set has 10,000, and 29 s if it has 100,000. README.md's slow kinds don't include an adaptor with a large table that never changes.
