# Reviews

## 2027-01-07, at 7a4496d
Two bugs were found. Neither lets a faulty adaptor pass, and neither has to do with marks.

**Tried,** through a built caller: checks and sweeps of a merge, a union, a difference, an intersection, zips, a chain, an interleave, a join, products, chunks and a line splitter. That covered marked, endless and loosely hinted sources, ties, alternatives in different orders, limits of 0 and of 2^56, optional items, NaNs, control characters in a chart, and times on up to 100,000 items.

Below, the lookahead is 0 and the limits are the defaults. The adaptors in the two bugs ask for no hints, promise nothing, and never pull after they're done.

### Bug 1: a lazy adaptor is blamed for an overread, or not, by the order of the alternatives
**Input.** A gate pulls an item from source 0, and then a flag from source 1. It gives the item if the flag isn't 0. It's done at a flag of 0, or as soon as either source ends. Source 0 is `Source.finite([5, 6], [0, 1, -5, 1000])`, and source 1 is `Source.finite([1, 1], [0, 1])`.

**Right answer.** It passes. Request 2 had to look for the end of source 0, since a third item with a flag of 1 would have been given. README.md says that the other sources may go on differently past what had been read of them, and each source has an alternative of every kind that the gate tells apart.

**What it did.** It failed: "Request 2 read 1 more of source 0 than was shown to be needed." The chart advises giving the source another alternative, though no alternative of source 0 could help. The check passes if source 1's alternatives are written `[1, 0]`. It also passes if source 1 is `[1, 1, 1]`, whose third flag is never read.

**With one source.** A splitter gives each line that ends in 13, 10 (CR LF), and drops an unfinished one. It can't be done before it has seen the end, so it should pass on any source.

| Call | With alternatives `[10, 13, 97]` or `[97, 10, 13]` | With `[13, 10, 97]` |
|-|-|-|
| `check` on `[97, 98]` | "Request 0 read 3 more of source 0 than was shown to be needed." | "Passed." |
| `sweep` on `[97, 13, 10, 98, 13, 10]` | "Failed after 1 trial.", with an overread of 1 | "Passed 21 trials." |

README.md says that a need can be missed with too few alternatives, or when several other sources gain an item at once. Neither is so here.

### Bug 2: a lazy adaptor that holds two items takes seven minutes on 100,000
**Input.** A union of two sorted sources holds the next item of each, gives the smaller, and uses up both on a tie. Both sources are 1 to 100,000, with the alternatives `[0, 1, -5, 1000, 100000000]`.

**Right answer.** It passes in under a second, as README.md says of "a lazy adaptor that holds only a few items". It's none of the slow kinds that are listed there: it doesn't overread, remember what it has seen or ask for a hint, and no source is marked.

**What it did.** It passed after 437 s. It took 4.5 s on 10,000 items and 19 s on 20,000. The same union of 100,000 odd and 100,000 even numbers took 0.14 s.

A take-until is as slow. It pulls a signal from source 1, is done if that's 1, and otherwise gives the next item of source 0. With 100,000 odd numbers as items and 100,000 even ones as signals, it took 481 s. It's never more than one pull ahead.

### Gaps for the owner to decide
README.md allows each of these, but a user could be hurt by them.

**Faulty adaptors that pass.**
- One that answers "are there at least 256 items?" from a hint, and never pulls, passes its sweep on two sources of `[1, 2, 3]`. So does one that answers "do both have more than 3?" from their hints.
- One that marks its last item by the hint passes on `[5, 6]` if each output also holds a NaN. With 1.0 in place of the NaN, both dependences are reported.

**Lazy adaptors that fail.**
- One that sums whole chunks of 128, on 1 to 256, is blamed for looking for the end. The chart advises another alternative, but what it takes is `varied_items: 128`.
- A streaming difference of sorted sources holds one item of each. On `[1, 3, 5]` less `[2, 4, 6]`, with bug 2's alternatives, it gets 2 overreads of source 1, and on 1,000 such items 999. Every item of source 0 is a kind of its own, so no short list of alternatives will do.
- A join loads source 1, is done if that's empty, and keeps the items of source 0 that are in it. It's swept on `[7, 1, 2]`, with `[7, 8, 9]` marked. With `[0, 9]` as source 0's alternatives, one that's dropped and one that's kept, it fails at trial 10, where the 9 has been cut from source 1. With `[0, 7]` it passes. README.md doesn't say that the alternatives have to suit every trial.
- One that passes its input on fails a sweep of an endless source with `requests: 5`. It gets `:no_end` when the source is cut to 5 items.
