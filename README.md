# laziness
Checks that a sequence adaptor pulls no more input than it claims, keeps its size hints honest and behaves properly once its source runs out.

An adaptor can give the right items and still read its whole source first, which hangs on an endless one. This package asks your adaptor for one output at a time and records every pull. Then it runs it again on varied input, to find out how much each answer really needed.

## Using it
Add the package with `stet add DIR local/laziness`, where DIR is this folder. Write your adaptor's steps against an `Input`, and say how much lookahead it may use.

```stet
import local/laziness { Adaptor, CutOff, Input, SizeHint, Source, check }

data Evens { is_done: Bool = false }

Evens is Adaptor {
  fn next(edit self, edit input: Input<Int>) -> Int? fails CutOff {
    while not @is_done {
      number = input.pull() else break
      if number % 2 == 0 { return number }
    }

    @is_done = true
    none
  }

  // This is optional. Without it, the adaptor promises nothing.
  fn size_hint(self, sources: [SizeHint]) -> SizeHint { SizeHint { at_most: sources[0].at_most } }
}

fn main() {
  numbers = Source.finite([1, 2, 4, 5], alternatives: [0, 1])
  report = check(Evens {}, [numbers], lookahead: 0)
  Console.print(report.chart())
}
```
```text
request  hint    answer  source  read  needed  pulls
      0  0 to 4  2            0     2       2  ##
      1  0 to 2  4            0     3       3  #
      2  0 to 1  (done)       0     5       5  ##
      3  0       (done)       0     5       5
      4  0       (done)       0     5       5
# needed

Passed.
```
In a test, write `expect report.findings == []`, which shows them if there are any. `report.requests` has the chart's data and every pull. demo/main.stet shows adaptors that fail, such as one whose first bar is `##++!!!!`: two pulls that it needed, two of lookahead and four too many.

## Sweeping
A check only judges the input that you give it. `sweep` takes the same arguments, and checks shorter sources and looser hints too. It stops at the smallest *trial* that fails.

```stet
swept = sweep(Evens {}, [numbers], lookahead: 0)
Console.print(swept.chart())
```
That prints "Passed 15 trials." If `Evens` took a missing upper bound for 0, it would still pass the check above, but its sweep would print this.
```text
Failed after 9 trials.
Source 0: 2 items, no hints.

request  hint  answer  source  read  needed  pulls
      0  0     2            0     2       2  ##
      1  0     (done)       0     3       3  #
      2  0     (done)       0     3       3
      3  0     (done)       0     3       3
# needed

Request 0 came after a size hint of 0, but 1 followed.
Failed, with 1 finding.
```
The result has `passed()` and the number of `trials`. If one failed, `failure` has its `report`, each source's entry in `lengths` (none if it's endless) and in `hints` (`:exact`, `:loose` or `:absent`), and the `sources`, which you can pass to `check`.

**How many trials.** Each source is cut short at every length from 0 to `swept_items` that's below its own, and is tried whole. Each finite length is tried with exact hints, loose hints and none, and a whole endless source once. By default that's 3 × (n + 1) trials for a source of up to 9 items, 30 for a longer one and 28 for an endless one. Every combination is tried, so the counts multiply: 900 for two long sources, 27,000 for three and 810,000 for four, which take a few seconds with a simple adaptor. With no sources there's one trial. A whole source is checked three times for each combination of the others, so keep several sources short.

**The order.** The fewest endless sources come first, and then the fewest items in the finite ones. Ties go to the shorter source 0, then source 1 and so on, and then to their hints, in the order exact, loose, none. An early failure comes at once, however many trials there could have been.

**What it doesn't try.** A trial's source always has the first items of yours. A sweep doesn't try other items or another order, a length between `swept_items` and the whole, a source longer than yours, or hints that are more than one out. Nor does it change the lookahead or the limits.

## Lookahead and alternatives
`read` and `needed` are running totals, in which a source's end counts as one more item. An item is *needed* once changing the source from there on changes an answer that has been given. The *lookahead* is how far `read` may be ahead of `needed`, for each source that isn't marked as free to read. So a filter or a sort has none, and a buffer of four has three.

The package varies a source by ending it early, by replacing an item and by adding items. It can't make up values, so **give each source one alternative of every kind that your adaptor tells apart**: one that a filter keeps and one that it drops, or a very small one for a sort. With too few, a pull that was needed can be reported as an overread.

**What the adaptor has to accept.** A source may end, or give any of its alternatives, at any position, and its own items may go on after an alternative. By default its earlier items are also served again, repeated and out of order, which shows the needs of an adaptor that looks for equal items. If yours can't take that, say because it panics when timestamps go backward, set `reuse_items` to false. Every item that it gets, in a check or a sweep, is then the source's own item for that position or one of that source's alternatives. Needs that only reused items show are then missed.

If the adaptor asks for a source's hint, the source is also tried at every other size, from empty to `varied_items` more than it has.

With several sources, one is varied at a time. The others may go on differently past what had been read of them by that answer, but one whose hint the adaptor had asked for keeps its hints. An exact hint settles its size, so reading on is an overread once that has settled the answer. A loose hint doesn't, so that source may also lose an unread item, or gain one of its alternatives.

**What's always found.** No search can try everything, but these *short inputs* are always covered, whatever the limits and the order of the alternatives.
- Take any pull that read an item or an end, in a request that was answered. End its source just before that pull.
- End each other source where it had been read to by the end of that request. But leave one as it is if, by then, its end had been seen or its hint asked for.
- Now give the pull's source up to two of its alternatives, in any order, the same one twice included. Or give it at most one, and give any one of the others that were ended one of its own alternatives.
- If any of these inputs changes that request's answer, or an earlier one, the pull is needed by that request. A varied run that's cut off shows nothing.

| Finding | What the request did |
|-|-|
| `:overread` | It read further past the need than the lookahead allows, in a source that isn't free to read. |
| `:cut_off` | It went over the pull limit, on an endless source or one that had ended. The run stops there. |
| `:false_hint` | It came after a hint that doesn't fit the items that followed. If the run stopped early, the items that were seen are a lower bound. |
| `:pull_after_end` | It pulled on a source that had already said that it had ended. |
| `:item_after_end` | It gave an item after the adaptor had said that it was done. |
| `:depends_on_unread` | Its answer changed with input that it never pulled, which it can only learn about from `input.size_hint()`. |
| `:no_end` | It was the last one allowed, and the adaptor hadn't ended, though no source is endless. |

## Sources that are free to read
Some adaptors read one source in full by design. A product, a join or a set difference takes in all of its second source, and then goes lazily through its first. A lookahead as long as the second would cover the first too, so mark the second with `free_to_read()` instead.

```stet
lefts = Source.finite([1, 2], alternatives: [0])
rights = Source.finite([7, 8, 9], alternatives: [0])
report = check(Product {}, [lefts, rights.free_to_read()], lookahead: 0)
```
Its chart begins like this, and it passes.
```text
request  hint       answer  source  read  needed  pulls
      0  0 or more  (1, 7)       0     1       1  #
                                 1     4       1  #+++
```
The adaptor may take a free source's items as early as it likes, and see its end. The lookahead applies to the other sources, so a product that swallowed `lefts` too would still fail. You may mark any number of sources, but **only mark one that the adaptor is meant to read ahead in**, since its laziness is then not checked. A sort needs no mark, because its first answer needs all of its input.

- The report still has a free source's `read` and `needed`, and lists it in `free_sources`. Its pulls past the need are drawn as `+`.
- Hints, dependence and endings are judged as before. So is the pull limit, so an adaptor that tries to read all of an endless source is cut off, marked or not.
- A source keeps its mark when its kind of hints is changed, and in every trial of a sweep.
- A product gives more items than it reads, so on longer sources it needs more `requests`.
- If both sources are long, see [How long it takes](#how-long-it-takes).

## Ending
If no source is endless, the adaptor has to say that it's done before it has used up its `requests`, whether that's the default or your own number. Otherwise the last request gets `:no_end`, which is the report's last finding. A run that was cut off doesn't get it, and nor does a run of no requests.

A check can't tell a long run from one that never ends. So a correct adaptor that gives more items than it reads may need more `requests`: one for each output, and one to say that it's done. To check a cycle, or only the first few outputs, set `must_end` to false.

With `must_end` false, or with any endless source, a run can pass without reaching the adaptor's end, and then its ending isn't checked. If it should end there, as a take does, write `expect report.reached_end()` too.

## Sources and limits
- `Source.endless(item_at, alternatives)` takes a named function from a position to an item. `source.without_hints()` hides a finite source's size.
- `source.with_loose_hints()` has a finite source with n items left say n − 1 to n + 1, but never less than 0. Once it has ended it says 0 to 1.
- For a zip or a merge, pass several sources and call `input.pull(1)`. They share one type of item, which may be a variant.
- Outputs are compared with `==`, and any two that hold a NaN count as the same, whatever else they hold. That can hide a need or a dependence, so if a float may be a NaN, give its `bits()`.
- `chart` has to print the outputs. If they're optionals or lists of bytes, put them in a `data` record.
- An `Input` is also an `Iterator` over its first source, so `next` can call steps that you wrote for any iterator.

Pass `limits: Limits { … }` to change these.

| Limit | Default | What it sets |
|-|-|-|
| `requests` | 100 more than the finite sources have items | How often to ask an adaptor that hasn't ended. `report.reached_end()` says whether that was enough. |
| `requests_after_end` | 2 | How often to ask again once it's done. Use 0 if its callers never do. |
| `pulls_per_request` | 1,000 | The pull limit. A finite source's own items don't count. |
| `varied_items` | 100 | How many items to add when a source is made longer. With 0, one item is still tried, and so are the short inputs. |
| `must_end` | true | Whether it's a fault to use up the requests without ending, if no source is endless. |
| `swept_items` | 8 | The longest that a sweep cuts a source to. |
| `reuse_items` | true | Whether a varied source may serve its own items again, in other places. |

A pull is the only place where an adaptor can be stopped, so one that loops without pulling hangs the check. One that catches `CutOff` is still reported, but if it does so 10,000 times in a request and pulls again, the check panics. A panic in the adaptor ends the check too.

## How long it takes
With four alternatives, a lazy adaptor that holds only a few items takes under a second on 100,000, and one with a buffer of 64 takes about two. On two sources of 100,000 each, a union or a take-until takes under a second if it has no lookahead, and up to about two with a buffer of four for each source.

A pull that isn't needed at once is varied in every way, and each of those runs may go on until that pull or a later one of its source is needed. So the time goes by how many pulls are waiting to be needed, and for how long. That holds for a source that's free to read too, since its need is still found.

- **The square of a source's length.** Keep a source to a few thousand items if the adaptor overreads all of it, remembers all that it has seen, or calls `input.size_hint()` in `next`. A product of 2 items with 3,000 that are free to read takes a few seconds, and with 10,000 about half a minute.
- **Two sources' lengths multiply** if one is read far ahead, and nothing shows that it was needed while the adaptor goes through the other. A set difference of the 100,000 odd numbers from 3, less 3,000 even ones, takes three or four minutes with the alternatives `[0, 1, -5, 1000]`, since none of those would take an item out. No run can be skipped, as any of them might change the last answer. To avoid that, **give the source that's read ahead an alternative that changes the first answer**. With a 3 there, it takes under a second. If nothing would, as in a product, keep one of the sources short.
- **The square of the number of alternatives.** Every pair of them is tried for a pull that isn't needed at once, if its request reads on in that source or its hint had been asked for.
- **The adaptor's size.** It's copied for each varied run, so a large table slows it down, even one that never changes.
- **Loose hints.** If it asks for those of many sources, and can read them all to their ends without changing an answer, the time can triple with each one.

## What's proved
These are proved of `check`, for any number of sources, finite or endless.
- **Pulls.** Each pull is charged to exactly one request, and the adaptor gets the item that was recorded for it. No item is skipped or served twice, and only a pull moves a source on.
- **The limit.** No request gets more pulls than its limit on endless or ended sources. A cut-off is reported exactly when a request tried for one more. The run stops there, and otherwise makes just the requests that the limits ask for.
- **Hints.** The adaptor's `size_hint` is told each source's own hint, which is exact, loose or promises nothing. A source's hint is always honest, however that source was varied. The adaptor's hint is reported as false exactly when it doesn't fit the number of items that followed. If the run stopped early, that means that it fits neither the number seen nor any larger one.
- **Lookahead.** In a report that passes, no source is ever read further past its need than the lookahead, unless it's marked as free to read. A need is never made up: behind each is a varied run that changed one of the answers so far. In that run the source differs only from the needed position on, and the other sources agree with all that the adaptor had learned of them by that answer, from pulls or from hints. It isn't proved that a lazy adaptor passes, since a need can be missed.
- **Reuse.** With `reuse_items` false, every item of every varied run's sources is that source's own item for that position, or one of its alternatives.
- **Marks.** Marking sources as free to read changes no answer, pull or need, and adds no finding. It takes away the overreads of those sources, and no other finding. A change of hints keeps the mark.
- **Endings.** Every pull after a source's end is reported, with its request, its source and how many there were, apart from one that goes over the limit, which is reported as the cut-off. Every item after the adaptor's own end is reported too.
- **Not ending.** If `must_end` is true, no source is endless and `requests` isn't 0, a report only passes if the adaptor said that it was done. `:no_end` is reported exactly when those hold and every request gave an item, and only on the last request. So an adaptor that said that it was done never gets it.
- **Dependence.** It's only reported if a varied run gave another answer, though neither run had read the part that was changed. It isn't proved that an adaptor that passes has none.
- **Findings.** They're exactly the faults that `report.requests` shows, given the lookahead, the marks, the limits and whether a source is endless. They have the right numbers.

These are proved of `sweep`.
- **Passing.** It only passes if a check passes on every one of its trials, and on the sources as you gave them.
- **Failing.** A failure is one of the trials, and every trial before it passes. Its sources have your first items, alternatives and marks, and the finite ones have the lengths and hints that it says. Checking them again fails, with the same report.
- **Trials.** They're listed in the order given above, with none left out or repeated, and `trials` is the number of checks that were made.

The proofs are about checks and sweeps that return, with `Int` items and outputs. They're made for the adaptor in proved.stet, whose pulls, answers and hints are any functions of what it has seen. A report is about the sources that you gave, and says nothing about others.

## What's only tested
- That the search finds a need or a dependence that's there. That includes the needs that short inputs show. A missed need is reported as an overread. That can happen even with an alternative of every kind, since three or more aren't tried in every order. If several other sources gain an item at once, each gains the alternative at the same place in its list, and other mixtures aren't tried. A dependence isn't found if it only shows when a source has more than `varied_items` extra items, or when two sources change size together.
- That a varied run, which carries on from a copy of the adaptor partway through, goes as it would have from the top.
- That a `Source` has the items and the kind of hints that you gave it and starts with no mark, that each recorded answer is what `next` returned, and that varied runs have the same limits.
- The order of the findings, other types of item, outputs with a NaN, the charts and the speed.

The reports on 27,000 made-up adaptors are compared with a plain model, which starts every run from the top. It confirms each need that was found. It only catches a missed one that shows on a short input, or when a source ends early, has one item changed, or goes on with one item repeated. The adaptors have one to three sources of 0s and 1s, which may be endless, or give loose hints or none. Of those, 15,000 are checked with `must_end` both true and false, and 6,000 with sources marked at random. The needs of 12,000 others, whose answers seldom change, are tested against every short input, with one or both alternatives in either order. On 18,000 more, stopping the run early changes no need or dependence. And 2,200 sweeps are compared with a model that lists all the trials and sorts them.

Another 3,000 adaptors are checked and swept with `reuse_items` false, and panic at an item that's out of place. And 3,000 panic if a varied run goes on after later input was shown to be needed.

A pull on a source that doesn't exist, or a source with no alternatives, is checked at run time and causes a panic.
