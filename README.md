# laziness
This package checks that a sequence adaptor, such as a filter or a zip, pulls no more input than it claims, keeps its size hints honest and behaves properly once its source runs out.

An adaptor can give the right items and still read its whole source first, which hangs on an endless one. So the package requests one output at a time, and records every pull. Then it runs the adaptor again on varied input, to find out how much each answer really needed.

## Running a check
Add the package with `stet add DIR local/laziness`, where DIR is this folder. Write your adaptor's steps against an `Input`, and pass it to `check` with its sources.

```stet
import local/laziness { Adaptor, CutOff, Input, SizeHint, Source, check }

data Evens { is_done: Bool = false }

Evens is Adaptor {
  fn next(edit self, edit input: Input<Int>) -> Int? fails CutOff {
    while not @is_done {
      number = input.pull() else break
      if number % 2 == 0 { return number }
    }

    @is_done = true
    none
  }

  // This is optional. Without it, the adaptor promises nothing.
  fn size_hint(self, sources: [SizeHint]) -> SizeHint { SizeHint { at_most: sources[0].at_most } }
}

fn main() {
  numbers = Source.finite([1, 2, 4, 5], alternatives: [0, 1])
  report = check(Evens {}, [numbers], lookahead: 0)
  Console.print(report.chart())
}
```
```text
request  hint    answer  source  read  needed  pulls
      0  0 to 4  2            0     2       2  ##
      1  0 to 2  4            0     3       3  #
      2  0 to 1  (done)       0     5       5  ##
      3  0       (done)       0     5       5
      4  0       (done)       0     5       5
# needed

Passed.
```
The columns `read` and `needed` are running totals, in which a source's end counts as one more item. An item is *needed* once changing the source from there on changes an answer that has been given. The *lookahead* is how far `read` may be ahead of `needed`, so a filter or a sort has none, and a buffer of four has three. A bar of `##++!` shows two pulls that were needed, two of lookahead and one too many.

The *alternatives* are the values that a source is varied with. The package can't make them up, so **give each source one of every kind that your adaptor tells apart**, such as one that a filter keeps and one that it drops, or a very small one for a sort.

In a test, write `expect report.findings == []`. The chart's data and every pull are in `report.requests`, and demo/main.stet shows some adaptors that fail.

| Finding | What the request did |
|-|-|
| `:overread` | It read further past the need than the lookahead allows. |
| `:cut_off` | It went over the pull limit, on an endless source or one that had ended. The run stops there. |
| `:false_hint` | It came after a hint that doesn't fit the items that followed. |
| `:pull_after_end` | It pulled on a source that had already said that it had ended. |
| `:item_after_end` | It gave an item after the adaptor had said that it was done. |
| `:depends_on_unread` | Its answer changed with input that it never pulled, which it can only learn about from `input.size_hint()`. |
| `:no_end` | It was the last one allowed, and the adaptor hadn't ended, though no source is endless. |

## Running a sweep
A check only judges the input that you give it. `sweep` takes the same arguments, and checks shorter sources and looser hints too. It stops at the smallest *trial* that fails.

```stet
import local/laziness { Adaptor, CutOff, Input, SizeHint, Source, check, sweep }

data Take { left: Size }

Take is Adaptor {
  fn next(edit self, edit input: Input<Int>) -> Int? fails CutOff {
    if @left == 0 { return none }
    item = input.pull()
    @left = if item is none { 0 } else { @left - 1 }
    item
  }

  // This is wrong if the source is shorter than the take.
  fn size_hint(self, _sources: [SizeHint]) -> SizeHint { SizeHint.exactly(@left) }
}

fn main() {
  numbers = Source.finite([1, 2, 4, 5], alternatives: [0])
  Console.print("The check passed: {check(Take { left: 3 }, [numbers]).passed()}")
  Console.print(sweep(Take { left: 3 }, [numbers]).chart())
}
```
```text
The check passed: true
Failed after 1 trial.
Source 0: 0 items, exact hints.

request  hint  answer  source  read  needed  pulls
      0  3     (done)       0     1       1  #
      1  0     (done)       0     1       1
      2  0     (done)       0     1       1
# needed

Request 0 came after a size hint of 3, but 0 followed.
Failed, with 1 finding.
```
The result has `passed()` and the number of `trials`. If one failed, `failure` has its `report`, its `lengths` (none for an endless source), its `hints` (`:exact`, `:loose` or `:absent`) and its `sources`, which you can pass to `check`.

## Sources
A finite source gives exact hints. `source.without_hints()` hides its size, and `source.with_loose_hints()` has it say n − 1 to n + 1 when n items are left, but never less than 0. `Source.endless(item_at, alternatives)` takes a named function from a position to an item, and promises nothing.

For a zip or a merge, pass several sources and call `input.pull(1)`. They share one type of item, which may be a variant. An `Input` is also an `Iterator` over its first source, so `next` can call steps that you wrote for any iterator.

A product, a join or a set difference reads all of one source by design. Mark that one with `free_to_read()`, and the lookahead will only apply to the others. **Only mark a source that the adaptor is meant to read ahead in**, since its laziness is then not checked. A sort needs no mark, because its first answer needs all of its input.

```stet
import local/laziness { Adaptor, CutOff, Input, Source, check }

data Product {
  rights: List<Int> = [],
  waiting: Deque<(Int, Int)> = Deque(),
  is_done: Bool = false,
}

Product is Adaptor {
  fn next(edit self, edit input: Input<Int>) -> (Int, Int)? fails CutOff {
    if @is_done { return none }
    if @rights.is_empty() {
      while input.pull(1) is some(right) { @rights.push(right) }
    }

    if @waiting.is_empty() and not @rights.is_empty() and input.pull(0) is some(left) {
      for right in @rights { @waiting.push_back((left, right)) }
    }

    @is_done = @waiting.is_empty()
    @waiting.pop_front()
  }
}

fn main() {
  lefts = Source.finite([1, 2], alternatives: [0])
  rights = Source.finite([7, 8, 9], alternatives: [0])
  Console.print("Unmarked: {check(Product {}, [lefts, rights]).findings[0]}")
  Console.print("Marked, it passes: {check(Product {}, [lefts, rights.free_to_read()]).passed()}")
}
```
```text
Unmarked: Request 0 read 3 more of source 1 than was shown to be needed.
Marked, it passes: true
```
The report lists the marked sources in `free_sources`. It still has their `read` and `needed`, and the chart draws their pulls past the need as `+`.

## Limits
Pass `limits: Limits { … }` to change these.

| Limit | Default | What it sets |
|-|-|-|
| `requests` | 100 more than the finite sources have items | How often to ask an adaptor that hasn't ended. |
| `requests_after_end` | 2 | How often to ask again once it's done. Use 0 if its callers never do. |
| `pulls_per_request` | 1,000 | The pull limit. A finite source's own items don't count. |
| `varied_items` | 100 | How many items to add when a source is made longer. With 0, one item is still tried. |
| `must_end` | true | Whether it's a fault to use up the requests without ending, if no source is endless. |
| `swept_items` | 8 | The longest that a sweep cuts a source to. |
| `reuse_items` | true | Whether a varied source may serve its own items again, in other places. Turn it off if your adaptor panics on items that are out of order. |

## What's proved
These are proved of `check`, for any number of sources, finite or endless.
- **Pulls.** Each pull is charged to exactly one request, and the adaptor gets the item that was recorded for it. No item is skipped or served twice, and only a pull moves a source on.
- **The limit.** No request gets more pulls than its limit on endless or ended sources. A cut-off is reported exactly when a request tried for one more. The run stops there, and otherwise makes just the requests that the limits ask for.
- **Hints.** The adaptor is told each source's own hint, which is honest however that source was varied. The adaptor's hint is reported as false exactly when it doesn't fit the number of items that followed. If the run stopped early, that means that it fits neither the number seen nor any larger one.
- **Lookahead.** In a report that passes, only a marked source is ever read further past its need than the lookahead.
- **Needs.** A need is never made up. Behind each is a run that changed one of the answers so far, though the source differed only from the needed position on, and the others agreed with all that the adaptor had learned of them by that answer.
- **Dependence.** It's only reported if a varied run gave another answer, though neither run had read the part that was changed.
- **Reuse.** With `reuse_items` false, every item of a varied source is its own for that position, or one of its alternatives.
- **Marks.** Marking sources changes no answer, pull or need, and adds no finding. It takes away the overreads of those sources, and no other finding. A change of hints keeps the mark.
- **Endings.** Every pull after a source's end is reported, as the cut-off if it goes over the limit. So is every item after the adaptor's own end.
- **Not ending.** If `must_end` is true, no source is endless and `requests` isn't 0, a report only passes if the adaptor said that it was done. `:no_end` is reported on the last request, exactly when those hold and every request gave an item.
- **Findings.** They're exactly the faults that `report.requests` shows, with the right numbers.

These are proved of `sweep`.
- **Passing.** It only passes if a check passes on every one of its trials, and on the sources as you gave them.
- **Failing.** A failure is the first trial that fails. Its sources have your first items, alternatives and marks, and the finite ones have the lengths and hints that it says. Checking them again gives the same report.
- **Trials.** They come in [the order below](#a-sweeps-trials), with none left out or repeated, and `trials` is the number of checks that were made.

The proofs are about checks and sweeps that return, with `Int` items and outputs. They're made for the adaptor in proved.stet, whose pulls, answers and hints are any functions of what it has seen.

## What's only tested
It isn't proved that the search finds a need or a dependence that's there, even on a [short input](#short-inputs). Nor is it proved that a varied run, which carries on from a copy of the adaptor, goes as it would have from the top. Those are tested on tens of thousands of made-up adaptors, with one to three sources of 0s and 1s, against a plain model that starts every run from the top. The model confirms each need that was found. It only catches a missed one that shows on a short input, or when a source ends early, has one item changed, or goes on with one item repeated. Sweeps are compared with a model of their own.

It's also only tested that a `Source` has the items and hints that you gave it and starts with no mark, that each recorded answer is what `next` returned, and that varied runs have the same limits. The same goes for the order of the findings, other types of item, outputs with a NaN, the charts, the speed and the examples on this page.

## What a verdict can miss or wrongly blame
**A faulty adaptor can pass.**
- A report says nothing about other sources than yours. A sweep doesn't try other items or another order, a length between `swept_items` and the whole, a longer source, or hints that are more than one out.
- A sweep doesn't compare outputs between trials, so an adaptor that gives nothing when its source has no hints can pass.
- An adaptor's hints aren't compared with each other. A take of 150 that never counts down passes on an endless source, where the run stops after 100 requests.
- With an endless source, or with `must_end` false, a run may stop before the adaptor's end, which then isn't checked. If it should end, write `expect report.reached_end()` too.
- A dependence is missed if it only shows when a source has more than `varied_items` extra items, or when two sources change size together.
- Only the first answer that a size changes is reported as a dependence, so later requests may have one too.
- Any two outputs that hold a NaN count as the same, which can hide a dependence, or a need. If a float may be a NaN, give its `bits()`.

**A correct adaptor can fail,** mostly because a need that's missed is reported as an overread.
- A need can be missed if there are too few alternatives, and they have to suit every trial of a sweep. For a join, the one that's kept should match the other source's first item, since a trial may cut off the rest. For a difference of sorted sources, every item is a kind of its own, so no short list may do.
- Three or more alternatives aren't tried in every order. If several other sources gain an item at once, each gains the alternative at the same place in its list.
- A chunk that's longer than `varied_items` needs that limit raised.
- With `reuse_items` false, a need that only a repeated item shows is missed.
- A varied run that's cut off shows nothing, so an adaptor that would pull forever on an ended source can be blamed for an overread on an endless one.
- A pull is an overread if what its request then read of another source settled the answer, though the adaptor couldn't have known that. So a zip that pulls an item, and then finds that its second source has ended, needs a lookahead of 1.
- A check can't tell a long run from one that never ends. An adaptor needs a request for each output and one to say that it's done, so a product may need more `requests`. To check a cycle, or only the first few outputs, set `must_end` to false.
- A sweep cuts an endless source to finite ones, so `requests` must be enough to end on those.

## Fine print
### How the input is varied
A source may end, or give any of its alternatives, at any position, and its own items may go on after an alternative. Unless `reuse_items` is false, its earlier items are also served again, repeated and out of order. If the adaptor asks for its hint, it's also tried at every other size, from empty to `varied_items` more than it has. Outputs are compared with `==`.

With several sources, one is varied at a time. The others may go on differently past what had been read of them by the answer in question, but one whose hint had been asked for keeps its hints. An exact hint settles its size, so reading on is an overread once that has settled the answer. A loose hint doesn't, so that source may also lose an unread item, or gain one of its alternatives.

### Short inputs
No search can try everything, but these inputs are always covered, whatever the limits and the order of the alternatives.
- Take any pull that read an item or an end, in a request that was answered. End its source just before that pull.
- End each other source where it had been read to by the end of that request. But leave one as it is if, by then, its end had been seen or its hint asked for.
- Now give the pull's source up to two of its alternatives, in any order, the same one twice included. Or give it at most one, and give any one of the others that were ended one of its own alternatives.
- If any of these inputs changes that request's answer, or an earlier one, the pull is needed by that request. A varied run that's cut off shows nothing.

### A sweep's trials
Each source is cut short at every length from 0 to `swept_items` that's below its own, and is tried whole. Each finite length is tried with exact hints, loose hints and none, and a whole endless source once. By default that's 3 × (n + 1) trials for a source of up to 9 items, 30 for a longer one and 28 for an endless one. Every combination is tried, with the same lookahead and limits, so two long sources make 900 trials and four make 810,000. Those take a few seconds with a simple adaptor, but keep several sources short. With no sources there's one trial.

The fewest endless sources come first, and then the fewest items in the finite ones. Ties go to the shorter source 0, then source 1 and so on, and then to their hints, in the order exact, loose, none. An early failure comes at once, however many trials there could have been.

### When there's no report or chart
An adaptor can only be stopped at a pull, so one that loops without pulling hangs the check. One that catches `CutOff` is still reported, but if it does so 10,000 times in a request and pulls again, the check panics. It also panics if the adaptor does, if it pulls on a source that doesn't exist, or if a source has no alternatives.

`chart` has to print the outputs. If they're optionals or lists of bytes, put them in a `data` record.

### How long it takes
With four alternatives, a lazy adaptor that holds only a few items takes under a second on 100,000, and one with a buffer of 64 takes about two. On two sources of 100,000 each, a union or a take-until takes under a second if it has no lookahead, and up to about one with a buffer of four for each source.

A pull that isn't needed at once is varied in every way, even in a source that's free to read, and each of those runs may go on until that pull or a later one of its source is needed. So the time goes by how many pulls are waiting to be needed, and for how long.

- **It grows with the square of a source's length** if the adaptor overreads all of it, remembers all that it has seen, or calls `input.size_hint()` in `next`. Keep such a source to a few thousand items. A product of 2 items with 3,000 that are free to read takes about two seconds, and with 10,000 about twenty.
- **Two sources' lengths multiply** if one is read far ahead, and nothing shows that it was needed while the adaptor goes through the other. A set difference of the 100,000 odd numbers from 3, less 3,000 even ones, takes about two minutes with the alternatives `[0, 1, -5, 1000]`, since none of those would take an item out. To avoid that, **give the source that's read ahead an alternative that changes the first answer**. With a 3 there, it takes under a second. If nothing would, as in a product, keep one of the sources short.
- **It grows with the square of the number of alternatives.** Every pair of them is tried for a pull that isn't needed at once, if its request reads on in that source or its hint had been asked for.
- **The adaptor is copied for each varied run,** so a large table slows it down, even one that never changes.
- **It can triple with each source that has loose hints,** if the adaptor asks for those and can read the sources to their ends without changing an answer.
