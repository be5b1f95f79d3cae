// Lists a sweep's trials, smallest first. There may be far too many to hold, so each is only worked
// out once the one before it has been made.

import ./hints { HintKind }
import ./source { Source }

// Each source's length, which is none if it's endless, and its kind of hints.
pub data Trial { lengths: List<Size?>, hints: List<HintKind> }

pub fn Trial.sources_from<Item: Owned + Copy>(self, given: [Source<Item>]) -> List<Source<Item>> {
  claim result.size == given.size
  claim every at, source in result { source.is_cut_from(given[at], @lengths[at], @hints[at]) }

  List.filled_by(given.size, at => given[at].cut_to(@lengths[at], @hints[at]))
}

pub type Trials {
  // The sources' own lengths.
  pub readonly sizes: List<Size?>,
  pub readonly swept_items: Size,
  // This is none once they've all been made.
  pub readonly current: Trial?,
  // The lengths that are one step up from some that are finished with. Making a source longer only
  // moves a trial later, so the next lengths are always among these.
  waiting: List<List<Size?>> = [],
}
  claim if @current is some(trial) {
    is_trial(trial, @sizes, @swept_items)
      and is_frontier(@waiting, trial.lengths, @sizes, @swept_items)
  }

pub fn Trials.new(sizes: [Size?], swept_items: Size) -> Trials {
  claim result.sizes == sizes and result.swept_items == swept_items

  // No trial comes before the first.
  claim result.current is some(first) and every other: Trial {
    if is_trial(other, sizes, swept_items) { not comes_before(other, first) }
  }

  Trials { sizes, swept_items, current: first_trial(List<Size?>.filled(sizes.size, 0)) }
}

pub fn Trials.advance(edit self) {
  claim @sizes == old @sizes and @swept_items == old @swept_items

  // No trial is made twice, and none is skipped.
  claim if old @current is some(last) and @current is some(next) { comes_before(last, next) }
  claim if old @current is some(last) {
    every other: Trial {
      if is_trial(other, @sizes, @swept_items)
          and (@current is not some(next) or comes_before(other, next)) {
        other == last or comes_before(other, last)
      }
    }
  }

  trial = copy @current else return
  if trial.with_next_hints() is some(next) {
    @current = next
    return
  }

  lengths = take_next_lengths(edit @waiting, trial.lengths, @sizes, @swept_items)
  @current = lengths.map(each => first_trial(each))
}

// Adds the lengths that are one step up from those just finished, and takes out the smallest.
fn take_next_lengths(
  edit waiting: List<List<Size?>>,
  finished: [Size?],
  sizes: [Size?],
  swept_items: Size,
) -> List<Size?>? {
  proved require are_swept(finished, sizes, swept_items)
  proved require is_frontier(waiting, finished, sizes, swept_items)

  claim if result is some(next) {
    are_swept(next, sizes, swept_items)
      and is_smaller(finished, next)
      and is_frontier(waiting, next, sizes, swept_items)
  }

  claim every later: List<Size?> {
    if are_swept(later, sizes, swept_items) and is_smaller(finished, later) {
      result is some(next) and not is_smaller(later, next)
    }
  }

  for longer in one_step_up(finished, sizes, swept_items) { waiting.push_unique(longer) }
  prove every lengths in waiting {
    are_swept(lengths, sizes, swept_items) and is_smaller(finished, lengths)
  }

  prove every later: List<Size?> {
    if are_swept(later, sizes, swept_items) and is_smaller(finished, later) {
      any lengths in waiting { leads_to(lengths, later) }
    }
  }

  next = try smallest(waiting)
  waiting.retain(lengths => lengths != next)
  next
}

// Each way to make one source the next longest that it's tried at.
fn one_step_up(lengths: [Size?], sizes: [Size?], swept_items: Size) -> List<List<Size?>> {
  proved require are_swept(lengths, sizes, swept_items)

  claim every longer in result {
    are_swept(longer, sizes, swept_items) and is_smaller(lengths, longer)
  }

  claim every later: List<Size?> {
    if are_swept(later, sizes, swept_items) and leads_to(lengths, later) and later != lengths {
      any longer in result { leads_to(longer, later) }
    }
  }

  var steps = List<List<Size?>>()
  for source, length in lengths {
    invariant every later: List<Size?> {
      if are_swept(later, sizes, swept_items) and leads_to(lengths, later) {
        every at in 0..source { later[at] == lengths[at] }
          or any longer in steps { leads_to(longer, later) }
      }
    }

    if length is some(count) and length != sizes[source] {
      var longer = copy lengths
      longer[source] = if count < swept_items { count + 1 } else { sizes[source] }
      steps.push(longer)
    }
  }

  steps
}

fn smallest(waiting: [List<Size?>]) -> List<Size?>? {
  claim (result is none) == waiting.is_empty()
  claim if result is some(least) {
    waiting.has(least) and every other in waiting { not is_smaller(other, least) }
  }

  waiting.min_by(lengths => order_key(lengths))
}

fn order_key(lengths: [Size?]) -> (Int, Int, List<Int>) {
  (
    lengths.count(length => length is none),
    lengths.sum(length => length else 0),
    lengths.map(length => if length is some(count) { Int(count) } else { Int.max_value() }),
  )
}

fn first_trial(lengths: [Size?]) -> Trial {
  claim result.lengths == lengths and has_fitting_hints(result)
  claim every other: Trial {
    if other.lengths == lengths and has_fitting_hints(other) {
      not has_tighter_hints(other.hints, result.hints)
    }
  }

  Trial { lengths, hints: lengths.map(length => first_hints(length)) }
}

fn first_hints(length: Size?) -> HintKind {
  if length is none { :absent } else { :exact }
}

// The next trial of the same lengths, if there is one. The hints count up as digits do.
fn Trial.with_next_hints(self) -> Trial? {
  proved require has_fitting_hints(self)

  claim if result is some(next) {
    next.lengths == @lengths and has_fitting_hints(next) and has_tighter_hints(@hints, next.hints)
  }

  claim every other: Trial {
    if other.lengths == @lengths
        and has_fitting_hints(other)
        and (result is not some(next) or has_tighter_hints(other.hints, next.hints)) {
      other.hints == @hints or has_tighter_hints(other.hints, @hints)
    }
  }

  moved = try @hints.find_last_where(kind => kind is not :absent)
  hints = List<HintKind>.filled_by(@hints.size, source => {
    if source < moved {
      @hints[source]
    } else if source > moved {
      first_hints(@lengths[source])
    } else if @hints[source] is :exact {
      :loose
    } else {
      :absent
    }
  })

  Trial { lengths: @lengths, hints }
}

// Whether this is one of the trials of sources whose own lengths are `sizes`.
internal spec fn is_trial(trial: Trial, sizes: [Size?], swept_items: Int) -> Bool {
  are_swept(trial.lengths, sizes, swept_items) and has_fitting_hints(trial)
}

// Whether each source is whole, or cut to a length up to the limit that's below its own.
spec fn are_swept(lengths: [Size?], sizes: [Size?], swept_items: Int) -> Bool {
  lengths.size == sizes.size and every source, length in lengths {
    length == sizes[source]
      or (length is some(count) and count <= swept_items and is_shorter(length, sizes[source]))
  }
}

spec fn has_fitting_hints(trial: Trial) -> Bool {
  trial.hints.size == trial.lengths.size
    and every source, kind in trial.hints { kind is :absent or trial.lengths[source] is not none }
}

// The order of a sweep.
internal spec fn comes_before(a: Trial, b: Trial) -> Bool {
  is_smaller(a.lengths, b.lengths)
    or (a.lengths == b.lengths and has_tighter_hints(a.hints, b.hints))
}

spec fn is_smaller(a: [Size?], b: [Size?]) -> Bool {
  if endless_count(a) != endless_count(b) { return endless_count(a) < endless_count(b) }
  if item_count(a) != item_count(b) { return item_count(a) < item_count(b) }
  any source in 0..min(a.size, b.size) {
    is_shorter(a[source], b[source]) and every earlier in 0..source { a[earlier] == b[earlier] }
  }
}

spec fn endless_count(lengths: [Size?]) -> Int { lengths.count(length => length is none) }

spec fn item_count(lengths: [Size?]) -> Int { lengths.sum(length => length else 0) }

spec fn is_shorter(a: Size?, b: Size?) -> Bool {
  a is some(count) and (b is not some(other) or count < other)
}

spec fn has_tighter_hints(a: [HintKind], b: [HintKind]) -> Bool {
  any source in 0..min(a.size, b.size) {
    is_tighter(a[source], b[source]) and every earlier in 0..source { a[earlier] == b[earlier] }
  }
}

spec fn is_tighter(a: HintKind, b: HintKind) -> Bool {
  (a is :exact and b is not :exact) or (a is :loose and b is :absent)
}

// Whether making some sources longer, or none, turns one list of lengths into another.
spec fn leads_to(from: [Size?], to: [Size?]) -> Bool {
  from.size == to.size and every source, length in from { not is_shorter(to[source], length) }
}

// Whether the waiting lengths are all larger than the current ones, and none that are is lost.
spec fn is_frontier(
  waiting: [List<Size?>],
  current: [Size?],
  sizes: [Size?],
  swept_items: Int,
) -> Bool {
  every lengths in waiting {
    are_swept(lengths, sizes, swept_items) and is_smaller(current, lengths)
  }
    and every later: List<Size?> {
      if are_swept(later, sizes, swept_items) and is_smaller(current, later) {
        leads_to(current, later) or any lengths in waiting { leads_to(lengths, later) }
      }
    }
}

proof fn smaller_is_transitive(a: [Size?], b: [Size?], c: [Size?]) {
  about is_smaller(a, b), is_smaller(b, c)

  claim if is_smaller(a, b) and is_smaller(b, c) { is_smaller(a, c) }
}

proof fn one_is_smaller(a: [Size?], b: [Size?]) {
  about is_smaller(a, b)

  claim if a.size == b.size and a != b { is_smaller(a, b) != is_smaller(b, a) }
}

proof fn longer_is_larger(a: [Size?], b: [Size?]) {
  about leads_to(a, b)

  claim if leads_to(a, b) and a != b { is_smaller(a, b) }
}
