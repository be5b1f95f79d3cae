// Lists a sweep's trials, smallest first. There may be far too many to hold, so each is only worked
// out once the one before it has been made.

import ./hints { HintKind }
import ./source { Source }

// Each source's length, which is none if it's endless, and its kind of hints.
pub data Trial { lengths: List<Size?>, hints: List<HintKind> }

pub fn Trial.sources_from<Item: Owned + Copy>(self, given: [Source<Item>]) -> List<Source<Item>> {
  List.filled_by(given.size, at => given[at].cut_to(@lengths[at]).with_hints(@hints[at]))
}

pub type Trials {
  // The sources' own lengths.
  sizes: List<Size?>,
  swept_items: Size,
  // This is none once they've all been made.
  pub readonly current: Trial?,
  // The lengths that are one step up from some that are finished with. Making a source longer only
  // moves a trial later, so the next lengths are always among these.
  waiting: List<List<Size?>> = [],
}

pub fn Trials.new(sizes: [Size?], swept_items: Size) -> Trials {
  Trials { sizes, swept_items, current: first_trial(List<Size?>.filled(sizes.size, 0)) }
}

pub fn Trials.advance(edit self) {
  trial = copy @current else return
  @current = trial.with_next_hints()
  if @current is not none { return }

  for source, length in trial.lengths {
    if length is some(count) and length != @sizes[source] {
      var longer = copy trial.lengths
      longer[source] = next_length(count, @sizes[source], @swept_items)
      @waiting.push_unique(longer)
    }
  }

  smallest = @waiting.find_min_by(lengths => order_key(lengths)) else return
  @current = first_trial(@waiting.swap_remove(smallest))
}

// What comes after a length that cuts a source short.
fn next_length(count: Size, size: Size?, swept_items: Size) -> Size? {
  if count < swept_items { count + 1 } else { size }
}

fn order_key(lengths: [Size?]) -> (Int, Int, List<Int>) {
  (
    lengths.count(length => length is none),
    lengths.sum(length => length else 0),
    lengths.map(length => if length is some(count) { Int(count) } else { Int.max_value() }),
  )
}

fn first_trial(lengths: [Size?]) -> Trial {
  Trial { lengths, hints: lengths.map(length => first_hints(length)) }
}

fn first_hints(length: Size?) -> HintKind {
  if length is none { :absent } else { :exact }
}

// The next trial of the same lengths, if there is one. The hints count up as digits do.
fn Trial.with_next_hints(self) -> Trial? {
  moved = try @hints.find_last_where(kind => kind is not :absent)
  hints = List<HintKind>.filled_by(@hints.size, source => {
    if source < moved {
      @hints[source]
    } else if source > moved {
      first_hints(@lengths[source])
    } else if @hints[source] is :exact {
      :loose
    } else {
      :absent
    }
  })

  Trial { lengths: @lengths, hints }
}
