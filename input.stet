// The instrumented sources, as an adaptor sees them.

import ./hints { SizeHint }
import ./ledger { Ledger, Pull }
import ./source { Source }

// An adaptor that catches this many cut-offs in one request is taken to be in an endless loop.
const ignored_cut_off_limit = 10_000

// A pull fails with this once its request has gone over the pull limit. Let it pass.
// Its field is private so that an adaptor can't make one up.
pub type CutOff { pull_limit: Size }

CutOff is Shown {
  fn text(self) -> Text {
    "a request went over its limit of {@pull_limit.with_noun("pull", "pulls")}"
  }
}

// The sources that an adaptor reads. It's unique because pulls from a copy wouldn't be recorded.
pub unique type Input<Item: Owned + Copy> {
  internal readonly sources: List<Source<Item>>,
  internal readonly ledger: Ledger,
  // The sources whose size hints the adaptor has asked for.
  internal readonly hints_seen: List<Size> = [],
}
  claim @ledger.meters.size == @sources.size
  claim every index, source in @sources { @ledger.meters[index].size == source.length() }

internal fn Input.new(sources: [Source<Item>], pull_limit: Size) -> Input<Item> {
  Input { sources, ledger: Ledger(sources.map(source => source.size()), pull_limit) }
}

// An input that carries on from here in other sources, which agree with these on what's been read.
internal fn Input.fork(self, sources: [Source<Item>]) -> Input<Item> {
  Input { sources, ledger: @ledger.fork(sources.map(source => source.size())) }
}

pub fn Input.source_count(self) -> Size { @sources.size }

// Takes the next item from a source, or returns none if that source has ended.
pub fn Input.pull(edit self, source: Size = 0) -> Item? fails CutOff {
  require source < @source_count()

  claim @ledger.charged.size == old @ledger.charged.size + 1
  claim @ledger.charged[..@ledger.charged.size - 1] == old @ledger.charged
  claim @ledger.charged.last() is some(last) and last.source == source
  claim fails == @ledger.is_cut_off()

  // The adaptor gets what the record says that it got.
  claim if succeeds and @ledger.charged.last() is some(last) {
    if last.outcome is :item(position) {
      result is some(item) and identical(item, @sources[source].item(position))
    } else {
      result is none
    }
  }

  match @ledger.charge(source) {
    :item(position) => @sources[source].item(position)
    :end | :after_end => none
    :refused => {
      if @ledger.refusals > ignored_cut_off_limit {
        panic("the adaptor keeps catching CutOff and pulling again, so it can't be stopped")
      }

      fail CutOff { pull_limit: @ledger.pull_limit }
    }
  }
}

// What a source says about the items that it has left. Asking isn't a pull, but it's recorded,
// since it tells the adaptor something about input that it hasn't read.
pub fn Input.size_hint(edit self, source: Size = 0) -> SizeHint {
  require source < @source_count()

  claim result == @sources[source].size_hint(@ledger.meters[source].read)
  claim every other: Size {
    @hints_seen.has(other) == (other == source or (old @hints_seen).has(other))
  }

  @hints_seen.push_unique(source)
  @hints()[source]
}

// As an iterator, an Input is its first source. So steps that are written for any Iterator can be
// checked as they are.
pub Input<Item: Owned + Copy> is Iterator {
  fn next(edit self) -> Item? fails CutOff { @pull() }
}

internal fn Input.hints(self) -> List<SizeHint> {
  // Each source's hint goes by how far that source has been read.
  claim result.size == @sources.size
  claim every index, source in @sources {
    result[index] == source.size_hint(@ledger.meters[index].read)
  }

  List.filled_by(@sources.size, index => @sources[index].size_hint(@ledger.meters[index].read))
}

// How many positions of each source have been read.
internal fn Input.positions_read(self) -> List<Size> { @ledger.meters.map(meter => meter.read) }

internal fn Input.is_cut_off(self) -> Bool { @ledger.is_cut_off() }

internal fn Input.close_request(edit self) -> List<Pull> {
  claim result == old @ledger.charged
  claim keeps_limit(result, old @ledger.refusals > 0, @sources, @ledger.pull_limit)

  @ledger.close_request()
}

// Whether a request kept within the limit, and was cut off only for pulling again at the limit.
internal spec fn keeps_limit<Item: Owned + Copy>(
  pulls: [Pull],
  is_cut_off: Bool,
  sources: [Source<Item>],
  limit: Int,
) -> Bool {
  spent = pulls.count(
    pull => pull.is_limited(sources.get(pull.source) is some(source) and source.length() is none)
  )
  is_cut_off == pulls.any(pull => pull.outcome is :refused)
    and spent <= limit
    and if is_cut_off { spent == limit }
}
