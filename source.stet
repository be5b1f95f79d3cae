// Describes the input that an adaptor is checked on, and the ways to vary it. A Source never
// changes as it's read, so each run can start again from the same one.

import ./hints { HintKind, SizeHint }

type Items<Item: Owned> = listed(List<Item>) | endless(fn(Size) -> Item)

// A change that leaves everything before its position as it was.
type Change<Item: Owned> =
  // The source ends there.
  | end
  // It has another item there. At the end of the source, that adds one.
  | replace(Item)
  // It goes on with a pattern, over and over, and ends after `count` more items.
  | repeat(pattern: List<Item>, count: Size)

type Variation<Item: Owned> { position: Size, change: Change<Item> }

// A size other than the one that a source's loose hints go by. If it's longer, `last` is added.
type Stretch<Item: Owned> { size: Size, last: Item }

// How a source goes on past the position where it's varied: for how many items, and whether those
// may be its own earlier ones as well as its alternatives.
pub data Tail { size: Size, reuse_items: Bool }

// One sequence of input.
pub type Source<Item: Owned + Copy> {
  items: Frozen<Items<Item>>,
  internal readonly alternatives: Frozen<List<Item>>,
  internal readonly hint_kind: HintKind = :exact,
  internal readonly is_free: Bool = false,
  variation: Variation<Item>? = none,
  stretch: Stretch<Item>? = none,
}
  // An endless source has no size to give, so making it finite doesn't change its hints.
  claim @items.value is :listed(_) or @hint_kind is :absent

  // A variation leaves no position without an item.
  claim not @alternatives.value.is_empty()
  claim if @variation is some(variation) {
    (@items.value is not :listed(items) or variation.position <= items.size)
      and (variation.change is not :repeat(pattern, _) or not pattern.is_empty())
  }

  // A source is only stretched as far as loose hints allow.
  claim if @stretch is some(stretch) {
    @unstretched_length() is some(size) and size - 1 <= stretch.size <= size + 1
  }

// A source that gives these items, and then ends. Its size hints are exact.
//
// The alternatives are values that the source could have given. They're put in place of its items
// to find out which of those an answer needed, so list one of each kind that the adaptor tells
// apart, such as one that a filter keeps and one that it drops.
pub fn Source.finite(take items: List<Item>, take alternatives: List<Item>) -> Source<Item> {
  require not alternatives.is_empty()

  Source { items: Frozen.of(:listed(items)), alternatives: Frozen.of(alternatives) }
}

// A source that gives item_at(0), item_at(1) and so on, and never ends. Its size hints promise
// nothing. The alternatives are as for `finite`.
pub fn Source.endless(
  take item_at: fn(Size) -> Item,
  take alternatives: List<Item>,
) -> Source<Item> {
  require not alternatives.is_empty()

  Source {
    items: Frozen.of(:endless(item_at)),
    alternatives: Frozen.of(alternatives),
    hint_kind: :absent,
  }
}

// The same source, with size hints that promise nothing, as a stream's do.
pub fn Source.without_hints(self) -> Source<Item> { @with_hints(:absent) }

// The same source, with size hints that run from one item fewer than it has left to one more. An
// endless source still promises nothing.
pub fn Source.with_loose_hints(self) -> Source<Item> { @with_hints(:loose) }

fn Source.with_hints(self, hint_kind: HintKind) -> Source<Item> {
  claim result.is_free == @is_free

  if @items.value is :endless(_) { self } else { Source { ..self, hint_kind } }
}

// The same source, marked as one that the adaptor may read as far ahead as it likes, whatever the
// lookahead. The pull limit still applies if it's endless.
pub fn Source.free_to_read(self) -> Source<Item> {
  claim result.is_free

  Source { ..self, is_free: true }
}

internal fn Source.unmarked(self) -> Source<Item> {
  // Only the mark is lost.
  claim not result.is_free and identical(Source { ..result, is_free: @is_free }, self)

  Source { ..self, is_free: false }
}

// What the source says about its size once this many positions have been read.
internal fn Source.size_hint(self, read: Size) -> SizeHint {
  // A source's own hints are honest.
  claim if @length() is some(size) {
    result.allows(max(size - read, 0))
  } else {
    result.at_most is none
  }

  // They're exact, or one out on each side, or they promise nothing.
  claim if @hint_kind is :exact and @length() is some(size) {
    result.at_least == max(size - read, 0) and result.at_most == result.at_least
  } else if @hint_kind is :loose and @unstretched_length() is some(size) {
    result.at_least == max(size - read - 1, 0) and result.at_most == max(size - read, 0) + 1
  } else {
    result.at_least == 0 and result.at_most is none
  }

  if @hint_kind is :exact and @size() is some(size) { return SizeHint.exactly(max(size - read, 0)) }
  if @hint_kind is :loose and @unstretched_size() is some(size) {
    left = max(size - read, 0)
    return SizeHint { at_least: max(left - 1, 0), at_most: left + 1 }
  }

  SizeHint {}
}

// The number of items, or none if the source is endless.
internal fn Source.size(self) -> Size? {
  claim result == @length()

  if @stretch is some(stretch) { stretch.size } else { @unstretched_size() }
}

fn Source.unstretched_size(self) -> Size? {
  claim result == @unstretched_length()

  Variation { position, change } = @variation else return @original_size()
  match change {
    :end => position
    :replace(_) => max(try @original_size(), position + 1)
    :repeat(_, count) => position + count
  }
}

internal fn Source.item(self, position: Size) -> Item {
  if @stretch is some(stretch) and @unstretched_size() == position { return stretch.last }
  if @variation is some(variation) and position >= variation.position {
    offset = position - variation.position
    if variation.change is :replace(item) and offset == 0 { return item }
    if variation.change is :repeat(pattern, _) { return pattern[offset % pattern.size] }
  }

  match @items.value {
    :listed(items) => items[position]
    :endless(item_at) => item_at(position)
  }
}

fn Source.original_size(self) -> Size? {
  match @items.value {
    :listed(items) => items.size
    :endless(_) => none
  }
}

// Whether there's an item or the end at this position.
internal fn Source.reaches(self, position: Size) -> Bool {
  @size() is not some(size) or position <= size
}

// Sources that agree with this one before a position. Those that change an answer most often come
// first. No finite source is made endless, or an adaptor that rightly reads it all would be cut
// off.
internal fn Source.variations(self, position: Size, tail: Tail) -> List<Source<Item>> {
  require @reaches(position)

  claim every varied in result { varied.starts_like(self, position) }
  claim tail.reuse_items or every varied in result { varied.keeps_places(self) }

  // The item before is for adaptors that look for the end of a run of equal items.
  var values = copy @alternatives.value
  if tail.reuse_items and position > 0 { values.push(@item(position - 1)) }

  var variations = [@changed(position, :end)].list()
  for value in values { variations.push(@changed(position, :replace(value))) }
  for value in values {
    variations.push(@changed(position, :repeat([value], tail.size)))
  }

  variations.push(@changed(position, :repeat(@mix(position, tail), tail.size)))
  variations
}

// This source up to a position, and then just these items.
internal fn Source.ending_with(self, position: Size, items: [Item]) -> Source<Item> {
  claim result.starts_like(self, position)

  @changed(position, if items.is_empty() { :end } else { :repeat(items, items.size) })
}

// This source whole or cut short, with a kind of hints.
internal fn Source.cut_to(self, length: Size?, hint_kind: HintKind) -> Source<Item> {
  require @variation is none and @stretch is none

  claim result.is_cut_from(self, length, hint_kind)
  claim if length == @size() and hint_kind == @hint_kind { identical(result, self) }

  if length is some(count) and length != @size() {
    items = List.filled_by(count, position => @item(position))
    Source {
      items: Frozen.of(:listed(items)),
      alternatives: @alternatives,
      hint_kind,
      is_free: @is_free,
    }
  } else {
    @with_hints(hint_kind)
  }
}

// A finite source, cut short or padded with alternatives.
internal fn Source.resized(self, size: Size) -> Source<Item> {
  claim if @size() is some(real_size) { result.starts_like(self, min(size, real_size)) }

  shared = min(size, @size() else panic("the source is endless"))
  @changed(shared, :repeat(@alternatives.value, size - shared))
}

// A source that agrees with all that an adaptor has learned about this one, and goes on with other
// items. Its size only changes if no hint was seen, since the hints go by that.
internal fn Source.lookalike(self, read: Size, is_hint_seen: Bool, tail: Tail) -> Source<Item> {
  claim result.starts_like(self, read)
  claim if is_hint_seen { result.hints_like(self) }
  claim tail.reuse_items or result.keeps_places(self)

  if not @reaches(read) { return self }
  left = if is_hint_seen and @hint_kind is not :absent and @size() is some(size) {
    size - read
  } else {
    tail.size
  }

  @changed(read, :repeat(@mix(read, tail), left))
}

// This source at another size, with the hints that it has now, or none if they or what has been
// read rule that size out. If that adds an item, it's the alternative that `choice` picks.
internal fn Source.stretched(self, read: Size, size: Size, choice: Size) -> Source<Item>? {
  require @stretch is none

  claim if result is some(other) { other.starts_like(self, read) and other.hints_like(self) }
  claim if result is some(other) { other.keeps_places(self) }

  own = try @size()
  if @hint_kind is not :loose or (size - own).abs() > 1 or read > min(size, own) { return none }
  Source { ..self, stretch: Stretch { size, last: @alternatives[choice % @alternatives.size] } }
}

// The alternatives, and then up to a tail's size of this source's first items from before a
// position, if those may be reused.
fn Source.mix(self, position: Size, tail: Tail) -> List<Item> {
  if not tail.reuse_items { return @alternatives.value }
  @alternatives.value + List.filled_by(min(position, tail.size), index => @item(index))
}

fn Source.changed(self, position: Size, take change: Change<Item>) -> Source<Item> {
  require @variation is none and @stretch is none and @reaches(position)
  proved require change is not :repeat(pattern, _) or not pattern.is_empty()

  claim result.starts_like(self, position)

  Source { ..self, variation: Variation { position, change } }
}

// What `size` gives, with no limit on the number.
internal spec fn Source.length(self) -> Int? {
  if @stretch is some(stretch) { stretch.size } else { @unstretched_length() }
}

spec fn Source.unstretched_length(self) -> Int? {
  listed: Int? = if @items.value is :listed(items) { items.size } else { none }
  variation = @variation else return listed
  match variation.change {
    :end => variation.position
    :replace(_) => listed.map(size => max(size, variation.position + 1))
    :repeat(_, count) => variation.position + count
  }
}

// Whether two sources can only be told apart by what they hold past their first `count` positions.
internal spec fn Source.starts_like(self, other: Source<Item>, count: Size) -> Bool {
  @hint_kind == other.hint_kind and every position in 0..count {
    @has_item(position) == other.has_item(position)
      and if @has_item(position) { identical(@item(position), other.item(position)) }
  }
}

// Whether each of this source's items is the one that another has in that place, or is one of the
// alternatives that they share.
internal spec fn Source.keeps_places(self, real: Source<Item>) -> Bool {
  identical(@alternatives, real.alternatives) and every position: Size {
    not @has_item(position)
      or (real.has_item(position) and identical(@item(position), real.item(position)))
      or real.is_alternative(@item(position))
  }
}

spec fn Source.is_alternative(self, item: Item) -> Bool {
  any alternative in @alternatives.value { identical(alternative, item) }
}

// Whether two sources give the same hints, however far they've been read.
internal spec fn Source.hints_like(self, other: Source<Item>) -> Bool {
  every read: Size { @size_hint(read) == other.size_hint(read) }
}

// Whether this source has another's first items, its alternatives and its mark, with this length
// and kind of hints. With no length, it has all of the other's items.
internal spec fn Source.is_cut_from(
  self,
  whole: Source<Item>,
  length: Size?,
  kind: HintKind,
) -> Bool {
  identical(@alternatives, whole.alternatives)
    and @is_free == whole.is_free
    and if length is some(count) {
      @length() == count
        and @hint_kind == kind
        and every position in 0..count { identical(@item(position), whole.item(position)) }
    } else {
      identical(@items, whole.items) and @length() == whole.length()
    }
}

spec fn Source.has_item(self, position: Int) -> Bool {
  @length() is not some(size) or position < size
}
