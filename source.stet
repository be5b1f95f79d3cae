// Describes the input that an adaptor is checked on. A Source never changes as it's read, so each
// run can start again from the same one.

import ./hints { SizeHint }

type Items<Item: Owned> = listed(List<Item>) | endless(fn(Size) -> Item)

// One sequence of input.
pub type Source<Item: Owned + Copy> { items: Frozen<Items<Item>>, gives_hints: Bool = true }

// A source that gives these items, and then ends. Its size hints are exact.
pub fn Source.finite(take items: List<Item>) -> Source<Item> {
  Source { items: Frozen.of(:listed(items)) }
}

// A source that gives item_at(0), item_at(1) and so on, and never ends. Its size hints promise
// nothing.
pub fn Source.endless(take item_at: fn(Size) -> Item) -> Source<Item> {
  Source { items: Frozen.of(:endless(item_at)) }
}

// The same source, with size hints that promise nothing, as a stream's do.
pub fn Source.without_hints(self) -> Source<Item> { Source { ..self, gives_hints: false } }

// What the source says about its size once this many positions have been read.
internal fn Source.size_hint(self, read: Size) -> SizeHint {
  if @gives_hints and @size() is some(size) {
    SizeHint.exactly(max(size - read, 0))
  } else {
    SizeHint {}
  }
}

// The number of items, or none if the source is endless.
internal fn Source.size(self) -> Size? {
  match @items.value {
    :listed(items) => items.size
    :endless(_) => none
  }
}

internal fn Source.item(self, position: Size) -> Item {
  match @items.value {
    :listed(items) => items[position]
    :endless(item_at) => item_at(position)
  }
}
