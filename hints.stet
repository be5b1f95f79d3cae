// Size hints, and the rule that says when one is false.

// A promise about how many more items there will be before the end. The default promises nothing.
// The bounds may be any Int, so that a miscalculated one is reported and doesn't cause a panic.
pub data SizeHint { at_least: Int = 0, at_most: Int? = none }

pub fn SizeHint.exactly(count: Int) -> SizeHint { SizeHint { at_least: count, at_most: count } }

SizeHint is Shown {
  fn text(self) -> Text {
    at_most = @at_most else return "{@at_least} or more"
    if at_most == @at_least { "{at_most}" } else { "{@at_least} to {at_most}" }
  }
}

// What a source says about the items that it has left.
pub type HintKind =
  | exact   // Just how many there are.
  | loose   // From one fewer, but never less than 0, to one more.
  | absent  // Nothing.

// How many items really followed a hint. It's only a lower bound if the run stopped before the end.
pub type Followed = exactly(Size) | at_least(Size)

Followed is Shown {
  fn text(self) -> Text {
    match self {
      :exactly(count) => "{count}"
      :at_least(count) => "{count} or more"
    }
  }
}

// Whether the hint is wrong however the rest of the run would have gone.
internal fn SizeHint.is_false(self, followed: Followed) -> Bool {
  // An honest hint is never called false.
  claim every count: Int {
    if could_be(followed, count) and @allows(count) { not result }
  }

  // A hint only passes if it's right about some count that could be the real one.
  claim result or any count: Int { could_be(followed, count) and @allows(count) }

  // The count that best suits the hint, of those that fit what was seen.
  best: Int = match followed {
    :exactly(count) => count
    :at_least(count) => max(count, @at_least)
  }

  is_met = @at_least <= best and (@at_most is not some(at_most) or best <= at_most)
  prove if is_met { could_be(followed, best) and @allows(best) }
  not is_met
}

internal spec fn SizeHint.allows(self, count: Int) -> Bool {
  @at_least <= count and if @at_most is some(at_most) { count <= at_most }
}

spec fn could_be(followed: Followed, count: Int) -> Bool {
  match followed {
    :exactly(seen) => count == seen
    :at_least(seen) => count >= seen
  }
}
