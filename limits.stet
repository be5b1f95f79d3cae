// The settings of a check or a sweep.

import ./source { Tail }

pub data Limits {
  // How many times to ask an adaptor that hasn't ended. If it's none, that's 100 more than the
  // number of items in the finite sources.
  requests: Size? = none,
  // How many more times to ask once the adaptor has said that it's done.
  requests_after_end: Size = 2,
  // How many times one request may pull on endless sources, or on those that have ended.
  pulls_per_request: Size = 1000,
  // How many items to add when a source is made longer, to see whether that changes an answer.
  varied_items: Size = 100,
  // Whether it's a fault to use up the requests without ending, if no source is endless.
  must_end: Bool = true,
  // The longest that a sweep cuts a source to. It tries the whole source too.
  swept_items: Size = 8,
  // Whether a varied source may serve its own items again, in other places.
  reuse_items: Bool = true,
}

// The most items that a source is made longer by. If the limits ask for none, one is still tried.
internal fn Limits.longest_tail(self) -> Size { max(@varied_items, 1) }

// How a source goes on when it's the one that's being varied.
internal fn Limits.varied_tail(self) -> Tail {
  Tail { size: @varied_items, reuse_items: @reuse_items }
}

// The ways that the other sources go on meanwhile. There's only one, unless `varied_items` is 0.
internal fn Limits.lookalike_tails(self) -> List<Tail> {
  claim every tail in result { tail.reuse_items == @reuse_items }

  (asked, longest) = (@varied_tail(), @longest_tail())
  if asked.size == longest { [asked] } else { [asked, Tail { ..asked, size: longest }] }
}
