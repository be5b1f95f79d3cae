// Checks four ways to keep the even numbers. They all give the right items, but only one is sound.

import laziness { Adaptor, CutOff, Input, SizeHint, Source, check, sweep }

// Reads only as far as the next even number, and remembers when its source has ended.
data Evens { is_done: Bool = false }

Evens is Adaptor {
  fn next(edit self, edit input: Input<Int>) -> Int? fails CutOff {
    while not @is_done {
      number = input.pull() else break
      if number % 2 == 0 { return number }
    }

    @is_done = true
    none
  }

  fn size_hint(self, sources: [SizeHint]) -> SizeHint { SizeHint { at_most: sources[0].at_most } }
}

// Reads its whole source before it gives anything.
data EagerEvens { waiting: Deque<Int> = Deque(), has_read: Bool = false }

EagerEvens is Adaptor {
  fn next(edit self, edit input: Input<Int>) -> Int? fails CutOff {
    while not @has_read and input.pull() is some(number) {
      if number % 2 == 0 { @waiting.push_back(number) }
    }

    @has_read = true
    @waiting.pop_front()
  }
}

// Promises as many items as its source has, and doesn't notice that the source has ended.
data CarelessEvens {}

CarelessEvens is Adaptor {
  fn next(edit self, edit input: Input<Int>) -> Int? fails CutOff {
    while input.pull() is some(number) {
      if number % 2 == 0 { return number }
    }

    none
  }

  fn size_hint(self, sources: [SizeHint]) -> SizeHint { sources[0] }
}

// Takes a source that gives no upper bound for an empty one.
data HastyEvens { evens: Evens = Evens {} }

HastyEvens is Adaptor {
  fn next(edit self, edit input: Input<Int>) -> Int? fails CutOff { @evens.next(edit input) }

  fn size_hint(self, sources: [SizeHint]) -> SizeHint {
    SizeHint { at_most: sources[0].at_most else 0 }
  }
}

fn counting_number(position: Size) -> Int { position + 1 }

fn show(title: Str, chart: Str) { Console.print("== {title} ==\n{chart}\n") }

fn main() {
  // The alternatives have one number that's kept and one that's dropped.
  numbers = Source.finite([1, 2, 3, 5, 8, 10, 11], alternatives: [0, 1])
  endless = Source.endless(counting_number, alternatives: [0, 1])

  show("Lazy", check(Evens {}, [numbers], lookahead: 0).chart())
  show(
    "Eager, and claiming a lookahead of 2",
    check(EagerEvens {}, [numbers], lookahead: 2).chart(),
  )
  show("Eager, on an endless source", check(EagerEvens {}, [endless], lookahead: 2).chart())
  show("Careless", check(CarelessEvens {}, [numbers], lookahead: 0).chart())
  show("Lazy, swept", sweep(Evens {}, [numbers], lookahead: 0).chart())
  show("Hasty, swept", sweep(HastyEvens {}, [numbers], lookahead: 0).chart())
}
