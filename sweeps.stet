// What a sweep found.

import ./hints { HintKind }
import ./report { Report }
import ./source { Source }

pub data Sweep<In: Owned + Copy, Out: Owned> {
  // How many trials were made, including one that failed.
  trials: Size,
  failure: FailedTrial<In, Out>?,
}

pub data FailedTrial<In: Owned + Copy, Out: Owned> {
  // Each source's length, which is none if it's endless, and its kind of hints.
  lengths: List<Size?>,
  hints: List<HintKind>,
  // The sources themselves, which can be checked again.
  sources: List<Source<In>>,
  report: Report<Out>,
}

pub fn Sweep.passed(self) -> Bool { @failure is none }
