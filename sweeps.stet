// What a sweep found.

import ./chart
import ./hints { HintKind }
import ./report { Report }
import ./source { Source }

pub data Sweep<In: Owned + Copy, Out: Owned> {
  // How many trials were made, including one that failed.
  trials: Size,
  failure: FailedTrial<In, Out>?,
}

pub data FailedTrial<In: Owned + Copy, Out: Owned> {
  // Each source's length, which is none if it's endless, and its kind of hints.
  lengths: List<Size?>,
  hints: List<HintKind>,
  // The sources themselves, which can be checked again.
  sources: List<Source<In>>,
  report: Report<Out>,
}

pub fn Sweep.passed(self) -> Bool { @failure is none }

// A verdict, followed by the sources and the chart of a trial that failed.
pub fn Sweep.chart<In: Owned + Copy, Out: Owned + Shown>(self) -> Text { chart.draw_sweep(self) }
