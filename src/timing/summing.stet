// Adds a query's verdicts up.
pub module

import waveform/times { Span, Time }
import ./margins { Limits, Verdict }

pub data Worst { margin: Int, time: Time }

// What was found for one of the two limits.
pub data Tally { violations: Size = 0, worst: Worst? = none }

pub fn Tally.add(edit self, time: Time, margin: Int?) {
  claim @violations == old @violations + Int(margin is some(spare) and spare < 0)

  // The worst margin is the least so far. Of equal ones, the first is kept.
  claim if margin is some(spare) { @worst is some(worst) and worst.margin <= spare }
  claim @worst == old @worst
    or (@worst is some(worst) and worst.margin == margin and worst.time == time)
  claim if old @worst is some(earlier) {
    @worst is some(worst) and (worst == earlier or worst.margin < earlier.margin)
  }

  spare = margin else return
  if margins.is_violation(spare) { @violations += 1 }
  if @worst is some(worst) and worst.margin <= spare { return }
  @worst = Worst { margin: spare, time }
}

pub data Summary {
  clock_edges: Size = 0,
  setup: Tally = Tally {},
  hold: Tally = Tally {},
  // Windows that run off the capture, where a change of the data wouldn't have been seen.
  incomplete_windows: Size = 0,
}

pub fn Summary.add(edit self, verdict: Verdict, limits: Limits, captured: Span) {
  @clock_edges += 1
  @setup.add(verdict.time, verdict.setup_margin)
  @hold.add(verdict.time, verdict.hold_margin)
  if not (captured.contains(verdict.time - limits.setup)
      and captured.contains(verdict.time + limits.hold)) {
    @incomplete_windows += 1
  }
}

pub fn Summary.has_violations(self) -> Bool { @setup.violations > 0 or @hold.violations > 0 }
