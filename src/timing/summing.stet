// Adds a query's verdicts up.
pub module

import waveform/times { Span, Time }
import ./margins { Limits, Side, Verdict }

pub data Worst { margin: Int, time: Time }

// What was found for one of the two limits.
pub data Tally { violations: Size = 0, worst: Worst? = none }

pub fn Tally.add(edit self, time: Time, margin: Int?) {
  claim @violations == old @violations + Int(margin is some(spare) and spare < 0)

  // The worst margin is the least so far. Of equal ones, the first is kept.
  claim if margin is some(spare) { @worst is some(worst) and worst.margin <= spare }
  claim @worst == old @worst
    or (@worst is some(worst) and worst.margin == margin and worst.time == time)
  claim if old @worst is some(earlier) {
    @worst is some(worst) and (worst == earlier or worst.margin < earlier.margin)
  }

  spare = margin else return
  if margins.is_violation(spare) { @violations += 1 }
  if @worst is some(worst) and worst.margin <= spare { return }
  @worst = Worst { margin: spare, time }
}

// The tally counts the negative margins on this side, and has the least margin, if there is one. Of
// equal ones, it has the first.
pub spec fn is_tally_of(tally: Tally, verdicts: [Verdict], side: Side) -> Bool {
  tally.violations == verdicts.count(verdict => (verdict.margin(side) else 0) < 0)
    and (every verdict in verdicts {
      if verdict.margin(side) is some(margin) {
        tally.worst is some(worst) and worst.margin <= margin
      }
    })
    and if tally.worst is some(worst) {
      any at, verdict in verdicts {
        verdict.time == worst.time
          and verdict.margin(side) == worst.margin
          and every earlier in 0..at { verdicts[earlier].margin(side) != worst.margin }
      }
    }
}

pub type Summary {
  pub readonly limits: Limits,
  pub readonly captured: Span,
  pub readonly verdicts: ProofOnly<List<Verdict>> = proof_only([]),  // all that were added
  pub readonly clock_edges: Size = 0,
  pub readonly setup: Tally = Tally {},
  pub readonly hold: Tally = Tally {},
  // Windows that run off the capture, where a change of the data wouldn't have been seen.
  pub readonly incomplete_windows: Size = 0,
  pub continue_from: Time? = none,  // where to go on, if the query stopped early
}
  claim @clock_edges == @verdicts.size
  claim is_tally_of(@setup, @verdicts, :setup) and is_tally_of(@hold, @verdicts, :hold)
  claim @incomplete_windows == @verdicts.count(
    verdict => verdict.time - @limits.setup < @captured.start
      or verdict.time + @limits.hold >= @captured.end
  )

pub fn Summary.new(limits: Limits, captured: Span) -> Summary { Summary { limits, captured } }

pub fn Summary.add(edit self, verdict: Verdict) {
  claim @verdicts == old @verdicts + [verdict]
  claim @limits == old @limits and @captured == old @captured

  @verdicts = proof_only(@verdicts + [verdict])
  @clock_edges += 1
  @setup.add(verdict.time, verdict.setup_margin)
  @hold.add(verdict.time, verdict.hold_margin)
  if not (@captured.contains(verdict.time - @limits.setup)
      and @captured.contains(verdict.time + @limits.hold)) {
    @incomplete_windows += 1
  }
}

pub fn Summary.add_all(edit self, verdicts: [Verdict]) {
  claim @verdicts == old @verdicts + verdicts
  claim @limits == old @limits and @captured == old @captured

  for verdict in verdicts { @add(verdict) }
}

pub spec fn violations_in(verdicts: [Verdict]) -> Int {
  verdicts.count(verdict => (verdict.margin(:setup) else 0) < 0)
    + verdicts.count(verdict => (verdict.margin(:hold) else 0) < 0)
}

pub fn Summary.violations(self) -> Int {
  claim result == violations_in(@verdicts)
  claim (result > 0) == any verdict in @verdicts {
    (verdict.setup_margin else 0) < 0 or (verdict.hold_margin else 0) < 0
  }

  @setup.violations + @hold.violations
}
