// Judges a clock edge against the data edges around it.
pub module

import waveform/edges { Edge }
import waveform/times { Length, Time }

// The data has to be steady for `setup` before a clock edge, and for `hold` after it.
pub data Limits { setup: Length, hold: Length }

// A margin is how much longer the data was steady than it had to be, so a negative one is a
// violation. It's none if the data never changes on that side of the clock edge.
pub data Verdict { time: Time, setup_margin: Int?, hold_margin: Int? }

pub type Side = setup | hold

pub fn Verdict.margin(self, side: Side) -> Int? {
  match side {
    :setup => @setup_margin
    :hold => @hold_margin
  }
}

pub fn is_violation(margin: Int?) -> Bool { margin is some(spare) and spare < 0 }

// Each margin is the least that any data edge on its side leaves. An edge at the very time of the
// clock's is on both sides.
pub spec fn is_right(verdict: Verdict, data: [Edge], limits: Limits) -> Bool {
  (every edge in data { is_bounded_by(verdict, edge.time, limits) })
    and (verdict.setup_margin is none
      or any edge in data { sets_setup(verdict, edge.time, limits) })
    and (verdict.hold_margin is none or any edge in data { sets_hold(verdict, edge.time, limits) })
}

pub spec fn is_bounded_by(verdict: Verdict, change: Int, limits: Limits) -> Bool {
  (change > verdict.time
      or (verdict.setup_margin is some(margin) and margin <= verdict.time - change - limits.setup))
    and (change < verdict.time
      or (verdict.hold_margin is some(margin) and margin <= change - verdict.time - limits.hold))
}

pub spec fn sets_setup(verdict: Verdict, change: Int, limits: Limits) -> Bool {
  change <= verdict.time
    and verdict.setup_margin is some(margin)
    and margin == verdict.time - change - limits.setup
}

pub spec fn sets_hold(verdict: Verdict, change: Int, limits: Limits) -> Bool {
  change >= verdict.time
    and verdict.hold_margin is some(margin)
    and margin == change - verdict.time - limits.hold
}

pub fn judge(time: Time, data: [Edge], limits: Limits) -> Verdict {
  claim result.time == time
  claim if edges.is_in_order(data) { is_right(result, data, limits) }

  before = data.partition_point(edge => edge.time <= time) - 1
  after = data.partition_point(edge => edge.time < time)
  Verdict {
    time,
    setup_margin: data.get(before).map(edge => time - edge.time - limits.setup),
    hold_margin: data.get(after).map(edge => edge.time - time - limits.hold),
  }
}

// No change of the data inside the window goes unreported, and there's no alarm without one.
pub proof fn reports_just_the_changes_in_the_window(
  verdict: Verdict,
  data: [Edge],
  limits: Limits,
) {
  require is_right(verdict, data, limits)
  claim (is_violation(verdict.setup_margin) or is_violation(verdict.hold_margin))
    == any edge in data {
      verdict.time - limits.setup < edge.time < verdict.time + limits.hold
        or (edge.time == verdict.time and limits.setup + limits.hold > 0)
    }
}

// A clock edge has only one right verdict, so it can't depend on the span or on the chunks.
pub proof fn has_one_right_verdict(a: Verdict, b: Verdict, data: [Edge], limits: Limits) {
  require a.time == b.time, is_right(a, data, limits), is_right(b, data, limits)
  claim a == b
}
