// Decides where a query with --stop-after stops.
pub module

import ./margins { Verdict }
import ./summing { Summary, violations_in }

pub type ViolationCount = Int where it >= 1

// Once there are `wanted` violations, any further verdicts are at the same time.
pub spec fn stops_at(verdicts: [Verdict], wanted: Int) -> Bool {
  every at in 1..verdicts.size {
    if violations_in(verdicts[..at]) >= wanted { verdicts[at].time == verdicts[at - 1].time }
  }
}

// A query that has these verdicts has no reason to stop yet.
pub spec fn wants_more(verdicts: [Verdict], stop_after: ViolationCount?) -> Bool {
  wanted = stop_after else return true
  violations_in(verdicts) < wanted and stops_at(verdicts, wanted)
}

// A query can only go on from a later time, so verdicts at the same time stay together.
pub spec fn may_stop_after(verdicts: [Verdict], count: Int) -> Bool {
  0 < count <= verdicts.size
    and (count == verdicts.size or verdicts[count].time != verdicts[count - 1].time)
}

// Returns how many of these next verdicts the query takes before it stops, or none if it takes them
// all and wants more.
pub fn stopping_point(so_far: Summary, next: [Verdict], stop_after: ViolationCount?) -> Size? {
  proved require wants_more(so_far.verdicts, stop_after)
  claim if result is some(count) {
    may_stop_after(next, count)
      and stop_after is some(wanted)
      and violations_in(so_far.verdicts + next[..count]) >= wanted
      and stops_at(so_far.verdicts + next[..count], wanted)
  } else {
    wants_more(so_far.verdicts + next, stop_after)
  }

  wanted = stop_after else return none
  count = needed_for(next, wanted - so_far.violations())
  proof still_stops_at(so_far.verdicts, next[..(count else next.size)], wanted)
  count
}

// Returns how many of these verdicts it takes to find `wanted` violations, or none if they have
// fewer.
fn needed_for(verdicts: [Verdict], wanted: ViolationCount) -> Size? {
  claim if result is some(count) {
    may_stop_after(verdicts, count)
      and violations_in(verdicts[..count]) >= wanted
      and stops_at(verdicts[..count], wanted)
  } else {
    wants_more(verdicts, wanted)
  }

  var found = 0
  for at, verdict in verdicts {
    invariant found == violations_in(verdicts[..at]) and stops_at(verdicts[..at], wanted)

    if found >= wanted and verdict.time != verdicts[at - 1].time { return at }
    found += Int(margins.is_violation(verdict.setup_margin))
    found += Int(margins.is_violation(verdict.hold_margin))
  }

  if found >= wanted { verdicts.size } else { none }
}

proof fn still_stops_at(earlier: [Verdict], later: [Verdict], wanted: Int) {
  require violations_in(earlier) < wanted, stops_at(later, wanted - violations_in(earlier))
  claim stops_at(earlier + later, wanted)

  prove every at in 0..earlier.size { violations_in((earlier + later)[..at]) < wanted } by {
    prove earlier == earlier[..at] + earlier[at..]
    prove (earlier + later)[..at] == earlier[..at]
  }

  prove every at in earlier.size..earlier.size + later.size {
    violations_in((earlier + later)[..at])
      == violations_in(earlier) + violations_in(later[..at - earlier.size])
  } by {
    prove (earlier + later)[..at] == earlier + later[..at - earlier.size]
  }
}
