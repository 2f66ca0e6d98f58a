// Finds where a signal crosses its threshold.
pub module

import ./times { Span, Time }
import ./volts { Level }

pub data Edge { time: Time, is_rising: Bool }

pub spec fn is_in_order(found: [Edge]) -> Bool {
  every later in 0..found.size {
    every earlier in 0..later { found[earlier].time <= found[later].time }
  }
}

pub spec fn alternates(found: [Edge]) -> Bool {
  every at in 1..found.size { found[at].is_rising != found[at - 1].is_rising }
}

// What's true of one signal's edges in a chunk that has this span.
pub spec fn are_sound(found: [Edge], span: Span) -> Bool {
  is_in_order(found)
    and alternates(found)
    and every edge in found { span.start <= edge.time < span.end }
}

// One sample of one signal.
pub data Point { time: Time, level: Level }

// Returns the crossing between two neighboring samples, if there is one. A signal is high at its
// threshold and above. The crossing is at the picosecond nearest to where a straight line between
// the samples meets the threshold. It's an edge unless hysteresis ignores it.
pub fn between(before: Point, after: Point, threshold: Level) -> Edge? {
  require before.time < after.time
  claim never panics
  claim (result is none) == ((before.level >= threshold) == (after.level >= threshold))
  claim if result is some(edge) {
    before.time <= edge.time <= after.time and edge.is_rising == (before.level < after.level)
  }

  // It's within half a picosecond of the line's crossing.
  claim if result is some(edge) {
    2
        * (
          (edge.time - before.time) * (after.level - before.level)
            - (after.time - before.time) * (threshold - before.level)
        ).abs()
      <= (after.level - before.level).abs()
  }

  is_rising = after.level >= threshold
  if is_rising == (before.level >= threshold) { return none }

  swing = (after.level - before.level).abs()
  to_threshold = (threshold - before.level).abs()
  delay = (after.time - before.time).mul_div(to_threshold, swing, :half_up)
    else panic("the threshold is within the swing")
  Edge { time: before.time + delay, is_rising }
}
