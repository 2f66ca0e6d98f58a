// The values that the command line takes.
import error
import timing/margins { Limits }
import waveform/times { Length, Span, Time }
import waveform/volts
import ./ingest { Threshold }

// A time with its unit, such as 2.5ns.
pub data TimeText { time: Time }

pub TimeText is Shown {
  fn text(self) -> Text { times.format(@time) }
}

pub TimeText is FromText {
  misfit = "must be a time such as 2.5ns, in whole picoseconds (ps, ns, us, ms, s, m or h)"
  fn read(text: Str) -> TimeText? { TimeText { time: try times.parse(text) } }
}

// An end that's left out takes in all of the capture on that side.
pub fn span(from: TimeText?, to: TimeText?) -> Span {
  chosen = Span { start: from?.time else -times.max_time, end: to?.time else times.max_time }
  if chosen.start > chosen.end { fail error.other("--from is after --to") }
  chosen
}

pub fn limits(setup: TimeText, hold: TimeText) -> Limits {
  Limits {
    setup: Length.of(setup.time) else fail error.other("--setup can't be negative"),
    hold: Length.of(hold.time) else fail error.other("--hold can't be negative"),
  }
}

pub fn threshold(text: Str) -> Threshold {
  (signal, number): (Text?, Str) = match text.cut_last('=') {
    (name, some(rest)) => (name, rest)
    (_, none) => (none, text)
  }

  voltage =
    volts.parse(number) else fail error.other("--threshold takes volts, as in 1.65 or clk=1.65")
  Threshold { signal, voltage }
}
