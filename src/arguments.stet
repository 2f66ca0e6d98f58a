// The values that the command line takes.
import error
import timing/margins { Limits }
import waveform/times { Length, Span, Time }
import waveform/volts { Magnitude, Voltage }
import ./ingest { Choice }

// A time with its unit, such as 2.5ns.
pub data TimeText { time: Time }

pub TimeText is Shown {
  fn text(self) -> Text { times.format(@time) }
}

pub TimeText is FromText {
  misfit = "must be a time such as 2.5ns, in whole picoseconds (ps, ns, us, ms, s, m or h)"
  fn read(text: Str) -> TimeText? { TimeText { time: try times.parse(text) } }
}

// An end that's left out takes in all of the capture on that side.
pub fn span(from: TimeText?, to: TimeText?) -> Span {
  chosen = Span { start: from?.time else -times.max_time, end: to?.time else times.max_time }
  if chosen.start > chosen.end { fail error.other("--from is after --to") }
  chosen
}

pub fn limits(setup: TimeText, hold: TimeText) -> Limits {
  Limits {
    setup: Length.of(setup.time) else fail error.other("--setup can't be negative"),
    hold: Length.of(hold.time) else fail error.other("--hold can't be negative"),
  }
}

// Splits [SIGNAL=]VOLTS.
fn signal_and_number(text: Str) -> (Text?, Str) {
  match text.cut_last('=') {
    (name, some(rest)) => (name, rest)
    (_, none) => (none, text)
  }
}

pub fn threshold(text: Str) -> Choice<Voltage> {
  (signal, number) = signal_and_number(text)
  value =
    volts.parse(number) else fail error.other("--threshold takes volts, as in 1.65 or clk=1.65")
  Choice { signal, value }
}

pub fn hysteresis(text: Str) -> Choice<Magnitude> {
  (signal, number) = signal_and_number(text)
  value = volts.parse_magnitude(number)
    else fail error.other("--hysteresis takes volts that aren't negative, as in 0.2 or clk=0.2")
  Choice { signal, value }
}
