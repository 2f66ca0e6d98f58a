// The lines that the commands print.
import chunks/encoding
import index/tiling { Entry, Index }
import timing/margins { Side }
import timing/summing { Summary, Tally }
import waveform/times { Span, Time }
import waveform/volts

fn span_text(span: Span) -> Text {
  "from {times.format(span.start)} to {times.format(span.end)}"
}

// Describes a capture, and then each of its signals.
pub fn capture(name: Str, index: Index) -> Text {
  samples = index.chunks.sum(chunk => chunk.samples.count).with_noun("sample", "samples")
  chunks = index.chunks.size.with_noun("chunk", "chunks")
  var text = "{name}: {samples} in {chunks}, {span_text(index.span())}\n"
  for at, signal in index.signals {
    edges = index.chunks.sum(chunk => chunk.edges[at].count).with_noun("edge", "edges")
    text.add("  {signal.name}: {edges} at {volts.format(signal.threshold)} V")
    if signal.hysteresis != 0 {
      ignored = signal.ignored_crossings.with_noun("crossing", "crossings")
      text.add(", hysteresis {volts.format(signal.hysteresis)} V, {ignored} ignored")
    }

    text.add("\n")
  }

  text
}

pub fn chunk(entry: Entry) -> Text {
  samples = entry.samples.count.with_noun("sample", "samples")
  "{span_text(entry.span)}: {samples} in {encoding.file_name(entry)}\n"
}

pub fn violation(side: Side, time: Time, margin: Int) -> Text {
  "{side.name} violation at {times.format(time)}, margin {times.format(margin)}"
}

pub fn summary(found: Summary) -> Text {
  claim if found.continue_from is some(time) {
    result.ends_with("stopped early, continue with --from {times.format(time)}\n")
  }

  var text = "clock edges judged: {found.clock_edges}\n"
  text.add("setup: {tally_text(found.setup)}\nhold: {tally_text(found.hold)}\n")
  if found.incomplete_windows > 0 {
    text.add("windows that run off the capture: {found.incomplete_windows}\n")
  }

  if found.continue_from is some(time) {
    text.add("stopped early, continue with --from {times.format(time)}\n")
  }

  text
}

fn tally_text(tally: Tally) -> Text {
  violations = tally.violations.with_noun("violation", "violations")
  worst = tally.worst else return "{violations}, no margin measured"
  "{violations}, worst margin {times.format(worst.margin)} at {times.format(worst.time)}"
}
