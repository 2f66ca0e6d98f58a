// The lines that the commands print.
import chunks/encoding
import index/tiling { Entry, Index }
import waveform/times { Span }
import waveform/volts

fn span_text(span: Span) -> Text {
  "from {times.format(span.start)} to {times.format(span.end)}"
}

// Describes a capture, and then each of its signals.
pub fn capture(name: Str, index: Index) -> Text {
  samples = index.chunks.sum(chunk => chunk.samples.count).with_noun("sample", "samples")
  chunks = index.chunks.size.with_noun("chunk", "chunks")
  var text = "{name}: {samples} in {chunks}, {span_text(index.span())}\n"
  for at, signal in index.signals {
    edges = index.chunks.sum(chunk => chunk.edges[at].count).with_noun("edge", "edges")
    text.add("  {signal.name}: {edges} at {volts.format(signal.threshold)} V\n")
  }

  text
}

pub fn chunk(entry: Entry) -> Text {
  samples = entry.samples.count.with_noun("sample", "samples")
  "{span_text(entry.span)}: {samples} in {encoding.file_name(entry)}\n"
}
