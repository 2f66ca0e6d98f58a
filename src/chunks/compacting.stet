// Merges runs of small chunks into larger ones.
pub module

import index/tiling { Entry, Index }
import ./cutting { Chunk, SampleCount }
import ./store { Capture }

// Saves the merged chunks, and returns their index. A chunk that isn't merged keeps its file.
pub fn compact(capture: Capture, index: Index, max_samples: SampleCount) -> Index {
  var entries = List<Entry>(), rest = index.chunks[..]
  while not rest.is_empty() {
    size = run_size(rest, max_samples)
    entries.push(if size == 1 { rest[0] } else { merge(capture, rest[..size]) })
    rest = rest[size..]
  }

  Index.of(index.signals, entries, index.samples_hash) else panic("runs of chunks that tile, tile")
}

// Returns how many chunks from the start fit in one. A chunk is never split, so that's at least 1.
fn run_size(entries: [Entry], max_samples: SampleCount) -> Size {
  require entries.size > 0

  var size = 1, room = max_samples - entries[0].samples.count
  while size < entries.size and entries[size].samples.count <= room {
    room -= entries[size].samples.count
    size += 1
  }

  size
}

fn merge(capture: Capture, run: [Entry]) -> Entry {
  var merged = capture.read_chunk(run[0])
  for entry in run[1..] { extend(edit merged, capture.read_chunk(entry)) }
  capture.save_chunk(merged)
}

fn extend(edit chunk: Chunk, next: Chunk) {
  require chunk.span.end == next.span.start, chunk.edges.size == next.edges.size
  claim chunk.span.start == old chunk.span.start and chunk.span.end == next.span.end
  claim chunk.samples.times == old chunk.samples.times + next.samples.times
  claim chunk.samples.voltages == old chunk.samples.voltages + next.samples.voltages
  claim chunk.edges.size == next.edges.size
  claim every signal, found in chunk.edges {
    found == (old chunk.edges)[signal] + next.edges[signal]
  }

  chunk.span.end = next.span.end
  chunk.samples.times.extend(next.samples.times)
  chunk.samples.voltages.extend(next.samples.voltages)
  for signal, found in next.edges { chunk.edges[signal].extend(found) }
}
