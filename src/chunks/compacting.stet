// Merges runs of small chunks into larger ones.
pub module

import index/tiling { Entry, Index }
import waveform/times { Span }
import ./cutting { Chunk, SampleCount }
import ./store { Capture }

// The entry's chunk was saved, and is some of these chunks, merged.
spec fn is_saved_merger(entry: Entry, chunks: [Chunk]) -> Bool {
  any Capture.save_chunk(_, merged) returned saved {
    saved == entry and any start in 0..chunks.size {
      any end in start + 1..=chunks.size { is_merger(merged, chunks[start..end]) }
    }
  }
}

spec fn is_merger(merged: Chunk, run: [Chunk]) -> Bool {
  run.size > 0
    and merged.span == Span { start: run[0].span.start, end: run[run.size - 1].span.end }
    and merged.samples.times == cutting.times_in(run)
    and merged.samples.voltages == cutting.voltages_in(run)
    and every signal, found in merged.edges { found == cutting.edges_in(run, signal) }
}

// Saves the merged chunks, and returns their index. A chunk that isn't merged keeps its file.
pub fn compact(capture: Capture, index: Index, max_samples: SampleCount) -> Index {
  claim if succeeds {
    result.span() == index.span() and result.signals == index.signals
  }

  claim if succeeds { result.samples_hash == index.samples_hash }

  // Each chunk is kept, or else holds just what the old chunks in its span did.
  claim every chunks: List<Chunk> {
    if succeeds and capture.holds_all(index.chunks, chunks) {
      every entry in result.chunks { index.chunks.has(entry) or is_saved_merger(entry, chunks) }
    }
  }

  var entries = List<Entry>(), done = 0
  while done < index.chunks.size {
    invariant 0 <= done <= index.chunks.size and (done == 0) == (entries.size == 0)
    invariant if done > 0 {
      tiling.tiles(entries, index.span().start, index.chunks[done - 1].span.end, index.signals.size)
    }

    invariant every chunks: List<Chunk> {
      if capture.holds_all(index.chunks, chunks) {
        every entry in entries { index.chunks.has(entry) or is_saved_merger(entry, chunks) }
      }
    }

    run = index.chunks[done..][..run_size(index.chunks[done..], max_samples)]
    entry = if run.size == 1 { run[0] } else { merge(capture, run) }
    prove every chunks: List<Chunk> {
      if run.size > 1 and capture.holds_all(index.chunks, chunks) { is_saved_merger(entry, chunks) }
    } by {
      prove capture.holds_all(run, chunks[done..done + run.size])
    }

    entries.push(entry)
    done += run.size
  }

  Index(index.signals, entries, index.samples_hash)
}

// Returns how many chunks from the start fit in one. A chunk is never split, so that's at least 1.
fn run_size(entries: [Entry], max_samples: SampleCount) -> Size {
  require entries.size > 0
  claim 1 <= result <= entries.size

  var size = 1, room = max_samples - entries[0].samples.count
  while size < entries.size and entries[size].samples.count <= room {
    room -= entries[size].samples.count
    size += 1
  }

  size
}

fn merge(capture: Capture, run: [Entry]) -> Entry {
  proved require run.size > 0
  proved require tiling.tiles(run, run[0].span.start, run[run.size - 1].span.end, run[0].edges.size)
  claim if succeeds {
    result.span.start == run[0].span.start
      and result.span.end == run[run.size - 1].span.end
      and result.span.start < result.span.end
      and result.edges.size == run[0].edges.size
  }

  claim every chunks: List<Chunk> {
    if succeeds and capture.holds_all(run, chunks) {
      any Capture.save_chunk(_, merged) returned saved {
        saved == result and is_merger(merged, chunks)
      }
    }
  }

  var merged = capture.read_chunk(run[0])
  for at in 1..run.size {
    invariant merged.span.start == run[0].span.start and merged.span.end == run[at - 1].span.end
    invariant cutting.is_sound(merged) and merged.edges.size == run[0].edges.size
    invariant every chunks: List<Chunk> {
      if capture.holds_all(run, chunks) { is_merger(merged, chunks[..at]) }
    }

    next = capture.read_chunk(run[at])
    if not carries_on(merged, next) { fail capture.damage(run[at]) }
    extend(edit merged, next)
  }

  capture.save_chunk(merged)
}

// Whether each signal's edges still alternate where the two chunks meet. If they didn't, merging
// would turn the later ones around, since a file has only the first edge's direction.
fn carries_on(chunk: Chunk, next: Chunk) -> Bool {
  every signal, found in chunk.edges {
    found.is_empty() or found.last()?.is_rising != next.edges[signal].first()?.is_rising
  }
}

fn extend(edit chunk: Chunk, next: Chunk) {
  proved require chunk.span.end == next.span.start, chunk.edges.size == next.edges.size
  proved require cutting.is_sound(chunk), cutting.is_sound(next), carries_on(chunk, next)
  claim cutting.is_sound(chunk)
  claim chunk.span.start == old chunk.span.start and chunk.span.end == next.span.end
  claim chunk.samples.times == old chunk.samples.times + next.samples.times
  claim chunk.samples.voltages == old chunk.samples.voltages + next.samples.voltages
  claim chunk.edges.size == next.edges.size
  claim every signal, found in chunk.edges {
    found == (old chunk.edges)[signal] + next.edges[signal]
  }

  chunk.span.end = next.span.end
  chunk.samples.times.extend(next.samples.times)
  chunk.samples.voltages.extend(next.samples.voltages)
  for signal, found in next.edges { chunk.edges[signal].extend(found) }
}
