// The index of a capture: its signals, and the chunks that tile its time.
pub module

import bytes { Bytes }
import waveform/times { Span }
import waveform/volts { Magnitude, Voltage }

pub data Signal {
  name: Text,
  threshold: Voltage,
  hysteresis: Magnitude = 0,
  ignored_crossings: Size = 0,  // in the whole capture
}

// One section of a chunk's file, which holds `count` edges or samples in `size` bytes. After
// its edges, it may also have one that was withdrawn.
pub data Section { count: Size, size: Size, checksum: u64 }

// What the index knows of a chunk. `edges` has a section for each signal.
pub data Entry { span: Span, edges: List<Section>, samples: Section }

pub type Index {
  pub readonly signals: List<Signal>,
  pub readonly chunks: List<Entry>,
  // A hash of all the samples, which doesn't depend on the thresholds or on where chunks were cut.
  pub readonly samples_hash: u64,
}
  claim @chunks.size > 0
  claim every chunk in @chunks { chunk.span.start < chunk.span.end }
  // There's no gap and no overlap.
  claim every at in 1..@chunks.size { @chunks[at - 1].span.end == @chunks[at].span.start }
  claim every chunk in @chunks { chunk.edges.size == @signals.size }

pub Index is Bytes { is_saved = true }

// Whether the chunks cover the time from `start` to `end`, with no gap and no overlap, and each has
// a section for every signal.
pub spec fn tiles(chunks: [Entry], start: Int, end: Int, signal_count: Int) -> Bool {
  (if chunks.size == 0 {
    start == end
  } else {
    chunks[0].span.start == start and chunks[chunks.size - 1].span.end == end
  })
    and (every at in 1..chunks.size { chunks[at - 1].span.end == chunks[at].span.start })
    and every chunk in chunks {
      chunk.span.start < chunk.span.end and chunk.edges.size == signal_count
    }
}

pub fn Index.new(take signals: List<Signal>, take chunks: List<Entry>, samples_hash: u64) -> Index {
  proved require chunks.size > 0
  proved require tiles(chunks, chunks[0].span.start, chunks[chunks.size - 1].span.end, signals.size)

  Index { signals, chunks, samples_hash }
}

pub fn Index.span(self) -> Span {
  claim result.start == @chunks[0].span.start and result.end == @chunks[@chunks.size - 1].span.end

  Span { start: @chunks[0].span.start, end: @chunks[@chunks.size - 1].span.end }
}

pub fn Index.signal_names(self) -> List<Text> { @signals.map(signal => signal.name) }

pub fn Index.find_signal(self, name: Str) -> Size? {
  @signals.find_where(signal => signal.name == name)
}

// Returns the position of the chunk that contains this time.
pub fn Index.locate(self, time: Int) -> Size? {
  claim (result is not none) == (@span().start <= time < @span().end)
  claim if result is some(found) { found < @chunks.size }
  claim every at, chunk in @chunks {
    (chunk.span.start <= time < chunk.span.end) == (result == at)
  }

  proof chunks_are_in_order(self)
  at = @chunks.partition_point(chunk => chunk.span.end <= time)
  if at < @chunks.size and @chunks[at].span.contains(time) { at } else { none }
}

// The positions from `start` up to `end`, not including `end`.
pub data Positions { start: Size, end: Size }

// Returns the positions of the chunks that share a time with this span.
pub fn Index.overlapping(self, span: Span) -> Positions {
  claim result.start <= result.end <= @chunks.size
  claim every at, chunk in @chunks {
    (result.start <= at < result.end)
      == (max(span.start, chunk.span.start) < min(span.end, chunk.span.end))
  }

  proof chunks_are_in_order(self)
  if span.start >= span.end { return Positions { start: 0, end: 0 } }
  Positions {
    start: @chunks.partition_point(chunk => chunk.span.end <= span.start),
    end: @chunks.partition_point(chunk => chunk.span.start < span.end),
  }
}

// No two chunks overlap, even if they aren't neighbors.
pub proof fn chunks_are_in_order(index: Index) {
  claim every later in 0..index.chunks.size {
    every earlier in 0..later {
      index.chunks[earlier].span.end <= index.chunks[later].span.start
    }
  }
}
