// Turns a stream of samples into saved chunks and their index.
pub module

import index/tiling { Entry, Index, Signal }
import waveform/settling { Band }
import waveform/volts { Voltage }
import ./cutting { Chunk, Cutter, Sample, SampleCount, SampleTime }
import ./encoding
import ./sample_hash { SampleHasher }
import ./store { Capture }

// The index runs from the first sample to just after the last, and its chunks hold just the
// samples, and their edges in its bands.
pub spec fn stores_just(index: Index, chunks: [Chunk], samples: [Sample]) -> Bool {
  samples.size > 0
    and index.span().start == samples[0].time
    and index.span().end == samples[samples.size - 1].time + 1
    and encoding.are_entries_of(index.chunks, chunks)
    and cutting.hold_just(chunks, samples, recorded_bands(index.signals))
    // Each crossing is either stored as an edge, or counted as ignored.
    and every at, signal in index.signals {
      cutting.edges_in(chunks, at).size + signal.ignored_crossings
        == settling.crossings_of(cutting.points_of(samples, at), volts.level(signal.threshold)).size
    }
}

// This doesn't call `band_of`, so that the claims check it.
spec fn recorded_bands(signals: [Signal]) -> [Band] {
  signals.map(signal => Band {
    threshold: volts.level(signal.threshold),
    hysteresis: volts.level(signal.hysteresis),
  })
}

// Saves each chunk as it fills, so that only one is in memory.
pub type Writer {
  pub readonly signals: List<Signal>,
  chunk_samples: SampleCount,
  cutter: Cutter? = none,     // none until the first sample
  entries: List<Entry> = [],  // of the chunks that have been saved
  hasher: SampleHasher = SampleHasher(),
}

// It has been given just these samples, and has saved every chunk that's full. This isn't a claim
// on the type, since a save that fails leaves it false.
pub spec fn Writer.has_taken(self, samples: [Sample]) -> Bool {
  cutter = @cutter else return @entries.size == 0 and samples.size == 0
  cutter.given == samples
    and cutting.followed_bands(cutter.followers) == recorded_bands(@signals)
    and encoding.are_entries_of(@entries, cutter.closed)
    and tiling.tiles(@entries, cutter.given[0].time, cutter.open.span.start, @signals.size)
}

pub spec fn Writer.samples(self) -> [Sample] {
  cutter = @cutter else return []
  cutter.given
}

// The chunks of a capture that ends at the latest sample.
pub spec fn Writer.chunks(self) -> [Chunk] {
  cutter = @cutter else return []
  cutter.closed + [cutter.open]
}

pub fn Writer.new(take signals: List<Signal>, chunk_samples: SampleCount) -> Writer {
  Writer { signals, chunk_samples }
}

// This runs for every sample, and an ingest is a few percent slower unless it's inline.
pub inline fn Writer.add(edit self, capture: Capture, time: SampleTime, voltages: [Voltage]) {
  proved require @has_taken(@samples()), voltages.size == @signals.size
  proved require if @samples().last() is some(latest) { latest.time < time }
  claim @signals == old @signals
  claim if succeeds {
    @has_taken((old self).samples() + [Sample { time, voltages }])
  }

  @hasher.add(time, voltages)
  if edit @cutter is some(cutter) {
    progress = cutter.add(time, voltages)
    encoding.withdraw_edges(edit @entries, progress.withdrawn)
    if progress.full is some(full) { @entries.push(capture.save_chunk(full)) }
  } else {
    prove @signals.map(band_of) == recorded_bands(@signals)
    @cutter = Cutter(@signals.map(band_of), @chunk_samples, time, voltages)
  }
}

fn band_of(signal: Signal) -> Band {
  Band { threshold: volts.level(signal.threshold), hysteresis: volts.level(signal.hysteresis) }
}

// Saves the last chunk, and returns the index, or none if there were no samples.
pub fn Writer.finish(take self, capture: Capture) -> Index? {
  proved require @has_taken(@samples())
  claim if succeeds and result is some(index) {
    stores_just(index, (old self).chunks(), (old self).samples())
  }

  var Writer { signals, cutter, entries, hasher, .. } = take self
  finished = try take cutter
  counted = List.filled_by(signals.size, at => {
    Signal { ..signals[at], ignored_crossings: finished.followers[at].ignored }
  })

  prove recorded_bands(counted) == recorded_bands(signals)
  entries.push(capture.save_chunk(finished.finish()))
  Index(counted, entries, hasher.digest())
}
