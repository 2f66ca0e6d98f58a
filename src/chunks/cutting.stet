// Cuts a stream of samples into chunks, and finds the edges as it goes.
pub module

part cutting_lemmas

import waveform/edges { Edge, Point }
import waveform/times { Span, Time }
import waveform/volts { Level, Voltage }

pub type SampleCount = Int where it >= 1

// `voltages` has a row for each time, and each row has a voltage for each signal.
pub data Samples { times: List<Time>, voltages: List<Voltage> }

// A chunk starts at its first sample, and ends where the next chunk starts. The last one ends a
// picosecond after its last sample. `edges` has a list for each signal, in order of time.
pub data Chunk { span: Span, samples: Samples, edges: List<List<Edge>> }

pub spec fn is_sound(chunk: Chunk) -> Bool {
  chunk.edges.size > 0
    and are_sound(chunk.samples, chunk.span, chunk.edges.size)
    and every found in chunk.edges { edges.are_sound(found, chunk.span) }
}

pub spec fn are_sound(samples: Samples, span: Span, signal_count: Int) -> Bool {
  samples.times.first() == span.start
    and (every time in samples.times { span.start <= time < span.end })
    and (every at in 1..samples.times.size { samples.times[at - 1] < samples.times[at] })
    and samples.voltages.size == samples.times.size * signal_count
}

// What a run of chunks holds, wherever it was cut.
pub spec fn times_in(chunks: [Chunk]) -> [Time] { chunks.flat_map(chunk => chunk.samples.times) }

pub spec fn voltages_in(chunks: [Chunk]) -> [Voltage] {
  chunks.flat_map(chunk => chunk.samples.voltages)
}

pub spec fn edges_in(chunks: [Chunk], signal: Int) -> [Edge] {
  chunks.flat_map(chunk => chunk.edges.get(signal) else [])
}

pub data Sample { time: Time, voltages: List<Voltage> }

// A signal's edges in a whole capture: those between each sample and the next.
pub spec fn edges_of(samples: [Sample], signal: Int, threshold: Level) -> [Edge] {
  if samples.size < 2 { return [] }
  edges_of(samples[..samples.size - 1], signal, threshold) + crossing(
    point(samples[samples.size - 2], signal),
    point(samples[samples.size - 1], signal),
    threshold,
  )
}

pub spec fn crossing(before: Point, after: Point, threshold: Level) -> [Edge] {
  if before.time >= after.time { return [] }
  edge = edges.between(before, after, threshold) else return []
  [edge]
}

pub spec fn point(sample: Sample, signal: Int) -> Point {
  Point { time: sample.time, level: volts.level(sample.voltages.get(signal) else 0) }
}

// A signal's edges alternate through the whole capture, so compacting can merge any neighbors.
pub proof fn edges_alternate(samples: [Sample], signal: Int, threshold: Level) {
  require every at in 1..samples.size { samples[at - 1].time < samples[at].time }
  claim edges.alternates(edges_of(samples, signal, threshold))
  claim if edges_of(samples, signal, threshold).last() is some(edge) {
    samples.size > 0
      and edge.is_rising == (point(samples[samples.size - 1], signal).level >= threshold)
  }

  if samples.size >= 2 {
    edges_alternate(samples[..samples.size - 1], signal, threshold)
  }
}

// The chunks have each of these samples and each of their edges once, in order, and nothing else.
pub spec fn hold_just(chunks: [Chunk], samples: [Sample], thresholds: [Level]) -> Bool {
  times_in(chunks) == samples.map(sample => sample.time)
    and voltages_in(chunks) == samples.flat_map(sample => sample.voltages)
    and every signal, threshold in thresholds {
      edges_in(chunks, signal) == edges_of(samples, signal, threshold)
    }
}

// A sample needs a picosecond after it, for its chunk to end at.
pub type SampleTime = Int where -times.max_time <= it < times.max_time

pub type Cutter {
  pub readonly thresholds: List<Level>,
  max_samples: SampleCount,
  levels: List<Level>,  // of the latest sample
  pub readonly open: Chunk,
  pub readonly given: ProofOnly<List<Sample>>,  // every sample so far
  pub readonly closed: ProofOnly<List<Chunk>>,  // every chunk that `add` has returned
}
  claim hold_just(@closed + [@open], @given, @thresholds)
  claim @given.last() is some(latest)
    and latest.time == @open.span.end - 1
    and every signal, level in @levels { point(latest, signal).level == level }
  claim is_sound(@open) and @open.samples.times.last() == @open.span.end - 1
  claim @thresholds.size == @open.edges.size and @levels.size == @open.edges.size
  // A signal's latest edge leads to the side that it's on now.
  claim every signal, found in @open.edges {
    if found.last() is some(edge) { edge.is_rising == (@levels[signal] >= @thresholds[signal]) }
  }

// Starts at a capture's first sample.
pub fn Cutter.new(
  thresholds: [Voltage],
  max_samples: SampleCount,
  time: SampleTime,
  voltages: [Voltage],
) -> Cutter {
  require voltages.size == thresholds.size, thresholds.size > 0
  claim result.open.span.start == time and result.open.span.end == time + 1
  claim result.open.edges.size == thresholds.size
    and result.thresholds == thresholds.map(volts.level)
  claim result.given == [Sample { time, voltages }] and result.closed.size == 0

  Cutter {
    thresholds: thresholds.map(volts.level),
    max_samples,
    levels: voltages.map(volts.level),
    open: chunk_of_one(time, voltages, List.filled(voltages.size, List<Edge>())),
    given: proof_only([Sample { time, voltages }]),
    closed: proof_only([]),
  }
}

fn chunk_of_one(time: SampleTime, voltages: [Voltage], take edges: List<List<Edge>>) -> Chunk {
  Chunk {
    span: Span { start: time, end: time + 1 },
    samples: Samples { times: [time], voltages: copy voltages },
    edges,
  }
}

// Adds the next sample. If the open chunk was full, it's returned, and this sample opens another.
pub fn Cutter.add(edit self, time: SampleTime, voltages: [Voltage]) -> Chunk? {
  proved require time >= @open.span.end, voltages.size == @thresholds.size
  claim @open.span.end == time + 1 and @open.edges.size == old @open.edges.size
  claim @given == old @given + [Sample { time, voltages }] and @thresholds == old @thresholds
  claim if result is none {
    @open.span.start == old @open.span.start and @closed == old @closed
  }

  // The full chunk and the new one cover the time so far, with no gap and no overlap.
  claim if result is some(full) {
    full.span.start == old @open.span.start
      and full.span.start < full.span.end
      and full.span.end == @open.span.start
      and full.edges.size == @open.edges.size
  }

  claim if result is some(full) { is_sound(full) and @closed == old @closed + [full] }

  spec was = @open
  add_edges(edit @open.edges, edit @levels, @thresholds, @open.span.end - 1, time, voltages)
  @open.span.end = time + 1
  spec sample = Sample { time, voltages }
  prove every signal, found in @open.edges {
    edges.are_sound(found, @open.span)
      and (if found.last() is some(edge) {
        edge.is_rising == (@levels[signal] >= @thresholds[signal])
      })
  }

  if @open.samples.times.size >= @max_samples {
    full = cut(edit @open, time, voltages)
    proof one_more_sample(@closed, was, [full, @open], @given, sample, @thresholds)
    @given = proof_only(@given + [sample])
    @closed = proof_only(@closed + [full])
    return full
  }

  @open.samples.times.push(time)
  @open.samples.voltages.extend(voltages)
  proof one_more_sample(@closed, was, [@open], @given, sample, @thresholds)
  @given = proof_only(@given + [sample])
  none
}

// Adds each signal's edge since the previous sample, if it has one, and moves `levels` on.
fn add_edges(
  edit found: List<List<Edge>>,
  edit levels: List<Level>,
  thresholds: [Level],
  previous_time: Time,
  time: Time,
  voltages: [Voltage],
) {
  require previous_time < time
  proved require found.size == voltages.size,
    levels.size == voltages.size,
    thresholds.size == voltages.size
  claim found.size == voltages.size and levels.size == voltages.size
  claim every signal, voltage in voltages {
    levels[signal] == volts.level(voltage)
      and found[signal]
        == (old found)[signal] + crossing(
          Point { time: previous_time, level: (old levels)[signal] },
          Point { time, level: levels[signal] },
          thresholds[signal],
        )
  }

  for signal, voltage in voltages {
    before = Point { time: previous_time, level: levels[signal] }
    after = Point { time, level: volts.level(voltage) }
    if edges.between(before, after, thresholds[signal]) is some(edge) { found[signal].push(edge) }
    levels[signal] = after.level
  }
}

// Ends the open chunk just before this sample, and returns it. An edge at the very time of the
// sample goes with the sample, into the new open chunk.
fn cut(edit open: Chunk, time: SampleTime, voltages: [Voltage]) -> Chunk {
  proved require open.span.start < time, open.span.end == time + 1
  proved require every found in open.edges { edges.are_sound(found, open.span) }
  claim result.span == Span { start: old open.span.start, end: time }
    and result.samples == old open.samples
  claim open.span == Span { start: time, end: time + 1 }
  claim open.samples.times == [time] and open.samples.voltages == voltages
  claim result.edges.size == old open.edges.size and open.edges.size == old open.edges.size
  claim every signal, found in old open.edges {
    result.edges[signal] + open.edges[signal] == found
      and edges.are_sound(result.edges[signal], result.span)
      and edges.are_sound(open.edges[signal], open.span)
  }

  prove every found in open.edges { splits_at(found, open.span, time) } by {
    split_in_order(found, open.span, time)
  }

  carried = open.edges.map(found => found.filter(edge => edge.time >= time))
  var full = replace(edit open, chunk_of_one(time, voltages, carried))
  full.span.end = time
  full.edges = full.edges.map(found => found.filter(edge => edge.time < time))
  full
}

// Returns the capture's last chunk.
pub fn Cutter.finish(take self) -> Chunk {
  claim result == old @open and is_sound(result)

  take @open
}
