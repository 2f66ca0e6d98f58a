// Cuts a stream of samples into chunks, and finds the edges as it goes.
pub module

import waveform/edges { Edge, Point }
import waveform/times { Span, Time }
import waveform/volts { Level, Voltage }

pub type SampleCount = Int where it >= 1

// `voltages` has a row for each time, and each row has a voltage for each signal.
pub data Samples { times: List<Time>, voltages: List<Voltage> }

// A chunk starts at its first sample, and ends where the next chunk starts. The last one ends a
// picosecond after its last sample. `edges` has a list for each signal, in order of time.
pub data Chunk { span: Span, samples: Samples, edges: List<List<Edge>> }

pub spec fn is_sound(chunk: Chunk) -> Bool {
  chunk.span.start < chunk.span.end
    and (every time in chunk.samples.times { chunk.span.start <= time < chunk.span.end })
    and (every at in 1..chunk.samples.times.size {
      chunk.samples.times[at - 1] < chunk.samples.times[at]
    })
    and chunk.samples.voltages.size == chunk.samples.times.size * chunk.edges.size
    and every found in chunk.edges { edges.are_sound(found, chunk.span) }
}

// A sample needs a picosecond after it, for its chunk to end at.
pub type SampleTime = Int where -times.max_time <= it < times.max_time

pub type Cutter {
  thresholds: List<Level>,
  max_samples: SampleCount,
  levels: List<Level>,  // of the latest sample
  pub readonly open: Chunk,
}
  claim is_sound(@open) and @open.samples.times.last() == @open.span.end - 1
  claim @thresholds.size == @open.edges.size and @levels.size == @open.edges.size
  // A signal's latest edge leads to the side that it's on now.
  claim every signal, found in @open.edges {
    if found.last() is some(edge) { edge.is_rising == (@levels[signal] >= @thresholds[signal]) }
  }

// Starts at a capture's first sample.
pub fn Cutter.new(
  thresholds: [Voltage],
  max_samples: SampleCount,
  time: SampleTime,
  voltages: [Voltage],
) -> Cutter {
  require voltages.size == thresholds.size
  claim result.open.span.start == time and result.open.span.end == time + 1
  claim result.open.edges.size == thresholds.size

  Cutter {
    thresholds: thresholds.map(volts.level),
    max_samples,
    levels: voltages.map(volts.level),
    open: chunk_of_one(time, voltages, List.filled(voltages.size, List<Edge>())),
  }
}

fn chunk_of_one(time: SampleTime, voltages: [Voltage], take edges: List<List<Edge>>) -> Chunk {
  Chunk {
    span: Span { start: time, end: time + 1 },
    samples: Samples { times: [time], voltages: copy voltages },
    edges,
  }
}

// Adds the next sample. If the open chunk was full, it's returned, and this sample opens another.
pub fn Cutter.add(edit self, time: SampleTime, voltages: [Voltage]) -> Chunk? {
  require time >= @open.span.end, voltages.size == @thresholds.size
  claim @open.span.end == time + 1 and @open.edges.size == old @open.edges.size
  claim if result is none { @open.span.start == old @open.span.start }

  // The full chunk and the new one cover the time so far, with no gap and no overlap.
  claim if result is some(full) {
    full.span.start == old @open.span.start
      and full.span.start < full.span.end
      and full.span.end == @open.span.start
      and full.edges.size == @open.edges.size
  }

  claim if result is some(full) { is_sound(full) }

  previous_time = @open.span.end - 1
  @open.span.end = time + 1
  for signal, voltage in voltages {
    before = Point { time: previous_time, level: @levels[signal] }
    after = Point { time, level: volts.level(voltage) }
    if edges.between(before, after, @thresholds[signal]) is some(edge) {
      @open.edges[signal].push(edge)
    }

    @levels[signal] = after.level
  }

  if @open.samples.times.size >= @max_samples { return cut(edit @open, time, voltages) }
  @open.samples.times.push(time)
  @open.samples.voltages.extend(voltages)
  none
}

// Ends the open chunk just before this sample, and returns it. An edge at the very time of the
// sample goes with the sample, into the new open chunk.
fn cut(edit open: Chunk, time: SampleTime, voltages: [Voltage]) -> Chunk {
  carried = open.edges.map(found => found.filter(edge => edge.time >= time))
  var full = replace(edit open, chunk_of_one(time, voltages, carried))
  full.span.end = time
  full.edges = full.edges.map(found => found.filter(edge => edge.time < time))
  full
}

// Returns the capture's last chunk.
pub fn Cutter.finish(take self) -> Chunk { take @open }
