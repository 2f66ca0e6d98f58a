// Cuts a stream of samples into chunks, and finds the edges as it goes.
pub module

part cutting_lemmas

import index/ordering { is_ascending }
import waveform/edges { Edge, Point }
import waveform/settling { Band, Follower }
import waveform/times { Span, Time }
import waveform/volts { Voltage }

pub type SampleCount = Int where it >= 1

// `voltages` has a row for each time, and each row has a voltage for each signal.
pub data Samples { times: List<Time>, voltages: List<Voltage> }

// A chunk starts at its first sample, and ends where the next chunk starts. The last one ends a
// picosecond after its last sample. `edges` has a list for each signal, in order of time.
pub data Chunk { span: Span, samples: Samples, edges: List<List<Edge>> }

pub spec fn is_sound(chunk: Chunk) -> Bool {
  chunk.edges.size > 0
    and are_sound(chunk.samples, chunk.span, chunk.edges.size)
    and every found in chunk.edges { edges.are_sound(found, chunk.span) }
}

pub spec fn are_sound(samples: Samples, span: Span, signal_count: Int) -> Bool {
  samples.times.first() == span.start
    and (every time in samples.times { span.start <= time < span.end })
    and (every at in 1..samples.times.size { samples.times[at - 1] < samples.times[at] })
    and samples.voltages.size == samples.times.size * signal_count
}

// What a run of chunks holds, wherever it was cut.
pub spec fn times_in(chunks: [Chunk]) -> [Time] { chunks.flat_map(chunk => chunk.samples.times) }

pub spec fn voltages_in(chunks: [Chunk]) -> [Voltage] {
  chunks.flat_map(chunk => chunk.samples.voltages)
}

pub spec fn edges_in(chunks: [Chunk], signal: Int) -> [Edge] {
  chunks.flat_map(chunk => chunk.edges.get(signal) else [])
}

pub data Sample { time: Time, voltages: List<Voltage> }

pub spec fn points_of(samples: [Sample], signal: Int) -> [Point] {
  samples.map(sample => point(sample, signal))
}

pub spec fn point(sample: Sample, signal: Int) -> Point {
  Point { time: sample.time, level: volts.level(sample.voltages.get(signal) else 0) }
}

// The chunks have each of these samples and each of their edges once, in order, and nothing else.
pub spec fn hold_just(chunks: [Chunk], samples: [Sample], bands: [Band]) -> Bool {
  times_in(chunks) == samples.map(sample => sample.time)
    and voltages_in(chunks) == samples.flat_map(sample => sample.voltages)
    and every signal, band in bands {
      edges_in(chunks, signal) == settling.edges_of(points_of(samples, signal), band)
    }
}

// The chunks without the latest edge of each of these signals.
pub spec fn without_edges(chunks: [Chunk], signals: [Size]) -> [Chunk] {
  signal = signals.last() else return chunks
  without_edge(without_edges(chunks, signals[..signals.size - 1]), signal)
}

pub spec fn without_edge(chunks: [Chunk], signal: Int) -> [Chunk] {
  last = chunks.last() else return []
  earlier = chunks[..chunks.size - 1]
  found = last.edges.get(signal) else []
  if found.size == 0 { return without_edge(earlier, signal) + [last] }
  earlier + [without_last_edge(last, signal)]
}

pub spec fn without_last_edge(chunk: Chunk, signal: Int) -> Chunk {
  require 0 <= signal < chunk.edges.size

  var shortened = chunk
  _ = shortened.edges[signal].pop()
  shortened
}

// A sample needs a picosecond after it, for its chunk to end at.
pub type SampleTime = Int where -times.max_time <= it < times.max_time

// At each sample, the chunks are those of a capture that ends there.
pub type Cutter {
  pub readonly followers: List<Follower>,  // one for each signal
  max_samples: SampleCount,
  pub readonly open: Chunk,
  pub readonly given: ProofOnly<List<Sample>>,  // every sample so far
  // Every chunk that `add` has returned, without the edges that it has withdrawn since.
  pub readonly closed: ProofOnly<List<Chunk>>,
}
  claim hold_just(@closed + [@open], @given, followed_bands(@followers))
  claim @given.last()?.time == @open.span.end - 1
  claim is_sound(@open) and @open.samples.times.last() == @open.span.end - 1
  claim @followers.size == @open.edges.size
  claim every signal, follower in @followers { follower.points == points_of(@given, signal) }
  claim every signal, found in @open.edges { leads_to_side(found, @followers[signal]) }

// A signal's latest edge leads to the side that it's on now.
spec fn leads_to_side(found: [Edge], follower: Follower) -> Bool {
  edge = found.last() else return true
  edge.is_rising == (follower.latest.level >= follower.band.threshold)
}

pub spec fn followed_bands(followers: [Follower]) -> [Band] {
  followers.map(follower => follower.band)
}

// Starts at a capture's first sample.
pub fn Cutter.new(
  bands: [Band],
  max_samples: SampleCount,
  time: SampleTime,
  voltages: [Voltage],
) -> Cutter {
  require voltages.size == bands.size, bands.size > 0
  claim result.open.span.start == time and result.open.span.end == time + 1
  claim result.open.edges.size == bands.size and followed_bands(result.followers) == bands
  claim result.given == [Sample { time, voltages }] and result.closed.size == 0

  Cutter {
    followers: List.filled_by(bands.size, signal => {
      Follower(bands[signal], Point { time, level: volts.level(voltages[signal]) })
    }),
    max_samples,
    open: chunk_of_one(time, voltages, List.filled(voltages.size, List<Edge>())),
    given: proof_only([Sample { time, voltages }]),
    closed: proof_only([]),
  }
}

fn chunk_of_one(time: SampleTime, voltages: [Voltage], take edges: List<List<Edge>>) -> Chunk {
  Chunk {
    span: Span { start: time, end: time + 1 },
    samples: Samples { times: [time], voltages: copy voltages },
    edges,
  }
}

// What one more sample does to the chunks before the open one.
pub data Progress {
  // the signals whose latest edge, in an earlier chunk, wasn't one after all
  withdrawn: List<Size>,
  full: Chunk?,  // the chunk that was open, if this sample had to open another
}

// Adds the next sample.
pub fn Cutter.add(edit self, time: SampleTime, voltages: [Voltage]) -> Progress {
  proved require time >= @open.span.end, voltages.size == @followers.size
  claim @open.span.end == time + 1 and @open.edges.size == old @open.edges.size
  claim @given == old @given + [Sample { time, voltages }]
  claim followed_bands(@followers) == followed_bands(old @followers)
  claim if result.full is none {
    @open.span.start == old @open.span.start
      and @closed == without_edges(old @closed, result.withdrawn)
  }

  // The full chunk and the new one cover the time so far, with no gap and no overlap.
  claim if result.full is some(full) {
    full.span.start == old @open.span.start
      and full.span.start < full.span.end
      and full.span.end == @open.span.start
      and full.edges.size == @open.edges.size
  }

  claim if result.full is some(full) {
    is_sound(full) and @closed == without_edges(old @closed, result.withdrawn) + [full]
  }

  spec was = @open
  spec followers_were = @followers
  spec sample = Sample { time, voltages }
  withdrawn =
    update_edges(edit @open.edges, edit @followers, proof_only(@open.span), time, voltages)
  @open.span.end = time + 1
  prove followed_bands(@followers) == followed_bands(followers_were)
  prove every signal, follower in @followers {
    follower.points == points_of(@given + [sample], signal)
  }

  full: Chunk? = if @open.samples.times.size >= @max_samples {
    cut(edit @open, time, voltages)
  } else {
    @open.samples.times.push(time)
    @open.samples.voltages.extend(voltages)
    none
  }

  spec newly_closed = listed(full)
  proof one_more_sample(
    @closed,
    was,
    newly_closed + [@open],
    withdrawn,
    @given,
    sample,
    followed_bands(@followers),
  )
  @given = proof_only(@given + [sample])
  @closed = proof_only(without_edges(@closed, withdrawn) + newly_closed)
  Progress { withdrawn, full }
}

spec fn listed(chunk: Chunk?) -> [Chunk] {
  only = chunk else return []
  [only]
}

// Moves each follower on to this sample, and makes its change to the open chunk's edges. Returns
// the signals whose edge to withdraw is in an earlier chunk.
fn update_edges(
  edit found: List<List<Edge>>,
  edit followers: List<Follower>,
  span: ProofOnly<Span>,
  time: SampleTime,
  voltages: [Voltage],
) -> List<Size> {
  proved require found.size == voltages.size, followers.size == voltages.size
  proved require span.start < span.end <= time
  proved require every signal, follower in followers {
    follower.latest.time == span.end - 1
      and edges.are_sound(found[signal], span)
      and leads_to_side(found[signal], follower)
  }

  claim found.size == voltages.size and followers.size == voltages.size and is_ascending(result)
  claim every signal in 0..voltages.size {
    is_updated(signal, old found, found, old followers, followers, result, span, time, voltages)
  }

  var withdrawn = List<Size>()
  for signal, voltage in voltages {
    invariant is_ascending(withdrawn) and every done in withdrawn { done < signal }
    invariant every at in signal..voltages.size {
      found[at] == (old found)[at] and identical(followers[at], (old followers)[at])
    }

    invariant every at in 0..signal {
      is_updated(at, old found, found, old followers, followers, withdrawn, span, time, voltages)
    }

    match followers[signal].add(Point { time, level: volts.level(voltage) }) {
      :nothing => {}
      :add(edge) => found[signal].push(edge)
      :withdraw_last => if found[signal].pop() is none { withdrawn.push(signal) }
    }
  }

  withdrawn
}

// Ends the open chunk just before this sample, and returns it. An edge at the very time of the
// sample goes with the sample, into the new open chunk.
fn cut(edit open: Chunk, time: SampleTime, voltages: [Voltage]) -> Chunk {
  proved require open.span.start < time, open.span.end == time + 1
  proved require every found in open.edges { edges.are_sound(found, open.span) }
  claim result.span == Span { start: old open.span.start, end: time }
    and result.samples == old open.samples
  claim open.span == Span { start: time, end: time + 1 }
  claim open.samples.times == [time] and open.samples.voltages == voltages
  claim result.edges.size == old open.edges.size and open.edges.size == old open.edges.size
  claim every signal, found in old open.edges {
    result.edges[signal] + open.edges[signal] == found
      and edges.are_sound(result.edges[signal], result.span)
      and edges.are_sound(open.edges[signal], open.span)
  }

  prove every found in open.edges { splits_at(found, open.span, time) } by {
    sound_edges_split(found, open.span, time)
  }

  carried = open.edges.map(found => found.filter(edge => edge.time >= time))
  var full = replace(edit open, chunk_of_one(time, voltages, carried))
  full.span.end = time
  full.edges = full.edges.map(found => found.filter(edge => edge.time < time))
  full
}

// Returns the capture's last chunk.
pub fn Cutter.finish(take self) -> Chunk {
  claim result == old @open and is_sound(result)

  take @open
}
