// The bytes of a chunk's file: a section of edges for each signal, and then one of samples. The
// index has each section's size and checksum, so a query reads only the edges of its two signals.
pub module

import bytes { Bytes }
import xxh
import index/tiling { Entry, Section }
import waveform/edges { Edge }
import waveform/times { Span, Time }
import waveform/volts { Voltage }
import ./cutting { Chunk, Samples }

// Each time is saved as its gap from the one before, or from the chunk's start. Edges alternate, so
// only the first one's direction is saved.
data SavedEdges { starts_rising: Bool, gaps: List<Int> }
SavedEdges is Bytes { is_saved = true }

// Samples are usually evenly spaced, so a run of equal gaps is saved once, with its length.
data SavedSamples { gaps: List<Int>, run_lengths: List<Size>, voltages: List<Voltage> }
SavedSamples is Bytes { is_saved = true }

pub data Encoded { contents: List<u8>, entry: Entry }

pub fn encode(chunk: Chunk) -> Encoded {
  // Only a sound chunk can be read back.
  proved require cutting.is_sound(chunk)
  claim result.entry.span == chunk.span and result.entry.edges.size == chunk.edges.size

  var contents = List<u8>()
  sections = chunk.edges.map(found => {
    add_section(edit contents, encode_edges(chunk.span, found), found.size)
  })

  samples =
    add_section(edit contents, encode_samples(chunk.span, chunk.samples), chunk.samples.times.size)
  Encoded { contents, entry: Entry { span: chunk.span, edges: sections, samples } }
}

fn add_section(edit contents: List<u8>, section: [u8], count: Size) -> Section {
  contents.extend(section)
  Section { count, size: section.size, checksum: xxh.xxh64(section) }
}

fn encode_edges(span: Span, found: [Edge]) -> List<u8> {
  var gaps = List<Int>(), previous = span.start
  for edge in found {
    gaps.push(edge.time - previous)
    previous = edge.time
  }

  bytes.encode(SavedEdges { starts_rising: found.first()?.is_rising == true, gaps })
}

fn encode_samples(span: Span, samples: Samples) -> List<u8> {
  var gaps = List<Int>(), run_lengths = List<Size>(), previous = span.start
  for time in samples.times {
    if gaps.last() == time - previous {
      run_lengths[run_lengths.size - 1] += 1
    } else {
      gaps.push(time - previous)
      run_lengths.push(1)
    }

    previous = time
  }

  bytes.encode(SavedSamples { gaps, run_lengths, voltages: samples.voltages })
}

// Returns where a signal's edges start in the file. The samples come after the last signal's.
pub fn section_offset(entry: Entry, signal: Size) -> Int {
  entry.edges[..signal].sum(section => section.size)
}

// Returns none if these aren't the bytes of the section that the index describes.
pub fn decode_edges(span: Span, section: Section, contents: [u8]) -> List<Edge>? {
  claim if result is some(found) { found.size == section.count and edges.are_sound(found, span) }

  if xxh.xxh64(contents) != section.checksum { return none }
  saved = try bytes.try_decode<SavedEdges>(contents)
  if saved.gaps.size != section.count { return none }

  var found = List<Edge>(), time = span.start, is_rising = saved.starts_rising
  for at, gap in saved.gaps {
    invariant found.size == at and edges.are_sound(found, span) and span.start <= time
    invariant if found.last() is some(last) { last.time == time and last.is_rising != is_rising }

    time = try step(span, time, gap)
    found.push(Edge { time, is_rising })
    is_rising = not is_rising
  }

  found
}

// Returns none if these aren't the bytes of the entry's samples.
pub fn decode_samples(entry: Entry, contents: [u8]) -> Samples? {
  claim if result is some(samples) {
    entry.edges.size > 0
      and samples.times.size == entry.samples.count
      and cutting.are_sound(samples, entry.span, entry.edges.size)
  }

  if xxh.xxh64(contents) != entry.samples.checksum { return none }
  SavedSamples { gaps, run_lengths, voltages } = try bytes.try_decode<SavedSamples>(contents)
  if gaps.size != run_lengths.size { return none }
  if entry.samples.count.checked_mul(entry.edges.size) != voltages.size { return none }

  var times = List<Time>(), time = entry.span.start
  for run, gap in gaps {
    invariant lead_up_to(times, time, entry.span)

    if run_lengths[run] > voltages.size - times.size { return none }
    for _ in 0..run_lengths[run] {
      invariant lead_up_to(times, time, entry.span)

      // The first sample is at the chunk's start, and each of the others is later than the last.
      if (gap == 0) != times.is_empty() { return none }
      time = try step(entry.span, time, gap)
      times.push(time)
    }
  }

  if times.is_empty() or times.size != entry.samples.count { return none }
  Samples { times, voltages }
}

// The times go up from the span's start to `latest`, inside the span.
spec fn lead_up_to(times: [Time], latest: Time, span: Span) -> Bool {
  (times.first() else span.start) == span.start
    and (times.last() else span.start) == latest
    and (every time in times { span.start <= time < span.end })
    and every at in 1..times.size { times[at - 1] < times[at] }
}

// Returns none if the gap leads backward, or out of the span.
fn step(span: Span, time: Time, gap: Int) -> Time? {
  if 0 <= gap < span.end - time { time + gap } else { none }
}

const file_suffix = ".chunk"

// A file is named for its start and its contents. So a new chunk never overwrites a different one
// that the index still lists, and the same chunk always gets the same name.
pub fn file_name(entry: Entry) -> Text {
  var checksums = List<u8>()
  for section in entry.edges + [entry.samples] { checksums.put_le64(section.checksum) }
  "t{entry.span.start}ps-{xxh.xxh64(checksums).hex(16)}{file_suffix}"
}

pub fn is_file_name(name: Str) -> Bool { name.starts_with("t") and name.ends_with(file_suffix) }
