// The bytes of a chunk's file: a section of edges for each signal, and then one of samples. The
// index has each section's size and checksum, so a query reads only the edges of its two signals.
pub module

part encoding_lemmas

import bytes { Bytes }
import codec
import xxh
import index/tiling { Entry, Section }
import waveform/edges { Edge }
import waveform/times { Span, Time }
import waveform/volts { Voltage }
import ./cutting { Chunk, Samples }

// Each time is saved as its gap from the one before, or from the chunk's start. Edges alternate, so
// only the first one's direction is saved. The chunk's edges are the first of these, as many as the
// index counts, so its last edge can be withdrawn without writing the file again.
data SavedEdges { starts_rising: Bool, gaps: List<Int> }
SavedEdges is Bytes { is_saved = true }

// Samples are usually evenly spaced, so a run of equal gaps is saved once, with its length.
data SavedSamples { gaps: List<Int>, run_lengths: List<Size>, voltages: List<Voltage> }
SavedSamples is Bytes { is_saved = true }

// Whether these are the bytes of this chunk's file, and the entry describes them.
pub spec fn spells(contents: [u8], entry: Entry, chunk: Chunk) -> Bool {
  entry.span == chunk.span
    and entry.edges.size == chunk.edges.size
    and contents.size == start_of(entry.edges, entry.edges.size) + entry.samples.size
    and spells_samples(contents[start_of(entry.edges, entry.edges.size)..], entry, chunk.samples)
    and spells_signals(contents, entry.edges, chunk)
}

pub spec fn is_entry_of(entry: Entry, chunk: Chunk) -> Bool {
  any contents: List<u8> { spells(contents, entry, chunk) }
}

// Each entry describes its chunk's file. Such an entry has to come from saving a chunk.
pub spec fn are_entries_of(entries: [Entry], chunks: [Chunk]) -> Bool {
  entries.size == chunks.size and every at, entry in entries { is_entry_of(entry, chunks[at]) }
}

// The contents start with these sections, which have the edges of the chunk's first signals.
pub spec fn spells_signals(contents: [u8], sections: [Section], chunk: Chunk) -> Bool {
  sections.size <= chunk.edges.size and every signal, section in sections {
    start = start_of(sections, signal)
    start + section.size <= contents.size
      and spells_edges(
        contents[start..start + section.size],
        chunk.span,
        section,
        chunk.edges[signal],
      )
  }
}

pub spec fn start_of(sections: [Section], signal: Int) -> Int {
  require 0 <= signal <= sections.size
  claim result >= 0

  sections[..signal].sum(section => section.size)
}

// Whether these bytes, which the index describes by `section`, stand for these edges.
pub spec fn spells_edges(contents: [u8], span: Span, section: Section, found: [Edge]) -> Bool {
  is_section_of(section, contents, found.size)
    and edges.are_sound(found, span)
    and any saved: SavedEdges {
      bytes.spells(contents, saved) and stands_for_edges(saved, span, found)
    }
}

// The same, for a chunk's samples.
pub spec fn spells_samples(contents: [u8], entry: Entry, samples: Samples) -> Bool {
  is_section_of(entry.samples, contents, samples.times.size)
    and entry.edges.size > 0
    and cutting.are_sound(samples, entry.span, entry.edges.size)
    and any saved: SavedSamples {
      bytes.spells(contents, saved)
        and saved.voltages == samples.voltages
        and stands_for_times(saved, entry.span, samples.times)
    }
}

spec fn is_section_of(section: Section, contents: [u8], count: Int) -> Bool {
  section.count == count
    and section.size == contents.size
    and section.checksum == xxh.xxh64_spec(contents, 0)
}

spec fn stands_for_edges(saved: SavedEdges, span: Span, found: [Edge]) -> Bool {
  saved.gaps.size >= found.size
    and (found.size == 0 or saved.starts_rising == found[0].is_rising)
    and every at, edge in found {
      saved.gaps[at] == edge.time - (if at == 0 { span.start } else { found[at - 1].time })
    }
}

spec fn stands_for_times(saved: SavedSamples, span: Span, times: [Time]) -> Bool {
  saved.gaps.size == saved.run_lengths.size
    and are_gaps(expanded(saved.gaps, saved.run_lengths), span, times)
}

spec fn are_gaps(gaps: [Int], span: Span, times: [Time]) -> Bool {
  gaps.size == times.size and every at, gap in gaps {
    gap == times[at] - (if at == 0 { span.start } else { times[at - 1] })
  }
}

// Each gap, as many times as its run is long.
spec fn expanded(gaps: [Int], run_lengths: [Size]) -> [Int] {
  claim if gaps.size == run_lengths.size { result.size == run_lengths.sum() }

  if gaps.size == 0 or gaps.size != run_lengths.size { return [] }
  last = gaps.size - 1
  expanded(gaps[..last], run_lengths[..last]) + repeated(gaps[last], run_lengths[last])
}

spec fn repeated(gap: Int, count: Int) -> [Int] {
  claim result.size == max(count, 0) and every each in result { each == gap }

  if count <= 0 { [] } else { repeated(gap, count - 1) + [gap] }
}

pub data Encoded { contents: List<u8>, entry: Entry }

pub fn encode(chunk: Chunk) -> Encoded {
  // Only a sound chunk can be read back.
  proved require cutting.is_sound(chunk)
  claim spells(result.contents, result.entry, chunk)

  var contents = List<u8>(), sections = List<Section>()
  for signal, found in chunk.edges {
    invariant sections.size == signal and contents.size == start_of(sections, signal)
    invariant spells_signals(contents, sections, chunk)

    encoded = encode_edges(chunk.span, found)
    section = add_section(edit contents, encoded, found.size)
    sections.push(section)
  }

  samples =
    add_section(edit contents, encode_samples(chunk.span, chunk.samples), chunk.samples.times.size)
  Encoded { contents, entry: Entry { span: chunk.span, edges: sections, samples } }
}

fn add_section(edit contents: List<u8>, section: [u8], count: Size) -> Section {
  claim contents == old contents + section and is_section_of(result, section, count)

  contents.extend(section)
  Section { count, size: section.size, checksum: xxh.xxh64(section) }
}

fn encode_edges(span: Span, found: [Edge]) -> List<u8> {
  claim any saved: SavedEdges {
    bytes.spells(result, saved) and stands_for_edges(saved, span, found)
  }

  var gaps = List<Int>(), previous = span.start
  for at, edge in found {
    invariant gaps.size == at
      and previous == (if at == 0 { span.start } else { found[at - 1].time })
    invariant every done, gap in gaps {
      gap == found[done].time - (if done == 0 { span.start } else { found[done - 1].time })
    }

    gaps.push(edge.time - previous)
    previous = edge.time
  }

  bytes.encode(SavedEdges { starts_rising: found.first()?.is_rising == true, gaps })
}

fn encode_samples(span: Span, samples: Samples) -> List<u8> {
  claim any saved: SavedSamples {
    bytes.spells(result, saved)
      and saved.voltages == samples.voltages
      and stands_for_times(saved, span, samples.times)
  }

  var gaps = List<Int>(), run_lengths = List<Size>(), previous = span.start
  for at, time in samples.times {
    invariant gaps.size == run_lengths.size
      and previous == (if at == 0 { span.start } else { samples.times[at - 1] })
    invariant are_gaps(expanded(gaps, run_lengths), span, samples.times[..at])

    if gaps.last() == time - previous {
      run_lengths[run_lengths.size - 1] += 1
    } else {
      gaps.push(time - previous)
      run_lengths.push(1)
    }

    previous = time
  }

  bytes.encode(SavedSamples { gaps, run_lengths, voltages: samples.voltages })
}

// Takes each of these signals' latest edge out of the saved chunks. Their files stay as they are.
pub fn withdraw_edges(edit entries: List<Entry>, signals: [Size]) {
  claim have_same_shape(entries, old entries)
  claim every chunks: List<Chunk> {
    if are_entries_of(old entries, chunks) {
      are_entries_of(entries, cutting.without_edges(chunks, signals))
    }
  }

  for done, signal in signals {
    invariant every chunks: List<Chunk> {
      if are_entries_of(old entries, chunks) {
        are_entries_of(entries, cutting.without_edges(chunks, signals[..done]))
      }
    }

    at = entries.find_last_where(entry => entry.edges[signal].count > 0)
      else panic("only an edge that was saved is withdrawn")
    spec were = entries
    entries[at].edges[signal].count -= 1
    prove every chunks: List<Chunk> {
      if are_entries_of(old entries, chunks) {
        are_entries_of(entries, cutting.without_edges(chunks, signals[..done + 1]))
      }
    } by {
      withdraws_from_last(were, entries, cutting.without_edges(chunks, signals[..done]), at, signal)
    }
  }
}

pub spec fn have_same_shape(entries: [Entry], others: [Entry]) -> Bool {
  entries.size == others.size and every at, entry in entries {
    entry.span == others[at].span and entry.edges.size == others[at].edges.size
  }
}

// Returns where a signal's edges start in the file. The samples come after the last signal's.
pub fn section_offset(entry: Entry, signal: Size) -> Int {
  require signal <= entry.edges.size
  claim result == start_of(entry.edges, signal)

  entry.edges[..signal].sum(section => section.size)
}

// Returns none if these aren't the bytes of the section that the index describes.
pub fn decode_edges(span: Span, section: Section, contents: [u8]) -> List<Edge>? {
  claim if result is some(found) { found.size == section.count and edges.are_sound(found, span) }
  claim every original: List<Edge> {
    if spells_edges(contents, span, section, original) { result == original }
  }

  if xxh.xxh64(contents) != section.checksum { return none }
  saved = try bytes.try_decode<SavedEdges>(contents)
  if saved.gaps.size < section.count { return none }

  var found = List<Edge>(), time = span.start, is_rising = saved.starts_rising
  for at, gap in saved.gaps[..section.count] {
    invariant found.size == at and edges.are_sound(found, span) and span.start <= time
    invariant if found.last() is some(last) { last.time == time and last.is_rising != is_rising }
    invariant every original: List<Edge> {
      if original.size == section.count
          and edges.are_sound(original, span)
          and stands_for_edges(saved, span, original) {
        found == original[..at]
          and (at > 0 or (time == span.start and is_rising == saved.starts_rising))
      }
    }

    time = try step(span, time, gap)
    found.push(Edge { time, is_rising })
    is_rising = not is_rising
  }

  found
}

// Returns none if these aren't the bytes of the entry's samples.
pub fn decode_samples(entry: Entry, contents: [u8]) -> Samples? {
  claim if result is some(samples) {
    entry.edges.size > 0
      and samples.times.size == entry.samples.count
      and cutting.are_sound(samples, entry.span, entry.edges.size)
  }

  claim every original: Samples {
    if spells_samples(contents, entry, original) { result == original }
  }

  if xxh.xxh64(contents) != entry.samples.checksum { return none }
  saved = try bytes.try_decode<SavedSamples>(contents)
  if entry.samples.count.checked_mul(entry.edges.size) != saved.voltages.size { return none }

  times = try decode_times(entry.span, saved)
  if times.is_empty() or times.size != entry.samples.count { return none }
  Samples { times, voltages: take saved.voltages }
}

// Returns none if there would be more times than voltages, so a small file can't fill the memory.
fn decode_times(span: Span, saved: SavedSamples) -> List<Time>? {
  claim if result is some(times) { lead_up_to(times, times.last() else span.start, span) }
  claim every original: List<Time> {
    if is_readable(saved, span, original) { result == original }
  }

  if saved.gaps.size != saved.run_lengths.size { return none }

  var times = List<Time>(), time = span.start
  for run, gap in saved.gaps {
    invariant lead_up_to(times, time, span) and times.size == saved.run_lengths[..run].sum()
    invariant every original: List<Time> {
      if is_readable(saved, span, original) { times.is_prefix_of(original) }
    }

    proof run_is_in_place(saved.gaps, saved.run_lengths, run)
    if saved.run_lengths[run] > saved.voltages.size - times.size { return none }
    for done in 0..saved.run_lengths[run] {
      invariant lead_up_to(times, time, span)
        and times.size == saved.run_lengths[..run].sum() + done
      invariant every original: List<Time> {
        if is_readable(saved, span, original) { times.is_prefix_of(original) }
      }

      // The first sample is at the chunk's start, and each of the others is later than the last.
      if (gap == 0) != times.is_empty() { return none }
      time = try step(span, time, gap)
      times.push(time)
    }
  }

  times
}

spec fn is_readable(saved: SavedSamples, span: Span, times: [Time]) -> Bool {
  stands_for_times(saved, span, times)
    and times.size <= saved.voltages.size
    and lead_up_to(times, times.last() else span.start, span)
}

// The times go up from the span's start to `latest`, inside the span.
spec fn lead_up_to(times: [Time], latest: Time, span: Span) -> Bool {
  (times.first() else span.start) == span.start
    and (times.last() else span.start) == latest
    and (every time in times { span.start <= time < span.end })
    and every at in 1..times.size { times[at - 1] < times[at] }
}

// Returns none if the gap leads backward, or out of the span.
fn step(span: Span, time: Time, gap: Int) -> Time? {
  if 0 <= gap < span.end - time { time + gap } else { none }
}

const file_suffix = ".chunk"

// A file is named for its start and its contents. So a new chunk never overwrites a different one
// that the index still lists, and the same chunk always gets the same name.
pub fn file_name(entry: Entry) -> Text {
  var checksums = List<u8>()
  for section in entry.edges + [entry.samples] { checksums.put_le64(section.checksum) }
  name_for(entry.span.start, xxh.xxh64(checksums))
}

fn name_for(start: Int, hash: u64) -> Text { "t{start}ps-{hash.hex(16)}{file_suffix}" }

// Whether this is exactly the name that a chunk with some start and hash would get.
pub fn is_file_name(name: Str) -> Bool {
  (start_text, some(hash_text)) =
    name.trim_prefix("t").trim_suffix(file_suffix).cut_text("ps-") else return false
  start = start_text.to_int() else return false
  hash = codec.from_hex(hash_text)?.be64(0) else return false
  name == name_for(start, hash)
}
