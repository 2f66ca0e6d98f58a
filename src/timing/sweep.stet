// Answers a query a chunk at a time. A clock edge is judged with the chunk that contains it,
// against the data edges of that chunk and of its neighbors.
pub module

part sweep_lemmas

import index/ordering { is_ascending }
import index/tiling { Entry, Index }
import waveform/edges { Edge }
import waveform/times { Span, Time }
import ./margins { Limits, Verdict }
import ./stopping { ViolationCount }
import ./summing { Summary }

pub type ActiveEdge = rising | falling | both

// `clock` and `data` are positions among the index's signals.
pub data Query {
  clock: Size,
  data: Size,
  active: ActiveEdge,
  span: Span,
  limits: Limits,
  stop_after: ViolationCount? = none,
}

pub data Unreadable { reason: LogLine }

pub Unreadable is Shown {
  fn text(self) -> LogLine { @reason }
}

pub port StoredEdges {
  // Returns one signal's edges in one chunk, in order of time.
  read(chunk: Size, signal: Size) -> List<Edge> fails Unreadable
}

pub port Findings {
  // Takes the verdicts on one chunk's clock edges.
  add(verdicts: [Verdict])
}

// The claims below are about a signal whose edges in each chunk are `by_chunk`. They suppose that
// every read gave those edges, and that they fit what the index says of them.
pub spec fn is_stored(index: Index, signal: Size, by_chunk: [List<Edge>]) -> Bool {
  reads_gave(signal, by_chunk) and fits_index(index, signal, by_chunk)
}

pub spec fn reads_gave(signal: Size, by_chunk: [List<Edge>]) -> Bool {
  every StoredEdges.read(chunk, asked) returned found {
    if asked == signal { chunk < by_chunk.size and found == by_chunk[chunk] }
  }
}

pub spec fn fits_index(index: Index, signal: Size, by_chunk: [List<Edge>]) -> Bool {
  signal < index.signals.size
    and by_chunk.size == index.chunks.size
    and every chunk, found in by_chunk { fits(found, index.chunks[chunk], signal) }
}

pub spec fn fits(found: [Edge], entry: Entry, signal: Size) -> Bool {
  signal < entry.edges.size
    and found.size == entry.edges[signal].count
    and edges.is_in_order(found)
    and every edge in found { entry.span.start <= edge.time < entry.span.end }
}

pub spec fn joined(by_chunk: [List<Edge>]) -> [Edge] { by_chunk.flat_map(found => found) }

// The times of the clock edges that a query asks about.
pub spec fn asked_times(query: Query, clock: [Edge]) -> [Int] {
  clock
    .filter(
      edge => query.span.start <= edge.time < query.span.end
        and (query.active == :both or edge.is_rising == (query.active == :rising))
    )
    .map(edge => Int(edge.time))
}

spec fn times_of(verdicts: [Verdict]) -> [Int] { verdicts.map(verdict => Int(verdict.time)) }

spec fn reported_times() -> [Int] {
  Findings.add.calls.flat_map(call => times_of(call.args.verdicts))
}

// The times that the same query asks about when it goes on from `continue_from`, if there is one.
pub spec fn left_times(query: Query, continue_from: Time?, clock: [Edge]) -> [Int] {
  start = continue_from else return []
  asked_times(Query { ..query, span: Span { ..query.span, start } }, clock)
}

// Each clock edge in the span is either judged, or left for the query that goes on, and not both.
// A query only says to go on if one is left.
pub spec fn covers_span(judged: [Int], query: Query, continue_from: Time?, clock: [Edge]) -> Bool {
  judged + left_times(query, continue_from, clock) == asked_times(query, clock)
    and (continue_from is none or left_times(query, continue_from, clock).size > 0)
}

spec fn reports_cover_span(index: Index, query: Query, continue_from: Time?) -> Bool {
  every clock: List<List<Edge>> {
    if is_stored(index, query.clock, clock) {
      covers_span(reported_times(), query, continue_from, joined(clock))
    }
  }
}

// A query stops neither before nor after it has the violations that it wants, and goes on from 1 ps
// after its last verdict.
pub spec fn stops_as_asked(summary: Summary, query: Query) -> Bool {
  wanted = query.stop_after else return summary.continue_from is none
  stopping.stops_at(summary.verdicts, wanted)
    and if summary.continue_from is some(start) {
      summing.violations_in(summary.verdicts) >= wanted
        and summary.verdicts.last() is some(last)
        and start == last.time + 1
    }
}

// The summary has one verdict for each clock edge in the span, up to where it says to go on. Each
// is right for the data edges of the whole capture.
pub spec fn is_answer(summary: Summary, index: Index, query: Query) -> Bool {
  summary.limits == query.limits
    and summary.captured == index.span()
    and stops_as_asked(summary, query)
    and every clock: List<List<Edge>> {
      every data: List<List<Edge>> {
        if is_stored(index, query.clock, clock) and is_stored(index, query.data, data) {
          covers_span(times_of(summary.verdicts), query, summary.continue_from, joined(clock))
            and every verdict in summary.verdicts {
              margins.is_right(verdict, joined(data), query.limits)
            }
        }
      }
    }
}

// Reports the verdicts on the span's clock edges, in order of time, and adds them up. It stops once
// it has the violations that `stop_after` asks for.
pub fn run(index: Index, query: Query) -> Summary fails Unreadable uses Findings, StoredEdges {
  require query.clock < index.signals.size, query.data < index.signals.size

  claim if succeeds { is_answer(result, index, query) }

  // Each clock edge in the span gets one verdict, now or on going on, and nothing else gets one.
  claim if succeeds { reports_cover_span(index, query, result.continue_from) }

  // Each verdict is right for the data edges of the whole capture.
  claim before Findings.add(verdicts) {
    every clock: List<List<Edge>> {
      every data: List<List<Edge>> {
        if is_stored(index, query.clock, clock) and is_stored(index, query.data, data) {
          every verdict in verdicts { margins.is_right(verdict, joined(data), query.limits) }
        }
      }
    }
  }

  busy = chunks_with_edges(index, query.data)
  positions = index.overlapping(query.span)
  proof none_asked_before(index, query, positions)
  var summary = Summary(query.limits, index.span())
  for chunk in positions.start..positions.end {
    invariant is_answer_so_far(summary, index, query, chunk)

    verdicts = judge_chunk(index, query, busy, chunk)
    if stopping.stopping_point(summary, verdicts, query.stop_after) is some(count) {
      report(edit summary, verdicts[..count])
      summary.continue_from = where_to_go_on(index, query, chunk, positions.end, verdicts, count)
      prove are_reported_and_right(summary.verdicts, index, query)
      prove reports_cover_span(index, query, summary.continue_from)
      return summary
    }

    report(edit summary, verdicts)
    proof moves_past_chunk(query, chunk)
  }

  summary
}

fn report(edit summary: Summary, verdicts: [Verdict]) {
  claim summary.verdicts == old summary.verdicts + verdicts
  claim summary.limits == old summary.limits and summary.captured == old summary.captured

  Findings.add(verdicts)
  summary.add_all(verdicts)
}

// For a query that stops after `count` of this chunk's verdicts, returns the time to go on from, or
// none if no clock edge is left in this chunk or those up to `end`.
fn where_to_go_on(
  index: Index,
  query: Query,
  chunk: Size,
  end: Size,
  verdicts: [Verdict],
  count: Size,
) -> Time? {
  proved require chunk < end <= index.chunks.size, stopping.may_stop_after(verdicts, count)
  claim if succeeds and result is some(start) { start == verdicts[count - 1].time + 1 }
  claim every clock: List<List<Edge>> {
    if succeeds
        and is_stored(index, query.clock, clock)
        and asked_times(query, joined(clock[..end])) == asked_times(query, joined(clock))
        and times_of(verdicts) == asked_times(query, clock[chunk]) {
      covers_span(
        asked_times(query, joined(clock[..chunk])) + times_of(verdicts[..count]),
        query,
        result,
        joined(clock),
      )
    }
  } by {
    a_stop_loses_nothing(index, query, clock, chunk, end, times_of(verdicts), count, result)
  }

  is_any_left = count < verdicts.size or has_edge_to_judge(index, query, chunk + 1, end)
  if is_any_left { verdicts[count - 1].time + 1 } else { none }
}

// Splitting a span in two splits its clock edges, with none lost or repeated.
pub proof fn a_split_asks_the_same(index: Index, query: Query, clock: [List<Edge>], middle: Time) {
  require fits_index(index, query.clock, clock), query.span.start <= middle <= query.span.end
  claim asked_times(query, joined(clock))
    == asked_times(Query { ..query, span: Span { ..query.span, end: middle } }, joined(clock))
      + asked_times(Query { ..query, span: Span { ..query.span, start: middle } }, joined(clock))

  joined_is_in_order(index, query.clock, clock, clock.size)
  asked_times_split(query, joined(clock), middle)
}

spec fn lists_busy_chunks(index: Index, signal: Size, busy: [Size]) -> Bool {
  signal < index.signals.size
    and is_ascending(busy)
    and (every chunk in busy {
      chunk < index.chunks.size and index.chunks[chunk].edges[signal].count > 0
    })
    and every chunk, entry in index.chunks {
      if entry.edges[signal].count > 0 { busy.has(chunk) }
    }
}

fn chunks_with_edges(index: Index, signal: Size) -> List<Size> {
  claim lists_busy_chunks(index, signal, result)

  var busy = List<Size>()
  for chunk, entry in index.chunks {
    if entry.edges[signal].count > 0 { busy.push(chunk) }
  }

  busy
}

fn judge_chunk(index: Index, query: Query, busy: [Size], chunk: Size) -> List<Verdict> {
  proved require lists_busy_chunks(index, query.data, busy), chunk < index.chunks.size
  claim every clock: List<List<Edge>> {
    if succeeds and is_stored(index, query.clock, clock) {
      times_of(result) == asked_times(query, clock[chunk])
    }
  }

  claim every clock: List<List<Edge>> {
    every data: List<List<Edge>> {
      if succeeds and is_stored(index, query.clock, clock) and is_stored(index, query.data, data) {
        every verdict in result { margins.is_right(verdict, joined(data), query.limits) }
      }
    }
  }

  clock_edges = StoredEdges.read(chunk, query.clock).filter(edge => is_selected(edge, query))
  if clock_edges.is_empty() { return [] }

  near = neighborhood(busy, chunk)
  data_edges = read_all(near, query.data)
  verdicts = clock_edges.map(edge => margins.judge(edge.time, data_edges, query.limits))
  prove every data: List<List<Edge>> {
    if is_stored(index, query.data, data) {
      every verdict in verdicts {
        if index.chunks[chunk].span.start <= verdict.time < index.chunks[chunk].span.end {
          margins.is_right(verdict, joined(data), query.limits)
        }
      }
    }
  } by {
    neighbors_are_enough(index, query, busy, chunk, near, data, verdicts)
  }

  verdicts
}

// Looks in the chunks from `start` up to `end`, and reads only those where the clock has an edge.
fn has_edge_to_judge(index: Index, query: Query, start: Size, end: Size) -> Bool {
  claim every clock: List<List<Edge>> {
    if succeeds and is_stored(index, query.clock, clock) and end <= clock.size {
      result == any chunk in start..end { asked_times(query, clock[chunk]).size > 0 }
    }
  }

  for chunk in start..end {
    invariant every clock: List<List<Edge>> {
      if is_stored(index, query.clock, clock) and end <= clock.size {
        every earlier in start..chunk { asked_times(query, clock[earlier]).size == 0 }
      }
    }

    if index.chunks[chunk].edges[query.clock].count == 0 { continue }
    if StoredEdges.read(chunk, query.clock).any(edge => is_selected(edge, query)) { return true }
  }

  false
}

fn is_selected(edge: Edge, query: Query) -> Bool {
  query.span.contains(edge.time) and match query.active {
    :rising => edge.is_rising
    :falling => not edge.is_rising
    :both => true
  }
}

// Of the `busy` chunks, returns this one and the nearest on each side of it. However long a window
// is, the nearest data edges are in those.
fn neighborhood(busy: [Size], chunk: Size) -> [Size] {
  proved require is_ascending(busy)
  claim is_neighborhood(result, busy, chunk)

  earlier_count = busy.partition_point(each => each < chunk)
  first_later = busy.partition_point(each => each <= chunk)
  busy[max(earlier_count - 1, 0)..min(first_later + 1, busy.size)]
}

// A busy chunk is only left out if one that's kept lies between it and `chunk`.
spec fn is_neighborhood(near: [Size], busy: [Size], chunk: Size) -> Bool {
  is_ascending(near) and (every kept in near { busy.has(kept) }) and every other in busy {
    near.has(other)
      or (near.size > 0 and (other < near[0] < chunk or chunk < near[near.size - 1] < other))
  }
}

spec fn gathered(chunks: [Size], by_chunk: [List<Edge>]) -> [Edge] {
  last = chunks.last() else return []
  gathered(chunks[..chunks.size - 1], by_chunk)
    + if last < by_chunk.size { by_chunk[last] } else { [] }
}

fn read_all(chunks: [Size], signal: Size) -> List<Edge> {
  claim every by_chunk: List<List<Edge>> {
    if succeeds and reads_gave(signal, by_chunk) { result == gathered(chunks, by_chunk) }
  }

  var found = List<Edge>()
  for at, chunk in chunks {
    invariant every by_chunk: List<List<Edge>> {
      if reads_gave(signal, by_chunk) { found == gathered(chunks[..at], by_chunk) }
    }

    found.append(StoredEdges.read(chunk, signal))
  }

  found
}
