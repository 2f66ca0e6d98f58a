// The lemmas behind the sweep's claims.
part of sweep

// What's true of a sweep that has judged every chunk before this one, and hasn't stopped.
spec fn is_answer_so_far(summary: Summary, index: Index, query: Query, chunk: Size) -> Bool {
  summary.limits == query.limits
    and summary.captured == index.span()
    and summary.continue_from is none
    and stopping.wants_more(summary.verdicts, query.stop_after)
    and are_reported_and_right(summary.verdicts, index, query)
    and every clock: List<List<Edge>> {
      if is_stored(index, query.clock, clock) {
        chunk <= clock.size and reported_times() == asked_times(query, joined(clock[..chunk]))
      }
    }
}

spec fn are_reported_and_right(verdicts: [Verdict], index: Index, query: Query) -> Bool {
  times_of(verdicts) == reported_times() and every clock: List<List<Edge>> {
    every data: List<List<Edge>> {
      if is_stored(index, query.clock, clock) and is_stored(index, query.data, data) {
        every verdict in verdicts { margins.is_right(verdict, joined(data), query.limits) }
      }
    }
  }
}

// `one_more_chunk`, whatever edges the clock has.
proof fn moves_past_chunk(query: Query, chunk: Size) {
  claim every clock: List<List<Edge>> {
    if chunk < clock.size {
      asked_times(query, joined(clock[..chunk + 1]))
        == asked_times(query, joined(clock[..chunk])) + asked_times(query, clock[chunk])
    }
  } by {
    one_more_chunk(query, clock, chunk)
  }
}

proof fn one_more_chunk(query: Query, clock: [List<Edge>], chunk: Int) {
  require 0 <= chunk < clock.size
  claim asked_times(query, joined(clock[..chunk + 1]))
    == asked_times(query, joined(clock[..chunk])) + asked_times(query, clock[chunk])
  prove joined(clock[..chunk + 1]) == joined(clock[..chunk]) + clock[chunk]
}

proof fn none_asked_in(index: Index, query: Query, clock: [List<Edge>], start: Int, end: Int) {
  require fits_index(index, query.clock, clock), 0 <= start <= end <= clock.size
  require every chunk in start..end {
    max(query.span.start, index.chunks[chunk].span.start)
      >= min(query.span.end, index.chunks[chunk].span.end)
  }

  claim asked_times(query, joined(clock[..end])) == asked_times(query, joined(clock[..start]))
  decreases end

  if start < end {
    none_asked_in(index, query, clock, start, end - 1)
    one_more_chunk(query, clock, end - 1)
    prove asked_times(query, clock[end - 1]).size == 0
  }
}

proof fn none_asked_before(index: Index, query: Query, positions: tiling.Positions) {
  require positions.start <= positions.end <= index.chunks.size
  require every at, chunk in index.chunks {
    (positions.start <= at < positions.end)
      == (max(query.span.start, chunk.span.start) < min(query.span.end, chunk.span.end))
  }

  claim every clock: List<List<Edge>> {
    if fits_index(index, query.clock, clock) {
      asked_times(query, joined(clock[..positions.start])).size == 0
        and asked_times(query, joined(clock[..positions.end])) == asked_times(query, joined(clock))
    }
  } by {
    none_asked_in(index, query, clock, 0, positions.start)
    none_asked_in(index, query, clock, positions.end, clock.size)
  }
}

proof fn joined_is_in_order(index: Index, signal: Size, by_chunk: [List<Edge>], count: Int) {
  require fits_index(index, signal, by_chunk), 0 <= count <= by_chunk.size
  claim edges.is_in_order(joined(by_chunk[..count]))
  claim every edge in joined(by_chunk[..count]) {
    count > 0 and edge.time < index.chunks[count - 1].span.end
  }

  decreases count

  if count > 0 {
    joined_is_in_order(index, signal, by_chunk, count - 1)
    prove joined(by_chunk[..count]) == joined(by_chunk[..count - 1]) + by_chunk[count - 1]
  }
}

proof fn asked_times_split(query: Query, clock: [Edge], middle: Time) {
  require edges.is_in_order(clock), query.span.start <= middle <= query.span.end
  claim asked_times(query, clock)
    == asked_times(Query { ..query, span: Span { ..query.span, end: middle } }, clock)
      + asked_times(Query { ..query, span: Span { ..query.span, start: middle } }, clock)

  if clock.last() is some(last) {
    earlier = clock[..clock.size - 1]
    asked_times_split(query, earlier, middle)
    prove clock == earlier + [last]
    if last.time < middle {
      prove asked_times(Query { ..query, span: Span { ..query.span, start: middle } }, earlier).size
        == 0
    }
  }
}

// The times that are asked about keep their edges' order and bounds.
proof fn asked_are_in_order(query: Query, clock: [Edge]) {
  require edges.is_in_order(clock)
  claim every time in asked_times(query, clock) {
    query.span.start <= time and any edge in clock { edge.time == time }
  }

  claim every later in 0..asked_times(query, clock).size {
    every earlier in 0..later {
      asked_times(query, clock)[earlier] <= asked_times(query, clock)[later]
    }
  }

  if clock.last() is some(last) {
    asked_are_in_order(query, clock[..clock.size - 1])
    prove clock == clock[..clock.size - 1] + [last]
  }
}

// Returns the times that are asked about in the chunks from `start` up to `end`.
spec fn asked_in(query: Query, clock: [List<Edge>], start: Int, end: Int) -> [Int] {
  if not 0 <= start < end <= clock.size { return [] }
  asked_in(query, clock, start, end - 1) + asked_times(query, clock[end - 1])
}

proof fn later_chunks(index: Index, query: Query, clock: [List<Edge>], chunk: Int, end: Int) {
  require fits_index(index, query.clock, clock), 0 <= chunk < end <= clock.size
  claim asked_times(query, joined(clock[..end]))
    == asked_times(query, joined(clock[..chunk + 1])) + asked_in(query, clock, chunk + 1, end)
  claim every time in asked_in(query, clock, chunk + 1, end) {
    index.chunks[chunk].span.end <= time
  }

  claim (asked_in(query, clock, chunk + 1, end).size > 0)
    == any later in chunk + 1..end { asked_times(query, clock[later]).size > 0 }
  decreases end

  if chunk + 1 < end {
    later_chunks(index, query, clock, chunk, end - 1)
    one_more_chunk(query, clock, end - 1)
    asked_are_in_order(query, clock[end - 1])
    tiling.chunks_are_in_order(index)
  }
}

proof fn going_on_filters(query: Query, clock: [Edge], start: Time) {
  require query.span.start <= start
  claim left_times(query, start, clock) == asked_times(query, clock).filter(time => time >= start)

  if clock.last() is some(last) {
    going_on_filters(query, clock[..clock.size - 1], start)
    prove clock == clock[..clock.size - 1] + [last]
  }
}

proof fn going_on_asks_the_rest(
  query: Query,
  clock: [Edge],
  judged: [Int],
  rest: [Int],
  start: Time,
) {
  require query.span.start <= start, judged + rest == asked_times(query, clock)
  require (every time in judged { time < start }), every time in rest { time >= start }
  claim left_times(query, start, clock) == rest

  going_on_filters(query, clock, start)
  prove judged.filter(time => time >= start).size == 0
  prove rest.filter(time => time >= start) == rest
}

// A sweep stops after `count` of the `times` in this chunk, and no chunk from `end` on is asked
// about.
proof fn a_stop_loses_nothing(
  index: Index,
  query: Query,
  clock: [List<Edge>],
  chunk: Int,
  end: Int,
  times: [Int],
  count: Int,
  continue_from: Time?,
) {
  require fits_index(index, query.clock, clock), 0 <= chunk < end <= clock.size
  require asked_times(query, joined(clock[..end])) == asked_times(query, joined(clock))
  require times == asked_times(query, clock[chunk]), 0 < count <= times.size
  require count == times.size or times[count] != times[count - 1]
  require (continue_from is not none)
    == (count < times.size
      or any later in chunk + 1..end { asked_times(query, clock[later]).size > 0 })
  require if continue_from is some(start) { start == times[count - 1] + 1 }
  claim covers_span(
    asked_times(query, joined(clock[..chunk])) + times[..count],
    query,
    continue_from,
    joined(clock),
  )

  earlier = asked_times(query, joined(clock[..chunk]))
  judged = earlier + times[..count]
  rest = times[count..] + asked_in(query, clock, chunk + 1, end)
  one_more_chunk(query, clock, chunk)
  later_chunks(index, query, clock, chunk, end)
  prove times == times[..count] + times[count..]
  prove judged + rest == asked_times(query, joined(clock))
  if continue_from is some(start) {
    joined_is_in_order(index, query.clock, clock, chunk)
    asked_are_in_order(query, joined(clock[..chunk]))
    asked_are_in_order(query, clock[chunk])
    prove index.chunks[chunk].span.start < start <= index.chunks[chunk].span.end
    prove every time in earlier { time < start }
    prove every time in times[..count] { time < start }
    prove every time in times[count..] { time >= start }
    going_on_asks_the_rest(query, joined(clock), judged, rest, start)
  }
}

proof fn gathered_members(chunks: [Size], by_chunk: [List<Edge>]) {
  require every chunk in chunks { chunk < by_chunk.size }
  claim every chunk in chunks {
    every edge in by_chunk[chunk] { gathered(chunks, by_chunk).has(edge) }
  }

  claim every edge in gathered(chunks, by_chunk) {
    any chunk in chunks { by_chunk[chunk].has(edge) }
  }

  if chunks.size > 0 { gathered_members(chunks[..chunks.size - 1], by_chunk) }
}

proof fn joined_members(by_chunk: [List<Edge>]) {
  claim every found in by_chunk {
    every edge in found { joined(by_chunk).has(edge) }
  }

  claim every edge in joined(by_chunk) {
    any found in by_chunk { found.has(edge) }
  }
}

proof fn gathered_is_in_order(index: Index, signal: Size, chunks: [Size], by_chunk: [List<Edge>]) {
  require fits_index(index, signal, by_chunk), is_ascending(chunks)
  require every chunk in chunks { chunk < by_chunk.size }
  claim edges.is_in_order(gathered(chunks, by_chunk))

  if chunks.size > 0 {
    earlier = chunks[..chunks.size - 1]
    gathered_is_in_order(index, signal, earlier, by_chunk)
    gathered_members(earlier, by_chunk)
    tiling.chunks_are_in_order(index)
    prove every edge in gathered(earlier, by_chunk) {
      edge.time < index.chunks[chunks[chunks.size - 1]].span.start
    }
  }
}

proof fn neighbors_are_enough(
  index: Index,
  query: Query,
  busy: [Size],
  chunk: Size,
  near: [Size],
  data: [List<Edge>],
  verdicts: [Verdict],
) {
  require fits_index(index, query.data, data), lists_busy_chunks(index, query.data, busy)
  require chunk < index.chunks.size, is_neighborhood(near, busy, chunk)
  claim edges.is_in_order(gathered(near, data))
  claim every verdict in verdicts {
    if index.chunks[chunk].span.start <= verdict.time < index.chunks[chunk].span.end
        and margins.is_right(verdict, gathered(near, data), query.limits) {
      margins.is_right(verdict, joined(data), query.limits)
    }
  }

  gathered_is_in_order(index, query.data, near, data)
  gathered_members(near, data)
  joined_members(data)
  tiling.chunks_are_in_order(index)
  prove every edge in gathered(near, data) { joined(data).has(edge) }
  prove every other, found in data {
    every edge in found {
      is_covered(edge, gathered(near, data), index.chunks[chunk].span)
    }
  } by {
    chunk_is_covered(index, query.data, busy, chunk, near, data, other)
  }

  prove every edge in joined(data) {
    is_covered(edge, gathered(near, data), index.chunks[chunk].span)
  }
}

proof fn chunk_is_covered(
  index: Index,
  signal: Size,
  busy: [Size],
  chunk: Size,
  near: [Size],
  data: [List<Edge>],
  other: Int,
) {
  require fits_index(index, signal, data), lists_busy_chunks(index, signal, busy)
  require chunk < index.chunks.size, is_neighborhood(near, busy, chunk), 0 <= other < data.size
  claim every edge in data[other] {
    is_covered(edge, gathered(near, data), index.chunks[chunk].span)
  }

  gathered_members(near, data)
  tiling.chunks_are_in_order(index)
  if data[other].size > 0 and not near.has(other) {
    prove busy.has(other)
    between = if other < chunk { near[0] } else { near[near.size - 1] }
    prove data[between].size > 0
    prove gathered(near, data).has(data[between][0])
  }
}

// The edge is one of `kept`, or one of those lies between it and the span.
spec fn is_covered(edge: Edge, kept: [Edge], span: Span) -> Bool {
  any other in kept {
    other == edge or edge.time <= other.time < span.start or span.end <= other.time <= edge.time
  }
}
