// The lemmas behind the sweep's claims.
part of sweep

proof fn one_more_chunk(query: Query, clock: [List<Edge>], chunk: Int) {
  require 0 <= chunk < clock.size
  claim asked_times(query, joined(clock[..chunk + 1]))
    == asked_times(query, joined(clock[..chunk])) + asked_times(query, clock[chunk])
  prove joined(clock[..chunk + 1]) == joined(clock[..chunk]) + clock[chunk]
}

proof fn none_asked_in(index: Index, query: Query, clock: [List<Edge>], start: Int, end: Int) {
  require describes(index, query.clock, clock), 0 <= start <= end <= clock.size
  require every chunk in start..end {
    max(query.span.start, index.chunks[chunk].span.start)
      >= min(query.span.end, index.chunks[chunk].span.end)
  }

  claim asked_times(query, joined(clock[..end])) == asked_times(query, joined(clock[..start]))
  decreases end

  if start < end {
    none_asked_in(index, query, clock, start, end - 1)
    one_more_chunk(query, clock, end - 1)
    prove asked_times(query, clock[end - 1]).size == 0
  }
}

proof fn none_asked_before(index: Index, query: Query, positions: tiling.Positions) {
  require positions.start <= positions.end <= index.chunks.size
  require every at, chunk in index.chunks {
    (positions.start <= at < positions.end)
      == (max(query.span.start, chunk.span.start) < min(query.span.end, chunk.span.end))
  }

  claim every clock: List<List<Edge>> {
    if describes(index, query.clock, clock) {
      asked_times(query, joined(clock[..positions.start])).size == 0
        and asked_times(query, joined(clock[..positions.end])) == asked_times(query, joined(clock))
    }
  } by {
    none_asked_in(index, query, clock, 0, positions.start)
    none_asked_in(index, query, clock, positions.end, clock.size)
  }
}

proof fn joined_is_in_order(index: Index, signal: Size, by_chunk: [List<Edge>], count: Int) {
  require describes(index, signal, by_chunk), 0 <= count <= by_chunk.size
  claim edges.is_in_order(joined(by_chunk[..count]))
  claim every edge in joined(by_chunk[..count]) {
    count > 0 and edge.time < index.chunks[count - 1].span.end
  }

  decreases count

  if count > 0 {
    joined_is_in_order(index, signal, by_chunk, count - 1)
    prove joined(by_chunk[..count]) == joined(by_chunk[..count - 1]) + by_chunk[count - 1]
  }
}

proof fn split_in_order(query: Query, clock: [Edge], middle: Time) {
  require edges.is_in_order(clock), query.span.start <= middle <= query.span.end
  claim asked_times(query, clock)
    == asked_times(Query { ..query, span: Span { ..query.span, end: middle } }, clock)
      + asked_times(Query { ..query, span: Span { ..query.span, start: middle } }, clock)

  if clock.last() is some(last) {
    earlier = clock[..clock.size - 1]
    split_in_order(query, earlier, middle)
    prove clock == earlier + [last]
    if last.time < middle {
      prove asked_times(Query { ..query, span: Span { ..query.span, start: middle } }, earlier).size
        == 0
    }
  }
}

proof fn gathered_members(chunks: [Size], by_chunk: [List<Edge>]) {
  require every chunk in chunks { chunk < by_chunk.size }
  claim every chunk in chunks {
    every edge in by_chunk[chunk] { gathered(chunks, by_chunk).has(edge) }
  }

  claim every edge in gathered(chunks, by_chunk) {
    any chunk in chunks { by_chunk[chunk].has(edge) }
  }

  if chunks.size > 0 { gathered_members(chunks[..chunks.size - 1], by_chunk) }
}

proof fn joined_members(by_chunk: [List<Edge>]) {
  claim every found in by_chunk {
    every edge in found { joined(by_chunk).has(edge) }
  }

  claim every edge in joined(by_chunk) {
    any found in by_chunk { found.has(edge) }
  }
}

proof fn gathered_is_in_order(index: Index, signal: Size, chunks: [Size], by_chunk: [List<Edge>]) {
  require describes(index, signal, by_chunk), is_ascending(chunks)
  require every chunk in chunks { chunk < by_chunk.size }
  claim edges.is_in_order(gathered(chunks, by_chunk))

  if chunks.size > 0 {
    earlier = chunks[..chunks.size - 1]
    gathered_is_in_order(index, signal, earlier, by_chunk)
    gathered_members(earlier, by_chunk)
    tiling.chunks_are_in_order(index)
    prove every edge in gathered(earlier, by_chunk) {
      edge.time < index.chunks[chunks[chunks.size - 1]].span.start
    }
  }
}

proof fn neighbors_are_enough(
  index: Index,
  query: Query,
  busy: [Size],
  chunk: Size,
  near: [Size],
  data: [List<Edge>],
  verdicts: [Verdict],
) {
  require describes(index, query.data, data), lists_busy_chunks(index, query.data, busy)
  require chunk < index.chunks.size, is_neighborhood(near, busy, chunk)
  claim edges.is_in_order(gathered(near, data))
  claim every verdict in verdicts {
    if index.chunks[chunk].span.start <= verdict.time < index.chunks[chunk].span.end
        and margins.is_right(verdict, gathered(near, data), query.limits) {
      margins.is_right(verdict, joined(data), query.limits)
    }
  }

  gathered_is_in_order(index, query.data, near, data)
  gathered_members(near, data)
  joined_members(data)
  tiling.chunks_are_in_order(index)
  prove every edge in gathered(near, data) { joined(data).has(edge) }
  prove every other, found in data {
    every edge in found {
      is_covered(edge, gathered(near, data), index.chunks[chunk].span)
    }
  } by {
    chunk_is_covered(index, query.data, busy, chunk, near, data, other)
  }

  prove every edge in joined(data) {
    is_covered(edge, gathered(near, data), index.chunks[chunk].span)
  }
}

proof fn chunk_is_covered(
  index: Index,
  signal: Size,
  busy: [Size],
  chunk: Size,
  near: [Size],
  data: [List<Edge>],
  other: Int,
) {
  require describes(index, signal, data), lists_busy_chunks(index, signal, busy)
  require chunk < index.chunks.size, is_neighborhood(near, busy, chunk), 0 <= other < data.size
  claim every edge in data[other] {
    is_covered(edge, gathered(near, data), index.chunks[chunk].span)
  }

  gathered_members(near, data)
  tiling.chunks_are_in_order(index)
  if data[other].size > 0 and not near.has(other) {
    prove busy.has(other)
    between = if other < chunk { near[0] } else { near[near.size - 1] }
    prove data[between].size > 0
    prove gathered(near, data).has(data[between][0])
  }
}

// The edge is one of `kept`, or one of those lies between it and the span.
spec fn is_covered(edge: Edge, kept: [Edge], span: Span) -> Bool {
  any other in kept {
    other == edge or edge.time <= other.time < span.start or span.end <= other.time <= edge.time
  }
}
