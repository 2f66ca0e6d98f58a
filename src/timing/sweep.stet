// Answers a query a chunk at a time. A clock edge is judged with the chunk that contains it,
// against the data edges of that chunk and of its neighbors.
pub module

import index/tiling { Index }
import waveform/edges { Edge }
import waveform/times { Span }
import ./margins { Limits, Verdict }

pub type ActiveEdge = rising | falling | both

// `clock` and `data` are positions among the index's signals.
pub data Query { clock: Size, data: Size, active: ActiveEdge, span: Span, limits: Limits }

pub data Unreadable { reason: LogLine }

pub Unreadable is Shown {
  fn text(self) -> LogLine { @reason }
}

pub port StoredEdges {
  // Returns one signal's edges in one chunk, in order of time.
  read(chunk: Size, signal: Size) -> List<Edge> fails Unreadable
}

// Calls `report` with the verdicts on the span's clock edges, in order of time, a chunk at a time.
pub fn run<E>(index: Index, query: Query, report: fn([Verdict]) fails E) fails E | Unreadable
    uses StoredEdges {
  require query.clock < index.signals.size, query.data < index.signals.size

  busy = chunks_with_edges(index, query.data)
  positions = index.overlapping(query.span)
  for chunk in positions.start..positions.end { report(judge_chunk(query, busy, chunk)) }
}

fn chunks_with_edges(index: Index, signal: Size) -> List<Size> {
  var busy = List<Size>()
  for chunk, entry in index.chunks {
    if entry.edges[signal].count > 0 { busy.push(chunk) }
  }

  busy
}

fn judge_chunk(query: Query, busy: [Size], chunk: Size) -> List<Verdict> {
  clock = StoredEdges.read(chunk, query.clock).filter(edge => is_selected(edge, query))
  if clock.is_empty() { return [] }

  var data = List<Edge>()
  for near in neighborhood(busy, chunk) { data.append(StoredEdges.read(near, query.data)) }
  clock.map(edge => margins.judge(edge.time, data, query.limits))
}

fn is_selected(edge: Edge, query: Query) -> Bool {
  query.span.contains(edge.time) and match query.active {
    :rising => edge.is_rising
    :falling => not edge.is_rising
    :both => true
  }
}

// Of the `busy` chunks, returns this one and the nearest on each side of it. However long a window
// is, the nearest data edges are in those.
fn neighborhood(busy: [Size], chunk: Size) -> [Size] {
  earlier_count = busy.partition_point(each => each < chunk)
  first_later = busy.partition_point(each => each <= chunk)
  busy[max(earlier_count - 1, 0)..min(first_later + 1, busy.size)]
}
