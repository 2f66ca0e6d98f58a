import index/tiling { Entry, Section, Signal }

// Signal 0 is the clock, and signal 1 the data. Chunk n is from 100n to 100(n + 1) ps.
type FakeEdges { signals: [List<Int>; 2] }

fn in_chunk(times: [Int], chunk: Size) -> List<Edge> {
  times.filter(time => time / 100 == chunk).map(time => Edge { time, is_rising: true })
}

FakeEdges is StoredEdges {
  fn read(self, chunk: Size, signal: Size) -> List<Edge> { in_chunk(@signals[signal], chunk) }
}

fn FakeEdges.index(self) -> Index {
  chunks = List.filled_by(6, chunk => Entry {
    span: Span { start: 100 * chunk, end: 100 * (chunk + 1) },
    edges: @signals.map(times => Section {
      count: in_chunk(times, chunk).size,
      size: 0,
      checksum: 0,
    }),
    samples: Section { count: 1, size: 0, checksum: 0 },
  })

  signals = [Signal { name: "clock", threshold: 0 }, Signal { name: "data", threshold: 0 }]
  Index(signals, chunks, 0)
}

type Collected { verdicts: List<Verdict> = [] }

Collected is Findings {
  fn add(edit self, verdicts: [Verdict]) { @verdicts.extend(verdicts) }
}

// Runs a query whose limits are 10 ps. Returns the verdicts that it reported, and where to go on.
fn sweep(index: Index, span: Span, stop_after: ViolationCount?) -> (List<Verdict>, Time?) {
  limits = Limits { setup: 10, hold: 10 }
  query = Query { clock: 0, data: 1, active: :rising, span, limits, stop_after }
  var found = Collected {}
  summary = with Findings = edit found { run(index, query) }
  expect summary.clock_edges == found.verdicts.size
  (found.verdicts, summary.continue_from)
}

// Returns each clock edge's time and margins.
fn judged(index: Index, start: Int, end: Int) -> List<(Int, Int?, Int?)> {
  (verdicts, _) = sweep(index, Span { start, end }, none)
  verdicts.map(verdict => (Int(verdict.time), verdict.setup_margin, verdict.hold_margin))
}

// Returns the times that are judged from 0 up to `end`, and where to go on.
fn stopped(index: Index, end: Int, stop_after: ViolationCount) -> (List<Int>, Int?) {
  (verdicts, continue_from) = sweep(index, Span { start: 0, end }, stop_after)
  (verdicts.map(verdict => Int(verdict.time)), continue_from)
}

// Returns the chunk and the signal of each read so far.
fn reads() -> List<(Size, Size)> {
  StoredEdges.read.calls.map(call => (call.args.chunk, call.args.signal))
}

test "a window that straddles two chunks is judged once, with both"
    with StoredEdges = FakeEdges { signals: [[100, 199], [97, 203]] } {
  expect judged(StoredEdges.index(), 0, 600) == [(100, -7, 93), (199, 92, -6)]
}

test "a span takes in its start but not its end, and its windows reach outside it"
    with StoredEdges = FakeEdges { signals: [[100, 199], [97, 203]] } {
  index = StoredEdges.index()
  expect judged(index, 0, 100) == [] and judged(index, 150, 150) == []
  expect judged(index, 100, 199) == [(100, -7, 93)] and judged(index, 199, 200) == [(199, 92, -6)]
}

test "only the chunks that have the nearest data edges are read"
    with StoredEdges = FakeEdges { signals: [[350], [10, 120, 590]] } {
  expect judged(StoredEdges.index(), 300, 400) == [(350, 220, 230)]
  expect reads() == [(3, 0), (1, 1), (5, 1)]
}

test "a sweep stops at the last violation that's wanted, and says if a clock edge is left"
    with StoredEdges = FakeEdges { signals: [[20, 50, 80, 150, 450], [15, 85, 145]] } {
  index = StoredEdges.index()
  expect stopped(index, 600, 1) == ([20], 21)
  expect stopped(index, 600, 2) == ([20, 50, 80], 81)
  expect stopped(index, 451, 3) == ([20, 50, 80, 150], 151)
  expect stopped(index, 450, 3) == ([20, 50, 80, 150], none)
  expect stopped(index, 600, 4) == ([20, 50, 80, 150, 450], none)
}

test "a sweep that has stopped reads only the next chunk that has a clock edge"
    with StoredEdges = FakeEdges { signals: [[20, 350, 450, 550], [15, 120, 345, 445]] } {
  expect stopped(StoredEdges.index(), 600, 1) == ([20], 21)
  expect reads() == [(0, 0), (0, 1), (1, 1), (3, 0)]
}
