import bytes
import waveform/times { Time }

fn entry(start: Time, end: Time) -> Entry {
  Entry {
    span: Span { start, end },
    edges: [],
    samples: Section { count: 1, size: 0, checksum: 0 },
  }
}

fn sample_index() -> Index { Index([], [entry(-5, 10), entry(10, 11), entry(11, 30)], 0) }

test "a time on a boundary belongs to the later chunk" {
  index = sample_index()
  expect [-6, -5, 9, 10, 11, 29, 30].map(time => index.locate(time)) == [none, 0, 0, 1, 2, 2, none]
}

test "a span overlaps the chunks that hold its times" {
  index = sample_index()
  span = Span { start: each(-7, -5, 9, 10, 11, 30), end: each(-5, 10, 11, 12, 31) }
  found = index.overlapping(span)
  for at in 0..3 {
    holds_a_time = any time in span.start..span.end { index.locate(time) == at }
    expect (found.start <= at < found.end) == holds_a_time
  }
}

// An index as it's saved, but without its rules.
data Unchecked { signals: List<Signal>, chunks: List<Entry>, samples_hash: u64 }
Unchecked is Bytes

fn read_back(signals: [Signal], chunks: [Entry]) -> Index? {
  bytes.try_decode<Index>(bytes.encode(Unchecked { signals, chunks, samples_hash: 0 }))
}

test "a saved index is only read if its chunks tile" {
  expect read_back([], [entry(0, 10), entry(10, 20)]) is not none
  expect read_back([], [entry(0, 10), entry(each(9, 11), 20)]) is none
  expect read_back([], [entry(0, 10), entry(10, 10)]) is none
  expect read_back([], []) is none
  expect read_back([Signal { name: "clk", threshold: 0 }], [entry(0, 10)]) is none
}
