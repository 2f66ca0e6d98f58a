import bytes
import waveform/times { Time }

fn entry(start: Time, end: Time) -> Entry {
  Entry {
    span: Span { start, end },
    edges: [],
    samples: Section { count: 1, size: 0, checksum: 0 },
  }
}

fn sample_index() -> Index {
  Index.of([], [entry(-5, 10), entry(10, 11), entry(11, 30)], 0) else panic("these tile")
}

test "chunks with a gap, an overlap or no length make no index" {
  expect Index.of([], [entry(0, 10), entry(each(9, 11), 20)], 0) is none
  expect Index.of([], [entry(0, 10), entry(10, 10)], 0) is none
  expect Index.of([], [], 0) is none
  expect Index.of([Signal { name: "clk", threshold: 0 }], [entry(0, 10)], 0) is none
}

test "a time on a boundary belongs to the later chunk" {
  index = sample_index()
  expect [-6, -5, 9, 10, 11, 29, 30].map(time => index.locate(time)) == [none, 0, 0, 1, 2, 2, none]
}

test "a span overlaps the chunks that hold its times" {
  index = sample_index()
  span = Span { start: each(-7, -5, 9, 10, 11, 30), end: each(-5, 10, 11, 12, 31) }
  found = index.overlapping(span)
  for at in 0..3 {
    holds_a_time = any time in span.start..span.end { index.locate(time) == at }
    expect (found.start <= at < found.end) == holds_a_time
  }
}

// An index as it's saved, but without its rules.
data Unchecked { signals: List<Signal>, chunks: List<Entry>, samples_hash: u64 }
Unchecked is Bytes

test "a saved index is only read if its chunks tile" {
  second_start = each(9, 10, 11)
  saved = Unchecked {
    signals: [],
    chunks: [entry(0, 10), entry(second_start, 20)],
    samples_hash: 0,
  }

  expect (bytes.try_decode<Index>(bytes.encode(saved)) is not none) == (second_start == 10)
}
