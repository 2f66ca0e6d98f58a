// The edge between samples at 1,000 and 2,000 ps, for a threshold of 30.
fn edge_of(before: Level, after: Level) -> Edge? {
  between(Point { time: 1_000, level: before }, Point { time: 2_000, level: after }, 30)
}

test "an edge is where the line between two samples meets the threshold" {
  expect edge_of(0, 120) == Edge { time: 1_250, is_rising: true }
  expect edge_of(120, 0) == Edge { time: 1_750, is_rising: false }
  expect edge_of(0, 45) == Edge { time: 1_667, is_rising: true }
  expect edge_of(0, 29) is none and edge_of(90, 31) is none
}

test "a sample at the threshold is high" {
  expect edge_of(0, 30) == Edge { time: 2_000, is_rising: true }
  expect edge_of(30, 0) == Edge { time: 1_000, is_rising: false }
  expect edge_of(30, 60) is none and edge_of(30, 30) is none
}

test "the widest swing over the longest time doesn't overflow" {
  before = Point { time: -times.max_time, level: -(1 << 40) }
  expect between(before, Point { time: times.max_time, level: 1 << 40 }, 0)?.time == 0
}
