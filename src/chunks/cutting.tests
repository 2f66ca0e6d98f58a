import ./made_up { Step, cut_up }

test "an edge between two chunks' samples goes in the chunk that contains its time" {
  chunks = cut_up([Step { gap: 1, volts: [0, 0] }, Step { gap: 4, volts: [4, 2] }], 1)
  expect chunks.map(chunk => chunk.span) == [Span { start: 1, end: 5 }, Span { start: 5, end: 6 }]
  expect chunks[0].edges == [[Edge { time: 3, is_rising: true }], []]
  expect chunks[1].edges == [[], [Edge { time: 5, is_rising: true }]]
}

test "where chunks are cut changes no sample and no edge" (
  steps: made_up.Steps,
  size: made_up.ChunkSize,
) {
  chunks = cut_up(steps, size)
  [whole] = cut_up(steps, steps.size) else panic("they all fit in one chunk")

  expect chunks.size == steps.size.ceil_div(size)
  expect chunks[0].span.start == whole.span.start and chunks.last()?.span.end == whole.span.end
  expect chunks.flat_map(chunk => chunk.samples.times) == whole.samples.times
  expect chunks.flat_map(chunk => chunk.samples.voltages) == whole.samples.voltages
  for signal in 0..2 {
    expect chunks.flat_map(chunk => chunk.edges[signal]) == whole.edges[signal]
  }

  for chunk in chunks {
    expect chunk.samples.times.all(time => chunk.span.contains(time))
  }
}
