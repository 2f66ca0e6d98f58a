import ./made_up { Step, cut_up }

test "an edge between two chunks' samples goes in the chunk that contains its time" {
  chunks = cut_up([Step { gap: 1, volts: [0, 0] }, Step { gap: 4, volts: [4, 2] }], 1)
  expect chunks.map(chunk => chunk.span) == [Span { start: 1, end: 5 }, Span { start: 5, end: 6 }]
  expect chunks[0].edges == [[Edge { time: 3, is_rising: true }], []]
  expect chunks[1].edges == [[], [Edge { time: 5, is_rising: true }]]
}

test "a crossing stays in its own chunk, or is withdrawn from it, chunks later" {
  // Both signals cross at 4 ps and rest in the band. Then the first settles, and the second
  // returns.
  rows: List<[made_up.Volts; 2]> = [[0, 0], [2, 2], [2, 2], [2, 2], [4, 0]]
  steps = rows.map(volts => Step { gap: 2, volts })
  chunks = cut_up(steps, 1, hysteresis: 2)
  expect chunks.map(chunk => chunk.edges[0])
    == [[], [Edge { time: 4, is_rising: true }], [], [], []]
  expect chunks.all(chunk => chunk.edges[1].is_empty())
}

test "where chunks are cut changes no sample and no edge" (
  steps: made_up.Steps,
  size: made_up.ChunkSize,
  width: made_up.Volts,
) {
  hysteresis = each(0, width)
  chunks = cut_up(steps, size, hysteresis)
  [whole] = cut_up(steps, steps.size, hysteresis) else panic("they all fit in one chunk")

  expect chunks.size == steps.size.ceil_div(size)
  expect chunks[0].span.start == whole.span.start and chunks.last()?.span.end == whole.span.end
  expect chunks.flat_map(chunk => chunk.samples.times) == whole.samples.times
  expect chunks.flat_map(chunk => chunk.samples.voltages) == whole.samples.voltages
  for signal in 0..2 {
    expect chunks.flat_map(chunk => chunk.edges[signal]) == whole.edges[signal]
  }

  for chunk in chunks {
    expect chunk.samples.times.all(time => chunk.span.contains(time))
  }
}
