import ./made_up { Step, cut_up }

// Reads a whole chunk back, a section at a time.
fn decode(entry: Entry, contents: [u8]) -> Chunk? {
  var edges = List<List<Edge>>()
  for signal, section in entry.edges {
    part = contents[section_offset(entry, signal)..][..section.size]
    edges.push(try decode_edges(entry.span, section, part))
  }

  samples = try decode_samples(entry, contents[section_offset(entry, entry.edges.size)..])
  Chunk { span: entry.span, samples, edges }
}

test "a chunk reads back the same" (steps: made_up.Steps, size: made_up.ChunkSize) {
  for chunk in cut_up(steps, size) {
    encoded = encode(chunk)
    expect decode(encoded.entry, encoded.contents) == chunk
  }
}

test "a withdrawn edge isn't read back, and its chunk keeps its file" {
  // The second signal rises and falls in the first chunk, and rests in the second.
  steps = [0, 4, 0, 0].map(volts => Step { gap: 4, volts: [4 - volts, volts] })
  var chunks = cut_up(steps, 3)
  files = chunks.map(encode)
  var entries = files.map(file => file.entry)
  withdraw_edges(edit entries, [1])

  expect chunks[0].edges[1].pop() == Edge { time: 10, is_rising: false }
  for at, file in files {
    expect decode(entries[at], file.contents) == chunks[at]
    expect file_name(entries[at]) == file_name(file.entry)
  }
}

test "a section with fewer edges than the index counts isn't read" {
  var encoded = encode(cut_up([Step { gap: 1, volts: [0, 0] }], 1)[0])
  encoded.entry.edges[0].count = 1
  expect decode(encoded.entry, encoded.contents) is none
}

test "a change to any byte is noticed" {
  steps = [Step { gap: 1, volts: [0, 4] }, Step { gap: 4, volts: [4, 0] }]
  encoded = encode(cut_up(steps, 2)[0])
  for at in 0..encoded.contents.size {
    var damaged = copy encoded.contents
    damaged[at] ^= 1
    expect decode(encoded.entry, damaged) is none
  }
}

test "an evenly spaced voltage takes two bytes" {
  steps = List.filled(10_000, Step { gap: 5, volts: [1, 3] })
  expect encode(cut_up(steps, steps.size)[0]).contents.size < 2 * 2 * 10_000 + 100
}

test "different chunks at the same time get different names" {
  low = encode(cut_up([Step { gap: 1, volts: [0, 0] }], 1)[0]).entry
  high = encode(cut_up([Step { gap: 1, volts: [0, 1] }], 1)[0]).entry
  expect file_name(low) != file_name(high) and is_file_name(file_name(low))
}

test "every chunk's name is known as one, so that its file can be cleared away" (entry: Entry) {
  expect is_file_name(file_name(entry))
}

test "samples are only read if they start with the chunk, and go up inside it" {
  for (gaps, is_read) in [([0, 9], true), ([1, 8], false), ([0, 0], false), ([0, 10], false)] {
    contents = bytes.encode(SavedSamples { gaps, run_lengths: [1, 1], voltages: [0, 0] })
    section = Section { count: 2, size: contents.size, checksum: xxh.xxh64(contents) }
    entry = Entry { span: Span { start: 5, end: 15 }, edges: [section], samples: section }
    expect (decode_samples(entry, contents) is not none) == is_read
  }
}
