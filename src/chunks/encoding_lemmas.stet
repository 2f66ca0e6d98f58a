// The lemmas behind the encoding's claims.
part of encoding

proof fn run_is_in_place(gaps: [Int], run_lengths: [Size], run: Int) {
  require gaps.size == run_lengths.size, 0 <= run < gaps.size
  claim run_lengths[..run].sum() + run_lengths[run] <= run_lengths.sum()
  claim every at in run_lengths[..run].sum()..run_lengths[..run].sum() + run_lengths[run] {
    expanded(gaps, run_lengths)[at] == gaps[run]
  }

  last = gaps.size - 1
  if run < last { run_is_in_place(gaps[..last], run_lengths[..last], run) }
}

// The entry is as it was, but for counting one edge fewer of this signal.
spec fn counts_one_fewer(was: Entry, entry: Entry, signal: Int) -> Bool {
  entry.span == was.span
    and entry.samples == was.samples
    and entry.edges.size == was.edges.size
    and every at, section in entry.edges {
      section.size == was.edges[at].size
        and section.checksum == was.edges[at].checksum
        and section.count == was.edges[at].count - Int(at == signal)
    }
}

proof fn withdraws_from_last(
  were: [Entry],
  entries: [Entry],
  chunks: [Chunk],
  at: Size,
  signal: Size,
) {
  require are_entries_of(were, chunks), entries.size == were.size, at < were.size
  require signal < were[at].edges.size, counts_one_fewer(were[at], entries[at], signal)
  require every other in 0..were.size { other == at or entries[other] == were[other] }
  require every later in at + 1..were.size {
    signal < were[later].edges.size and were[later].edges[signal].count == 0
  }

  claim are_entries_of(entries, cutting.without_edge(chunks, signal))

  last = were.size - 1
  if at < last {
    withdraws_from_last(were[..last], entries[..last], chunks[..last], at, signal)
  } else {
    prove every contents: List<u8> {
      if spells(contents, were[at], chunks[at]) {
        spells(contents, entries[at], cutting.without_last_edge(chunks[at], signal))
      }
    } by {
      still_spells(contents, were[at], entries[at], chunks[at], signal)
    }
  }
}

proof fn still_spells(contents: [u8], was: Entry, entry: Entry, chunk: Chunk, signal: Size) {
  require spells(contents, was, chunk),
    signal < was.edges.size,
    counts_one_fewer(was, entry, signal)
  claim spells(contents, entry, cutting.without_last_edge(chunk, signal))

  prove every at in 0..=was.edges.size { start_of(entry.edges, at) == start_of(was.edges, at) }
}
