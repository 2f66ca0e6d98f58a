// The lemmas behind the encoding's claims.
part of encoding

proof fn run_is_in_place(gaps: [Int], run_lengths: [Size], run: Int) {
  require gaps.size == run_lengths.size, 0 <= run < gaps.size
  claim run_lengths[..run].sum() + run_lengths[run] <= run_lengths.sum()
  claim every at in run_lengths[..run].sum()..run_lengths[..run].sum() + run_lengths[run] {
    expanded(gaps, run_lengths)[at] == gaps[run]
  }

  last = gaps.size - 1
  if run < last { run_is_in_place(gaps[..last], run_lengths[..last], run) }
}

proof fn more_bytes_follow(contents: [u8], more: [u8], sections: [Section], chunk: Chunk) {
  require spells_signals(contents, sections, chunk)
  claim spells_signals(contents + more, sections, chunk)

  prove every signal, section in sections {
    start = start_of(sections, signal)
    (contents + more)[start..start + section.size] == contents[start..start + section.size]
  }
}

proof fn one_more_section(
  contents: [u8],
  sections: [Section],
  more: [u8],
  section: Section,
  chunk: Chunk,
) {
  require spells_signals(contents, sections, chunk), sections.size < chunk.edges.size
  require contents.size == start_of(sections, sections.size)
  require spells_edges(more, chunk.span, section, chunk.edges[sections.size])
  claim spells_signals(contents + more, sections + [section], chunk)
  claim (contents + more).size == start_of(sections + [section], sections.size + 1)

  more_bytes_follow(contents, more, sections, chunk)
  prove every signal in 0..=sections.size {
    start_of(sections + [section], signal) == start_of(sections, signal)
  }

  prove (contents + more)[contents.size..contents.size + more.size] == more
}
