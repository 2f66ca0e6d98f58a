// The lemmas behind the cutter's claims.
part of cutting

// `grown` is the open chunk with one more sample, which may have been cut in two.
proof fn one_more_sample(
  closed: [Chunk],
  open: Chunk,
  grown: [Chunk],
  given: [Sample],
  sample: Sample,
  thresholds: [Level],
) {
  require given.size > 0,
    hold_just(closed + [open], given, thresholds),
    open.edges.size == thresholds.size
  require times_in(grown) == open.samples.times + [sample.time]
  require voltages_in(grown) == open.samples.voltages + sample.voltages
  require every signal, threshold in thresholds {
    edges_in(grown, signal)
      == open.edges[signal]
        + crossing(point(given[given.size - 1], signal), point(sample, signal), threshold)
  }

  claim hold_just(closed + grown, given + [sample], thresholds)

  prove every signal, threshold in thresholds {
    edges_in(closed + grown, signal) == edges_of(given + [sample], signal, threshold)
  }
}

spec fn splits_at(found: [Edge], span: Span, time: Time) -> Bool {
  earlier = found.filter(edge => edge.time < time)
  later = found.filter(edge => edge.time >= time)
  earlier + later == found
    and edges.are_sound(earlier, Span { ..span, end: time })
    and edges.are_sound(later, Span { ..span, start: time })
}

proof fn split_in_order(found: [Edge], span: Span, time: Time) {
  require edges.are_sound(found, span)
  claim splits_at(found, span, time)

  filters_split(found, time)
}

proof fn filters_split(found: [Edge], time: Time) {
  require edges.is_in_order(found)
  claim found.filter(edge => edge.time < time) + found.filter(edge => edge.time >= time) == found

  if found.last() is some(last) {
    earlier = found[..found.size - 1]
    filters_split(earlier, time)
  }
}
