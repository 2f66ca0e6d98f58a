// The lemmas behind the cutter's claims.
part of cutting

// What `update_edges` does for one signal.
spec fn is_updated(
  signal: Size,
  found_were: [List<Edge>],
  found: [List<Edge>],
  followers_were: [Follower],
  followers: [Follower],
  withdrawn: [Size],
  span: Span,
  time: SampleTime,
  voltages: [Voltage],
) -> Bool {
  (was, now) = (followers_were[signal], followers[signal])
  all_was = settling.edges_of(was.points, was.band)
  all = settling.edges_of(now.points, now.band)
  now.latest == Point { time, level: volts.level(voltages[signal]) }
    and now.points == was.points + [now.latest]
    and now.band == was.band
    and keeps_up(found_were[signal], found[signal], withdrawn.has(signal), all_was, all)
    and edges.are_sound(found[signal], Span { ..span, end: time + 1 })
    and leads_to_side(found[signal], now)
}

spec fn all_but_last(found: [Edge]) -> [Edge] { found[..max(found.size - 1, 0)] }

// A signal's edges in the whole capture went from `all_was` to `all`. The open chunk's changed in
// the same way, unless it had none to withdraw.
spec fn keeps_up(
  was: [Edge],
  now: [Edge],
  is_withdrawn: Bool,
  all_was: [Edge],
  all: [Edge],
) -> Bool {
  if all.size < all_was.size {
    all == all_but_last(all_was) and now == all_but_last(was) and is_withdrawn == (was.size == 0)
  } else {
    not is_withdrawn and all_was.is_prefix_of(all) and now == was + all[all_was.size..]
  }
}

// `grown` is the open chunk with one more sample, which may have been cut in two.
proof fn one_more_sample(
  closed: [Chunk],
  open: Chunk,
  grown: [Chunk],
  withdrawn: [Size],
  given: [Sample],
  sample: Sample,
  bands: [Band],
) {
  require hold_just(closed + [open], given, bands),
    open.edges.size == bands.size,
    is_ascending(withdrawn)
  require times_in(grown) == open.samples.times + [sample.time]
  require voltages_in(grown) == open.samples.voltages + sample.voltages
  require every signal, band in bands {
    keeps_up(
      open.edges[signal],
      edges_in(grown, signal),
      withdrawn.has(signal),
      settling.edges_of(points_of(given, signal), band),
      settling.edges_of(points_of(given + [sample], signal), band),
    )
  }

  claim hold_just(without_edges(closed, withdrawn) + grown, given + [sample], bands)

  withdraws_each(closed, withdrawn, 0)
  prove every signal, band in bands {
    edges_in(without_edges(closed, withdrawn) + grown, signal)
      == settling.edges_of(points_of(given + [sample], signal), band)
  } by {
    withdraws_each(closed, withdrawn, signal)
    prove edges_in(closed + [open], signal) == edges_in(closed, signal) + open.edges[signal]
  }
}

proof fn withdraws_each(chunks: [Chunk], signals: [Size], signal: Size) {
  require is_ascending(signals)
  claim times_in(without_edges(chunks, signals)) == times_in(chunks)
  claim voltages_in(without_edges(chunks, signals)) == voltages_in(chunks)
  claim edges_in(without_edges(chunks, signals), signal)
    == if signals.has(signal) {
      all_but_last(edges_in(chunks, signal))
    } else {
      edges_in(chunks, signal)
    }

  if signals.last() is some(last) {
    earlier = signals[..signals.size - 1]
    withdraws_each(chunks, earlier, signal)
    withdraws_one(without_edges(chunks, earlier), last, signal)
  }
}

proof fn withdraws_one(chunks: [Chunk], withdrawn: Int, signal: Int) {
  claim times_in(without_edge(chunks, withdrawn)) == times_in(chunks)
  claim voltages_in(without_edge(chunks, withdrawn)) == voltages_in(chunks)
  claim edges_in(without_edge(chunks, withdrawn), signal)
    == if signal == withdrawn {
      all_but_last(edges_in(chunks, signal))
    } else {
      edges_in(chunks, signal)
    }

  if chunks.size > 0 { withdraws_one(chunks[..chunks.size - 1], withdrawn, signal) }
}

spec fn splits_at(found: [Edge], span: Span, time: Time) -> Bool {
  earlier = found.filter(edge => edge.time < time)
  later = found.filter(edge => edge.time >= time)
  earlier + later == found
    and edges.are_sound(earlier, Span { ..span, end: time })
    and edges.are_sound(later, Span { ..span, start: time })
}

proof fn sound_edges_split(found: [Edge], span: Span, time: Time) {
  require edges.are_sound(found, span)
  claim splits_at(found, span, time)

  filters_split(found, time)
}

proof fn filters_split(found: [Edge], time: Time) {
  require edges.is_in_order(found)
  claim found.filter(edge => edge.time < time) + found.filter(edge => edge.time >= time) == found

  if found.last() is some(last) {
    earlier = found[..found.size - 1]
    filters_split(earlier, time)
  }
}
