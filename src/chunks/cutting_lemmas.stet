// The lemmas behind the cutter's claims.
part of cutting

spec fn splits_at(found: [Edge], span: Span, time: Time) -> Bool {
  earlier = found.filter(edge => edge.time < time)
  later = found.filter(edge => edge.time >= time)
  earlier + later == found
    and edges.are_sound(earlier, Span { ..span, end: time })
    and edges.are_sound(later, Span { ..span, start: time })
}

proof fn split_in_order(found: [Edge], span: Span, time: Time) {
  require edges.are_sound(found, span)
  claim splits_at(found, span, time)

  filters_split(found, time)
}

proof fn filters_split(found: [Edge], time: Time) {
  require edges.is_in_order(found)
  claim found.filter(edge => edge.time < time) + found.filter(edge => edge.time >= time) == found

  if found.last() is some(last) {
    earlier = found[..found.size - 1]
    filters_split(earlier, time)
  }
}
