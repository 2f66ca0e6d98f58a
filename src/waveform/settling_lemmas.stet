// The lemmas behind the claims on hysteresis.
part of settling

// If the capture ends while it's unsettled, its last crossing is one more edge.
proof fn ending_here(points: [Point], band: Band) {
  require go_forward(points)
  claim if is_unsettled(points, band) {
    crossings_of(points, band.threshold).size > 0
      and edges_of(points, band)
        == settled_edges(points, band, false) + crossings_of(points, band.threshold).last_items(1)
  } else {
    edges_of(points, band) == settled_edges(points, band, false)
  }

  if points.size >= 2 { ending_here(points[..points.size - 1], band) }
}

// A crossing adds an edge to a signal that's settled, and takes one from a signal that isn't.
proof fn one_more_point(points: [Point], band: Band) {
  require go_forward(points), points.size >= 2

  spec earlier = points[..points.size - 1]
  spec crossed = crossing(points[points.size - 2], points[points.size - 1], band.threshold)
  claim if crossed.size > 0 and is_unsettled(earlier, band) {
    leads_to(:withdraw_last, edges_of(earlier, band), edges_of(points, band))
  } else {
    edges_of(points, band) == edges_of(earlier, band) + crossed
  }

  ending_here(earlier, band)
}

// An unsettled signal's last crossing is still to be had.
proof fn selects_so_far(points: [Point], band: Band) {
  require go_forward(points)

  spec all = crossings_of(points, band.threshold)
  claim is_selection(edges_of(points, band), all)
  claim if is_unsettled(points, band) {
    all.size > 0 and is_selection(settled_edges(points, band, false), all[..all.size - 1])
  }

  ending_here(points, band)
  if points.size >= 2 {
    selects_so_far(points[..points.size - 1], band)
    ending_here(points[..points.size - 1], band)
    one_more_point(points, band)
  }
}
