// Hysteresis: which of a signal's crossings are edges.
pub module

part settling_lemmas

import ./edges { Edge, Point }
import ./volts { Level }

pub type Width = Level where it >= 0

// The hysteresis is the whole width of a band around the threshold.
pub data Band { threshold: Level, hysteresis: Width }

// Levels are doubled, since half of the hysteresis may not be a whole number.
fn Band.contains(self, level: Level) -> Bool {
  -@hysteresis <= 2 * (level - @threshold) < @hysteresis
}

// Every crossing of the threshold, between each sample and the next.
pub spec fn crossings_of(points: [Point], threshold: Level) -> [Edge] {
  if points.size < 2 { return [] }
  last = points.size - 1
  crossings_of(points[..last], threshold) + crossing(points[last - 1], points[last], threshold)
}

spec fn crossing(before: Point, after: Point, threshold: Level) -> [Edge] {
  if before.time >= after.time { return [] }
  edge = edges.between(before, after, threshold) else return []
  [edge]
}

// Whether these samples leave the signal settled high. The first settles it even inside the band,
// and so does the last, if the capture ends there.
spec fn is_settled_high(points: [Point], band: Band, is_end: Bool) -> Bool {
  last = points.last() else return false
  if points.size == 1 or is_end { return last.level >= band.threshold }
  if 2 * last.level >= 2 * band.threshold + band.hysteresis { return true }
  if 2 * last.level < 2 * band.threshold - band.hysteresis { return false }
  is_settled_high(points[..points.size - 1], band, false)
}

// The signal has crossed its threshold, but hasn't settled on that side.
spec fn is_unsettled(points: [Point], band: Band) -> Bool {
  is_settled_high(points, band, false) != is_settled_high(points, band, true)
}

// For each sample that settles the signal at the other level, the last crossing before it.
spec fn settled_edges(points: [Point], band: Band, is_end: Bool) -> [Edge] {
  if points.size < 2 { return [] }
  earlier = points[..points.size - 1]
  found = settled_edges(earlier, band, false)
  if is_settled_high(points, band, is_end) == is_settled_high(earlier, band, false) { return found }
  found + crossings_of(points, band.threshold).last_items(1)
}

// A signal's edges, in a capture that has just these samples.
pub spec fn edges_of(points: [Point], band: Band) -> [Edge] { settled_edges(points, band, true) }

spec fn go_forward(points: [Point]) -> Bool {
  every at in 1..points.size { points[at - 1].time < points[at].time }
}

// Whether `kept` is `all` with some of its edges left out, and the rest as they were.
spec fn is_selection(kept: [Edge], all: [Edge]) -> Bool {
  last = kept.last() else return true
  if all.size == 0 { return false }
  is_selection(kept, all[..all.size - 1])
    or (all.last() == last and is_selection(kept[..kept.size - 1], all[..all.size - 1]))
}

// Hysteresis never adds an edge, or moves one.
pub proof fn only_removes_edges(points: [Point], band: Band) {
  require go_forward(points)
  claim is_selection(edges_of(points, band), crossings_of(points, band.threshold))

  if points.size >= 2 { selects_so_far(points, band) }
}

// A signal's edges alternate through the whole capture, so compacting can merge any neighbors.
pub proof fn edges_alternate(points: [Point], band: Band) {
  require go_forward(points)
  claim edges.alternates(edges_of(points, band))
  claim if edges_of(points, band).last() is some(edge) {
    points.last() is some(last) and edge.is_rising == (last.level >= band.threshold)
  }

  if points.size >= 2 {
    edges_alternate(points[..points.size - 1], band)
    one_more_point(points, band)
  }
}

// Without hysteresis, every crossing is an edge.
pub proof fn none_is_ignored(points: [Point], threshold: Level) {
  require go_forward(points)
  claim edges_of(points, Band { threshold, hysteresis: 0 }) == crossings_of(points, threshold)

  if points.size >= 2 {
    none_is_ignored(points[..points.size - 1], threshold)
    one_more_point(points, Band { threshold, hysteresis: 0 })
  }
}

// What one more sample does to a signal's edges.
pub type Change = nothing | add(Edge) | withdraw_last

pub spec fn leads_to(change: Change, before: [Edge], after: [Edge]) -> Bool {
  match change {
    :nothing => after == before
    :add(edge) => after == before + [edge]
    :withdraw_last => before.size > 0 and after == before[..before.size - 1]
  }
}

// Follows one signal through a capture. Any sample may be the last, so a crossing is an edge at
// once. If the signal then crosses back before it has left the band, that edge is withdrawn.
pub type Follower {
  pub readonly band: Band,
  pub readonly latest: Point,
  is_pending: Bool = false,                     // it has stayed inside the band since its last edge
  pub readonly ignored: Size = 0,               // the crossings that aren't edges
  pub readonly points: ProofOnly<List<Point>>,  // every sample so far
}
  claim @points.last() == @latest and go_forward(@points)
  claim @is_pending == is_unsettled(@points, @band)
  claim edges_of(@points, @band).size + @ignored == crossings_of(@points, @band.threshold).size

pub fn Follower.new(band: Band, first: Point) -> Follower {
  Follower { band, latest: first, points: proof_only([first]) }
}

pub fn Follower.add(edit self, point: Point) -> Change {
  require @latest.time < point.time
  claim @points == old @points + [point] and @band == old @band
  claim leads_to(result, edges_of(old @points, @band), edges_of(@points, @band))
  claim (result is :nothing)
    == ((old @latest.level >= @band.threshold) == (point.level >= @band.threshold))
  claim if result is :add(edge) {
    old @latest.time <= edge.time <= point.time
      and edge.is_rising == (point.level >= @band.threshold)
  }

  proof one_more_point(@points + [point], @band)
  crossed = edges.between(@latest, point, @band.threshold)
  @latest = point
  @points = proof_only(@points + [point])
  edge = crossed else {
    @is_pending = @is_pending and @band.contains(point.level)
    return :nothing
  }

  if @is_pending {
    @is_pending = false
    @ignored += 2
    return :withdraw_last
  }

  @is_pending = @band.contains(point.level)
  :add(edge)
}
