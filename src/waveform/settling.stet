// Hysteresis: which of a signal's crossings are edges.
pub module

import ./edges { Edge, Point }
import ./volts { Level }

pub type Width = Level where it >= 0

// The hysteresis is the whole width of a band around the threshold.
pub data Band { threshold: Level, hysteresis: Width }

// Levels are doubled, since half of the hysteresis may not be a whole number.
fn Band.contains(self, level: Level) -> Bool {
  -@hysteresis <= 2 * (level - @threshold) < @hysteresis
}

// Every crossing of the threshold, between each sample and the next.
pub spec fn crossings_of(points: [Point], threshold: Level) -> [Edge] {
  if points.size < 2 { return [] }
  last = points.size - 1
  crossings_of(points[..last], threshold) + crossing(points[last - 1], points[last], threshold)
}

spec fn crossing(before: Point, after: Point, threshold: Level) -> [Edge] {
  if before.time >= after.time { return [] }
  edge = edges.between(before, after, threshold) else return []
  [edge]
}

// Whether these samples leave the signal settled high. The first settles it even inside the band,
// and so does the last, if the capture ends there.
spec fn is_settled_high(points: [Point], band: Band, is_end: Bool) -> Bool {
  last = points.last() else return false
  if points.size == 1 or is_end { return last.level >= band.threshold }
  if 2 * last.level >= 2 * band.threshold + band.hysteresis { return true }
  if 2 * last.level < 2 * band.threshold - band.hysteresis { return false }
  is_settled_high(points[..points.size - 1], band, false)
}

// For each sample that settles the signal at the other level, the last crossing before it.
spec fn settled_edges(points: [Point], band: Band, is_end: Bool) -> [Edge] {
  if points.size < 2 { return [] }
  earlier = points[..points.size - 1]
  found = settled_edges(earlier, band, false)
  if is_settled_high(points, band, is_end) == is_settled_high(earlier, band, false) { return found }
  found + crossings_of(points, band.threshold).last_items(1)
}

// A signal's edges, in a capture that has just these samples.
pub spec fn edges_of(points: [Point], band: Band) -> [Edge] { settled_edges(points, band, true) }

spec fn go_forward(points: [Point]) -> Bool {
  every at in 1..points.size { points[at - 1].time < points[at].time }
}

// A signal's edges alternate through the whole capture, so compacting can merge any neighbors.
pub proof fn edges_alternate(points: [Point], band: Band) {
  require go_forward(points)
  claim edges.alternates(edges_of(points, band))
  claim if edges_of(points, band).last() is some(edge) {
    points.last() is some(last) and edge.is_rising == (last.level >= band.threshold)
  }
}

// Without hysteresis, every crossing is an edge.
pub proof fn none_is_ignored(points: [Point], threshold: Level) {
  require go_forward(points)
  claim edges_of(points, Band { threshold, hysteresis: 0 }) == crossings_of(points, threshold)
}

// What one more sample does to a signal's edges.
pub type Change = nothing | add(Edge) | withdraw_last

// Follows one signal through a capture. Any sample may be the last, so a crossing is an edge at
// once. If the signal then crosses back before it has left the band, that edge is withdrawn.
pub type Follower {
  pub readonly band: Band,
  pub readonly latest: Point,
  is_pending: Bool = false,                     // it has stayed inside the band since its last edge
  pub readonly ignored: Size = 0,               // the crossings that aren't edges
  pub readonly points: ProofOnly<List<Point>>,  // every sample so far
}
  claim @points.last() == @latest

pub fn Follower.new(band: Band, first: Point) -> Follower {
  Follower { band, latest: first, points: proof_only([first]) }
}

pub fn Follower.add(edit self, point: Point) -> Change {
  require @latest.time < point.time

  crossed = edges.between(@latest, point, @band.threshold)
  @latest = point
  @points = proof_only(@points + [point])
  edge = crossed else {
    @is_pending = @is_pending and @band.contains(point.level)
    return :nothing
  }

  if @is_pending {
    @is_pending = false
    @ignored += 2
    return :withdraw_last
  }

  @is_pending = @band.contains(point.level)
  :add(edge)
}
