test "the worst margin is the least, and the first of equals" {
  var tally = Tally {}
  tally.add(1, none)
  expect tally == Tally {}
  tally.add(2, 5)
  tally.add(3, 0)
  expect tally == Tally { violations: 0, worst: Worst { margin: 0, time: 3 } }
  for time, margin in [-2, -7, -7, 9] { tally.add(4 + time, margin) }
  expect tally == Tally { violations: 3, worst: Worst { margin: -7, time: 5 } }
}

test "a window is incomplete if it runs past the first or the last sample" {
  time = each(9, 10, 95, 96)
  var summary = Summary(Limits { setup: 10, hold: 5 }, Span { start: 0, end: 101 })
  verdict = Verdict { time, setup_margin: none, hold_margin: none }
  summary.add(verdict)
  expect summary.incomplete_windows == Int(time is 9 | 96)
}
