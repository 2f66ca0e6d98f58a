test "the worst margin is the least, and the first of equals" {
  var tally = Tally {}
  tally.add(1, none)
  expect tally == Tally {}
  tally.add(2, 5)
  tally.add(3, 0)
  expect tally == Tally { violations: 0, worst: Worst { margin: 0, time: 3 } }
  for time, margin in [-2, -7, -7, 9] { tally.add(4 + time, margin) }
  expect tally == Tally { violations: 3, worst: Worst { margin: -7, time: 5 } }
}

test "a window is incomplete if it runs past the first or the last sample" {
  time = each(9, 10, 95, 96)
  var summary = Summary(Limits { setup: 10, hold: 5 }, Span { start: 0, end: 101 })
  verdict = Verdict { time, setup_margin: none, hold_margin: none }
  summary.add(verdict)
  expect summary.incomplete_windows == Int(time is 9 | 96)
}

fn verdicts_of(rows: [(Time, Int, Int)]) -> List<Verdict> {
  rows.map(((time, setup_margin, hold_margin)) => Verdict { time, setup_margin, hold_margin })
}

test "verdicts are needed up to the last violation that's wanted, of either kind" {
  verdicts = verdicts_of([(1, 0, 0), (2, -1, 0), (3, 0, 0), (4, 0, -1), (5, 0, 0)])
  expect [1, 2, 3].map(wanted => needed_for(verdicts, wanted)) == [2, 4, 5]
  expect needed_for([], 1) == 0
}

test "verdicts at the same time are never parted" {
  verdicts = verdicts_of([(1, -1, -1), (1, -1, -1), (2, -1, -1), (3, 0, 0)])
  expect needed_for(verdicts, each(1..=4)) == 2 and needed_for(verdicts, each(5, 6)) == 3
}
