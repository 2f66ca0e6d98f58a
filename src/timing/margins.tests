// The margins of a clock edge at 100 ps, with a setup limit of 10 ps and a hold limit of 5.
fn margins_for(changes: [Time]) -> (Int?, Int?) {
  data = changes.map(time => Edge { time, is_rising: true })
  verdict = judge(100, data, Limits { setup: 10, hold: 5 })
  (verdict.setup_margin, verdict.hold_margin)
}

test "the nearest data edge on each side sets the margin" {
  expect margins_for([20, 93, 97, 101, 102]) == (-7, -4)
  expect margins_for([20, 300]) == (70, 195)
}

test "a limit that's met exactly isn't violated" {
  expect margins_for([90, 105]) == (0, 0) and not is_violation(0)
  expect margins_for([91, 104]) == (-1, -1) and is_violation(-1)
}

test "a data edge at the clock edge violates both limits" { expect margins_for([100]) == (-10, -5) }

test "there's no margin on a side where the data never changes" {
  expect margins_for([]) == (none, none) and not is_violation(none)
  expect margins_for([50]) == (40, none) and margins_for([150]) == (none, 45)
}
