import waveform/times { Time }

fn verdicts_of(rows: [(Time, Int, Int)]) -> List<Verdict> {
  rows.map(((time, setup_margin, hold_margin)) => Verdict { time, setup_margin, hold_margin })
}

test "verdicts are needed up to the last violation that's wanted, of either kind" {
  verdicts = verdicts_of([(1, 0, 0), (2, -1, 0), (3, 0, 0), (4, 0, -1), (5, 0, 0)])
  expect [1, 2, 3].map(wanted => needed_for(verdicts, wanted)) == [2, 4, none]
  expect needed_for([], 1) is none
}

test "verdicts at the same time are never parted" {
  verdicts = verdicts_of([(1, -1, -1), (1, -1, -1), (2, -1, -1), (3, 0, 0)])
  expect needed_for(verdicts, each(1..=4)) == 2 and needed_for(verdicts, each(5, 6)) == 3
}
