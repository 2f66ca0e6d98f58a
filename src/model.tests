// A slow and obvious version of a query, which knows nothing of chunks and calls none of the
// program's code. Times are in picoseconds, and both thresholds are 2 V.

// With so few values, ties are common, and so are windows that cover several chunks.
type Gap = Int where 1 <= it <= 6
type Volts = Int where 0 <= it <= 4
type Limit = Int where 0 <= it <= 12
pub type Offset = Int where 0 <= it <= 60
pub type ChunkSize = Int where 1 <= it <= 5

pub data Step { gap: Gap, clock: Volts, data: Volts }
pub type Steps = List<Step> where 1 <= it.size <= 24
pub type Direction = rising | falling | both
pub data Question { setup: Limit, hold: Limit, direction: Direction }

const origin = -20

fn sample_times(steps: [Step]) -> List<Int> {
  List.filled_by(steps.size, at => origin + steps[..at + 1].sum(step => step.gap))
}

pub fn csv(steps: [Step]) -> Text {
  var text = "time,clk,data\n"
  for at, time in sample_times(steps) {
    text.add("{time}e-12,{steps[at].clock},{steps[at].data}\n")
  }

  text
}

pub fn arguments(question: Question, from: Offset, to: Offset) -> Text {
  "--clock clk --data data --setup {question.setup}ps --hold {question.hold}ps"
    + " --edge {question.direction.name} --from {origin + from}ps --to {origin + to}ps"
}

fn crossings(times: [Int], volts: [Int], direction: Direction) -> List<Int> {
  var found = List<Int>()
  for at in 1..times.size {
    (before, after) = (volts[at - 1], volts[at])
    rises = before < 2 <= after and direction != :falling
    falls = after < 2 <= before and direction != :rising
    if rises or falls {
      delay = F64((times[at] - times[at - 1]) * (2 - before)) / F64(after - before)
      found.push(times[at - 1] + (delay.round().to_int() else panic("it's small")))
    }
  }

  found
}

// `margins` has each margin with its clock edge's time.
fn tally(margins: [(Int, Int)]) -> Text {
  count = margins.count(((margin, _)) => margin < 0)
  violations = if count == 1 { "1 violation" } else { "{count} violations" }
  (margin, time) = margins.min() else return "{violations}, no margin measured"
  "{violations}, worst margin {margin}ps at {time}ps"
}

// Returns all that the query should print.
pub fn answer(steps: [Step], question: Question, from: Offset, to: Offset) -> Text {
  times = sample_times(steps)
  changes = crossings(times, steps.map(step => Int(step.data)), :both)
  clock = crossings(times, steps.map(step => Int(step.clock)), question.direction)
    .filter(time => origin + from <= time < origin + to)

  var text = "", setups = List<(Int, Int)>(), holds = List<(Int, Int)>()
  for time in clock {
    if changes.filter(change => change <= time).max() is some(change) {
      margin = time - change - question.setup
      setups.push((margin, time))
      if margin < 0 { text.add("setup violation at {time}ps, margin {margin}ps\n") }
    }

    if changes.filter(change => change >= time).min() is some(change) {
      margin = change - time - question.hold
      holds.push((margin, time))
      if margin < 0 { text.add("hold violation at {time}ps, margin {margin}ps\n") }
    }
  }

  text.add("clock edges judged: {clock.size}\nsetup: {tally(setups)}\nhold: {tally(holds)}\n")
  incomplete = clock.count(
    time => time - question.setup < times[0] or time + question.hold > times[times.size - 1]
  )
  if incomplete > 0 { text.add("windows that run off the capture: {incomplete}\n") }
  text
}
