// A slow and obvious model of what the program prints: a capture's listing, its export and the
// answer to a query. It knows nothing of chunks, and calls none of the program's code. Times are in
// picoseconds.

// With so few values, ties are common, and so are windows that cover several chunks.
type Gap = Int where 1 <= it <= 6
type Volts = Int where 0 <= it <= 4
type Threshold = Int where 1 <= it <= 3
type Limit = Int where 0 <= it <= 12
type Pick = Int where 0 <= it <= 3
pub type Offset = Int where 0 <= it <= 60
pub type ChunkSize = Int where 1 <= it <= 5
pub type StopAfter = Int where 1 <= it <= 6

// A capture has a signal for each threshold, and any further volts in its steps are left out. Half
// of its hysteresis may be a whole number of volts, so samples often sit on the ends of the band.
data Step { gap: Gap, volts: [Volts; 4] }
type Steps = List<Step> where 1 <= it.size <= 24
type Thresholds = List<Threshold> where 2 <= it.size <= 4
pub data Capture { thresholds: Thresholds, steps: Steps, hystereses: [Volts; 4]? }

pub type Direction = rising | falling | both
pub data Question { clock: Pick, data: Pick, setup: Limit, hold: Limit, direction: Direction }

const origin = -20

// These aren't in order, and only an exact match tells them apart.
const names: List<Text> = ["d10", "d1", "clk", "D1"]

fn sample_times(steps: [Step]) -> List<Int> {
  List.filled_by(steps.size, at => origin + steps[..at + 1].sum(step => step.gap))
}

// Its times are in seconds, written as an export writes them.
pub fn csv(capture: Capture) -> Text {
  width = capture.thresholds.size
  var text = "time,{names[..width].join(",")}\n"
  for at, time in sample_times(capture.steps) {
    sign = if time < 0 { "-" } else { "" }
    text.add(if time == 0 { "0" } else { "{sign}0.{time.abs().zero_pad(12).trim_end_chars("0")}" })
    for volts in capture.steps[at].volts[..width] { text.add(",{volts}") }
    text.add("\n")
  }

  text
}

// The first signal's threshold is the default. The others are named where they differ from it.
pub fn ingest_arguments(capture: Capture) -> Text {
  var text = "--threshold {capture.thresholds[0]}"
  for signal, volts in capture.thresholds {
    if volts != capture.thresholds[0] { text = "--threshold {names[signal]}={volts} {text}" }
    if capture.hystereses is some(widths) {
      text.add(" --hysteresis {names[signal]}={widths[signal]}")
    }
  }

  text
}

// Returns the positions of the clock and the data, which can be any two different signals.
fn signals(capture: Capture, question: Question) -> (Int, Int) {
  width = capture.thresholds.size
  clock = question.clock % width
  (clock, (clock + 1 + question.data % (width - 1)) % width)
}

pub fn arguments(capture: Capture, question: Question, from: Offset, to: Offset) -> Text {
  (clock, data) = signals(capture, question)
  "--clock {names[clock]} --data {names[data]} --setup {question.setup}ps --hold {question.hold}ps"
    + " --edge {question.direction.name} --from {origin + from}ps --to {origin + to}ps"
}

// Reads a time that a query printed.
pub fn offset_of(time: Str) -> Offset {
  (time.trim_suffix("ps").to_int() else panic("it's in picoseconds")) - origin
}

// `sample` is the position of the sample after it.
data Crossing { sample: Int, time: Int, direction: Direction }

fn crossings(capture: Capture, signal: Int) -> List<Crossing> {
  times = sample_times(capture.steps)
  threshold = capture.thresholds[signal]
  var found = List<Crossing>()
  for at in 1..times.size {
    (before, after) = (capture.steps[at - 1].volts[signal], capture.steps[at].volts[signal])
    rises = before < threshold <= after
    falls = after < threshold <= before
    if rises or falls {
      delay = F64((times[at] - times[at - 1]) * (threshold - before)) / F64(after - before)
      time = times[at - 1] + (delay.round().to_int() else panic("it's small"))
      found.push(Crossing { sample: at, time, direction: if rises { :rising } else { :falling } })
    }
  }

  found
}

fn hysteresis(capture: Capture, signal: Int) -> Int {
  if capture.hystereses is some(widths) { widths[signal] } else { 0 }
}

// Each time that the signal settles at the other level, its last crossing is an edge.
fn edge_times(capture: Capture, signal: Int, direction: Direction) -> List<Int> {
  all_crossings = crossings(capture, signal)
  threshold = F64(capture.thresholds[signal])
  var is_high = F64(capture.steps[0].volts[signal]) >= threshold, found = List<Int>()
  for at in 1..capture.steps.size {
    volts = F64(capture.steps[at].volts[signal])
    half = if at == capture.steps.size - 1 { 0.0 } else { F64(hysteresis(capture, signal)) / 2.0 }
    if (is_high and volts < threshold - half) or (not is_high and volts >= threshold + half) {
      is_high = not is_high
      edge = all_crossings.last_where(crossing => crossing.sample <= at) else panic("it crossed")
      if direction == :both or direction == edge.direction { found.push(edge.time) }
    }
  }

  found
}

fn counted(count: Int, noun: Str) -> Text { "{count} {noun}{if count == 1 { "" } else { "s" }}" }

// Returns the lines that describe the signals, after an ingest or a compaction.
pub fn signal_listing(capture: Capture) -> Text {
  var text = ""
  for signal, volts in capture.thresholds {
    count = edge_times(capture, signal, :both).size
    text.add("  {names[signal]}: {counted(count, "edge")} at {volts} V")
    if hysteresis(capture, signal) != 0 {
      ignored = counted(crossings(capture, signal).size - count, "crossing")
      text.add(", hysteresis {hysteresis(capture, signal)} V, {ignored} ignored")
    }

    text.add("\n")
  }

  text
}

// `margins` has each margin with its clock edge's time.
fn tally(margins: [(Int, Int)]) -> Text {
  count = margins.count(((margin, _)) => margin < 0)
  violations = if count == 1 { "1 violation" } else { "{count} violations" }
  (margin, time) = margins.min() else return "{violations}, no margin measured"
  "{violations}, worst margin {margin}ps at {time}ps"
}

// Returns all that the query should print.
pub fn answer(
  capture: Capture,
  question: Question,
  from: Offset,
  to: Offset,
  stop_after: StopAfter? = none,
) -> Text {
  times = sample_times(capture.steps)
  (clock_signal, data_signal) = signals(capture, question)
  changes = edge_times(capture, data_signal, :both)
  clock = edge_times(capture, clock_signal, question.direction)
    .filter(time => origin + from <= time < origin + to)

  var text = "", setups = List<(Int, Int)>(), holds = List<(Int, Int)>()
  var judged = List<Int>()
  for time in clock {
    if stop_after is some(count) and text.lines().size >= count and not judged.has(time) { break }
    judged.push(time)
    if changes.filter(change => change <= time).max() is some(change) {
      margin = time - change - question.setup
      setups.push((margin, time))
      if margin < 0 { text.add("setup violation at {time}ps, margin {margin}ps\n") }
    }

    if changes.filter(change => change >= time).min() is some(change) {
      margin = change - time - question.hold
      holds.push((margin, time))
      if margin < 0 { text.add("hold violation at {time}ps, margin {margin}ps\n") }
    }
  }

  text.add("clock edges judged: {judged.size}\nsetup: {tally(setups)}\nhold: {tally(holds)}\n")
  incomplete = judged.count(
    time => time - question.setup < times[0] or time + question.hold > times[times.size - 1]
  )
  if incomplete > 0 { text.add("windows that run off the capture: {incomplete}\n") }
  if judged.size < clock.size {
    text.add("stopped early, continue with --from {judged[judged.size - 1] + 1}ps\n")
  }

  text
}
