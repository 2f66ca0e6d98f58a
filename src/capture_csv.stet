// Reads a capture's CSV a line at a time. The header names the columns. The first column is the
// time, and each of the others is a signal, in volts.
import csv
import chunks/cutting { Sample, SampleTime }
import waveform/times { Unit }
import waveform/volts { Voltage }

pub table Problem  | message: LogLine {
  not_utf8         | "the header isn't UTF-8"
  misquoted_name   | "quotes have to be one pair around a whole name, with any inside it doubled"
  stray_return     | "the header has a carriage return that no line feed follows"
  bad_header       | "the first line has to name the time column, and then each signal"
  unnamed_time     | "the first column has no name, so it may be row numbers, and not the time"
  bad_name         | "a signal's name can't be empty, or have a control character"
  repeated_name    | "two signals have the same name"
  wrong_cell_count | "a row needs a time, and one voltage for each signal"
  bad_quotes       | "quotes have to be one pair around one number, with no comma inside"
  bad_time         | "the time has to be a number, less than 4,000,000 s from 0"
  time_not_later   | "the time has to be at least 1 ps later than the one before"
  bad_voltage      | "a voltage has to be a number from -65,504 to 65,504"
}

pub data BadLine { number: Int, reason: Problem }

pub BadLine is Shown {
  fn text(self) -> LogLine { "line {@number}: {@reason.message}" }
}

// Returns the names of the signals.
pub fn parse_header(line: [u8]) -> List<Text> {
  text = line.utf8() else fail Problem.not_utf8
  strict = csv.repair(text, ',', csv.Leniency { trim_around_quotes: true })
  rows = csv.rows(strict, ',') catch e {
    fail if e.kind == :bare_cr { Problem.stray_return } else { Problem.misquoted_name }
  }

  [cells] = rows else fail Problem.bad_header

  // A number here means that the header is missing, and this is the first sample.
  if cells.size < 2 or cells[0].trim().to_float() is not none { fail Problem.bad_header }
  if cells[0].replace("\"", "").is_blank() { fail Problem.unnamed_time }

  names = cells[1..].map(cell => Text(cell.trim()))
  for name in names {
    if name.is_empty() or name.chars.any(c => c.is_unsafe_to_print()) { fail Problem.bad_name }
  }

  if Set.of(names).size != names.size { fail Problem.repeated_name }
  names
}

pub type RowReader {
  unit: Unit,
  line_number: Int = 1,  // of the latest line, which at first is the header
  latest_time: SampleTime? = none,
  pub readonly count: Size = 0,
  pub readonly voltages: List<Voltage>,                            // of the latest row
  pub readonly samples: ProofOnly<List<Sample>> = proof_only([]),  // every row so far
}
  claim every at in 1..@samples.size { @samples[at - 1].time < @samples[at].time }
  claim @latest_time == @samples.last()?.time
  claim @count == @samples.size

pub fn RowReader.new(signal_count: Size, unit: Unit) -> RowReader {
  RowReader { unit, voltages: List.filled(signal_count, Voltage(0)) }
}

// This runs for every cell, and is quicker than `trim_chars`.
inline fn unpadded(text: [u8]) -> [u8] {
  var start = 0, end = text.size
  while start < end and text[start] is ' ' | '\t' { start += 1 }
  while start < end and text[end - 1] is ' ' | '\t' { end -= 1 }
  text[start..end]
}

// Takes off the padding, and one pair of quotes. Numbers have no commas or quotes of their own, so
// rows don't need a full CSV parser: cutting at a comma inside quotes leaves a quote with no pair,
// which stays in the result, and isn't a number.
inline fn number_in(cell: [u8]) -> [u8] {
  text = unpadded(cell)
  if text is ['"', .., '"'] { unpadded(text[1..text.size - 1]) } else { text }
}

fn problem_with(cell: [u8], otherwise: Problem) -> Problem {
  if number_in(cell).has('"') { :bad_quotes } else { otherwise }
}

// Reads the next line after the header. Returns its row's time, or none if it's blank.
pub fn RowReader.read_line(edit self, line: [u8]) -> SampleTime? {
  @line_number += 1
  if line.all(byte => byte.is_space()) { return none }
  @read(line) catch reason { fail BadLine { number: @line_number, reason } }
}

// Returns the row's time, and leaves the rest of it in `voltages`.
fn RowReader.read(edit self, line: [u8]) -> SampleTime {
  claim @voltages.size == old @voltages.size
  claim if succeeds {
    @samples == old @samples + [Sample { time: result, voltages: @voltages }]
      and if (old @samples).last() is some(latest) { latest.time < result }
  }

  var (cell, rest) = line.cut(',')
  rounded = times.parse_number(number_in(cell), @unit) else fail problem_with(cell, :bad_time)
  time = SampleTime.of(rounded.time) else fail Problem.bad_time
  if @latest_time is some(latest) and time <= latest { fail Problem.time_not_later }

  for edit voltage in @voltages {
    (cell, rest) = (rest else fail Problem.wrong_cell_count).cut(',')
    voltage = volts.parse(number_in(cell)) else fail problem_with(cell, :bad_voltage)
  }

  if rest is not none { fail Problem.wrong_cell_count }
  @latest_time = time
  @count += 1
  @samples = proof_only(@samples + [Sample { time, voltages: @voltages }])
  time
}
