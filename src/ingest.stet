// Turns a capture's CSV into chunks and an index.
import io
import chunks/cutting { Chunk, Sample, SampleCount }
import chunks/encoding
import chunks/store { Capture, Name }
import chunks/writing { Writer }
import index/tiling { Index, Signal }
import waveform/times { Unit }
import waveform/volts { Magnitude, Voltage }
import ./capture_csv { BadLine, RowReader }
import ./overwriting

// A value for one signal, or with no name, for those that have none of their own.
pub data Choice<T> { signal: Text?, value: T }

pub data Settings {
  thresholds: List<Choice<Voltage>>,
  hystereses: List<Choice<Magnitude>>,
  time_unit: Unit,
  chunk_samples: SampleCount,
  expected_samples: SampleCount?,
  may_replace: Bool,
}

pub type Problem =
  | no_samples
  | wrong_count(expected: SampleCount, found: Size)
  | no_threshold(signal: Text)
  | unknown_signal(option: LogLine, signal: Text)

Problem is Shown {
  fn text(self) -> LogLine {
    match self {
      :no_samples => "the capture has no samples"
      :wrong_count(expected, found) => "--samples is {expected}, but the CSV has {found}"
      :no_threshold(signal) => "the signal {signal} needs a --threshold"
      :unknown_signal(option, signal) => "{option} names {signal}, which isn't in the header"
    }
  }
}

// Stores a capture from this file, or from standard input, and returns its index.
pub fn run(folder: Path, name: Name, file: Path?, settings: Settings) -> Index {
  store.write(folder, name, capture => {
    // This comes first, so that a damaged index is reported before the CSV is read.
    protected = overwriting.protected_index(capture, settings.may_replace)
    built = save_chunks(capture, io.reader_or_stdin(file), settings)
    overwriting.check(name, protected, built)
    built
  })
}

fn read_signal_names(edit input: io.Reader, settings: Settings) -> List<Text> {
  header = input.read_line() else {
    // An empty input has a count of 0, and a wrong count is reported first.
    check_count(settings.expected_samples, 0)
    fail Problem.no_samples
  }

  capture_csv.parse_header(header) catch reason { fail BadLine { number: 1, reason } }
}

fn signals_for(names: [Text], settings: Settings) -> List<Signal> {
  claim if succeeds { result.map(signal => signal.name) == names }

  check_names("--threshold", settings.thresholds, names)
  check_names("--hysteresis", settings.hystereses, names)
  names.map(name => Signal {
    name,
    threshold: chosen_for(name, settings.thresholds) else fail Problem.no_threshold(name),
    hysteresis: chosen_for(name, settings.hystereses) else 0,
  })
}

fn check_names<T>(option: LogLine, choices: [Choice<T>], names: [Text]) {
  for choice in choices {
    if choice.signal is some(name) and not names.has(name) {
      fail Problem.unknown_signal(option, name)
    }
  }
}

// If a value is given twice, the later one counts.
fn chosen_for<T: Copy>(name: Str, choices: [Choice<T>]) -> T? {
  chosen = choices.last_where(choice => choice.signal == name)
    else choices.last_where(choice => choice.signal is none)
  chosen?.value
}

fn check_count(expected: SampleCount?, found: Size) {
  if expected is some(count) and count != found { fail Problem.wrong_count(count, found) }
}

// This only states a claim, which its caller has to prove.
fn claim_stored(index: Index, chunks: ProofOnly<List<Chunk>>, samples: ProofOnly<List<Sample>>) {
  proved require writing.stores_just(index, chunks, samples)
}

// Saves the CSV's samples as chunks, and returns their index.
fn save_chunks(capture: Capture, take input: io.Reader, settings: Settings) -> Index {
  claim if succeeds { claim_stored(index: result) called }
  claim before claim_stored(_, _, samples) {
    if settings.expected_samples is some(count) { samples.size == count }
  }

  claim never uses encoding.encode except [Capture.save_chunk]

  // With this, a caller's claims about the stored index are proved without going through the loop.
  claim store.save_index never called and Capture.index never called

  signals = signals_for(read_signal_names(edit input, settings), settings)
  var rows = RowReader(signals.size, settings.time_unit)
  var writer = Writer(signals, settings.chunk_samples)
  input.each_line(line => {
    invariant writer.has_taken(rows.samples) and rows.voltages.size == writer.signals.size

    if rows.read_line(line) is some(time) { writer.add(capture, time, rows.voltages) }
  })

  check_count(settings.expected_samples, rows.count)
  spec chunks = writer.chunks()
  index = writer.finish(capture) else fail Problem.no_samples
  claim_stored(index, proof_only(chunks), rows.samples)
  index
}
