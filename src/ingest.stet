// Turns a capture's CSV into chunks and an index.
import io
import chunks/cutting { Chunk, Cutter, Sample, SampleCount }
import chunks/encoding
import chunks/sample_hash { SampleHasher }
import chunks/store { Capture, Name }
import index/tiling { Entry, Index, Signal }
import waveform/settling { Band }
import waveform/times { Unit }
import waveform/volts { Magnitude, Voltage }
import ./capture_csv { BadLine, RowReader }
import ./overwriting

// A value for one signal, or with no name, for those that have none of their own.
pub data Choice<T> { signal: Text?, value: T }

pub data Settings {
  thresholds: List<Choice<Voltage>>,
  hystereses: List<Choice<Magnitude>>,
  time_unit: Unit,
  chunk_samples: SampleCount,
  expected_samples: SampleCount?,
  may_replace: Bool,
}

pub type Problem =
  | no_samples
  | wrong_count(expected: SampleCount, found: Size)
  | no_threshold(signal: Text)
  | unknown_signal(option: LogLine, signal: Text)

Problem is Shown {
  fn text(self) -> LogLine {
    match self {
      :no_samples => "the capture has no samples"
      :wrong_count(expected, found) => "--samples is {expected}, but the CSV has {found}"
      :no_threshold(signal) => "the signal {signal} needs a --threshold"
      :unknown_signal(option, signal) => "{option} names {signal}, which isn't in the header"
    }
  }
}

// Stores a capture from this file, or from standard input, and returns its index.
pub fn run(folder: Path, name: Name, file: Path?, settings: Settings) -> Index {
  store.write(folder, name, capture => {
    // This comes first, so that a damaged index is reported before the CSV is read.
    protected = overwriting.protected_index(capture, settings.may_replace)
    built = save_chunks(capture, io.reader_or_stdin(file), settings)
    overwriting.check(name, protected, built)
    built
  })
}

fn read_signal_names(edit input: io.Reader, settings: Settings) -> List<Text> {
  header = input.read_line() else {
    // An empty input has a count of 0, and a wrong count is reported first.
    check_count(settings.expected_samples, 0)
    fail Problem.no_samples
  }

  capture_csv.parse_header(header) catch reason { fail BadLine { number: 1, reason } }
}

fn signals_for(names: [Text], settings: Settings) -> List<Signal> {
  claim if succeeds { result.map(signal => signal.name) == names }

  check_names("--threshold", settings.thresholds, names)
  check_names("--hysteresis", settings.hystereses, names)
  names.map(name => Signal {
    name,
    threshold: chosen_for(name, settings.thresholds) else fail Problem.no_threshold(name),
    hysteresis: chosen_for(name, settings.hystereses) else 0,
  })
}

fn check_names<T>(option: LogLine, choices: [Choice<T>], names: [Text]) {
  for choice in choices {
    if choice.signal is some(name) and not names.has(name) {
      fail Problem.unknown_signal(option, name)
    }
  }
}

// If a value is given twice, the later one counts.
fn chosen_for<T: Copy>(name: Str, choices: [Choice<T>]) -> T? {
  chosen = choices.last_where(choice => choice.signal == name)
    else choices.last_where(choice => choice.signal is none)
  chosen?.value
}

fn check_count(expected: SampleCount?, found: Size) {
  if expected is some(count) and count != found { fail Problem.wrong_count(count, found) }
}

fn band_of(signal: Signal) -> Band {
  Band { threshold: volts.level(signal.threshold), hysteresis: volts.level(signal.hysteresis) }
}

spec fn recorded_bands(signals: [Signal]) -> [Band] {
  signals.map(signal => Band {
    threshold: volts.level(signal.threshold),
    hysteresis: volts.level(signal.hysteresis),
  })
}

// This only states a claim, which its caller has to prove. The index runs from the first sample to
// just after the last, and its chunks hold just the samples, and their edges in its bands.
fn claim_stored(index: Index, chunks: ProofOnly<List<Chunk>>, samples: ProofOnly<List<Sample>>) {
  proved require samples.size > 0
  proved require index.span().start == samples[0].time
  proved require index.span().end == samples[samples.size - 1].time + 1
  proved require encoding.are_entries_of(index.chunks, chunks)
  proved require cutting.hold_just(chunks, samples, recorded_bands(index.signals))

  // Each crossing is either stored as an edge, or counted as ignored.
  proved require every at, signal in index.signals {
    cutting.edges_in(chunks, at).size + signal.ignored_crossings
      == settling.crossings_of(cutting.points_of(samples, at), volts.level(signal.threshold)).size
  }
}

// Saves each chunk as it fills, so that only one is in memory, and returns their index.
fn save_chunks(capture: Capture, take input: io.Reader, settings: Settings) -> Index {
  claim if succeeds { claim_stored(index: result) called }
  claim before claim_stored(_, _, samples) {
    if settings.expected_samples is some(count) { samples.size == count }
  }

  claim never uses encoding.encode except [Capture.save_chunk]

  // With this, a caller's claims about the stored index are proved without going through the loop.
  claim store.save_index never called and Capture.index never called

  signals = signals_for(read_signal_names(edit input, settings), settings)
  var rows = RowReader(signals.size, settings.time_unit)
  var cutter: Cutter? = none, entries = List<Entry>()
  var hasher = SampleHasher()
  input.each_line(line => {
    invariant rows.voltages.size == signals.size
    invariant if cutter is some(started) {
      started.given == rows.samples
        and cutting.followed_bands(started.followers) == recorded_bands(signals)
        and encoding.are_entries_of(entries, started.closed)
        and tiling.tiles(entries, started.given[0].time, started.open.span.start, signals.size)
    } else {
      entries.size == 0 and rows.samples.size == 0
    }

    time = rows.read_line(line) else return
    hasher.add(time, rows.voltages)
    if edit cutter is some(started) {
      progress = started.add(time, rows.voltages)
      encoding.withdraw_edges(edit entries, progress.withdrawn)
      if progress.full is some(full) { entries.push(capture.save_chunk(full)) }
    } else {
      prove signals.map(band_of) == recorded_bands(signals)
      cutter = Cutter(signals.map(band_of), settings.chunk_samples, time, rows.voltages)
    }
  })

  check_count(settings.expected_samples, rows.count)
  finished = take cutter else fail Problem.no_samples
  spec chunks = finished.closed + [finished.open]
  counted = List.filled_by(signals.size, at => {
    Signal { ..signals[at], ignored_crossings: finished.followers[at].ignored }
  })

  prove recorded_bands(counted) == recorded_bands(signals)
  entries.push(capture.save_chunk(finished.finish()))
  index = Index(counted, entries, hasher.digest())
  claim_stored(index, proof_only(chunks), rows.samples)
  index
}
