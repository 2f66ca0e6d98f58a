// The command line. It exits with 0, or with 2 if it couldn't do what was asked.
import cli
import error
import io
import system
import chunks/cutting { SampleCount }
import chunks/store { Capture, Name }
import waveform/times { Unit }
import waveform/volts
import ./ingest { Threshold }
import ./report

// Stores captured waveforms in chunks, and checks their setup and hold timing.
data Options {
  store: cli.File?,  // the store's folder (default: traces)
  command: Command,
}

type Command =
  // store a capture from a CSV file, or from -
  | ingest(capture: Name, file: cli.FileOrDash, Ingest)
  | list  // describe every capture

data Ingest {
  thresholds: List<Text>,               // a threshold for all signals, or for one
  time_unit: Unit = :s,                 // the unit of the time column
  chunk_samples: SampleCount = 65_536,  // the samples in each chunk
  replace: Bool,                        // overwrite a capture of this name that has other samples
}

Options is cli.Cli { store as "--store DIR", command as "COMMAND" }

Ingest is cli.Cli {
  thresholds as "--threshold [SIGNAL=]VOLTS", time_unit as "--time-unit"
}

fn parse_threshold(text: Str) -> Threshold {
  (signal, number): (Text?, Str) = match text.cut_last('=') {
    (name, some(rest)) => (name, rest)
    (_, none) => (none, text)
  }

  voltage =
    volts.parse(number) else fail error.other("--threshold takes volts, as in 1.65 or clk=1.65")
  Threshold { signal, voltage }
}

fn run_ingest(folder: Path, name: Name, file: Path?, options: Ingest) {
  settings = ingest.Settings {
    thresholds: options.thresholds.map(text => parse_threshold(text)),
    time_unit: options.time_unit,
    chunk_samples: options.chunk_samples,
  }

  index = store.change(folder, name, capture => {
    protected = if options.replace { none } else { stored_hash(capture) }
    built = ingest.save_chunks(capture, io.reader_or_stdin(file), settings)
    if protected is some(hash) and hash != built.samples_hash {
      fail error.other("the capture {name} has other samples. To overwrite it, add --replace")
    }

    built
  })

  io.write_stdout(report.capture(name, index))
}

fn stored_hash(capture: Capture) -> u64? {
  capture.index().samples_hash catch store.Problem.no_capture(_) { none }
}

fn run_list(folder: Path) {
  for name in store.capture_names(folder) {
    store.read(folder, name, (_, index) => io.write_stdout(report.capture(name, index)))
  }
}

fn run(options: Options) -> u8 {
  folder: Path = options.store?.path() else "traces"
  match options.command {
    :ingest(name, file, ingest_options) => run_ingest(folder, name, file.path(), ingest_options)
    :list => run_list(folder)
  }

  0
}

fn main() -> u8 {
  options = cli.read<Options>("tracestore") catch e { return cli.report(e) }
  run(options) catch e { io.report(2, "tracestore: {e}") }
}
