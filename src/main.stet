// The command line: its options, its commands and its exit codes.
import cli
import error
import io
import system
import chunks/compacting
import chunks/cutting { SampleCount }
import chunks/store { Capture, Name }
import index/tiling { Index }
import timing/stopping { ViolationCount }
import timing/sweep { ActiveEdge }
import waveform/times { Unit }
import ./arguments { TimeText }
import ./check
import ./export
import ./ingest
import ./output
import ./report

// The claims below spell these numbers out, so that they check them too.
const exit_success: u8 = 0
const exit_violation: u8 = 1       // a query found a violation
const exit_failure: u8 = 2         // the command couldn't do what was asked
const exit_nothing_judged: u8 = 3  // a query judged no clock edge

// Stores captured waveforms in chunks, and checks their setup and hold timing.
data Options {
  store: cli.File?,  // the store's folder (default: traces)
  command: Command,
}

type Command =
  // store a capture from a CSV file, or from -
  | ingest(capture: Name, file: cli.FileOrDash, Ingest)
  | query(capture: Name, Query)      // list the setup and hold violations in a span
  | compact(capture: Name, Compact)  // merge neighboring chunks into larger ones
  | list                             // describe every capture
  | chunks(capture: Name, Chunks)    // list a capture's chunks, or look a time up
  | export(capture: Name, Export)    // print the stored samples as CSV

data Ingest {
  thresholds: List<Text>,  // a threshold for all signals, or for one
  hystereses: List<Text>,  // the width of a band around it, for all or for one (default: 0)
  time_unit: Unit = :s,  // the unit of the time column
  chunk_samples: SampleCount = 65_536,  // the samples in each chunk
  samples: SampleCount?,  // refuse the CSV unless it has just this many samples
  replace: Bool,  // overwrite a capture with other samples or signal names
}

data Query {
  clock: Text,                  // the clock's signal
  data: Text,                   // the data's signal
  setup: TimeText,              // how long the data has to be steady before a clock edge
  hold: TimeText,               // and after it
  edge: ActiveEdge = :rising,   // the clock edges to judge
  from: TimeText?,              // the start of the span (default: the capture's)
  to: TimeText?,                // its end, which isn't included (default: the capture's)
  stop_after: ViolationCount?,  // stop after N violations, and say where to go on
}

data Compact {
  chunk_samples: SampleCount = 1_048_576,  // the most samples in a merged chunk
}

data Chunks {
  at: TimeText?,  // only the chunk that contains this time
}

data Export {
  from: TimeText?,  // the start of the span (default: the capture's)
  to: TimeText?,    // its end, which isn't included (default: the capture's)
}

Query is cli.Cli {
  clock as "--clock SIGNAL", data as "--data SIGNAL", setup as "--setup TIME", hold as "--hold TIME"
  edge as "--edge", from as "--from TIME", to as "--to TIME", stop_after as "--stop-after N"
}

Chunks is cli.Cli { at as "--at TIME" }
Export is cli.Cli { from as "--from TIME", to as "--to TIME" }
Options is cli.Cli { store as "--store DIR", command as "COMMAND" }

Ingest is cli.Cli {
  thresholds as "--threshold [SIGNAL=]VOLTS", hystereses as "--hysteresis [SIGNAL=]VOLTS"
  time_unit as "--time-unit"
}

fn run_ingest(folder: Path, name: Name, file: Path?, options: Ingest) {
  claim before store.save_index(_, index) {
    any ingest.save_chunks(_, _, asked) returned built {
      built == index and asked.expected_samples == options.samples
    }
  }

  // Without --replace, each stored signal's name still leads to the same column of the same
  // samples.
  claim before store.save_index(_, index) {
    options.replace
      or Capture.index failed store.Problem.no_capture(_)
      or any Capture.index(_) returned stored {
        index.samples_hash == stored.samples_hash
          and index.signals.size == stored.signals.size
          and every at, signal in stored.signals { index.signals[at].name == signal.name }
      }
  }

  settings = ingest.Settings {
    thresholds: options.thresholds.map(text => arguments.threshold(text)),
    hystereses: options.hystereses.map(text => arguments.hysteresis(text)),
    time_unit: options.time_unit,
    chunk_samples: options.chunk_samples,
    expected_samples: options.samples,
    may_replace: options.replace,
  }

  index = ingest.run(folder, name, file, settings)
  output.print_short(report.capture(name, index))
}

// Returns the exit code.
fn run_query(folder: Path, name: Name, options: Query) -> u8 {
  // A script can trust the exit code: it's 1 just when a violation was printed.
  claim if succeeds { (result == 1) == (Console.print called) }

  // A board is never signed off unchecked: a pass has a clock edge, and no negative margin.
  claim if succeeds and result == 0 {
    any check.print_violations(_, _, _) returned summary {
      summary.verdicts.size > 0 and every verdict in summary.verdicts {
        (verdict.setup_margin else 0) >= 0 and (verdict.hold_margin else 0) >= 0
      }
    }
  }

  // Nor is it signed off by a query that left part of its span.
  claim if succeeds {
    every check.print_violations(_, _, _) returned summary {
      if summary.continue_from is not none { result == 1 }
    }
  }

  claim never uses Stdout except [Console.print, io.with_stdout]

  // The violations, the summary and the exit code all come from one answer to what was asked.
  claim if succeeds {
    any check.print_violations(_, index, query) returned summary {
      is_asked(query, options, index)
        and check.printed() == check.lines_for(summary.verdicts)
        and Stdout.write.calls.size == 1
        and (any Stdout.write(text) returned _ { text == report.summary(summary).bytes })
        and result == if summary.verdicts.size == 0 { 3 } else { Int(summary.violations() > 0) }
    }
  }

  span = arguments.span(options.from, options.to)
  limits = arguments.limits(options.setup, options.hold)
  if options.clock == options.data { fail error.other("--clock and --data name the same signal") }

  store.read(folder, name, (capture, index) => {
    clock = signal_named(index, options.clock)
    data = signal_named(index, options.data)
    query = sweep.Query {
      clock,
      data,
      active: options.edge,
      span,
      limits,
      stop_after: options.stop_after,
    }

    summary = check.print_violations(capture, index, query)

    // This shares the violations' buffer, so it fails and prints nothing if any of them was lost.
    output.print_long(print => print(report.summary(summary)))
    if summary.clock_edges == 0 {
      output.complain("no clock edge was judged")
      return exit_nothing_judged
    }

    if summary.violations() > 0 { exit_violation } else { exit_success }
  })
}

spec fn is_asked(query: sweep.Query, options: Query, index: Index) -> Bool {
  index.signals.get(query.clock)?.name == options.clock
    and index.signals.get(query.data)?.name == options.data
    and query.active == options.edge
    and query.limits.setup == options.setup.time
    and query.limits.hold == options.hold.time
    and query.span.start == (options.from?.time else -times.max_time)
    and query.span.end == (options.to?.time else times.max_time)
    and query.stop_after == options.stop_after
}

fn signal_named(index: Index, name: Str) -> Size {
  index.find_signal(name) else fail error.other("the capture has no signal named {name}")
}

fn run_compact(folder: Path, name: Name, options: Compact) {
  // Only one index is read. It's the one whose chunks were found, and the one that's compacted.
  claim store.read_index.calls.size <= 1
  claim before store.save_index(_, index) {
    any compacting.compact(_, stored, _) returned compacted {
      compacted == index and store.found_chunks_of(stored)
    }
  }

  // Nothing in the capture's folder is made, saved or removed while a listed chunk may be missing.
  claim before io.Folder.make_folders(_, _, _, _) { store.found_listed_chunks() }
  claim before io.Folder.save(_, _, _) { store.found_listed_chunks() }
  claim before io.Folder.remove(_, _) { store.found_listed_chunks() }

  index = store.rewrite(folder, name, (capture, stored) => {
    compacting.compact(capture, stored, options.chunk_samples)
  })

  output.print_short(report.capture(name, index))
}

// Goes on past a capture that can't be read, and returns the exit code.
fn run_list(folder: Path) -> u8 {
  var exit_code = exit_success
  for name in store.possible_names(folder) {
    listing = listing_of(folder, name) catch e {
      output.complain("{e}")
      exit_code = exit_failure
      continue
    }

    output.print_short(listing)
  }

  exit_code
}

// It's empty if this name isn't a capture's.
fn listing_of(folder: Path, name: Name) -> Text {
  store.read(folder, name, (_, index) => {
    report.capture(name, index)
  }) catch store.Problem.no_capture(_) {
    ""
  }
}

fn run_chunks(folder: Path, name: Name, options: Chunks) {
  store.read(folder, name, (_, index) => {
    if options.at is some(at) {
      found = index.locate(at.time)
        else fail error.other("no chunk contains {at}, which is outside the capture")
      output.print_short(report.chunk(index.chunks[found]))
    } else {
      output.print_long(print => {
        for entry in index.chunks { print(report.chunk(entry)) }
      })
    }
  })
}

fn run_export(folder: Path, name: Name, options: Export) {
  span = arguments.span(options.from, options.to)
  store.read(folder, name, (capture, index) => {
    output.print_long(print => export.write_csv(capture, index, span, print))
  })
}

fn run(options: Options) -> u8 {
  claim if succeeds and options.command is :query(name, asked) {
    run_query(name: name, options: asked) returned result
  }

  // Buffered output can be lost without a word, and only a flush tells. So a command only succeeds
  // once a flush has found all of it written.
  claim if succeeds {
    after Console.print(_) returned _ { Stdout.flush returned :done }
  }

  claim if succeeds {
    after Stdout.write(_) returned _ { Stdout.flush returned :done }
  }

  // Once the buffer has lost something it writes no more, so only a write that went around it could
  // leave a hole.
  claim before Stdout.write_unbuffered(_, _) {
    Console.print never called and Stdout.write never called
  }

  folder: Path = options.store?.path() else "traces"
  match options.command {
    :ingest(name, file, ingest_options) => run_ingest(folder, name, file.path(), ingest_options)
    :query(name, query_options) => return run_query(folder, name, query_options)
    :compact(name, compact_options) => run_compact(folder, name, compact_options)
    :list => return run_list(folder)
    :chunks(name, chunks_options) => run_chunks(folder, name, chunks_options)
    :export(name, export_options) => run_export(folder, name, export_options)
  }

  exit_success
}

fn main() -> u8 {
  claim after cli.read<Options>(_, _, _, _, _) returned options { run(options) called }
  claim every run(_) returned code { result == code }
  claim every run(_) failed _ { result == 2 }

  options = cli.read<Options>("tracestore") catch e { return cli.report(e) }
  run(options) catch e {
    output.complain("{e}")
    exit_failure
  }
}
