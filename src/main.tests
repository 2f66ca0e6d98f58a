// These tests run the real main on a simulated machine.
import server/scenarios {
  CommandResult, check_all_or_nothing, check_concurrent, read_file_bytes, run_command, write_file,
}
import ./model { ChunkSize, Offset, Question, StopAfter }

// The capture that most tests use. At 1 V, the clock rises at 5, 25 and 45 ns, and the data changes
// at 2.5, 27.5 and 45 ns, so the last two edges are at the same time.
pub const rig_csv = """
  time,clk,data
  0,0,0
  10e-9,2,4
  20e-9,0,4
  30e-9,2,0
  40e-9,0,0
  50e-9,2,2
  """

const other_csv = "time,clk,data\n0,0,0\n1e-9,2,2\n2e-9,0,2\n"

pub const rig_listing = """
  rig: 6 samples in 3 chunks, from 0ps to 50.001ns
    clk: 5 edges at 1 V
    data: 3 edges at 1 V

  """

pub const ingest_rig = "ingest rig rig.csv --threshold 1 --chunk-samples 2"

pub const query_rig = "query rig --clock clk --data data"

pub fn with_tool(scene: fn()) {
  scenarios.run(
    main,
    autostart: false,
    files: [("rig.csv", rig_csv), ("other.csv", other_csv)],
    scene,
  )
}

pub fn with_rig(scene: fn()) {
  with_tool(() => {
    expect run_command(ingest_rig) == CommandResult { stdout: rig_listing }
    scene()
  })
}

// Between them, these commands read the index and every section of every chunk of `rig`.
fn reading_commands() -> List<Text> {
  ["chunks rig", "export rig", "{query_rig} --setup 3ns --hold 4ns"]
}

// Returns what each of those commands gives now.
pub fn read_back() -> List<CommandResult> {
  reading_commands().map(command => run_command(command))
}

pub fn refusal(message: Str) -> CommandResult {
  CommandResult { exit_code: 2, stderr: "tracestore: {message}\n" }
}

pub const other_names = "the capture rig has other signal names. To overwrite it, add --replace"

// Leaves out the hash in each file's name.
pub fn chunks_of(arguments: Str) -> List<Text> {
  run_command("chunks {arguments}").stdout.lines().map(line => Text(line.cut_last('-').0))
}

pub const no_edge_message = "tracestore: no clock edge was judged\n"

fn expect_stored(result: CommandResult, capture: model.Capture) {
  expect result.exit_code == 0 and result.stdout.cut('\n').1 == model.signal_listing(capture)
  expect run_command("export a") == CommandResult { stdout: model.csv(capture) }
}

fn ingest_model(capture: model.Capture, size: ChunkSize) {
  command = "ingest a - {model.ingest_arguments(capture)} --chunk-samples {size}"
  expect_stored(run_command(command, input: model.csv(capture)), capture)
}

fn query_model(
  capture: model.Capture,
  question: Question,
  from: Offset,
  to: Offset,
) -> CommandResult {
  run_command("query a {model.arguments(capture, question, from, to)}")
}

fn result_for(stdout: Str) -> CommandResult {
  if stdout.starts_with("clock edges judged: 0\n") {
    CommandResult { exit_code: 3, stdout, stderr: no_edge_message }
  } else {
    CommandResult { exit_code: Int(stdout.contains("violation at")), stdout }
  }
}

test "a query matches the model, wherever the chunks were cut" (
  capture: model.Capture,
  size: ChunkSize,
  question: Question,
  ends: [Offset; 2],
) with scenarios {
  with_tool(() => {
    ingest_model(capture, size)
    for (from, to) in [(min(ends[0], ends[1]), max(ends[0], ends[1])), (0, 60)] {
      expect query_model(capture, question, from, to)
        == result_for(model.answer(capture, question, from, to))
    }
  })
}

fn violation_lines(result: CommandResult) -> List<Text> {
  result.stdout.lines().filter(line => line.contains("violation at")).map(line => Text(line))
}

test "the parts of a span have the same violations as the whole" (
  capture: model.Capture,
  size: ChunkSize,
  question: Question,
  cuts: [Offset; 3],
) with scenarios {
  with_tool(() => {
    ingest_model(capture, size)
    ends = ([0, 60] + cuts.map(cut => Int(cut))).sorted()
    var together = List<Text>()
    for at in 1..ends.size {
      together.append(violation_lines(query_model(capture, question, ends[at - 1], ends[at])))
    }

    expect together == violation_lines(query_model(capture, question, 0, 60))
  })
}

test "each page of a query matches the model, and together they have all its violations" (
  capture: model.Capture,
  size: ChunkSize,
  question: Question,
  end: Offset,
  stop_after: StopAfter,
) with scenarios {
  with_tool(() => {
    ingest_model(capture, size)
    for to in [end, 60] {
      var from: Offset = 0, together = List<Text>()
      loop {
        arguments = model.arguments(capture, question, from, to)
        page = run_command("query a {arguments} --stop-after {stop_after}")
        expect page == result_for(model.answer(capture, question, from, to, stop_after))

        printed = violation_lines(page)
        together.extend(printed)
        (_, some(time)) = page.stdout.cut_text("continue with --from ") else break
        expect page.exit_code == 1 and stop_after <= printed.size <= stop_after + 3
        from = model.offset_of(time.trim())
      }

      expect together == violation_lines(query_model(capture, question, 0, to))
    }
  })
}

test "compacting changes no sample and no answer" (
  capture: model.Capture,
  size: ChunkSize,
  max_samples: ChunkSize,
  question: Question,
) with scenarios {
  with_tool(() => {
    ingest_model(capture, size)
    expect_stored(run_command("compact a --chunk-samples {2 * max_samples}"), capture)
    expect query_model(capture, question, 0, 60).stdout == model.answer(capture, question, 0, 60)
  })
}

table Use  | arguments: Str {
  replace  | "ingest rig other.csv --threshold 1 --chunk-samples 2 --replace"
  reingest | "ingest rig rig.csv --threshold 1 --chunk-samples 4"
  compact  | "compact rig --chunk-samples 4"
  query    | "query rig --clock clk --data data --setup 3ns --hold 4ns"
  export   | "export rig"
  list     | "list"
}

test "two commands at once act as if one ran after the other" with scenarios {
  (first, second) = (each(Use.all), each(Use.all))
  with_rig(() => check_concurrent(first.arguments, second.arguments, reads: reading_commands()))
}

test "two first ingests at once don't overwrite each other" with scenarios {
  with_tool(
    () => check_concurrent(
      ingest_rig,
      "ingest rig other.csv --threshold 1",
      reads: reading_commands(),
    )
  )
}

test "whatever fails, a new capture is stored whole or not at all" with scenarios {
  with_tool(() => check_all_or_nothing(ingest_rig, reads: reading_commands()))
}

test "whatever fails, a changed capture is the old one or the new one" with scenarios {
  change = each(Use.replace, Use.reingest, Use.compact)
  with_rig(() => check_all_or_nothing(change.arguments, reads: reading_commands()))
}

// The clock stays inside this band, so edges are withdrawn from chunks that have been saved.
const widen_rig = "{ingest_rig} --hysteresis clk=4"

test "whatever fails, a capture has its old hysteresis and edges, or its new ones" with scenarios {
  with_rig(() => check_all_or_nothing(widen_rig, reads: reading_commands() + ["list"]))
}

test "a change of hysteresis and another command act as if one ran after the other" with scenarios {
  other = each(Use.reingest, Use.compact, Use.query)
  with_rig(() => check_concurrent(widen_rig, other.arguments, reads: reading_commands() + ["list"]))
}

pub fn path_of_chunk(time: Str) -> Text {
  name = run_command("chunks rig --at {time}").stdout.trim().cut_last(' ').1 else panic("no chunk")
  "traces/rig/chunks/{name}"
}

test "a change clears away what a killed one left, and no one else's files" with scenarios {
  with_rig(() => {
    leftovers = [
      "t5ps-0123456789abcdef.chunk", ".t5ps-0123456789abcdef.chunk.7d3b35ce51760062.saving~",
    ]
    others = ["trigger.txt", "backup.chunk", "test.chunk", "t0ps-20d5fad78d882c42 (copy).chunk"]
    for name in leftovers[..] + others { write_file("traces/rig/chunks/{name}", "x") }

    expect run_command(each(Use.replace, Use.compact).arguments).exit_code == 0
    for name in leftovers { expect read_file_bytes("traces/rig/chunks/{name}") is none }
    for name in others {
      expect read_file_bytes("traces/rig/chunks/{name}") is not none
    }
  })
}

test "a change leaves every file whose name is only like one of its own" with scenarios {
  with_rig(() => {
    chunk = "t5ps-0123456789abcdef.chunk"
    own = each(Text(chunk), ".{chunk}.7d3b35ce51760062.saving~")

    // The program puts none of these anywhere in a name.
    mark = each("x", "A", "+", " (copy)", "_old")
    others = List.filled_by(own.size + 1, at => "traces/rig/chunks/{own[..at]}{mark}{own[at..]}")
    for path in others { write_file(path, "x") }

    expect run_command(each(Use.replace, Use.compact).arguments).exit_code == 0
    expect others.filter(path => read_file_bytes(path) is none) == []
  })
}

// What `ingest_rig` saved in the first version. A change to the format that still reads its own
// files would pass every other test and proof, so don't make these again.
const first_format = embed "first_format/"

test "a capture that the first version stored is still read, and known again" with scenarios {
  with_rig(() => {
    for (name, contents) in first_format {
      write_file("old/rig/{if name == "index" { "" } else { "chunks/" }}{name}", contents)
    }

    for command in reading_commands() {
      expect run_command("--store old {command}") == run_command(command)
    }

    expect run_command("--store old list") == CommandResult { stdout: rig_listing }
    if each(false, true) {
      expect run_command("--store old compact rig") == run_command("compact rig")
      for command in reading_commands() {
        expect run_command("--store old {command}") == run_command(command)
      }
    }

    renamed = rig_csv.replace("clk", "clock")
    expect run_command("--store old ingest rig - --threshold 1", input: renamed)
      == refusal(other_names)
    expect run_command("--store old {ingest_rig}") == CommandResult { stdout: rig_listing }
  })
}
