// These tests run the real main on a simulated machine.
import file_details
import server/scenarios {
  CommandResult, check_all_or_nothing, check_concurrent, main_host, read_file_bytes, remove_file,
  run_command, write_file,
}
import ./model { ChunkSize, Offset, Question, StopAfter }

// The capture that most tests use. At 1 V, the clock rises at 5, 25 and 45 ns, and the data changes
// at 2.5, 27.5 and 45 ns, so the last two edges are at the same time.
pub const rig_csv = """
  time,clk,data
  0,0,0
  10e-9,2,4
  20e-9,0,4
  30e-9,2,0
  40e-9,0,0
  50e-9,2,2
  """

const other_csv = "time,clk,data\n0,0,0\n1e-9,2,2\n2e-9,0,2\n"

pub const rig_listing = """
  rig: 6 samples in 3 chunks, from 0ps to 50.001ns
    clk: 5 edges at 1 V
    data: 3 edges at 1 V

  """

pub const ingest_rig = "ingest rig rig.csv --threshold 1 --chunk-samples 2"

pub const query_rig = "query rig --clock clk --data data"

pub fn with_tool(scene: fn()) {
  scenarios.run(
    main,
    autostart: false,
    files: [("rig.csv", rig_csv), ("other.csv", other_csv)],
    scene,
  )
}

pub fn with_rig(scene: fn()) {
  with_tool(() => {
    expect run_command(ingest_rig) == CommandResult { stdout: rig_listing }
    scene()
  })
}

// Between them, these commands read the index and every section of every chunk of `rig`.
fn reading_commands() -> List<Text> {
  ["chunks rig", "export rig", "{query_rig} --setup 3ns --hold 4ns"]
}

// Returns what each of those commands gives now.
pub fn read_back() -> List<CommandResult> {
  reading_commands().map(command => run_command(command))
}

pub fn refusal(message: Str) -> CommandResult {
  CommandResult { exit_code: 2, stderr: "tracestore: {message}\n" }
}

test "an ingested capture is listed" with scenarios {
  with_rig(() => {
    expect run_command("list") == CommandResult { stdout: rig_listing }
  })
}

test "every capture is listed, in order, and nothing else is" with scenarios {
  with_rig(() => {
    listing = run_command("ingest adc other.csv --threshold 1").stdout
    write_file("traces/notes.txt", "not a capture")
    write_file("traces/photos/rig.png", "nor is this")
    expect run_command("list") == CommandResult { stdout: listing + rig_listing }
  })
}

pub const other_names = "the capture rig has other signal names. To overwrite it, add --replace"

// Leaves out the hash in each file's name.
fn chunks_of(arguments: Str) -> List<Text> {
  run_command("chunks {arguments}").stdout.lines().map(line => Text(line.cut_last('-').0))
}

test "a time is looked up in the chunk that contains it" with scenarios {
  with_rig(() => {
    first = "from 0ps to 20ns: 2 samples in t0ps"
    second = "from 20ns to 40ns: 2 samples in t20000ps"
    third = "from 40ns to 50.001ns: 2 samples in t40000ps"
    expect chunks_of("rig") == [first, second, third]
    expect chunks_of("rig --at 19.999ns") == [first] and chunks_of("rig --at 20ns") == [second]
    expect chunks_of("rig --at 50ns") == [third]
    for outside in ["-1ps", "50.001ns"] {
      expect run_command("chunks rig --at {outside}")
        == refusal("no chunk contains {outside}, which is outside the capture")
    }

    expect run_command("chunks rig --at 20").stderr.contains("a time such as 2.5ns")
    expect run_command("chunks car") == refusal("the store has no capture named car")
  })
}

test "a span's samples are exported" with scenarios {
  with_rig(() => {
    expect run_command("export rig --from 10ns --to 40ns")
      == CommandResult { stdout: "time,clk,data\n0.00000001,2,4\n0.00000002,0,4\n0.00000003,2,0\n" }
    expect run_command("export rig --from 1h") == CommandResult { stdout: "time,clk,data\n" }
    expect run_command("export rig --from 2ns --to 1ns") == refusal("--from is after --to")
  })
}

test "ingesting the stored samples gives the same chunks as ingesting the original" with scenarios {
  with_tool(() => {
    // An F16 can't tell 1.64995 from the threshold, so the edges depend on how it's stored.
    original = "t,\"a,b\"\n-1e-9,0.1\n1.0000004e-9,1.64995\n2.7e-9,1.6\n3e-9,3.31\n"
    options = "- --threshold 1.65 --chunk-samples 3"
    expect run_command("ingest a {options}", input: original).stdout.contains("a,b: 3 edges")
    expect run_command("ingest b {options}", input: run_command("export a").stdout).exit_code == 0
    expect run_command("chunks a") == run_command("chunks b")
  })
}

pub const no_edge_message = "tracestore: no clock edge was judged\n"

fn expect_stored(result: CommandResult, capture: model.Capture) {
  expect result.exit_code == 0 and result.stdout.cut('\n').1 == model.signal_listing(capture)
  expect run_command("export a") == CommandResult { stdout: model.csv(capture) }
}

fn ingest_model(capture: model.Capture, size: ChunkSize) {
  command = "ingest a - {model.ingest_arguments(capture)} --chunk-samples {size}"
  expect_stored(run_command(command, input: model.csv(capture)), capture)
}

fn query_model(
  capture: model.Capture,
  question: Question,
  from: Offset,
  to: Offset,
) -> CommandResult {
  run_command("query a {model.arguments(capture, question, from, to)}")
}

fn result_for(stdout: Str) -> CommandResult {
  if stdout.starts_with("clock edges judged: 0\n") {
    CommandResult { exit_code: 3, stdout, stderr: no_edge_message }
  } else {
    CommandResult { exit_code: Int(stdout.contains("violation at")), stdout }
  }
}

test "a query matches the model, wherever the chunks were cut" (
  capture: model.Capture,
  size: ChunkSize,
  question: Question,
  ends: [Offset; 2],
) with scenarios {
  with_tool(() => {
    ingest_model(capture, size)
    for (from, to) in [(min(ends[0], ends[1]), max(ends[0], ends[1])), (0, 60)] {
      expect query_model(capture, question, from, to)
        == result_for(model.answer(capture, question, from, to))
    }
  })
}

fn violation_lines(result: CommandResult) -> List<Text> {
  result.stdout.lines().filter(line => line.contains("violation at")).map(line => Text(line))
}

test "the parts of a span have the same violations as the whole" (
  capture: model.Capture,
  size: ChunkSize,
  question: Question,
  cuts: [Offset; 3],
) with scenarios {
  with_tool(() => {
    ingest_model(capture, size)
    ends = ([0, 60] + cuts.map(cut => Int(cut))).sorted()
    var together = List<Text>()
    for at in 1..ends.size {
      together.append(violation_lines(query_model(capture, question, ends[at - 1], ends[at])))
    }

    expect together == violation_lines(query_model(capture, question, 0, 60))
  })
}

test "each page of a query matches the model, and together they have all its violations" (
  capture: model.Capture,
  size: ChunkSize,
  question: Question,
  end: Offset,
  stop_after: StopAfter,
) with scenarios {
  with_tool(() => {
    ingest_model(capture, size)
    for to in [end, 60] {
      var from: Offset = 0, together = List<Text>()
      loop {
        arguments = model.arguments(capture, question, from, to)
        page = run_command("query a {arguments} --stop-after {stop_after}")
        expect page == result_for(model.answer(capture, question, from, to, stop_after))

        printed = violation_lines(page)
        together.extend(printed)
        (_, some(time)) = page.stdout.cut_text("continue with --from ") else break
        expect page.exit_code == 1 and stop_after <= printed.size <= stop_after + 3
        from = model.offset_of(time.trim())
      }

      expect together == violation_lines(query_model(capture, question, 0, to))
    }
  })
}

test "compacting merges the neighbors that fit, and splits nothing" with scenarios {
  with_rig(() => {
    expect run_command("compact rig --chunk-samples {each(1, 3)}").stdout == rig_listing
    expect run_command("compact rig --chunk-samples 4").stdout.contains("6 samples in 2 chunks")
    expect chunks_of("rig")
      == ["from 0ps to 40ns: 4 samples in t0ps", "from 40ns to 50.001ns: 2 samples in t40000ps"]
    expect run_command("compact rig").stdout.contains("6 samples in 1 chunk,")
    expect run_command("compact car") == refusal("the store has no capture named car")

    // It's still known as the same capture.
    expect run_command(ingest_rig) == CommandResult { stdout: rig_listing }
  })
}

test "compacting changes no sample and no answer" (
  capture: model.Capture,
  size: ChunkSize,
  max_samples: ChunkSize,
  question: Question,
) with scenarios {
  with_tool(() => {
    ingest_model(capture, size)
    expect_stored(run_command("compact a --chunk-samples {2 * max_samples}"), capture)
    expect query_model(capture, question, 0, 60).stdout == model.answer(capture, question, 0, 60)
  })
}

table Use  | arguments: Str {
  replace  | "ingest rig other.csv --threshold 1 --chunk-samples 2 --replace"
  reingest | "ingest rig rig.csv --threshold 1 --chunk-samples 4"
  compact  | "compact rig --chunk-samples 4"
  query    | "query rig --clock clk --data data --setup 3ns --hold 4ns"
  export   | "export rig"
  list     | "list"
}

test "two commands at once act as if one ran after the other" with scenarios {
  (first, second) = (each(Use.all), each(Use.all))
  with_rig(() => check_concurrent(first.arguments, second.arguments, reads: reading_commands()))
}

test "two first ingests at once don't overwrite each other" with scenarios {
  with_tool(
    () => check_concurrent(
      ingest_rig,
      "ingest rig other.csv --threshold 1",
      reads: reading_commands(),
    )
  )
}

test "whatever fails, a new capture is stored whole or not at all" with scenarios {
  with_tool(() => check_all_or_nothing(ingest_rig, reads: reading_commands()))
}

test "whatever fails, a changed capture is the old one or the new one" with scenarios {
  change = each(Use.replace, Use.reingest, Use.compact)
  with_rig(() => check_all_or_nothing(change.arguments, reads: reading_commands()))
}

// The clock stays inside this band, so edges are withdrawn from chunks that have been saved.
const widen_rig = "{ingest_rig} --hysteresis clk=4"

test "whatever fails, a capture has its old hysteresis and edges, or its new ones" with scenarios {
  with_rig(() => check_all_or_nothing(widen_rig, reads: reading_commands() + ["list"]))
}

test "a change of hysteresis and another command act as if one ran after the other" with scenarios {
  other = each(Use.reingest, Use.compact, Use.query)
  with_rig(() => check_concurrent(widen_rig, other.arguments, reads: reading_commands() + ["list"]))
}

pub fn path_of_chunk(time: Str) -> Text {
  name = run_command("chunks rig --at {time}").stdout.trim().cut_last(' ').1 else panic("no chunk")
  "traces/rig/chunks/{name}"
}

test "a damaged file gives the right answer or an error, and an ingest mends it" with scenarios {
  with_rig(() => {
    expected = read_back()
    path = if each(true, false) { Text("traces/rig/index") } else { path_of_chunk("20ns") }
    original = read_file_bytes(path) else panic("it was just saved")
    is_cut_off = each(true, false)
    for at in 0..original.size {
      var damaged = copy original
      if is_cut_off { damaged.truncate(at) } else { damaged[at] ^= 4 }
      write_file(path, damaged)

      results = read_back()
      expect results != expected
      for position, result in results {
        if result == expected[position] { continue }
        expect result.exit_code == 2 and result.stderr == "tracestore: \"{path}\" is damaged\n"
        expect expected[position].stdout.starts_with(result.stdout)
      }

      // Compacting mustn't give the damage a new checksum.
      expect run_command("compact rig") == refusal("\"{path}\" is damaged")
    }

    expect run_command("{ingest_rig} --replace").exit_code == 0
    expect read_back() == expected
  })
}

test "a damaged capture doesn't hide the others from the list" with scenarios {
  with_rig(() => {
    expect run_command("ingest adc other.csv --threshold 1").exit_code == 0
    write_file("traces/adc/index", "x")
    expect run_command("list")
      == CommandResult { ..refusal("\"traces/adc/index\" is damaged"), stdout: rig_listing }
  })
}

type Condition = good | damaged | index_denied | folder_denied

test "the list has every good capture, and an error for each of the others" with scenarios {
  with_tool(() => {
    var stdout = "", bad = List<Text>()
    for name in ["a", "b", "c"] {
      listing = run_command("ingest {name} other.csv --threshold 1").stdout
      condition = each(Condition.all)
      match condition {
        :good => stdout.add(listing)
        :damaged => write_file("traces/{name}/index", "x")
        :index_denied => main_host().edit_disk(disk => disk.denied.push("traces/{name}/index"))
        :folder_denied => main_host().edit_disk(disk => disk.denied.push("traces/{name}"))
      }

      if condition != :good { bad.push(name) }
    }

    result = run_command("list")
    expect result.stdout == stdout and result.exit_code == (if bad.is_empty() { 0 } else { 2 })
    errors = result.stderr.lines()
    expect errors.size == bad.size
    for at, name in bad { expect errors[at].starts_with("tracestore: \"traces/{name}") }
  })
}

test "a missing chunk is an error" with scenarios {
  with_rig(() => {
    remove_file(path_of_chunk("20ns"))
    result = run_command("{query_rig} --setup 0 --hold 0")
    expect result.exit_code == 2 and result.stderr.contains("no such file")
  })
}

fn missing_chunk(path: Str) -> CommandResult { refusal("\"{path}\" is missing") }

test "compacting under an old index removes nothing, so the right index still mends the capture"
    with scenarios {
  with_tool(() => {
    expect run_command("ingest rig rig.csv --threshold 1").exit_code == 0
    old_chunk = path_of_chunk("0")
    old_index = read_file_bytes("traces/rig/index") else panic("it was just saved")
    expect run_command(ingest_rig).exit_code == 0
    right_index = read_file_bytes("traces/rig/index") else panic("it was just saved")
    before = read_back()

    write_file("traces/rig/index", old_index)
    expect run_command("compact rig") == missing_chunk(old_chunk)

    write_file("traces/rig/index", right_index)
    expect read_back() == before
  })
}

// Every file and folder in the store, with when it was last written and what it holds.
fn everything_stored() -> List<(Text, io.Stat, List<u8>?)> {
  entries = main_host().run_function(() => {
    io.walk("traces", _ => true).map(entry => (entry.name, entry.stat))
  })

  entries.map(((name, stat)) => (name, stat, read_file_bytes("traces/{name}")))
}

// Checks that compacting names this chunk and changes nothing, and that an ingest then mends it.
fn expect_no_compaction_without(path: Str) {
  before = everything_stored()

  // These merge none of the chunks, the first two, and all three.
  for limit in [1, 4, 6] {
    expect run_command("compact rig --chunk-samples {limit}") == missing_chunk(path)
    expect everything_stored() == before
  }

  expect run_command(ingest_rig) == CommandResult { stdout: rig_listing }
  expect run_command("compact rig").exit_code == 0
}

test "whichever chunks are missing, compacting names one and changes nothing" with scenarios {
  with_rig(() => {
    lost = ["0", "20ns", "40ns"].filter(_ => each(false, true)).map(time => path_of_chunk(time))
    first = lost.first() else return
    for path in lost { remove_file(path) }
    if each(false, true) {
      write_file("traces/rig/chunks/t5ps-0123456789abcdef.chunk", "unlisted")
    }

    expect_no_compaction_without(first)
  })
}

test "a folder or a dead link in a chunk's place doesn't count as that chunk" with scenarios {
  with_rig(() => {
    path = path_of_chunk("40ns")
    remove_file(path)
    if each(true, false) {
      write_file("{path}/notes.txt", "x")
    } else {
      name = path.trim_prefix("traces/rig/chunks/")
      main_host().run_function(() => file_details.make_symlink("gone", "traces/rig/chunks/{name}"))
    }

    expect run_command("compact rig --chunk-samples 4") == missing_chunk(path)
  })
}

test "if the whole folder of chunks is missing, compacting doesn't even make that" with scenarios {
  with_rig(() => {
    first = path_of_chunk("0")
    main_host().run_function(() => io.remove_tree("traces/rig/chunks"))
    expect_no_compaction_without(first)
  })
}

test "a change clears away what a killed one left, and no one else's files" with scenarios {
  with_rig(() => {
    leftovers = [
      "t5ps-0123456789abcdef.chunk", ".t5ps-0123456789abcdef.chunk.7d3b35ce51760062.saving~",
    ]
    others = ["trigger.txt", "backup.chunk", "test.chunk", "t0ps-20d5fad78d882c42 (copy).chunk"]
    for name in leftovers[..] + others { write_file("traces/rig/chunks/{name}", "x") }

    expect run_command(each(Use.replace, Use.compact).arguments).exit_code == 0
    for name in leftovers { expect read_file_bytes("traces/rig/chunks/{name}") is none }
    for name in others {
      expect read_file_bytes("traces/rig/chunks/{name}") is not none
    }
  })
}

test "a change leaves every file whose name is only like one of its own" with scenarios {
  with_rig(() => {
    chunk = "t5ps-0123456789abcdef.chunk"
    own = each(Text(chunk), ".{chunk}.7d3b35ce51760062.saving~")

    // The program puts none of these anywhere in a name.
    mark = each("x", "A", "+", " (copy)", "_old")
    others = List.filled_by(own.size + 1, at => "traces/rig/chunks/{own[..at]}{mark}{own[at..]}")
    for path in others { write_file(path, "x") }

    expect run_command(each(Use.replace, Use.compact).arguments).exit_code == 0
    expect others.filter(path => read_file_bytes(path) is none) == []
  })
}

// What `ingest_rig` saved in the first version. A change to the format that still reads its own
// files would pass every other test and proof, so don't make these again.
const first_format = embed "first_format/"

test "a capture that the first version stored is still read, and known again" with scenarios {
  with_rig(() => {
    for (name, contents) in first_format {
      write_file("old/rig/{if name == "index" { "" } else { "chunks/" }}{name}", contents)
    }

    for command in reading_commands() {
      expect run_command("--store old {command}") == run_command(command)
    }

    expect run_command("--store old list") == CommandResult { stdout: rig_listing }
    if each(false, true) {
      expect run_command("--store old compact rig") == run_command("compact rig")
      for command in reading_commands() {
        expect run_command("--store old {command}") == run_command(command)
      }
    }

    renamed = rig_csv.replace("clk", "clock")
    expect run_command("--store old ingest rig - --threshold 1", input: renamed)
      == refusal(other_names)
    expect run_command("--store old {ingest_rig}") == CommandResult { stdout: rig_listing }
  })
}
