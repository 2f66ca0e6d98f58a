// The helpers for the tests in end_to_end/, which run the real main on a simulated machine. That
// folder has a file for each subject, and a new test goes in its subject's. A helper only belongs
// here if several of those files use it.
import server/scenarios { CommandResult, run_command }

// The capture that most tests use. At 1 V, the clock rises at 5, 25 and 45 ns, and the data changes
// at 2.5, 27.5 and 45 ns, so the last two edges are at the same time.
pub const rig_csv = """
  time,clk,data
  0,0,0
  10e-9,2,4
  20e-9,0,4
  30e-9,2,0
  40e-9,0,0
  50e-9,2,2
  """

const other_csv = "time,clk,data\n0,0,0\n1e-9,2,2\n2e-9,0,2\n"

pub const rig_listing = """
  rig: 6 samples in 3 chunks, from 0ps to 50.001ns
    clk: 5 edges at 1 V
    data: 3 edges at 1 V

  """

pub const ingest_rig = "ingest rig rig.csv --threshold 1 --chunk-samples 2"
pub const query_rig = "query rig --clock clk --data data"

pub const other_names = "the capture rig has other signal names. To overwrite it, add --replace"
pub const no_edge_message = "tracestore: no clock edge was judged\n"

// Runs a scene with an empty store, and the files rig.csv and other.csv.
pub fn with_tool(scene: fn()) {
  scenarios.run(
    main,
    autostart: false,
    files: [("rig.csv", rig_csv), ("other.csv", other_csv)],
    scene,
  )
}

// The same, once `rig` has been ingested in three chunks.
pub fn with_rig(scene: fn()) {
  with_tool(() => {
    expect run_command(ingest_rig) == CommandResult { stdout: rig_listing }
    scene()
  })
}

// Between them, these commands read the index and every section of every chunk of `rig`.
pub fn reading_commands() -> List<Text> {
  ["chunks rig", "export rig", "{query_rig} --setup 3ns --hold 4ns"]
}

// Returns what each of those commands gives now.
pub fn read_back() -> List<CommandResult> {
  reading_commands().map(command => run_command(command))
}

pub fn refusal(message: Str) -> CommandResult {
  CommandResult { exit_code: 2, stderr: "tracestore: {message}\n" }
}

// Returns the lines that `chunks` prints, without the hash in each file's name.
pub fn chunks_of(arguments: Str) -> List<Text> {
  run_command("chunks {arguments}").stdout.lines().map(line => Text(line.cut_last('-').0))
}

// Returns the file of `rig` that contains this time.
pub fn path_of_chunk(time: Str) -> Text {
  name = run_command("chunks rig --at {time}").stdout.trim().cut_last(' ').1 else panic("no chunk")
  "traces/rig/chunks/{name}"
}
