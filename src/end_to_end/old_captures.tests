// Captures that an earlier version stored.
import server/scenarios { CommandResult, run_command, write_file }
import /src/main {
  ingest_rig, other_names, reading_commands, refusal, rig_csv, rig_listing, with_rig,
}

// What `ingest_rig` saved in the first version. A change to the format that still reads its own
// files would pass every other test and proof, so don't make these again.
const first_format = embed "first_format/"

test "a capture that the first version stored is still read, and known again" with scenarios {
  with_rig(() => {
    for (name, contents) in first_format {
      write_file("old/rig/{if name == "index" { "" } else { "chunks/" }}{name}", contents)
    }

    for command in reading_commands() {
      expect run_command("--store old {command}") == run_command(command)
    }

    expect run_command("--store old list") == CommandResult { stdout: rig_listing }
    if each(false, true) {
      expect run_command("--store old compact rig") == run_command("compact rig")
      for command in reading_commands() {
        expect run_command("--store old {command}") == run_command(command)
      }
    }

    renamed = rig_csv.replace("clk", "clock")
    expect run_command("--store old ingest rig - --threshold 1", input: renamed)
      == refusal(other_names)
    expect run_command("--store old {ingest_rig}") == CommandResult { stdout: rig_listing }
  })
}
