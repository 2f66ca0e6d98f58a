// The commands that show what's stored: list, chunks and export.
import server/scenarios { CommandResult, run_command, start_command, write_file }
import /src/main { chunks_of, ingest_rig, refusal, rig_listing, with_rig, with_tool }

test "an ingested capture is listed" with scenarios {
  with_rig(() => {
    expect run_command("list") == CommandResult { stdout: rig_listing }
  })
}

test "every capture is listed, in order, and nothing else is" with scenarios {
  with_rig(() => {
    listing = run_command("ingest adc other.csv --threshold 1").stdout
    write_file("traces/notes.txt", "not a capture")
    write_file("traces/photos/rig.png", "nor is this")
    expect run_command("list") == CommandResult { stdout: listing + rig_listing }
  })
}

test "a time is looked up in the chunk that contains it" with scenarios {
  with_rig(() => {
    first = "from 0ps to 20ns: 2 samples in t0ps"
    second = "from 20ns to 40ns: 2 samples in t20000ps"
    third = "from 40ns to 50.001ns: 2 samples in t40000ps"
    expect chunks_of("rig") == [first, second, third]
    expect chunks_of("rig --at 19.999ns") == [first] and chunks_of("rig --at 20ns") == [second]
    expect chunks_of("rig --at 50ns") == [third]
    for outside in ["-1ps", "50.001ns"] {
      expect run_command("chunks rig --at {outside}")
        == refusal("no chunk contains {outside}, which is outside the capture")
    }

    expect run_command("chunks rig --at 20").stderr.contains("a time such as 2.5ns")
    expect run_command("chunks car") == refusal("the store has no capture named car")
  })
}

test "a span's samples are exported" with scenarios {
  with_rig(() => {
    expect run_command("export rig --from 10ns --to 40ns")
      == CommandResult { stdout: "time,clk,data\n0.00000001,2,4\n0.00000002,0,4\n0.00000003,2,0\n" }
    expect run_command("export rig --from 1h") == CommandResult { stdout: "time,clk,data\n" }
    expect run_command("export rig --from 2ns --to 1ns") == refusal("--from is after --to")
  })
}

test "ingesting the stored samples gives the same chunks as ingesting the original" with scenarios {
  with_tool(() => {
    // An F16 can't tell 1.64995 from the threshold, so the edges depend on how it's stored.
    original = "t,\"a,b\"\n-1e-9,0.1\n1.0000004e-9,1.64995\n2.7e-9,1.6\n3e-9,3.31\n"
    options = "- --threshold 1.65 --chunk-samples 3"
    expect run_command("ingest a {options}", input: original).stdout.contains("a,b: 3 edges")
    expect run_command("ingest b {options}", input: run_command("export a").stdout).exit_code == 0
    expect run_command("chunks a") == run_command("chunks b")
  })
}

test "a closed pipe is an error for a short answer, and ends a long one quietly" with scenarios {
  (command, is_short) = each(
    ("list", true),
    (ingest_rig, true),
    ("compact rig", true),
    ("chunks rig --at 0", true),
    ("chunks rig", false),
    ("export rig", false),
  )
  with_rig(() => {
    running = start_command(command)
    running.close_output()
    expect running.wait_for_exit(1s) == if is_short { 2 } else { 141 }
    expect running.stderr()
      == if is_short { refusal(`"standard output": it's closed`).stderr } else { "" }
  })
}
