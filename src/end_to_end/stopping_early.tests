// A query's --stop-after, and going on from where it stopped.
import server/scenarios { CommandResult, remove_file, run_command, write_file }
import /src/main { path_of_chunk, query_rig, refusal, with_rig, with_tool }

// At 1 V, the clock rises at 5 ns and every 20 ns after, and the data changes at 2.5, 27.5 and 68
// ns.
const late_csv = """
  time,clk,data
  0,0,0
  10,2,4
  20,0,4
  30,2,0
  40,0,0
  50,2,0
  60,0,0
  70,2,1.25
  80,0,1.25
  90,2,1.25
  """

fn with_late(scene: fn()) {
  with_tool(() => {
    stdout = """
      late: 10 samples in 4 chunks, from 0ps to 90.001ns
        clk: 9 edges at 1 V
        data: 3 edges at 1 V

      """
    command = "ingest late - --time-unit ns --threshold 1 --chunk-samples 3"
    expect run_command(command, input: late_csv) == CommandResult { stdout }
    scene()
  })
}

fn query_late(options: Str) -> CommandResult {
  run_command("query late --clock clk --data data --hold 4ns {options}")
}

test "a query stops after N violations, and the next goes on from where it says" with scenarios {
  with_late(() => {
    first = """
      setup violation at 5ns, margin -500ps
      clock edges judged: 1
      setup: 1 violation, worst margin -500ps at 5ns
      hold: 0 violations, worst margin 18.5ns at 5ns
      stopped early, continue with --from 5.001ns

      """
    expect query_late("--setup 3ns --stop-after 1") == CommandResult { exit_code: 1, stdout: first }

    second = """
      hold violation at 25ns, margin -1.5ns
      hold violation at 65ns, margin -1ns
      clock edges judged: 3
      setup: 0 violations, worst margin 14.5ns at 45ns
      hold: 2 violations, worst margin -1.5ns at 25ns
      stopped early, continue with --from 65.001ns

      """
    expect query_late("--setup 3ns --stop-after 2 --from 5.001ns")
      == CommandResult { exit_code: 1, stdout: second }

    last = """
      clock edges judged: 1
      setup: 0 violations, worst margin 14ns at 85ns
      hold: 0 violations, no margin measured

      """
    expect query_late("--setup 3ns --stop-after 2 --from 65.001ns")
      == CommandResult { stdout: last }
  })
}

test "a query has only stopped early if its span has another clock edge of the kind asked for"
    with scenarios {
  (edge, judged, ending) =
    each(("rising", 4, ""), ("both", 7, "stopped early, continue with --from 65.001ns\n"))
  with_late(() => {
    stdout = """
      setup violation at 5ns, margin -500ps
      hold violation at 25ns, margin -1.5ns
      hold violation at 65ns, margin -1ns
      clock edges judged: {judged}
      setup: 1 violation, worst margin -500ps at 5ns
      hold: 2 violations, worst margin -1.5ns at 25ns
      {ending}
      """
    expect query_late("--setup 3ns --stop-after 3 --edge {edge} --to 85ns")
      == CommandResult { exit_code: 1, stdout }
  })
}

test "the line that says where to go on comes after the whole summary" with scenarios {
  with_late(() => {
    stdout = """
      setup violation at 5ns, margin -3.5ns
      hold violation at 25ns, margin -1.5ns
      clock edges judged: 2
      setup: 1 violation, worst margin -3.5ns at 5ns
      hold: 1 violation, worst margin -1.5ns at 25ns
      windows that run off the capture: 1
      stopped early, continue with --from 25.001ns

      """
    expect query_late("--setup 6ns --stop-after 2") == CommandResult { exit_code: 1, stdout }
  })
}

test "a query prints every violation at the time where it stops, since the next starts later"
    with scenarios {
  with_tool(() => {
    // At 10 ns the clock touches its threshold, so it both rises and falls, and the data changes.
    input = "t,clk,data\n0,0,0\n10,1,1\n20,0,2\n30,2,2\n"
    command = "ingest rig - --time-unit ns --threshold 1 --chunk-samples {each(1, 4)}"
    expect run_command(command, input: input).exit_code == 0

    stdout = """
      setup violation at 10ns, margin -1ns
      hold violation at 10ns, margin -2ns
      setup violation at 10ns, margin -1ns
      hold violation at 10ns, margin -2ns
      clock edges judged: 2
      setup: 2 violations, worst margin -1ns at 10ns
      hold: 2 violations, worst margin -2ns at 10ns
      stopped early, continue with --from 10.001ns

      """
    expect run_command("{query_rig} --setup 1ns --hold 2ns --edge both --stop-after {each(1..=4)}")
      == CommandResult { exit_code: 1, stdout }
  })
}

test "--stop-after takes a whole number of at least 1" with scenarios {
  with_late(() => {
    for count in ["0", "-1"] {
      expect query_late("--setup 3ns --stop-after {count}")
        == refusal("--stop-after must be at least 1 (see --help)")
    }

    for count in ["1.5", "few", "''"] {
      expect query_late("--setup 3ns --stop-after {count}")
        == refusal("--stop-after has to be an integer (see --help)")
    }

    expect query_late("--setup 3ns --stop-after {Int.max_value()}") == query_late("--setup 3ns")
  })
}

test "a query that stops meets damage only as far as the next clock edge" with scenarios {
  with_rig(() => {
    command = "{query_rig} --setup 3ns --hold 0 --stop-after 1"
    stopped = run_command(command)
    expect stopped.stdout.ends_with("continue with --from 5.001ns\n")
    remove_file(path_of_chunk("40ns"))
    expect run_command(command) == stopped
  })
}

test "a query that can't tell whether a clock edge is left gives an error, and no summary"
    with scenarios {
  with_tool(() => {
    // The last chunk has the clock's second rise, and no edge of the data.
    input = "t,clk,data\n0,0,0\n10,2,4\n20,0,4\n30,2,4\n"
    command = "ingest rig - --time-unit ns --threshold 1 --chunk-samples 2"
    expect run_command(command, input: input).exit_code == 0
    path = path_of_chunk("20ns")
    write_file(path, "")
    expect run_command("{query_rig} --setup 3ns --hold 0 --stop-after 1") == CommandResult {
      ..refusal("\"{path}\" is damaged"),
      stdout: "setup violation at 5ns, margin -500ps\n",
    }
  })
}
