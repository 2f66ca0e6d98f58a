// A query's violations, summary and exit code.
import server/scenarios { CommandResult, run_command, start_command }
import /src/main { no_edge_message, query_rig, refusal, with_rig, with_tool }

// At their own thresholds, `clk` rises at 8 and 28 ns, and `d0` changes at 7.5 and 32.5 ns.
const wide_csv = """
  time,d1,d0,enable,clk
  0,5,-2,0,0
  10,0,0,5,1.25
  20,5,0,5,0
  30,0,0,0,1.25
  40,5,-2,0,1.25
  """

test "a query lists each violation, and then the worst margins" with scenarios {
  with_rig(() => {
    stdout = """
      setup violation at 5ns, margin -500ps
      hold violation at 25ns, margin -1.5ns
      setup violation at 45ns, margin -3ns
      hold violation at 45ns, margin -4ns
      clock edges judged: 3
      setup: 2 violations, worst margin -3ns at 45ns
      hold: 2 violations, worst margin -4ns at 45ns

      """
    expect run_command("{query_rig} --setup 3ns --hold 4ns")
      == CommandResult { exit_code: 1, stdout }
  })
}

test "a query uses the signals that it names, each at its own threshold" with scenarios {
  with_tool(() => {
    // A signal's own threshold beats the default wherever it stands, and the later of two counts.
    thresholds =
      "--threshold clk=3 --threshold 9 --threshold d0=-0.5 --threshold clk=1 --threshold 2.5"
    command = "ingest a - --time-unit ns {thresholds} --chunk-samples {each(1, 2, 5)}"
    expect run_command(command, input: wide_csv).exit_code == 0

    stdout = """
      setup violation at 8ns, margin -500ps
      hold violation at 28ns, margin -1.5ns
      clock edges judged: 2
      setup: 1 violation, worst margin -500ps at 8ns
      hold: 1 violation, worst margin -1.5ns at 28ns

      """
    expect run_command("query a --clock clk --data d0 --setup 1ns --hold 6ns")
      == CommandResult { exit_code: 1, stdout }
  })
}

test "a span with no violation exits with 0, and still has its margins" with scenarios {
  with_rig(() => {
    stdout = """
      clock edges judged: 1
      setup: 0 violations, worst margin 1.5ns at 35ns
      hold: 0 violations, worst margin 4ns at 35ns

      """
    expect run_command("{query_rig} --setup 6ns --hold 6ns --edge falling --from 16ns --to 1h")
      == CommandResult { stdout }
  })
}

test "a query that judged no clock edge exits with 3, and says so" with scenarios {
  // The clock never reaches 3 V. The spans are outside the capture, between two edges and empty.
  (threshold, span) = each(
    (3, ""),
    (1, "--from 1h"),
    (1, "--to -1ns"),
    (1, "--from 6ns --to 25ns"),
    (1, "--from 5ns --to 5ns"),
  )
  with_tool(() => {
    expect run_command("ingest rig rig.csv --threshold {threshold}").exit_code == 0
    stdout = """
      clock edges judged: 0
      setup: 0 violations, no margin measured
      hold: 0 violations, no margin measured

      """
    expect run_command("{query_rig} --setup 3ns --hold 4ns {span}")
      == CommandResult { exit_code: 3, stdout, stderr: no_edge_message }
  })
}

test "one judged clock edge passes, even with steady data and a window off the capture"
    with scenarios {
  with_tool(() => {
    ingested = run_command("ingest rig - --threshold 1", input: "t,clk,data\n0,0,0\n2,2,0\n")
    expect ingested.exit_code == 0
    stdout = """
      clock edges judged: 1
      setup: 0 violations, no margin measured
      hold: 0 violations, no margin measured
      windows that run off the capture: 1

      """
    expect run_command("{query_rig} --setup 1h --hold 1h") == CommandResult { stdout }
  })
}

test "the longest limits don't overflow, and their windows are counted as incomplete"
    with scenarios {
  with_rig(() => {
    result = run_command("{query_rig} --setup 4e6s --hold 4e6s --from -4e6s --to 4e6s")
    expect result.stdout.contains("setup: 3 violations, worst margin -4000000s at 45ns\n")
    expect result.stdout.ends_with("windows that run off the capture: 3\n")
  })
}

test "a query that makes no sense is refused" with scenarios {
  with_rig(() => {
    expect run_command("{query_rig} --setup -1ns --hold 0") == refusal("--setup can't be negative")
    expect run_command("{query_rig} --setup 0 --hold -1ns") == refusal("--hold can't be negative")
    expect run_command("query rig --clock clk --data d7 --setup 0 --hold 0")
      == refusal("the capture has no signal named d7")
    expect run_command("query rig --clock clk --data clk --setup 0 --hold 0")
      == refusal("--clock and --data name the same signal")
  })
}

test "a query whose output was lost says why, and exits with 2" with scenarios {
  with_rig(() => {
    Stdout.flush.answer_next(:failed(:full))
    result = run_command("{query_rig} --setup 3ns --hold 4ns {each("", "--stop-after 1")}")
    expect result.exit_code == 2
    expect result.stderr == "tracestore: \"standard output\": the disk is full\n"
  })
}

test "a closed pipe ends a query quietly, with or without violations" with scenarios {
  with_rig(() => {
    query = start_command("{query_rig} {each("--setup 3ns --hold 4ns", "--setup 0 --hold 0")}")
    query.close_output()
    expect query.wait_for_exit(1s) == 141 and query.stderr() == ""
  })
}
