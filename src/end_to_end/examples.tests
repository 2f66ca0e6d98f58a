// Whole sessions as a user would type them, beginning with the examples in README.md.
import server/scenarios { CommandResult, run_command, write_file }
import /src/main { refusal, with_tool }

const bus_csv = "time,clk,data\n0,0,0\n10,2,4\n20,0,4\n30,2,0\n40,0,0\n50,2,0\n"
const ingest_bus = "ingest bus bus.csv --time-unit ns --threshold 1 --chunk-samples 2"
const query_bus = "query bus --clock clk --data data --setup 3ns --hold 4ns"

// It has CR LF, a blank line, negative times and no last newline.
const probe_csv =
  "t,ck,en,d\r\n-4,2,0,-2\r\n-2,0,0,0\r\n\r\n0,2,2,0\r\n2,0,2,0\r\n4,2,0,-2\r\n6,0,0,-2"

const probe_listing = """
  probe: 6 samples in 3 chunks, from -4us to 6.000001us
    ck: 5 edges at 1 V
    en: 2 edges at 1 V
    d: 2 edges at -0.5 V

  """

fn bus_listing(chunks: Int) -> Text {
  """
    bus: 6 samples in {chunks} chunks, from 0ps to 50.001ns
      clk: 5 edges at 1 V
      data: 2 edges at 1 V

    """
}

fn in_lab(command: Str) -> CommandResult { run_command("--store lab {command}") }

test "the README's bus has two violations, and a query can stop at the first" with scenarios {
  with_tool(() => {
    write_file("bus.csv", bus_csv)
    expect run_command(ingest_bus) == CommandResult { stdout: bus_listing(3) }

    whole = """
      setup violation at 5ns, margin -500ps
      hold violation at 25ns, margin -1.5ns
      clock edges judged: 3
      setup: 1 violation, worst margin -500ps at 5ns
      hold: 1 violation, worst margin -1.5ns at 25ns

      """
    expect run_command(query_bus) == CommandResult { exit_code: 1, stdout: whole }

    first = """
      setup violation at 5ns, margin -500ps
      clock edges judged: 1
      setup: 1 violation, worst margin -500ps at 5ns
      hold: 0 violations, worst margin 18.5ns at 5ns
      stopped early, continue with --from 5.001ns

      """
    expect run_command("{query_bus} --stop-after 1")
      == CommandResult { exit_code: 1, stdout: first }
  })
}

test "the README's noisy clock has one edge" with scenarios {
  with_tool(() => {
    write_file("noisy.csv", "time,clk\n0,0\n10,2.5\n20,1.5\n30,2.5\n40,4\n")
    stdout = """
      noisy: 5 samples in 1 chunk, from 0ps to 40.001ns
        clk: 1 edge at 2 V, hysteresis 2 V, 2 crossings ignored

      """
    expect run_command("ingest noisy noisy.csv --time-unit ns --threshold 2 --hysteresis 2")
      == CommandResult { stdout }
  })
}

test "two captures in one store go through every command" with scenarios {
  with_tool(() => {
    write_file("probe.csv", probe_csv)
    options = "--time-unit us --threshold d=-0.5 --threshold 1 --chunk-samples 2"
    expect in_lab("ingest probe probe.csv {options}") == CommandResult { stdout: probe_listing }

    answer = """
      hold violation at -3us, margin -500ns
      setup violation at 5us, margin -500ns
      clock edges judged: 3
      setup: 1 violation, worst margin -500ns at 5us
      hold: 1 violation, worst margin -500ns at -3us
      windows that run off the capture: 1

      """
    expect in_lab("query probe --clock ck --data d --setup 3us --hold 1us --edge falling")
      == CommandResult { exit_code: 1, stdout: answer }
    expect in_lab("export probe --from=-2us --to 2us")
      == CommandResult { stdout: "time,ck,en,d\n-0.000002,0,0,0\n0,2,2,0\n" }

    write_file("bus.csv", bus_csv)
    expect in_lab(ingest_bus) == CommandResult { stdout: bus_listing(3) }
    expect in_lab("chunks bus --at 20ns") == CommandResult {
      stdout: "from 20ns to 40ns: 2 samples in t20000ps-b3fcbd46985c0189.chunk\n",
    }

    expect in_lab("chunks bus --at 50.001ns")
      == refusal("no chunk contains 50.001ns, which is outside the capture")
    expect in_lab("compact bus --chunk-samples 5") == CommandResult { stdout: bus_listing(2) }
    expect in_lab("list") == CommandResult { stdout: bus_listing(2) + probe_listing }
  })
}
