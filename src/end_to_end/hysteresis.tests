// An ingest's --hysteresis, and what the other commands then show.
import server/scenarios { CommandResult, run_command }
import /src/main { refusal, with_tool }

// At 2 V, each signal has noise at the threshold, and the capture cuts the clock's last rise short.
const noisy_csv = """
  time,clk,data
  0,0,2.5
  10,2.5,0
  20,1.5,0
  30,2.5,2.5
  40,2.5,1.5
  50,3,0
  60,1,0
  70,3,0
  80,0,0
  90,2.5,4
  """

const noisy_signals = """
    clk: 3 edges at 2 V, hysteresis 2 V, 4 crossings ignored
    data: 2 edges at 2 V, hysteresis 2 V, 2 crossings ignored

  """

const query_noisy = "query noisy --clock clk --data data --setup 4ns --hold 4ns"

fn ingest_noisy(options: Str) -> CommandResult {
  run_command("ingest noisy - --time-unit ns --threshold 2 {options}", input: noisy_csv)
}

fn noisy_listing(chunks: Str, signals: Str) -> CommandResult {
  CommandResult { stdout: "noisy: 10 samples in {chunks}, from 0ps to 90.001ns\n{signals}" }
}

fn with_noisy(scene: fn()) {
  with_tool(() => {
    expect ingest_noisy("--hysteresis 2 --chunk-samples 1")
      == noisy_listing("10 chunks", noisy_signals)
    scene()
  })
}

test "with hysteresis, a query judges only the edges, before and after compacting" with scenarios {
  with_noisy(() => {
    expect run_command("list") == noisy_listing("10 chunks", noisy_signals)
    if each(false, true) {
      expect run_command("compact noisy") == noisy_listing("1 chunk", noisy_signals)
    }

    whole = """
      setup violation at 88ns, margin -1ns
      clock edges judged: 2
      setup: 1 violation, worst margin -1ns at 88ns
      hold: 0 violations, worst margin 56ns at 25ns
      windows that run off the capture: 1

      """
    expect run_command(query_noisy) == CommandResult { exit_code: 1, stdout: whole }

    // The clock only settles at 50 ns, but its edge is in this span.
    start = """
      clock edges judged: 1
      setup: 0 violations, worst margin 19ns at 25ns
      hold: 0 violations, worst margin 56ns at 25ns

      """
    expect run_command("{query_noisy} --edge both --to 30ns") == CommandResult { stdout: start }
  })
}

test "a signal's own hysteresis beats the default, and the later of two counts" with scenarios {
  with_noisy(() => {
    earlier = each("", "--hysteresis data=3 --hysteresis 9")
    signals = """
        clk: 3 edges at 2 V, hysteresis 2 V, 4 crossings ignored
        data: 4 edges at 2 V, hysteresis 0.5 V, 0 crossings ignored

      """
    expect ingest_noisy("{earlier} --hysteresis data=0.5 --hysteresis 2 --chunk-samples 3")
      == noisy_listing("4 chunks", signals)

    stdout = """
      hold violation at 25ns, margin -1ns
      setup violation at 88ns, margin -1ns
      clock edges judged: 3
      setup: 1 violation, worst margin -1ns at 88ns
      hold: 1 violation, worst margin -1ns at 25ns
      windows that run off the capture: 1

      """
    expect run_command("{query_noisy} --edge both") == CommandResult { exit_code: 1, stdout }
  })
}

test "ingesting again carries no hysteresis over, and one of 0 isn't shown" with scenarios {
  with_noisy(() => {
    clock = "  clk: 3 edges at 2 V, hysteresis 2 V, 4 crossings ignored\n"
    expect ingest_noisy("--hysteresis clk=2")
      == noisy_listing("1 chunk", "{clock}  data: 4 edges at 2 V\n")
    expect ingest_noisy(each("", "--hysteresis 0", "--hysteresis -0", "--hysteresis 1e-9"))
      == noisy_listing("1 chunk", "  clk: 7 edges at 2 V\n  data: 4 edges at 2 V\n")
  })
}

test "a hysteresis that's negative, malformed or for no signal changes nothing" with scenarios {
  with_noisy(() => {
    for value in ["-0.5", "clk=-1e-9", "wide", "clk=", "nan", "1e9"] {
      expect ingest_noisy("--hysteresis={value}")
        == refusal("--hysteresis takes volts that aren't negative, as in 0.2 or clk=0.2")
    }

    expect ingest_noisy("--hysteresis ck=1")
      == refusal("--hysteresis names ck, which isn't in the header")
    expect run_command("list") == noisy_listing("10 chunks", noisy_signals)
  })
}
