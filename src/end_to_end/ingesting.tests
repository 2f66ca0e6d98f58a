// What an ingest accepts and refuses: its CSV, its thresholds and the capture's name.
import server/scenarios { CommandResult, run_command }
import /src/main { refusal, rig_csv, rig_listing, with_rig, with_tool }

const row_numbers =
  "line 1: the first column has no name, so it may be row numbers, and not the time"

test "a capture can come from standard input, with a unit and thresholds of its own"
    with scenarios {
  with_tool(() => {
    command = "--store lab ingest a - --time-unit us --threshold b=3 --threshold -0.5"
    listing = "a: 2 samples in 1 chunk, from -2us to 1.000001us\n  a: 1 edge at -0.5 V\n  b: 0 edges at 3 V\n"
    expect run_command(command, input: "t,a,b\r\n-2,-1,-1\r\n\r\n1,2,2\r\n").stdout == listing
    expect run_command("--store lab list").stdout == listing
  })
}

test "a bad capture is refused, and isn't stored" with scenarios {
  with_tool(() => {
    command = "ingest a - --threshold 1 --chunk-samples 1"
    expect run_command(command, input: each("", "t,a\n")) == refusal("the capture has no samples")
    expect run_command(command, input: "t,a\n0,0\n1,0\n1,0\n")
      == refusal("line 4: the time has to be at least 1 ps later than the one before")
    expect run_command("list") == CommandResult {}
  })
}

test "a CSV whose rows are numbered is refused, even with --replace" with scenarios {
  input = each(
    ",time,clk,data\n0,0,0,0\n1,10,2,4\n2,20,0,4\n3,30,2,0\n4,40,0,0\n5,50,2,0\n",
    "\u{feff}\"\",\"time\",\"clk\",\"data\"\n\"0\",0,0,0\n\"1\",10,2,4\n\"2\",20,0,4\n",
  )
  with_rig(() => {
    command = "ingest {each("new", "rig", "rig --replace")} - --time-unit ns --threshold 1"
    expect run_command(command, input: input) == refusal(row_numbers)
    expect run_command("list").stdout == rig_listing
  })
}

test "a header may have spaces on either side of its quotes" with scenarios {
  with_rig(() => {
    spaced = rig_csv.replace("time,clk,data", `time, "clk" , "data" `)
    expect run_command("ingest rig - --threshold 1 --chunk-samples 2", input: spaced)
      == CommandResult { stdout: rig_listing }

    input = ` "time" , "a,b" , "say ""hi"""` + "\n0,0,0\n10,2,0\n"
    stdout = """
      odd: 2 samples in 1 chunk, from 0ps to 10.001ns
        a,b: 1 edge at 1 V
        say "hi": 0 edges at 1 V

      """
    expect run_command("ingest odd - --time-unit ns --threshold 1", input: input)
      == CommandResult { stdout }
  })
}

test "a header in Latin-1 is refused for not being UTF-8" with scenarios {
  with_tool(() => {
    input = concat(["time (", [u8(0xb5)], "s),clk\n0,0\n"])
    expect run_command("ingest a - --threshold 1", input: input)
      == refusal("line 1: the header isn't UTF-8")
  })
}

test "a row whose quotes aren't around one number is refused, by its line number" with scenarios {
  (input, line) = each(
    ("time,clk,data\n0,0,0\n10,\"1,5\"\n20,0,0\n", 3),
    ("time,clk,data\n\"0,5\",0\n", 2),
    ("time,clk,data\n0,0,0\n10,\"1.5,2\n", 3),
    ("time,clk,data\n\"0\",\"0\",\"0\"\n\"10\",\"2\",\"4\"\n\"20\",\"0\",\"4", 4),
  )
  with_rig(() => {
    expect run_command("ingest rig - --time-unit ns --threshold 1 --replace", input: input)
      == refusal("line {line}: quotes have to be one pair around one number, with no comma inside")
    expect run_command("list").stdout == rig_listing
  })
}

test "quotes, spaces and tabs around a row's numbers change no sample" with scenarios {
  with_tool(() => {
    command = "ingest rig - --time-unit ns --threshold 1"
    bare =
      run_command(command, input: "time,clk,data\n0,0,0\n10,2,4\n20,0,4\n30,2,0\n40,0,0\n50,2,0")
    expect bare.exit_code == 0

    // Without --replace, only the same samples are accepted.
    rows = "\"0\",\"0\",\"0\"\n \"10\" , \" 2 \",\t\"4\"\n20,0,\"4\" \n30,2,0\n40,0,0\n50,2,\"0\""
    expect run_command(command, input: "time,clk,data\n{rows}") == bare
  })
}

test "each signal needs a threshold, and each threshold a signal" with scenarios {
  with_tool(() => {
    expect run_command("ingest a rig.csv --threshold clk=1")
      == refusal("the signal data needs a --threshold")
    expect run_command("ingest a rig.csv --threshold 1 --threshold ck=1")
      == refusal("--threshold names ck, which isn't in the header")
    expect run_command("ingest a rig.csv --threshold high")
      == refusal("--threshold takes volts, as in 1.65 or clk=1.65")
  })
}

test "a capture's name can't leave the store" with scenarios {
  with_tool(() => {
    result = run_command("ingest {each("..", "a/b", "''")} rig.csv --threshold 1")
    expect result.exit_code == 2 and result.stderr.contains("can only have letters")
  })
}
