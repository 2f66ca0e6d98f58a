// Ingesting over a stored capture, with and without --replace.
import server/scenarios { run_command }
import /src/main { other_names, read_back, refusal, rig_csv, rig_listing, with_rig, with_tool }

// Any two of these differ, if only in order, in case, or in where one name ends.
const signal_lists: List<List<Text>> = [
  ["a"],
  ["a", "b"],
  ["b", "a"],
  ["a", "B"],
  ["c", "b"],
  ["a", "b", "c"],
  ["a", "c", "b"],
  ["ab", "c"],
  ["a", "bc"],
  ["a,b", "c"],
  ["a", "b,c"],
]

// Each column has volts of its own.
fn csv_of(time_name: Str, names: [Text]) -> Text {
  header = names.map(name => "\"{name.replace("\"", "\"\"")}\"").join(",")
  row = List.filled_by(names.size, at => "{at}").join(",")
  "{time_name},{header}\n0,{row}\n1,{row}\n"
}

// A CSV writer or reader might treat any of these specially.
const name_pieces: List<Text> = [
  "",
  " ",
  ",",
  "\"",
  "'",
  "=",
  "-",
  "#",
  ";",
  "\\",
  "1",
  "time",
  "\u{a0}",
  "\u{feff}",
  "e\u{301}",
]

test "a capture is only overwritten by its own samples, or with --replace" with scenarios {
  with_rig(() => {
    expect run_command("ingest rig other.csv --threshold 1")
      == refusal("the capture rig has other samples. To overwrite it, add --replace")
    expect run_command("list").stdout == rig_listing
    expect run_command("ingest rig rig.csv --threshold 3").stdout.contains("clk: 0 edges at 3 V")
    expect run_command("ingest rig other.csv --threshold 1 --replace").stdout.contains("3 samples")
  })
}

test "the least change to one sample makes it another capture" with scenarios {
  with_rig(() => {
    // These are a picosecond, or one step of an F16, from the original.
    row = each("30.001e-9,2,0", "30e-9,2.002,0", "30e-9,2,6e-8")
    expect run_command("ingest rig - --threshold 1", input: rig_csv.replace("30e-9,2,0", row))
      == refusal("the capture rig has other samples. To overwrite it, add --replace")
  })
}

test "the same rows under swapped names need --replace" with scenarios {
  with_rig(() => {
    swapped = rig_csv.replace("clk,data", "data,clk")
    before = read_back()
    expect run_command("ingest rig - --threshold 1", input: swapped) == refusal(other_names)
    expect read_back() == before

    expect run_command("ingest rig - --threshold 1 --replace", input: swapped).exit_code == 0
    expect run_command("export rig").stdout.starts_with("time,data,clk\n")
  })
}

test "without --replace, only the same names are accepted, and the export never changes"
    with scenarios {
  stored = signal_lists[each(0..signal_lists.size)]
  with_tool(() => {
    expect run_command("ingest rig - --threshold 1", input: csv_of("time", stored)).exit_code == 0
    exported = run_command("export rig")
    for names in signal_lists {
      command = "ingest rig - --threshold 2 --chunk-samples 1"
      result = run_command(command, input: csv_of("seconds", names))
      if names == stored {
        expect result.exit_code == 0
      } else {
        expect result.exit_code == 2 and result.stderr.contains("add --replace")
      }

      expect run_command("export rig") == exported
    }
  })
}

test "a capture's own export never needs --replace, whatever its signals are called"
    with scenarios {
  first = name_pieces[each(0..name_pieces.size)]
  with_tool(() => {
    command = "ingest rig - --threshold 1"
    for second in name_pieces {
      names: List<Text> = ["{first}{second}", "{first}x{second}"]
      input = csv_of("t", names.filter(name => not name.is_blank()))
      ingested = run_command("{command} --replace", input: input)
      expect ingested.exit_code == 0
      expect run_command(command, input: run_command("export rig").stdout) == ingested
    }
  })
}

test "an export has the same samples as a capture that has a negative zero" with scenarios {
  with_tool(() => {
    command = "ingest a - --threshold 1"
    ingested = run_command(command, input: "t,a\n0,{each("-0.000", "-1e-9")}\n1,2\n")
    expect ingested.exit_code == 0
    expect run_command(command, input: run_command("export a").stdout) == ingested
  })
}
