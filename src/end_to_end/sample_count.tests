// An ingest's --samples, which guards against a CSV that was cut short.
import server/scenarios { CommandResult, run_command }
import /src/main { ingest_rig, read_back, refusal, with_rig, with_tool }

fn wrong_count(expected: Int, found: Int) -> CommandResult {
  refusal("--samples is {expected}, but the CSV has {found}")
}

const three_rows_csv = "time,clk,data\n0,0,0\n10e-9,2,4\n\n20e-9,0,4\n \n"

test "a CSV with fewer samples than --samples doesn't replace a capture" with scenarios {
  with_rig(() => {
    before = read_back()
    command = "ingest rig - --threshold 1 --chunk-samples 2 --replace --samples 6"
    expect run_command(command, input: three_rows_csv) == wrong_count(6, 3)
    expect read_back() == before
  })
}

test "wherever an export is cut, --samples keeps the whole capture" with scenarios {
  with_rig(() => {
    whole = run_command("export rig").stdout
    for size in 0..=whole.size {
      result = run_command("ingest rig - --threshold 1 --replace --samples 6", input: whole[..size])

      // The last line needs no newline, and its last number has only one digit.
      expect result.exit_code == if size >= whole.size - 1 { 0 } else { 2 }
      expect run_command("export rig").stdout == whole
    }
  })
}

test "an ingest stores just as many samples as --samples says, or changes nothing" with scenarios {
  (expected, found, is_stored) = (each(1..=3), each(0..=4), each(true, false))
  options = "--chunk-samples {each(1, 3)} {each("", "--replace")}"
  csv = "time,a\n" + List.filled_by(found, at => "{at},2\n").join("")
  with_tool(() => {
    if is_stored {
      expect run_command("ingest a other.csv --threshold 1").exit_code == 0
    }

    before = (run_command("chunks a"), run_command("export a"))
    result = run_command("ingest a - --threshold 1 --samples {expected} {options}", input: csv)
    if found == expected and (not is_stored or options.contains("--replace")) {
      expect result.exit_code == 0 and run_command("export a") == CommandResult { stdout: csv }
      return
    }

    // A wrong count is reported ahead of the need for --replace.
    other_samples = refusal("the capture a has other samples. To overwrite it, add --replace")
    expect result == if found == expected { other_samples } else { wrong_count(expected, found) }
    expect (run_command("chunks a"), run_command("export a")) == before
  })
}

test "--samples counts neither the header nor blank lines, and comes after a bad line"
    with scenarios {
  with_tool(() => {
    command = "ingest a - --threshold 1 --samples"
    expect run_command("{command} 3", input: "") == wrong_count(3, 0)
    expect run_command("{command} {each(1, 4, 9)}", input: "{three_rows_csv}30e-9,2")
      == refusal("line 7: a row needs a time, and one voltage for each signal")
    expect run_command("{command} 3", input: three_rows_csv).stdout.starts_with("a: 3 samples")
  })
}

test "--samples takes a whole number of at least 1" with scenarios {
  with_tool(() => {
    for count in ["0", "-6"] {
      expect run_command("{ingest_rig} --samples={count}")
        == refusal("--samples must be at least 1 (see --help)")
    }

    for count in ["6.5", "six"] {
      expect run_command("{ingest_rig} --samples={count}")
        == refusal("--samples has to be an integer (see --help)")
    }
  })
}
