// Which chunks a compaction merges, and what it does if one is missing.
import file_details
import io
import server/scenarios {
  CommandResult, main_host, read_file_bytes, remove_file, run_command, write_file,
}
import /src/main {
  chunks_of, ingest_rig, path_of_chunk, read_back, refusal, rig_listing, with_rig, with_tool,
}

fn missing_chunk(path: Str) -> CommandResult { refusal("\"{path}\" is missing") }

// Every file and folder in the store, with when it was last written and what it holds.
fn everything_stored() -> List<(Text, io.Stat, List<u8>?)> {
  entries = main_host().run_function(() => {
    io.walk("traces", _ => true).map(entry => (entry.name, entry.stat))
  })

  entries.map(((name, stat)) => (name, stat, read_file_bytes("traces/{name}")))
}

// Checks that compacting names this chunk and changes nothing, and that an ingest then mends it.
fn expect_no_compaction_without(path: Str) {
  before = everything_stored()

  // These merge none of the chunks, the first two, and all three.
  for limit in [1, 4, 6] {
    expect run_command("compact rig --chunk-samples {limit}") == missing_chunk(path)
    expect everything_stored() == before
  }

  expect run_command(ingest_rig) == CommandResult { stdout: rig_listing }
  expect run_command("compact rig").exit_code == 0
}

test "compacting merges the neighbors that fit, and splits nothing" with scenarios {
  with_rig(() => {
    expect run_command("compact rig --chunk-samples {each(1, 3)}").stdout == rig_listing
    expect run_command("compact rig --chunk-samples 4").stdout.contains("6 samples in 2 chunks")
    expect chunks_of("rig")
      == ["from 0ps to 40ns: 4 samples in t0ps", "from 40ns to 50.001ns: 2 samples in t40000ps"]
    expect run_command("compact rig").stdout.contains("6 samples in 1 chunk,")
    expect run_command("compact car") == refusal("the store has no capture named car")

    // It's still known as the same capture.
    expect run_command(ingest_rig) == CommandResult { stdout: rig_listing }
  })
}

test "compacting under an old index removes nothing, so the right index still mends the capture"
    with scenarios {
  with_tool(() => {
    expect run_command("ingest rig rig.csv --threshold 1").exit_code == 0
    old_chunk = path_of_chunk("0")
    old_index = read_file_bytes("traces/rig/index") else panic("it was just saved")
    expect run_command(ingest_rig).exit_code == 0
    right_index = read_file_bytes("traces/rig/index") else panic("it was just saved")
    before = read_back()

    write_file("traces/rig/index", old_index)
    expect run_command("compact rig") == missing_chunk(old_chunk)

    write_file("traces/rig/index", right_index)
    expect read_back() == before
  })
}

test "whichever chunks are missing, compacting names one and changes nothing" with scenarios {
  with_rig(() => {
    lost = ["0", "20ns", "40ns"].filter(_ => each(false, true)).map(time => path_of_chunk(time))
    first = lost.first() else return
    for path in lost { remove_file(path) }
    if each(false, true) {
      write_file("traces/rig/chunks/t5ps-0123456789abcdef.chunk", "unlisted")
    }

    expect_no_compaction_without(first)
  })
}

test "a folder or a dead link in a chunk's place doesn't count as that chunk" with scenarios {
  with_rig(() => {
    path = path_of_chunk("40ns")
    remove_file(path)
    if each(true, false) {
      write_file("{path}/notes.txt", "x")
    } else {
      name = path.trim_prefix("traces/rig/chunks/")
      main_host().run_function(() => file_details.make_symlink("gone", "traces/rig/chunks/{name}"))
    }

    expect run_command("compact rig --chunk-samples 4") == missing_chunk(path)
  })
}

test "if the whole folder of chunks is missing, compacting doesn't even make that" with scenarios {
  with_rig(() => {
    first = path_of_chunk("0")
    main_host().run_function(() => io.remove_tree("traces/rig/chunks"))
    expect_no_compaction_without(first)
  })
}
