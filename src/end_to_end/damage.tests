// What each command does with a file that's damaged, missing or can't be read.
import server/scenarios {
  CommandResult, main_host, read_file_bytes, remove_file, run_command, write_file,
}
import /src/main {
  ingest_rig, path_of_chunk, query_rig, read_back, refusal, rig_listing, with_rig, with_tool,
}

type Condition = good | damaged | index_denied | folder_denied

test "a damaged file gives the right answer or an error, and an ingest mends it" with scenarios {
  with_rig(() => {
    expected = read_back()
    path = if each(true, false) { Text("traces/rig/index") } else { path_of_chunk("20ns") }
    original = read_file_bytes(path) else panic("it was just saved")
    is_cut_off = each(true, false)
    for at in 0..original.size {
      var damaged = copy original
      if is_cut_off { damaged.truncate(at) } else { damaged[at] ^= 4 }
      write_file(path, damaged)

      results = read_back()
      expect results != expected
      for position, result in results {
        if result == expected[position] { continue }
        expect result.exit_code == 2 and result.stderr == "tracestore: \"{path}\" is damaged\n"
        expect expected[position].stdout.starts_with(result.stdout)
      }

      // Compacting mustn't give the damage a new checksum.
      expect run_command("compact rig") == refusal("\"{path}\" is damaged")
    }

    expect run_command("{ingest_rig} --replace").exit_code == 0
    expect read_back() == expected
  })
}

test "a damaged capture doesn't hide the others from the list" with scenarios {
  with_rig(() => {
    expect run_command("ingest adc other.csv --threshold 1").exit_code == 0
    write_file("traces/adc/index", "x")
    expect run_command("list")
      == CommandResult { ..refusal("\"traces/adc/index\" is damaged"), stdout: rig_listing }
  })
}

test "the list has every good capture, and an error for each of the others" with scenarios {
  with_tool(() => {
    var stdout = "", bad = List<Text>()
    for name in ["a", "b", "c"] {
      listing = run_command("ingest {name} other.csv --threshold 1").stdout
      condition = each(Condition.all)
      match condition {
        :good => stdout.add(listing)
        :damaged => write_file("traces/{name}/index", "x")
        :index_denied => main_host().edit_disk(disk => disk.denied.push("traces/{name}/index"))
        :folder_denied => main_host().edit_disk(disk => disk.denied.push("traces/{name}"))
      }

      if condition != :good { bad.push(name) }
    }

    result = run_command("list")
    expect result.stdout == stdout and result.exit_code == (if bad.is_empty() { 0 } else { 2 })
    errors = result.stderr.lines()
    expect errors.size == bad.size
    for at, name in bad { expect errors[at].starts_with("tracestore: \"traces/{name}") }
  })
}

test "a missing chunk is an error" with scenarios {
  with_rig(() => {
    remove_file(path_of_chunk("20ns"))
    result = run_command("{query_rig} --setup 0 --hold 0")
    expect result.exit_code == 2 and result.stderr.contains("no such file")
  })
}
