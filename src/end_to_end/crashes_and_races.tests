// Changes that are killed, that meet a failing disk or that run beside another command, and the
// clearing away of what they leave.
import server/scenarios {
  check_all_or_nothing, check_concurrent, read_file_bytes, run_command, write_file,
}
import /src/main { ingest_rig, reading_commands, with_rig, with_tool }

table Use  | arguments: Str {
  replace  | "ingest rig other.csv --threshold 1 --chunk-samples 2 --replace"
  reingest | "ingest rig rig.csv --threshold 1 --chunk-samples 4"
  compact  | "compact rig --chunk-samples 4"
  query    | "query rig --clock clk --data data --setup 3ns --hold 4ns"
  export   | "export rig"
  list     | "list"
}

// The clock stays inside this band, so edges are withdrawn from chunks that have been saved.
const widen_rig = "{ingest_rig} --hysteresis clk=4"

test "two commands at once act as if one ran after the other" with scenarios {
  (first, second) = (each(Use.all), each(Use.all))
  with_rig(() => check_concurrent(first.arguments, second.arguments, reads: reading_commands()))
}

test "two first ingests at once don't overwrite each other" with scenarios {
  with_tool(
    () => check_concurrent(
      ingest_rig,
      "ingest rig other.csv --threshold 1",
      reads: reading_commands(),
    )
  )
}

test "a change of hysteresis and another command act as if one ran after the other" with scenarios {
  other = each(Use.reingest, Use.compact, Use.query)
  with_rig(() => check_concurrent(widen_rig, other.arguments, reads: reading_commands() + ["list"]))
}

test "whatever fails, a new capture is stored whole or not at all" with scenarios {
  with_tool(() => check_all_or_nothing(ingest_rig, reads: reading_commands()))
}

test "whatever fails, a changed capture is the old one or the new one" with scenarios {
  change = each(Use.replace, Use.reingest, Use.compact)
  with_rig(() => check_all_or_nothing(change.arguments, reads: reading_commands()))
}

test "whatever fails, a capture has its old hysteresis and edges, or its new ones" with scenarios {
  with_rig(() => check_all_or_nothing(widen_rig, reads: reading_commands() + ["list"]))
}

test "a change clears away what a killed one left, and no one else's files" with scenarios {
  with_rig(() => {
    leftovers = [
      "t5ps-0123456789abcdef.chunk", ".t5ps-0123456789abcdef.chunk.7d3b35ce51760062.saving~",
    ]
    others = ["trigger.txt", "backup.chunk", "test.chunk", "t0ps-20d5fad78d882c42 (copy).chunk"]
    for name in leftovers[..] + others { write_file("traces/rig/chunks/{name}", "x") }

    expect run_command(each(Use.replace, Use.compact).arguments).exit_code == 0
    for name in leftovers { expect read_file_bytes("traces/rig/chunks/{name}") is none }
    for name in others {
      expect read_file_bytes("traces/rig/chunks/{name}") is not none
    }
  })
}

test "a change leaves every file whose name is only like one of its own" with scenarios {
  with_rig(() => {
    chunk = "t5ps-0123456789abcdef.chunk"
    own = each(Text(chunk), ".{chunk}.7d3b35ce51760062.saving~")

    // The program puts none of these anywhere in a name.
    mark = each("x", "A", "+", " (copy)", "_old")
    others = List.filled_by(own.size + 1, at => "traces/rig/chunks/{own[..at]}{mark}{own[at..]}")
    for path in others { write_file(path, "x") }

    expect run_command(each(Use.replace, Use.compact).arguments).exit_code == 0
    expect others.filter(path => read_file_bytes(path) is none) == []
  })
}
