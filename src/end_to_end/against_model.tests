// Compares whole commands with model.tests, on generated captures and queries.
import server/scenarios { CommandResult, run_command }
import /src/main { no_edge_message, with_tool }
import ./model { ChunkSize, Offset, Question, StopAfter }

fn expect_stored(result: CommandResult, capture: model.Capture) {
  expect result.exit_code == 0 and result.stdout.cut('\n').1 == model.signal_listing(capture)
  expect run_command("export a") == CommandResult { stdout: model.csv(capture) }
}

fn ingest_model(capture: model.Capture, size: ChunkSize) {
  command = "ingest a - {model.ingest_arguments(capture)} --chunk-samples {size}"
  expect_stored(run_command(command, input: model.csv(capture)), capture)
}

fn query_model(
  capture: model.Capture,
  question: Question,
  from: Offset,
  to: Offset,
) -> CommandResult {
  run_command("query a {model.arguments(capture, question, from, to)}")
}

fn result_for(stdout: Str) -> CommandResult {
  if stdout.starts_with("clock edges judged: 0\n") {
    CommandResult { exit_code: 3, stdout, stderr: no_edge_message }
  } else {
    CommandResult { exit_code: Int(stdout.contains("violation at")), stdout }
  }
}

fn violation_lines(result: CommandResult) -> List<Text> {
  result.stdout.lines().filter(line => line.contains("violation at")).map(line => Text(line))
}

test "a query matches the model, wherever the chunks were cut" (
  capture: model.Capture,
  size: ChunkSize,
  question: Question,
  ends: [Offset; 2],
) with scenarios {
  with_tool(() => {
    ingest_model(capture, size)
    for (from, to) in [(min(ends[0], ends[1]), max(ends[0], ends[1])), (0, 60)] {
      expect query_model(capture, question, from, to)
        == result_for(model.answer(capture, question, from, to))
    }
  })
}

test "the parts of a span have the same violations as the whole" (
  capture: model.Capture,
  size: ChunkSize,
  question: Question,
  cuts: [Offset; 3],
) with scenarios {
  with_tool(() => {
    ingest_model(capture, size)
    ends = ([0, 60] + cuts.map(cut => Int(cut))).sorted()
    var together = List<Text>()
    for at in 1..ends.size {
      together.append(violation_lines(query_model(capture, question, ends[at - 1], ends[at])))
    }

    expect together == violation_lines(query_model(capture, question, 0, 60))
  })
}

test "each page of a query matches the model, and together they have all its violations" (
  capture: model.Capture,
  size: ChunkSize,
  question: Question,
  end: Offset,
  stop_after: StopAfter,
) with scenarios {
  with_tool(() => {
    ingest_model(capture, size)
    for to in [end, 60] {
      var from: Offset = 0, together = List<Text>()
      loop {
        arguments = model.arguments(capture, question, from, to)
        page = run_command("query a {arguments} --stop-after {stop_after}")
        expect page == result_for(model.answer(capture, question, from, to, stop_after))

        printed = violation_lines(page)
        together.extend(printed)
        (_, some(time)) = page.stdout.cut_text("continue with --from ") else break
        expect page.exit_code == 1 and stop_after <= printed.size <= stop_after + 3
        from = model.offset_of(time.trim())
      }

      expect together == violation_lines(query_model(capture, question, 0, to))
    }
  })
}

test "compacting changes no sample and no answer" (
  capture: model.Capture,
  size: ChunkSize,
  max_samples: ChunkSize,
  question: Question,
) with scenarios {
  with_tool(() => {
    ingest_model(capture, size)
    expect_stored(run_command("compact a --chunk-samples {2 * max_samples}"), capture)
    expect query_model(capture, question, 0, 60).stdout == model.answer(capture, question, 0, 60)
  })
}
