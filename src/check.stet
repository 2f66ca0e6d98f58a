// Runs a query on a stored capture.
import chunks/cutting { Chunk }
import chunks/store { Capture }
import index/tiling { Index }
import timing/margins { Side, Verdict }
import timing/summing { Summary }
import timing/sweep { Findings, Query, StoredEdges, Unreadable }
import waveform/edges { Edge }
import ./output
import ./report

type EdgeFiles { capture: read Capture, index: read Index }

EdgeFiles is StoredEdges {
  fn read(self, chunk: Size, signal: Size) -> List<Edge> fails Unreadable {
    // These are what the sweep supposes of its reads. Whatever the files hold, the edges are in
    // order, inside their chunk and as many as the index says.
    claim if succeeds {
      chunk < @index.chunks.size and sweep.fits(result, @index.chunks[chunk], signal)
    }

    // If the files hold the chunks that were saved, those chunks' edges are what's read.
    claim every chunks: List<Chunk> {
      if succeeds and @capture.holds_all(@index.chunks, chunks) {
        sweep.fits_index(@index, signal, by_chunk(chunks, signal))
          and result == by_chunk(chunks, signal)[chunk]
      }
    }

    @capture.read_edges(@index.chunks[chunk], signal) catch e { fail Unreadable { reason: "{e}" } }
  }
}

// Prints each violation as it's found, so that a span of any length fits in memory.
type Printer {}

Printer is Findings {
  fn add(self, verdicts: [Verdict]) {
    claim printed() == lines_for(verdicts)

    for verdict in verdicts {
      print_if_violated(verdict, :setup)
      print_if_violated(verdict, :hold)
    }
  }
}

fn print_if_violated(verdict: Verdict, side: Side) {
  claim printed() == line_for(verdict, side)

  if verdict.margin(side) is some(margin) and margins.is_violation(margin) {
    output.buffer_line(report.violation(side, verdict.time, margin))
  }
}

pub spec fn printed() -> [Text] { Console.print.calls.map(call => call.args.t) }

// One line for each negative margin, in order, and no others.
pub spec fn lines_for(verdicts: [Verdict]) -> [Text] {
  verdicts.flat_map(verdict => line_for(verdict, :setup) + line_for(verdict, :hold))
}

spec fn line_for(verdict: Verdict, side: Side) -> [Text] {
  margin = verdict.margin(side) else return []
  if margin < 0 { [report.violation(side, verdict.time, margin)] } else { [] }
}

spec fn by_chunk(chunks: [Chunk], signal: Int) -> [List<Edge>] {
  chunks.map(chunk => chunk.edges.get(signal) else [])
}

// The edges that the sweep's claims are about are those that the cutter's claims are about.
pub proof fn sweeps_the_edges_that_were_cut(chunks: [Chunk], signal: Int) {
  claim sweep.joined(by_chunk(chunks, signal)) == cutting.edges_in(chunks, signal)
}

pub fn print_violations(capture: Capture, index: Index, query: Query) -> Summary {
  claim if succeeds { printed() == lines_for(result.verdicts) }
  claim if succeeds { sweep.stops_as_asked(result, query) }

  // The answer is that of one sweep, whose reads are of this capture. A claim can't look through a
  // `with`, so the sweep's claims are joined to `EdgeFiles.read`'s by these lines, and not by
  // proof.
  claim sweep_and_print.calls.size == 1
  claim if succeeds { sweep_and_print(index, query) returned result }
  claim before EdgeFiles.read(files, _, _) { files.index == index and files.capture == capture }
  claim never uses files except [files.read]

  with StoredEdges = EdgeFiles { capture, index } { sweep_and_print(index, query) }
}

fn sweep_and_print(index: Index, query: Query) -> Summary {
  claim if succeeds { printed() == lines_for(result.verdicts) }
  claim if succeeds { sweep.is_answer(result, index, query) }

  with Findings = Printer {} { sweep.run(index, query) }
}
