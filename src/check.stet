// Runs a query on a stored capture.
import chunks/store { Capture }
import index/tiling { Index }
import timing/margins { Verdict }
import timing/summing { Summary }
import timing/sweep { Findings, Query, StoredEdges, Unreadable }
import waveform/edges { Edge }
import ./report

type EdgeFiles { capture: read Capture, index: read Index }

EdgeFiles is StoredEdges {
  fn read(self, chunk: Size, signal: Size) -> List<Edge> fails Unreadable {
    @capture.read_edges(@index.chunks[chunk], signal) catch e { fail Unreadable { reason: "{e}" } }
  }
}

// Prints each violation as it's found, so that a span of any length fits in memory.
type Printer { summary: Summary }

Printer is Findings {
  fn add(edit self, verdicts: [Verdict]) {
    for verdict in verdicts {
      @summary.add(verdict)
      if report.violation("setup", verdict.time, verdict.setup_margin) is some(line) {
        Console.print(line)
      }

      if report.violation("hold", verdict.time, verdict.hold_margin) is some(line) {
        Console.print(line)
      }
    }
  }
}

pub fn print_violations(capture: Capture, index: Index, query: Query) -> Summary {
  var printer = Printer { summary: Summary(query.limits, index.span()) }
  with StoredEdges = EdgeFiles { capture, index }, Findings = edit printer {
    sweep.run(index, query)
  }

  printer.summary
}
