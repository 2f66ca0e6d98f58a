// Runs a query on a stored capture.
import io
import chunks/store { Capture }
import index/tiling { Index }
import timing/summing { Summary }
import timing/sweep { Query, StoredEdges, Unreadable }
import waveform/edges { Edge }
import ./report

type EdgeFiles { capture: read Capture, index: read Index }

EdgeFiles is StoredEdges {
  fn read(self, chunk: Size, signal: Size) -> List<Edge> fails Unreadable {
    @capture.read_edges(@index.chunks[chunk], signal) catch e { fail Unreadable { reason: "{e}" } }
  }
}

// Prints each violation as it's found, so that a span of any length fits in memory.
pub fn print_violations(
  capture: Capture,
  index: Index,
  query: Query,
  print: fn([u8]) fails io.Error,
) -> Summary {
  var summary = Summary {}
  with StoredEdges = EdgeFiles { capture, index } {
    sweep.run(index, query, verdicts => {
      var lines = ""
      for verdict in verdicts {
        summary.add(verdict, query.limits, index.span())
        report.add_violations(edit lines, verdict)
      }

      print(lines)
    })
  }

  summary
}
