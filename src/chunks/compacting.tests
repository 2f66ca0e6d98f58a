import system { FakeDisk }
import index/tiling { Signal }
import ./made_up { Step, cut_up }

with Fs, Disk, FileInfo, FileControl = FakeDisk.new()

// Saves these chunks as a capture, and then returns the one chunk that compacting makes of them.
fn compacted(chunks: [Chunk]) -> Chunk {
  signals = [Signal { name: "a", threshold: 0 }, Signal { name: "b", threshold: 0 }]
  _ = store.write("traces", "bus", capture => {
    Index(signals, chunks.map(chunk => capture.save_chunk(chunk)), 0)
  })

  _ = store.rewrite("traces", "bus", (capture, index) => compact(capture, index, 100))

  merged = store.read("traces", "bus", (capture, index) => {
    index.chunks.map(entry => capture.read_chunk(entry))
  })

  expect merged.size == 1
  merged[0]
}

test "chunks are only merged if their edges alternate from one to the next" {
  // The second signal rises in the first chunk, rests in the second, and falls in the third.
  steps = [0, 4, 4, 0].map(volts => Step { gap: 4, volts: [0, volts] })
  var chunks = cut_up(steps, 1)
  expect compacted(chunks) == cut_up(steps, 4)[0]

  chunks[2].edges[1][0].is_rising = true
  expect compacted(chunks) fails store.Problem.damaged(_)
}
