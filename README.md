# tracestore

Stores long captured waveforms as time-indexed chunk files, and checks setup and hold timing over
any span of them. Build it with `stet build -o tracestore`.

## Using it
A capture is a CSV file: the time, and then each signal's volts. Samples needn't be evenly spaced.

    printf 'time,clk,data\n0,0,0\n10,2,4\n20,0,4\n30,2,0\n40,0,0\n50,2,0\n' > bus.csv
    ./tracestore ingest bus bus.csv --time-unit ns --threshold 1 --chunk-samples 2
    ./tracestore query bus --clock clk --data data --setup 3ns --hold 4ns

The query prints each violation, at its clock edge's time, and then a summary:

    setup violation at 5ns, margin -500ps
    hold violation at 25ns, margin -1.5ns
    clock edges judged: 3
    setup: 1 violation, worst margin -500ps at 5ns
    hold: 1 violation, worst margin -1.5ns at 25ns

A margin is how much longer the data was steady than the limit asks, so a negative one is a
violation. A query exits with 1 if it finds one, and with 0 if it judged at least one clock edge and
found none. If it judged no clock edge, as with a wrong threshold or span, it says so on standard
error and exits with 3. A command that's refused, that meets a damaged file or that can't write all
of its output exits with 2. A query's output may then stop anywhere, even in the middle of a line.

    ./tracestore query bus --clock clk --data data --setup 3ns --hold 4ns --edge both --from 10ns --to 40ns
    ./tracestore chunks bus --at 25ns     # the chunk that contains a time, or without --at, all of them
    ./tracestore compact bus              # merge neighboring chunks, up to --chunk-samples
    ./tracestore export bus --from 20ns   # the stored samples, as CSV
    ./tracestore list                     # every capture

- The store is the folder `traces`, or the one that `--store` names. Each capture has a folder in
  it. Every command has a `--help`.
- A span includes `--from` but not `--to`. Times take the units ps, ns, us, ms, s, m and h.
- **A first column with any name is taken for the time,** even `index` or `row`. One with no name,
  as in `,time,clk,data`, may be row numbers, so it's refused, even with `--replace`.
- A cell in a row is one number, bare or inside one pair of double quotes. Spaces and tabs may
  surround the number and the quotes. Any other quote, or a comma inside quotes, is a bad line.
- The time column is in seconds unless `--time-unit` says otherwise. `-` reads standard input.
- `--threshold clk=0.9` gives one signal a threshold of its own.
- Times are kept to the picosecond, up to 46 days either side of 0. Voltages, thresholds and
  hysteresis are kept as 16-bit floats, which have about three digits. A crossing is where a
  straight line between two stored samples meets the threshold. Without hysteresis, each is an edge.
- Ingesting a capture again is allowed, as to change a threshold, the hysteresis or the chunk size.
  It needs the same samples and exactly the same signal names, in the same order, or else
  `--replace`. The time column's name doesn't count.
- If a chunk that the index lists is missing, as after a partial restore, `compact` names it,
  changes nothing and exits with 2. Put the right files back, or ingest the capture again.
- `ingest --samples N` refuses a CSV that has more or fewer than N samples, even with `--replace`,
  and changes no capture. The header and blank lines don't count. A CSV has no end mark, so without
  `--samples` one that was cut short may be accepted. Even with it, a cut inside the very last
  number can't be noticed: `1.2e-03` that's cut to `1.2` is stored as 1.2 V.

On one core, 30 million samples of four signals (1.3 GB of CSV) took 11 s and 9 MB of memory to
ingest, and 265 MB on disk. A query over all of them took 0.3 s.

### A few violations at a time
`--stop-after N` stops a query once it has printed N violations, counting setup and hold together.

    ./tracestore query bus --clock clk --data data --setup 3ns --hold 4ns --stop-after 1

    setup violation at 5ns, margin -500ps
    clock edges judged: 1
    setup: 1 violation, worst margin -500ps at 5ns
    hold: 0 violations, worst margin 18.5ns at 5ns
    stopped early, continue with --from 5.001ns

Run it again with that `--from` for the next few, until the last line no longer appears. It only
appears if the span has another clock edge to judge, and the query then exits with 1.

**A stopped query's counts and worst margins aren't those of the whole span.** They cover only the
clock edges that it judged, and so does the exit code of each query that goes on: the last may be 0.

Any other violations at the very time of the Nth are printed too, since the next query starts after
them. That can be one more, or up to three with `--edge both`.

### Noisy signals
A slow, noisy edge crosses its threshold several times. `--hysteresis [SIGNAL=]VOLTS` makes one edge
of them. It's the whole width of a band around the threshold, and is chosen for each signal as
`--threshold` is. It's 0 if you leave it out, even when you ingest a capture again.

    printf 'time,clk\n0,0\n10,2.5\n20,1.5\n30,2.5\n40,4\n' > noisy.csv
    ./tracestore ingest noisy noisy.csv --time-unit ns --threshold 2 --hysteresis 2

    noisy: 5 samples in 1 chunk, from 0ps to 40.001ns
      clk: 1 edge at 2 V, hysteresis 2 V, 2 crossings ignored

Here a sample at 3 V or above settles the signal high, and one below 1 V settles it low. A capture's
first and last samples always settle it, by their side of the threshold. Each time that it settles
at the other level, its last crossing is an edge, at that crossing's own time. Queries judge only
edges. The samples are stored and exported with all their noise.

**A real glitch that never clears the band is ignored too,** so no query will report it. Keep the
band just wider than the noise, and watch the count of ignored crossings.

## What's proved
These limits apply to all of the proofs:
- Each is about one command that finishes. None covers a crash or two commands at once, or follows a
  capture from one command to the next. That a good capture or query isn't refused is only tested.
- They're about the samples as they're stored, with voltages rounded to 16 bits. That rounding can
  move a slow edge, and so a margin, by far more than a picosecond.
- *If the files are intact* means that each read of a chunk's file gives the bytes that were saved.
- They cover the numbers that a command works out. How it puts them into words is only tested.

**Ingesting**
- The chunks tile the capture, from its first sample to 1 ps after its last.
- They hold each row that was parsed, once and in order.
- Two neighboring samples give a crossing just when they're on opposite sides of the threshold. It's
  within half a picosecond of where a straight line between them meets the threshold.
- Each time that a signal settles at the other level, its last crossing is stored as an edge. It has
  no other edges. So the edges depend only on the stored samples, thresholds and hysteresis, and not
  on where the chunks were cut.
- Hysteresis never adds or moves an edge, and at 0 it removes none. Every crossing is either stored
  as an edge or counted as ignored.
- A signal's edges are in order of time, and rise and fall by turns.
- With `--samples N`, a capture is only stored if it has exactly N samples.
- Without `--replace`, a stored capture is only overwritten by one with the same signal names, in
  the same order, and the same 64-bit hash of its samples. That other samples give another hash is
  only tested. A capture that has lost its `index` file isn't protected.

**Storing**
- If the files are intact, and the disk reports no error, a chunk reads back with just the samples
  and edges that were stored. An index's bytes decode to the index that was saved.
- Even from a damaged file, any edges that are read are in order, rise and fall by turns, lie inside
  their chunk and are as many as the index says.
- Looking up a time gives the one chunk that contains it. It finds none only outside the capture.
- After compacting, the chunks tile the same span, and each signal has the same threshold,
  hysteresis and count of ignored crossings. If the files are intact, each chunk holds just the
  samples and edges that the old ones did in its span. Which chunks are merged is only tested.
- A compaction makes, saves and removes nothing in a capture's folder until it has read an index,
  and found a file for each chunk that it lists. That this is the index that it then compacts, and
  that it names a chunk that's missing, is only tested.
- An ingest or a compaction removes no old file until it has saved the new index, and then none that
  the new index lists. That it overwrites no chunk with a different one, and leaves other people's
  files alone, is only tested.
- An ingest or a compaction may wait without limit for its turn. After that, it never waits more
  than 10 s for a lock.

**Querying**
- If the files are intact:
  - Every clock edge in the span is judged exactly once, in order, and no others are.
  - A query that stops early judges the first of those. At least one is left, and the `--from` that
    it prints takes in just the ones that are left.
  - Each margin is measured to the nearest data edge on that side in the whole capture, wherever the
    chunks were cut.
  - A clock edge has a violation just when the data has an edge inside its window. A glitch that
    hysteresis ignored isn't an edge.
  - The two parts of a split span judge the same clock edges as the whole, with the same margins.
- A query only stops early with `--stop-after N`, and once it has N violations. It judges no clock
  edge later than that of the Nth violation. If it stops early, it says to go on from 1 ps after
  that edge, and exits with 1. That it reads little of the rest of the span is only tested.
- A query uses the signals, limits, edge, span and N of the parsed command line. That it opens the
  capture that you named is only tested.
- It prints each violation once, in the order that it was judged. Its only other standard output is
  the summary, whose counts and worst margins cover just the clock edges that it judged.
- A query that finishes exits with 1 if it printed a violation, with 3 if it judged no clock edge,
  and otherwise with 0, even if the data has no edges. One that fails exits with 2.
- A query only exits with 0, 1 or 3 once Stet's runtime has reported all of its output written. That
  the output has no hole after a failed write is only tested.

The rules for querying with intact files are proved in two halves: that the right edges are read
from the files, and that those edges are judged rightly. The few lines in src/check.stet that pass
the edges from one half to the other are only tested.

## What's checked as it runs
- The index and each part of a chunk have to match their checksums as they're read. That's what
  notices a file that isn't intact.
- An index is only read from disk if its chunks have no gap and no overlap.
- Two chunks are only merged if each signal's edges alternate where they meet.

## What's only tested
- Reading CSV and the command line, rounding and printing times and voltages, working out a stored
  voltage's value, choosing each signal's threshold and hysteresis, and all that `list`, `chunks`
  and `export` print.
- Whole ingests, compactions, exports and queries are compared with a plain model that knows nothing
  of chunks, on two to four signals with their own thresholds and hysteresis, and any two as clock
  and data.
- Going on from each printed `--from` gives all of a span's violations, once each and in order. No
  query prints more than three beyond its `--stop-after`.
- Ingesting a capture again, or its export, gives identical chunks. Its export needs no `--replace`,
  whatever its signals are called.
- A CSV that's refused for its count or its names leaves the stored capture as it was.
- A capture that the first version stored is still read, queried and compacted.
- A damaged file gives the right answer or an error, and hides no other capture from `list`.
- If any one write of a query's output fails, it says why and exits with 2, and just what came
  before that write has arrived. A closed pipe ends it quietly.
- An export that's stalled in a pipe still gives the whole old capture, and doesn't hang a change.
- After a kill, a power loss or a disk failure, a capture is the old one or the new one, and two
  commands at once act as if one ran after the other.

## The code
In src/, waveform/ has times, voltages, crossings and hysteresis, chunks/ has the storage, index/
the index, and timing/ the checks. The modules beside main.stet are the command.

An ingest saves each chunk as it fills, and takes a crossing for an edge until the signal shows
otherwise. If that chunk has been saved by then, the index just counts one edge fewer in it. So a
line that rests inside its band holds no chunk in memory, and no file is written twice.
