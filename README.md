# tracestore

tracestore is for engineers who capture long waveforms on a test rig, and need to check setup and
hold timing across hours of data. It stores each capture as chunk files with an index by time, and
lists the timing violations in any span of it.

A circuit reads its data at each clock edge, so the data has to be steady around that moment. The
**setup** limit is how long it has to be steady before the edge, and the **hold** limit is how long
after. Together they make the clock edge's *window*, and a change of the data inside that window is
a *violation*. A signal changes, or has an *edge*, where it crosses a threshold voltage that you
choose.

## A first check
Build the program, write a small capture, store it and query it. A capture is a CSV file whose first
column is the time, and whose other columns are each signal's volts.

    stet build -o tracestore
    printf 'time,clk,data\n0,0,0\n10,2,4\n20,0,4\n30,2,0\n40,0,0\n50,2,0\n' > bus.csv
    ./tracestore ingest bus bus.csv --time-unit ns --threshold 1 --chunk-samples 2
    ./tracestore query bus --clock clk --data data --setup 3ns --hold 4ns

The ingest describes what it stored:

    bus: 6 samples in 3 chunks, from 0ps to 50.001ns
      clk: 5 edges at 1 V
      data: 2 edges at 1 V

The query prints each violation, at its clock edge's time, and then a summary:

    setup violation at 5ns, margin -500ps
    hold violation at 25ns, margin -1.5ns
    clock edges judged: 3
    setup: 1 violation, worst margin -500ps at 5ns
    hold: 1 violation, worst margin -1.5ns at 25ns

A *margin* is how much longer the data was steady than the limit asks, so a negative one is a
violation. Here the data changes at 2.5 ns and the clock rises at 5 ns, which is 500 ps too soon.

## Commands

    ./tracestore query bus --clock clk --data data --setup 3ns --hold 4ns --edge both --from 10ns --to 40ns
    ./tracestore chunks bus --at 25ns     # the chunk that contains a time, or without --at, all of them
    ./tracestore compact bus              # merge neighboring chunks, up to --chunk-samples
    ./tracestore export bus --from 20ns   # the stored samples, as CSV
    ./tracestore list                     # every capture

- Every command has a `--help`.
- The store is the folder `traces`, or the one that `--store` names. Each capture has a folder in
  it.
- A query judges the rising clock edges, unless `--edge` says `falling` or `both`.
- A span includes `--from` but not `--to`. Times take the units ps, ns, us, ms, s, m and h.
- An ingest takes the time column to be in seconds, unless `--time-unit` says otherwise. If the file
  is `-`, it reads standard input.
- `--threshold clk=0.9` gives one signal a threshold of its own.

On one core, 30 million samples of four signals (1.3 GB of CSV) took 11 s and 9 MB of memory to
ingest, and 265 MB on disk. A query over all of them took 0.3 s.

### Exit codes
| Code | Meaning |
|-|-|
| 0 | The command succeeded. A query judged at least one clock edge, and found no violation. |
| 1 | A query found a violation. |
| 2 | The command was refused, met a damaged file or couldn't write all of its output. A query's output may then stop anywhere, even in the middle of a line. |
| 3 | A query judged no clock edge, as with a wrong threshold or span. It says so on standard error. |

A query can exit with 0 even if the data never changes, or if windows run off the capture. Such a
window is judged on what was captured, and the summary counts it.

A closed pipe, as with `| head`, ends a query, an export or a list of chunks quietly. It gives
`list`, `ingest`, `compact` and `chunks --at` an error and exit code 2.

### A few violations at a time
`--stop-after N` stops a query once it has printed N violations, counting setup and hold together.

    ./tracestore query bus --clock clk --data data --setup 3ns --hold 4ns --stop-after 1

That prints:

    setup violation at 5ns, margin -500ps
    clock edges judged: 1
    setup: 1 violation, worst margin -500ps at 5ns
    hold: 0 violations, worst margin 18.5ns at 5ns
    stopped early, continue with --from 5.001ns

Run it again with that `--from` for the next few, until the last line no longer appears. It only
appears if the span has another clock edge to judge, and the query then exits with 1.

**A stopped query's counts and worst margins aren't those of the whole span.** They cover only the
clock edges that it judged, and so does the exit code of each query that goes on: the last may be 0.

Any other violations at the very time of the Nth are printed too, since the next query starts after
them. That can be one more, or up to three with `--edge both`.

### Noisy signals
A slow, noisy edge crosses its threshold several times. `--hysteresis [SIGNAL=]VOLTS` makes one edge
of them. It's the whole width of a band around the threshold, and is chosen for each signal as
`--threshold` is. It's 0 if you leave it out, even when you ingest a capture again.

    printf 'time,clk\n0,0\n10,2.5\n20,1.5\n30,2.5\n40,4\n' > noisy.csv
    ./tracestore ingest noisy noisy.csv --time-unit ns --threshold 2 --hysteresis 2

That prints:

    noisy: 5 samples in 1 chunk, from 0ps to 40.001ns
      clk: 1 edge at 2 V, hysteresis 2 V, 2 crossings ignored

Here a sample at 3 V or above settles the signal high, and one below 1 V settles it low. A capture's
first and last samples always settle it, by their side of the threshold. Each time that it settles
at the other level, its last crossing is an edge, at that crossing's own time. Queries judge only
edges. The samples are stored and exported with all their noise.

**A real glitch that never clears the band is ignored too,** so no query will report it. Keep the
band just wider than the noise, and watch the count of ignored crossings.

### Replacing and mending a capture
- You can ingest a capture again, as to change a threshold, the hysteresis or the chunk size. It
  needs the same samples and exactly the same signal names, in the same order, or else `--replace`.
  The time column's name doesn't count.
- `ingest --samples N` refuses a CSV that has more or fewer than N samples, even with `--replace`,
  and changes no capture. The header and blank lines don't count. A CSV has no end mark, so without
  `--samples` one that was cut short may be accepted. Even with it, a cut inside the very last
  number can't be noticed: `1.2e-03` that's cut to `1.2` is stored as 1.2 V.
- If a chunk that the index lists is missing, as after a partial restore, `compact` names it,
  changes nothing and exits with 2. Put the right files back, or ingest the capture again.
- `ingest --replace` mends a capture whose files are damaged.

## How a CSV is read
- **A first column with any name is taken for the time,** even `index` or `row`. One with no name,
  as in `,time,clk,data`, may be row numbers, so it's refused, even with `--replace`.
- A cell in a row is one number, bare or inside one pair of double quotes. Spaces and tabs may
  surround the number and the quotes. Any other quote, or a comma inside quotes, makes a bad line,
  and one bad line refuses the whole capture.
- Samples needn't be evenly spaced. Times are kept to the picosecond, up to 46 days either side
  of 0.
- Voltages, thresholds and hysteresis are kept as 16-bit floats, which have about three digits.
- A crossing is where a straight line between two stored samples meets the threshold. Without
  hysteresis, each crossing is an edge.

NOTES.md has the rules for rarer cases.

## Known limits
- Two changes of one capture in one pipe can wait for each other forever. A change is an ingest or a
  compaction.
- Compacting takes about three times a merged chunk's size in memory, which is a lot for a wide
  capture. A lower `--chunk-samples` helps.
- An ingest can store its capture and then exit with 2, as when it can't print.
- An interrupted first ingest leaves chunks that no command shows. A finished ingest under the same
  name clears them away.
- `compact` doesn't check the contents of a chunk that it doesn't merge. After a partial restore
  with an old index and a damaged chunk, it still removes the chunks that this index doesn't list.
- A capture that has lost its `index` file counts as no capture, so an ingest can overwrite it
  without `--replace`.

## What's proved
`stet prove` checks these rules for every input. All of the proofs have the same bounds:
- Each is about one command that finishes. None covers a crash or two commands at once, follows a
  capture from one command to the next, or shows that a good capture or query isn't refused.
- They start from the parsed rows and options, and end at the numbers that a command works out. They
  don't cover how it reads text, or how it puts those numbers into words.
- They're about the samples as they're stored, with voltages rounded to 16 bits. That rounding can
  move a slow edge, and so a margin, by far more than a picosecond.
- *If the files are intact* means that each read of a chunk's file gives the bytes that were saved.

### Ingesting
- The chunks tile the capture, from its first sample to 1 ps after its last.
- They hold each row that was parsed, once and in order.
- Two neighboring samples give a crossing just when they're on opposite sides of the threshold. It's
  within half a picosecond of where a straight line between them meets the threshold.
- Each time that a signal settles at the other level, its last crossing is stored as an edge. It has
  no other edges. So the edges depend only on the stored samples, thresholds and hysteresis, and not
  on where the chunks were cut.
- Hysteresis never adds or moves an edge, and at 0 it removes none. Every crossing is either stored
  as an edge or counted as ignored.
- A signal's edges are in order of time, and rise and fall by turns.
- With `--samples N`, a capture is only stored if it has exactly N samples.
- Without `--replace`, a capture that has an index is only overwritten by one with the same signal
  names, in the same order, and the same 64-bit hash of its samples.

### Storing
- If the files are intact, and the disk reports no error, a chunk reads back with just the samples
  and edges that were stored. An index's bytes decode to the index that was saved.
- Even from a damaged file, any edges that are read are in order, rise and fall by turns, lie inside
  their chunk and are as many as the index says.
- Looking up a time gives the one chunk that contains it. It finds none only outside the capture.
- After compacting, the chunks tile the same span, and each signal has the same threshold,
  hysteresis and count of ignored crossings. If the files are intact, each chunk holds just the
  samples and edges that the old ones did in its span.
- A compaction reads the index once, and that's the index that it compacts. It makes, saves and
  removes nothing in the capture's folder until it has found a file for each chunk that's listed.
- An ingest or a compaction removes no old file until it has saved the new index, and then none that
  the new index lists.
- An ingest or a compaction may wait without limit for its turn. After that, it never waits more
  than 10 s for a lock.

### Querying
- If the files are intact, the right edges are read from them, and those edges are judged as
  follows. The reading and the judging are proved separately, and the few lines in src/check.stet
  that join them aren't proved.
  - Every clock edge in the span is judged exactly once, in order, and no others are.
  - A query that stops early judges the first of those. At least one is left, and the `--from` that
    it prints takes in just the ones that are left.
  - Each margin is measured to the nearest data edge on that side in the whole capture, wherever the
    chunks were cut.
  - A clock edge has a violation just when the data has an edge inside its window. A glitch that
    hysteresis ignored isn't an edge.
  - The two parts of a split span judge the same clock edges as the whole, with the same margins.
- A query only stops early with `--stop-after N`, and once it has N violations. It judges no clock
  edge later than that of the Nth violation. If it stops early, it says to go on from 1 ps after
  that edge, and exits with 1.
- A query uses the signals, limits, edge, span and N of the parsed command line.
- It prints each violation once, in the order that it was judged. Its only other standard output is
  the summary, whose counts and worst margins cover just the clock edges that it judged.
- A query that finishes exits with 1 if it printed a violation, with 3 if it judged no clock edge,
  and otherwise with 0. One that fails exits with 2.
- A query only exits with 0, 1 or 3 once Stet's runtime has reported all of its output written.

## What's checked as it runs
- The index and each part of a chunk have to match their checksums as they're read. That's what
  notices a file that isn't intact.
- An index is only read from disk if its chunks have no gap and no overlap.
- Two chunks are only merged if each signal's edges alternate where they meet.

## What's only tested
`stet test --scripts` tries these on examples and generated inputs, but no proof covers them.

### Whole commands
- Good captures and queries are accepted. Whole ingests, compactions, exports and queries are
  compared with a plain model that knows nothing of chunks, on two to four signals with their own
  thresholds and hysteresis, and any two as clock and data.
- The CSV and the command line are read rightly, and each signal gets the threshold and hysteresis
  that you chose for it.
- Times and voltages are rounded, converted and printed rightly. So is all that `list`, `chunks` and
  `export` print.

### Ingesting and storing
- Ingesting a capture again, or its export, gives identical chunks. Its export needs no `--replace`,
  whatever its signals are called.
- Other samples give another hash. A CSV that's refused for its count or its names leaves the stored
  capture as it was.
- A compaction merges the neighbors that fit, and names a chunk that's missing.
- A change overwrites no chunk with a different one, and leaves other people's files alone.
- A capture that the first version stored is still read, queried and compacted.
- A damaged file gives the right answer or an error, and hides no other capture from `list`.
- An export that's stalled in a pipe still gives the whole old capture, and doesn't hang a change.
- After a kill, a power loss or a disk failure, a capture is the old one or the new one, and two
  commands at once act as if one ran after the other.

### Querying
- A query opens the capture that you named, and judges the edges that it reads from there.
- Going on from each printed `--from` gives all of a span's violations, once each and in order. No
  query prints more than three beyond its `--stop-after`, and one that stops reads little of the
  rest of the span.
- If any one write of a query's output fails, it says why and exits with 2, and just what came
  before that write has arrived. The test of each write needs strace, and is skipped without it.
- A closed pipe ends each command as described above.

## What's only measured by hand
No proof or test bounds time or memory. In particular, none checks the rule that a line which rests
inside its band doesn't make an ingest hold those samples in memory. test/floating_line.sh only
checks the answers for such a line. By hand, with `/usr/bin/time`, an ingest of two such lines took
under 3 MB for 200,000 samples, and the same for 20 million.

## The code
| Where | What's there |
|-|-|
| src/main.stet | The options, the commands and the exit codes. The modules beside it do the commands' work, and output.stet says how to print. |
| src/waveform/ | Times, voltages, crossings and hysteresis. |
| src/index/ | The index of a capture's chunks. |
| src/chunks/ | Cutting, encoding, storing and compacting chunks. |
| src/timing/ | Judging clock edges, adding up the verdicts and stopping early. |
| src/end_to_end/ | Tests of whole commands, with a file for each subject, and the model. src/main.tests has their shared helpers. Other tests are beside their modules. |
| test/ | Scripts that try the built program on large inputs and real files. |

An ingest saves each chunk as it fills, and takes a crossing for an edge until the signal shows
otherwise. If that chunk has been saved by then, the index just counts one edge fewer in it. So a
line that rests inside its band holds no chunk in memory, and no file is written twice.
