# tracestore

Stores long captured waveforms as time-indexed chunk files, and checks setup and hold timing over
any span of them. Build it with `stet build -o tracestore`.

## Using it
A capture is a CSV file: the time, and then each signal's volts. Samples needn't be evenly spaced.

    printf 'time,clk,data\n0,0,0\n10,2,4\n20,0,4\n30,2,0\n40,0,0\n50,2,0\n' > bus.csv
    ./tracestore ingest bus bus.csv --time-unit ns --threshold 1 --chunk-samples 2
    ./tracestore query bus --clock clk --data data --setup 3ns --hold 4ns

The query prints each violation, at its clock edge's time, and then a summary:

    setup violation at 5ns, margin -500ps
    hold violation at 25ns, margin -1.5ns
    clock edges judged: 3
    setup: 1 violation, worst margin -500ps at 5ns
    hold: 1 violation, worst margin -1.5ns at 25ns

A margin is how much longer the data was steady than the limit asks, so a negative one is a
violation. A query exits with 0 if it finds none, and with 1 if it does. A command that's refused,
or that meets a damaged file, exits with 2.

    ./tracestore query bus --clock clk --data data --setup 3ns --hold 4ns --edge both --from 10ns --to 40ns
    ./tracestore chunks bus --at 25ns     # the chunk that contains a time, or without --at, all of them
    ./tracestore compact bus              # merge neighboring chunks, up to --chunk-samples
    ./tracestore export bus --from 20ns   # the stored samples, as CSV
    ./tracestore list                     # every capture

- The store is the folder `traces`, or the one that `--store` names. Each capture has a folder in
  it. Every command has a `--help`.
- A span includes `--from` but not `--to`. Times take the units ps, ns, us, ms, s, m and h.
- The time column is in seconds unless `--time-unit` says otherwise. `-` reads standard input.
- `--threshold clk=0.9` gives one signal a threshold of its own.
- Times are kept to the picosecond, up to 46 days either side of 0. Voltages and thresholds are kept
  as 16-bit floats, which have about three digits. An edge is where a straight line between two
  stored samples meets the threshold.
- Ingesting the same samples under the same name again is allowed, as to change a threshold. Other
  samples need `--replace`.

On one core, 30 million samples of four signals (1.3 GB of CSV) took 11 s and 9 MB of memory to
ingest, and 265 MB on disk. A query over all of them took 0.3 s.

## What's proved
- Looking up a time gives the one chunk that contains it, and none only outside the capture.
- When ingest cuts a chunk, it ends just where the next one starts, and its edges lie inside it.
- Two neighboring samples give an edge just when they're on opposite sides of the threshold, and
  it's within half a picosecond of the line's crossing.
- If the edges read from the chunks are in order and are those that the index describes, then:
  - a query that finishes has judged every clock edge in its span exactly once, and no others;
  - each margin is the least that any data edge of the whole capture leaves, wherever the chunks were
    cut, and a clock edge has a violation just when the data changes inside its window;
  - the two parts of a split span judge the same clock edges as the whole, with the same margins.

## What's checked as it runs
- An index is only made, or read from disk, if its chunks have no gap and no overlap.
- The index and each part of a chunk have to match their checksums as they're read, and a chunk's
  edges have to be in order, inside the chunk, and as many as the index says.

## What's only tested
- Reading CSV, times and voltages, storing every sample and edge, and printing violations and the
  summary. Whole queries are compared with a plain model that knows nothing of chunks.
- Ingesting a capture again, or its export, gives identical chunks, and compacting changes no sample
  and no answer.
- After a kill, a power loss or a disk failure, a capture is the old one or the new one, and two
  commands at once act as if one ran after the other.

## The code
In src/, waveform/ has times, voltages and edges, chunks/ has the storage, index/ the index, and
timing/ the checks. The modules beside main.stet are the command.
