#!/bin/sh
# A reader can be stalled for any time, even by the command that would wait for it.
set -eu

# Its export is far more than a pipe holds.
awk 'BEGIN { print "time,a"; for (i = 0; i < 200000; i++) printf "%d,%d\n", i, i % 3 }' > a.csv
"$PROGRAM" ingest a a.csv --threshold 1 --chunk-samples 1000 > out

# The export waits for the ingest, which waits its turn behind a compaction, which wants to remove
# the chunks that the export is reading.
"$PROGRAM" export a | {
  read -r header
  timeout 40 "$PROGRAM" compact a > out 2> err &
  compaction=$!
  timeout 40 sh -c 'until "$PROGRAM" list | grep -qF "in 1 chunk,"; do sleep 0.1; done'
  { echo "$header"; cat; } | timeout 40 "$PROGRAM" ingest a - --threshold 1.5 > reingested
  wait "$compaction"
}

# The compaction left the old chunks for the export, and the ingest cleared them away.
grep -qF 'its old chunks stay' err
grep -qF '200,000 samples in 4 chunks' reingested
"$PROGRAM" export a | cmp - a.csv
[ "$(ls traces/a/chunks | wc -l)" -eq 4 ]
