#!/bin/sh
# Drives the built program, $PROGRAM, on real files. It runs in an empty folder.
set -eu

printf 'time,clk,data\n0,0,0\n10e-9,2,4\n20e-9,0,4\n30e-9,2,0\n40e-9,0,0\n50e-9,2,2\n' > rig.csv

# Ingesting a capture again leaves the very same files, whatever was there before.
"$PROGRAM" --store first ingest rig rig.csv --threshold 1 --chunk-samples 2 > out
"$PROGRAM" --store second ingest rig rig.csv --threshold 3 --chunk-samples 1 > out
"$PROGRAM" --store second ingest rig - --threshold 1 --chunk-samples 2 < rig.csv > out
diff -r first second

# An ingest that fails leaves none of its chunks behind.
if (cat rig.csv; echo broken) | "$PROGRAM" --store second ingest rig - --threshold 2 --chunk-samples 2 2> err; then
  echo "a broken capture was accepted"
  exit 1
fi
diff -r first second

# Compacting leaves just the files that an ingest into one chunk would have made.
"$PROGRAM" --store first compact rig > out
"$PROGRAM" --store third ingest rig rig.csv --threshold 1 > out
diff -r first third
