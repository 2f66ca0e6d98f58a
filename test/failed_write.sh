#!/bin/sh
# One write of a query's output fails and the later ones succeed, as on a disk that's full for a
# moment.
set -eu

if ! strace -o /dev/null true; then
  echo "strace is needed to make a write fail" > "$SKIP_FILE"
  exit 0
fi

printf 'time,clk,data\n0,0,0\n10,2,4\n20,0,4\n30,2,0\n40,0,0\n50,2,0\n' |
  "$PROGRAM" ingest bus - --time-unit ns --threshold 1 --chunk-samples 2 > out

for options in "" "--stop-after 1"; do
  code=0
  strace -o /dev/null -e inject=write:error=ENOSPC:when=1 \
    "$PROGRAM" query bus --clock clk --data data --setup 3ns --hold 4ns $options > out 2> err || code=$?
  [ "$code" = 2 ]
  [ ! -s out ]
  grep -qxF 'tracestore: "standard output": the disk is full' err
done
