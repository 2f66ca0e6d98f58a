#!/bin/sh
# One write of a command's output fails and the later ones succeed, as on a disk that's full for a
# moment.
set -eu

if ! strace -o /dev/null true; then
  echo "strace is needed to make a write fail" > "$SKIP_FILE"
  exit 0
fi

# Makes each of a command's writes fail in turn. What arrives has to be just what came before it.
fail_each_write() {
  strace -o writes -e trace=write "$PROGRAM" "$@" > whole || [ $? = 1 ]
  sizes=$(sed -n 's/^write(1, .* = //p' writes)
  [ -n "$sizes" ]

  number=1 arrived=0
  for size in $sizes; do
    code=0
    strace -o /dev/null -e inject=write:error=ENOSPC:when=$number "$PROGRAM" "$@" > out 2> err || code=$?
    [ "$code" = 2 ]
    grep -qxF 'tracestore: "standard output": the disk is full' err
    head -c "$arrived" whole | cmp - out
    number=$((number + 1)) arrived=$((arrived + size))
  done
}

printf 'time,clk,data\n0,0,0\n10,2,4\n20,0,4\n30,2,0\n40,0,0\n50,2,0\n' |
  "$PROGRAM" ingest bus - --time-unit ns --threshold 1 --chunk-samples 2 > out

# Its answers take several writes.
awk 'BEGIN { print "ns,clk,data"; for (i = 0; i < 600; i++) printf "%d,%d,%d\n", i, i % 2, i % 2 }' |
  "$PROGRAM" ingest long - --time-unit ns --threshold 0.5 --chunk-samples 5 > out

for capture in bus long; do
  for options in "" "--stop-after 1" "--stop-after 300"; do
    fail_each_write query "$capture" --clock clk --data data --setup 3ns --hold 4ns $options
  done

  fail_each_write query "$capture" --clock clk --data data --setup 0 --hold 0
  fail_each_write export "$capture"
  fail_each_write chunks "$capture"
done

fail_each_write list
