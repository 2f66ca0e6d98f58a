#!/bin/sh
# Runs a capture of five and a half hours, in two million samples, through each command.
set -eu

# A sample is taken every 10 ms. The clock rises 45 ms into each 100 ms period. The data changes at
# 15 ms, except in every thousandth period, where it changes at 35 ms.
awk 'BEGIN {
  print "ms,clk,data"
  for (i = 0; i < 2000000; i++) {
    if (i % 10 == (int(i / 10) % 1000 == 999 ? 4 : 2)) data = 2 - data
    printf "%d,%d,%d\n", i * 10, (i % 10 >= 5) * 2, data
  }
}' > long.csv

# Prints a query's output, and insists on the exit code that says it found violations.
query() {
  code=0
  "$PROGRAM" query long --clock clk --data data --setup 20ms --hold 20ms "$@" || code=$?
  [ "$code" = 1 ]
}

# With this size, the first violation's window straddles two chunks.
"$PROGRAM" ingest long long.csv --time-unit ms --threshold 1 --chunk-samples 9994 > out
grep -qF '2,000,000 samples in 201 chunks' out

query > whole
cat > expected <<'END'
clock edges judged: 200000
setup: 200 violations, worst margin -10ms at 99.945s
hold: 0 violations, worst margin 50ms at 45ms
END
tail -n 3 whole | diff expected -

# The first split is at the very time of a violation.
{ query --to 199.945s; query --from 199.945s --to 3h; query --from 3h; } > parts
grep 'violation at' whole > expected
grep 'violation at' parts | diff expected -

"$PROGRAM" compact long > out
grep -qF '2,000,000 samples in 2 chunks' out
query > compacted
diff whole compacted

# An export that stops at the end of a row is a good CSV, so only its count gives it away.
code=0
"$PROGRAM" export long | head -n 1000001 |
  timeout 100 "$PROGRAM" ingest long - --threshold 1 --replace --samples 2000000 2> err || code=$?
[ "$code" = 2 ]
grep -qF -- '--samples is 2000000, but the CSV has 1000000' err
[ "$(ls traces/long/chunks | wc -l)" -eq 2 ]

# A capture can be read while it's being replaced, so this pipe doesn't wait for itself.
"$PROGRAM" export long | timeout 100 "$PROGRAM" ingest long - --threshold 1 > out
query > reingested
diff whole reingested
[ "$(ls traces/long/chunks | wc -l)" -eq 31 ]
