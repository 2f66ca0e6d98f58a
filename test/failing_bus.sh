#!/bin/sh
# Pages through a bus that's badly out of time, with 500,000 violations in 10 ms.
set -eu

# The clock rises 7.5 ns into each 20 ns period, and the data changes at the same time.
awk 'BEGIN {
  print "ns,clk,data"
  for (i = 0; i < 2000000; i++) {
    if (i % 4 == 2) data = 2 - data
    printf "%d,%d,%d\n", i * 5, (i % 4 >= 2) * 2, data
  }
}' | "$PROGRAM" ingest bus - --time-unit ns --threshold 1 > out

# Prints a query's output, and insists on the exit code that says it found violations.
query() {
  code=0
  "$PROGRAM" query bus --clock clk --data data --setup 1ns --hold 0 "$@" || code=$?
  [ "$code" = 1 ]
}

query | grep 'violation at' > whole
[ "$(wc -l < whole)" -eq 500000 ]

# The last page ends on the last clock edge, so it hasn't stopped early.
from=0 pages=0
while [ -n "$from" ]; do
  pages=$((pages + 1))
  [ "$pages" -le 5 ]
  query --stop-after 100000 --from "$from" > page
  grep -qx 'clock edges judged: 100000' page
  grep 'violation at' page >> together
  from=$(sed -n 's/^stopped early, continue with --from //p' page)
done
cmp whole together

# A short page doesn't work through the rest of the span, so it only needs the first two chunks.
"$PROGRAM" chunks bus | sed '1,2d; s/.* //' | while read -r name; do rm "traces/bus/chunks/$name"; done
query --stop-after 2 > page
diff - page <<'END'
setup violation at 7.5ns, margin -1ns
setup violation at 27.5ns, margin -1ns
clock edges judged: 2
setup: 2 violations, worst margin -1ns at 7.5ns
hold: 0 violations, worst margin 0ps at 7.5ns
stopped early, continue with --from 27.501ns
END
