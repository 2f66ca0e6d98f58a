#!/bin/sh
# Two lines cross their threshold at once, and then rest inside the band for two million samples.
set -eu

# A sample is taken every 10 ns, and the band runs from 1 to 3 V. Near the end, `late` settles high
# and `runt` falls back. The clock rises through noise in each 100 ns, crossing last at 45 ns.
awk 'BEGIN {
  print "ns,clk,late,runt"
  split("0 0 0 2.5 1.5 2.5 4 4 4 0", clock, " ")
  for (i = 0; i < 2000000; i++) {
    lines = i == 0 ? "0,0" : i < 1999990 ? "2.5,2.5" : "4,0"
    printf "%d,%s,%s\n", i * 10, clock[i % 10 + 1], lines
  }
}' > floating.csv

cat > signals <<'END'
  clk: 400,000 edges at 2 V, hysteresis 2 V, 400,000 crossings ignored
  late: 1 edge at 2 V, hysteresis 2 V, 0 crossings ignored
  runt: 0 edges at 2 V, hysteresis 2 V, 2 crossings ignored
END

cat > expected <<'END'
clock edges judged: 200000
setup: 0 violations, worst margin 7ns at 45ns
hold: 0 violations, no margin measured
clock edges judged: 200000
setup: 0 violations, no margin measured
hold: 0 violations, no margin measured
END

check() {
  tail -n 3 out | diff signals -
  for data in late runt; do
    "$PROGRAM" query floating --clock clk --data "$data" --setup 30ns --hold 30ns
  done > answers
  diff expected answers
}

# With this size, chunks are cut at every point of the clock's period.
"$PROGRAM" ingest floating floating.csv --time-unit ns --threshold 2 --hysteresis 2 \
  --chunk-samples 9999 > out
check

"$PROGRAM" compact floating > out
check
