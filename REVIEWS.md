# Reviews

## 2027-01-07: the whole program, with hysteresis and `--stop-after`
**No bug found.**

### Tried, on the built program
- 2,000 random captures and 8,500 queries against an exact model of my own, with compactions and
  re-ingests between them. They had ties, samples on the threshold and the band's edges, negative
  times, the limits of times and voltages, and paging by each printed `--from`. All agreed.
- Each file of a capture cut at every length, and changed at every byte. Each command gave the right
  answer or exit 2, and `ingest --replace` mended an emptied file.
- Two readers and two writers at once, with about half of 1,400 changes sent a signal to kill them.
  All 42,000 reads gave the whole old capture or the whole new one.
- Links at each level of the store, a store inside a store, named pipes, a full or closed output, a
  CSV given twice, and odd headers, numbers and values of `--stop-after`.
- 20 million samples, 40,000 chunks, 20,000 signals and a chunk of over 2 GiB. Answers that I
  compared before and after compacting were the same.

### For the owner to decide
Each of these could hurt a user, though it's documented or could be deliberate. `bus` is the
README's first capture, and "the query" is its first query, which finds two violations.

1. **A query passes when the data has no edges at all.** Ingest `bus` with `--threshold data=5`
   added, and the query exits with 0. So it does with `--hysteresis 10`, which is wider than both
   signals' swing: the last sample still gives the clock one edge, so there's no exit 3. The only
   hint in the query is "no margin measured". Should that be a pass?
2. **A cut CSV can replace a whole capture.** Cut a byte off the middle chunk of `bus`, and run
   `export bus | ingest bus - --threshold 1`. The export stops at the damage, and the ingest says to
   add `--replace`. With that, the pipe exits with 0 and keeps 2 of the 6 samples, and the undamaged
   last chunk is removed. `--samples` is the guard against this. Should `--replace` need it, or a
   warning, when the capture would get shorter?
3. **A capture that has lost its `index` file counts as no capture.** `list` leaves it out and exits
   with 0. An ingest of other samples under its name needs no `--replace`, and removes its chunks.
4. **Hysteresis hides a real glitch, and the query doesn't mention it.** With the rows `0,0,0`,
   `10,4,2.5` and `20,4,0` at `--threshold 2`, the query finds a hold violation. With
   `--hysteresis 2` it exits with 0. Only `ingest`, `compact` and `list` show the ignored crossings.
5. **A pass can rest on windows that weren't captured.** With just the rows `0,0,0` and `2,2,0`, the
   one window runs off both ends. The summary says so, but the exit code is 0.
6. **16-bit voltages can move a slow edge by far more than a picosecond.** A line from 1.6 V to
   1.7 V in 10 ns crosses 1.65 V at 5 ns, and its edge is stored at 5.049 ns. Margins move with it.
7. **`--stop-after 1` can print up to four violations,** which is the open question in NOTES.md. The
   query with `--hold 30ns` prints two. None was lost or repeated in paging.
8. **Two changes of one capture in a pipe can wait for each other forever,** as in
   `{ sleep 1; compact bus >&2; export bus; } | ingest bus - --threshold 1`. It does say that it's
   waiting for the lock.
9. **Compacting a wide capture takes much memory,** since its limit counts rows. 1.1 million samples
   of 256 signals took 255 MB to ingest, and 3.4 GB to compact with the default limit.
10. **The header `time, "clk", "data"` is refused,** with "the first line has to name the time
    column, and then each signal". It isn't strict CSV, but NOTES.md says that spaces and quotes
    around a name aren't part of it, and either one alone is accepted.
