# Reviews

## 2027-01-07: the whole program, with hysteresis and `--stop-after`
**No bug found.**

### Tried, on the built program
- 2,000 random captures and 8,500 queries against an exact model of my own, with compactions and
  re-ingests between them. They had ties, samples on the threshold and the band's edges, negative
  times, the limits of times and voltages, and paging by each printed `--from`. All agreed.
- Each file of a capture cut at every length, and changed at every byte. Each command gave the right
  answer or exit 2, and `ingest --replace` mended an emptied file.
- Two readers and two writers at once, with about half of 1,400 changes sent a signal to kill them.
  All 42,000 reads gave the whole old capture or the whole new one.
- Links at each level of the store, a store inside a store, named pipes, a full or closed output, a
  CSV given twice, and odd headers, numbers and values of `--stop-after`.
- 20 million samples, 40,000 chunks, 20,000 signals and a chunk of over 2 GiB. Answers that I
  compared before and after compacting were the same.

### For the owner to decide
Each of these could hurt a user, though it's documented or could be deliberate. `bus` is the
README's first capture, and "the query" is its first query, which finds two violations.

1. **A query passes when the data has no edges at all.** Ingest `bus` with `--threshold data=5`
   added, and the query exits with 0. So it does with `--hysteresis 10`, which is wider than both
   signals' swing: the last sample still gives the clock one edge, so there's no exit 3. The only
   hint in the query is "no margin measured". Should that be a pass?
2. **A cut CSV can replace a whole capture.** Cut a byte off the middle chunk of `bus`, and run
   `export bus | ingest bus - --threshold 1`. The export stops at the damage, and the ingest says to
   add `--replace`. With that, the pipe exits with 0 and keeps 2 of the 6 samples, and the undamaged
   last chunk is removed. `--samples` is the guard against this. Should `--replace` need it, or a
   warning, when the capture would get shorter?
3. **A capture that has lost its `index` file counts as no capture.** `list` leaves it out and exits
   with 0. An ingest of other samples under its name needs no `--replace`, and removes its chunks.
4. **Hysteresis hides a real glitch, and the query doesn't mention it.** With the rows `0,0,0`,
   `10,4,2.5` and `20,4,0` at `--threshold 2`, the query finds a hold violation. With
   `--hysteresis 2` it exits with 0. Only `ingest`, `compact` and `list` show the ignored crossings.
5. **A pass can rest on windows that weren't captured.** With just the rows `0,0,0` and `2,2,0`, the
   one window runs off both ends. The summary says so, but the exit code is 0.
6. **16-bit voltages can move a slow edge by far more than a picosecond.** A line from 1.6 V to
   1.7 V in 10 ns crosses 1.65 V at 5 ns, and its edge is stored at 5.049 ns. Margins move with it.
7. **`--stop-after 1` can print up to four violations,** which is the open question in NOTES.md. The
   query with `--hold 30ns` prints two. None was lost or repeated in paging.
8. **Two changes of one capture in a pipe can wait for each other forever,** as in
   `{ sleep 1; compact bus >&2; export bus; } | ingest bus - --threshold 1`. It does say that it's
   waiting for the lock.
9. **Compacting a wide capture takes much memory,** since its limit counts rows. 1.1 million samples
   of 256 signals took 255 MB to ingest, and 3.4 GB to compact with the default limit.
10. **The header `time, "clk", "data"` is refused,** with "the first line has to name the time
    column, and then each signal". It isn't strict CSV, but NOTES.md says that spaces and quotes
    around a name aren't part of it, and either one alone is accepted.

## 2027-01-07, again: failing system calls, the command line, other tools' CSV and older versions
**Two bugs found.** Neither is likely, but neither gives a warning. `bus` and "the query" are as
above.

### Bugs, worst first
1. **A query can lose violations from its output, and end as if it had printed them all.**
   - Input: one write of the output fails, and a later one succeeds, as when a disk is full for a
     moment. For the query, that's

         strace -o /dev/null -e inject=write:error=ENOSPC:when=1 \
           ./tracestore query bus --clock clk --data data --setup 3ns --hold 4ns > out

   - Right answer: both violations, or else an error and exit 2. SPEC.md says that a query lists
     every violation, and README.md that it prints each once, and that one that fails exits with 2.
     It does exit with 2 if the output stays full, and so does `export` after one failed write.
   - What it did: `out` has the summary and neither violation. Standard error is empty, and the exit
     code is 1. With `--stop-after 1` it prints no violation, and says to continue with
     `--from 5.001ns`, so paging skips that one, against rules 3 and 14 of NOTES.md.
   - It happens without strace too. I ran a query with 200,000 violations under a file size limit of
     100,000 bytes, with SIGXFSZ ignored, and lifted the limit 5 ms after it was reached. The file
     had about 2,300 violations, the last cut in half, and then the whole summary. Again it exited
     with 1, and gave no error.
2. **A quoted cell with a comma in it is stored as two cells.**
   - Input: a row that's a cell short, and has a decimal comma.

         printf 'time,clk,data\n0,0,0\n10,"1,5"\n20,0,0\n' | ./tracestore ingest q - --threshold 1

   - Right answer: line 3 is refused with exit 2, as `10,"1.5"` is. As CSV it has one voltage for
     two signals, and NOTES.md says that captures are CSV, and that one bad line refuses the whole.
   - What it did: it exited with 0, and stored 1 V for `clk` and 5 V for `data`, which gives `data`
     two edges that were never captured. Likewise `"0,5",0` is stored as time 0 with 5 V for `clk`.
     A row with decimal commas and all of its cells is refused, as it should be.

### Tried, on the built program
- About 6,800 runs of the six commands, each with one file or output system call made to fail, or
  met by a signal. The capture was always the whole old one or the whole new one, and only bug 1
  gave a wrong answer.
- Input, output and a lock stalled for over five minutes, non-blocking pipes, signals while waiting
  for input, and a limit of 12 open files.
- 28 spellings of `--store`, repeated, empty and negative options, and captures named like commands
  or like the store's own files.
- 39 kinds of CSV, such as those with a byte-order mark, other line endings, a row of units or no
  header. 1,120 accepted headers of odd characters went through export, ingest and query by name.
- Every 16-bit voltage, and the midpoints between them, against Python's rounding and the export.
- Captures stored by builds of the first version and of the one before hysteresis. Over 6 million
  samples, the build before `--stop-after` printed the same and took about as long.

### For the owner to decide
11. **A CSV whose first column numbers the rows passes a check that it should fail.** pandas writes
    one by default, with the header `,time,clk,data`. The row numbers are taken for seconds, and
    `time` for a signal. `bus` written that way is accepted, and the query exits with 0. So it does
    if `bus` is ingested without `--time-unit ns`. Should an unnamed time column be refused?
12. **`compact` can remove every chunk of a damaged capture, and exit with 0.** Ingest `bus` as one
    chunk, copy its `index`, ingest it again as three, and put the old `index` back, as a partial
    restore might. `compact` has nothing to merge, so it doesn't notice that the listed chunk is
    missing, and removes the three files that hold the samples. It and `list` then describe the
    capture as whole. Should a change check that the listed files exist before it removes others?
13. **Exit 2 doesn't always mean that nothing changed.** `ingest --replace > /dev/full` replaces the
    capture, and then exits with 2 and "the disk is full". So does a failure to remove an old chunk.
    Neither message says that the new capture was stored.
14. **A first ingest that's interrupted leaves chunks that no command shows.** Ctrl-C after 3
    million samples left 20 MB. `list` leaves it out, and `compact` says that there's no such
    capture. Only a finished ingest under the same name clears it away.
