# Notes

## Rules that must always hold
1. A capture's chunks tile it: no moment is in two chunks, and none falls between two.
2. Looking up a time gives the one chunk that contains it.
3. Every clock edge in a span is judged exactly once. The parts of a split span together give the
   same violations as the whole, in the same order and with the same margins. So do a query that
   stops early and those that go on from it. `--stop-after N` finishes the picosecond of the Nth
   violation, so it prints at most three more than N. A query that stops early always says so, and
   exits with 1.
4. If the data changes inside a clock edge's window, the query reports it with the true margin,
   wherever the chunks were cut. If the data doesn't, the query reports no violation.
5. A query exits with 0 only if it judged at least one clock edge and found no violation, and with
   0, 1 or 3 only if it wrote its whole answer. If a write fails, it says why and exits with 2, and
   what did arrive is a beginning of the whole answer, with no hole in it.
6. A signal's edges depend only on its stored samples, threshold and hysteresis, wherever the chunks
   were cut or merged. So ingesting a capture again gives identical results.
7. A signal has exactly one edge each time that it settles at the other level, and no others, so its
   edges alternate. Hysteresis never adds or moves an edge: a signal's edges and ignored crossings
   add up to its edges without hysteresis.
8. A line that rests inside its band, for however long, doesn't make an ingest hold those samples in
   memory.
9. Compacting changes no sample and no answer. If it finds a listed chunk missing, it leaves every
   file as it was, whether or not it had anything to merge.
10. A crash, a full disk or a second command never loses a stored capture, and a damaged file gives
    an error and never a wrong answer.
11. Without `--replace`, no ingest changes the samples that come back under a signal's name.
    Ingesting a capture's own whole export over it never needs `--replace`, whatever its signals are
    called. The samples are compared by a 64-bit hash, which guards against accidents, and not
    against a forged CSV.
12. An ingest with `--samples N` stores exactly N samples, or changes no capture.

## Other rules
- A signal is high at its threshold and above. A sample that only touches the threshold from below
  gives a rising and a falling crossing at the same time.
- The band is worked out exactly from the stored threshold and hysteresis.
- A hysteresis of -0, or a positive one that rounds to 0 as a 16-bit float, is 0. A negative one is
  refused even if it would round to 0.
- A capture that was stored before there was hysteresis has a hysteresis of 0.
- A negative setup or hold limit is refused.
- A data edge at the very time of a clock edge violates both setup and hold, unless that limit is 0.
- A clock edge has at most one violation of each kind, for the nearest data edge on that side.
- Data edges outside the span still count against the clock edges inside it.
- The summary gives the worst margins even if they're positive, and the earliest of equal ones.
  There's no margin on a side where the data never changes in the capture.
- A span may reach outside the capture, or be empty.
- The clock and the data have to be different signals.
- To tell whether a clock edge is left, a query that has its N violations reads on in the clock's
  edges, as far as the first one to judge. Damage there is an error like any other.
- The N of `--stop-after` is read as a 64-bit integer, as the other counts are.
- A chunk starts at its first sample.
- A CSV's last line needs no newline, and blank lines after its header are skipped.
- A CSV's times are rounded to the nearest picosecond, and then have to go up. A time on the command
  line has to be whole picoseconds.
- An ingest reports a bad line ahead of a wrong count for `--samples`, and that ahead of a need for
  `--replace`. An empty input has a count of 0. Without `--replace`, a damaged index comes first.
- A capture's name has only ASCII letters, digits, `_`, `-` and dots, and doesn't start with a dot.
- The first column has no name if its cell holds only spaces of any kind, double quotes and
  byte-order marks. A number there means that the header is missing, which is refused too.
- Spaces and CSV quotes around a signal's name aren't part of it, so changing them is no renaming.
  Spaces and tabs may stand on either side of the quotes.
- A header has to be UTF-8. If it isn't, or has a stray quote or carriage return, the message says
  so.
- A voltage of -0 keeps its sign, so it isn't the same sample as 0.
- A capture's folder can't be a link that leads out of the store, though the store can be a link.
- An ingest or a compaction that succeeds clears away the files that a killed one left, unless the
  capture is being read. It leaves any file in the capture's folder that isn't named as the
  program's own are.
- A compaction names the first listed chunk that's missing. One whose name leads to a folder or a
  link counts as missing.
- Compacting only merges chunks. To make them smaller, ingest the capture again.
- Reading goes on during an ingest or a compaction, and sees the old capture. That change then waits
  up to 5 s for the capture to have no readers, so that it can remove the old chunks. If it still
  has some, the change succeeds, and says that it left them for the next one.
- An ingest or a compaction waits, for however long it takes, for another of the same capture.
- A command only notices damage in the parts that it reads. A query that meets some may have printed
  violations already, and prints no summary.
- A command that a closed pipe ends quietly is ended by SIGPIPE. For a query, that's so whether or
  not it has violations to print.
- `list` gives an error for each name in the store that it can't read, lists the other captures, and
  exits with 2.
