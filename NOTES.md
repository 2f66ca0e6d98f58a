# Notes

## Open questions
SPEC.md leaves these open. Each says what the program does for now.

- **What format do the rigs write?** A capture is read as CSV: a time column, and then a column of
  volts for each signal.
- **Is a data edge at the very time of a clock edge a setup or a hold violation?** It's both, unless
  that limit is 0, so that neither check can miss it.
- **Can a limit be negative,** as some datasheets' hold times are? A negative limit is refused.
- **Should a threshold have hysteresis?** It has none, so noise at the threshold counts as edges.
- **What if a check window runs off the start or the end of the capture?** The clock edge is judged
  on what was captured, and the summary counts such windows.

## Rules that must always hold
1. A capture's chunks tile it: no moment is in two chunks, and none falls between two.
2. Looking up a time gives the one chunk that contains it.
3. Every clock edge in my span is judged exactly once. If I split the span, the parts together give
   me the same violations as the whole.
4. If the data changes inside a clock edge's window, I'm told, with the true margin, wherever the
   chunks were cut. If it doesn't, I get no violation.
5. Edges come from the stored samples, so ingesting a capture again gives identical results.
6. Compacting changes no sample and no answer.
7. A crash, a full disk or a second command never costs me a stored capture, and a damaged file
   gives me an error and never a wrong answer.
