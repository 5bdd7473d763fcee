# Notes

## Open questions about the spec
- **May a counter have a second tally for a slice?** A batch that's read just before a slice's end can
  reach a counter that has already handed in that slice. It then starts another tally, so the slice
  keeps more than `--capacity` titles from that counter, though each tally is within it and every range
  holds. We allow that. The alternative is for counters to wait for the reader, which can make them late.

## Rules that must always hold
1. A title's true count is never outside the range that was published for it.
2. A title is never called certainly ahead of one whose range overlaps its own.
3. Each event is counted once, in one time slice, and an expired slice has no effect on a chart.
4. A counter never tracks more than its fixed number of titles, and it replaces only a smallest one.
5. A late counter never holds up a chart, and a chart that lacks its events says that it's partial.
6. A slow publisher never holds up the counting. The next chart that a `--publish` program gets is the
   newest. A slow reader of standard output isn't promised that, and first gets those in its pipe.
7. A log that nobody reads holds up neither the counting nor the charts.
8. No title over 512 bytes is ever tracked or published.
9. Every line that was read is either counted by some chart or reported as lost, once, and never both.
10. Risers are only ever measured over whole slices.

## Other rules that a user would notice
- A title can't be empty, and is compared byte for byte. To rank episodes, put the episode in it.
- An event's other fields are ignored, and a repeated event counts again.
- An event's slice goes by the time at which the worker reads it, whatever timestamp it has. So a
  backlog or a replayed log counts as happening now.
- Reads and likes are charted apart, and are never added up to one score.
- Risers are ranked by their gain, and not by a ratio.
- An event whose title has half of a surrogate pair is rejected.
- A line with over 64 KiB before its line feed is rejected, whatever it holds. Otherwise a blank line
  is passed over, and any other that isn't an event is rejected. The worker carries on. Each counter
  logs its first rejected line in a slice, and how many it had.
- While nobody reads the log, the newest 1,000 messages are kept for it, and it's later told how many
  were dropped. The worker waits for it before exiting.
- Pending lines widen the ranges: the low ends leave them out, and the high ends allow for all of them.
  They haven't been parsed, so that goes for both reads and likes.
- A late counter's events join their own slice in later charts, unless that slice has expired.
- When the counters can't keep up, the worker reads more slowly, and drops nothing from its queue.
- The window keeps rolling after the input ends. A slice that runs its full time is whole, even if the
  input ended in it, so the charts that come while the final one waits for a late counter have risers.
- Being shown as `pending` isn't being counted, but a chart that a slow publisher skipped has counted
  its lines. Blank and rejected lines can be lost like any others, so a line may be in both totals.
- Lost lines are logged as their slices expire, in at most one message for each chart. Their total is
  logged as soon as the final chart is made, even after a failure or a signal.
- Places go by the low end of the range, then by the high end, and then by title. A tie is too close.
- Slices are timed from the worker's start. Nothing is saved, so a restart begins an empty window.
- The date is read once, at the start. If the system's clock is set later, `period` doesn't follow it,
  and time that the machine sleeps expires nothing.
- After the whole worker has stalled, it finishes any chart that it had begun. Its next chart is of
  the newest slice that has ended, as it is whenever a chart takes longer to make than a slice.
- The final chart waits for a late counter until that counter's slice expires. It's published even if
  the input ended with a failed read.
- A file on standard input is read up to the size that it had at the start.
- SIGINT, SIGTERM and SIGHUP stop the reading and drop an unfinished line. The worker then has 30 s to
  publish the final chart, and ends by that signal. A further SIGINT ends it at once. If it's ended
  before the final chart is made, it logs no total, and doesn't report the lines that it still had.
- A `--publish` program gets no arguments and no time limit. If it fails, that's logged, and it's run
  again with the next chart.
