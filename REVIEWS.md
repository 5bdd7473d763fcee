# Reviews

## 2027-01-08, at ea09e05
One bug, which is of speed. I saw no wrong count, range or lead, no silent loss and no panic.

### Bug: replaying a day's log into a day's window takes minutes
This makes a day's log of 12 reads a second, which is 1,036,800 lines with 500 titles:
```python
import random, time
random.seed(1)
for s in range(86400):
    at = time.strftime("%Y-%m-%dT%H:%M:%SZ", time.gmtime(1772290800 + s))
    for _ in range(12):
        print('{"kind":"read","title":"t%d","at":"%s"}' % (random.randrange(500), at))
```
With `upload` as a script that runs `cat >> got; sleep 1`:
```sh
tmp/main --event-time --window 8640 --publish ./upload < day.log
```
- **The right answer:** the final chart within seconds. This is README.md's way to refill the window
  after a restart, with its million lines, for a chart of the last 24 hours. The same file takes 0.1 s
  without `--event-time`, which gives the same total and leader. It takes 4 s with `--event-time` and
  the default window, which prints as many charts.
- **What it did:** it took 146 s on four cores. The final chart was right, but `upload` first got 144
  out-of-date ones, so a site would show old charts for all of that time. With 5,000 titles and
  `--publish true`, 6, 12 and 24 hours of log took 15 s, 58 s and 175 s.

### For the owner to decide
Each of these follows a ticket, README.md or NOTES.md, so I don't count it as a bug. I saw each one.
1. **A straggler on the first line makes false risers.** With `--event-time`, send one read that's two
   minutes old, and then a steady ten reads of `a` a second. Chart after chart has `a` rising, by up
   to 600, `certain`, with an empty log. Without that line nothing rises. The slices after the first
   event's are taken as whole, but `tail -n` may begin on any line of a log.
2. **One time that's far ahead empties the chart.** In an old log, a line that was a day ahead made the
   2,000 events after it lost, as README.md warns, with exit code 1. A live feed can meet it too, with
   no warning. With `--lateness 10m`, ten minutes of reads ended with one stamped 599 s ahead of the
   clock. The final chart had only that read, for a period still to come, and the exit code was 0.
3. **Input that can't be read publishes an empty final chart,** as with `tmp/main < /tmp`. The exit code
   is 2, but with `--publish` that chart would replace the site's last good one.
4. **A `--publish` program that hangs stops all publishing, and nothing is logged,** since it has no
   time limit. After SIGTERM the worker ended in 30 s, with no final chart published.
5. **Rounding changes `lead`,** which is the open question in NOTES.md. With `--round 10`, 23 reads
   against 12 are `too_close`, as 20 to 30 and 10 to 20. So is an only title with 9 reads.
6. **Stragglers cost time as well as memory.** With `--capacity 100`, all titles different and times
   spread over the window, `--window` 30, 60 and 120 took 24, 77 and 254 MB. They took 0.4, 2.6 and
   29 s, for 0.1, 0.4 and 1.5 million lines.

### What I tried, and found right
- 2,500 random logs with `--event-time`, which made 318,981 charts, against a model of my own. They had
  ties, gaps, stragglers, times on each boundary, zones, tiny capacities, 1 to 253 counters and rounding.
- Without `--event-time`, stopping and resuming the worker at random while it read 4.8 million lines.
  The charts' events and the lost lines added up exactly, in each of eight runs.
- The edges of each option, of the title's and the line's size, and of `at`, with leap seconds. Also
  escapes, bad UTF-8, a byte order mark, CRLF, repeated names, and events nested in other fields.
- An input file that was cut short, rewritten, replaced or added to while it was read. Closed and
  non-blocking streams, a full disk, and the program piped into itself.
- `--publish` programs that are slow, fail, are killed, are missing or don't read their chart. Each
  signal, to the worker and to its group, and `nohup`. After a forced end and a restart, the old
  worker's program didn't overwrite the new chart.
