# Reviews

## 2027-01-08, at ea09e05
One bug, which is of speed. I saw no wrong count, range or lead, no silent loss and no panic.

### Bug: replaying a day's log into a day's window takes minutes
This makes a day's log of 12 reads a second, which is 1,036,800 lines with 500 titles:
```python
import random, time
random.seed(1)
for s in range(86400):
    at = time.strftime("%Y-%m-%dT%H:%M:%SZ", time.gmtime(1772290800 + s))
    for _ in range(12):
        print('{"kind":"read","title":"t%d","at":"%s"}' % (random.randrange(500), at))
```
With `upload` as a script that runs `cat >> got; sleep 1`:
```sh
tmp/main --event-time --window 8640 --publish ./upload < day.log
```
- **The right answer:** the final chart within seconds. This is README.md's way to refill the window
  after a restart, with its million lines, for a chart of the last 24 hours. The same file takes 0.1 s
  without `--event-time`, which gives the same total and leader. It takes 4 s with `--event-time` and
  the default window, which prints as many charts.
- **What it did:** it took 146 s on four cores. The final chart was right, but `upload` first got 144
  out-of-date ones, so a site would show old charts for all of that time. With 5,000 titles and
  `--publish true`, 6, 12 and 24 hours of log took 15 s, 58 s and 175 s.

### For the owner to decide
Each of these follows a ticket, README.md or NOTES.md, so I don't count it as a bug. I saw each one.
1. **A straggler on the first line makes false risers.** With `--event-time`, send one read that's two
   minutes old, and then a steady ten reads of `a` a second. Chart after chart has `a` rising, by up
   to 600, `certain`, with an empty log. Without that line nothing rises. The slices after the first
   event's are taken as whole, but `tail -n` may begin on any line of a log.
2. **One time that's far ahead empties the chart.** In an old log, a line that was a day ahead made the
   2,000 events after it lost, as README.md warns, with exit code 1. A live feed can meet it too, with
   no warning. With `--lateness 10m`, ten minutes of reads ended with one stamped 599 s ahead of the
   clock. The final chart had only that read, for a period still to come, and the exit code was 0.
3. **Input that can't be read publishes an empty final chart,** as with `tmp/main < /tmp`. The exit code
   is 2, but with `--publish` that chart would replace the site's last good one.
4. **A `--publish` program that hangs stops all publishing, and nothing is logged,** since it has no
   time limit. After SIGTERM the worker ended in 30 s, with no final chart published.
5. **Rounding changes `lead`,** which is the open question in NOTES.md. With `--round 10`, 23 reads
   against 12 are `too_close`, as 20 to 30 and 10 to 20. So is an only title with 9 reads.
6. **Stragglers cost time as well as memory.** With `--capacity 100`, all titles different and times
   spread over the window, `--window` 30, 60 and 120 took 24, 77 and 254 MB. They took 0.4, 2.6 and
   29 s, for 0.1, 0.4 and 1.5 million lines.

### What I tried, and found right
- 2,500 random logs with `--event-time`, which made 318,981 charts, against a model of my own. They had
  ties, gaps, stragglers, times on each boundary, zones, tiny capacities, 1 to 253 counters and rounding.
- Without `--event-time`, stopping and resuming the worker at random while it read 4.8 million lines.
  The charts' events and the lost lines added up exactly, in each of eight runs.
- The edges of each option, of the title's and the line's size, and of `at`, with leap seconds. Also
  escapes, bad UTF-8, a byte order mark, CRLF, repeated names, and events nested in other fields.
- An input file that was cut short, rewritten, replaced or added to while it was read. Closed and
  non-blocking streams, a full disk, and the program piped into itself.
- `--publish` programs that are slow, fail, are killed, are missing or don't read their chart. Each
  signal, to the worker and to its group, and `nohup`. After a forced end and a restart, the old
  worker's program didn't overwrite the new chart.

## 2027-01-08, at 0af6966
A second review of the same code, which looked where the first didn't. One bug, which is of speed. It's
like the one above, but in a live feed, so a cure for replays alone would miss it. I saw no wrong
count, range or lead, and no panic.

### Bug: with `--event-time` and many slices, a live feed's charts fall minutes behind
This `feed.py` sends a steady 20,000 events a second for three minutes, in order and on time:
```python
import datetime, random, time
start = time.time()
for tick in range(1800):
    t = start + tick / 10
    time.sleep(max(0, t - time.time()))
    at = datetime.datetime.fromtimestamp(t, datetime.timezone.utc).isoformat()
    print("\n".join('{"kind":"%s","title":"t%d","at":"%s"}'
        % ("read" if i % 5 else "like", 100000 ** random.random(), at) for i in range(2000)), flush=True)
```
Compare each chart's `period.to` with the time at which it comes:
```sh
python3 feed.py | tmp/main --event-time --slice 100ms --window 6000 --publish cat
```
- **The right answer:** charts that stay within seconds of the feed, and a final one when it ends. A
  `--publish` program is only owed the newest chart, and the rate is far below README.md's
  millions a second. Without `--event-time`, the charts that I sampled were at most 0.6 s old, and the
  final one came at 180 s, with all 3,600,000 events.
- **What it did:** on four idle cores, the charts were 1 s old after a minute, 23 s after two, 57 s
  after three and 199 s after six, when I stopped it. The sender was held up just as long. Those
  charts weren't partial, and nothing was logged.
- **Longer slices only put it off.** I ran the same rate for 59 minutes with `--slice 1s --window 3600`,
  in both modes at once. With `--event-time`, it fell 26 s behind at 48 minutes, caught up, and then
  lost ground steadily, to 44 s. Without it, the charts stayed about 3 s old.

### For the owner to decide
Each of these follows a ticket, README.md or NOTES.md, or is logged, so I don't count it as a bug. I
saw each one.
1. **With `--event-time`, SIGTERM can end the worker without a final chart, even if `--publish` is
   fast.** I sent 10 million events from 500 s, with `--slice 1s --window 600 --lateness 5m --publish cat`,
   and the signal 5 s later. The worker ran out of its 30 s. Its last chart had 7.1 million events, and
   the other 2.9 million weren't reported as lost. The log had only the runtime's 50 lines of stacks.
2. **So can a slow reader of a replay.** With one read for each second in a file, and SIGTERM at 2 s, a
   reader that took a second for each chart got no final one. At ten charts a second it did, but the
   log had a 20-line warning and stack about `tasks.yield_now`, which looks like a crash.
3. **A title in two Unicode forms is two titles,** since they're compared byte for byte. `달빛 12화` had
   60 reads in composed Hangul and 40 in decomposed, as file names from a Mac may be. It was listed
   twice, and `탑 3화` was `certain` in first place with 70.
4. **With `--event-time`, a failed upload isn't tried again while the feed is quiet,** since waiting
   makes no chart. The failure is logged, but the site keeps its older chart until a slice closes.
5. **`--grace 0s` makes charts partial even when the counters are all but idle.** With `--slice 200ms`
   and 100 reads a second, 6 of 16 were. With `--window 1` too, 75 of the 300 reads were reported as lost.
6. **A `--publish` program can't use the terminal,** as `scp` does to ask for a password, and README.md
   doesn't say so. It fails with a clear message, and the exit code is 3.

### What I tried, and found right
- Handing a busy pipe or socket from one worker to the next by a signal, 480 times, in both modes.
  Each made a final chart. When writes ended on a line, the charts added up exactly. Otherwise they
  lacked at most a line for each restart, as NOTES.md allows.
- Two minutes at slices of 1 ms and 5 ms, in both modes, with ever new titles and lines of 60 KB.
  Memory stayed under 25 MB, and no file or thread leaked.
- Ten million events on one core, and with 253 counters, `--capacity 1` and `--top 1000000`.
- 200,000 times from 1970 to 2026, with offsets of any minute, against Python's slices and periods.
  Every Unicode character as a title, both raw and escaped, through to the chart's JSON.
- Other fields with half a surrogate pair, huge numbers, 7,000 names or 30,000 levels of nesting.
- What a `--publish` program inherits: its environment, folder, signals and files. One that's behind a
  link, has a Korean name, is replaced or removed between charts, or leaves a process behind.
- A terminal as input, with Ctrl-D and Ctrl-C, and a file that was already partly read. A log whose
  reader goes away, or whose disk is full.
