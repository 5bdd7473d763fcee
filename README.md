# Trending episode counter
A worker that turns a flood of comic reads and likes into rolling charts, in bounded memory. It
spreads events across parallel Space-Saving counters, and after each time slice it publishes the top
titles and the fast risers, each with a range that holds its true count.

## Running it
Build it with `stet build -o out/trending`. It reads events from standard input as they happen, a
line of JSON for each, and prints a line of JSON for each chart.

```sh
out/trending --top 2 <<'END'
{"kind":"read","title":"달빛 12화"}
{"kind":"read","title":"달빛 12화"}
{"kind":"read","title":"탑 3화"}
{"kind":"read","title":"검 7화"}
{"kind":"like","title":"탑 3화"}
END
```
That prints one chart, which is spread over several lines here:
```json
{"slice":0,"period":{"from":"2027-01-08T04:06:54.939019Z","to":"2027-01-08T04:06:54.939605Z"},
 "final":true,"partial":false,"pending":0,
 "reads":{"events":4,"top":{"places":[
   {"title":"달빛 12화","low":2,"high":2,"lead":"certain"},
   {"title":"검 7화","low":1,"high":1,"lead":"too_close"}],"others_at_most":1},"rising":null},
 "likes":{"events":1,"top":{"places":[
   {"title":"탑 3화","low":1,"high":1,"lead":"certain"}],"others_at_most":0},"rising":null}}
```

| Field | Meaning |
|-|-|
| `slice`, `period` | The number of the chart's newest slice, and the time that the chart covers |
| `final` | The input has ended, or a signal stopped the worker, so no chart follows |
| `partial`, `pending` | Late counters still hold this many lines. Every range allows for them |
| `events` | How many events of this kind have been counted for the chart |
| `low`, `high` | The range of the title's count, or under `rising`, of its gain |
| `lead` | `certain` if the range is wholly above that of every title below, listed or not, and otherwise `too_close` |
| `others_at_most` | No unlisted title is above this |
| `rising` | Titles that certainly gained in the last `--rise` slices, against as many before them. It's null until the window holds both periods |

| Option | Default | Meaning |
|-|-|-|
| `--counters N` | 4 | Parallel counters, up to 253 |
| `--capacity N` | 1000 | Titles that a counter tracks in a slice, for each kind of event |
| `--slice TIME` | 10s | The length of a slice |
| `--window N` | 60 | Slices that a chart covers |
| `--rise N` | a tenth of the window, rounded up | Slices that risers are measured over |
| `--grace TIME` | a fifth of a slice | How long a chart waits for late counters |
| `--top N` | 10 | Places in each list |
| `--publish PROGRAM` | | Runs the program with each chart as its input, instead of printing the chart |

While the publisher is busy, only the newest chart is kept for it. Charts that are already in a pipe
can't be taken back, so give a slow consumer its charts by `--publish`.

The exit code is 1 if any line was rejected, 2 for a wrong option or unreadable input, and 3 if
standard output failed or the final chart wasn't published.

On four cores, with the default counters and window, it counted 200 million events in 16 s and 60 MB.

## What's proved
These are about one counter's summary, and about a chart as it's made from the tallies handed in.
- Each title's true count in the window is within its range, or at most `others_at_most` if it isn't
  listed, whichever titles the pending lines turn out to be for. A riser's true gain is within its
  range too, and above 0.
- A lead is called certain exactly when its range is above all those below it.
- A counter never tracks more titles than its capacity, replaces only a smallest one, and has no error
  above its number of events divided by its capacity.
- Lines are admitted to one slice, which is still open. Nothing is kept of an expired slice, and no
  other slice's tally is dropped.
- A chart is partial exactly when lines of its slices are recorded as pending.
- A new chart replaces the one that's waiting for the publisher, and a chart is given out only once.

## What's only tested
- Reading and parsing the input, and writing a chart's JSON.
- That a chart lists the highest titles, in order, and that its merged ranges are narrow.
- All that the threads do together: that each line reaches exactly one counter, that slices close on
  time, that neither a late counter nor a slow publisher holds up the charts, and stopping. Whole runs
  are compared with exact counts, in simulation with stalls and many thread orders, and in
  test/flood.py with the real program.

Arithmetic that isn't proved to fit is checked at run time.
