import json
import sim
import ./tally { Event }

const usual = Settings {
  counters: 3,
  capacity: 4,
  slice: 10s,
  length: 3,
  grace: 2s,
  rules: Rules { max_places: 3, rise_slices: 1 },
}

shared port Published = Shelf { add, all }

type Shelf { charts: List<(Duration, Chart)> = [] }

fn Shelf.add(edit self, at: Duration, take chart: Chart) { @charts.push((at, chart)) }

fn Shelf.all(self) -> List<(Duration, Chart)> { @charts }

fn reads_of(titles: Str) -> Lines {
  lines = titles.words().map(title => json.encode(Event { kind: :read, title }))
  Lines { first: 1, count: lines.size, bytes: lines.join("\n").bytes }
}

// A counter stalls on a batch that has a title such as "slow15", for that many seconds.
fn count_with_stalls(edit tally: Tally, batch: Batch) {
  if batch.bytes.cut_bytes("slow").1 is some(rest) {
    _ = tasks.sleep(1s * (rest.cut('"').0.to_int() else panic("a stall has a length")))
  }

  tally.add_batch(batch)
}

// Sends each batch of titles at its time, and describes each chart that's published, and when.
fn play(script: [(Duration, Str)], ends: Duration, time_to_publish: Duration = 0s) -> List<Text> {
  sim.set_max_delay(0ms)
  started = Clock.monotonic()
  with Published = Shelf {} {
    _ = run(
      usual,
      () => 0,
      step => {
        _ = tasks.sleep(time_until(started + (script.get(step)?.0 else ends)))
        step += 1
        reads_of((try script.get(step - 1)).1)
      },
      count_with_stalls,
      chart => {
        Published.add(Clock.monotonic() - started, chart)
        _ = tasks.sleep(time_to_publish)
      },
    )

    Published.all().map(((at, chart)) => {
      places = chart.reads.top.places.map(place => " {place.title} {place.low}-{place.high}")
      "{at.seconds()}s #{chart.slice}{if chart.is_partial { " partial" } else { "" }}:{places.join(",")}"
    })
  }
}

test "charts roll on through a quiet spell, until every slice has expired" {
  expect play([(1s, "a a"), (2s, "a b"), (11s, "b")], 55s) == [
    "10s #0: a 3-3, b 1-1",
    "20s #1: a 3-3, b 2-2",
    "30s #2: a 3-3, b 2-2",
    "40s #3: b 1-1",
    "50s #4:",
    "55s #5:",
  ]
}

test "a late counter makes a chart partial, and its events join their own slice later" {
  expect play([(1s, "a a"), (11s, "b slow15"), (12s, "a"), (13s, "a")], 51s) == [
    "10s #0: a 2-2",
    "22s #1 partial: a 4-6",
    "30s #2: a 4-4, b 1-1, slow15 1-1",
    "40s #3: a 2-2, b 1-1, slow15 1-1",
    "50s #4:",
    "51s #5:",
  ]
}

test "a counter that's within the grace period isn't late" {
  expect play([(9s, "slow2")], 15s) == ["11s #0: slow2 1-1", "15s #1: slow2 1-1"]
}

test "a counter that's stuck for longer than the window never gets on a chart" {
  expect play([(1s, "slow45")], 51s)
    == ["12s #0 partial:", "22s #1 partial:", "32s #2 partial:", "40s #3:", "50s #4:", "51s #5:"]
}

test "the last chart waits for a late counter, while partial ones go on" {
  expect play([(1s, "slow15")], 2s) == ["12s #0 partial:", "16s #1: slow15 1-1"]
}

test "a slow publisher skips to the newest chart, and the counting doesn't wait for it" {
  expect play([(1s, "a"), (11s, "b"), (21s, "c"), (31s, "d")], 41s, time_to_publish: 25s)
    == ["10s #0: a 1-1", "35s #2: a 1-1, b 1-1, c 1-1", "60s #4: c 1-1, d 1-1"]
}
