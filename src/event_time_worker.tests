import json
import sim
import system
import ./events { WrittenTimedEvent }
import ./helpers { Few, Published, Seconds, Shelf, check_losses, describe_published }
import ./messages { Backlog, Messages }

with Messages = Backlog.new(), Log = system.FakeLog.new(), Published = Shelf.new()

const usual = Settings {
  counters: 2,
  capacity: 99,
  slice: 10s,
  length: 3,
  grace: 2s,
  rules: Rules { max_places: 99, rise_slices: 1 },
}

const every_chart = EventSettings { lateness: 2s, publishes_every_chart: true }

// The word "a@12" is a read of "a" at 12 s after 1970, and any other word is a bad line.
fn lines_of(words: Str) -> Lines {
  lines = words.words().map(word => {
    (title, some(seconds)) = word.cut('@') else return copy word
    at = Moment.from_seconds(seconds.to_int() else panic("a time is a number"))
    json.encode(WrittenTimedEvent { kind: :read, title, at })
  })

  Lines.new(1, lines.join("\n").bytes)
}

// A counter stalls on a title such as "slow15", for that many seconds.
fn count_with_stalls(edit tally: Tally, events: [Event]) {
  for event in events {
    if event.title.strip_prefix("slow")?.to_int() is some(seconds) { _ = tasks.sleep(1s * seconds) }
  }

  tally.add_events(events)
}

// Sends each piece of input at its time, and describes each chart that's published, and when.
fn play(script: [(Duration, Str)], ends: Duration, settings: Settings = usual) -> List<Text> {
  sim.set_max_delay(0ms)
  started = Clock.monotonic()
  _ = run(
    settings,
    every_chart,
    () => 0,
    step => {
      if tasks.sleep(time_until(started + (script.get(step)?.0 else ends))) is not :woke {
        return none
      }

      step += 1
      lines_of((try script.get(step - 1)).1)
    },
    count_with_stalls,
    chart => Published.add(Clock.monotonic() - started, chart),
  )

  describe_published()
}

test "waiting closes nothing, and a chart has only the events before its closing line" {
  expect play([(1s, "a@1 b@11"), (99s, "a@9 b@12 a@8")], 200s)
    == ["99s #0: [a 2, others 0]", "200s #1 final: [a 3, b 2, others 0]"]
}

test "a chart waits for a late counter for the grace, and the final one until it's done" {
  expect simulate(only: [], () => play([(0s, "slow5@1"), (100ms, "b@12")], 100ms))
    == ["2s #0 pending 1: [others 1]", "5s #1 final: [b 1?, slow5 1, others 0]"]
  expect Log.lines == []
}

test "the charts that one line closes share their grace" {
  expect play([(0s, "slow9@1"), (1s, "b@32")], 1s) == [
    "3s #0 pending 1: [others 1]",
    "3s #1 pending 1: [others 1]",
    "3s #2 pending 1: [others 1]",
    "3s #3 final: [b 1, others 0]",
  ]
  expect Log.lines == [
    "trending: lines that expired before any chart counted them: 1",
    "trending: lines lost in all: 1",
  ]
}

test "what a counter still holds after the window's duration is lost" {
  expect play([(0s, "slow45@1"), (1s, "a@2")], 2s) == ["32s #0 final pending 1: [a 1-2?, others 1]"]
  messages.deliver()
  expect Log.lines == [
    "trending: lines that expired before any chart counted them: 1",
    "trending: lines lost in all: 1",
  ]
}

test "a queue that a late counter has filled doesn't hold up a chart" {
  script = [(0s, "slow20@1"), (1s, "a@1"), (2s, "a@1"), (3s, "a@1 b@12")]
  expect play(script, 3s, Settings { ..usual, counters: 1 })
    == ["5s #0 pending 4: [others 4]", "20s #1 final: [a 3, b 1?, slow20 1, others 0]"]
}

test "a cancel while the queue is full loses nothing that was read" {
  script = [(0s, "slow20@1"), (1s, "a@1"), (2s, "a@1"), (3s, "a@1 b@12"), (4s, "unread@12")]
  expect tasks.limit_waits(4s, () => play(script, 9s, Settings { ..usual, counters: 1 }))
    == ["5s #0 pending 4: [others 4]", "20s #1 final: [a 3, b 1?, slow20 1, others 0]"]
}

test "after a cancel, the rest of the lines that were read still close their slices" {
  script = [(0s, "slow20@1 a@12 a@22 a@32 a@42 a@52")]
  charts =
    tasks.limit_waits(1s, () => play(script, 9s, Settings { ..usual, counters: 1, length: 9 }))
  expect charts.size == 6 and charts.last() == "20s #5 final: [a 5, slow20 1, others 0]"
}

test "rejections and losses are logged within a slice, though no chart comes" {
  _ = tasks.all(
    () => play([(1s, "a@100 bad a@1 a@2 bad")], 99s),
    () => {
      _ = tasks.sleep(11s)
      expect Published.all().is_empty() and Log.lines.size == 2
      expect Log.lines[0].starts_with("trending: line 2: ")
        and Log.lines[0].ends_with("(2 rejected from this line on)")
      expect Log.lines[1] == "trending: lines that expired before any chart counted them: 2"
    },
  )

  expect Log.lines[2..] == ["trending: lines lost in all: 2"]
}

test "stragglers start no more tallies until there's a chart to hand them in for" {
  script = [(0s, "a@31")] + List.filled_by(50, step => (1s * step, "a@1 a@11 a@21 a@31"))
  expect play(script, 50s, Settings { ..usual, counters: 1 }).size == 2
  expect Drafts.take_before.calls.map(call => call.result?.size) == [3, 1]
}

type Stragglers = Int where 0 <= it <= 9
type Age = Int where 1 <= it <= 99
type Offset = Int where 0 <= it <= 9

test "nothing rises in a steady feed, wherever it begins, and after whichever stragglers" (
  ages: [Age; 9],
  stragglers: Stragglers,
  offset: Offset,
) {
  set_time_limit(120s)
  begins = 100 + offset
  seconds =
    ages[..stragglers].map(age => begins - age) + List.filled_by(50, second => begins + second)
  _ = play([(0s, seconds.map(second => "a@{second}").join(" "))], 0s)
  risers = Published.all().filter_map(((_, chart)) => chart.reads.rising?.places)
  expect not risers.is_empty() and risers.all(places => places.is_empty())
}

// The rest of this file compares whole runs with a slow model, which follows README.md's rules.
type Jump = Int where -35 <= it <= 45

// An event is some seconds after the line before it, or before it. Its title is its line's index.
type Step = event(Jump) | blank | bad

// A read of the input may end after a line, and be followed by a pause.
data Sent { step: Step, pause: Few?, stall: Seconds? }

data Stamped { title: Text, second: Int }

data Expected { slice: Int, titles: List<Text>, from: Int, has_risers: Bool }

// Returns each line's time, which only matters for an event.
fn seconds_of(input: [Sent]) -> List<Int> {
  var second = 30, seconds = List<Int>()
  for sent in input {
    if sent.step is :event(jump) { second = (second + jump).abs() }
    seconds.push(second)
  }

  seconds
}

fn model(events: [Stamped], length: Few, lateness: Seconds) -> List<Expected> {
  // How many events came before the line that closed the slice, or before the end.
  var before_close = List<Int>()
  last_slice = (events.map(event => event.second).max() else return []) / 10
  for slice in 0..=last_slice {
    closing = events.find_where(event => event.second >= 10 * (slice + 1) + lateness)
    before_close.push(closing else events.size)
  }

  // The input begins in the slice of the latest time among its first ten events.
  begins =
    events.first_items(10).map(event => event.second / 10).max() else panic("there's an event")

  // An event is kept if a chart that's made after it covers its slice.
  var charts = List<Expected>(), oldest_kept = last_slice
  for slice, count in before_close {
    covered = events[..count].filter(event => slice - length < event.second / 10 <= slice)
    if covered.is_empty() { continue }
    for event in covered { oldest_kept = min(oldest_kept, event.second / 10) }
    charts.push(Expected {
      slice,
      titles: covered.map(event => event.title),
      from: 10 * max(slice + 1 - length, oldest_kept),
      has_risers: length >= 2 and slice - 1 > begins and slice != last_slice,
    })
  }

  charts
}

fn check_chart(chart: Chart, expected: Expected) {
  titles = chart.reads.top.places.map(place => place.title)
  expect chart.slice == expected.slice
  expect chart.period.from.seconds() == expected.from
  expect chart.period.to.seconds() == 10 * (expected.slice + 1)
  expect (chart.reads.rising is not none) == expected.has_risers
  expect titles.all(title => expected.titles.has(title)) and chart.reads.events == titles.size
  expect titles.size + chart.pending == expected.titles.size
  expect chart.is_partial == (titles.size < expected.titles.size)
}

// Returns the lines from `next` up to the next pause.
fn read_sent(input: [Sent], edit next: Int) -> Lines? {
  seconds = seconds_of(input)
  if next > 0 { _ = tasks.sleep(1s * (input[next - 1].pause else 0)) }
  var lines = List<List<u8>>()
  while next < input.size and (lines.is_empty() or input[next - 1].pause is none) {
    lines.push(match input[next].step {
      :event(_) => lines_of("{next}@{seconds[next]}").bytes
      :blank => []
      :bad => lines_of("gone@{seconds[next] + 999}").bytes.replace("gone", "")
    })

    next += 1
  }

  if lines.is_empty() { none } else { Lines.new(1, lines.join("\n")) }
}

fn count_sent(input: [Sent], edit tally: Tally, events: [Event]) {
  for event in events {
    sent = input[event.title.to_int() else panic("a title is an index")]
    _ = tasks.sleep(1s * (sent.stall else 0))
  }

  tally.add_events(events)
}

fn check_run(input: [Sent], settings: Settings, lateness: Seconds, time_to_publish: Duration) {
  seconds = seconds_of(input)
  started = Clock.monotonic()
  totals = run(
    settings,
    EventSettings { ..every_chart, lateness: 1s * lateness },
    () => 0,
    next => read_sent(input, edit next),
    (edit tally, events) => count_sent(input, edit tally, events),
    chart => {
      Published.add(0s, chart)
      _ = tasks.sleep(time_to_publish)
    },
  )

  var events = List<Stamped>()
  for at, sent in input {
    if sent.step is :event(_) { events.push(Stamped { title: "{at}", second: seconds[at] }) }
  }

  expected = model(events, settings.length, lateness)
  charts = Published.all().map(((_, chart)) => chart)
  expect charts.size == expected.size
  for at, chart in charts {
    check_chart(chart, expected[at])
    expect chart.is_final == (at == charts.size - 1)
    expect not chart.is_partial or input.any(sent => sent.stall is not none)
  }

  real_slices = (Clock.monotonic() - started) / settings.slice
  one_line_each = Map.of(events, event => (event.title, Size(1)))
  expect totals.lost == check_losses(one_line_each, charts, Log.lines, real_slices)
  expect totals.rejected == input.count(sent => sent.step is :bad)
}

type Opening = Int where 0 <= it <= 12

// Puts some events in front, since there are no risers before the tenth.
fn with_opening(events: Opening, input: [Sent]) -> List<Sent> {
  List.filled(events, Sent { step: :event(0), pause: none, stall: none }) + input
}

test "the charts depend on the events' times and order, and not on how fast they come or go" (
  opening: Opening,
  lines: [(Step, Few?); 16],
  counters: Few,
  length: Few,
  lateness: Seconds,
  seconds_to_publish: Seconds,
) {
  set_time_limit(120s)
  input = with_opening(opening, lines.map(((step, pause)) => Sent { step, pause, stall: none }))
  settings = Settings { ..usual, counters, length }
  check_run(input, settings, lateness % (10 * length + 1), 1s * seconds_to_publish)
}

test "however late the counters are, each event is counted by a chart or reported as lost" (
  opening: Opening,
  lines: [Sent; 12],
  counters: Few,
  length: Few,
  lateness: Seconds,
) {
  set_time_limit(120s)
  input = with_opening(opening, lines)
  check_run(input, Settings { ..usual, counters, length }, lateness % (10 * length + 1), 0s)
}

test "the charts agree with the model, in whatever order the threads run" {
  set_time_limit(120s)
  stall: Seconds? = each(none, 2)  // This ends just as the grace does.
  jumps: List<Jump> = [0, 5, 8, -9, 20, -30, 25, -8, 45, -21]
  input = jumps.map(jump => Sent {
    step: :event(jump),
    pause: if jump < 0 { 1 } else { none },
    stall: if jump % 2 == 0 { stall } else { none },
  })

  simulate(only: [], () => check_run(with_opening(9, input), usual, 2, 1s))
}

data Outcome { charts: List<(Duration, Chart)>, lost: Size, read_by: Duration }

// A chart takes no time to work out in simulation, so this joins the stages by hand, with a chart
// maker that does.
fn run_with_slow_charts(
  input: [Sent],
  settings: Settings,
  event_settings: EventSettings,
  time_to_chart: Duration,
) -> Outcome {
  started = Clock.monotonic()
  with Piles = queue.Queue<Pile>.new(2 * settings.counters),
      Orders = queue.Queue<Order>.new(1),
      Drafts = Rack.new(),
      Mishaps = Record.new() {
    (read_by, _, charts) = tasks.all(
      () => {
        run_reader(settings, event_settings, () => 0, next => read_sent(input, edit next))
        Clock.monotonic() - started
      },
      () => tasks.each_index(settings.counters, _ => {
        run_counter(
          settings.capacity,
          (edit tally, events) => count_sent(input, edit tally, events),
        )
      }),
      () => {
        var made = List<(Duration, Chart)>()
        while queue.pop(orders) is :ok(order) {
          _ = tasks.sleep(time_to_chart)
          chart = Chart.of(order.window, order.rules, order.period, order.is_final)
          made.push((Clock.monotonic() - started, chart))
        }

        made
      },
    )

    Outcome { charts, lost: Mishaps.totals().lost, read_by }
  }
}

test "slow charts hold up neither the sender nor the newest chart, and skipping them loses nothing" (
  opening: Opening,
  lines: [Sent; 12],
  counters: Few,
  length: Few,
  lateness: Seconds,
  seconds_to_chart: Seconds,
) {
  set_time_limit(120s)
  sim.set_max_delay(0ms)

  // The same events have to be late in both runs. Several counters would race for the tally that a
  // stall holds back, and no stall ends just as this grace does.
  input = with_opening(opening, lines)
    .map(sent => if counters == 1 { sent } else { Sent { ..sent, stall: none } })
  settings = Settings { ..usual, counters, length, grace: 2.001s }
  all_charts = EventSettings { ..every_chart, lateness: 1s * (lateness % (10 * length + 1)) }
  newest_only = EventSettings { ..all_charts, publishes_every_chart: false }
  instant = run_with_slow_charts(input, settings, all_charts, 0s)
  slow = run_with_slow_charts(input, settings, newest_only, 1s * seconds_to_chart)

  expect slow.read_by == instant.read_by and slow.lost == instant.lost
  charts = slow.charts.map(((_, chart)) => chart)
  expect charts == instant.charts.map(((_, chart)) => chart).filter(chart => charts.has(chart))

  // Each chart, or a newer one, waits only for the one that was already being worked out.
  for (due, owed) in instant.charts {
    expect slow.charts.any(((made, chart)) => {
      chart.slice >= owed.slice and made <= due + 2s * seconds_to_chart
    })
  }
}
