// What the charts say without --event-time.
import tasks
import server/scenarios { run_command, start_command }
import ../ranking { Place, Ranking }
import ./harness { charts_in, events_by_chart, only_chart, reads_of, with_tool }

with scenarios

test "a short input gets one chart, even if its last line has no ending" {
  with_tool(() => {
    ran = run_command("", input: reads_of("달빛 탑 달빛") + `{"kind":"like","title":"탑"}`)
    expect ran.exit_code == 0 and ran.stderr == ""
    chart = only_chart(ran.stdout)
    expect chart.reads.top.places == [
      Place { title: "달빛", low: 2, high: 2, lead: :certain },
      Place { title: "탑", low: 1, high: 1, lead: :certain },
    ]
    expect chart.likes.top.places == [Place { title: "탑", low: 1, high: 1, lead: :certain }]
  })
}

test "an empty input gets an empty chart" {
  with_tool(() => {
    ran = run_command("")
    expect ran.exit_code == 0 and charts_in(ran.stdout).map(chart => chart.reads.events) == [0]
  })
}

test "an event is in the slice in which its line ends" {
  with_tool(() => {
    process = start_command("--slice 10s --window 1")
    process.type_text(reads_of("a b") + `{"kind":"read",`)
    _ = tasks.sleep(15s)
    expect events_by_chart(process) == [2]
    process.type_text(`"title":"c"}` + "\n")
    _ = tasks.sleep(10s)
    process.close_input()
    expect process.wait_for_exit(1s) == 0
    expect events_by_chart(process) == [2, 1, 0]
  })
}

test "a chart's period is the time that its slices cover" {
  with_tool(() => {
    process = start_command("--window 2")
    _ = tasks.sleep(35.5s)
    process.close_input()
    expect process.wait_for_exit(1s) == 0
    periods = charts_in(process.stdout()).map(chart => chart.period)
    started = periods[0].from
    expect (Clock.now() - started).seconds() == 35
    expect periods.map(
      period => ((period.from - started).seconds(), (period.to - started).seconds())
    ) == [(0, 10), (0, 20), (10, 30), (20, 35)]
  })
}

// The rest of this file compares the printed chart with a plain count of the same input.
table Episode | title: Str {
  blade       | "검"
  moon        | "달빛"
  tower       | "탑"
}

type Line = read(Episode) | like(Episode) | blank | bad

fn Line.text(self) -> Text {
  match self {
    :read(episode) => reads_of(episode.title)
    :like(episode) => "\{\"title\":\"{episode.title}\",\"kind\":\"like\"}\r\n"
    :blank => "\n"
    :bad => "\{}\n"
  }
}

type SmallStep = Int where 1 <= it <= 5

fn nearest_multiple(count: Int, step: SmallStep, direction: Int) -> Int {
  var multiple = count
  while multiple % step != 0 { multiple += direction }
  multiple
}

// Episodes are declared in the order of their titles, and the sort keeps that order for a tie.
fn top_two(step: SmallStep, count_of: fn(Episode) -> Int) -> Ranking {
  order = Episode.all.sorted_by(episode => -count_of(episode))
  var places = List<Place>()
  for at, episode in order[..2] {
    count = count_of(episode)
    if count == 0 { break }
    low = nearest_multiple(count, step, -1)
    next_high = nearest_multiple(count_of(order[at + 1]), step, 1)
    places.push(Place {
      title: episode.title,
      low,
      high: nearest_multiple(count, step, 1),
      lead: if low > next_high { :certain } else { :too_close },
    })
  }

  Ranking { places, others_at_most: nearest_multiple(count_of(order[2]), step, 1) }
}

type ReadSize = Int where 1 <= it <= 100

test "the chart is exact, however the input is split into reads" (
  lines: [Line; 12],
  read_size: ReadSize,
) {
  set_time_limit(120s)
  with_tool(() => {
    process = start_command("--top 2 --slice 1h")
    for chunk in lines.map(line => line.text()).join("").bytes.chunks(read_size) {
      process.type_bytes(chunk)
      _ = tasks.sleep(100ms)
    }

    process.close_input()
    rejected = lines.count(line => line is :bad)
    expect process.wait_for_exit(1s) == min(rejected, 1)
    chart = only_chart(process.stdout())
    expect chart.is_final and chart.pending == 0
    expect chart.reads.events == lines.count(line => line is :read(_))
    expect chart.likes.events == lines.count(line => line is :like(_))
    expect chart.reads.top == top_two(1, episode => lines.count(line => line == :read(episode)))
    expect chart.likes.top == top_two(1, episode => lines.count(line => line == :like(episode)))
    if lines.find(:bad) is some(at) {
      expect process.stderr().contains("trending: line {at + 1}: ")
      expect process.stderr().ends_with("trending: lines rejected in all: {rejected}\n")
    } else {
      expect process.stderr() == ""
    }
  })
}

test "a rounded chart agrees with a plain count" (lines: [Line; 30], step: SmallStep) {
  set_time_limit(120s)
  with_tool(() => {
    input = lines.map(line => line.text()).join("")
    ran = run_command("--top 2 --slice 1h --round {step}", input: input)
    chart = only_chart(ran.stdout)
    expect chart.reads.events == lines.count(line => line is :read(_))
    expect chart.likes.events == lines.count(line => line is :like(_))
    expect chart.reads.top == top_two(step, episode => lines.count(line => line == :read(episode)))
    expect chart.likes.top == top_two(step, episode => lines.count(line => line == :like(episode)))
  })
}
