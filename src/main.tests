// These tests run the real main on a simulated machine.
import exec
import system
import tasks
import server/scenarios { CommandResult, run_command, start_command }
import ./ranking { Place, Ranking }
import ./command/harness {
  charts_in, describe, describe_board, event_at, events_by_chart, install_upload, no_likes_rising,
  only_chart, reads_at, reads_of, with_tool,
}

test "a short input gets one chart, even if its last line has no ending" with scenarios {
  with_tool(() => {
    ran = run_command("", input: reads_of("달빛 탑 달빛") + `{"kind":"like","title":"탑"}`)
    expect ran.exit_code == 0 and ran.stderr == ""
    chart = only_chart(ran.stdout)
    expect chart.reads.top.places == [
      Place { title: "달빛", low: 2, high: 2, lead: :certain },
      Place { title: "탑", low: 1, high: 1, lead: :certain },
    ]
    expect chart.likes.top.places == [Place { title: "탑", low: 1, high: 1, lead: :certain }]
  })
}

test "an empty input gets an empty chart" with scenarios {
  with_tool(() => {
    ran = run_command("")
    expect ran.exit_code == 0 and charts_in(ran.stdout).map(chart => chart.reads.events) == [0]
  })
}

test "an event is in the slice in which its line ends" with scenarios {
  with_tool(() => {
    process = start_command("--slice 10s --window 1")
    process.type_text(reads_of("a b") + `{"kind":"read",`)
    _ = tasks.sleep(15s)
    expect events_by_chart(process) == [2]
    process.type_text(`"title":"c"}` + "\n")
    _ = tasks.sleep(10s)
    process.close_input()
    expect process.wait_for_exit(1s) == 0
    expect events_by_chart(process) == [2, 1, 0]
  })
}

test "a chart's period is the time that its slices cover" with scenarios {
  with_tool(() => {
    process = start_command("--window 2")
    _ = tasks.sleep(35.5s)
    process.close_input()
    expect process.wait_for_exit(1s) == 0
    periods = charts_in(process.stdout()).map(chart => chart.period)
    started = periods[0].from
    expect (Clock.now() - started).seconds() == 35
    expect periods.map(
      period => ((period.from - started).seconds(), (period.to - started).seconds())
    ) == [(0, 10), (0, 20), (10, 30), (20, 35)]
  })
}

fn options_for(arguments: Str) -> Options {
  words: List<Text> = arguments.words().map(word => copy word)
  with Env = system.FakeEnv { arguments: words } { cli.read<Options>("trending") }
}

fn settings_for(arguments: Str) -> Settings { options_for(arguments).settings() }

test "the defaults are those in README.md" {
  expect settings_for("") == Settings {
    counters: 4,
    capacity: 1000,
    slice: 10s,
    length: 60,
    grace: 2s,
    rules: Rules { max_places: 10, rise_slices: 6 },
  }
}

test "--rise is a tenth of the window by default, rounded up" {
  (window, rise) = each((1, 1), (2, 1), (10, 1), (11, 2), (1000, 100))
  expect settings_for("--window {window}").rules.rise_slices == rise
}

test "--grace is a fifth of a slice by default" {
  (slice, grace) = each(("1ms", 200us), ("1s", 200ms), ("1h", 12m))
  expect settings_for("--slice {slice}").grace == grace
}

test "--lateness is a fifth of a slice by default, and may be from 0 to the window's duration" {
  (arguments, lateness) =
    each(("", 2s), ("--slice 1h", 12m), ("--lateness 0s", 0s), ("--window 2 --lateness 20s", 20s))
  expect options_for("--event-time {arguments}").event_settings().lateness == lateness
}

test "each option sets its own setting" {
  expect settings_for(
    "--counters 2 --capacity 3 --slice 5s --window 14 --rise 7 --grace 0s --top 9"
  )
    == Settings {
      counters: 2,
      capacity: 3,
      slice: 5s,
      length: 14,
      grace: 0s,
      rules: Rules { max_places: 9, rise_slices: 7 },
    }
}

test "a counter tracks only as many titles as --capacity says" with scenarios {
  with_tool(() => {
    ran = run_command("--counters 1 --capacity 2", input: reads_of("a a a b c"))
    expect charts_in(ran.stdout)[0].reads.top.places == [
      Place { title: "a", low: 3, high: 3, lead: :certain },
      Place { title: "c", low: 1, high: 2, lead: :too_close },
    ]
  })
}

test "the largest options work" with scenarios {
  most = Int.max_value()
  with_tool(() => {
    arguments = "--top {most} --capacity {most} --window {most} --rise {most / 2} --slice 99999999h"
    ran = run_command(arguments, input: reads_of("a b"))
    expect ran.exit_code == 0 and charts_in(ran.stdout)[0].reads.top.places.size == 2
  })
}

test "a wrong option is refused" with scenarios {
  (arguments, message) = each(
    ("--counters 0", "--counters"),
    ("--counters 254", "--counters"),
    ("--capacity 0", "--capacity"),
    ("--slice 0s", "at least 1ms"),
    ("--window 0", "--window"),
    ("--top 0", "--top"),
    ("--round 0", "--round"),
    ("--round=-5", "--round"),
    ("--round 2.5", "--round"),
    ("--round ten", "--round"),
    ("--window 5 --rise 3", "more than half"),
    ("--slice 1s --grace 1s", "shorter than"),
    ("--rise 0", "--rise"),
    ("--grace=-1s", "--grace"),
    ("--lateness 1s", "needs --event-time"),
    ("--event-time --lateness=-1s", "--lateness"),
    ("--event-time --window 2 --lateness 21s", "--lateness"),
  )
  with_tool(() => {
    ran = run_command(arguments)
    expect ran == CommandResult { exit_code: 2, stderr: ran.stderr }
      and ran.stderr.contains(message)
  })
}

test "the largest options work with --event-time" with scenarios {
  most = Int.max_value()
  with_tool(() => {
    arguments =
      "--event-time --window {most} --rise {most / 2} --slice 99999999h --lateness 99999999h"
    ran = run_command(arguments, input: event_at("a", "9999-12-31T23:59:59Z") + reads_at("b@00"))
    expect ran.exit_code == 0 and charts_in(ran.stdout).map(chart => chart.reads.events) == [2]
  })
}

test "--round widens a range to multiples, and leaves `events` alone" with scenarios {
  with_tool(() => {
    ran = run_command("--round 10", input: reads_of("a").repeat(23))
    expect ran.exit_code == 0 and ran.stderr == ""
    chart = only_chart(ran.stdout)
    expect chart.is_final and describe_board(chart.reads) == "23 [a 20-30, others 0]"
  })
}

test "a lead isn't certain if the published ranges overlap" with scenarios {
  with_tool(() => {
    ran = run_command("--round 10", input: reads_of("b").repeat(23) + reads_of("a").repeat(21))
    expect describe_board(charts_in(ran.stdout)[0].reads) == "44 [b 20-30?, a 20-30, others 0]"
  })
}

// A whole command has no way to stall a counter, so this joins the worker to its publisher by hand.
test "a late counter's chart is rounded, except for `pending`" {
  options = options_for("--round 10")
  with Stdout = system.FakeStdout.new(),
      Log = system.FakeLog.new(),
      Exec = exec.FakeExec.new(),
      Messages = Backlog.new(),
      ExitCode = Worst {} {
    _ = arrival_time_worker.run(
      options.settings(),
      () => 0,
      step => {
        _ = tasks.sleep(1s)
        step += 1
        titles = try ["a ".repeat(28), "late late late"].get(step - 1)
        Lines.new(1, reads_of(titles).trim().bytes)
      },
      (edit tally, batch) => {
        // The first counter is still busy when the late lines come, so another one gets them.
        _ = tasks.sleep(if batch.bytes.contains("late") { 15s } else { 2s })
        tally.add_batch(batch)
      },
      chart => publish(chart, options),
    )

    chart = charts_in(Stdout.out.utf8_lossy())[0]
    expect chart.is_partial and chart.pending == 3
    expect describe_board(chart.reads) == "28 [a 20-40, others 10]"
  }
}

test "reads, likes and `others_at_most` are rounded, and a multiple stays as it is" with scenarios {
  with_tool(() => {
    input = event_at("달빛 12화", "2026-03-01T00:00:01+09:00").repeat(23)
      + event_at("탑 3화", "2026-03-01T00:00:02+09:00").repeat(11)
      + event_at("검 7화", "2026-03-01T00:00:03+09:00").repeat(2)
      + event_at("탑 3화", "2026-03-01T00:00:04+09:00", "like").repeat(5)
    expect run_command("--event-time --top 2 --round 5", input: input) == CommandResult {
      exit_code: 0,
      stdout: `{"slice":177229080,"period":{"from":"2026-02-28T15:00:00.000Z",`
        + `"to":"2026-02-28T15:00:10.000Z"},"final":true,"partial":false,"pending":0,`
        + `"reads":{"events":36,"top":{"places":[`
        + `{"title":"달빛 12화","low":20,"high":25,"lead":"certain"},`
        + `{"title":"탑 3화","low":10,"high":15,"lead":"certain"}],"others_at_most":5},`
        + `"rising":null},"likes":{"events":5,"top":{"places":[`
        + `{"title":"탑 3화","low":5,"high":5,"lead":"certain"}],"others_at_most":0},`
        + `"rising":null}}`
        + "\n",
    }
  })
}

test "rounding one chart doesn't change the later counts" with scenarios {
  with_tool(() => {
    input = reads_at("a@01 ".repeat(6) + "a@11 ".repeat(4) + "a@21 ".repeat(11) + "a@31")
    ran = run_command("--event-time --window 2 --rise 1 --round 5", input: input)
    expect ran.exit_code == 0
      and describe(ran.stdout) == [
        "#0, 0s to 10s: 6 [a 5-10, others 0]",
        "#1, 0s to 20s: 10 [a 10, others 0]",
        "#2, 10s to 30s: 15 [a 15, others 0]",
        "#3, 20s to 40s: 12 [a 10-15, others 0]",
      ]
  })
}

test "rounding one chart doesn't change the later gains" with scenarios {
  with_tool(() => {
    input = reads_at("a@01 ".repeat(10) + "a@12 ".repeat(4) + "a@22 ".repeat(11) + "a@32")
    ran = run_command("--event-time --window 2 --rise 1 --round 5", input: input)
    expect ran.exit_code == 0
      and describe(ran.stdout) == [
        "#0, 0s to 10s: 10 [a 10, others 0]",
        "#1, 0s to 20s: 14 [a 10-15, others 0]",
        "#2, 10s to 30s: 15 [a 15, others 0] rising [a 5-10, others 0]{no_likes_rising}",
        "#3, 20s to 40s: 12 [a 10-15, others 0]",
      ]
  })
}

test "the same titles are listed in the same order, however they're rounded" with scenarios {
  (arguments, reads, board) = each(
    ("--top 1 --round 100", "b@01 b@01 b@01 a@02 a@02 a@02", "6 [a 0-100?, others 100]"),
    (
      "--counters 1 --capacity 2 --round 10",
      "z@01 z@01 z@01 z@01 m@02 m@02 m@02 a@03",
      "8 [z 0-10?, a 0-10?, others 10]",
    ),
    ("--round 1", "a@01 a@01 a@01 b@02 b@02", "5 [a 3, b 2, others 0]"),
    ("--round {Int.max_value()}", "a@01", "1 [a 0-{Int.max_value()}?, others 0]"),
  )
  with_tool(() => {
    ran = run_command("--event-time {arguments}", input: reads_at(reads))
    expect ran.exit_code == 0 and describe(ran.stdout) == ["#0, 0s to 10s: {board}"]
  })
}

test "a publishing program's chart is rounded, and the log isn't" with scenarios {
  with_tool(() => {
    install_upload()
    input = event_at("a", "2026-03-01T00:00:01+09:00", "like").repeat(7)
      + "\{\"kind\":\"like\",\"title\":\"a\"}\n".repeat(3)
    ran = run_command("--event-time --publish upload --round 4", input: input)
    expect ran.exit_code == 1 and ran.stderr.ends_with("lines rejected in all: 3\n")
    expect describe(Exec.stdin_of(0)) == ["#0, 0s to 10s: 0 [others 0]; likes 7 [a 4-8, others 0]"]
  })
}

// The rest of this file compares the printed chart with a plain count of the same input.
table Episode | title: Str {
  blade       | "검"
  moon        | "달빛"
  tower       | "탑"
}

type Line = read(Episode) | like(Episode) | blank | bad

fn Line.text(self) -> Text {
  match self {
    :read(episode) => reads_of(episode.title)
    :like(episode) => "\{\"title\":\"{episode.title}\",\"kind\":\"like\"}\r\n"
    :blank => "\n"
    :bad => "\{}\n"
  }
}

// Episodes are declared in the order of their titles, and the sort keeps that order for a tie.
fn top_two(step: Step, count_of: fn(Episode) -> Int) -> Ranking {
  order = Episode.all.sorted_by(episode => -count_of(episode))
  var places = List<Place>()
  for at, episode in order[..2] {
    count = count_of(episode)
    if count == 0 { break }
    low = nearest_multiple(count, step, -1)
    next_high = nearest_multiple(count_of(order[at + 1]), step, 1)
    places.push(Place {
      title: episode.title,
      low,
      high: nearest_multiple(count, step, 1),
      lead: if low > next_high { :certain } else { :too_close },
    })
  }

  Ranking { places, others_at_most: nearest_multiple(count_of(order[2]), step, 1) }
}

type Step = Int where 1 <= it <= 5

fn nearest_multiple(count: Int, step: Step, direction: Int) -> Int {
  var multiple = count
  while multiple % step != 0 { multiple += direction }
  multiple
}

type ReadSize = Int where 1 <= it <= 100

test "the chart is exact, however the input is split into reads" (
  lines: [Line; 12],
  read_size: ReadSize,
) with scenarios {
  set_time_limit(120s)
  with_tool(() => {
    process = start_command("--top 2 --slice 1h")
    for chunk in lines.map(line => line.text()).join("").bytes.chunks(read_size) {
      process.type_bytes(chunk)
      _ = tasks.sleep(100ms)
    }

    process.close_input()
    rejected = lines.count(line => line is :bad)
    expect process.wait_for_exit(1s) == min(rejected, 1)
    chart = only_chart(process.stdout())
    expect chart.is_final and chart.pending == 0
    expect chart.reads.events == lines.count(line => line is :read(_))
    expect chart.likes.events == lines.count(line => line is :like(_))
    expect chart.reads.top == top_two(1, episode => lines.count(line => line == :read(episode)))
    expect chart.likes.top == top_two(1, episode => lines.count(line => line == :like(episode)))
    if lines.find(:bad) is some(at) {
      expect process.stderr().contains("trending: line {at + 1}: ")
      expect process.stderr().ends_with("trending: lines rejected in all: {rejected}\n")
    } else {
      expect process.stderr() == ""
    }
  })
}

test "a rounded chart agrees with a plain count" (lines: [Line; 30], step: Step) with scenarios {
  set_time_limit(120s)
  with_tool(() => {
    input = lines.map(line => line.text()).join("")
    ran = run_command("--top 2 --slice 1h --round {step}", input: input)
    chart = only_chart(ran.stdout)
    expect chart.reads.events == lines.count(line => line is :read(_))
    expect chart.likes.events == lines.count(line => line is :like(_))
    expect chart.reads.top == top_two(step, episode => lines.count(line => line == :read(episode)))
    expect chart.likes.top == top_two(step, episode => lines.count(line => line == :like(episode)))
  })
}
