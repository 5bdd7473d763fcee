// These tests run the real main on a simulated machine.
import exec
import system
import tasks
import unicode
import server/scenarios { CommandResult, run_command, start_command }
import ./ranking { Place, Ranking }
import ./command/harness {
  charts_in, describe, describe_board, event_at, events_by_chart, install_upload, midnight,
  no_likes_rising, only_chart, reads_at, reads_of, with_tool,
}

test "a short input gets one chart, even if its last line has no ending" with scenarios {
  with_tool(() => {
    ran = run_command("", input: reads_of("달빛 탑 달빛") + `{"kind":"like","title":"탑"}`)
    expect ran.exit_code == 0 and ran.stderr == ""
    chart = only_chart(ran.stdout)
    expect chart.reads.top.places == [
      Place { title: "달빛", low: 2, high: 2, lead: :certain },
      Place { title: "탑", low: 1, high: 1, lead: :certain },
    ]
    expect chart.likes.top.places == [Place { title: "탑", low: 1, high: 1, lead: :certain }]
  })
}

test "an empty input gets an empty chart" with scenarios {
  with_tool(() => {
    ran = run_command("")
    expect ran.exit_code == 0 and charts_in(ran.stdout).map(chart => chart.reads.events) == [0]
  })
}

test "an event is in the slice in which its line ends" with scenarios {
  with_tool(() => {
    process = start_command("--slice 10s --window 1")
    process.type_text(reads_of("a b") + `{"kind":"read",`)
    _ = tasks.sleep(15s)
    expect events_by_chart(process) == [2]
    process.type_text(`"title":"c"}` + "\n")
    _ = tasks.sleep(10s)
    process.close_input()
    expect process.wait_for_exit(1s) == 0
    expect events_by_chart(process) == [2, 1, 0]
  })
}

test "a chart's period is the time that its slices cover" with scenarios {
  with_tool(() => {
    process = start_command("--window 2")
    _ = tasks.sleep(35.5s)
    process.close_input()
    expect process.wait_for_exit(1s) == 0
    periods = charts_in(process.stdout()).map(chart => chart.period)
    started = periods[0].from
    expect (Clock.now() - started).seconds() == 35
    expect periods.map(
      period => ((period.from - started).seconds(), (period.to - started).seconds())
    ) == [(0, 10), (0, 20), (10, 30), (20, 35)]
  })
}

test "bad lines are reported, and the rest are still counted" with scenarios {
  with_tool(() => {
    input = reads_of("a") + "\n\{}\n" + reads_of("{"x".repeat(200_000)} a")
    ran = run_command("--counters 1", input: input)
    expect ran.exit_code == 1
    expect ran.stderr.lines() == [
      "trending: line 3: \"kind\": is needed (2 rejected by this counter)",
      "trending: lines rejected in all: 2",
    ]
    expect charts_in(ran.stdout).map(chart => (chart.reads.events, chart.pending)) == [(2, 0)]
  })
}

test "titles that were cut inside an emoji don't add up to one title" with scenarios {
  with_tool(() => {
    ran = run_command("", input: reads_of(`a\ud83d a\ud83e a\ufffd b b`))
    expect charts_in(ran.stdout)[0].reads.top.places == [
      Place { title: "b", low: 2, high: 2, lead: :certain },
      Place { title: "a\u{fffd}", low: 1, high: 1, lead: :certain },
    ]
    expect ran.exit_code == 1 and ran.stderr.ends_with("lines rejected in all: 2\n")
  })
}

test "a title may have 512 bytes once its escapes are read, and other fields may have more"
    with scenarios {
  input = each(
    reads_of("x".repeat(512)),
    reads_of("달".repeat(170) + "ab"),
    reads_of(`\ub2ec`.repeat(170) + "ab"),
    `{"kind":"read","title":"탑 3화","referrer":"` + "r".repeat(2000) + `"}` + "\n",
  )
  with_tool(() => {
    install_upload()
    expect run_command("--publish upload", input: input) == CommandResult { exit_code: 0 }
    expect charts_in(Exec.stdin_of(0))[0].reads.events == 1
  })
}

test "an event with a longer title is rejected, and the rest are still counted" with scenarios {
  (kind, title) =
    each(("read", "x".repeat(513)), ("like", "달".repeat(171)), ("read", "x".repeat(65_000)))
  with_tool(() => {
    long = "\{\"kind\":\"{kind}\",\"title\":\"{title}\"}\n"
    ran = run_command("--counters 1", input: reads_of("탑") + long + reads_of("탑"))
    expect ran.exit_code == 1
    expect ran.stderr.lines() == [
      "trending: line 2: \"title\": can't be over 512 bytes (1 rejected by this counter)",
      "trending: lines rejected in all: 1",
    ]
    chart = only_chart(ran.stdout)
    expect chart.reads.top.places == [Place { title: "탑", low: 2, high: 2, lead: :certain }]
    expect chart.reads.events == 2 and chart.likes.events == 0
  })
}

test "a line at the limit is judged the same if its line feed comes in a later read"
    with scenarios {
  with_tool(() => {
    process = start_command("--counters 1")
    for size in [65_536, 65_537] {
      process.type_text(`{"kind":"read","title":"a"}`.pad_end(size))
      _ = tasks.sleep(1s)
      process.type_text("\n")
    }

    process.close_input()
    expect process.wait_for_exit(1s) == 1 and events_by_chart(process) == [1]
    expect process.stderr().lines() == [
      "trending: line 2: the line is too long (1 rejected by this counter)",
      "trending: lines rejected in all: 1",
    ]
  })
}

fn options_for(arguments: Str) -> Options {
  words: List<Text> = arguments.words().map(word => copy word)
  with Env = system.FakeEnv { arguments: words } { cli.read<Options>("trending") }
}

fn settings_for(arguments: Str) -> Settings { options_for(arguments).settings() }

test "the defaults are those in README.md" {
  expect settings_for("") == Settings {
    counters: 4,
    capacity: 1000,
    slice: 10s,
    length: 60,
    grace: 2s,
    rules: Rules { max_places: 10, rise_slices: 6 },
  }
}

test "--rise is a tenth of the window by default, rounded up" {
  (window, rise) = each((1, 1), (2, 1), (10, 1), (11, 2), (1000, 100))
  expect settings_for("--window {window}").rules.rise_slices == rise
}

test "--grace is a fifth of a slice by default" {
  (slice, grace) = each(("1ms", 200us), ("1s", 200ms), ("1h", 12m))
  expect settings_for("--slice {slice}").grace == grace
}

test "--lateness is a fifth of a slice by default, and may be from 0 to the window's duration" {
  (arguments, lateness) =
    each(("", 2s), ("--slice 1h", 12m), ("--lateness 0s", 0s), ("--window 2 --lateness 20s", 20s))
  expect options_for("--event-time {arguments}").event_settings().lateness == lateness
}

test "each option sets its own setting" {
  expect settings_for(
    "--counters 2 --capacity 3 --slice 5s --window 14 --rise 7 --grace 0s --top 9"
  )
    == Settings {
      counters: 2,
      capacity: 3,
      slice: 5s,
      length: 14,
      grace: 0s,
      rules: Rules { max_places: 9, rise_slices: 7 },
    }
}

test "a counter tracks only as many titles as --capacity says" with scenarios {
  with_tool(() => {
    ran = run_command("--counters 1 --capacity 2", input: reads_of("a a a b c"))
    expect charts_in(ran.stdout)[0].reads.top.places == [
      Place { title: "a", low: 3, high: 3, lead: :certain },
      Place { title: "c", low: 1, high: 2, lead: :too_close },
    ]
  })
}

test "the largest options work" with scenarios {
  most = Int.max_value()
  with_tool(() => {
    arguments = "--top {most} --capacity {most} --window {most} --rise {most / 2} --slice 99999999h"
    ran = run_command(arguments, input: reads_of("a b"))
    expect ran.exit_code == 0 and charts_in(ran.stdout)[0].reads.top.places.size == 2
  })
}

test "a wrong option is refused" with scenarios {
  (arguments, message) = each(
    ("--counters 0", "--counters"),
    ("--counters 254", "--counters"),
    ("--capacity 0", "--capacity"),
    ("--slice 0s", "at least 1ms"),
    ("--window 0", "--window"),
    ("--top 0", "--top"),
    ("--round 0", "--round"),
    ("--round=-5", "--round"),
    ("--round 2.5", "--round"),
    ("--round ten", "--round"),
    ("--window 5 --rise 3", "more than half"),
    ("--slice 1s --grace 1s", "shorter than"),
    ("--rise 0", "--rise"),
    ("--grace=-1s", "--grace"),
    ("--lateness 1s", "needs --event-time"),
    ("--event-time --lateness=-1s", "--lateness"),
    ("--event-time --window 2 --lateness 21s", "--lateness"),
  )
  with_tool(() => {
    ran = run_command(arguments)
    expect ran == CommandResult { exit_code: 2, stderr: ran.stderr }
      and ran.stderr.contains(message)
  })
}

test "the largest options work with --event-time" with scenarios {
  most = Int.max_value()
  with_tool(() => {
    arguments =
      "--event-time --window {most} --rise {most / 2} --slice 99999999h --lateness 99999999h"
    ran = run_command(arguments, input: event_at("a", "9999-12-31T23:59:59Z") + reads_at("b@00"))
    expect ran.exit_code == 0 and charts_in(ran.stdout).map(chart => chart.reads.events) == [2]
  })
}

test "both modes reject the same lines, and each says whose rejections it has added up"
    with scenarios {
  (arguments, whose) =
    each(("--counters 1", "by this counter"), ("--event-time", "from this line on"))
  with_tool(() => {
    input = reads_at("a@01")
      + "\n"
      + reads_at(`a\ud83d@02`)
      + event_at("a", "{midnight + 3s}", "share")
      + reads_at("a@04")
    ran = run_command(arguments, input: input)
    expect ran.exit_code == 1
    expect charts_in(ran.stdout).map(chart => describe_board(chart.reads)) == ["2 [a 2, others 0]"]
    [first, total] = ran.stderr.lines() else panic("expected two messages")
    expect first.starts_with("trending: line 3: ") and first.ends_with(" (2 rejected {whose})")
    expect total == "trending: lines rejected in all: 2"
  })
}

test "--round widens a range to multiples, and leaves `events` alone" with scenarios {
  with_tool(() => {
    ran = run_command("--round 10", input: reads_of("a").repeat(23))
    expect ran.exit_code == 0 and ran.stderr == ""
    chart = only_chart(ran.stdout)
    expect chart.is_final and describe_board(chart.reads) == "23 [a 20-30, others 0]"
  })
}

test "a lead isn't certain if the published ranges overlap" with scenarios {
  with_tool(() => {
    ran = run_command("--round 10", input: reads_of("b").repeat(23) + reads_of("a").repeat(21))
    expect describe_board(charts_in(ran.stdout)[0].reads) == "44 [b 20-30?, a 20-30, others 0]"
  })
}

// A whole command has no way to stall a counter, so this joins the worker to its publisher by hand.
test "a late counter's chart is rounded, except for `pending`" {
  options = options_for("--round 10")
  with Stdout = system.FakeStdout.new(),
      Log = system.FakeLog.new(),
      Exec = exec.FakeExec.new(),
      Messages = Backlog.new(),
      ExitCode = Worst {} {
    _ = arrival_time_worker.run(
      options.settings(),
      () => 0,
      step => {
        _ = tasks.sleep(1s)
        step += 1
        titles = try ["a ".repeat(28), "late late late"].get(step - 1)
        Lines.new(1, reads_of(titles).trim().bytes)
      },
      (edit tally, batch) => {
        // The first counter is still busy when the late lines come, so another one gets them.
        _ = tasks.sleep(if batch.bytes.contains("late") { 15s } else { 2s })
        tally.add_batch(batch)
      },
      chart => publish(chart, options),
    )

    chart = charts_in(Stdout.out.utf8_lossy())[0]
    expect chart.is_partial and chart.pending == 3
    expect describe_board(chart.reads) == "28 [a 20-40, others 10]"
  }
}

test "reads, likes and `others_at_most` are rounded, and a multiple stays as it is" with scenarios {
  with_tool(() => {
    input = event_at("달빛 12화", "2026-03-01T00:00:01+09:00").repeat(23)
      + event_at("탑 3화", "2026-03-01T00:00:02+09:00").repeat(11)
      + event_at("검 7화", "2026-03-01T00:00:03+09:00").repeat(2)
      + event_at("탑 3화", "2026-03-01T00:00:04+09:00", "like").repeat(5)
    expect run_command("--event-time --top 2 --round 5", input: input) == CommandResult {
      exit_code: 0,
      stdout: `{"slice":177229080,"period":{"from":"2026-02-28T15:00:00.000Z",`
        + `"to":"2026-02-28T15:00:10.000Z"},"final":true,"partial":false,"pending":0,`
        + `"reads":{"events":36,"top":{"places":[`
        + `{"title":"달빛 12화","low":20,"high":25,"lead":"certain"},`
        + `{"title":"탑 3화","low":10,"high":15,"lead":"certain"}],"others_at_most":5},`
        + `"rising":null},"likes":{"events":5,"top":{"places":[`
        + `{"title":"탑 3화","low":5,"high":5,"lead":"certain"}],"others_at_most":0},`
        + `"rising":null}}`
        + "\n",
    }
  })
}

test "rounding one chart doesn't change the later counts" with scenarios {
  with_tool(() => {
    input = reads_at("a@01 ".repeat(6) + "a@11 ".repeat(4) + "a@21 ".repeat(11) + "a@31")
    ran = run_command("--event-time --window 2 --rise 1 --round 5", input: input)
    expect ran.exit_code == 0
      and describe(ran.stdout) == [
        "#0, 0s to 10s: 6 [a 5-10, others 0]",
        "#1, 0s to 20s: 10 [a 10, others 0]",
        "#2, 10s to 30s: 15 [a 15, others 0]",
        "#3, 20s to 40s: 12 [a 10-15, others 0]",
      ]
  })
}

test "rounding one chart doesn't change the later gains" with scenarios {
  with_tool(() => {
    input = reads_at("a@01 ".repeat(10) + "a@12 ".repeat(4) + "a@22 ".repeat(11) + "a@32")
    ran = run_command("--event-time --window 2 --rise 1 --round 5", input: input)
    expect ran.exit_code == 0
      and describe(ran.stdout) == [
        "#0, 0s to 10s: 10 [a 10, others 0]",
        "#1, 0s to 20s: 14 [a 10-15, others 0]",
        "#2, 10s to 30s: 15 [a 15, others 0] rising [a 5-10, others 0]{no_likes_rising}",
        "#3, 20s to 40s: 12 [a 10-15, others 0]",
      ]
  })
}

test "the same titles are listed in the same order, however they're rounded" with scenarios {
  (arguments, reads, board) = each(
    ("--top 1 --round 100", "b@01 b@01 b@01 a@02 a@02 a@02", "6 [a 0-100?, others 100]"),
    (
      "--counters 1 --capacity 2 --round 10",
      "z@01 z@01 z@01 z@01 m@02 m@02 m@02 a@03",
      "8 [z 0-10?, a 0-10?, others 10]",
    ),
    ("--round 1", "a@01 a@01 a@01 b@02 b@02", "5 [a 3, b 2, others 0]"),
    ("--round {Int.max_value()}", "a@01", "1 [a 0-{Int.max_value()}?, others 0]"),
  )
  with_tool(() => {
    ran = run_command("--event-time {arguments}", input: reads_at(reads))
    expect ran.exit_code == 0 and describe(ran.stdout) == ["#0, 0s to 10s: {board}"]
  })
}

test "a publishing program's chart is rounded, and the log isn't" with scenarios {
  with_tool(() => {
    install_upload()
    input = event_at("a", "2026-03-01T00:00:01+09:00", "like").repeat(7)
      + "\{\"kind\":\"like\",\"title\":\"a\"}\n".repeat(3)
    ran = run_command("--event-time --publish upload --round 4", input: input)
    expect ran.exit_code == 1 and ran.stderr.ends_with("lines rejected in all: 3\n")
    expect describe(Exec.stdin_of(0)) == ["#0, 0s to 10s: 0 [others 0]; likes 7 [a 4-8, others 0]"]
  })
}

// This is "달빛 12화" in decomposed Hangul.
const decomposed_moon = "\u{1103}\u{1161}\u{11af}\u{1107}\u{1175}\u{11be} 12\u{1112}\u{116a}"

test "a title's composed and decomposed reads add up, under its composed form" with scenarios {
  arguments = each("", "--event-time")
  with_tool(() => {
    input = event_at("달빛 12화", "{midnight}").repeat(60)
      + event_at(decomposed_moon, "{midnight}").repeat(40)
      + event_at("탑 3화", "{midnight}").repeat(70)
    ran = run_command(arguments, input: input)
    chart = only_chart(ran.stdout)
    expect ran.exit_code == 0 and chart.is_final
    expect describe_board(chart.reads) == "170 [달빛 12화 100, 탑 3화 70, others 0]"
  })
}

test "escapes are read before a title is composed, and case and width still differ" with scenarios {
  arguments = each("", "--event-time")
  with_tool(() => {
    escaped = `\u1103\u1161\u11af\u1107\u1175\u11be 12\u1112\u116a`
    input = event_at(decomposed_moon, "{midnight + 1s}").repeat(2)
      + event_at("달빛 12화", "{midnight + 2s}").repeat(3)
      + event_at(escaped, "{midnight + 3s}")
      + event_at("탑 3화", "{midnight + 4s}").repeat(4)
      + ["cafe\u{301}", "caf\u{e9}", "Caf\u{e9}", "\u{ff43}af\u{e9}"]
        .map(title => event_at(title, "{midnight + 5s}", "like"))
        .join("")
    chart = only_chart(run_command(arguments, input: input).stdout)
    expect describe_board(chart.reads) == "10 [달빛 12화 6, 탑 3화 4, others 0]"
    expect describe_board(chart.likes)
      == "4 [caf\u{e9} 2, Caf\u{e9} 1?, \u{ff43}af\u{e9} 1, others 0]"
  })
}

test "a title doesn't rise by changing its form, and is ordered by its composed one"
    with scenarios {
  with_tool(() => {
    input = reads_at("a@01").repeat(10)
      + event_at(decomposed_moon, "{midnight + 12s}").repeat(3)
      + event_at("달빛 12화", "{midnight + 22s}").repeat(3)
      + event_at("\u{1110}\u{1161}\u{11b8} 3\u{1112}\u{116a}", "{midnight + 23s}")
      + reads_at("a@32")
    ran = run_command("--event-time --window 2 --rise 1", input: input)
    expect ran.exit_code == 0
      and describe(ran.stdout) == [
        "#0, 0s to 10s: 10 [a 10, others 0]",
        "#1, 0s to 20s: 13 [a 10, 달빛 12화 3, others 0]",
        "#2, 10s to 30s: 7 [달빛 12화 6, 탑 3화 1, others 0] rising [탑 3화 1, others 0]{no_likes_rising}",
        "#3, 20s to 40s: 5 [달빛 12화 3, a 1?, 탑 3화 1, others 0]",
      ]
  })
}

test "the limit of 512 bytes is on a title's composed form" with scenarios {
  arguments = each("--counters 1", "--event-time")
  with_tool(() => {
    syllable = "\u{1103}\u{1161}\u{11af}"
    longest = "달".repeat(170) + "ab"

    // The last has 258 bytes as it's written, and twice as many in NFC.
    titles = [syllable.repeat(170) + "ab", longest, syllable.repeat(171), "\u{958}".repeat(86)]
    ran = run_command(arguments, input: titles.map(title => event_at(title, "{midnight}")).join(""))
    expect charts_in(ran.stdout).map(chart => describe_board(chart.reads))
      == ["2 [{longest} 2, others 0]"]
    expect ran.exit_code == 1
      and ran.stderr.starts_with(`trending: line 3: "title": can't be over 512 bytes (2 rejected`)
  })
}

// Pieces of a title, which compose with their neighbors, change places or change size.
table Piece      | text: Str {
  letter         | "e"
  accented       | "\u{e9}"
  acute          | "\u{301}"
  dot_below      | "\u{323}"
  initial        | "\u{1103}"
  vowel          | "\u{1161}"
  last_consonant | "\u{11af}"
  syllable       | "다"
  angstrom       | "\u{212b}"
  never_composed | "\u{958}"
  long           | "달빛달빛달빛달빛달빛달빛달빛달빛달빛달빛달빛달빛달빛달빛달빛달빛달빛달빛달빛달빛달빛"
}

type Spelling = as_drawn | composed | decomposed

fn Spelling.of(self, title: Str) -> Text {
  match self {
    :as_drawn => title
    :composed => unicode.nfc(title)
    :decomposed => unicode.nfd(title)
  }
}

test "how each read's title is spelled never changes a chart" (
  titles: [List<Piece>; 3],
  spellings: [Spelling; 9],
) with scenarios {
  set_time_limit(120s)
  arguments = each("--counters 1", "--event-time")
  with_tool(() => {
    var mixed = "", composed = ""
    for at, spelling in spellings {
      title = titles[at % 3].map(piece => piece.text).join("")
      mixed.add(event_at(spelling.of(title), "{midnight}"))
      composed.add(event_at(unicode.nfc(title), "{midnight}"))
    }

    ran = run_command(arguments, input: mixed)
    expected = run_command(arguments, input: composed)
    expect ran.exit_code == expected.exit_code
    expect charts_in(ran.stdout).map(chart => chart.reads)
      == charts_in(expected.stdout).map(chart => chart.reads)

    // A title that's far too long may also take its line over 64 KiB, in just one spelling.
    (reason, other_reason) = (`"title": can't be over 512 bytes`, "the line is too long")
    expect ran.stderr.replace(other_reason, reason) == expected.stderr.replace(other_reason, reason)
  })
}

test "a line's limit is on its bytes as they're written, however its title composes"
    with scenarios {
  with_tool(() => {
    input = reads_of(decomposed_moon.replace(" ", "").repeat(3000))
    ran = run_command("--counters 1", input: input)
    expect ran.exit_code == 1 and ran.stderr.starts_with("trending: line 1: the line is too long")
  })
}

// The rest of this file compares the printed chart with a plain count of the same input.
table Episode | title: Str {
  blade       | "검"
  moon        | "달빛"
  tower       | "탑"
}

type Line = read(Episode) | like(Episode) | blank | bad

fn Line.text(self) -> Text {
  match self {
    :read(episode) => reads_of(episode.title)
    :like(episode) => "\{\"title\":\"{episode.title}\",\"kind\":\"like\"}\r\n"
    :blank => "\n"
    :bad => "\{}\n"
  }
}

// Episodes are declared in the order of their titles, and the sort keeps that order for a tie.
fn top_two(step: Step, count_of: fn(Episode) -> Int) -> Ranking {
  order = Episode.all.sorted_by(episode => -count_of(episode))
  var places = List<Place>()
  for at, episode in order[..2] {
    count = count_of(episode)
    if count == 0 { break }
    low = nearest_multiple(count, step, -1)
    next_high = nearest_multiple(count_of(order[at + 1]), step, 1)
    places.push(Place {
      title: episode.title,
      low,
      high: nearest_multiple(count, step, 1),
      lead: if low > next_high { :certain } else { :too_close },
    })
  }

  Ranking { places, others_at_most: nearest_multiple(count_of(order[2]), step, 1) }
}

type Step = Int where 1 <= it <= 5

fn nearest_multiple(count: Int, step: Step, direction: Int) -> Int {
  var multiple = count
  while multiple % step != 0 { multiple += direction }
  multiple
}

type ReadSize = Int where 1 <= it <= 100

test "the chart is exact, however the input is split into reads" (
  lines: [Line; 12],
  read_size: ReadSize,
) with scenarios {
  set_time_limit(120s)
  with_tool(() => {
    process = start_command("--top 2 --slice 1h")
    for chunk in lines.map(line => line.text()).join("").bytes.chunks(read_size) {
      process.type_bytes(chunk)
      _ = tasks.sleep(100ms)
    }

    process.close_input()
    rejected = lines.count(line => line is :bad)
    expect process.wait_for_exit(1s) == min(rejected, 1)
    chart = only_chart(process.stdout())
    expect chart.is_final and chart.pending == 0
    expect chart.reads.events == lines.count(line => line is :read(_))
    expect chart.likes.events == lines.count(line => line is :like(_))
    expect chart.reads.top == top_two(1, episode => lines.count(line => line == :read(episode)))
    expect chart.likes.top == top_two(1, episode => lines.count(line => line == :like(episode)))
    if lines.find(:bad) is some(at) {
      expect process.stderr().contains("trending: line {at + 1}: ")
      expect process.stderr().ends_with("trending: lines rejected in all: {rejected}\n")
    } else {
      expect process.stderr() == ""
    }
  })
}

test "a rounded chart agrees with a plain count" (lines: [Line; 30], step: Step) with scenarios {
  set_time_limit(120s)
  with_tool(() => {
    input = lines.map(line => line.text()).join("")
    ran = run_command("--top 2 --slice 1h --round {step}", input: input)
    chart = only_chart(ran.stdout)
    expect chart.reads.events == lines.count(line => line is :read(_))
    expect chart.likes.events == lines.count(line => line is :like(_))
    expect chart.reads.top == top_two(step, episode => lines.count(line => line == :read(episode)))
    expect chart.likes.top == top_two(step, episode => lines.count(line => line == :like(episode)))
  })
}
