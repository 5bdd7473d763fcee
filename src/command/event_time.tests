// With --event-time, which slice an event joins, when a slice closes, and what its chart has.
import tasks
import server/scenarios { CommandResult, run_command, start_command }
import ./harness {
  charts_in, describe, event_at, events_by_chart, reads_at, reads_of, steady_feed, with_tool,
}

with scenarios

test "without --event-time, an event's time is ignored" {
  with_tool(() => {
    ran = run_command("", input: `{"kind":"read","title":"a","at":"soon"}`)
    expect ran.exit_code == 0 and charts_in(ran.stdout).map(chart => chart.reads.events) == [1]
  })
}

test "with --event-time, slices begin at midnight, in whatever zone it's written" {
  with_tool(() => {
    input = event_at("달빛 11화", "2026-02-28T23:59:55+09:00")
      + event_at("달빛 11화", "2026-02-28T14:59:59.999999Z")
      + event_at("달빛 12화", "2026-03-01T00:00:00+09:00")
      + event_at("달빛 12화", "2026-02-28T15:00:04Z", "like")
      + event_at("달빛 12화", "2026-03-01T00:00:10+09:00")
    ran = run_command("--event-time --window 2", input: input)
    expect ran.exit_code == 0 and ran.stderr == ""
    expect ran.stdout.starts_with(
      `{"slice":177229079,"period":{"from":"2026-02-28T14:59:50.000Z",`
        + `"to":"2026-02-28T15:00:00.000Z"},"final":false,"partial":false,"pending":0,`
    )
    expect describe(ran.stdout) == [
      "#-1, -10s to 0s: 2 [달빛 11화 2, others 0]",
      "#0, -10s to 10s: 3 [달빛 11화 2, 달빛 12화 1, others 0]; likes 1 [달빛 12화 1, others 0]",
      "#1, 0s to 20s: 2 [달빛 12화 2, others 0]; likes 1 [달빛 12화 1, others 0]",
    ]
  })
}

test "a time may be written in several ways, and a line may end in CR LF" {
  with_tool(() => {
    input = [
      `{"kind":"read","title":"a","at":"2026-03-01 00:00:01+09"}`,
      `{"user":7,"at":"2026-03-01T00:00:02+0900","title":"a","kind":"like"}`,
      `{"kind":"read","title":"a","at":"2026-02-28T15:00:09.9999999Z"}`,
    ].join("\r\n")
    ran = run_command("--event-time", input: input)
    expect ran.exit_code == 0
      and describe(ran.stdout) == ["#0, 0s to 10s: 2 [a 2, others 0]; likes 1 [a 1, others 0]"]
  })
}

test "an event is judged by the clock when it's read, and not when the worker started" {
  with_tool(() => {
    process = start_command("--event-time --lateness 5s --slice 1h")
    _ = tasks.sleep(1m)
    process.type_text(event_at("a", "{Clock.now() + 4s}") + event_at("b", "{Clock.now() + 6s}"))
    process.close_input()
    expect process.wait_for_exit(1s) == 1 and events_by_chart(process) == [1]
    expect process.stderr().starts_with(`trending: line 2: "at": can't be more than 5s ahead`)
  })
}

test "a slice stays open for the lateness, even if that's longer than a slice" {
  with_tool(() => {
    input = reads_at("a@01 b@24 a@02 b@25 a@03")
    ran = run_command("--event-time --window 3 --lateness 15s", input: input)
    expect ran.exit_code == 0
      and describe(ran.stdout) == [
        "#0, 0s to 10s: 2 [a 2, others 0]",
        "#1, 0s to 20s: 3 [a 3, others 0]",
        "#2, 0s to 30s: 5 [a 3, b 2, others 0]",
      ]
  })
}

test "a straggler joins its slice in later charts, and can make their period longer" {
  with_tool(() => {
    input = reads_at("a@05 b@11.999 a@09 b@12 a@08") + event_at("c", "2026-02-28T23:59:59+09:00")
    ran = run_command("--event-time --window 3", input: input)
    expect ran.exit_code == 0
      and describe(ran.stdout)
        == ["#0, 0s to 10s: 2 [a 2, others 0]", "#1, -10s to 20s: 6 [a 3, b 2, c 1, others 0]"]
  })
}

test "a straggler that no later chart can cover is lost" {
  with_tool(() => {
    input = reads_at("a@01 b@20 c@09.999 d@10")
    ran = run_command("--event-time --window 2 --lateness 0s", input: input)
    expect describe(ran.stdout) == [
      "#0, 0s to 10s: 1 [a 1, others 0]",
      "#1, 0s to 20s: 1 [a 1, others 0]",
      "#2, 10s to 30s: 2 [b 1?, d 1, others 0]",
    ]
    expect ran.exit_code == 1
      and ran.stderr.lines() == [
        "trending: lines that expired before any chart counted them: 1",
        "trending: lines lost in all: 1",
      ]
  })
}

test "slices with an empty window get no chart, even 56 years of them" {
  with_tool(() => {
    input = event_at("a", "1970-01-01T00:00:00Z") + reads_at("b@00")
    ran = run_command("--event-time --window 2", input: input)
    expect ran.exit_code == 0
      and describe(ran.stdout) == [
        "#-177229080, -1772290800s to -1772290790s: 1 [a 1, others 0]",
        "#-177229079, -1772290800s to -1772290780s: 1 [a 1, others 0]",
        "#0, -10s to 10s: 1 [b 1, others 0]",
      ]
  })
}

test "blank and rejected lines close no slice" {
  with_tool(() => {
    input = reads_at("a@01")
      + reads_of("a")
      + event_at("a", "2026-03-01T00:00:02")
      + `{"kind":"read","title":"a","at":1772290802000}`
      + "\n"
      + event_at("a", "1969-12-31T23:59:59Z")
      + event_at("a", "2999-01-01T00:00:00Z")
      + event_at("", "2026-04-01T00:00:00Z")
      + "\n"
      + reads_at("a@03")
    ran = run_command("--event-time", input: input)
    expect describe(ran.stdout) == ["#0, 0s to 10s: 2 [a 2, others 0]"]
    expect ran.exit_code == 1
      and ran.stderr.lines() == [
        "trending: line 2: \"at\": is needed (6 rejected from this line on)",
        "trending: lines rejected in all: 6",
      ]
  })
}

test "with --event-time and no event, there's no chart" {
  with_tool(() => {
    expect run_command("--event-time", input: "\n") == CommandResult { exit_code: 0 }
    ran = run_command("--event-time", input: reads_of("a"))
    expect ran.exit_code == 1 and ran.stdout == "" and ran.stderr.contains(`"at"`)
  })
}

test "a title that lost its slot in one slice has a wider range in later charts" {
  with_tool(() => {
    input = reads_at("a@01 a@01 a@01 b@02 c@03 b@12 b@13")
    ran = run_command("--event-time --counters 1 --capacity 2", input: input)
    expect ran.exit_code == 0
      and describe(ran.stdout) == [
        "#0, 0s to 10s: 5 [a 3, c 1-2?, others 1]",
        "#1, 0s to 20s: 7 [a 3?, b 2-3?, c 1-2?, others 1]",
      ]
  })
}

test "a hiccup in a steady feed changes no chart" {
  set_time_limit(120s)
  with_tool(() => {
    arguments = "--event-time --window 6 --rise 1"
    seconds = List.filled_by(80, second => Int(second))
    process = start_command(arguments)
    for second in seconds {
      if second == 50 {
        expect events_by_chart(process) == [100, 200]
        process.type_text(steady_feed(seconds[30..50], 10))
      }

      if not (30 <= second < 50) { process.type_text(steady_feed([second], 10)) }
      _ = tasks.sleep(1s)
    }

    process.close_input()
    expect process.wait_for_exit(1s) == 0
    output = process.stdout()
    expect run_command(arguments, input: steady_feed(seconds, 10)).stdout == output
    charts = charts_in(output)
    expect charts.map(chart => chart.reads.events) == [100, 200, 300, 400, 500, 600, 600, 600]
    expect charts.map(chart => chart.reads.rising?.places.size) == [none, none, 0, 0, 0, 0, 0, none]
  })
}
