// Which charts have risers, and where the input begins with --event-time.
import tasks
import server/scenarios { run_command, start_command }
import ../ranking { Place }
import ./harness {
  charts_in, describe, describe_board, event_at, midnight, no_likes_rising, reads_at, reads_of,
  steady_feed, with_tool,
}

with scenarios

test "the final chart doesn't say that nothing is rising" {
  with_tool(() => {
    process = start_command("--window 4 --rise 1")
    for (pause, reads) in [(1s, 100), (10s, 200), (10s, 100)] {
      _ = tasks.sleep(pause)
      process.type_text(reads_of("b").repeat(reads))
    }

    _ = tasks.sleep(1s)
    process.close_input()
    expect process.wait_for_exit(1s) == 0
    [_, whole, last] = charts_in(process.stdout()) else panic("expected three charts")
    expect whole.reads.rising?.places == [Place { title: "b", low: 100, high: 100, lead: :certain }]
    expect last.is_final
    expect last.reads.top.places == [Place { title: "b", low: 400, high: 400, lead: :certain }]
    expect last.reads.rising is none and last.likes.rising is none
    expect process.stdout().lines()[2].count(`"rising":null`) == 2
  })
}

test "with a window of 11, risers compare two slices with the two before them" {
  with_tool(() => {
    var input = steady_feed([1], 10)
    for minute, likes in [0, 1, 2, 2, 0] {
      at = midnight + 1m * (minute + 1) + 15s
      input += event_at("a", "{at}") + event_at("b", "{at + 1s}", "like").repeat(likes)
    }

    ran = run_command("--event-time --slice 1m --window 11", input: input)
    charts = charts_in(ran.stdout)
    expect ran.exit_code == 0
      and charts.map(chart => chart.slice - 29_538_180) == [0, 1, 2, 3, 4, 5]
    expect charts.map(chart => "{describe_board(chart.reads)}; {describe_board(chart.likes)}") == [
      "10 [a 10, others 0]; 0 [others 0]",
      "11 [a 11, others 0]; 0 [others 0]",
      "12 [a 12, others 0]; 1 [b 1, others 0]",
      "13 [a 13, others 0]; 3 [b 3, others 0]",
      "14 [a 14, others 0] rising [others 0]; 5 [b 5, others 0] rising [b 3, others 0]",
      "15 [a 15, others 0]; 5 [b 5, others 0]",
    ]
  })
}

test "there are no risers until both periods lie after the slices of the first ten events" {
  with_tool(() => {
    input = reads_at("a@09 a@13 a@14 b@15 a@23 b@24 b@25 b@26 c@27 a@30")
    ran = run_command("--event-time --window 4 --rise 1 --top 1", input: input)
    expect ran.exit_code == 0
      and describe(ran.stdout) == [
        "#0, 0s to 10s: 1 [a 1, others 0]",
        "#1, 0s to 20s: 4 [a 3, others 1]",
        "#2, 0s to 30s: 9 [a 4?, others 4]",
        "#3, 0s to 40s: 10 [a 5, others 4]",
      ]
  })
}

test "nothing rises in a steady feed that begins with a straggler" {
  set_time_limit(120s)
  with_tool(() => {
    input =
      event_at("a", "{midnight - 2m}") + steady_feed(List.filled_by(140, second => second), 10)
    charts = charts_in(run_command("--event-time", input: input).stdout)
    expect charts.filter_map(chart => chart.reads.rising?.places) == [[]]
  })
}

test "a straggler on the first line gets its charts, but doesn't begin the input" {
  with_tool(() => {
    input = event_at("b", "{midnight - 25s}") + steady_feed(List.filled_by(50, second => second))
    ran = run_command("--event-time --window 4 --rise 1", input: input)
    expect ran.exit_code == 0
      and describe(ran.stdout) == [
        "#-3, -30s to -20s: 1 [b 1, others 0]",
        "#-2, -30s to -10s: 1 [b 1, others 0]",
        "#-1, -30s to 0s: 1 [b 1, others 0]",
        "#0, -30s to 10s: 11 [a 10, b 1, others 0]",
        "#1, -20s to 20s: 20 [a 20, others 0]",
        "#2, -10s to 30s: 30 [a 30, others 0] rising [others 0]{no_likes_rising}",
        "#3, 0s to 40s: 40 [a 40, others 0] rising [others 0]{no_likes_rising}",
        "#4, 10s to 50s: 40 [a 40, others 0]",
      ]
  })
}

test "the tenth event can begin the input" {
  with_tool(() => {
    input =
      event_at("b", "{midnight - 15s}").repeat(9) + steady_feed([9, 12, 15, 22, 23, 24, 25, 26, 32])
    ran = run_command("--event-time --window 2 --rise 1", input: input)
    expect ran.exit_code == 0
      and describe(ran.stdout) == [
        "#-2, -20s to -10s: 9 [b 9, others 0]",
        "#-1, -20s to 0s: 9 [b 9, others 0]",
        "#0, -10s to 10s: 1 [a 1, others 0]",
        "#1, 0s to 20s: 3 [a 3, others 0]",
        "#2, 10s to 30s: 7 [a 7, others 0] rising [a 3, others 0]{no_likes_rising}",
        "#3, 20s to 40s: 6 [a 6, others 0]",
      ]
  })
}

test "the eleventh event can't begin the input" {
  with_tool(() => {
    input = event_at("b", "{midnight - 5s}").repeat(10) + steady_feed([9, 12, 15, 22])
    ran = run_command("--event-time --window 2 --rise 1", input: input)
    expect ran.exit_code == 0
      and describe(ran.stdout) == [
        "#-1, -10s to 0s: 10 [b 10, others 0]",
        "#0, -10s to 10s: 11 [b 10, a 1, others 0]",
        "#1, 0s to 20s: 3 [a 3, others 0] rising [a 1, others 0]{no_likes_rising}",
        "#2, 10s to 30s: 3 [a 3, others 0]",
      ]
  })
}

test "blank and rejected lines aren't among the first ten events" {
  with_tool(() => {
    input = event_at("b", "{midnight - 5s}").repeat(9)
      + "\n"
      + reads_of("b")
      + steady_feed([9, 12, 15, 22, 23, 24, 32])
    ran = run_command("--event-time --window 2 --rise 1", input: input)
    expect ran.exit_code == 1 and ran.stderr.contains(`"at"`)
    expect describe(ran.stdout) == [
      "#-1, -10s to 0s: 9 [b 9, others 0]",
      "#0, -10s to 10s: 10 [b 9, a 1, others 0]",
      "#1, 0s to 20s: 3 [a 3, others 0]",
      "#2, 10s to 30s: 5 [a 5, others 0] rising [a 1, others 0]{no_likes_rising}",
      "#3, 20s to 40s: 4 [a 4, others 0]",
    ]
  })
}
