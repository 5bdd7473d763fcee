// What --round changes, and what it leaves alone.
import server/scenarios { CommandResult, run_command }
import ./harness {
  charts_in, describe, describe_board, event_at, install_upload, no_likes_rising, only_chart,
  reads_at, reads_of, with_tool,
}

with scenarios

test "--round widens a range to multiples, and leaves `events` alone" {
  with_tool(() => {
    ran = run_command("--round 10", input: reads_of("a").repeat(23))
    expect ran.exit_code == 0 and ran.stderr == ""
    chart = only_chart(ran.stdout)
    expect chart.is_final and describe_board(chart.reads) == "23 [a 20-30, others 0]"
  })
}

test "a lead isn't certain if the published ranges overlap" {
  with_tool(() => {
    ran = run_command("--round 10", input: reads_of("b").repeat(23) + reads_of("a").repeat(21))
    expect describe_board(charts_in(ran.stdout)[0].reads) == "44 [b 20-30?, a 20-30, others 0]"
  })
}

test "reads, likes and `others_at_most` are rounded, and a multiple stays as it is" {
  with_tool(() => {
    input = event_at("달빛 12화", "2026-03-01T00:00:01+09:00").repeat(23)
      + event_at("탑 3화", "2026-03-01T00:00:02+09:00").repeat(11)
      + event_at("검 7화", "2026-03-01T00:00:03+09:00").repeat(2)
      + event_at("탑 3화", "2026-03-01T00:00:04+09:00", "like").repeat(5)
    expect run_command("--event-time --top 2 --round 5", input: input) == CommandResult {
      exit_code: 0,
      stdout: `{"slice":177229080,"period":{"from":"2026-02-28T15:00:00.000Z",`
        + `"to":"2026-02-28T15:00:10.000Z"},"final":true,"partial":false,"pending":0,`
        + `"reads":{"events":36,"top":{"places":[`
        + `{"title":"달빛 12화","low":20,"high":25,"lead":"certain"},`
        + `{"title":"탑 3화","low":10,"high":15,"lead":"certain"}],"others_at_most":5},`
        + `"rising":null},"likes":{"events":5,"top":{"places":[`
        + `{"title":"탑 3화","low":5,"high":5,"lead":"certain"}],"others_at_most":0},`
        + `"rising":null}}`
        + "\n",
    }
  })
}

test "rounding one chart doesn't change the later counts" {
  with_tool(() => {
    input = reads_at("a@01 ".repeat(6) + "a@11 ".repeat(4) + "a@21 ".repeat(11) + "a@31")
    ran = run_command("--event-time --window 2 --rise 1 --round 5", input: input)
    expect ran.exit_code == 0
      and describe(ran.stdout) == [
        "#0, 0s to 10s: 6 [a 5-10, others 0]",
        "#1, 0s to 20s: 10 [a 10, others 0]",
        "#2, 10s to 30s: 15 [a 15, others 0]",
        "#3, 20s to 40s: 12 [a 10-15, others 0]",
      ]
  })
}

test "rounding one chart doesn't change the later gains" {
  with_tool(() => {
    input = reads_at("a@01 ".repeat(10) + "a@12 ".repeat(4) + "a@22 ".repeat(11) + "a@32")
    ran = run_command("--event-time --window 2 --rise 1 --round 5", input: input)
    expect ran.exit_code == 0
      and describe(ran.stdout) == [
        "#0, 0s to 10s: 10 [a 10, others 0]",
        "#1, 0s to 20s: 14 [a 10-15, others 0]",
        "#2, 10s to 30s: 15 [a 15, others 0] rising [a 5-10, others 0]{no_likes_rising}",
        "#3, 20s to 40s: 12 [a 10-15, others 0]",
      ]
  })
}

test "the same titles are listed in the same order, however they're rounded" {
  (arguments, reads, board) = each(
    ("--top 1 --round 100", "b@01 b@01 b@01 a@02 a@02 a@02", "6 [a 0-100?, others 100]"),
    (
      "--counters 1 --capacity 2 --round 10",
      "z@01 z@01 z@01 z@01 m@02 m@02 m@02 a@03",
      "8 [z 0-10?, a 0-10?, others 10]",
    ),
    ("--round 1", "a@01 a@01 a@01 b@02 b@02", "5 [a 3, b 2, others 0]"),
    ("--round {Int.max_value()}", "a@01", "1 [a 0-{Int.max_value()}?, others 0]"),
  )
  with_tool(() => {
    ran = run_command("--event-time {arguments}", input: reads_at(reads))
    expect ran.exit_code == 0 and describe(ran.stdout) == ["#0, 0s to 10s: {board}"]
  })
}

test "a publishing program's chart is rounded, and the log isn't" {
  with_tool(() => {
    install_upload()
    input = event_at("a", "2026-03-01T00:00:01+09:00", "like").repeat(7)
      + "\{\"kind\":\"like\",\"title\":\"a\"}\n".repeat(3)
    ran = run_command("--event-time --publish upload --round 4", input: input)
    expect ran.exit_code == 1 and ran.stderr.ends_with("lines rejected in all: 3\n")
    expect describe(Exec.stdin_of(0)) == ["#0, 0s to 10s: 0 [others 0]; likes 7 [a 4-8, others 0]"]
  })
}
