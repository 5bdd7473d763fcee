// Which lines are rejected, and what the log says of them.
import tasks
import server/scenarios { CommandResult, run_command, start_command }
import ../ranking { Place }
import ./harness {
  charts_in, describe_board, event_at, events_by_chart, install_upload, midnight, only_chart,
  reads_at, reads_of, with_tool,
}

with scenarios

test "bad lines are reported, and the rest are still counted" {
  with_tool(() => {
    input = reads_of("a") + "\n\{}\n" + reads_of("{"x".repeat(200_000)} a")
    ran = run_command("--counters 1", input: input)
    expect ran.exit_code == 1
    expect ran.stderr.lines() == [
      "trending: line 3: \"kind\": is needed (2 rejected by this counter)",
      "trending: lines rejected in all: 2",
    ]
    expect charts_in(ran.stdout).map(chart => (chart.reads.events, chart.pending)) == [(2, 0)]
  })
}

test "both modes reject the same lines, and each says whose rejections it has added up" {
  (arguments, whose) =
    each(("--counters 1", "by this counter"), ("--event-time", "from this line on"))
  with_tool(() => {
    input = reads_at("a@01")
      + "\n"
      + reads_at(`a\ud83d@02`)
      + event_at("a", "{midnight + 3s}", "share")
      + reads_at("a@04")
    ran = run_command(arguments, input: input)
    expect ran.exit_code == 1
    expect charts_in(ran.stdout).map(chart => describe_board(chart.reads)) == ["2 [a 2, others 0]"]
    [first, total] = ran.stderr.lines() else panic("expected two messages")
    expect first.starts_with("trending: line 3: ") and first.ends_with(" (2 rejected {whose})")
    expect total == "trending: lines rejected in all: 2"
  })
}

test "titles that were cut inside an emoji don't add up to one title" {
  with_tool(() => {
    ran = run_command("", input: reads_of(`a\ud83d a\ud83e a\ufffd b b`))
    expect charts_in(ran.stdout)[0].reads.top.places == [
      Place { title: "b", low: 2, high: 2, lead: :certain },
      Place { title: "a\u{fffd}", low: 1, high: 1, lead: :certain },
    ]
    expect ran.exit_code == 1 and ran.stderr.ends_with("lines rejected in all: 2\n")
  })
}

test "a title may have 512 bytes once its escapes are read, and other fields may have more" {
  input = each(
    reads_of("x".repeat(512)),
    reads_of("달".repeat(170) + "ab"),
    reads_of(`\ub2ec`.repeat(170) + "ab"),
    `{"kind":"read","title":"탑 3화","referrer":"` + "r".repeat(2000) + `"}` + "\n",
  )
  with_tool(() => {
    install_upload()
    expect run_command("--publish upload", input: input) == CommandResult { exit_code: 0 }
    expect charts_in(Exec.stdin_of(0))[0].reads.events == 1
  })
}

test "an event with a longer title is rejected, and the rest are still counted" {
  (kind, title) =
    each(("read", "x".repeat(513)), ("like", "달".repeat(171)), ("read", "x".repeat(65_000)))
  with_tool(() => {
    long = "\{\"kind\":\"{kind}\",\"title\":\"{title}\"}\n"
    ran = run_command("--counters 1", input: reads_of("탑") + long + reads_of("탑"))
    expect ran.exit_code == 1
    expect ran.stderr.lines() == [
      "trending: line 2: \"title\": can't be over 512 bytes (1 rejected by this counter)",
      "trending: lines rejected in all: 1",
    ]
    chart = only_chart(ran.stdout)
    expect chart.reads.top.places == [Place { title: "탑", low: 2, high: 2, lead: :certain }]
    expect chart.reads.events == 2 and chart.likes.events == 0
  })
}

test "a line at the limit is judged the same if its line feed comes in a later read" {
  with_tool(() => {
    process = start_command("--counters 1")
    for size in [65_536, 65_537] {
      process.type_text(`{"kind":"read","title":"a"}`.pad_end(size))
      _ = tasks.sleep(1s)
      process.type_text("\n")
    }

    process.close_input()
    expect process.wait_for_exit(1s) == 1 and events_by_chart(process) == [1]
    expect process.stderr().lines() == [
      "trending: line 2: the line is too long (1 rejected by this counter)",
      "trending: lines rejected in all: 1",
    ]
  })
}
