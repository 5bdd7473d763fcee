// The log and the exit code when the input ends, a signal comes or something fails.
import tasks
import unix { SignalKind }
import server/scenarios { HostProcess, run_command, start_command }
import ./harness {
  charts_in, describe, install_upload, reads_at, reads_of, stall_after, steady_feed, with_tool,
}

with scenarios

test "a signal gets a final chart of every whole line so far" {
  (signal, exit_code) = each((SignalKind.hup, 129), (SignalKind.int, 130), (SignalKind.term, 143))
  with_tool(() => {
    process = start_command("")
    process.type_text(reads_of("a"))
    _ = tasks.sleep(15s)
    process.type_text(reads_of("a b") + `{"kind":"re`)
    _ = tasks.sleep(1s)
    process.signal(signal)
    expect process.wait_for_exit(1s) == exit_code and process.stderr() == ""
    expect charts_in(process.stdout()).map(chart => (chart.reads.events, chart.is_final))
      == [(1, false), (3, true)]
  })
}

test "losing the final chart is logged even after a signal" {
  with_tool(() => {
    install_upload(exit_code: 7)
    process = start_command("--publish upload")
    _ = tasks.sleep(1s)
    process.signal(:term)
    expect process.wait_for_exit(1s) == 143
    expect process.stderr() == "trending: can't publish a chart: upload exited with 7\n"
  })
}

test "after a signal, a stuck publisher is given 30 s" {
  with_tool(() => {
    install_upload(takes: 1h)
    process = start_command("--publish upload")
    _ = tasks.sleep(1s)
    process.signal(:term)
    expect process.wait_for_exit(29s) is none
    expect process.wait_for_exit(2s) == 143
  })
}

test "the worker stops if nobody is left to read its charts" {
  with_tool(() => {
    process = start_command("")
    process.close_output()
    expect process.wait_for_exit(11s) == 3
  })
}

test "a replay stops if nobody is left to read its charts" {
  with_tool(() => {
    process = start_command("--event-time")
    process.close_output()
    process.type_text(steady_feed(List.filled_by(20, slice => 10 * slice)))
    expect process.wait_for_exit(1s) == 3
  })
}

test "with --event-time, losing the final chart outranks a rejected line" {
  with_tool(() => {
    install_upload(exit_code: 7)
    ran = run_command("--event-time --publish upload", input: reads_at("a@01") + "\{}\n")
    expect ran.exit_code == 3 and ran.stdout == "" and ran.stderr.contains("can't publish a chart")
  })
}

table exit_code_for(publishing_fails: Bool, read_fails: Bool, has_bad_line: Bool) -> Int {
  true | _    | _    => 3
  _    | true | _    => 2
  _    | _    | true => 1
  _    | _    | _    => 0
}

test "each thing that went wrong is logged, whatever else did" {
  has_bad_line = each(false, true)
  read_fails = each(false, true)
  publishing_fails = each(false, true)
  arguments = each("", "--publish upload")
  with_tool(() => {
    install_upload(exit_code: if publishing_fails { 7 } else { 0 })
    process = start_command(arguments)
    _ = tasks.sleep(1s)
    if publishing_fails { process.close_output() }

    // A read is already waiting, so it's the one after this text that fails.
    if read_fails { Stdin.read_into.answer_next(:failed(:denied)) }
    process.type_text(if has_bad_line { "\{}\n" } else { reads_of("a") })
    process.close_input()

    expect process.wait_for_exit(1s) == exit_code_for(publishing_fails, read_fails, has_bad_line)
    expect process.stderr().contains("line 1: ") == has_bad_line
    expect process.stderr().contains("can't read events") == read_fails
    expect process.stderr().contains("can't publish a chart") == publishing_fails
  })
}

test "the messages of several stages are each logged once, in whatever order they run" {
  with_tool(() => {
    install_upload(exit_code: 7)
    process = start_command("--counters 1 --publish upload")
    process.type_text("\{}\n")
    _ = tasks.sleep(9s)
    simulate(only: [], () => {
      _ = tasks.sleep(6s)
      expect process.stderr().lines().size == 2
      process.type_text("\{}\n")
      process.close_input()
      expect process.wait_for_exit(4s) == 3
    })

    expect process.stderr().lines().sorted() == [
      "trending: can't publish a chart: upload exited with 7",
      "trending: can't publish chart 0: upload exited with 7",
      "trending: line 1: \"kind\": is needed (1 rejected by this counter)",
      "trending: line 2: \"kind\": is needed (1 rejected by this counter)",
    ]
  })
}

table Ending       | exit_code: Int | upload_takes: Duration | upload_exit_code: Int {
  bad_line         | 1              | 0s                     | 0
  failed_read      | 2              | 0s                     | 0
  failed_publisher | 3              | 0s                     | 7
  signal           | 143            | 0s                     | 0
  stuck_publisher  | 143            | 1h                     | 0
}

fn end_by(ending: Ending, process: HostProcess) {
  match ending {
    :bad_line => {
      process.type_text("\{}\n")
      process.close_input()
    }
    :failed_read => {
      // A read is already waiting, so it's the one after this text that fails.
      Stdin.read_into.answer_next(:failed(:denied))
      process.type_text("\n")
    }
    :failed_publisher => process.close_input()
    :signal | :stuck_publisher => process.signal(:term)
  }
}

test "the total of lost lines is logged, however the worker ends" {
  ending = each(Ending.all)
  with_tool(() => {
    install_upload(ending.upload_takes, ending.upload_exit_code)
    process = start_command("--window 2 --publish upload")
    stall_after(process, 11s, reads_of("a") + "\n")
    end_by(ending, process)
    expect process.wait_for_exit(31s) == ending.exit_code
    expect process.stderr().count("trending: lines lost in all: 2\n") == 1
  })
}

test "with --event-time, the remaining slices close and losses are logged, however the input ends" {
  ending = each(Ending.all)
  with_tool(() => {
    install_upload(ending.upload_takes, ending.upload_exit_code)
    process = start_command("--event-time --window 1 --publish upload")
    process.type_text(reads_at("a@21 lost@01 b@31"))
    _ = tasks.sleep(1s)
    expect Exec.calls.is_empty()
    end_by(ending, process)
    expect process.wait_for_exit(31s) == ending.exit_code
    expect process.stderr().count("trending: lines lost in all: 1\n") == 1
    if ending is not :stuck_publisher {
      expect describe(Exec.stdin_of(Exec.calls.size - 1)) == ["#3, 30s to 40s: 1 [b 1, others 0]"]
    }
  })
}
