// The options, and how main joins the stages. The other tests of the whole command are in
// src/command, with a file for each subject.
import exec
import system
import tasks
import server/scenarios { CommandResult, run_command }
import ./command/harness { charts_in, describe_board, event_at, reads_at, reads_of, with_tool }
import ./ranking { Place }

fn options_for(arguments: Str) -> Options {
  words: List<Text> = arguments.words().map(word => copy word)
  with Env = system.FakeEnv { arguments: words } { cli.read<Options>("trending") }
}

fn settings_for(arguments: Str) -> Settings { options_for(arguments).settings() }

test "the defaults are those in README.md" {
  expect settings_for("") == Settings {
    counters: 4,
    capacity: 1000,
    slice: 10s,
    length: 60,
    grace: 2s,
    rules: Rules { max_places: 10, rise_slices: 6 },
  }
}

test "--rise is a tenth of the window by default, rounded up" {
  (window, rise) = each((1, 1), (2, 1), (10, 1), (11, 2), (1000, 100))
  expect settings_for("--window {window}").rules.rise_slices == rise
}

test "--grace is a fifth of a slice by default" {
  (slice, grace) = each(("1ms", 200us), ("1s", 200ms), ("1h", 12m))
  expect settings_for("--slice {slice}").grace == grace
}

test "--lateness is a fifth of a slice by default, and may be from 0 to the window's duration" {
  (arguments, lateness) =
    each(("", 2s), ("--slice 1h", 12m), ("--lateness 0s", 0s), ("--window 2 --lateness 20s", 20s))
  expect options_for("--event-time {arguments}").event_settings().lateness == lateness
}

test "each option sets its own setting" {
  expect settings_for(
    "--counters 2 --capacity 3 --slice 5s --window 14 --rise 7 --grace 0s --top 9"
  )
    == Settings {
      counters: 2,
      capacity: 3,
      slice: 5s,
      length: 14,
      grace: 0s,
      rules: Rules { max_places: 9, rise_slices: 7 },
    }
}

test "a counter tracks only as many titles as --capacity says" with scenarios {
  with_tool(() => {
    ran = run_command("--counters 1 --capacity 2", input: reads_of("a a a b c"))
    expect charts_in(ran.stdout)[0].reads.top.places == [
      Place { title: "a", low: 3, high: 3, lead: :certain },
      Place { title: "c", low: 1, high: 2, lead: :too_close },
    ]
  })
}

test "the largest options work" with scenarios {
  most = Int.max_value()
  with_tool(() => {
    arguments = "--top {most} --capacity {most} --window {most} --rise {most / 2} --slice 99999999h"
    ran = run_command(arguments, input: reads_of("a b"))
    expect ran.exit_code == 0 and charts_in(ran.stdout)[0].reads.top.places.size == 2
  })
}

test "a wrong option is refused" with scenarios {
  (arguments, message) = each(
    ("--counters 0", "--counters"),
    ("--counters 254", "--counters"),
    ("--capacity 0", "--capacity"),
    ("--slice 0s", "at least 1ms"),
    ("--window 0", "--window"),
    ("--top 0", "--top"),
    ("--round 0", "--round"),
    ("--round=-5", "--round"),
    ("--round 2.5", "--round"),
    ("--round ten", "--round"),
    ("--window 5 --rise 3", "more than half"),
    ("--slice 1s --grace 1s", "shorter than"),
    ("--rise 0", "--rise"),
    ("--grace=-1s", "--grace"),
    ("--lateness 1s", "needs --event-time"),
    ("--event-time --lateness=-1s", "--lateness"),
    ("--event-time --window 2 --lateness 21s", "--lateness"),
  )
  with_tool(() => {
    ran = run_command(arguments)
    expect ran == CommandResult { exit_code: 2, stderr: ran.stderr }
      and ran.stderr.contains(message)
  })
}

test "the largest options work with --event-time" with scenarios {
  most = Int.max_value()
  with_tool(() => {
    arguments =
      "--event-time --window {most} --rise {most / 2} --slice 99999999h --lateness 99999999h"
    ran = run_command(arguments, input: event_at("a", "9999-12-31T23:59:59Z") + reads_at("b@00"))
    expect ran.exit_code == 0 and charts_in(ran.stdout).map(chart => chart.reads.events) == [2]
  })
}

// A whole command has no way to stall a counter, so this joins the worker to its publisher by hand.
test "a late counter's chart is rounded, except for `pending`" {
  options = options_for("--round 10")
  with Stdout = system.FakeStdout.new(),
      Log = system.FakeLog.new(),
      Exec = exec.FakeExec.new(),
      Messages = Backlog.new(),
      ExitCode = Worst {} {
    _ = arrival_time_worker.run(
      options.settings(),
      () => 0,
      step => {
        _ = tasks.sleep(1s)
        step += 1
        titles = try ["a ".repeat(28), "late late late"].get(step - 1)
        Lines.new(1, reads_of(titles).trim().bytes)
      },
      (edit tally, batch) => {
        // The first counter is still busy when the late lines come, so another one gets them.
        _ = tasks.sleep(if batch.bytes.contains("late") { 15s } else { 2s })
        tally.add_batch(batch)
      },
      chart => publish(chart, options),
    )

    chart = charts_in(Stdout.out.utf8_lossy())[0]
    expect chart.is_partial and chart.pending == 3
    expect describe_board(chart.reads) == "28 [a 20-40, others 10]"
  }
}
