// What a stall of the whole worker does to the charts, and which lines it loses.
import tasks
import server/scenarios { start_command }
import ../helpers { Few, Seconds, check_losses }
import ./harness { charts_in, events_by_chart, reads_of, stall_after, with_tool }

with scenarios

test "after the whole worker has stalled, it skips the charts that are out of date" {
  with_tool(() => {
    process = start_command("--window 2")
    process.type_text(reads_of("a"))
    _ = tasks.sleep(15s)
    process.signal(:stop)
    process.type_text(reads_of("b b"))
    _ = tasks.sleep(40s)

    // The outbox would hide a stale chart in the orders where the publisher runs last.
    simulate(only: [], () => {
      process.signal(:cont)
      _ = tasks.sleep(10s)
    })

    charts = charts_in(process.stdout())
    expect charts.map(chart => chart.slice) == [0, 4, 5]
    expect events_by_chart(process) == [1, 0, 2]
  })
}

test "lines that expire while the whole worker is stalled are reported as lost" {
  with_tool(() => {
    process = start_command("--window 2")
    stall_after(process, 11s, reads_of("a b c"))
    process.close_input()
    expect process.wait_for_exit(1s) == 1 and events_by_chart(process) == [0, 0, 0]
    expect process.stderr().lines() == [
      "trending: lines that expired before any chart counted them: 3",
      "trending: lines lost in all: 3",
    ]
  })
}

test "lines that a chart counted before the stall aren't lost" {
  with_tool(() => {
    process = start_command("--window 2")
    stall_after(process, 1s, reads_of("a b c"))
    process.close_input()
    expect process.wait_for_exit(1s) == 0 and events_by_chart(process) == [3, 0, 0]
    expect process.stderr() == ""
  })
}

data Round { runs_for: Seconds, stalls_for: Seconds }

test "whenever the worker stalls, each line is counted by a chart or reported as lost" (
  rounds: [Round; 4],
  window: Few,
) {
  set_time_limit(120s)
  with_tool(() => {
    process = start_command("--window {window}")

    // Nothing happens near a slice's end, so no chart is so soon after another as to replace it.
    _ = tasks.sleep(500ms)
    var batches = Map<Text, Size>()
    for at, round in rounds {
      process.type_text(reads_of("{at}") + "\n".repeat(at))
      batches["{at}"] = 1 + at
      _ = tasks.sleep(1s + 1s * round.runs_for)
      process.signal(:stop)
      _ = tasks.sleep(1s * round.stalls_for)
      process.signal(:cont)
      _ = tasks.sleep(1s)
    }

    process.close_input()
    exit_code = process.wait_for_exit(1s)
    log: List<Text> = process.stderr().lines().map(line => copy line)
    expect exit_code == min(check_losses(batches, charts_in(process.stdout()), log), 1)
  })
}
