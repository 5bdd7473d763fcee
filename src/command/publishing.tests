// Which charts a --publish program gets, when it's slow or fails.
import tasks
import server/scenarios { start_command }
import ./harness { charts_in, describe, install_upload, reads_of, steady_feed, with_tool }

with scenarios

test "a publishing program that's slow is run one at a time, on the newest chart" {
  with_tool(() => {
    install_upload(takes: 33s)
    process = start_command("--publish upload")
    _ = tasks.sleep(5s)
    for _ in 0..6 {
      process.type_text(reads_of("a"))
      _ = tasks.sleep(10s)
    }

    // The runs start at 10 s, 43 s and 76 s, and the input ends at 65 s.
    expect Exec.calls.size == 2
    process.close_input()
    expect process.wait_for_exit(1m) == 0 and process.stdout() == ""
    expect Exec.calls.size == 3 and Exec.calls.all(words => words == ["upload"])
    for at, expected in [(0, 1, false), (3, 4, false), (6, 6, true)] {
      given = charts_in(Exec.stdin_of(at))
      expect given.map(chart => (chart.slice, Int(chart.reads.events), chart.is_final))
        == [expected]
    }
  })
}

test "with --event-time, a slow publishing program gets only the newest, and holds up nothing" {
  with_tool(() => {
    install_upload(takes: 10s)
    process = start_command("--event-time --window 2 --publish upload")
    process.type_text(steady_feed(List.filled_by(50, slice => 10 * slice)))
    process.close_input()
    expect process.wait_for_exit(21s) == 0 and process.stderr() == ""
    expect describe(Exec.stdin_of(Exec.calls.size - 1)) == ["#49, 480s to 500s: 2 [a 2, others 0]"]
  })
}

test "a publishing program that fails stops nothing, but losing the final chart is an error" {
  with_tool(() => {
    install_upload(exit_code: 7)
    process = start_command("--publish upload")
    _ = tasks.sleep(25s)
    process.close_input()
    expect process.wait_for_exit(1s) == 3
    expect process.stderr().lines() == [
      "trending: can't publish chart 0: upload exited with 7",
      "trending: can't publish chart 1: upload exited with 7",
      "trending: can't publish a chart: upload exited with 7",
    ]
  })
}
