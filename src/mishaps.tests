import ./messages { Backlog }

with Mishaps = Record.new(), Messages = Backlog.new(), Log = system.FakeLog.new()

test "a flood of mishaps gets two messages in each interval, and a quiet one gets none" {
  tasks.cancel_when(
    () => for pause in [1s, 20s] {
      _ = tasks.sleep(pause)
      for line in 1..=100 {
        Mishaps.reject(Rejection { line: pause.ms() + line, reason: "bad" })
        Mishaps.lose(2)
      }
    },
    () => keep_logging(10s),
  )

  Messages.close()
  messages.deliver()
  expect Log.lines == [
    "trending: line 1001: bad (100 rejected from this line on)",
    "trending: lines that expired before any chart counted them: 200",
    "trending: line 20001: bad (100 rejected from this line on)",
    "trending: lines that expired before any chart counted them: 200",
  ]
  expect Mishaps.totals() == Totals { rejected: 200, lost: 400 }
}
