// Adds up the rejected lines and the lost events, with --event-time. They're logged by real time,
// since the charts may come in thousands or not at all.
import system
import tasks
import ./messages { Messages }
import ./tally { Rejection }

pub type Record {
  rejected: Size = 0,
  lost: Size = 0,

  // What the log hasn't been told yet.
  new_rejections: Rejections? = none,
  new_losses: Size = 0,
}

pub data Rejections { first: Rejection, count: Size }

pub locked port Mishaps = Record {
  reject,
  lose,
  take_rejections,
  take_losses,
  rejected_lines,
  lost_lines,
}

pub fn Record.new() -> Record { Record {} }

pub fn Record.reject(edit self, take rejection: Rejection) {
  @rejected += 1
  if edit @new_rejections is some(rejections) {
    rejections.count += 1
  } else {
    @new_rejections = Rejections { first: rejection, count: 1 }
  }
}

pub fn Record.lose(edit self, lines: Size) {
  @lost += lines
  @new_losses += lines
}

pub fn Record.take_rejections(edit self) -> Rejections? { @new_rejections.take() }

pub fn Record.take_losses(edit self) -> Size { replace(edit @new_losses, 0) }

pub fn Record.rejected_lines(self) -> Size { @rejected }

pub fn Record.lost_lines(self) -> Size { @lost }

pub fn log_rejections() {
  Rejections { first, count } = Mishaps.take_rejections() else return
  reason = system.unquoted_line(first.reason)
  Messages.add("line {first.line}: {reason} ({count} rejected from this line on)")
}

pub fn log_losses() { messages.add_losses(Mishaps.take_losses()) }

// Logs what's new after each interval, and once more when it's canceled.
pub fn keep_logging(interval: Duration) {
  loop {
    is_last = tasks.sleep(interval) is not :woke
    log_rejections()
    log_losses()
    if is_last { return }
  }
}
