// Adds up the lines that were rejected or lost, and words the log's messages about them. Each mode
// decides when they're logged.
import system
import tasks
import ./messages { Messages }
import ./tally { Rejection, Tally }

// How many lines were rejected, and how many were lost. A line may be among both.
pub data Totals { rejected: Size, lost: Size }

pub type Record {
  rejected: Size = 0,
  lost: Size = 0,

  // What the log hasn't been told yet.
  new_rejections: Rejections? = none,
  new_losses: Size = 0,
}
  claim every method except [reject, count_rejected] { @rejected == old @rejected }
  claim every method except [lose] { @lost == old @lost }

pub data Rejections { first: Rejection, count: Size }

pub locked port Mishaps = Record {
  reject,
  count_rejected,
  lose,
  take_rejections,
  take_losses,
  totals,
}

pub fn Record.new() -> Record {
  claim result.rejected == 0 and result.lost == 0

  Record {}
}

// Counts the line, and keeps it for `log_rejections`.
pub fn Record.reject(edit self, take rejection: Rejection) {
  claim @rejected == old @rejected + 1

  @rejected += 1
  if edit @new_rejections is some(rejections) {
    rejections.count += 1
  } else {
    @new_rejections = Rejections { first: rejection, count: 1 }
  }
}

// Counts lines that the caller logs itself.
pub fn Record.count_rejected(edit self, lines: Size) {
  claim @rejected == old @rejected + lines

  @rejected += lines
}

// Counts the lines, and keeps them for `log_losses`.
pub fn Record.lose(edit self, lines: Size) {
  claim @lost == old @lost + lines

  @lost += lines
  @new_losses += lines
}

pub fn Record.take_rejections(edit self) -> Rejections? { @new_rejections.take() }

pub fn Record.take_losses(edit self) -> Size { replace(edit @new_losses, 0) }

pub fn Record.totals(self) -> Totals { Totals { rejected: @rejected, lost: @lost } }

// Logs once for each tally, so a flood of bad lines doesn't become a flood of messages. They don't
// wait in the record, where they could be merged with another counter's.
pub fn report_rejections_in(tally: Tally) {
  claim Mishaps.count_rejected.calls.sum(call => call.args.lines) == tally.rejected

  first = tally.first_rejection else return
  Mishaps.count_rejected(tally.rejected)
  log_first_of(tally.rejected, first, "by this counter")
}

pub fn log_rejections() {
  Rejections { first, count } = Mishaps.take_rejections() else return
  log_first_of(count, first, "from this line on")
}

fn log_first_of(count: Size, first: Rejection, scope: LogLine) {
  reason = system.unquoted_line(first.reason)
  Messages.add("line {first.line}: {reason} ({count} rejected {scope})")
}

pub fn log_losses() {
  lines = Mishaps.take_losses()
  if lines > 0 {
    Messages.add("lines that expired before any chart counted them: {lines}")
  }
}

pub fn log_total_lost() {
  lines = Mishaps.totals().lost
  if lines > 0 { Messages.add("lines lost in all: {lines}") }
}

// Logs what's new after each interval, and once more when it's canceled. With --event-time the log
// can't follow the charts, since they may come in thousands or not at all.
pub fn keep_logging(interval: Duration) {
  loop {
    is_last = tasks.sleep(interval) is not :woke
    log_rejections()
    log_losses()
    if is_last { return }
  }
}
