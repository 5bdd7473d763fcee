// Holds the lines that are waiting to be logged. Writing to the log blocks a thread while nobody
// reads it, so the other stages leave that to the logger.
import tasks

const max_waiting = 1000

const changed = tasks.Notify.new()

pub type Backlog { lines: Deque<LogLine> = Deque(), dropped: Size = 0, is_closed: Bool = false }
  claim @lines.size <= 1000

pub locked port Messages = Backlog { add, close, next }

pub fn Backlog.new() -> Backlog { Backlog {} }

// Never waits. The oldest line makes room, since the last ones say why the worker ended.
pub fn Backlog.add(edit self, take line: LogLine) {
  if @lines.size == max_waiting {
    _ = @lines.pop_front()
    @dropped += 1
  }

  @lines.push_back(line)
  changed.wake_all()
}

// Lines can still be added, but `deliver` no longer waits for them.
pub fn Backlog.close(edit self) {
  @is_closed = true
  changed.wake_all()
}

// Returns none if the logger has to wait.
pub fn Backlog.next(edit self) -> tasks.Next<LogLine>? {
  dropped = replace(edit @dropped, 0)
  if dropped > 0 {
    return :ok("messages dropped while the log wasn't read: {dropped}")
  }

  if @lines.pop_front() is some(line) { return :ok(line) }
  if @is_closed { :done } else { none }
}

// Logs each line that it finds, until the backlog is closed and empty.
pub fn deliver() {
  while changed.wait_for_item(() => Messages.next()) is :ok(:ok(line)) {
    Log.line("trending: {line}")
  }
}
