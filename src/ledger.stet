// The state that the reader, the counters and the chart maker share. Its methods hold a lock, so
// the slow work of making a chart is done on a snapshot.
import tasks
import ./tally { Tally }
import ./window { Length, Window }

// This is woken when a tally comes in, and when the input ends.
pub const progress = tasks.Notify.new()

pub type Books {
  window: Window,

  // The slice in which the input ended.
  last_slice: Size? = none,
  rejected: Size = 0,
}

pub locked port Ledger = Books {
  admit,
  hand_in,
  end_input,
  close,
  is_complete,
  is_finished_by,
  snapshot,
  rejected_lines,
}

pub fn Books.new(length: Length) -> Books { Books { window: Window.new(length) } }

pub fn Books.admit(edit self, by_clock: Size, lines: Size) -> Size {
  @window.admit(by_clock, lines)
}

pub fn Books.hand_in(edit self, take tally: Frozen<Tally>) {
  @rejected += tally.rejected
  @window.hand_in(tally)
  progress.wake_all()
}

pub fn Books.end_input(edit self, by_clock: Size) {
  @last_slice = max(by_clock, @window.open)
  progress.wake_all()
}

pub fn Books.close(edit self, slice: Size) { @window.close(slice) }

// Whether a chart of the closed slices would have all of their lines.
pub fn Books.is_complete(self) -> Bool { @window.pending_in(@window.span()) == 0 }

// Whether a chart of this slice would be the last that has anything new.
pub fn Books.is_finished_by(self, slice: Size) -> Bool {
  @last_slice is some(last) and last <= slice and @window.pending.is_empty()
}

pub fn Books.snapshot(self) -> Window { @window }

pub fn Books.rejected_lines(self) -> Size { @rejected }
