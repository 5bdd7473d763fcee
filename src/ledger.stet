// What the reader, the counters and the chart maker share without --event-time: the books, and
// whether the input has ended. Its methods hold a lock, so the slow work of making a chart is done
// on a snapshot.
import tasks
import ./books { Books }
import ./tally { Tally }
import ./window { Admission, Length, Window, lines_in }

// This is woken when a tally comes in, and when the input ends.
pub const progress = tasks.Notify.new()

pub type SharedBooks {
  books: Books,

  // The newest slice in which lines were admitted or the input ended.
  newest_slice: Size = 0,
  has_input_ended: Bool = false,
}
  claim every admission in @books.window.admissions { admission.slice <= @newest_slice }
  claim every method except [admit, end_input] { @newest_slice == old @newest_slice }
  claim every method except [end_input] { @has_input_ended == old @has_input_ended }
  claim every method except [snapshot] { identical(@books.charted, old @books.charted) }
  claim every method except [admit] { @books.window.admissions == old @books.window.admissions }
  claim every method except [close] {
    @books.window.open == old @books.window.open and @books.lost.lines == old @books.lost.lines
  }
  // A slice is closed early once it's known to be the last, so nothing may undo that.
  claim every method {
    every slice: Size {
      if (old self).has_nothing_after(slice) { @has_nothing_after(slice) }
    }
  }

// What a chart is made from.
pub data Snapshot { window: Window, is_final: Bool }

pub locked port Ledger = SharedBooks {
  admit,
  hand_in,
  end_input,
  close,
  is_complete,
  is_finished_by,
  snapshot,
}

// The input ended by this slice, and no counter has lines of a slice that hasn't expired.
spec fn SharedBooks.has_nothing_after(self, slice: Int) -> Bool {
  @has_input_ended and @newest_slice <= slice and @books.window.pending.is_empty()
}

// Every line that was admitted to a slice that a chart covers is in a tally.
spec fn has_every_line(window: Window) -> Bool {
  start = window.open - window.length
  window.handed_in(start, window.open) == window.admitted(start, window.open)
}

pub fn SharedBooks.new(length: Length) -> SharedBooks {
  claim result.books.window.length == length and result.books.window.admissions.is_empty()
  claim not result.has_input_ended and result.newest_slice == 0

  SharedBooks { books: Books.new(length) }
}

pub fn SharedBooks.admit(edit self, by_clock: Size, lines: Size) -> Size {
  require not @has_input_ended
  claim result == max(by_clock, @books.window.open)
  claim @newest_slice == max(old @newest_slice, result)
  claim @books.window.admissions
    == old @books.window.admissions + [Admission { slice: result, lines }]

  slice = @books.admit(by_clock, lines)
  @newest_slice = max(@newest_slice, slice)
  slice
}

pub fn SharedBooks.hand_in(edit self, take tally: Frozen<Tally>) {
  claim if old tally.slice >= @books.window.open - @books.window.length {
    identical(@books.window.tallies, old @books.window.tallies + [old tally])
  }

  @books.hand_in(tally)
  progress.wake_all()
}

pub fn SharedBooks.end_input(edit self, by_clock: Size) {
  require not @has_input_ended
  claim @has_input_ended
  claim @newest_slice == max(old @newest_slice, max(by_clock, @books.window.open))

  @newest_slice = max(@newest_slice, max(by_clock, @books.window.open))
  @has_input_ended = true
  progress.wake_all()
}

// Returns how many lines are lost with the slices that expire.
pub fn SharedBooks.close(edit self, slice: Size) -> Size {
  require slice >= @books.window.open
  claim @books.window.open == slice + 1 and @books.lost.lines == old @books.lost.lines + result

  @books.close(slice)
}

// Whether a chart of the closed slices would have all of their lines.
pub fn SharedBooks.is_complete(self) -> Bool {
  claim result == has_every_line(@books.window)

  @books.window.pending_in(@books.window.span()) == 0
}

// Whether a chart of this slice would be the last that has anything new.
pub fn SharedBooks.is_finished_by(self, slice: Int) -> Bool {
  claim result == @has_nothing_after(slice)

  @has_input_ended and @newest_slice <= slice and @books.window.pending.is_empty()
}

// Both parts are read under one lock, so the final chart can't miss a tally. As with
// `Books.snapshot`, the caller has to make that chart.
pub fn SharedBooks.snapshot(edit self) -> Snapshot {
  spec open = (old @books).window.open
  spec start = open - (old @books).window.length

  claim identical(result.window, @books.window) and identical(@books.window, old @books.window)
  claim result.is_final == @has_nothing_after(open - 1)
  claim lines_in(@books.charted, start, open) == result.window.handed_in(start, open)

  // Stopping after the final chart loses no line: none is still to come, none is in a later slice,
  // and none of the chart's own is with a counter.
  claim if result.is_final {
    @has_input_ended
      and has_every_line(result.window)
      and every admission in result.window.admissions { admission.slice < result.window.open }
  }

  // So by the final chart, each line has been counted by a chart or lost, and never both.
  claim if result.is_final {
    @books.window.admitted(0, open) == lines_in(@books.charted, 0, open) + @books.lost.lines
  }

  window = @books.snapshot()
  is_final = @is_finished_by(window.open - 1)
  Snapshot { window, is_final }
}
