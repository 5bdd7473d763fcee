// The state that the reader, the counters and the chart maker share. Its methods hold a lock, so
// the slow work of making a chart is done on a snapshot.
import tasks
import ./tally { Tally }
import ./window { Admission, Length, Span, Window, lines_in }

// This is woken when a tally comes in, and when the input ends.
pub const progress = tasks.Notify.new()

spec data Total { lines: Int }

pub type Books {
  pub readonly window: Window,

  // The newest slice in which lines were admitted or the input ended.
  newest_slice: Size = 0,
  has_input_ended: Bool = false,

  // The window's tallies that haven't been in a chart yet.
  uncharted: List<Frozen<Tally>> = [],

  // The lines whose slice expired before any chart had counted them. `close` gives them to its
  // caller to report, so only the claims need their sum.
  lost: ProofOnly<Total> = proof_only(Total { lines: 0 }),

  // Each tally that has been in a chart, once, which is the truth that `lost` is judged by.
  charted: ProofOnly<List<Frozen<Tally>>> = proof_only([]),
}
  // Each line of an expired slice was either counted by a chart or lost, and never both.
  claim @window.admitted(0, @window.open - @window.length)
    == lines_in(@charted, 0, @window.open - @window.length) + @lost.lines
  claim every span: Span {
    if span.start >= @window.open - @window.length {
      @window.handed_in(span.start, span.end)
        == lines_in(@charted, span.start, span.end) + lines_in(@uncharted, span.start, span.end)
    }
  }
  claim every tally in @charted { tally.slice < @window.open }
  claim every tally in @uncharted { tally.slice >= @window.open - @window.length }
  claim every method except [snapshot] { identical(@charted, old @charted) }
  claim every method except [close] { @lost.lines == old @lost.lines }
  claim every admission in @window.admissions { admission.slice <= @newest_slice }
  claim every method except [admit, admit_to, end_input] { @newest_slice == old @newest_slice }
  claim every method except [end_input] { @has_input_ended == old @has_input_ended }
  claim every method except [admit, admit_to] { @window.admissions == old @window.admissions }
  claim every method except [close] { @window.open == old @window.open }
  // A slice is closed early once it's known to be the last, so nothing may undo that.
  claim every method {
    every slice: Size {
      if (old self).has_nothing_after(slice) { @has_nothing_after(slice) }
    }
  }

// What a chart is made from.
pub data Snapshot { window: Window, is_final: Bool }

pub locked port Ledger = Books {
  admit,
  hand_in,
  end_input,
  close,
  is_complete,
  is_finished_by,
  snapshot,
}

// The input ended by this slice, and no counter has lines of a slice that hasn't expired.
spec fn Books.has_nothing_after(self, slice: Int) -> Bool {
  @has_input_ended and @newest_slice <= slice and @window.pending.is_empty()
}

// Every line that was admitted to a slice that a chart covers is in a tally.
spec fn has_every_line(window: Window) -> Bool {
  start = window.open - window.length
  window.handed_in(start, window.open) == window.admitted(start, window.open)
}

pub fn Books.new(length: Length) -> Books {
  claim result.window.length == length and result.window.admissions.is_empty()
  claim not result.has_input_ended and result.newest_slice == 0
  claim result.charted.is_empty()

  Books { window: Window.new(length) }
}

pub fn Books.admit(edit self, by_clock: Size, lines: Size) -> Size {
  require not @has_input_ended
  claim result == max(by_clock, @window.open) and @newest_slice == max(old @newest_slice, result)
  claim @window.admissions == old @window.admissions + [Admission { slice: result, lines }]

  slice = @window.admit(by_clock, lines)
  @newest_slice = max(@newest_slice, slice)
  slice
}

pub fn Books.admit_to(edit self, slice: Size, lines: Size) {
  require not @has_input_ended
  claim @window.admissions == old @window.admissions + [Admission { slice, lines }]

  @window.admit_to(slice, lines)
  @newest_slice = max(@newest_slice, slice)
}

pub fn Books.hand_in(edit self, take tally: Frozen<Tally>) {
  claim if old tally.slice >= @window.open - @window.length {
    identical(@window.tallies, old @window.tallies + [old tally])
  }

  if tally.slice >= @window.span().start { @uncharted.push(tally) }
  @window.hand_in(tally)
  progress.wake_all()
}

pub fn Books.end_input(edit self, by_clock: Size) {
  require not @has_input_ended
  claim @has_input_ended and @newest_slice == max(old @newest_slice, max(by_clock, @window.open))

  @newest_slice = max(@newest_slice, max(by_clock, @window.open))
  @has_input_ended = true
  progress.wake_all()
}

// Returns how many lines are lost with the slices that expire.
pub fn Books.close(edit self, slice: Size) -> Size {
  require slice >= @window.open
  claim @window.open == slice + 1 and @lost.lines == old @lost.lines + result

  expiring = Span { start: @window.span().start, end: slice + 1 - @window.length }
  lost = @window.pending_in(expiring)
    + @uncharted.sum(tally => if expiring.has(tally.slice) { tally.lines } else { 0 })
  prove @window.admitted(0, expiring.end)
      == lines_in(@charted, 0, expiring.end) + @lost.lines + lost by {
    spans_add_up(@window, @charted, expiring.start, expiring.end)
  }

  @uncharted.retain(tally => tally.slice >= expiring.end)
  @lost = proof_only(Total { lines: @lost.lines + lost })
  @window.close(slice)
  lost
}

// Whether a chart of the closed slices would have all of their lines.
pub fn Books.is_complete(self) -> Bool {
  claim result == has_every_line(@window)

  @window.pending_in(@window.span()) == 0
}

// Whether a chart of this slice would be the last that has anything new.
pub fn Books.is_finished_by(self, slice: Int) -> Bool {
  claim result == @has_nothing_after(slice)

  @has_input_ended and @newest_slice <= slice and @window.pending.is_empty()
}

// Both parts are read under one lock, so the final chart can't miss a tally. The tallies of the
// closed slices now count as charted, so the caller has to make that chart.
pub fn Books.snapshot(edit self) -> Snapshot {
  claim identical(result.window, @window)
  claim result.is_final == @has_nothing_after(@window.open - 1)

  // Stopping after the final chart loses no line: none is still to come, none is in a later slice,
  // and none of the chart's own is with a counter.
  claim if result.is_final {
    @has_input_ended
      and has_every_line(result.window)
      and every admission in result.window.admissions { admission.slice < result.window.open }
  }

  // The lines that count as charted in its slices are just those that it has.
  claim lines_in(@charted, @window.open - @window.length, @window.open)
    == result.window.handed_in(@window.open - @window.length, @window.open)

  // So by the final chart, each line has been counted by a chart or lost, and never both.
  claim if result.is_final {
    @window.admitted(0, @window.open) == lines_in(@charted, 0, @window.open) + @lost.lines
  } by {
    spans_add_up(@window, @charted, @window.open - @window.length, @window.open)
  }

  // A caller that stops at any other chart also loses that chart's pending lines, and no others of
  // the closed slices.
  claim @window.admitted(0, @window.open)
      == lines_in(@charted, 0, @window.open)
        + @lost.lines
        + result.window.owed(@window.open - @window.length, @window.open) by {
    spans_add_up(@window, @charted, @window.open - @window.length, @window.open)
  }

  open = @window.open
  @charted = proof_only(@charted + @uncharted.filter(tally => tally.slice < open))
  @uncharted.retain(tally => tally.slice >= open)
  Snapshot { window: @window, is_final: @is_finished_by(@window.open - 1) }
}

proof fn spans_add_up(window: Window, tallies: [Frozen<Tally>], middle: Int, end: Int) {
  require middle <= end
  claim window.admitted(0, end) == window.admitted(0, middle) + window.admitted(middle, end)
  claim lines_in(tallies, 0, end) == lines_in(tallies, 0, middle) + lines_in(tallies, middle, end)
}
