// A window, and which of its lines the charts have counted, so that any that expire uncounted are
// known to be lost. Without --event-time the stages share the books through src/ledger.stet, and
// with it the reader has them to itself.
import ./tally { Tally }
import ./window { Admission, Length, Span, Window, lines_in }

pub spec data Total { lines: Int }

pub type Books {
  pub readonly window: Window,

  // The window's tallies that haven't been in a chart yet.
  uncharted: List<Frozen<Tally>> = [],

  // The lines whose slice expired before any chart had counted them. `close` gives them to its
  // caller to report, so only the claims need their sum.
  pub readonly lost: ProofOnly<Total> = proof_only(Total { lines: 0 }),

  // Each tally that has been in a chart, once, which is the truth that `lost` is judged by.
  pub readonly charted: ProofOnly<List<Frozen<Tally>>> = proof_only([]),
}
  // Each line of an expired slice was either counted by a chart or lost, and never both.
  claim @window.admitted(0, @window.open - @window.length)
    == lines_in(@charted, 0, @window.open - @window.length) + @lost.lines
  claim every span: Span {
    if span.start >= @window.open - @window.length {
      @window.handed_in(span.start, span.end)
        == lines_in(@charted, span.start, span.end) + lines_in(@uncharted, span.start, span.end)
    }
  }
  claim every tally in @charted { tally.slice < @window.open }
  claim every tally in @uncharted { tally.slice >= @window.open - @window.length }
  claim every method except [snapshot] { identical(@charted, old @charted) }
  claim every method except [close] { @lost.lines == old @lost.lines }
  claim every method except [admit, admit_to] { @window.admissions == old @window.admissions }
  claim every method except [close] { @window.open == old @window.open }

pub fn Books.new(length: Length) -> Books {
  claim result.window.length == length and result.window.admissions.is_empty()
  claim result.charted.is_empty()

  Books { window: Window.new(length) }
}

pub fn Books.admit(edit self, by_clock: Size, lines: Size) -> Size {
  claim result == max(by_clock, @window.open)
  claim @window.admissions == old @window.admissions + [Admission { slice: result, lines }]

  @window.admit(by_clock, lines)
}

pub fn Books.admit_to(edit self, slice: Size, lines: Size) {
  claim @window.admissions == old @window.admissions + [Admission { slice, lines }]

  @window.admit_to(slice, lines)
}

pub fn Books.hand_in(edit self, take tally: Frozen<Tally>) {
  claim if old tally.slice >= @window.open - @window.length {
    identical(@window.tallies, old @window.tallies + [old tally])
  }

  if tally.slice >= @window.span().start { @uncharted.push(tally) }
  @window.hand_in(tally)
}

// Returns how many lines are lost with the slices that expire.
pub fn Books.close(edit self, slice: Size) -> Size {
  require slice >= @window.open
  claim @window.open == slice + 1 and @lost.lines == old @lost.lines + result

  expiring = Span { start: @window.span().start, end: slice + 1 - @window.length }
  lost = @window.pending_in(expiring)
    + @uncharted.sum(tally => if expiring.has(tally.slice) { tally.lines } else { 0 })
  prove @window.admitted(0, expiring.end)
      == lines_in(@charted, 0, expiring.end) + @lost.lines + lost by {
    spans_add_up(@window, @charted, expiring.start, expiring.end)
  }

  @uncharted.retain(tally => tally.slice >= expiring.end)
  @lost = proof_only(Total { lines: @lost.lines + lost })
  @window.close(slice)
  lost
}

// The tallies of the closed slices now count as charted, so the caller has to make that chart.
pub fn Books.snapshot(edit self) -> Window {
  claim identical(result, @window) and identical(@window, old @window)

  // The lines that count as charted in its slices are just those that it has.
  claim lines_in(@charted, @window.open - @window.length, @window.open)
    == result.handed_in(@window.open - @window.length, @window.open)

  // A caller that stops at this chart also loses its pending lines, and no others of the closed
  // slices.
  claim @window.admitted(0, @window.open)
      == lines_in(@charted, 0, @window.open)
        + @lost.lines
        + result.owed(@window.open - @window.length, @window.open) by {
    spans_add_up(@window, @charted, @window.open - @window.length, @window.open)
  }

  open = @window.open
  @charted = proof_only(@charted + @uncharted.filter(tally => tally.slice < open))
  @uncharted.retain(tally => tally.slice >= open)
  @window
}

proof fn spans_add_up(window: Window, tallies: [Frozen<Tally>], middle: Int, end: Int) {
  require middle <= end
  claim window.admitted(0, end) == window.admitted(0, middle) + window.admitted(middle, end)
  claim lines_in(tallies, 0, end) == lines_in(tallies, 0, middle) + lines_in(tallies, middle, end)
}
