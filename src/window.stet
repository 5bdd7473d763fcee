// The rolling window: the tallies of the slices that haven't expired, and how many lines the
// counters still owe for each. Slice 0 begins when the worker starts, or with --event-time in 1970.
import ./counts { Counts }
import ./events { Kind }
import ./summary { Capacity, error_is_small, occurrences }
import ./tally { Tally }

pub type Length = Int where 1 <= it

// The slices from `start` up to `end`, which isn't included.
pub data Span { start: Int, end: Int }

pub fn Span.has(self, slice: Int) -> Bool { @start <= slice < @end }

// Some lines that were sent to a counter, and the slice that they were put in.
pub data Admission { slice: Size, lines: Size }

pub type Window {
  // How many closed slices a chart covers.
  pub readonly length: Length,

  // The slices before this one are closed, and take no more lines but stragglers.
  pub readonly open: Size = 0,

  // By slice, the lines that have been admitted and aren't in a tally here yet.
  pub readonly pending: Map<Int, Size> = Map(),

  // A copy of the window shares this list until one of them changes it, and the tallies even then.
  pub readonly tallies: Frozen<List<Frozen<Tally>>> = Frozen.of([]),

  // Every admission so far, which is the truth that `pending` is judged by.
  pub readonly admissions: ProofOnly<List<Admission>> = proof_only([]),
}
  // Nothing is kept of an expired slice.
  claim every tally in @tallies { tally.slice >= @open - @length }
  claim every slice, lines in @pending { slice >= @open - @length and lines > 0 }
  // Until their slice expires, the lines that were admitted are either in a tally or pending.
  claim every span: Span {
    if span.start >= @open - @length {
      @admitted(span.start, span.end)
        == @handed_in(span.start, span.end) + @owed(span.start, span.end)
    }
  }
  claim every method { @length == old @length }
  claim every method except [admit, admit_to] { @admissions == old @admissions }

// How many events of this kind the title has in the tallies of slices `start` to `end - 1`.
pub spec fn true_count(
  tallies: [Frozen<Tally>],
  kind: Kind,
  start: Int,
  end: Int,
  title: Str,
) -> Int {
  tallies.sum(tally => {
    if start <= tally.slice < end { occurrences(tally.summary(kind).events, title) } else { 0 }
  })
}

// How many events of this kind are in the tallies of those slices, for all titles together.
pub spec fn true_total(tallies: [Frozen<Tally>], kind: Kind, start: Int, end: Int) -> Int {
  tallies.sum(tally => if start <= tally.slice < end { tally.summary(kind).events.size } else { 0 })
}

pub spec fn Window.owed(self, start: Int, end: Int) -> Int {
  @pending.entry_list().sum(entry => if start <= entry.key < end { entry.value } else { 0 })
}

// The most that those tallies' summaries can be wrong by, for any one title.
spec fn max_error(tallies: [Frozen<Tally>], kind: Kind, start: Int, end: Int) -> Int {
  tallies.sum(tally => if start <= tally.slice < end { tally.summary(kind).floor } else { 0 })
}

// How wide a range for those slices may be.
pub spec fn Window.margin(self, kind: Kind, start: Int, end: Int) -> Int {
  max_error(@tallies, kind, start, end) + @owed(start, end)
}

// However the events were spread over counters and slices, their merged error is at most their
// number divided by the capacity.
pub proof fn merged_error_is_small(
  tallies: [Frozen<Tally>],
  kind: Kind,
  start: Int,
  end: Int,
  capacity: Capacity,
) {
  require every tally in tallies { tally.summary(kind).capacity == capacity }
  claim max_error(tallies, kind, start, end) * capacity <= true_total(tallies, kind, start, end)

  if tallies.last() is some(newest) {
    merged_error_is_small(tallies[..tallies.size - 1], kind, start, end, capacity)
    error_is_small(newest.summary(kind))
  }
}

pub spec fn Window.admitted(self, start: Int, end: Int) -> Int {
  @admissions.sum(admission => if start <= admission.slice < end { admission.lines } else { 0 })
}

// How many lines of every sort are in the tallies of those slices.
pub spec fn lines_in(tallies: [Frozen<Tally>], start: Int, end: Int) -> Int {
  tallies.sum(tally => if start <= tally.slice < end { tally.lines } else { 0 })
}

pub spec fn Window.handed_in(self, start: Int, end: Int) -> Int { lines_in(@tallies, start, end) }

pub fn Window.new(length: Length) -> Window {
  claim result.length == length and result.open == 0 and result.admissions.is_empty()

  Window { length }
}

// The slices that a chart covers now. It starts below 0 if the window reaches back before slice 0.
pub fn Window.span(self) -> Span { Span { start: @open - @length, end: @open } }

// Records lines that go by their arrival, and returns the slice that they belong to. That is the
// slice by the clock, unless it was closed after the clock was read.
pub fn Window.admit(edit self, by_clock: Size, lines: Size) -> Size {
  require lines > 0
  claim result == max(by_clock, @open)
  claim @admissions == old @admissions + [Admission { slice: result, lines }]
  claim @pending.get(result) == ((old @pending).get(result) else 0) + lines
  claim every other: Int {
    other == result or @pending.get(other) == (old @pending).get(other)
  }

  claim identical(self, Window { ..old self, pending: @pending, admissions: @admissions })

  slice = max(by_clock, @open)
  @admit_to(slice, lines)
  slice
}

// Records lines that name their own slice, which may have closed.
pub fn Window.admit_to(edit self, slice: Size, lines: Size) {
  require lines > 0, slice >= @open - @length
  claim @admissions == old @admissions + [Admission { slice, lines }]
  claim identical(self, Window { ..old self, pending: @pending, admissions: @admissions })

  @pending.get_or_insert(slice, 0) += lines
  @admissions = proof_only(@admissions + [Admission { slice, lines }])
}

// Takes a counter's tally, however late it is, unless its slice has expired.
pub fn Window.hand_in(edit self, take tally: Frozen<Tally>) {
  claim if old tally.slice < @open - @length {
    identical(self, old self)
  } else {
    identical(@tallies, old @tallies + [old tally])
      and (@pending.get(old tally.slice) else 0)
        == ((old @pending).get(old tally.slice) else 0) - old tally.lines
  }

  claim every other: Int {
    other == old tally.slice or @pending.get(other) == (old @pending).get(other)
  }

  claim @open == old @open

  if tally.slice < @open - @length { return }
  edit owed = @pending.get(tally.slice) else panic("a tally's lines have been admitted")
  owed -= tally.lines
  if owed == 0 { @pending.swap_remove(tally.slice) }
  @tallies.edit_value(tallies => tallies.push(tally))
}

// Closes every slice up to this one, which expires those that no longer fit in the window.
pub fn Window.close(edit self, last: Size) {
  require last >= @open
  claim @open == last + 1
  claim identical(@tallies, (old @tallies).filter(tally => tally.slice > last - @length))
  claim every slice: Int {
    slice <= last - @length or @pending.get(slice) == (old @pending).get(slice)
  }

  oldest = last + 1 - @length
  @tallies.edit_value(tallies => tallies.retain(tally => tally.slice >= oldest))
  @pending.retain((slice, _) => slice >= oldest)
  @open = last + 1
}

pub fn Window.pending_in(self, span: Span) -> Size {
  claim result == @owed(span.start, span.end)

  @pending.entry_list().sum(entry => if span.has(entry.key) { entry.value } else { 0 })
}

pub fn Window.counts(self, kind: Kind, span: Span) -> Counts {
  claim every title: Text {
    occurrences(result.events, title) == true_count(@tallies, kind, span.start, span.end, title)
  }

  claim result.total == true_total(@tallies, kind, span.start, span.end)
  claim result.margin() == @margin(kind, span.start, span.end)
  claim result.pending == @owed(span.start, span.end)

  var counts = Counts.new(@pending_in(span))
  for tally in @tallies {
    if span.has(tally.slice) { counts.merge(tally.summary(kind)) }
  }

  counts
}
