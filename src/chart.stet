// What the worker publishes about the window, each time that a slice closes.
import json { Json }
import ./events { Kind }
import ./ranking { MaxPlaces, Ranking, RoundingStep }
import ./window { Length, Span, Window, true_count, true_total }

// Risers compare the newest `rise_slices` with as many slices before them. The input may lack
// events of the slices before `first_whole_slice`, or of any slice if that's none.
pub data Rules { max_places: MaxPlaces, rise_slices: Length, first_whole_slice: Size? = 0 }

pub data Period { from: Moment, to: Moment }

// The results for one kind of event. `rising` is none until there's enough history for it, and on
// the final chart.
pub data Board { events: Size, top: Ranking, rising: Ranking? }

Board is Json { writes_null = true }

pub data Chart {
  slice: Int,
  period: Period,
  is_final: Bool,
  is_partial: Bool,
  pending: Size,
  reads: Board,
  likes: Board,
}

Chart is Json {
  is_final as "final"
  is_partial as "partial"
}

pub fn Chart.of(window: Window, rules: Rules, period: Period, is_final: Bool = false) -> Chart {
  claim result.reads.describes(window, rules, :read, is_final)
    and result.likes.describes(window, rules, :like, is_final)
  claim result.slice == window.open - 1 and result.period == period and result.is_final == is_final

  // A chart is partial exactly when a counter still has lines from one of its slices.
  claim result.pending == window.owed(window.open - window.length, window.open)
  claim result.is_partial == (result.pending > 0)

  // So no line that was admitted to its slices is missing from it unannounced.
  claim window.handed_in(window.open - window.length, window.open) + result.pending
    == window.admitted(window.open - window.length, window.open)

  pending = window.pending_in(window.span())
  Chart {
    slice: window.open - 1,
    period,
    is_final,
    is_partial: pending > 0,
    pending,
    reads: board(window, rules, :read, is_final),
    likes: board(window, rules, :like, is_final),
  }
}

fn board(window: Window, rules: Rules, kind: Kind, is_final: Bool) -> Board {
  claim result.describes(window, rules, kind, is_final)

  counts = window.counts(kind, window.span())
  top = ranking.top(counts, rules.max_places)

  // The final chart's newest slice may be cut short, so it can't be compared with a whole one.
  rising = if is_final { none } else { risers(window, rules, kind) }
  Board { events: counts.total, top, rising }
}

// Both periods have to be in the window, and after the input's start. Otherwise the earlier one
// would look empty, and every title would seem to rise.
fn risers(window: Window, rules: Rules, kind: Kind) -> Ranking? {
  claim are_true_risers(result, window, rules, kind)

  first_whole_slice = try rules.first_whole_slice
  whole_slices = min(window.open - first_whole_slice, window.length)
  if rules.rise_slices > whole_slices / 2 { return none }
  after = Span { start: window.open - rules.rise_slices, end: window.open }
  before = Span { start: after.start - rules.rise_slices, end: after.start }
  ranking.rising(window.counts(kind, before), window.counts(kind, after), rules.max_places)
}

// Rounding is only for show, so it comes after the titles have been picked and put in order.
pub fn Chart.rounded(self, step: RoundingStep) -> Chart {
  claim result.is_rounding_of(self, step)

  Chart { ..self, reads: @reads.rounded(step), likes: @likes.rounded(step) }
}

fn Board.rounded(self, step: RoundingStep) -> Board {
  Board { ..self, top: @top.rounded(step), rising: @rising?.rounded(step) }
}

// Each list is rounded, with leads that are true of its rounded ranges, and nothing else differs.
pub spec fn Chart.is_rounding_of(self, unrounded: Chart, step: RoundingStep) -> Bool {
  self == Chart { ..unrounded, reads: @reads, likes: @likes }
    and @reads.is_rounding_of(unrounded.reads, step)
    and @likes.is_rounding_of(unrounded.likes, step)
}

spec fn Board.is_rounding_of(self, unrounded: Board, step: RoundingStep) -> Bool {
  @events == unrounded.events
    and @top.is_rounding_of(unrounded.top, step)
    and @top.has_honest_leads()
    and match (@rising, unrounded.rising) {
      (some(rising), some(gains)) =>
        rising.is_rounding_of(gains, step) and rising.has_honest_leads()
      (none, none) => true
      else => false
    }
}

// All that's claimed of the results for one kind of event.
spec fn Board.describes(self, window: Window, rules: Rules, kind: Kind, is_final: Bool) -> Bool {
  @events == true_total(window.tallies, kind, window.open - window.length, window.open)
    and is_true_of(@top, window, kind)
    and is_top_tight(@top, window, rules, kind)
    and @top.has_honest_leads()
    and @top.is_orderly(rules.max_places)
    and @top.has_short_titles()
    and if is_final { @rising is none } else { are_true_risers(@rising, window, rules, kind) }
}

// Each title's count in the last `length` closed slices is within what the ranking says of it, and
// would still be if all of the pending lines were for that title.
spec fn is_true_of(top: Ranking, window: Window, kind: Kind) -> Bool {
  start = window.open - window.length
  pending = window.owed(start, window.open)
  (every place in top.places {
    count = true_count(window.tallies, kind, start, window.open, place.title)
    0 < place.low <= count and count + pending <= place.high
  })
    and every title: Text {
      top.lists(title)
        or true_count(window.tallies, kind, start, window.open, title) + pending
          <= top.others_at_most
    }
}

// A ranking could be true just by saying very little, which this rules out.
spec fn is_top_tight(top: Ranking, window: Window, rules: Rules, kind: Kind) -> Bool {
  start = window.open - window.length
  margin = window.margin(kind, start, window.open)
  top.is_tight(
    rules.max_places,
    margin,
    title => true_count(window.tallies, kind, start, window.open, title),
  )
}

spec fn are_true_risers(listed: Ranking?, window: Window, rules: Rules, kind: Kind) -> Bool {
  start = window.open - 2 * rules.rise_slices
  has_both_periods = start >= window.open - window.length
    and rules.first_whole_slice is some(first)
    and start >= first
  rising = listed else return not has_both_periods
  has_both_periods
    and are_gains_true(rising, window, rules, kind)
    and are_gains_tight(rising, window, rules, kind)
    and rising.has_honest_leads()
    and rising.is_orderly(rules.max_places)
    and rising.has_short_titles()
}

spec fn true_gain(window: Window, rules: Rules, kind: Kind, title: Str) -> Int {
  middle = window.open - rules.rise_slices
  true_count(window.tallies, kind, middle, window.open, title)
    - true_count(window.tallies, kind, middle - rules.rise_slices, middle, title)
}

// Each riser truly gained, by an amount in its range, and no other title gained more than
// `others_at_most`, whichever titles the pending lines are for.
spec fn are_gains_true(rising: Ranking, window: Window, rules: Rules, kind: Kind) -> Bool {
  middle = window.open - rules.rise_slices
  pending_before = window.owed(middle - rules.rise_slices, middle)
  pending_after = window.owed(middle, window.open)
  (every place in rising.places {
    gain = true_gain(window, rules, kind, place.title)
    0 < place.low <= gain - pending_before and gain + pending_after <= place.high
  })
    and every title: Text {
      rising.lists(title)
        or true_gain(window, rules, kind, title) + pending_after <= rising.others_at_most
    }
}

spec fn are_gains_tight(rising: Ranking, window: Window, rules: Rules, kind: Kind) -> Bool {
  middle = window.open - rules.rise_slices
  margin = window.margin(kind, middle - rules.rise_slices, middle)
    + window.margin(kind, middle, window.open)
  rising.is_tight(rules.max_places, margin, title => true_gain(window, rules, kind, title))
}
