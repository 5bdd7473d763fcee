// What the worker publishes about the window, each time that a slice closes.
import json { Json }
import ./ranking { MaxPlaces, Ranking }
import ./tally { Kind }
import ./window { Length, Span, Window, true_count }

// Risers compare the newest `rise_slices` with as many slices before them.
pub data Rules { max_places: MaxPlaces, rise_slices: Length }

pub data Period { from: Moment, to: Moment }

// The results for one kind of event. `rising` is none until there's enough history for it.
pub data Board { events: Size, top: Ranking, rising: Ranking? }

Board is Json { writes_null = true }

pub data Chart {
  slice: Int,
  period: Period,
  is_final: Bool,
  is_partial: Bool,
  pending: Size,
  reads: Board,
  likes: Board,
}

Chart is Json {
  is_final as "final"
  is_partial as "partial"
}

pub fn Chart.of(window: Window, rules: Rules, period: Period, is_final: Bool = false) -> Chart {
  claim is_true_of(result.reads.top, window, :read) and is_true_of(result.likes.top, window, :like)
  claim result.reads.top.has_honest_leads() and result.likes.top.has_honest_leads()
  claim has_true_risers(result.reads, window, rules, :read)
  claim has_true_risers(result.likes, window, rules, :like)
  claim result.reads.is_orderly(rules) and result.likes.is_orderly(rules)

  // A chart is partial exactly when a counter still has lines from one of its slices.
  claim result.pending == window.owed(window.open - window.length, window.open)
  claim result.is_partial == (result.pending > 0)

  // So no line that was admitted to its slices is missing from it unannounced.
  claim window.handed_in(window.open - window.length, window.open) + result.pending
    == window.admitted(window.open - window.length, window.open)

  pending = window.pending_in(window.span())
  Chart {
    slice: window.open - 1,
    period,
    is_final,
    is_partial: pending > 0,
    pending,
    reads: board(window, rules, :read),
    likes: board(window, rules, :like),
  }
}

fn board(window: Window, rules: Rules, kind: Kind) -> Board {
  claim is_true_of(result.top, window, kind) and result.top.has_honest_leads()
  claim has_true_risers(result, window, rules, kind) and result.is_orderly(rules)

  counts = window.counts(kind, window.span())
  top = ranking.top(counts, rules.max_places)
  Board { events: counts.total, top, rising: risers(window, rules, kind) }
}

// Both periods have to be in the window, and after the worker's start. Otherwise the earlier one
// would look empty, and every title would seem to rise.
fn risers(window: Window, rules: Rules, kind: Kind) -> Ranking? {
  claim (result is none) == (2 * rules.rise_slices > min(window.open, window.length))
  claim if result is some(rising) {
    are_gains_true(rising, window, rules, kind) and rising.is_orderly(rules.max_places)
  }

  if rules.rise_slices > min(window.open, window.length) / 2 { return none }
  after = Span { start: window.open - rules.rise_slices, end: window.open }
  before = Span { start: after.start - rules.rise_slices, end: after.start }
  ranking.rising(window.counts(kind, before), window.counts(kind, after), rules.max_places)
}

spec fn Board.is_orderly(self, rules: Rules) -> Bool {
  @top.is_orderly(rules.max_places)
    and if @rising is some(rising) { rising.is_orderly(rules.max_places) } else { true }
}

// Each title's count in the last `length` closed slices is within what the ranking says of it, and
// would still be if all of the pending lines were for that title.
spec fn is_true_of(top: Ranking, window: Window, kind: Kind) -> Bool {
  start = window.open - window.length
  pending = window.owed(start, window.open)
  (every place in top.places {
    count = true_count(window.tallies, kind, start, window.open, place.title)
    place.low <= count and count + pending <= place.high
  })
    and every title: Text {
      top.lists(title)
        or true_count(window.tallies, kind, start, window.open, title) + pending
          <= top.others_at_most
    }
}

spec fn has_true_risers(board: Board, window: Window, rules: Rules, kind: Kind) -> Bool {
  match board.rising {
    some(rising) => are_gains_true(rising, window, rules, kind)
    none => 2 * rules.rise_slices > min(window.open, window.length)
  }
}

// Each riser truly gained, by an amount in its range, whichever titles the pending lines are for.
spec fn are_gains_true(rising: Ranking, window: Window, rules: Rules, kind: Kind) -> Bool {
  middle = window.open - rules.rise_slices
  start = middle - rules.rise_slices
  rising.has_honest_leads() and every place in rising.places {
    gain = true_count(window.tallies, kind, middle, window.open, place.title)
      - true_count(window.tallies, kind, start, middle, place.title)
    0 < place.low <= gain - window.owed(start, middle)
      and gain + window.owed(middle, window.open) <= place.high
  }
}
