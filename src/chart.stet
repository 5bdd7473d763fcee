// What the worker publishes about the window, each time that a slice closes.
import json { Json }
import ./ranking { Ranking }
import ./tally { Kind }
import ./window { Span, Window, true_count }

pub data Rules { max_places: Size }

pub data Period { from: Moment, to: Moment }

// The results for one kind of event.
pub data Board { events: Size, top: Ranking }

pub data Chart {
  slice: Int,
  period: Period,
  is_partial: Bool,
  pending: Size,
  reads: Board,
  likes: Board,
}

Chart is Json { is_partial as "partial" }

pub fn Chart.of(window: Window, rules: Rules, period: Period) -> Chart {
  claim is_true_of(result.reads.top, window, :read) and is_true_of(result.likes.top, window, :like)
  claim result.reads.top.has_honest_leads() and result.likes.top.has_honest_leads()

  // A chart is partial exactly when a counter still has lines from one of its slices.
  claim result.pending == window.owed(window.open - window.length, window.open)
  claim result.is_partial == (result.pending > 0)

  pending = window.pending_in(window.span())
  Chart {
    slice: window.open - 1,
    period,
    is_partial: pending > 0,
    pending,
    reads: board(window, rules, :read),
    likes: board(window, rules, :like),
  }
}

fn board(window: Window, rules: Rules, kind: Kind) -> Board {
  claim is_true_of(result.top, window, kind) and result.top.has_honest_leads()

  counts = window.counts(kind, window.span())
  Board { events: counts.total, top: ranking.top(counts, rules.max_places) }
}

// Each title's count in the last `length` closed slices is within what the ranking says of it, and
// would still be if all of the pending lines were for that title.
spec fn is_true_of(top: Ranking, window: Window, kind: Kind) -> Bool {
  start = window.open - window.length
  pending = window.owed(start, window.open)
  (every place in top.places {
    count = true_count(window.tallies, kind, start, window.open, place.title)
    place.low <= count and count + pending <= place.high
  })
    and every title: Text {
      top.lists(title)
        or true_count(window.tallies, kind, start, window.open, title) + pending
          <= top.others_at_most
    }
}
