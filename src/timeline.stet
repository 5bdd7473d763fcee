// With --event-time, decides which slice each event joins, when a slice closes, and whether it gets
// a chart, from the events' times and their order alone. Slices are numbered from 1970.
import ./chart { Period }
import ./durations { Delay, SliceDuration }
import ./events { Event, EventTime, TimedEvent }
import ./window { Length }

// The input begins in the slice of the latest time among this many of its first events, since the
// very first may be a straggler.
const opening_events = 10

// Some events for a counter, under their slices.
pub type Pile = Map<Int, List<Event>>

pub type Timeline {
  slice: SliceDuration,
  length: Length,
  pub readonly lateness: Delay,

  // The slices before this one are closed.
  pub readonly open: Size = 0,

  // The slice after that of the latest event. It's 0 until there's an event.
  pub readonly end: Size = 0,

  // How many of the opening events have come, and the slice after that of the latest.
  opening: Size = 0,
  after_opening: Size = 0,

  // The oldest slice that has kept an event.
  oldest: Size = 0,

  // The slices that have kept an event, and that a later chart can cover.
  in_reach: Set<Int> = Set(),

  // The events that were kept since the last pile was taken.
  pile: Pile = Map(),

  // The slice of each event that was kept, which is the truth that the rest is judged by.
  kept: ProofOnly<List<Size>> = proof_only([]),

  // The same for every event, even one that was lost.
  seen: ProofOnly<List<Size>> = proof_only([]),
}
  claim every slice: Int {
    @in_reach.has(slice) == (@has_kept(slice) and slice > @open - @length)
  }
  claim every slice in @kept { @oldest <= slice < @end }
  claim if @kept.is_empty() { @end == 0 } else { @has_kept(@oldest) and @has_kept(@end - 1) }
  claim @opening == min(@seen.size, 10)
  claim every at in 0..@opening { @seen[at] < @after_opening }
  claim @after_opening == 0 or any at in 0..@opening { @seen[at] == @after_opening - 1 }
  claim every method {
    @slice == old @slice and @length == old @length and @lateness == old @lateness
  }
  claim every method except [add] { @kept == old @kept and @seen == old @seen }
  claim every method except [close_next] { @open == old @open }

spec fn Timeline.has_kept(self, slice: Int) -> Bool {
  any each in @kept { each == slice }
}

// Whether a chart of this slice would have an event in its window.
spec fn Timeline.has_events_for(self, charted: Int) -> Bool {
  any slice in @kept { charted - @length < slice <= charted }
}

spec fn Timeline.piled(self, slice: Int) -> [Event] {
  if @pile.get(slice) is some(events) { events } else { [] }
}

pub fn Timeline.new(slice: SliceDuration, length: Length, lateness: Delay) -> Timeline {
  claim result.slice == slice and result.length == length and result.lateness == lateness
  claim result.open == 0
    and result.seen.is_empty()
    and result.kept.is_empty()
    and result.pile.is_empty()

  Timeline { slice, length, lateness }
}

// An event at this time closes the slices before the one that's returned.
pub fn Timeline.open_at(self, at: EventTime) -> Size {
  claim every slice: Size {
    (slice < result) == (at.micros() >= (slice + 1) * @slice.micros() + @lateness.micros())
  }

  max(at.micros() - @lateness.micros(), 0) / @slice.micros()
}

// Puts the event on the pile. Returns false if it's lost instead, since no later chart can cover
// its slice.
pub fn Timeline.add(edit self, take event: TimedEvent) -> Bool {
  spec own = (old event).at.micros() / (old @slice).micros()
  claim result == (own > @open - @length)
  claim @kept == if result { old @kept + [own] } else { old @kept }
  claim @seen == old @seen + [own]

  // An event joins the slice that its own time names, and no other.
  claim every slice: Int {
    @piled(slice)
      == if result and slice == own {
        (old self).piled(slice) + [Event { kind: (old event).kind, title: (old event).title }]
      } else {
        (old self).piled(slice)
      }
  }

  slice: Size = event.at.micros() / @slice.micros()
  @seen = proof_only(@seen + [slice])
  if @opening < opening_events {
    @opening += 1
    @after_opening = max(@after_opening, slice + 1)
  }

  if slice <= @open - @length { return false }
  @oldest = if @end == 0 { slice } else { min(@oldest, slice) }
  @end = max(@end, slice + 1)
  @in_reach.add(slice)
  @kept = proof_only(@kept + [slice])
  @pile.get_or_insert(slice, []).push(Event { kind: event.kind, title: take event.title })
  true
}

pub fn Timeline.take_pile(edit self) -> Pile {
  claim identical(result, old @pile) and @pile.is_empty()

  replace(edit @pile, Map())
}

// Closes the slices before `limit`, but stops after the first that gets a chart, and returns it.
// The empty ones are passed in one step, since there may be billions.
pub fn Timeline.close_next(edit self, limit: Size) -> Size? {
  claim match result {
    some(charted) =>
      old @open <= charted < limit and @open == charted + 1 and @has_events_for(charted)
    none => @open == max(old @open, limit)
  }

  claim every closed in old @open..@open { result == closed or not @has_events_for(closed) }

  // No event that was kept goes out of reach without a chart that covers it.
  claim every slice in @kept {
    if old @open - @length < slice <= @open - @length {
      result is some(charted) and charted - @length < slice <= charted
    }
  }

  if limit <= @open { return none }
  next: Size = max(@in_reach.keys().min() else limit, @open)
  prove every slice in @in_reach { next <= max(slice, @open) }
  prove every slice in @kept { slice <= @open - @length or @in_reach.has(slice) }
  open = min(next + 1, limit)
  expired = open - @length
  @in_reach.retain(slice => slice > expired)
  @open = open
  if next < limit { next } else { none }
}

// The slice after the one in which the input begins. Returns none until that's known.
pub fn Timeline.first_whole_slice(self) -> Size? {
  claim (result is none) == (@seen.size < 10)
  claim if result is some(first) {
    (every at in 0..10 { @seen[at] < first }) and any at in 0..10 { @seen[at] == first - 1 }
  }

  if @opening < opening_events { none } else { @after_opening }
}

// The time that a chart of this slice covers.
pub fn Timeline.period(self, charted: Size) -> Period {
  Period {
    from: Moment.epoch() + @slice * max(charted + 1 - @length, @oldest),
    to: Moment.epoch() + @slice * (charted + 1),
  }
}
