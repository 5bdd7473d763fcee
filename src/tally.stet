// What one counter has counted in one time slice.
import ./events { Event, Kind, event_in, is_bad }
import ./summary { Capacity, Summary }

// Consecutive lines of input, which are all in one slice, with a line feed between each two.
pub data Batch { slice: Size, first_line: Size, bytes: List<u8> }

pub data Rejection { line: Size, reason: Text }

pub type Tally {
  pub readonly slice: Size,
  pub readonly reads: Summary,
  pub readonly likes: Summary,

  // Lines of every sort: events, blank lines and rejected ones. With --event-time, a counter is
  // given only events.
  pub readonly lines: Size = 0,
  pub readonly rejected: Size = 0,
  pub readonly first_rejection: Rejection? = none,
}
  // No line is counted twice, as two events or as an event and a rejection.
  claim @reads.events.size + @likes.events.size + @rejected <= @lines
  claim (@first_rejection is none) == (@rejected == 0)
  claim @reads.capacity == @likes.capacity
  claim every method {
    @slice == old @slice and @reads.capacity == old @reads.capacity
  }

// The title of each event of this kind in the lines, in order.
spec fn titles_in(lines: [[u8]], kind: Kind) -> [Text] {
  lines.flat_map(line => title_in(line, kind))
}

spec fn title_in(line: [u8], kind: Kind) -> [Text] {
  if event_in(line) is some(event) and event.kind == kind { [event.title] } else { [] }
}

spec fn titles_of(events: [Event], kind: Kind) -> [Text] {
  events.filter(event => event.kind == kind).map(event => event.title)
}

pub fn Tally.new(slice: Size, capacity: Capacity) -> Tally {
  claim result.slice == slice and result.lines == 0 and result.reads.capacity == capacity

  Tally { slice, reads: Summary.new(capacity), likes: Summary.new(capacity) }
}

pub fn Tally.summary(self, kind: Kind) -> read Summary {
  match kind {
    :read => @reads
    :like => @likes
  }
}

pub fn Tally.add_batch(edit self, batch: Batch) {
  require batch.slice == @slice
  spec lines = batch.bytes.parts('\n')

  // Each line is accounted for once: as its own event, as a rejection, or as a blank line.
  claim @lines == old @lines + lines.size
  claim @reads.events == old @reads.events + titles_in(lines, :read)
  claim @likes.events == old @likes.events + titles_in(lines, :like)
  claim @rejected == old @rejected + lines.count(line => is_bad(line))

  // The rejection that's kept is the first, with its own line's number.
  claim if old @rejected == 0 and lines.find_where(line => is_bad(line)) is some(at) {
    @first_rejection is some(first) and first.line == batch.first_line + at
  } else {
    @first_rejection == old @first_rejection
  }

  var line_number = batch.first_line
  for line in batch.bytes.split('\n') {
    invariant @reads.events + titles_in(_rest.remaining(), :read)
      == old @reads.events + titles_in(lines, :read)
    invariant @likes.events + titles_in(_rest.remaining(), :like)
      == old @likes.events + titles_in(lines, :like)

    @add_line(line_number, line)
    line_number += 1
  }
}

fn Tally.add_line(edit self, line_number: Size, line: [u8]) {
  claim @lines == old @lines + 1
  claim @reads.events == old @reads.events + title_in(line, :read)
  claim @likes.events == old @likes.events + title_in(line, :like)
  claim @rejected == old @rejected + if is_bad(line) { 1 } else { 0 }
  claim if old @rejected == 0 and is_bad(line) {
    @first_rejection is some(first) and first.line == line_number
  } else {
    @first_rejection == old @first_rejection
  }

  parsed = events.parse(line) catch e { return @reject(line_number, e.reason) }
  if parsed is some(event) { @add_event(event) } else { @lines += 1 }
}

pub fn Tally.add_events(edit self, events: [Event]) {
  claim @lines == old @lines + events.size
  claim @reads.events == old @reads.events + titles_of(events, :read)
  claim @likes.events == old @likes.events + titles_of(events, :like)

  for event in events { @add_event(event) }
}

pub fn Tally.add_event(edit self, event: Event) {
  // The event is counted once, and only as its own kind.
  claim every kind: Kind {
    @summary(kind).events
      == (old self).summary(kind).events + if kind == event.kind { [event.title] } else { [] }
  }

  claim @lines == old @lines + 1
  claim @rejected == old @rejected and @first_rejection == old @first_rejection

  match event.kind {
    :read => @reads.add(event.title)
    :like => @likes.add(event.title)
  }

  @lines += 1
}

fn Tally.reject(edit self, line: Size, reason: Str) {
  @lines += 1
  @rejected += 1
  if @first_rejection is none { @first_rejection = Rejection { line, reason } }
}
