// What one counter has counted in one time slice, and the lines of input that it counts.
import json { Json }
import ./summary { Capacity, Summary }

// Without a limit on a title's size, a fixed number of slots wouldn't be a fixed amount of memory.
pub const max_line_bytes = 64 * 1024

pub type Kind = read | like

type Title = Text where not it.is_empty(), "can't be empty"

pub data Event { kind: Kind, title: Title }

Event is Json

// Consecutive lines of input, which are all in one slice, with a line feed between each two.
pub data Batch { slice: Size, first_line: Size, bytes: List<u8> }

pub data Rejection { line: Size, reason: Text }

pub type Tally {
  pub readonly slice: Size,
  pub readonly reads: Summary,
  pub readonly likes: Summary,

  // Lines of every sort: events, blank lines and rejected ones.
  pub readonly lines: Size = 0,
  pub readonly rejected: Size = 0,
  pub readonly first_rejection: Rejection? = none,
}

pub fn Tally.new(slice: Size, capacity: Capacity) -> Tally {
  Tally { slice, reads: Summary.new(capacity), likes: Summary.new(capacity) }
}

pub fn Tally.summary(self, kind: Kind) -> read Summary {
  match kind {
    :read => @reads
    :like => @likes
  }
}

pub fn Tally.add_batch(edit self, batch: Batch) {
  require batch.slice == @slice
  claim @slice == old @slice

  var line_number = batch.first_line
  for line in batch.bytes.split('\n') {
    @add_line(line_number, line)
    line_number += 1
  }
}

fn Tally.add_line(edit self, line_number: Size, line: [u8]) {
  claim @lines == old @lines + 1

  if line.size > max_line_bytes { return @reject(line_number, "the line is too long") }
  if line.trim().is_empty() {
    @lines += 1
    return
  }

  event = json.decode<Event>(line) catch e { return @reject(line_number, "{e}") }
  @add_event(event)
}

pub fn Tally.add_event(edit self, event: Event) {
  // The event is counted once, and only as its own kind.
  claim every kind: Kind {
    @summary(kind).events
      == (old self).summary(kind).events + if kind == event.kind { [event.title] } else { [] }
  }

  match event.kind {
    :read => @reads.add(event.title)
    :like => @likes.add(event.title)
  }

  @lines += 1
}

fn Tally.reject(edit self, line: Size, reason: Str) {
  @lines += 1
  @rejected += 1
  if @first_rejection is none { @first_rejection = Rejection { line, reason } }
}
