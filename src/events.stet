// The input's format. A line is an event, is blank, or is rejected for a reason.
import json { Json }
import ./lines { is_too_long, max_line_bytes }
import ./titles { Title, WrittenTitle }

pub type Kind = read | like

pub type EventTime = Moment where it >= Moment.epoch(), "can't be before 1970"

pub data Event { kind: Kind, title: Title }

// An event that says when it happened, as --event-time needs.
pub data TimedEvent { kind: Kind, title: Title, at: EventTime }

// These two are what a line says, before its title is composed.
pub data WrittenEvent { kind: Kind, title: WrittenTitle }

pub data WrittenTimedEvent { kind: Kind, title: WrittenTitle, at: EventTime }

WrittenEvent is Json

WrittenTimedEvent is Json

pub data Rejected { reason: Text }

// Returns none for a blank line.
pub fn parse(line: [u8]) -> Event? {
  claim fails == is_bad(line)
  claim if succeeds { result == event_in(line) }

  written = try decode<WrittenEvent>(line)
  Event { kind: written.kind, title: compose(take written.title) }
}

// Returns none for a blank line. `now` is the system's clock when the line was read.
pub fn parse_timed(line: [u8], now: Moment, lateness: Duration) -> TimedEvent? {
  claim if is_blank(line) {
    succeeds and result is none
  } else if not is_too_long(line)
      and decoded_with_time(line) is some(event)
      and 0 <= event.at.micros() <= now.micros() + lateness.micros() {
    succeeds and result == event
  } else {
    fails
  }

  written = try decode<WrittenTimedEvent>(line)
  title = compose(take written.title)
  if written.at - now > lateness {
    fail Rejected { reason: "\"at\": can't be more than {lateness} ahead of the clock" }
  }

  TimedEvent { kind: written.kind, title, at: written.at }
}

fn decode<Written: Json + Owned>(line: [u8]) -> Written? {
  if line.size > max_line_bytes { fail Rejected { reason: "the line is too long" } }
  if line.trim().is_empty() { return none }

  // `json.decode` would read any half of a surrogate pair as U+FFFD, and so merge different titles.
  json.decode_strict<Written>(line, ignores_unknown_names: true) catch e {
    fail Rejected { reason: "{e}" }
  }
}

fn compose(take written: WrittenTitle) -> Title {
  titles.compose(written) else fail Rejected { reason: titles.too_long }
}

// The rest of this file is for the claims, which have their own copy of the format, so that a slip
// in the code's is noticed.
spec fn is_blank(line: [u8]) -> Bool { not is_too_long(line) and line.trim().is_empty() }

pub spec fn event_in(line: [u8]) -> Event? {
  if is_too_long(line) or is_blank(line) { none } else { decoded(line) }
}

pub spec fn is_bad(line: [u8]) -> Bool { not is_blank(line) and event_in(line) is none }

// Claims take the JSON library's word for what a line says, and `titles.compose`'s for its title.
fn decoded(line: [u8]) -> Event? {
  written = json.decode_strict<WrittenEvent>(line, ignores_unknown_names: true) catch _ {
    return none
  }

  Event { kind: written.kind, title: try titles.compose(written.title) }
}

fn decoded_with_time(line: [u8]) -> TimedEvent? {
  written = json.decode_strict<WrittenTimedEvent>(line, ignores_unknown_names: true) catch _ {
    return none
  }

  TimedEvent { kind: written.kind, title: try titles.compose(written.title), at: written.at }
}
