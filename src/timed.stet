// Events that say when they happened, as --event-time needs.
import json { Json }
import ./tally { Kind, is_too_long, max_line_bytes }
import ./titles { Title, WrittenTitle }

pub type EventTime = Moment where it >= Moment.epoch(), "can't be before 1970"

pub data TimedEvent { kind: Kind, title: Title, at: EventTime }

pub data WrittenEvent { kind: Kind, title: WrittenTitle, at: EventTime }

WrittenEvent is Json

pub type Line = event(TimedEvent) | blank | rejected(Text)

// Claims take the JSON library's word for what a line says, and `compose`'s for its title.
fn decoded(line: [u8]) -> TimedEvent? {
  written = json.decode_strict<WrittenEvent>(line, ignores_unknown_names: true) catch _ {
    return none
  }

  TimedEvent { kind: written.kind, title: try titles.compose(written.title), at: written.at }
}

// `now` is the system's clock when the line was read.
pub fn parse(line: [u8], now: Moment, lateness: Duration) -> Line {
  claim (result is :blank) == (not is_too_long(line) and line.trim().is_empty())
  claim if not is_too_long(line)
      and not line.trim().is_empty()
      and decoded(line) is some(event)
      and 0 <= event.at.micros() <= now.micros() + lateness.micros() {
    result is :event(accepted) and accepted == event
  } else {
    result is not :event(_)
  }

  if line.size > max_line_bytes { return :rejected("the line is too long") }
  if line.trim().is_empty() { return :blank }
  written = json.decode_strict<WrittenEvent>(line, ignores_unknown_names: true) catch e {
    return :rejected("{e}")
  }

  title = titles.compose(take written.title) else return :rejected(titles.too_long)
  if written.at - now > lateness {
    return :rejected("\"at\": can't be more than {lateness} ahead of the clock")
  }

  :event(TimedEvent { kind: written.kind, title, at: written.at })
}
