// The tallies that are still being filled, with --event-time. A counter takes one out only while it
// adds events, so a slice never has more of them than there are counters, however its events are
// shuffled. They're handed in only when a chart needs them.
import tasks
import ./tally { Tally }
import ./window { Span }

const changed = tasks.Notify.new()

pub type Rack { by_slice: Map<Int, List<Tally>> = Map() }
  claim every slice, tallies in @by_slice {
    every tally in tallies { tally.slice == slice }
  }

pub locked port Drafts = Rack { take_out, put_back, lines_in, take_before }

pub fn Rack.new() -> Rack { Rack {} }

// Returns none if the counter has to start a tally.
pub fn Rack.take_out(edit self, slice: Int) -> Tally? {
  claim if result is some(tally) { tally.slice == slice }

  edit tallies = @by_slice.get(slice) else return none
  tallies.pop()
}

pub fn Rack.put_back(edit self, take tally: Tally) {
  @by_slice.get_or_insert(tally.slice, []).push(tally)
  changed.wake_all()
}

pub fn Rack.lines_in(self, span: Span) -> Size {
  var lines: Size = 0
  for slice, tallies in @by_slice {
    if span.has(slice) { lines += tallies.sum(tally => tally.lines) }
  }

  lines
}

pub fn Rack.take_before(edit self, end: Int) -> List<Tally> {
  var taken = List<Tally>()
  for slice, edit tallies in @by_slice {
    if slice < end { taken.append(replace(edit tallies, [])) }
  }

  @by_slice.retain((slice, _) => slice >= end)
  taken
}

// Waits until the span's drafts have this many lines, or the time is up.
pub fn wait_for(span: Span, lines: Size, timeout: Duration) {
  _ = changed.wait_until(timeout, () => Drafts.lines_in(span) == lines)
}
