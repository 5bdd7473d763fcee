// Merges summaries into a range for every title.
import ./summary { Summary, is_short, occurrences }

// Both ends are included.
pub data Range { low: Int, high: Int }

// A title's high end is kept as its distance above the floor. So a summary that doesn't track the
// title raises that end just by adding to the floor, and a merge visits only the summary's slots.
data Share { low: Size = 0, above_floor: Size = 0 }

pub type Counts {
  shares: Map<Text, Share> = Map(),

  // How many events the summaries have counted.
  pub readonly total: Size = 0,

  // The sum of the summaries' floors.
  pub readonly floor: Size = 0,

  // How many events are in no summary yet. Each of them might be for any title.
  pub readonly pending: Size,

  // The title of each event in the summaries.
  pub readonly events: ProofOnly<List<Text>> = proof_only([]),
}
  claim @total == @events.size
  claim every _, share in @shares { share.above_floor <= share.low }
  claim every title, _ in @shares { is_short(title) }
  claim every title: Text {
    match @shares.get(title) {
      some(share) => share.low <= occurrences(@events, title) <= @floor + share.above_floor
      none => occurrences(@events, title) <= @floor
    }
  }

// The range holds the title's true count, whichever titles the pending events are for.
pub spec fn Counts.is_covered(self, title: Str, low: Int, high: Int) -> Bool {
  low <= occurrences(@events, title) and occurrences(@events, title) + @pending <= high
}

// How wide a range may be.
pub spec fn Counts.margin(self) -> Int { @floor + @pending }

pub fn Counts.new(pending: Size) -> Counts {
  claim result.events.is_empty() and result.pending == pending and result.floor == 0

  Counts { pending }
}

pub fn Counts.merge(edit self, summary: Summary) {
  claim @events == old @events + summary.events
  claim @floor == old @floor + summary.floor and @pending == old @pending

  add_slots(edit @shares, summary)
  @total += summary.slots.values().sum(slot => slot.count)
  @floor += summary.floor
  @events = proof_only(@events + summary.events)
}

fn add_slots(edit shares: Map<Text, Share>, summary: Summary) {
  claim every title: Text { has_slot_added(shares, old shares, summary, title) }

  for title, slot in summary.slots {
    invariant every other: Text {
      if _rest.has(other) {
        shares.get(other) == (old shares).get(other)
      } else {
        has_slot_added(shares, old shares, summary, other)
      }
    }

    edit share = shares.get_or_insert(title, Share {})
    share.low += slot.count - slot.error
    share.above_floor += slot.count - summary.floor
  }
}

spec fn has_slot_added(
  after: Map<Text, Share>,
  before: Map<Text, Share>,
  summary: Summary,
  title: Str,
) -> Bool {
  slot = summary.slots.get(title) else return after.get(title) == before.get(title)
  earlier = before.get(title) else Share {}
  after.get(title) is some(share)
    and share.low == earlier.low + slot.count - slot.error
    and share.above_floor == earlier.above_floor + slot.count - summary.floor
}

pub fn Counts.range_of(self, title: Str) -> Range {
  claim @is_covered(title, result.low, result.high)
  claim result.high - result.low <= @margin()

  share = @shares.get(title) else return @untracked_range()
  Range { low: share.low, high: @floor + share.above_floor + @pending }
}

// The range of any title that no summary tracks.
pub fn Counts.untracked_range(self) -> Range { Range { low: 0, high: @floor + @pending } }

// The range of each title that some summary tracks.
pub fn Counts.ranges(self) -> Map<Text, Range> {
  claim every title, range in result { @is_covered(title, range.low, range.high) }
  claim every _, range in result { range.high - range.low <= @margin() }
  claim every title, _ in result { is_short(title) }
  claim every title: Text {
    result.has(title) or @is_covered(title, 0, @floor + @pending)
  }

  var ranges = Map<Text, Range>()
  for title, _ in @shares { ranges[title] = @range_of(title) }
  ranges
}
