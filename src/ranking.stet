// Puts titles in order by their ranges, and says which places are too close to call.
import ./counts { Counts, Range }
import ./summary { is_short, occurrences }

pub type MaxPlaces = Int where 1 <= it

// The ends of a published range are multiples of this.
pub type RoundingStep = Int where 1 <= it

// A lead is certain if it's over every title below, whether or not that title is listed.
pub type Lead = certain | too_close

pub data Place { title: Text, low: Int, high: Int, lead: Lead }

// No title that's left out of `places` is above `others_at_most`.
pub data Ranking { places: List<Place>, others_at_most: Int }

// A lead is called certain exactly when its range is wholly above all those below it.
pub spec fn Ranking.has_honest_leads(self) -> Bool {
  every at, place in @places {
    (place.lead is :certain) == is_above_the_rest(@places, @others_at_most, at)
  }
}

spec fn is_above_the_rest(places: [Place], others_at_most: Int, at: Int) -> Bool {
  require 0 <= at < places.size

  places[at].low > others_at_most
    and every below in at + 1..places.size { places[at].low > places[below].high }
}

// The places are in order, there aren't too many, and no title has two.
pub spec fn Ranking.is_orderly(self, max_places: Int) -> Bool {
  @places.size <= max_places and every at, place in @places {
    every above in 0..at {
      @places[above].title != place.title
        and goes_before(@places[above].title, @places[above].range(), place.title, place.range())
    }
  }
}

spec fn Place.range(self) -> Range { Range { low: @low, high: @high } }

// Places go by the low end, then by the high end, and then by title.
spec fn goes_before(title: Str, range: Range, rival: Str, rival_range: Range) -> Bool {
  if range.low != rival_range.low { return range.low > rival_range.low }
  if range.high != rival_range.high { return range.high > rival_range.high }
  title < rival
}

pub spec fn Ranking.has_short_titles(self) -> Bool {
  every place in @places { is_short(place.title) }
}

pub spec fn Ranking.lists(self, title: Str) -> Bool {
  any place in @places { place.title == title }
}

// Every title's true count is within what the ranking says of it.
pub spec fn Ranking.covers(self, counts: Counts) -> Bool {
  (every place in @places { counts.is_covered(place.title, place.low, place.high) })
    and every title: Text {
      @lists(title) or counts.is_covered(title, 0, @others_at_most)
    }
}

// The ranking is vague by no more than `margin`. `truth` gives a title's true count or gain.
pub spec fn Ranking.is_tight(self, max_places: Int, margin: Int, truth: fn(Str) -> Int) -> Bool {
  (every place in @places { place.high - place.low <= margin })
    and @others_at_most <= @cutoff(max_places) + margin
    and (@others_at_most <= margin or any title: Text {
      not @lists(title) and @others_at_most <= truth(title) + margin
    })
}

// A title whose low end is above this has to be listed.
spec fn Ranking.cutoff(self, max_places: Int) -> Int {
  if @places.size == max_places and @places.last() is some(lowest) { lowest.low } else { 0 }
}

// Ranks the titles with the most events.
pub fn top(counts: Counts, max_places: MaxPlaces) -> Ranking {
  claim result.covers(counts) and result.has_honest_leads() and result.is_orderly(max_places)
  claim result.is_tight(max_places, counts.margin(), title => occurrences(counts.events, title))
  claim every place in result.places { place.low > 0 }
  claim result.has_short_titles()

  // A title that's called certainly ahead truly has more events than any title not placed above it,
  // even if all of the pending events turn out to be for that other title.
  claim every at, place in result.places {
    if place.lead is :certain {
      every rival: Text {
        result.places[..at + 1].any(above => above.title == rival)
          or occurrences(counts.events, rival) + counts.pending
            < occurrences(counts.events, place.title)
      }
    }
  }

  rank(counts.ranges(), counts.untracked_range().high, max_places)
}

// The range holds the title's true gain, whichever titles the pending events are for.
pub spec fn is_gain_covered(
  before: Counts,
  after: Counts,
  title: Str,
  low: Int,
  high: Int,
) -> Bool {
  gain = occurrences(after.events, title) - occurrences(before.events, title)
  low <= gain - before.pending and gain + after.pending <= high
}

// Ranks the titles that certainly gained events from one period to the next, by that gain.
pub fn rising(before: Counts, after: Counts, max_places: MaxPlaces) -> Ranking {
  claim result.has_honest_leads() and result.is_orderly(max_places) and result.has_short_titles()
  claim every place in result.places {
    place.low > 0 and is_gain_covered(before, after, place.title, place.low, place.high)
  }

  claim every title: Text {
    result.lists(title)
      or occurrences(after.events, title) + after.pending - occurrences(before.events, title)
        <= result.others_at_most
  }

  claim result.is_tight(
    max_places,
    before.margin() + after.margin(),
    title => occurrences(after.events, title) - occurrences(before.events, title),
  )

  rank(gain_ranges(before, after), after.untracked_range().high, max_places)
}

// The range of the gain of each title that's tracked in the later period.
fn gain_ranges(before: Counts, after: Counts) -> Map<Text, Range> {
  claim every title, gain in result { is_gain_covered(before, after, title, gain.low, gain.high) }
  claim every _, gain in result { gain.high - gain.low <= before.margin() + after.margin() }
  claim every title, _ in result { is_short(title) }
  claim every title: Text {
    result.has(title) or occurrences(after.events, title) <= after.floor
  }

  var gains = Map<Text, Range>()
  for title, now in after.ranges() {
    earlier = before.range_of(title)
    gains[title] = Range { low: now.low - earlier.high, high: now.high - earlier.low }
  }

  gains
}

// Lists the titles that are certainly above 0, by their low ends, since those are what's known to
// have happened. No title that's missing from `ranges` may be above `untracked_high`.
fn rank(ranges: Map<Text, Range>, untracked_high: Int, max_places: MaxPlaces) -> Ranking {
  claim result.has_honest_leads() and result.is_orderly(max_places)
  claim every place in result.places { ranges.get(place.title) == place.range() and place.low > 0 }

  claim result.others_at_most >= untracked_high
  claim every title, range in ranges { result.lists(title) or range.high <= result.others_at_most }
  claim result.others_at_most == untracked_high or any title, range in ranges {
    not result.lists(title) and range.high == result.others_at_most
  }

  // A title above 0 is left out only if the places are all taken, by titles that go before it.
  claim every title, range in ranges {
    result.lists(title)
      or range.low <= 0
      or (result.places.size == max_places
        and every place in result.places { goes_before(place.title, place.range(), title, range) })
  }

  entries = highest_first(ranges)
  var listed: Size = 0
  while listed < min(max_places, entries.size) and entries[listed].value.low > 0 { listed += 1 }

  var others_at_most = untracked_high
  for at in listed..entries.size {
    invariant others_at_most == untracked_high
      or any below in listed..at { entries[below].value.high == others_at_most }

    others_at_most = max(others_at_most, entries[at].value.high)
  }

  places = entries[..listed].map(entry => Place {
    title: entry.key,
    low: entry.value.low,
    high: entry.value.high,
    lead: :too_close,
  })

  call_leads(places, others_at_most)
}

// Ties go by title, so that the order doesn't depend on which counter saw a title first.
fn highest_first(ranges: Map<Text, Range>) -> List<MapEntry<Text, Range>> {
  claim every entry in result { ranges.get(entry.key) == entry.value }
  claim every title, range in ranges {
    any entry in result { entry.key == title and entry.value == range }
  }

  claim every at, entry in result {
    every above in 0..at {
      result[above].key != entry.key
        and goes_before(result[above].key, result[above].value, entry.key, entry.value)
    }
  }

  var entries = ranges.entry_list()
  entries.sort_by(entry => (-entry.value.low, -entry.value.high, entry.key[..]))
  entries
}

// The same titles are in the same order, and each bound has moved outward to the nearest multiple.
pub spec fn Ranking.is_rounding_of(self, unrounded: Ranking, step: RoundingStep) -> Bool {
  @places.size == unrounded.places.size
    and is_rounded_up(@others_at_most, unrounded.others_at_most, step)
    and every at, place in @places {
      place.title == unrounded.places[at].title
        and is_rounded_down(place.low, unrounded.places[at].low, step)
        and is_rounded_up(place.high, unrounded.places[at].high, step)
    }
}

spec fn is_rounded_down(rounded: Int, unrounded: Int, step: RoundingStep) -> Bool {
  rounded % step == 0 and unrounded - step < rounded <= unrounded
}

spec fn is_rounded_up(rounded: Int, unrounded: Int, step: RoundingStep) -> Bool {
  rounded % step == 0 and unrounded <= rounded < unrounded + step
}

// Widening the ranges can make them overlap, so the leads are called again.
pub fn Ranking.rounded(self, step: RoundingStep) -> Ranking {
  claim result.is_rounding_of(self, step) and result.has_honest_leads()
  claim if step == 1 and @has_honest_leads() { result == self }

  // Rounding never makes a winner of a title that was too close to call.
  claim if @has_honest_leads() {
    every at, place in result.places {
      if place.lead is :certain { @places[at].lead is :certain }
    }
  }

  places = @places.map(place => Place {
    ..place,
    low: place.low - place.low.floor_mod(step),
    high: place.high.round_up(step),
  })

  call_leads(places, @others_at_most.round_up(step))
}

// A title far down may have a wide range, so a place is compared with all below it, and not only
// with the next.
fn call_leads(take places: List<Place>, others_at_most: Int) -> Ranking {
  claim result.has_honest_leads()
  claim result.others_at_most == others_at_most and result.places.size == old places.size
  claim every at, place in result.places { place == Place { ..(old places)[at], lead: place.lead } }

  var highest_below = others_at_most
  for at in reverse 0..places.size {
    invariant every below in at..places.size { places[below].high <= highest_below }
    invariant highest_below == others_at_most
      or any below in at..places.size { places[below].high == highest_below }

    places[at].lead = if places[at].low > highest_below { :certain } else { :too_close }
    highest_below = max(highest_below, places[at].high)
  }

  Ranking { places, others_at_most }
}
