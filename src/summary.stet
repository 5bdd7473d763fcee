// The Space-Saving algorithm, which counts any number of titles in a fixed number of slots.

pub type Capacity = Int where 1 <= it

// `error` is the part of `count` that was inherited from the title that had the slot before.
pub data Slot { count: Size, error: Size }

pub type Summary {
  pub readonly capacity: Capacity,
  pub readonly slots: Map<Text, Slot> = Map(),

  // The count of the last title that was replaced.
  pub readonly floor: Size = 0,

  // Where the search for a smallest slot resumes.
  cursor: Size = 0,

  // The title of each event so far, which is the truth that the slots are judged by.
  pub readonly events: ProofOnly<List<Text>> = proof_only([]),
}
  claim @slots.size <= @capacity
  claim @slots.size == @capacity or @floor == 0
  claim every title, _ in @slots { is_short(title) }
  claim every _, slot in @slots {
    slot.error <= @floor <= slot.count and slot.error < slot.count
  }
  claim @slots.values().sum(slot => slot.count) == @events.size
  // A tracked title's true count is within its slot's error, and no other title is above the floor.
  claim every title: Text {
    match @slots.get(title) {
      some(slot) => slot.count - slot.error <= occurrences(@events, title) <= slot.count
      none => occurrences(@events, title) <= @floor
    }
  }

// Without a limit on a title's size, a fixed number of slots wouldn't be a fixed amount of memory.
pub spec fn is_short(title: Str) -> Bool { title.size <= 512 }

pub spec fn occurrences(events: [Text], title: Str) -> Int { events.count(event => event == title) }

pub fn Summary.new(capacity: Capacity) -> Summary {
  claim result.capacity == capacity and result.events.is_empty()

  Summary { capacity }
}

pub fn Summary.add(edit self, title: Str) {
  proved require is_short(title)
  claim @events == old @events + [title]
  claim @capacity == old @capacity and @slots.has(title)

  // A title loses its slot only if there was no room, and no slot had a smaller count.
  claim every lost, slot in old @slots {
    @slots.has(lost)
      or (old @slots.size == @capacity
        and every _, other in old @slots { slot.count <= other.count })
  }

  if edit @slots.get(title) is some(slot) {
    slot.count += 1
  } else {
    if @slots.size == @capacity {
      @cursor = find_smallest(@slots, @floor, @cursor)
      @floor = @slots.value_at(@cursor).count
      @slots.swap_remove(@slots.key_at(@cursor))
    }

    @slots[title] = Slot { count: @floor + 1, error: @floor }
  }

  @events = proof_only(@events + [title])
}

// Returns the position of a slot with the smallest count. Counts only grow, so the slots that are
// still at the floor are all found in one pass, and each full search raises the floor. That happens
// at most once for every `capacity` events, so an event takes constant time on average.
fn find_smallest(slots: Map<Text, Slot>, floor: Size, cursor: Size) -> Size {
  proved require slots.size > 0 and every _, slot in slots { floor <= slot.count }
  claim result < slots.size
  claim every _, slot in slots { slots.value_at(result).count <= slot.count }

  for at in cursor..slots.size {
    if slots.value_at(at).count == floor { return at }
  }

  var smallest: Size = 0
  for at in 0..slots.size {
    if slots.value_at(at).count < slots.value_at(smallest).count { smallest = at }
  }

  smallest
}

// No error is above the number of events divided by the number of slots.
pub proof fn error_is_small(summary: Summary) {
  claim summary.floor * summary.capacity <= summary.events.size
}
