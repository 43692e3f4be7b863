// The player's timeline, which has a slot for each beat and only so many moves to fill them with.
import ./paper { Move }

// The claims here count for themselves, so that they check `count_moves`.
spec fn filled_slots(slots: [Move?]) -> Int { slots.count(slot => slot is not none) }

pub fn count_moves(slots: [Move?]) -> Size {
  claim result == filled_slots(slots)

  slots.count(slot => slot is not none)
}

pub type Plan { pub readonly slots: List<Move?>, pub readonly limit: Size }
  claim filled_slots(@slots) <= @limit

pub fn Plan.new(beats: Size, limit: Size) -> Plan {
  claim result.limit == limit and result.slots.size == beats
  claim every slot in result.slots { slot is none }

  Plan { slots: List.filled(beats, none), limit }
}

pub fn Plan.move_count(self) -> Size { count_moves(@slots) }

// Replacing a move doesn't use up another.
pub fn Plan.has_room_at(self, beat: Int) -> Bool {
  spec moves = filled_slots(@slots)
  claim result
    == (0 <= beat < @slots.size
      and (if @slots[beat] is none { moves + 1 } else { moves }) <= @limit)

  0 <= beat < @slots.size and (@slots[beat] is not none or @move_count() < @limit)
}

// An edit gains no moves and no fuel, and changes only the beats that it names.
spec fn differs_only_at(plan: Plan, earlier: Plan, beats: [Int]) -> Bool {
  plan.limit == earlier.limit
    and plan.slots.size == earlier.slots.size
    and every n in 0..plan.slots.size { beats.has(n) or plan.slots[n] == earlier.slots[n] }
}

// This does nothing if there's no room.
pub fn Plan.put(edit self, beat: Int, move: Move) {
  claim if old @has_room_at(beat) { @slots[beat] == move } else { identical(self, old self) }
  claim differs_only_at(self, old self, [beat])

  if @has_room_at(beat) { @slots[beat] = move }
}

pub fn Plan.remove(edit self, beat: Int) {
  claim @slots[beat] is none and differs_only_at(self, old self, [beat])

  @slots[beat] = none
}

pub fn Plan.swap(edit self, beat: Int, other: Int) {
  claim @slots[beat] == old @slots[other] and @slots[other] == old @slots[beat]
  claim differs_only_at(self, old self, [beat, other])

  @slots.swap(beat, other)
}

// Takes as many of the moves as fit, since saved ones may have been written by anyone.
pub fn Plan.replace_with(edit self, slots: [Move?]) {
  claim @limit == old @limit and @slots.size == old @slots.size

  // No move is left over or made up, and a plan that fits comes back whole.
  claim every n in 0..@slots.size {
    @slots[n] is none or (n < slots.size and @slots[n] == slots[n])
  }

  claim if slots.size == @slots.size and filled_slots(slots) <= @limit { @slots == slots }

  self = Plan(@slots.size, @limit)
  for beat, slot in slots {
    if slot is some(move) { @put(beat, move) }
  }
}
