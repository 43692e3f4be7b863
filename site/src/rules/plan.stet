// The player's timeline, which has a slot for each beat and only so many moves to fill them with.
import ./paper { Move }

pub type Plan { pub readonly slots: List<Move?>, pub readonly limit: Size }
  claim @slots.count(slot => slot is not none) <= @limit

pub fn Plan.new(beats: Size, limit: Size) -> Plan {
  Plan { slots: List.filled(beats, none), limit }
}

pub fn Plan.move_count(self) -> Size { @slots.count(slot => slot is not none) }

// Replacing a move doesn't use up another.
pub fn Plan.has_room_at(self, beat: Int) -> Bool {
  0 <= beat < @slots.size and (@slots[beat] is not none or @move_count() < @limit)
}

// This does nothing if there's no room.
pub fn Plan.put(edit self, beat: Int, move: Move) {
  claim if old @has_room_at(beat) { @slots[beat] == move } else { identical(self, old self) }

  if @has_room_at(beat) { @slots[beat] = move }
}

pub fn Plan.remove(edit self, beat: Int) { @slots[beat] = none }

pub fn Plan.swap(edit self, beat: Int, other: Int) { @slots.swap(beat, other) }

// Takes as many of the moves as fit, since saved ones may have been written by anyone.
pub fn Plan.replace_with(edit self, slots: [Move?]) {
  self = Plan(@slots.size, @limit)
  for beat, slot in slots {
    if slot is some(move) { @put(beat, move) }
  }
}
