// What a run earns. Only the moves that were played count against par.
import ./journey { Journey, drive }
import ./paper { Move }
import ./plan { count_moves }
import ./town { Town }

pub type Stamp = unsolved | solved | perfect

// The moves that it took to win, or none if the run was lost.
pub fn moves_played(journey: Journey, slots: [Move?]) -> Int? {
  if journey.ending != :delivered { return none }
  count_moves(slots[..journey.beats_driven()])
}

// The moves that a plan takes to win this town, or none if it loses.
pub fn moves_to_win(town: Town, slots: [Move?]) -> Int? {
  // Other claims use this function, so a slip in it has to be caught here.
  claim result == moves_played(drive(town, slots), slots)

  moves_played(drive(town, slots), slots)
}

pub fn stamp_for(played: Int?, par: Int) -> Stamp {
  moves = played else return :unsolved
  if moves <= par { :perfect } else { :solved }
}

// Every customer has a parcel once this many beats are over.
spec fn is_done_after(town: Town, journey: Journey, beats: Int) -> Bool {
  every customer in town.customers { journey.route[..beats + 1].has(customer) }
}

// A move in the beat of the last delivery counts, and no later one does.
pub proof fn gold_goes_by_the_last_delivery(town: Town, slots: [Move?], par: Int, beat: Int) {
  spec journey = drive(town, slots)

  require 1 <= beat < journey.route.size
  require is_done_after(town, journey, beat) and not is_done_after(town, journey, beat - 1)

  spec played = slots[..beat].count(slot => slot is not none)
  claim moves_played(journey, slots) == played
  claim stamp_for(moves_played(journey, slots), par)
    == if played <= par { :perfect } else { :solved }
}

// However few its moves, a run that leaves someone waiting earns nothing.
pub proof fn only_a_win_earns_a_stamp(town: Town, slots: [Move?], par: Int) {
  claim if drive(town, slots) returns journey {
    (stamp_for(moves_played(journey, slots), par) == :unsolved)
      == (any customer in town.customers { not journey.route.has(customer) })
  }
}
