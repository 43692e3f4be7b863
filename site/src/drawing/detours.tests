// Generated plans mostly jam in their first beat. These get as far as a solution does, and so reach
// the back of the map and paper that's been folded several times.
import ../rules/beat { play }
import ../rules/fold { Axis, max_line }
import ../rules/journey { Journey, drive }
import ../rules/levels { Level }
import ../rules/paper { Move, Paper }
import ../rules/plan { count_moves }

pub fn choices_for(paper: Paper) -> List<Move?> {
  var choices: List<Move?> = [none, some(:unfold)]
  for axis in Axis.all {
    for from in 0..=max_line {
      for made in paper.folds_from(axis, from) { choices.push(Move.fold(made)) }
    }
  }

  choices
}

// Every run that differs from the town's solution in one beat, by an unfold, a fold that the paper
// allows or no move.
pub fn detours(level: Level) -> List<Journey> {
  papers = drive(level.town, level.solution).papers
  var journeys = List<Journey>()
  for beat in 0..level.solution.size {
    for choice in choices_for(papers[beat]) {
      var slots = copy level.solution
      slots[beat] = choice
      journeys.push(drive(level.town, slots))
    }
  }

  journeys
}

// Every way that a plan which begins with these slots can keep the van going, within the town's
// limits.
pub fn every_drive(level: Level, slots: [Move?] = []) -> List<Journey> {
  journey = drive(level.town, slots)
  var journeys: List<Journey> = [journey]
  if journey.ending == :delivered or slots.size == level.solution.size { return journeys }

  paper = journey.papers[slots.size]
  is_full = count_moves(slots) == level.empty_plan().limit
  for choice in choices_for(paper) {
    if is_full and choice is not none { continue }
    if play(level.town, paper, choice, journey.last_face()) is :drove_to(_) {
      journeys += every_drive(level, slots: slots + [choice])
    }
  }

  journeys
}
