// Generated plans mostly jam in their first beat. These get as far as a solution does, and so reach
// the back of the map and paper that's been folded several times.
import ../rules/fold { Axis, max_line }
import ../rules/journey { Journey, drive }
import ../rules/levels { Level }
import ../rules/paper { Move }

// Every run that differs from the town's solution in one beat, by an unfold, a fold that the paper
// allows or no move.
pub fn detours(level: Level) -> List<Journey> {
  papers = drive(level.town, level.solution).papers
  var journeys = List<Journey>()
  for beat in 0..level.solution.size {
    var choices: List<Move?> = [none, some(:unfold)]
    for axis in Axis.all {
      for from in 0..=max_line {
        for made in papers[beat].folds_from(axis, from) { choices.push(Move.fold(made)) }
      }
    }

    for choice in choices {
      var slots = copy level.solution
      slots[beat] = choice
      journeys.push(drive(level.town, slots))
    }
  }

  journeys
}
