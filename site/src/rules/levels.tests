import ../drawing/detours { every_drive }
import ./beat { play }
import ./fold { Axis, Cell, Fold }
import ./journey { drive }
import ./paper { Face, Paper }

test "every town is solved by its solution, and has its own name" {
  level = levels[each(0..12)]
  expect drive(level.town, level.solution).ending == :delivered
  expect level.town.tiles.all((face, _) => level.town.sheet.squares.has(face.home))
  expect levels.count(other => other.name == level.name) == 1 and levels.size == 12
}

// The proofs say nothing once the count of layers overflows, which takes 40 folds.
expect levels.all(level => level.empty_plan().limit < 40)

// All that matters about a run that's under way.
data Position { folds: List<Fold>, van: Face, waiting: List<Face>, moves_left: Int }

fn every_slot(town: Town) -> List<Move?> {
  var slots: List<Move?> = [none, some(:unfold)]
  for (axis, last) in [(Axis.x, town.width), (Axis.y, town.height)] {
    for from in 0..=last {
      for to in 0..=last {
        if Fold.between(axis, from, to) is some(made) { slots.push(Move.fold(made)) }
      }
    }
  }

  slots
}

fn Position.after(self, town: Town, slot: Move?) -> Position? {
  moves_left = if slot is none { @moves_left } else { @moves_left - 1 }
  if moves_left < 0 { return none }
  paper = Paper { squares: town.sheet.squares, folds: @folds }
  :drove_to(van) = play(town, paper, slot, @van) else return none
  Position {
    folds: paper.after(slot).folds,
    van,
    waiting: @waiting.filter(face => face != van),
    moves_left,
  }
}

// Tries every plan that has no more than this many moves.
pub fn can_be_solved(level: Level, moves: Int) -> Bool {
  town = level.town
  slots = every_slot(town)
  var positions =
    Set.of([Position { folds: [], van: town.depot, waiting: town.customers, moves_left: moves }])
  for _ in level.solution {
    var reached = List<Position>()
    for position in positions {
      reached += slots.filter_map(slot => position.after(town, slot))
    }

    if reached.any(position => position.waiting.is_empty()) { return true }
    positions = Set.of(reached)
  }

  false
}

test "par is the fewest moves that solve a town" {
  level = levels[each(0..12)]
  expect not can_be_solved(level, level.par() - 1)
  expect can_be_solved(level, level.par())
}

test "Overleaf's street in the upper lane neither makes a win nor spoils one" {
  level = levels[2]
  street = Face { home: Cell { x: 3, y: 1 } }
  expect level.town.tile(street) == :high_street and level.par() == 1

  var without = copy level
  without.town.tiles[street] = :meadow
  expect every_drive(level).filter(journey => journey.ending == :delivered)
    == every_drive(without).filter(journey => journey.ending == :delivered)
}
