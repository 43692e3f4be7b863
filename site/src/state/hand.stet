// A fold that the player has begun, and not yet put in the plan.
import ../rules/fold { Axis, Fold, Line }
import ./game

// The line whose letter was pressed first.
pub var lifted: (Axis, Line)? = none

pub fn let_go() { @lifted = none }

// Half a fold means nothing once it's about some other paper.
task let_go_when_interrupted {
  restart on game.level_index, game.plan, game.selected, game.can_add_move

  let_go()
}

pub fn can_lift(axis: Axis, line: Line) -> Bool {
  game.can_add_move and game.paper_in_hand.reaches(axis, line)
}

// The fold that would lay the lifted line on this one, if there is one.
pub fn fold_onto(axis: Axis, line: Line) -> Fold? {
  (lifted_axis, from) = try @lifted
  if lifted_axis != axis or not can_lift(axis, line) { return none }
  Fold.between(axis, from, line)
}

pub fn press_line(axis: Axis, line: Line) {
  if not can_lift(axis, line) { return }
  if fold_onto(axis, line) is some(made) {
    let_go()
    game.add_move(:fold(made))
  } else if @lifted == (axis, line) {
    let_go()
  } else {
    game.select(game.selected)
    @lifted = (axis, line)
  }
}
