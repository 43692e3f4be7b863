// A fold that the player has begun, by a letter or by a drag, and not yet put in the plan.
import ../drawing/pose { Point, Swing }
import ../drawing/pull { falls_shut, swing_for }
import ../rules/fold { Axis, Fold, Line }
import ./game

data Grip { pointer: Int, start: Point }

// The line whose letter was pressed first.
pub var lifted: (Axis, Line)? = none

var grip: Grip? = none
pub var pulled: Swing? = none

pub fn let_go() {
  @lifted = none
  @grip = none
  @pulled = none
}

// Half a fold means nothing once it's about some other paper.
task let_go_when_interrupted {
  restart on game.level_index, game.plan, game.selected, game.can_add_move

  let_go()
}

pub fn can_lift(axis: Axis, line: Int) -> Bool {
  game.can_add_move and game.paper_in_hand.reaches(axis, line)
}

// The fold that would lay the line that's being held on this one, if there is one.
pub fn fold_onto(axis: Axis, line: Line) -> Fold? {
  if @pulled is some(swing) {
    return if (swing.fold.axis, swing.fold.to) == (axis, line) { swing.fold } else { none }
  }

  (lifted_axis, from) = try @lifted
  if lifted_axis != axis or not can_lift(axis, line) { return none }
  Fold.between(axis, from, line)
}

pub fn press_line(axis: Axis, line: Line) {
  if not can_lift(axis, line) { return }
  if fold_onto(axis, line) is some(made) {
    let_go()
    game.add_move(:fold(made))
  } else if @lifted == (axis, line) {
    let_go()
  } else {
    game.select(game.selected)
    @lifted = (axis, line)
  }
}

pub fn take_hold(pointer: Int, at: Point) {
  if not game.can_add_move or @pulled is not none { return }
  @grip = Grip { pointer, start: at }
}

pub fn pull_to(pointer: Int, at: Point) {
  if @grip is some(grip) and grip.pointer == pointer {
    @pulled = swing_for(game.paper_in_hand, grip.start, at)
    if @pulled is none { return }
    @lifted = none
    game.jump_to(game.selected)
  }
}

pub fn release(pointer: Int) {
  if @grip?.pointer != pointer { return }
  @grip = none
  if @pulled.take() is some(swing) and falls_shut(swing) {
    game.add_move(:fold(swing.fold), already_done: swing.closed)
  }
}
