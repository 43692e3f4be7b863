// A fold that the player has begun, by a letter or by a drag, and not yet put in the plan.
import page
import ../drawing/pose { Point, Swing, square_size }
import ../drawing/pull { falls_shut, swing_for }
import ../rules/fold { Axis, Fold, Line }
import ./game
import ./planner
import ./playhead
import ./pointer
import ./screen

// How far past the sheet's edges a drag can start, in the drawing's units.
pub const grip_margin = 20.0

// How far a press can slip, in the screen's pixels, before it becomes a drag.
const most_slip = 10.0

// The line whose letter was pressed first.
pub var lifted: (Axis, Line)? = none

// The line that was put down when that one was lifted, because it couldn't land there.
pub var refused: (Axis, Line)? = none

// `start` is where a drag began on the sheet. It's measured just once, since the mat may then move.
data Grip { press: PointerEvent, start: Point? = none }

// The pointer that's down on the mat, and the fold that it's making.
var grip: Grip? = none
pub var pulled: Swing? = none

// Whether a press is under way, which hasn't become a drag or been let go.
pub live is_pressing = @grip is some(grip) and grip.start is none

pub fn let_go() {
  @lifted = none
  @grip = none
  @pulled = none
}

live sheet = game.level.town.sheet

// Half a fold means nothing once it's about some other paper.
task let_go_when_interrupted {
  restart on game.source, @sheet, game.plan, playhead.selected, planner.can_add_move, screen.current

  let_go()
}

pub fn can_lift(axis: Axis, line: Int) -> Bool {
  planner.can_add_move and playhead.paper_in_hand.reaches(axis, line)
}

// The fold that would lay the line that's being held on this one, if there is one.
pub fn fold_onto(axis: Axis, line: Line) -> Fold? {
  if @pulled is some(swing) {
    return if (swing.fold.axis, swing.fold.to) == (axis, line) { swing.fold } else { none }
  }

  (lifted_axis, from) = try @lifted
  if lifted_axis != axis or not can_lift(axis, line) { return none }
  Fold.between(axis, from, line)
}

pub fn press_line(axis: Axis, line: Line) {
  if not can_lift(axis, line) { return }
  if fold_onto(axis, line) is some(made) {
    let_go()
    planner.add_move(:fold(made))
  } else if @lifted == (axis, line) {
    let_go()
  } else {
    playhead.select(playhead.selected)
    @refused = @lifted
    @lifted = (axis, line)
  }
}

// Where the pointer is on the sheet. The drawing needn't fill its element, so this measures against
// a shape inside it.
pub fn locate(event: PointerEvent) -> Point {
  area = page.rect("#grip") else panic("the grip is always drawn")
  scale = (F64(game.level.town.width) * square_size + 2.0 * grip_margin) / area.width
  Point {
    x: (event.client_x - area.x) * scale - grip_margin,
    y: (event.client_y - area.y) * scale - grip_margin,
  }
}

pub fn take_hold(event: PointerEvent) {
  if event.button == 0 and planner.can_add_move and @pulled is none {
    @grip = Grip { press: event }
  }
}

pub fn pull_to(event: PointerEvent) {
  if @grip is some(grip) and grip.press.id == event.id {
    if not pointer.is_dragging(event) {
      (@grip, @pulled) = (none, none)
      return
    }

    (dx, dy) = (event.client_x - grip.press.client_x, event.client_y - grip.press.client_y)
    if grip.start is none and (dx * dx + dy * dy).sqrt() <= most_slip { return }

    start = grip.start else locate(grip.press)
    @grip = Grip { ..grip, start }
    @pulled = swing_for(playhead.paper_in_hand, start, locate(event))
    if @pulled is none { return }
    @lifted = none
    playhead.jump_to(playhead.selected)
  }
}

pub fn release(event: PointerEvent) {
  if @grip?.press.id != event.id { return }
  @grip = none
  if @pulled.take() is some(swing) and falls_shut(swing) {
    planner.add_move(:fold(swing.fold), already_done: swing.closed)
  }
}
