// The mat's grid, the letters that name its lines, and the diagram of a planned fold.
import ../drawing/pose { Point, square_size }
import ../drawing/pull { nearest_line }
import ../rules/fold { Axis, Fold, Line }
import ../rules/notation { line_name }
import ../state/game
import ../state/hand
import ../state/playhead

// How far outside the sheet the letters are.
const pin_offset = -36.0

fn last_line(axis: Axis) -> Int {
  if axis == :x { game.level.town.width } else { game.level.town.height }
}

fn line_length(axis: Axis) -> F64 {
  F64(last_line(if axis == :x { :y } else { :x })) * square_size
}

fn point_on(axis: Axis, line: Int, along: F64) -> Point {
  across = F64(line) * square_size
  if axis == :x { Point { x: across, y: along } } else { Point { x: along, y: across } }
}

fn line_path(axis: Axis, line: Int) -> Text {
  "M{point_on(axis, line, -18.0).text()}L{point_on(axis, line, line_length(axis) + 12.0).text()}"
}

pub view Grid() {
  for axis in Axis.all {
    for line in 0..=last_line(axis) { <path class="rule" d={line_path(axis, line)}/> }
  }
}

// The two lines that a drag from here could lift.
pub view NearestLines(at: Point) {
  for axis in Axis.all {
    line = nearest_line(at, axis)
    if hand.can_lift(axis, line) { <path class="guide faint" d={line_path(axis, line)}/> }
  }
}

pub view LiftedLine() {
  if hand.lifted is some((axis, line)) { <path class="guide" d={line_path(axis, line)}/> }
}

pub view Pins(on.grab: PointerEvent) {
  for axis in Axis.all {
    for line in 0..=last_line(axis) {
      <Pin axis={axis} line={line} on.grab={on.grab(value)}/>
    }
  }
}

view Pin(axis: Axis, line: Line, on.grab: PointerEvent) {
  // A drag that starts here ends with a click here, which isn't meant as a press.
  var was_dragged = false

  // Having on.pointermove as well as on.pointerdown, though it's empty, makes a letter keep the
  // pointer that pressed it. So the mat hears the rest of a drag, even outside its edges.
  <g
    class="pin"
    class.landing={hand.fold_onto(axis, line) is not none}
    transform="translate({point_on(axis, line, pin_offset).text()})"
    role="button"
    tabindex="0"
    aria-label="Line {line_name(axis, line)}"
    aria-pressed={hand.lifted == (axis, line)}
    aria-disabled={not hand.can_lift(axis, line)}
    on.pointerdown={on.grab(event)}
    on.pointermove={}
    on.pointerup={@was_dragged = not hand.is_pressing}
    on.click={if not @was_dragged { hand.press_line(axis, line) }}
    on.keydown.enter={if not event.repeat { hand.press_line(axis, line) }}
    on.keydown.space.prevent={if not event.repeat { hand.press_line(axis, line) }}
  >
    <circle class="target" r="32"/>
    <circle class="head" r="17"/>
    <text>{line_name(axis, line)}</text>
  </g>
}

pub view Diagram() {
  is_at_rest =
    playhead.phase == :planning and playhead.time == F64(playhead.selected) and hand.pulled is none

  if is_at_rest and playhead.selected_move is some(:fold(made)) { <FoldMarks made={made}/> }
}

// As in an origami book, the crease is dashed, and an arrow arches over it.
view FoldMarks(made: Fold) {
  along = line_length(made.axis) - square_size / 2.0
  from = point_on(made.axis, made.from, along)
  peak = point_on(made.axis, made.crease(), along - 90.0)
  to = point_on(made.axis, made.to, along)

  <g class="diagram">
    <marker id="arrowhead" orient="auto" overflow="visible">
      <path class="tip" d="M1 0l-5-2.2v4.4z"/>
    </marker>
    <path class="ends" d="{line_path(made.axis, made.from)}{line_path(made.axis, made.to)}"/>
    <path class="crease" d={line_path(made.axis, made.crease())}/>
    <path class="arrow" d="M{from.text()}Q{peak.text()} {to.text()}" marker-end="url(#arrowhead)"/>
  </g>
}
